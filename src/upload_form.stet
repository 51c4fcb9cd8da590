// Checks the parts of an upload's form, and reads those that aren't files. A refusal is a 400 that
// names the field at fault.
import error
import multipart
import time { Date }

const part_names: [Str] = [
  "effective_date", "order_count", "table", "instruments", "orders", "best_prices",
]

// Otherwise a misspelled `order_count` would turn its check off.
pub fn refuse_unknown_parts(form: multipart.Form) {
  names = form.fields.all.map(((name, _)) => name) + form.files.map(file => file.header.field_name)
  for name in names {
    if not part_names.has(name) { fail refusal(name, "isn't a part of an upload") }
  }
}

pub fn effective_date(form: multipart.Form) -> Date {
  refuse_repeat(form, "effective_date")
  text = error.check_field("effective_date", form.fields.get("effective_date"), "is required")
  error.check_field("effective_date", Date.parse(text), "must be a date, such as 2027-03-01")
}

// The number of orders that the exporting system gave, or none if the form doesn't say.
pub fn order_count(form: multipart.Form) -> Int? {
  refuse_repeat(form, "order_count")
  if form.file("order_count") is not none {
    fail refusal("order_count", "must be text, and not a file")
  }

  text = try form.fields.get("order_count")
  error.check_field(
    "order_count",
    text.bytes.parse_digits(10),
    "must be a number of orders, in digits alone",
  )
}

// Refuses a snapshot that may have been cut short. `found` is the number of orders in its file.
pub fn check_count(stated: Int?, found: Size) {
  claim succeeds == (stated == some(found) or (stated is none and found > 0))

  if stated is some(count) and count != found {
    fail refusal("order_count", "is {count}, but the orders file has {found}", "wrong_count")
  }

  if stated is none and found == 0 {
    fail refusal("orders", "has no orders. If that's meant, send an order_count of 0", "no_orders")
  }
}

// The library refuses two files or two text fields with one name, but not one of each.
pub fn refuse_repeat(form: multipart.Form, field: Str) {
  if form.fields.get(field) is not none and form.file(field) is not none {
    fail refusal(field, "it was sent more than once")
  }
}

pub fn refusal(field: Str, take reason: error.Sentence, code: error.Sentence = "") -> error.Error {
  error.with_field(error.bad_request(reason, code), field)
}
