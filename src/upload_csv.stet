// Cleans and reads a CSV file in an upload's form, whatever its rows mean.
import csv
import error
import multipart
import unicode
import ./upload_form { refusal }

const max_columns = 100

// Only `read` makes one, so no file can miss its checks.
pub type File { field: Str, text: Str }

// Returns what `interpret` makes of the file in `field`.
pub fn read<T: Owned>(
  form: multipart.Form,
  field: Str,
  interpret: fn(File) -> T fails error.Error,
) -> T {
  claim if succeeds {
    every sent in form.files {
      if sent.header.field_name == field { sent.content.ends_with("\n") }
    }
  }

  upload_form.refuse_repeat(form, field)
  sent = form.file(field) else fail refusal(field, "is required, as a file")
  text = sent.content.utf8() else fail refusal(field, "must be UTF-8 text")
  meaning = interpret(File { field, text })

  // What's left of a row that was cut can still be a good row, so only its line ending shows that
  // it's whole. This is a file's last check, since any other fault in it is named first.
  if not sent.content.ends_with("\n") {
    fail refusal(field, "may have been cut short. Its last line needs a line ending", "cut_short")
  }

  meaning
}

// Passes each row to `visit`, with its line number. The file has to have each of Row's columns,
// unless it's `optional`. Such a column can't have a blank cell.
pub fn read_rows<Row: csv.Csv + Owned>(
  file: File,
  max_rows: Int,
  optional: [Str] = [],
  visit: fn(Row, Int) fails error.Error,
) {
  File { field, text } = file
  {
    tidy = tidied(text)
    var reader = csv.named_reader(tidy, ','), row_count = 0

    // Without this, a file with the wrong columns and no rows would pass for an empty one.
    for column in csv.column_names<Row>() {
      if not reader.names.has(column) and not optional.has(column) {
        fail refusal("{field}.{column}", "is a required column")
      }
    }

    options = csv.RecordOptions { allow_missing: optional }
    while reader.next() {
      row_count += 1
      if row_count > max_rows { fail refusal(field, "has over {max_rows} rows") }
      for column in optional {
        if reader.get(column) is some(cell) and cell.is_blank() {
          fail refusal("{field}.{column}", "can't be blank, on line {reader.line}")
        }
      }

      visit(reader.decode<Row>(options), reader.line)
    }
  } catch e {
    match e {
      csv.ParseError(problem) => fail error.with_field(problem.error(), field)
      csv.RecordError(problem) => fail error.with_field(problem.error(), "{field}.{problem.column}")
      error.Error(problem) => fail problem
    }
  }
}

// Rewrites a file as the strict CSV that a named reader takes: with no blank rows, no white space
// around cells, and plain column names. Each row stays on its line, so that a refusal can point to
// it.
fn tidied(text: Str) -> Text {
  repaired = trimmed_around_quotes(text)
  var reader = csv.reader(repaired, ','), tidy = "", line = 1
  reader.max_cells = max_columns
  while reader.next() {
    if reader.row.all(cell => cell.is_blank()) { continue }

    start = tidy.size
    tidy.add("\n".repeat(reader.line - line))
    if start == 0 {
      csv.add_exact_row(edit tidy, reader.row.map(name => unicode.trim(name).lower_ascii()), ',')
    } else {
      csv.add_exact_row(edit tidy, reader.row.map(cell => copy unicode.trim(cell)), ',')
    }

    line += tidy[start..].count("\n")
  }

  tidy
}

// Drops the white space just outside a cell's quotes, but no CR or LF. `csv.repair` only does that
// for spaces and tabs.
//
// Quotes come in pairs, whether they open and close a cell or stand for one quote inside it. So the
// text after an odd number of them is inside a cell, where it has to stay as it is.
fn trimmed_around_quotes(text: Str) -> Text {
  var trimmed = "", quotes_seen = 0
  quote_count = text.count("\"")
  for piece in text.split('"') {
    bare = unicode.trim_where(piece, c => c.is_space() and c is not '\r' | '\n')
    is_inside_cell = quotes_seen % 2 == 1

    // Two quotes mustn't be brought together, where they'd stand for one inside a cell.
    keeps_quotes_apart = bare.is_empty() and 0 < quotes_seen < quote_count
    if quotes_seen > 0 { trimmed.push('"') }
    trimmed.add(if is_inside_cell or keeps_quotes_apart { piece } else { bare })
    quotes_seen += 1
  }

  trimmed
}
