// The routes for uploading tick tables.
import error
import format { Flat }
import json { Json }
import multipart
import time { Date }
import server/http { Created, Reply, Request, Response, Staff }
import server/verbs { Verbs }
import ./firm_keys
import ./query
import ./report { Assessment }
import ./state { database }
import ./totals { Counts, Totals }
import ./upload_files
import ./upload_form

pub fn add_routes(edit router: http.Router<Text>) {
  large = http.Options { max_body: 32 << 20, memory: 1 << 30, cpu: 10s, time_limit: 120s }
  router.with(large, group => group.write("POST /tables", upload))
}

fn assess(form: multipart.Form) -> Frozen<Assessment> {
  // The harm: part of a row is taken for the whole of it.
  claim if succeeds {
    every file in form.files {
      if file.header.field_name is "table" | "instruments" | "best_prices" | "orders" {
        file.content.ends_with("\n")
      }
    }
  }

  schedule = upload_files.read_schedule(form)
  Frozen.of(Assessment(schedule, upload_files.read_snapshot(form, schedule)))
}

data GroupTotals is Json { group: Text, instruments: Int, counts: Flat<Counts> }

// Returns none if the upload has no groups.
fn group_totals(totals: Totals) -> List<GroupTotals>? {
  if totals.by_group.is_empty() { return none }
  totals.by_group.map((group, counts) => GroupTotals {
    group,
    instruments: totals.instruments[group],
    counts: Flat(counts),
  })
}

data Receipt is Json {
  effective_date: Date,
  revision: Int,
  counts: Flat<Counts>,

  // Affected firms that can't fetch their report. A misspelled code shows up here, where otherwise
  // the firm would just get an empty sheet.
  firms_without_keys: List<Text> = [],

  // These show an instrument that was put in the wrong group.
  groups: List<GroupTotals>?,
}

fn idempotency_key(request: Request) -> Str? { request.header("idempotency-key") }

// This is the library's own refusal, which a retry still gets from it on the first day.
fn already_done() -> error.Error {
  reason: error.Sentence = "this key was already used, and the original response isn't sent again. Fetch the current state instead"
  error.new_with_cause(409, reason, :key_conflict, "already_done")
}

fn upload(caller: Staff<Text>, request: Request, form: multipart.Form) -> Response {
  query.refuse_any(request)
  upload_form.refuse_unknown_parts(form)
  effective_date = upload_form.effective_date(form)
  assessment = request.compute(() => assess(form))
  stated_count = upload_form.order_count(form)

  database.write(request, caller, (state, tx) => {
    // This comes first, so that a retry is told it's done even if its date has since passed. If
    // the upload is refused below, that undoes it.
    if idempotency_key(request) is some(key) and not state.spend_key(key) { fail already_done() }

    if effective_date < time.date(tx.now) {
      fail upload_form.refusal("effective_date", "has passed", "date_passed")
    }

    upload_form.check_count(stated_count, assessment.totals.whole.orders)
    uploader = tx.members.get(tx.user_id) else panic("staff are members")
    revision = state.add_upload(effective_date, assessment, tx.now, uploader.name)

    var receipt = Receipt {
      effective_date,
      revision,
      counts: Flat(assessment.totals.whole),
      groups: group_totals(assessment.totals),
    }

    for firm, _ in assessment.reports {
      if not firm_keys.has_key(tx.members, firm) { receipt.firms_without_keys.push(firm) }
    }

    Created(receipt).respond()
  })
}
