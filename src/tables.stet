// The routes for uploading tick tables.
import error
import json { Json }
import multipart
import time { Date }
import server/http { Created, Reply, Request, Response, Staff }
import server/verbs { Verbs }
import ./firm_keys
import ./report { Assessment, Snapshot }
import ./state { database }
import ./upload_form

pub fn add_routes(edit router: http.Router<Text>) {
  large = http.Options { max_body: 32 << 20, memory: 1 << 30, cpu: 10s, time_limit: 120s }
  router.with(large, group => group.write("POST /tables", upload))
}

fn assess(form: multipart.Form) -> (Frozen<Assessment>, List<GroupTotals>?) {
  schedule = upload_form.schedule(form)
  snapshot = upload_form.snapshot(form, schedule)
  assessment = Frozen.of(Assessment(schedule, snapshot))
  totals = group_totals(assessment, snapshot)
  (assessment, totals)
}

data GroupTotals is Json {
  group: Text,
  instruments: Int = 0,
  orders: Int = 0,
  moved: Int = 0,
  cancelled: Int = 0,
}

// Returns none if the upload has no groups.
fn group_totals(assessment: Assessment, snapshot: Snapshot) -> List<GroupTotals>? {
  :grouped(tables) = assessment.schedule.tables else return none
  group_of = assessment.schedule.group_of
  var totals = Map.of(tables.keys(), group => (group, GroupTotals { group }))
  for _, group in group_of { totals[group].instruments += 1 }
  for resting in snapshot.orders { totals[group_of[resting.order.instrument]].orders += 1 }
  for _, lines in assessment.reports {
    for line in lines {
      edit own = totals[group_of[line.order.instrument]]
      match line.action {
        :move(_) => own.moved += 1
        :cancel(_) => own.cancelled += 1
      }
    }
  }

  totals.values()
}

data Receipt is Json {
  effective_date: Date,
  revision: Int,
  orders: Int,
  moved: Int,
  cancelled: Int,

  // Affected firms that can't fetch their report. A misspelled code shows up here, where otherwise
  // the firm would just get an empty sheet.
  firms_without_keys: List<Text> = [],

  // These show an instrument that was put in the wrong group.
  groups: List<GroupTotals>?,
}

fn upload(caller: Staff<Text>, request: Request, form: multipart.Form) -> Response {
  upload_form.refuse_unknown_parts(form)
  effective_date = upload_form.effective_date(form)
  (assessment, groups) = request.compute(() => assess(form))
  stated_count = upload_form.order_count(form)

  database.write(request, caller, (state, tx) => {
    if effective_date < time.date(tx.now) {
      fail error.with_field(error.bad_request("has passed", "date_passed"), "effective_date")
    }

    upload_form.check_count(stated_count, assessment.order_count)
    uploader = tx.members.get(tx.user_id) else panic("staff are members")
    revision = state.add_upload(effective_date, assessment, tx.now, uploader.name)

    var receipt = Receipt {
      effective_date,
      revision,
      orders: assessment.order_count,
      moved: 0,
      cancelled: 0,
      groups,
    }

    for firm, lines in assessment.reports {
      if not firm_keys.has_key(tx.members, firm) { receipt.firms_without_keys.push(firm) }
      receipt.moved += lines.count(line => line.action is :move(_))
      receipt.cancelled += lines.count(line => line.action is :cancel(_))
    }

    Created(receipt).respond()
  })
}
