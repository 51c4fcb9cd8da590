// The routes for uploading tick tables.
import error
import json { Json }
import multipart
import time { Date }
import server/http { Created, Reply, Request, Response, Staff }
import server/verbs { Verbs }
import ./state { database, Upload }
import ./upload_form

pub fn add_routes(edit router: http.Router<Text>) { router.write("POST /tables", upload) }

data Receipt is Json { effective_date: Date, revision: Int }

fn upload(caller: Staff<Text>, request: Request, form: multipart.Form) -> Response {
  effective_date = upload_form.effective_date(form)
  table = upload_form.tick_table(form)

  database.write(request, caller, (state, tx) => {
    if effective_date < time.date(tx.now) {
      fail error.with_field(error.bad_request("has passed", "date_passed"), "effective_date")
    }

    revision = state.uploads.count_under(effective_date) + 1
    saved = Upload { table, uploaded_at: tx.now, uploaded_by: tx.user_id }
    state.uploads.insert((effective_date, revision), saved)
    Created(Receipt { effective_date, revision }).respond()
  })
}
