// The routes that say which table applies to an instrument. Staff and firms may both read them, so
// they say nothing about anyone's orders.
import csv
import error
import json { Json }
import time { Date }
import server/http { MaybeStaff, Request, Response }
import server/sheets
import server/verbs { Verbs }
import ./band_view { band_views, BandView }
import ./query
import ./report { Label }
import ./state { database, InstrumentBucket, State }

pub fn add_routes(edit router: http.Router<Text>) {
  router.with(http.Options { caller_kinds: ["_", "team_key"], cpu: 10s }, group => {
    group.read("GET /tables/:date/instruments", list)
    group.read("GET /in-force", in_force)
  })
}

data WantedList is http.Query { revision: Int?? }

fn list(
  _: MaybeStaff<Text>,
  request: Request,
  date: Date,
  sent: http.Later<WantedList>,
) -> Response {
  revision = query.unless_blank("revision", query.read(request, sent).revision)
  database.read(request, state => list_reply(state, date, revision))
}

pub fn list_reply(state: State, date: Date, wanted: Int?) -> Response {
  revision = error.found(state.chosen_revision(date, wanted))
  if state.uploads.get((date, revision))?.tables is some(:single(_)) { fail error.not_found() }

  list_sheet(date, revision, state.instrument_buckets((date, revision)))
}

fn list_sheet(date: Date, revision: Int, buckets: [InstrumentBucket]) -> Response {
  var rows = buckets.flat_map(bucket => bucket.group_of.entry_list())
  rows.sort_by(row => row.key[..])

  var sheet = csv.Writer.for_programs(',')
  sheet.write_row(["instrument", "group"])
  for row in rows { sheet.write_row([row.key, row.value]) }
  sheets.download("tick-instruments-{date}-r{revision}.csv", sheet)
}

data WantedTable is http.Query { instrument: Label, on: Date?? }

pub data InForceView {
  instrument: Text,
  effective_date: Date,
  revision: Int,
  group: Text?,
  bands: List<BandView>,
}

InForceView is Json { writes_null = true }

fn in_force(_: MaybeStaff<Text>, request: Request, sent: http.Later<WantedTable>) -> InForceView {
  wanted = query.read(request, sent)
  on = query.unless_blank("on", wanted.on) else time.date(Clock.now())
  database.read(request, state => in_force_reply(state, wanted.instrument, on))
}

pub fn in_force_reply(state: State, instrument: Text, on: Date) -> InForceView {
  found = error.found(state.in_force(instrument, on))
  InForceView {
    instrument,
    effective_date: found.date,
    revision: found.revision,
    group: found.group,
    bands: band_views(found.table),
  }
}
