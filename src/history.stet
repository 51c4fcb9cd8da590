// The route that lists the stored tables. Staff and firms may both read it, so it says nothing
// about anyone's orders.
import json { Json }
import time { Date }
import server/http { MaybeStaff, Request }
import server/verbs { Verbs }
import ./grid { price_text, TickTable }
import ./state { database, Uploads }

pub fn add_routes(edit router: http.Router<Text>) {
  router.with(
    http.Options { caller_kinds: ["_", "team_key"] },
    group => group.read("GET /tables", list),
  )
}

// Prices are sent as text, since many JSON readers round a long number.
pub data BandView { from: Text, to: Text?, tick: Text }
BandView is Json { writes_null = true }

pub fn band_views(table: TickTable) -> List<BandView> {
  table.bands.map(band => BandView {
    from: price_text(band.from),
    to: band.to.map(to => price_text(to)),
    tick: price_text(band.tick),
  })
}

pub data GroupView is Json { group: Text, bands: List<BandView> }

pub data TableView is Json {
  effective_date: Date,
  revision: Int,
  is_superseded: Bool,
  uploaded_at: Moment,
  uploaded_by: Text?,  // for staff only

  // An upload has just one of these.
  bands: List<BandView>?,
  groups: List<GroupView>?,
}

pub data History { tables: List<TableView>, next: Text? }
History is Json { writes_null = true }

pub type PageSize = Int where 1 <= it <= 100
pub data Wanted is http.Query { from: Text = "", limit: PageSize = 20 }

fn list(viewer: MaybeStaff<Text>, request: Request, wanted: Wanted) -> History {
  is_staff = viewer.staff is not none
  database.read(request, state => reply(state.uploads, is_staff, wanted))
}

// This is only given the uploads, so that it can't depend on a report.
pub fn reply(uploads: Uploads, is_staff: Bool, wanted: Wanted) -> History {
  newest_first = uploads.all().reversed()
  page = newest_first.page(wanted.from, wanted.limit, ((effective_date, revision), upload) => {
    some(TableView {
      effective_date,
      revision,
      is_superseded: uploads.has((effective_date, revision + 1)),
      uploaded_at: upload.uploaded_at,
      uploaded_by: if is_staff { upload.uploaded_by } else { none },
      bands: if upload.tables is :single(table) { band_views(table) } else { none },
      groups: if upload.tables is :grouped(tables) {
        tables.map((group, table) => GroupView { group, bands: band_views(table) })
      } else {
        none
      },
    })
  })

  History { tables: page.items, next: page.next }
}
