// The route that lists the stored tables. Staff and firms may both read it, but only staff are told
// anything about orders.
import format { Flat }
import json { Json }
import time { Date }
import server/http { MaybeStaff, Request }
import server/store
import server/verbs { Verbs }
import ./grid { price_text, TickTable }
import ./state { database, State, Uploads }
import ./totals { Counts, Totals }

pub fn add_routes(edit router: http.Router<Text>) {
  router.with(
    http.Options { caller_kinds: ["_", "team_key"] },
    group => group.read("GET /tables", list),
  )
}

// Prices are sent as text, since many JSON readers round a long number.
pub data BandView { from: Text, to: Text?, tick: Text }
BandView is Json { writes_null = true }

pub fn band_views(table: TickTable) -> List<BandView> {
  table.bands.map(band => BandView {
    from: price_text(band.from),
    to: band.to.map(to => price_text(to)),
    tick: price_text(band.tick),
  })
}

pub data Heading is Json {
  effective_date: Date,
  revision: Int,
  is_superseded: Bool,
  uploaded_at: Moment,
  uploaded_by: Text?,  // for staff only
}

// The numbers here and in a TableView are left out if the upload has no totals.
pub data GroupView is Json {
  group: Text,
  instruments: Int?,

  // For staff only.
  orders: Int?,
  moved: Int?,
  cancelled: Int?,

  bands: List<BandView>,
}

pub data TableView is Json {
  heading: Flat<Heading>,

  // For staff only.
  orders: Int?,
  moved: Int?,
  cancelled: Int?,

  // An upload has just one of these.
  bands: List<BandView>?,
  groups: List<GroupView>?,
}

pub data History { tables: List<TableView>, next: Text? }
History is Json { writes_null = true }

pub type PageSize = Int where 1 <= it <= 100
pub data Wanted is http.Query { from: Text = "", limit: PageSize = 20 }

fn list(viewer: MaybeStaff<Text>, request: Request, wanted: Wanted) -> History {
  is_staff = viewer.staff is not none
  database.read(request, state => reply(state, is_staff, wanted))
}

pub fn reply(state: State, is_staff: Bool, wanted: Wanted) -> History {
  page = page_of(state.uploads, is_staff, wanted)
  tables = page.items.map(listed => {
    totals = state.totals.get((listed.heading.effective_date, listed.heading.revision))

    // A firm could take away its own orders from the counts, and learn about the others'.
    table_view(listed, totals?.instruments, if is_staff { totals } else { none })
  })

  History { tables, next: page.next }
}

// An upload without its totals. A page ends early by the size of these, so totals don't shorten it.
data Listed { heading: Heading, bands: List<BandView>?, groups: List<(Text, List<BandView>)>? }

// This is only given the uploads, so that where a page ends can't depend on anyone's orders.
fn page_of(uploads: Uploads, is_staff: Bool, wanted: Wanted) -> store.Page<Listed> {
  newest_first = uploads.all().reversed()
  newest_first.page(wanted.from, wanted.limit, ((effective_date, revision), upload) => {
    some(Listed {
      heading: Heading {
        effective_date,
        revision,
        is_superseded: uploads.has((effective_date, revision + 1)),
        uploaded_at: upload.uploaded_at,
        uploaded_by: if is_staff { upload.uploaded_by } else { none },
      },
      bands: if upload.tables is :single(table) { band_views(table) } else { none },
      groups: if upload.tables is :grouped(tables) {
        tables.map((group, table) => (group, band_views(table)))
      } else {
        none
      },
    })
  })
}

// `instruments` has the number in each group. The counts of orders come from `totals`.
fn table_view(listed: Listed, instruments: Map<Text, Int>?, totals: Totals?) -> TableView {
  TableView {
    heading: Flat(listed.heading),
    orders: totals?.whole.orders,
    moved: totals?.whole.moved,
    cancelled: totals?.whole.cancelled,
    bands: listed.bands,
    groups: listed.groups.map(groups => groups.map(((group, bands)) => {
      counts = totals.map(all => all.by_group[group])
      GroupView {
        group,
        instruments: instruments.map(sizes => sizes[group]),
        orders: counts?.orders,
        moved: counts?.moved,
        cancelled: counts?.cancelled,
        bands,
      }
    })),
  }
}
