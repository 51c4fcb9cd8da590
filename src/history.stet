// The route that lists the stored tables. Staff and firms may both read it, but only staff are told
// anything about orders.
import format { Flat }
import json { Json }
import time { Date }
import server/http { MaybeStaff, Request }
import server/store
import server/verbs { Verbs }
import ./band_view { band_views, BandView }
import ./query
import ./state { database, State, UploadKey, Uploads }
import ./totals { Counts, Totals }

pub fn add_routes(edit router: http.Router<Text>) {
  router.with(
    http.Options { caller_kinds: ["_", "team_key"] },
    group => group.read("GET /tables", list),
  )
}

pub data Heading is Json {
  effective_date: Date,
  revision: Int,
  is_superseded: Bool,
  uploaded_at: Moment,
  uploaded_by: Text?,  // for staff only
}

fn Heading.key(self) -> UploadKey { (@effective_date, @revision) }

// The numbers here and in a TableView are left out if the upload has no totals.
pub data GroupView is Json {
  group: Text,
  instruments: Int?,

  // For staff only.
  orders: Int?,
  moved: Int?,
  cancelled: Int?,

  bands: List<BandView>,
}

pub data TableView is Json {
  heading: Flat<Heading>,

  // For staff only.
  orders: Int?,
  moved: Int?,
  cancelled: Int?,

  // An upload has just one of these.
  bands: List<BandView>?,
  groups: List<GroupView>?,
}

// It has just these totals, or no numbers at all if they're none.
spec fn TableView.shows(self, totals: Totals?) -> Bool {
  @orders == totals?.whole.orders
    and @moved == totals?.whole.moved
    and @cancelled == totals?.whole.cancelled
    and every view in (@groups else []) {
      counts = totals?.by_group.get(view.group)
      view.instruments == totals?.instruments.get(view.group)
        and view.orders == counts?.orders
        and view.moved == counts?.moved
        and view.cancelled == counts?.cancelled
    }
}

spec fn TableView.has_no_counts(self) -> Bool {
  @orders is none and @moved is none and @cancelled is none and every view in (@groups else []) {
    view.orders is none and view.moved is none and view.cancelled is none
  }
}

pub data History { tables: List<TableView>, next: Text? }
History is Json { writes_null = true }

pub type PageSize = Int where 1 <= it <= 100
pub data Wanted is http.Query { from: Text = "", limit: PageSize = 20 }

fn list(viewer: MaybeStaff<Text>, request: Request, sent: http.Later<Wanted>) -> History {
  wanted = query.read(request, sent)
  is_staff = viewer.staff is not none
  database.read(request, state => reply(state, is_staff, wanted))
}

pub fn reply(state: State, is_staff: Bool, wanted: Wanted) -> History {
  claim if is_staff {
    every view in result.tables { view.shows(state.totals.row(view.heading.value.key())) }
  }

  // The harm: a firm learns how many orders the others have.
  claim if not is_staff {
    every view in result.tables { view.has_no_counts() }
  }

  page = page_of(state.uploads, is_staff, wanted)
  keys = page.items.map(listed => listed.heading.key())
  instruments = keys.map(key => state.totals.get(key)?.instruments)

  // A firm could take away its own orders from the counts, and learn about the others'.
  totals = keys.map(key => if is_staff { state.totals.get(key) } else { none })
  History { tables: table_views(page.items, instruments, totals), next: page.next }
}

fn table_views(
  page: [Listed],
  instruments: [Map<Text, Int>?],
  totals: [Totals?],
) -> List<TableView> {
  List.filled_by(page.size, at => table_view(page[at], instruments[at], totals[at]))
}

// An upload without its totals. A page ends early by the size of these, so totals don't shorten it.
data Listed { heading: Heading, bands: List<BandView>?, groups: List<(Text, List<BandView>)>? }

// This is only given the uploads, so that where a page ends can't depend on anyone's orders.
fn page_of(uploads: Uploads, is_staff: Bool, wanted: Wanted) -> store.Page<Listed> {
  newest_first = uploads.all().reversed()
  newest_first.page(wanted.from, wanted.limit, ((effective_date, revision), upload) => {
    some(Listed {
      heading: Heading {
        effective_date,
        revision,
        is_superseded: uploads.has((effective_date, revision + 1)),
        uploaded_at: upload.uploaded_at,
        uploaded_by: if is_staff { upload.uploaded_by } else { none },
      },
      bands: if upload.tables is :single(table) { band_views(table) } else { none },
      groups: if upload.tables is :grouped(tables) {
        tables.map((group, table) => (group, band_views(table)))
      } else {
        none
      },
    })
  })
}

// `instruments` has the number in each group. The counts of orders come from `totals`.
fn table_view(listed: Listed, instruments: Map<Text, Int>?, totals: Totals?) -> TableView {
  TableView {
    heading: Flat(listed.heading),
    orders: totals?.whole.orders,
    moved: totals?.whole.moved,
    cancelled: totals?.whole.cancelled,
    bands: listed.bands,
    groups: listed.groups.map(groups => groups.map(((group, bands)) => {
      counts = totals.map(all => all.by_group[group])
      GroupView {
        group,
        instruments: instruments.map(sizes => sizes[group]),
        orders: counts?.orders,
        moved: counts?.moved,
        cancelled: counts?.cancelled,
        bands,
      }
    })),
  }
}
