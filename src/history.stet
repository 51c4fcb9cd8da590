// The route that lists the stored tables. Staff and firms may both read it, but only staff are told
// anything about orders.
import format { Flat }
import json { Json }
import time { Date }
import server/http { MaybeStaff, Request }
import server/store
import server/verbs { Verbs }
import ./band_view { band_views, BandView }
import ./groups { Tables }
import ./query
import ./state { database, State, UploadKey, Uploads }
import ./totals { Counts, Totals }

pub fn add_routes(edit router: http.Router<Text>) {
  router.with(
    http.Options { caller_kinds: ["_", "team_key"] },
    group => group.read("GET /tables", list),
  )
}

pub data Heading is Json {
  effective_date: Date,
  revision: Int,
  is_superseded: Bool,
  uploaded_at: Moment,
  uploaded_by: Text?,  // for staff only
}

fn Heading.key(self) -> UploadKey { (@effective_date, @revision) }

// An upload's one table, or else its groups.
pub data TablesView<Group> { bands: List<BandView>?, groups: List<Group>? }

// What's shown of an upload's totals, or of a group's. One that's none is left out, as they all are
// if the upload has no totals.
pub data Numbers {
  instruments: Int?,  // for a group only

  // For staff only.
  orders: Int?,
  moved: Int?,
  cancelled: Int?,
}

fn Numbers.new(instruments: Int?, counts: Counts?) -> Numbers {
  Numbers {
    instruments,
    orders: counts?.orders,
    moved: counts?.moved,
    cancelled: counts?.cancelled,
  }
}

spec fn Numbers.are(self, instruments: Int?, counts: Counts?) -> Bool {
  @instruments == instruments and @has_counts(counts)
}

spec fn Numbers.has_counts(self, counts: Counts?) -> Bool {
  @orders == counts?.orders and @moved == counts?.moved and @cancelled == counts?.cancelled
}

pub data GroupView { group: Text, numbers: Flat<Numbers>, bands: List<BandView> }

pub data TableView {
  heading: Flat<Heading>,
  numbers: Flat<Numbers>,
  tables: Flat<TablesView<GroupView>>,
}

// It has just these totals, or no numbers at all if they're none.
spec fn TableView.shows(self, totals: Totals?) -> Bool {
  @numbers.value.are(none, totals?.whole) and every view in (@tables.value.groups else []) {
    view.numbers.value.are(totals?.instruments.get(view.group), totals?.by_group.get(view.group))
  }
}

spec fn TableView.has_no_counts(self) -> Bool {
  @numbers.value.has_counts(none)
    and every view in (@tables.value.groups else []) { view.numbers.value.has_counts(none) }
}

pub data History { tables: List<TableView>, next: Text? }
History is Json { writes_null = true }

pub type PageSize = Int where 1 <= it <= 100
pub data Wanted is http.Query { from: Text = "", limit: PageSize = 20 }

fn list(viewer: MaybeStaff<Text>, request: Request, sent: http.Later<Wanted>) -> History {
  wanted = query.read(request, sent)
  is_staff = viewer.staff is not none
  database.read(request, state => reply(state, is_staff, wanted))
}

pub fn reply(state: State, is_staff: Bool, wanted: Wanted) -> History {
  claim if is_staff {
    every view in result.tables { view.shows(state.totals.row(view.heading.value.key())) }
  }

  // The harm: a firm learns how many orders the others have.
  claim if not is_staff {
    every view in result.tables { view.has_no_counts() }
  }

  page = page_of(state.uploads, is_staff, wanted)
  tables = page.items.map(((heading, bare)) => {
    table_view(heading, bare, state.totals.get(heading.key()), is_staff)
  })

  History { tables, next: page.next }
}

// Each group is just its name and its bands.
type BareTables = TablesView<(Text, List<BandView>)>

// A page ends early by the size of its items, which counts even a field that's none, so numbers are
// added afterward. This is only given the uploads, so that where a page ends can't depend on
// anyone's orders.
fn page_of(uploads: Uploads, is_staff: Bool, wanted: Wanted) -> store.Page<(Heading, BareTables)> {
  newest_first = uploads.all().reversed()
  newest_first.page(wanted.from, wanted.limit, ((effective_date, revision), upload) => {
    heading = Heading {
      effective_date,
      revision,
      is_superseded: uploads.has((effective_date, revision + 1)),
      uploaded_at: upload.uploaded_at,
      uploaded_by: if is_staff { upload.uploaded_by } else { none },
    }

    some((heading, bare_tables(upload.tables)))
  })
}

fn bare_tables(tables: Tables) -> BareTables {
  match tables {
    :single(table) => TablesView { bands: band_views(table), groups: none }
    :grouped(by_name) => TablesView {
      bands: none,
      groups: by_name.map((group, table) => (group, band_views(table))),
    }
  }
}

fn table_view(heading: Heading, bare: BareTables, totals: Totals?, is_staff: Bool) -> TableView {
  // A firm could take away its own orders from the counts, and learn about the others'.
  counted = if is_staff { totals } else { none }
  groups = bare.groups.map(listed => listed.map(((group, bands)) => {
    instruments = totals.map(all => all.instruments[group])
    counts = counted.map(all => all.by_group[group])
    GroupView { group, numbers: Flat(Numbers(instruments, counts)), bands }
  }))

  TableView {
    heading: Flat(heading),
    numbers: Flat(Numbers(none, counted?.whole)),
    tables: Flat(TablesView { bands: bare.bands, groups }),
  }
}
