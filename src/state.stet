// The stored data, and the rules that it follows. Each change is synced to disk before its response
// is sent.
import crc
import sha256
import time { Date }
import server/private_rows { Private }
import server/saved_state { Tx }
import server/store
import ./accounts { staff_role }
import ./grid { TickTable }
import ./groups { Tables }
import ./report { Assessment, Line }
import ./totals { Totals }

// An upload's effective date and revision. A date's uploads are numbered from 1, and the last one
// supersedes the others.
pub type UploadKey = (Date, Int)

// `uploaded_by` is a name and not an id, since the history outlasts the account.
pub data Upload { tables: Tables, uploaded_at: Moment, uploaded_by: Text }

pub Upload is store.Row {
  version = 2
  fn upgrade(take old: UploadV1) -> Upload {
    Upload {
      tables: :single(old.table),
      uploaded_at: old.uploaded_at,
      uploaded_by: old.uploaded_by,
    }
  }
}

// An upload as it was saved before there were groups.
pub data UploadV1 { table: TickTable, uploaded_at: Moment, uploaded_by: Text }
pub UploadV1 is store.Row

pub type Uploads = store.Table<UploadKey, Upload>

// Some of one firm's affected orders in one upload. A report is saved in parts, since other
// requests wait while a row is read or written. Only access.stet can look inside a stored one.
pub data ReportPart { lines: List<Line> }

// A part's effective date, revision, firm and number. A report's parts are numbered from 0.
pub type PartKey = (Date, Int, Text, Int)

pub type Reports = store.Table<PartKey, Private<ReportPart>, store.OnDisk>

pub const lines_per_part = 1_000

// The groups of some of one upload's instruments. A checksum of each instrument picks its bucket,
// so that finding one only reads one row.
pub data InstrumentBucket { group_of: Map<Text, Text> = Map() }

// A bucket's effective date, revision and number. A bucket with no instruments isn't saved.
pub type BucketKey = (Date, Int, Int)

pub type Instruments = store.Table<BucketKey, InstrumentBucket, store.OnDisk>

// Saved instruments are found by these two, so they can never change.
const bucket_count = 256
fn bucket_number(instrument: Text) -> Int { crc.crc32(0, instrument) % bucket_count }

// Other modules can only change its uploads, instruments, reports and totals by `add_upload`.
pub type State {
  pub readonly uploads: Uploads = store.Table(),

  // These tell of firms' orders, so they aren't part of an upload, whose tables any firm may see.
  // An upload from before they were kept has none.
  pub readonly totals: store.Table<UploadKey, Totals> = store.Table(),

  // These are large and kept for good, so they're on disk.
  pub readonly reports: Reports = store.Table(),
  pub readonly instruments: Instruments = store.Table(),

  // The ids of the admins whom the settings have added, in order, including any since removed. The
  // library lists members by the clock, which may have been set back between two of them.
  pub added_admins: List<Text> = [],

  // The firms that have been issued a key. The library can only list keys for a firm that's named.
  pub keyed_firms: store.Table<Text, ()> = store.Table(),

  // The idempotency keys that have saved an upload. The library only remembers one for a day, and
  // for its own sender. They're hashed, since one may be too long for a table's key.
  pub readonly spent_keys: store.Table<[u8; 32], ()> = store.Table(),
}

pub State is store.Tables

// Uses up an idempotency key. Returns false if it already was.
pub fn State.spend_key(edit self, key: Str) -> Bool {
  claim result == ((old @spent_keys).row(sha256.sha256(key)) is none)
  claim @spent_keys.row(sha256.sha256(key)) is not none

  hash = sha256.sha256(key)
  if @spent_keys.has(hash) { return false }
  @spent_keys.insert(hash, ())
  true
}

// The revision that counts for this effective date, or none if the date has no upload.
pub fn State.latest_revision(self, date: Date) -> Int? {
  claim @is_latest(date, result)

  for row in @uploads.all().under(date).reversed() { return row.key().1 }
  none
}

// The revision that a request asks for, or the latest if it names none. Returns none if the date
// has no such upload.
pub fn State.chosen_revision(self, date: Date, wanted: Int?) -> Int? {
  revision = wanted else return @latest_revision(date)
  if @uploads.has((date, revision)) { revision } else { none }
}

pub spec fn State.is_latest(self, date: Date, revision: Int?) -> Bool {
  (revision is not some(latest) or @uploads.row((date, latest)) is not none) and every other: Int {
    if @uploads.row((date, other)) is not none { revision is some(latest) and other <= latest }
  }
}

// Returns none if the upload doesn't list the instrument.
fn listed_group(instruments: Instruments, upload: UploadKey, instrument: Text) -> Text? {
  claim result == group_in(instruments, upload, instrument)

  bucket = try instruments.get((upload.0, upload.1, bucket_number(instrument)))
  bucket.group_of.get(instrument)
}

pub spec fn group_in(instruments: Instruments, upload: UploadKey, instrument: Text) -> Text? {
  bucket = try instruments.row((upload.0, upload.1, bucket_number(instrument)))
  bucket.group_of.get(instrument)
}

// Every bucket of the upload's instruments, including the empty ones.
pub fn State.instrument_buckets(self, upload: UploadKey) -> List<InstrumentBucket> {
  claim identical(result, buckets_in(@instruments, upload))

  (date, revision) = upload
  List.filled_by(
    bucket_count,
    number => @instruments.get((date, revision, number)) else InstrumentBucket {},
  )
}

pub spec fn buckets_in(instruments: Instruments, upload: UploadKey) -> [InstrumentBucket] {
  (date, revision) = upload
  range_list(0, bucket_count)
    .map(number => instruments.row((date, revision, number)) else InstrumentBucket {})
}

// The table that this upload has for the instrument, or none if it doesn't cover it.
pub spec fn State.table_in(self, upload: UploadKey, instrument: Text) -> read TickTable? {
  (try @uploads.row(upload)).tables.table_for(group_in(@instruments, upload, instrument))
}

pub data InForce { date: Date, revision: Int, group: Text?, table: TickTable }

// The instrument's table from the latest date, up to `on`, whose latest revision covers it.
pub fn State.in_force(self, instrument: Text, on: Date) -> InForce? {
  claim if result is some(InForce { date, revision, group, table }) {
    date <= on
      and @is_latest(date, revision)
      and group == group_in(@instruments, (date, revision), instrument)
      and @table_in((date, revision), instrument) == some(table)
  }

  claim every key: UploadKey {
    if key.0 <= on and @is_latest(key.0, key.1) and @table_in(key, instrument) is not none {
      result is some(found) and key.0 <= found.date
    }
  }

  // Later dates are skipped in the loop, since the prover can't follow `through` on a date.
  for row in @uploads.all().reversed() {
    invariant every key: UploadKey {
      if key.0 <= on and @is_latest(key.0, key.1) and @table_in(key, instrument) is not none {
        _rest.rows_left().get(key) is not none
      }
    }

    (date, revision) = row.key()
    if date > on or @latest_revision(date) != revision { continue }

    group = listed_group(@instruments, (date, revision), instrument)
    if row.value().tables.table_for(group) is some(table) {
      return InForce { date, revision, group, table }
    }
  }

  none
}

// Saves an upload's tables, instruments, reports and totals as the date's next revision, which it
// returns.
pub fn State.add_upload(
  edit self,
  date: Date,
  assessment: Assessment,
  uploaded_at: Moment,
  uploaded_by: Str,
) -> Int {
  claim (old self).is_latest(date, result - 1) or (result == 1 and (old self).is_latest(date, none))
  claim @is_latest(date, result)
  claim @uploads.differs_only_at(old @uploads, (date, result))
  claim @uploads.row((date, result)) is some(saved)
    and identical(saved.tables, assessment.schedule.tables)
    and saved.uploaded_at == uploaded_at
    and saved.uploaded_by == uploaded_by

  claim @totals.differs_only_at(old @totals, (date, result))
  claim @totals.row((date, result)) is some(saved) and identical(saved, assessment.totals)

  // Each firm's lines are saved under that revision and that firm, and no other report changes.
  claim every key: PartKey {
    lines = if upload_of(key) == (date, result) { assessment.lines_of(key.2) } else { [] }
    adds_part(@reports, old @reports, key, lines)
  }

  // It lists just the schedule's instruments, each in its own group, and no other list changes.
  claim if (old self).is_valid() {
    every instrument: Text {
      group_in(@instruments, (date, result), instrument)
        == assessment.schedule.group_of.get(instrument)
    }
  }

  claim every key: BucketKey {
    buckets = in_buckets(assessment.schedule.group_of)
    bucket = if (key.0, key.1) == (date, result) { buckets.get(key.2) } else { none }
    adds_bucket(@instruments, old @instruments, key, bucket)
  }

  claim if (old self).is_valid() { @is_valid() }

  revision = (@latest_revision(date) else 0) + 1
  @uploads.insert((date, revision), Upload {
    tables: assessment.schedule.tables,
    uploaded_at,
    uploaded_by,
  })

  @totals.insert((date, revision), assessment.totals)
  add_buckets(edit @instruments, (date, revision), in_buckets(assessment.schedule.group_of))
  for firm, lines in assessment.reports {
    invariant every key: PartKey {
      is_done = upload_of(key) == (date, revision) and not _rest.has(key.2)
      adds_part(@reports, old @reports, key, if is_done { assessment.lines_of(key.2) } else { [] })
    }

    add_parts(edit @reports, (date, revision), firm, lines)
  }

  revision
}

fn add_buckets(
  edit instruments: Instruments,
  upload: UploadKey,
  buckets: Map<Int, InstrumentBucket>,
) {
  claim every key: BucketKey {
    adds_bucket(
      instruments,
      old instruments,
      key,
      if (key.0, key.1) == upload { buckets.get(key.2) } else { none },
    )
  }

  for number, bucket in buckets {
    invariant every key: BucketKey {
      is_done = (key.0, key.1) == upload and not _rest.has(key.2)
      adds_bucket(
        instruments,
        old instruments,
        key,
        if is_done { buckets.get(key.2) } else { none },
      )
    }

    instruments.insert((upload.0, upload.1, number), bucket)
  }
}

// The row at `key` is now `bucket`, or is as it was if that's none.
spec fn adds_bucket(
  instruments: Instruments,
  was: Instruments,
  key: BucketKey,
  bucket: InstrumentBucket?,
) -> Bool {
  identical(instruments.row(key), bucket else was.row(key))
}

fn in_buckets(group_of: Map<Text, Text>) -> Map<Int, InstrumentBucket> {
  claim every instrument: Text {
    result.get(bucket_number(instrument))?.group_of.get(instrument) == group_of.get(instrument)
  }

  var buckets = Map<Int, InstrumentBucket>()
  for instrument, group in group_of {
    invariant every name: Text {
      buckets.get(bucket_number(name))?.group_of.get(name)
        == if _rest.has(name) { none } else { group_of.get(name) }
    }

    buckets.get_or_insert(bucket_number(instrument), InstrumentBucket {}).group_of
      .put(instrument, group)
  }

  buckets
}

fn add_parts(edit reports: Reports, upload: UploadKey, firm: Text, lines: [Line]) {
  claim every key: PartKey {
    is_own = upload_of(key) == upload and key.2 == firm
    adds_part(reports, old reports, key, if is_own { lines } else { [] })
  }

  (date, revision) = upload
  for number in 0..lines.size.ceil_div(lines_per_part) {
    invariant every key: PartKey {
      is_done = upload_of(key) == upload and key.2 == firm and key.3 < number
      adds_part(reports, old reports, key, if is_done { lines } else { [] })
    }

    part = ReportPart { lines: lines[number * lines_per_part..].first_items(lines_per_part) }
    reports.insert((date, revision, firm, number), Private(firm, part))
  }
}

spec fn upload_of(key: PartKey) -> UploadKey { (key.0, key.1) }

// The row at `key` is new, and has that part's share of `lines`. If there's no such part, the row
// is as it was.
spec fn adds_part(reports: Reports, was: Reports, key: PartKey, lines: [Line]) -> Bool {
  (_, _, firm, number) = key
  start = number * lines_per_part
  if not 0 <= start < lines.size { return identical(reports.row(key), was.row(key)) }

  was.row(key) is none
    and reports.row(key) is some(stored)
    and stored.owner == firm
    and lines_inside(stored) == lines[start..min(start + lines_per_part, lines.size)]
}

// Only proofs can call this, so it gives no route a way into a report.
pub spec fn lines_inside(stored: Private<ReportPart>) -> [Line] {
  stored.read(private_rows.read_as(stored.owner))?.lines else []
}

// Each stored line is under its own firm, and follows from the table that's stored beside it
// for its instrument.
pub spec fn State.is_valid(self) -> Bool {
  @has_no_stray_instruments() and every key: PartKey {
    if @reports.row(key) is some(stored) {
      stored.owner == key.2
        and @uploads.row(upload_of(key)) is not none
        and every line in lines_inside(stored) {
          @table_in(upload_of(key), line.order.instrument) is some(table)
            and line.follows_from(table)
        }
    }
  }
}

spec fn State.has_no_stray_instruments(self) -> Bool {
  every key: BucketKey {
    if @instruments.row(key) is not none { @uploads.row((key.0, key.1)) is not none }
  }
}

pub proof fn new_state_is_valid() { claim State {}.is_valid() }

// Whether this is the change that saves the upload.
fn is_new(before: State, after: State, date: Date, revision: Int) -> Bool {
  after.uploads.has((date, revision)) and not before.uploads.has((date, revision))
}

pub const database = saved_state.Database<State>.new()

pub State is saved_state.Stored {
  keeps_members = true

  // This runs after every change. If a rule is broken, nothing is saved.
  fn rules(before: State, after: State, edit tx: Tx) {
    State { uploads, totals, reports, instruments, added_admins, keyed_firms, spent_keys } = after

    uploads_fixed = uploads.all_old_rows(before.uploads, _ => false)
    kept_uploads_fixed = tx.keeps_rule("an upload is never changed or removed", uploads_fixed)
    proved require kept_uploads_fixed

    in_time = uploads.all_changes(before.uploads, ((date, _), _, _) => date >= time.date(tx.now))
    kept_in_time = tx.keeps_rule("a date that's over gets no upload", in_time)
    proved require kept_in_time

    by_staff = uploads.all_changes(before.uploads, (_, _, _) => tx.role >= staff_role)
    tx.guard_rule("only staff upload a table", by_staff)

    // An upload is complete once it's saved, so a firm never fetches half of a report.
    with_upload = reports.all_changes(
      before.reports,
      (key, _, _) => is_new(before, after, key.0, key.1),
    )
      and totals.all_changes(before.totals, (key, _, _) => is_new(before, after, key.0, key.1))
      and instruments.all_changes(before.instruments, (key, _, _) => {
        is_new(before, after, key.0, key.1)
      })

    kept_with_upload = tx.keeps_rule("an upload's rows are only written along with it", with_upload)
    proved require kept_with_upload

    true_owner = reports.all_changes(before.reports, ((_, _, firm, _), _, saved) => {
      saved is not some(row) or row.owner == firm
    })

    kept_true_owner = tx.keeps_rule("a report belongs to the firm in its key", true_owner)
    proved require kept_true_owner

    in_order = added_admins.first_items(before.added_admins.size) == before.added_admins
    kept_in_order = tx.keeps_rule("admins keep the order that they were added in", in_order)
    proved require kept_in_order

    firms_stay = keyed_firms.all_changes(before.keyed_firms, (_, _, saved) => saved is not none)
    kept_firms_stay = tx.keeps_rule("a firm that was issued a key stays listed", firms_stay)
    proved require kept_firms_stay

    keys_stay = spent_keys.all_changes(before.spent_keys, (_, _, saved) => saved is not none)
    kept_keys_stay = tx.keeps_rule("an idempotency key stays used up", keys_stay)
    proved require kept_keys_stay

    // This is only proved, since checking every line here would hold up other writers.
    if not tx.skips_proof {
      proved require if before.is_valid() { after.is_valid() }
    }
  }
}
