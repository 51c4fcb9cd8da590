// Proves that a firm's replies don't depend on other firms' orders. It takes two servers that have
// been sent different orders for the others. Their states look alike to the firm at first, and
// after each upload, and states that look alike give it the same replies. Nothing calls this code.
import error
import time { Date }
import server/http { Response }
import ./access { FirmViewer }
import ./downloads
import ./history { History }
import ./instruments { InForceView }
import ./report { Assessment, Resting }
import ./state { group_in, lines_inside, buckets_in, BucketKey, PartKey, State, UploadKey }

// They have the same uploads and instruments, and the same reports for this firm. The others' may
// be anything, and so may the counts of orders.
spec fn look_alike(one: State, other: State, firm: Text) -> Bool {
  identical(one.uploads, other.uploads)
    and every key: UploadKey {
      identical(one.totals.row(key)?.instruments, other.totals.row(key)?.instruments)
    }
    and every key: BucketKey {
      identical(one.instruments.row(key), other.instruments.row(key))
    }
    and every key: PartKey {
      if key.2 == firm {
        one.reports.row(key).map(stored => lines_inside(stored))
          == other.reports.row(key).map(stored => lines_inside(stored))
      }
    }
}

pub proof fn they_start_alike(start: State, firm: Text) { claim look_alike(start, start, firm) }

// The firm's orders, with their instruments' best prices.
spec fn own_orders(assessment: Assessment, firm: Text) -> [Resting] {
  assessment.snapshot.orders.filter(resting => resting.firm == firm)
}

pub fn upload_leaves_them_alike(
  edit one: State,
  edit other: State,
  firm: Text,
  date: Date,
  sent_to_one: Assessment,
  sent_to_other: Assessment,
  uploaded_at: Moment,
  uploaded_by: Str,
) fails nothing {
  proved require look_alike(one, other, firm)
  proved require identical(sent_to_one.schedule, sent_to_other.schedule)
  proved require own_orders(sent_to_one, firm) == own_orders(sent_to_other, firm)
  claim look_alike(one, other, firm)

  first = one.add_upload(date, sent_to_one, uploaded_at, uploaded_by)
  second = other.add_upload(date, sent_to_other, uploaded_at, uploaded_by)
  prove first == second
  prove identical(one.uploads.row((date, first)), other.uploads.row((date, first)))
  prove identical(one.uploads, other.uploads)
  prove every key: BucketKey {
    identical(one.instruments.row(key), other.instruments.row(key))
  }
}

// Each route that takes a firm's key. Add a case for a new one.
pub type Get = report(Date) | tables(history.Wanted) | listing(Date, Int?) | in_force(Text, Date)

// A Response has its status and headers.
type Outcome = sheet(Response) | listed(History) | found(InForceView) | refused(error.Error)

fn outcome_of(state: State, viewer: FirmViewer, get: Get) -> Outcome {
  match get {
    :report(date) =>
      :sheet(downloads.firm_reply(state, viewer, date) catch e { return :refused(e) })
    :tables(wanted) => :listed(history.reply(state, false, wanted))
    :listing(date, revision) =>
      :sheet(instruments.list_reply(state, date, revision) catch e { return :refused(e) })
    :in_force(instrument, on) =>
      :found(instruments.in_force_reply(state, instrument, on) catch e { return :refused(e) })
  }
}

pub fn alike_states_reply_alike(
  one: State,
  other: State,
  viewer: FirmViewer,
  get: Get,
) -> ProofOnly<Bool> fails nothing {
  proved require look_alike(one, other, viewer.firm())
  claim result

  (first, second) = (outcome_of(one, viewer, get), outcome_of(other, viewer, get))
  prove if get is :in_force(instrument, _) {
    every upload: UploadKey {
      group_in(one.instruments, upload, instrument)
          == group_in(other.instruments, upload, instrument)
        and one.table_in(upload, instrument) == other.table_in(upload, instrument)
    }
  }

  prove if get is :in_force(_, _) { identical(first, second) }
  prove every upload: UploadKey {
    identical(buckets_in(one.instruments, upload), buckets_in(other.instruments, upload))
  }

  prove if get is :listing(_, _) { identical(first, second) }
  prove if get is :tables(_) { identical(first, second) }
  proof_only(identical(first, second))
}
