// The pharmacist's routes: reading notices, and replying with a count. A notice has its recall's
// id, and is worked out from the records on each read, so it can't be out of date.
import error
import format
import json { Json }
import time { Date }
import server/http { Request, Response, SignedIn }
import server/verbs { Verbs }
import ./access
import ./calendar
import ./histories
import ./paging { Page, Wanted }
import ./recalls { RecallView }
import ./records { Count, Found }
import ./standing { Standing }
import ./state { database, Recall, State }
import ./tracing { Trace }

pub fn add_routes(edit router: http.Router<Text>) {
  router.read("GET /notices", list)
  router.read("GET /notices/:id", show)
  router.write("PUT /notices/:id/count", reply)
}

data Notice is Json { recall: RecallView, standing: format.Flat<Standing>, instruction: Text }

fn Notice.new(state: State, id: Str, recall: Recall, pharmacy: Str) -> Notice {
  spec known = state.records_of(id, recall)
  claim result.recall.id == id
  claim result.standing.value.is_right(known, Trace(known).verdict, pharmacy)

  traced = Trace(state.records_of(id, recall))
  standing = Standing(traced, pharmacy)
  Notice {
    recall: recalls.view(state, id, recall),
    instruction: standing.instruction(traced.records.first_shipment()),
    standing: format.Flat(standing),
  }
}

// The notice for a pharmacy's list, which leaves out the recalls in which it's cleared.
fn listed(state: State, id: Str, recall: Recall, pharmacy: Str) -> Notice? {
  spec known = state.records_of(id, recall)

  // A recall is left out only if the records leave no way for the pharmacy to hold its batch.
  claim if result is some(notice) {
    notice.recall.id == id
      and notice.standing.value.status is not :cleared
      and notice.standing.value.is_right(known, Trace(known).verdict, pharmacy)
  } else {
    histories.are_bounds(known, Trace(known).verdict, :pharmacy(pharmacy), 0, 0)
  }

  notice = Notice(state, id, recall, pharmacy)
  if notice.standing.value.status is :cleared { none } else { some(notice) }
}

// Recalls are never closed, so without a limit a page would take longer with each that's posted.
const max_records_per_page = 100_000

fn list(caller: SignedIn<Text>, request: Request, wanted: Wanted) -> Page<Notice> {
  // Each is for the caller's own pharmacy.
  claim before Notice.new(seen, _, _, code) { seen.pharmacists.row(caller.id)?.pharmacy == code }

  database.read(request, state => {
    page_of(state, access.own_pharmacy(state, caller.id), wanted, max_records_per_page)
  })
}

// A page ends early rather than trace more than `max_records`, so it may be empty and have a
// `next`.
fn page_of(state: State, pharmacy: Str, wanted: Wanted, max_records: Int) -> Page<Notice> {
  spec ids = ids_from(state, wanted.from)

  // The next page starts where this one ends, and this one leaves out only those that cleared it.
  claim any end in 0..=ids.size {
    result.next == ids.get(end) and every i in 0..end {
      result.items.any(notice => notice.recall.id == ids[i]) or is_cleared(state, ids[i], pharmacy)
    }
  }

  var items = List<Notice>(), traced = 0
  for done, id in ids_from(state, wanted.from) {
    invariant every i in 0..done {
      items.any(notice => notice.recall.id == ids[i]) or is_cleared(state, ids[i], pharmacy)
    }

    recall = state.recalls.get(id) else panic("the id is a recall's")
    size = state.records_of(id, recall).size()
    if items.size == wanted.limit or (traced > 0 and traced + size > max_records) {
      return Page { items, next: id }
    }

    traced += size
    if listed(state, id, recall, pharmacy) is some(notice) { items.push(notice) }
  }

  Page { items, next: none }
}

spec fn is_cleared(state: State, id: Text, pharmacy: Str) -> Bool {
  recall = state.recalls.row(id) else return false
  known = state.records_of(id, recall)
  histories.are_bounds(known, Trace(known).verdict, :pharmacy(pharmacy), 0, 0)
}

// The recalls from this one back to the oldest. Any other cursor gets them all, as in other lists.
fn ids_from(state: State, cursor: Text) -> List<Text> {
  claim every id: Text {
    if state.recalls.row(id) is not none and (state.recalls.row(cursor) is none or id <= cursor) {
      result.has(id)
    }
  }

  if state.recalls.has(cursor) {
    state.recalls.all().through(cursor).reversed().keys()
  } else {
    state.recalls.all().reversed().keys()
  }
}

fn show(caller: SignedIn<Text>, request: Request, id: Str) -> Notice {
  // It's for the caller's own pharmacy.
  claim before Notice.new(seen, _, _, code) { seen.pharmacists.row(caller.id)?.pharmacy == code }

  database.read(request, state => {
    pharmacy = access.own_pharmacy(state, caller.id)
    Notice(state, id, error.found(state.recalls.get(id)), pharmacy)
  })
}

data NewCount is Json { date: Date, found: Found }

// A count is accepted even if it can't be right, or comes from a pharmacy that's cleared, since it
// may be the other records that are wrong. But one that arrives late can't undo a later search.
fn reply(caller: SignedIn<Text>, request: Request, id: Str, new: NewCount) -> Response {
  database.write(request, caller, (state, tx) => {
    pharmacy = access.own_pharmacy(state, tx.user_id)
    recall = error.found(state.recalls.get(id))
    calendar.check_not_future(new.date, tx.now)
    calendar.check_not_before_recall(new.date, recall.posted_at)
    if state.counts.get((id, pharmacy)) is some(last)
        and new.date < last.date
        and new.found < last.found {
      fail error.conflict(
        "a later search found more. To correct that count, send its date with the right total",
        code: "later_count",
      )
    }

    state.counts.put((id, pharmacy), Count { date: new.date, found: new.found })
    http.empty(204)
  })
}
