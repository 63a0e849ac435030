// The pharmacist's routes: reading notices, and replying with a count. A notice has its recall's
// id, and is worked out from the records on each read, so it can't be out of date.
import error
import format
import json { Json }
import system
import tasks
import time { Date }
import server/http { Request, Response, SignedIn }
import server/verbs { Verbs }
import ./access
import ./calendar
import ./gathering
import ./histories
import ./paging { Wanted }
import ./recalls { RecallView }
import ./records { Count, Found }
import ./standing { Standing }
import ./state { database, Recall, State }
import ./tracing { Trace }

pub fn add_routes(edit router: http.Router<Text>) {
  // This leaves room for two attempts at a page, each of which has limits of its own.
  roomy = http.Options { time_limit: 1m, memory: system.no_limit }
  router.with(roomy, group => group.read("GET /notices", list))
  router.with(
    http.Options { memory: recalls.max_memory },
    group => group.read("GET /notices/:id", show),
  )
  router.write("PUT /notices/:id/count", reply)
}

data Notice is Json { recall: RecallView, standing: format.Flat<Standing>, instruction: Text }

fn Notice.new(state: State, id: Str, recall: Recall, pharmacy: Str) -> Notice {
  spec known = gathering.records_of(state, id, recall)
  spec verdict = gathering.verdict_of(state, id, recall)
  claim result.recall.id == id
  claim result.standing.value.is_right(known, verdict, pharmacy)

  traced = gathering.trace_of(state, id, recall)
  standing = Standing(traced, pharmacy)
  Notice {
    recall: recalls.view(state, id, recall),
    instruction: standing.instruction(traced.records.first_shipment()),
    standing: format.Flat(standing),
  }
}

// The notice for a pharmacy's list, which leaves out the recalls in which it's cleared.
fn listed(state: State, id: Str, recall: Recall, pharmacy: Str) -> Notice? {
  spec known = gathering.records_of(state, id, recall)
  spec verdict = gathering.verdict_of(state, id, recall)

  // A recall is left out only if the records leave no way for the pharmacy to hold its batch.
  claim if result is some(notice) {
    notice.recall.id == id
      and notice.standing.value.status is not :cleared
      and notice.standing.value.is_right(known, verdict, pharmacy)
  } else {
    histories.are_bounds(known, verdict, :pharmacy(pharmacy), 0, 0)
  }

  notice = Notice(state, id, recall, pharmacy)
  if notice.standing.value.status is :cleared { none } else { some(notice) }
}

// The recalls in `too_large` weren't worked out, so the pharmacy may or may not have their batches.
data NoticePage { items: List<Notice> = [], too_large: List<RecallView> = [], next: Text? = none }
NoticePage is Json { writes_null = true }

// How many records a page may trace in all, and how many if it traces just one recall.
data Budget { per_page: Int, per_recall: Int }

// Recalls are never closed, so without a limit a page would take longer with each that's posted.
const usual_budget = Budget { per_page: 100_000, per_recall: 1_000_000 }

// Even a few records can be slow to trace, so each attempt at a page has these limits too.
const attempt_limits = tasks.Limits { cpu: :total(20s), memory: recalls.max_memory }

fn list(caller: SignedIn<Text>, request: Request, wanted: Wanted) -> NoticePage {
  // Each is for the caller's own pharmacy.
  claim before Notice.new(seen, _, _, code) { seen.pharmacists.row(caller.id)?.pharmacy == code }

  first_that_fits(attempt_limits, budget => database.read(request, state => {
    page_of(state, access.own_pharmacy(state, caller.id), wanted, budget)
  }))
}

// If a page runs out of time or memory, this tries its first recall alone, unless that has too many
// records to have shared the page. If that's no use, the page just names the recall as too large.
fn first_that_fits(
  limits: tasks.Limits,
  page_within: concurrent fn(Budget) -> NoticePage fails error.Error,
) -> NoticePage {
  for budget in [usual_budget, Budget { per_page: 0, per_recall: usual_budget.per_page }] {
    return tasks.isolated(limits, () => page_within(budget)) catch tasks.StopReport(stop) {
      match stop.reason {
        :cpu | :memory => continue
        :panic => panic("a notice couldn't be worked out")
        :canceled | :shutdown => fail error.unavailable("the page was stopped")
      }
    }
  }

  page_within(Budget { per_page: 0, per_recall: 0 })
}

// A page ends early rather than go over its budget, so it may be empty and have a `next`.
fn page_of(state: State, pharmacy: Str, wanted: Wanted, budget: Budget) -> NoticePage {
  spec ids = ids_from(state, wanted.from)

  // The next page starts where this one ends, and this one leaves out only those that cleared it.
  claim any end in 0..=ids.size {
    result.next == ids.get(end)
      and every i in 0..end { result.has(ids[i]) or is_cleared(state, ids[i], pharmacy) }
  }

  var page = NoticePage {}, traced = 0
  for done, id in ids_from(state, wanted.from) {
    invariant every i in 0..done { page.has(ids[i]) or is_cleared(state, ids[i], pharmacy) }

    recall = state.recalls.get(id) else panic("the id is a recall's")
    records = gathering.record_count(state, id, recall)
    is_too_large = records > budget.per_recall
    size = 1 + if is_too_large { 0 } else { records }  // The recall itself counts as one.
    if page.items.size + page.too_large.size == wanted.limit
        or (traced > 0 and traced + size > budget.per_page) {
      return NoticePage { ..page, next: id }
    }

    traced += size
    if is_too_large {
      page.too_large.push(recalls.view(state, id, recall))
    } else if listed(state, id, recall, pharmacy) is some(notice) {
      page.items.push(notice)
    }
  }

  page
}

spec fn NoticePage.has(self, id: Text) -> Bool {
  @items.any(notice => notice.recall.id == id) or @too_large.any(recall => recall.id == id)
}

spec fn is_cleared(state: State, id: Text, pharmacy: Str) -> Bool {
  recall = state.recalls.row(id) else return false
  known = gathering.records_of(state, id, recall)
  verdict = gathering.verdict_of(state, id, recall)
  histories.are_bounds(known, verdict, :pharmacy(pharmacy), 0, 0)
}

// The recalls from this one back to the oldest. Any other cursor gets them all, as in other lists.
fn ids_from(state: State, cursor: Text) -> List<Text> {
  claim every id: Text {
    if state.recalls.row(id) is not none and (state.recalls.row(cursor) is none or id <= cursor) {
      result.has(id)
    }
  }

  if state.recalls.has(cursor) {
    state.recalls.all().through(cursor).reversed().keys()
  } else {
    state.recalls.all().reversed().keys()
  }
}

fn show(caller: SignedIn<Text>, request: Request, id: Str) -> Notice {
  // It's for the caller's own pharmacy.
  claim before Notice.new(seen, _, _, code) { seen.pharmacists.row(caller.id)?.pharmacy == code }

  database.read(request, state => {
    pharmacy = access.own_pharmacy(state, caller.id)
    Notice(state, id, error.found(state.recalls.get(id)), pharmacy)
  })
}

data NewCount is Json { date: Date, found: Found }

// A count is accepted even if it can't be right, or comes from a pharmacy that's cleared, since it
// may be the other records that are wrong. But one that arrives late can't undo a later search.
fn reply(caller: SignedIn<Text>, request: Request, id: Str, new: NewCount) -> Response {
  database.write(request, caller, (state, tx) => {
    pharmacy = access.own_pharmacy(state, tx.user_id)
    recall = error.found(state.recalls.get(id))
    calendar.check_not_future(new.date, tx.now)
    calendar.check_not_before_recall(new.date, recall.posted_at)
    if state.counts.get((id, pharmacy)) is some(last)
        and new.date < last.date
        and new.found < last.found {
      fail error.conflict(
        "a later search found more. To correct that count, send its date with the right total",
        code: "later_count",
      )
    }

    state.counts.put((id, pharmacy), Count { date: new.date, found: new.found })
    http.empty(204)
  })
}
