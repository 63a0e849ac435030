// What a pharmacist is sent: one notice, or a page of them. A notice has its recall's id, and is
// worked out from the records on each read, so it can't be out of date.
import format
import json { Json }
import ./gathering
import ./histories
import ./paging { Wanted }
import ./recalls { RecallView }
import ./standing { Standing }
import ./state { Recall, State }
import ./tracing_limits { Attempt, Budget }

pub data Notice { recall: RecallView, standing: format.Flat<Standing>, instruction: Text }
pub Notice is Json

pub fn Notice.new(state: State, id: Str, recall: Recall, pharmacy: Str) -> Notice {
  spec known = gathering.records_of(state, id, recall)
  spec verdict = gathering.verdict_of(state, id, recall)
  claim result.recall.id == id
  claim result.standing.value.is_right(known, verdict, pharmacy)

  traced = gathering.trace_of(state, id, recall)
  standing = Standing(traced, pharmacy)
  Notice {
    recall: recalls.view(state, id, recall),
    instruction: standing.instruction(traced.records.first_shipment()),
    standing: format.Flat(standing),
  }
}

// The notice for a pharmacy's list, which leaves out the recalls in which it's cleared.
fn listed(state: State, id: Str, recall: Recall, pharmacy: Str) -> Notice? {
  spec known = gathering.records_of(state, id, recall)
  spec verdict = gathering.verdict_of(state, id, recall)

  // A recall is left out only if the records leave no way for the pharmacy to hold its batch.
  claim if result is some(notice) {
    notice.recall.id == id
      and notice.standing.value.status is not :cleared
      and notice.standing.value.is_right(known, verdict, pharmacy)
  } else {
    histories.are_bounds(known, verdict, :pharmacy(pharmacy), 0, 0)
  }

  notice = Notice(state, id, recall, pharmacy)
  if notice.standing.value.status is :cleared { none } else { some(notice) }
}

// The recalls in `too_large` weren't worked out, so the pharmacy may or may not have their batches.
pub data NoticePage {
  items: List<Notice> = [],
  too_large: List<RecallView> = [],
  next: Text? = none,
}

pub NoticePage is Json { writes_null = true }

// A page ends early rather than go over its budget, so it may be empty and have a `next`.
pub fn page_of(
  state: State,
  pharmacy: Str,
  wanted: Wanted,
  attempt: Attempt,
  budget: Budget,
) -> NoticePage {
  spec ids = ids_from(state, wanted.from)

  // The next page starts where this one ends, and this one leaves out only those that cleared it.
  claim any end in 0..=ids.size {
    result.next == ids.get(end)
      and every i in 0..end { result.has(ids[i]) or is_cleared(state, ids[i], pharmacy) }
  }

  var page = NoticePage {}, traced = 0
  for done, id in ids_from(state, wanted.from) {
    invariant every i in 0..done { page.has(ids[i]) or is_cleared(state, ids[i], pharmacy) }

    recall = state.recalls.get(id) else panic("the id is a recall's")
    records = gathering.record_count(state, id, recall)
    is_too_large = attempt.is_too_large(records, budget)
    size = 1 + if is_too_large { 0 } else { records }  // The recall itself counts as one.
    if page.items.size + page.too_large.size == wanted.limit
        or (traced > 0 and not attempt.may_share_page(traced + size, budget)) {
      return NoticePage { ..page, next: id }
    }

    traced += size
    if is_too_large {
      page.too_large.push(recalls.view(state, id, recall))
    } else if listed(state, id, recall, pharmacy) is some(notice) {
      page.items.push(notice)
    }
  }

  page
}

spec fn NoticePage.has(self, id: Text) -> Bool {
  @items.any(notice => notice.recall.id == id) or @too_large.any(recall => recall.id == id)
}

spec fn is_cleared(state: State, id: Text, pharmacy: Str) -> Bool {
  recall = state.recalls.row(id) else return false
  known = gathering.records_of(state, id, recall)
  verdict = gathering.verdict_of(state, id, recall)
  histories.are_bounds(known, verdict, :pharmacy(pharmacy), 0, 0)
}

// The recalls from this one back to the oldest. Any other cursor gets them all, as in other lists.
fn ids_from(state: State, cursor: Text) -> List<Text> {
  claim every id: Text {
    if state.recalls.row(id) is not none and (state.recalls.row(cursor) is none or id <= cursor) {
      result.has(id)
    }
  }

  if state.recalls.has(cursor) {
    state.recalls.all().through(cursor).reversed().keys()
  } else {
    state.recalls.all().reversed().keys()
  }
}
