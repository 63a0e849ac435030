// The pharmacist's routes: reading notices, and replying with a count.
import error
import json { Json }
import time { Date }
import server/http { Request, Response, SignedIn }
import server/verbs { Verbs }
import ./access
import ./calendar
import ./notice_views { Notice, NoticePage, page_of }
import ./paging { Wanted }
import ./records { Count, Found }
import ./state { database }
import ./tracing_limits { first_that_fits, usual_budget }

pub fn add_routes(edit router: http.Router<Text>) {
  router.with(tracing_limits.for_page, group => group.read("GET /notices", list))
  router.with(tracing_limits.for_notice, group => group.read("GET /notices/:id", show))
  router.write("PUT /notices/:id/count", reply)
}

fn list(caller: SignedIn<Text>, request: Request, wanted: Wanted) -> NoticePage {
  // Each is for the caller's own pharmacy.
  claim before Notice.new(seen, _, _, code) { seen.pharmacists.row(caller.id)?.pharmacy == code }

  first_that_fits(tracing_limits.for_attempt, attempt => database.read(request, state => {
    page_of(state, access.own_pharmacy(state, caller.id), wanted, attempt, usual_budget)
  }))
}

fn show(caller: SignedIn<Text>, request: Request, id: Str) -> Notice {
  // It's for the caller's own pharmacy.
  claim before Notice.new(seen, _, _, code) { seen.pharmacists.row(caller.id)?.pharmacy == code }

  database.read(request, state => {
    pharmacy = access.own_pharmacy(state, caller.id)
    Notice(state, id, error.found(state.recalls.get(id)), pharmacy)
  })
}

data NewCount is Json { date: Date, found: Found }

// A count is accepted even if it can't be right, or comes from a pharmacy that's cleared, since it
// may be the other records that are wrong. But one that arrives late can't undo a later search.
fn reply(caller: SignedIn<Text>, request: Request, id: Str, new: NewCount) -> Response {
  database.write(request, caller, (state, tx) => {
    pharmacy = access.own_pharmacy(state, tx.user_id)
    recall = error.found(state.recalls.get(id))
    calendar.check_not_future(new.date, tx.now)
    calendar.check_not_before_recall(new.date, recall.posted_at)
    if state.counts.get((id, pharmacy)) is some(last)
        and new.date < last.date
        and new.found < last.found {
      fail error.conflict(
        "a later search found more. To correct that count, send its date with the right total",
        code: "later_count",
      )
    }

    state.counts.put((id, pharmacy), Count { date: new.date, found: new.found })
    http.empty(204)
  })
}
