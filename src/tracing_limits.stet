// Every limit on tracing: the time and memory that each route gets, the records that a page of
// notices may trace, and what the page does when it runs out.
import error
import system
import tasks
import server/http

// What one request may use to trace a recall. The server's default runs out at 400,000 loans.
const max_memory = 1 << 30

pub const for_notice = http.Options { memory: max_memory }

// A report takes up to six maximum flows for each pharmacy.
pub const for_report = http.Options { time_limit: 5m, memory: max_memory }

// This leaves room for two attempts at a page, each of which has limits of its own.
pub const for_page = http.Options { time_limit: 1m, memory: system.no_limit }

// Even a few records can be slow to trace, so counting them isn't enough.
pub const for_attempt = tasks.Limits { cpu: :total(20s), memory: max_memory }

// How many records the recalls on one page may have between them, and how many one recall may have
// if it has the page to itself.
pub data Budget { shared: Int, alone: Int }

// Recalls are never closed, so without a limit a page would take longer with each that's posted.
pub const usual_budget = Budget { shared: 100_000, alone: 1_000_000 }

// The ways to make a page, in the order that they're tried.
pub type Attempt =
  | whole_page   // Trace as many recalls as the budget allows.
  | trace_first  // Trace just the first, in case it was another that ran out.
  | name_first   // Give up on the first, and name it as too large.

// Whether a recall with this many records is named as too large, and isn't traced.
pub fn Attempt.is_too_large(self, records: Int, budget: Budget) -> Bool {
  match self {
    :whole_page => records > budget.alone
    // One that's too large to share a page has just run out by itself, and would again.
    :trace_first => records > budget.shared
    :name_first => records > 0
  }
}

// Whether several recalls, with this many records between them, may be on one page.
pub fn Attempt.may_share_page(self, records: Int, budget: Budget) -> Bool {
  self is :whole_page and records <= budget.shared
}

// Makes each attempt in turn, until one doesn't run out of time or memory.
pub fn first_that_fits<Page: Copy + Owned>(
  limits: tasks.Limits,
  make_page: concurrent fn(Attempt) -> Page fails error.Error,
) -> Page {
  for attempt in [Attempt.whole_page, :trace_first] {
    return tasks.isolated(limits, () => make_page(attempt)) catch tasks.StopReport(stop) {
      match stop.reason {
        :cpu | :memory => continue
        :panic => panic("a notice couldn't be worked out")
        :canceled | :shutdown => fail error.unavailable("the page was stopped")
      }
    }
  }

  make_page(:name_first)
}
