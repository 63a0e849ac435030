// Lays out dated moves between pharmacies as a network, whose circulations are the ways to make
// those moves without anyone ever ending a day with fewer than no cartons.
//
// A node is one pharmacy over a run of time, and a new run begins whenever cartons arrive after
// some have left. Cartons cross by moves and stay from one run to the next, so they never go back
// to an earlier day. Within a day they may move in any order.
import time { DayNumber }
import ./flows { Circulation, Edge, Flow, Range }

part proofs/timeline

pub data Stop { pharmacy: Text, day: DayNumber }

// An end that's none is outside every pharmacy. A move that empties the shelf leaves behind only
// cartons that arrived on the same day.
pub data Move { from: Stop?, to: Stop?, least: u32 = 0, most: u32, empties_shelf: Bool = false }

// Time is counted in half days. A day's departures are at `2 * day`, and its arrivals just after.
const dawn = -10_000_000
pub const dusk = 10_000_000

// What a pharmacy has received before `time`, less what has left it.
pub spec fn stock(moves: [Move], amounts: [Int], pharmacy: Str, time: Int) -> Int {
  range_list(0, moves.size).sum(i => moves[i].effect(amounts.get(i) else 0, pharmacy, time))
}

pub spec fn Move.effect(self, amount: Int, pharmacy: Str, time: Int) -> Int {
  (if @to is some(to) and to.pharmacy == pharmacy and 2 * to.day + 1 < time { amount } else { 0 })
    - (if @from is some(from) and from.pharmacy == pharmacy and 2 * from.day < time {
      amount
    } else {
      0
    })
}

// Whether the moves can carry these amounts. Any further amounts are ignored.
pub spec fn is_plan(moves: [Move], amounts: [Int]) -> Bool {
  moves.size <= amounts.size
    and (every i, move in moves { move.least <= amounts[i] <= move.most })
    and (every pharmacy: Text {
      every day: Int { stock(moves, amounts, pharmacy, 2 * day) >= 0 }
    })
    and every move in moves {
      if move.empties_shelf and move.from is some(from) {
        stock(moves, amounts, from.pharmacy, 2 * from.day + 1) <= 0
      }
    }
}

// What the chosen moves carry, and what the pharmacy, if there is one, has left after the last
// move.
pub spec fn tally(moves: [Move], amounts: [Int], is_chosen: [Bool], pharmacy: Text?) -> Int {
  flows.total(amounts, is_chosen)
    + if pharmacy is some(code) { stock(moves, amounts, code, dusk) } else { 0 }
}

// Every plan's tally is within `range`, and each end of it is reached by one.
pub spec fn is_tally_range(
  moves: [Move],
  is_chosen: [Bool],
  pharmacy: Text?,
  range: Range,
) -> Bool {
  (every plan: Flow {
    if is_plan(moves, plan.amounts) {
      range.least <= tally(moves, plan.amounts, is_chosen, pharmacy) <= range.most
    }
  })
    and (any plan: Flow {
      is_plan(moves, plan.amounts)
        and tally(moves, plan.amounts, is_chosen, pharmacy) == range.least
    })
    and (any plan: Flow {
      is_plan(moves, plan.amounts) and tally(moves, plan.amounts, is_chosen, pharmacy) == range.most
    })
}

// A pharmacy from `start` until just before `end`.
data Run { pharmacy: Text, start: Int, end: Int }

// The positions of a pharmacy's runs.
data Span { first: Size, last: Size }

// There's a node for each run, and a last one for the outside. There's an edge for each move, and
// then one for the end of each run.
pub type Timeline {
  pub readonly moves: List<Move>,
  pub readonly edges: List<Edge>,
  runs: List<Run>,
  spans: Map<Text, Span>,
}
  claim is_layout(@moves, @runs, @edges)
  claim are_spans(@spans, @runs)

pub fn Timeline.new(take moves: List<Move>) -> Timeline {
  claim result.moves == moves

  (runs, spans) = all_runs(moves)
  var edges = List<Edge>()
  for index, move in moves {
    invariant edges.size == index

    edges.push(Edge {
      from: if move.from is some(from) {
        find_run(runs, spans, from.pharmacy, 2 * from.day)
      } else {
        runs.size
      },
      to: if move.to is some(to) {
        find_run(runs, spans, to.pharmacy, 2 * to.day + 1)
      } else {
        runs.size
      },
      least: move.least,
      most: move.most,
    })
  }

  for node, run in runs {
    invariant edges.size == moves.size + node
    invariant every i in 0..moves.size { is_edge_for(moves[i], runs, edges[i]) }
    invariant every i in 0..node { is_link(runs, i, edges[moves.size + i]) }

    edges.push(
      if run.end == dusk {
        Edge { from: node, to: runs.size }
      } else if run.end % 2 == 0 {
        Edge { from: node, to: node + 1 }
      } else {
        // Cartons that arrive on the day when a shelf is emptied may be in time, but needn't be.
        Edge { from: node + 1, to: node }
      }
    )
  }

  Timeline { moves, edges, runs, spans }
}

pub fn Timeline.outside(self) -> Size { @runs.size }

// The least and the most that the chosen moves can take outside, together with what the pharmacy,
// if there is one, has left after the last move.
pub fn Timeline.tally_range(
  self,
  circulation: Circulation,
  is_chosen: [Bool],
  pharmacy: Text?,
) -> Range {
  proved require circulation.edges == @edges and is_chosen.size == @moves.size
  claim is_tally_range(@moves, is_chosen, pharmacy, result)

  last = if pharmacy is some(code) { @spans.get(code)?.last } else { none }
  var is_link_chosen = List.filled(@runs.size, false)
  if last is some(node) { is_link_chosen[node] = true }
  spec links = is_link_chosen
  range = circulation.range_of(is_chosen + is_link_chosen, @outside())
  proof range_is_of_tally(@moves, @runs, @edges, is_chosen, links, pharmacy, last, range)
  range
}

// The days on which something happened at one pharmacy. A day when its shelf was emptied is among
// the other two as well, so that it never shares a run with an earlier departure.
data Diary {
  arrivals: Set<DayNumber> = Set(),
  departures: Set<DayNumber> = Set(),
  emptyings: Set<DayNumber> = Set(),
}

fn diaries(moves: [Move]) -> Map<Text, Diary> {
  claim are_diaries(result, moves)

  var all = Map<Text, Diary>()
  for index, move in moves {
    invariant are_diaries(all, moves[..index])

    if move.to is some(to) {
      all.get_or_insert(to.pharmacy, Diary {}).arrivals.add(to.day)
    }

    if move.from is some(from) {
      edit diary = all.get_or_insert(from.pharmacy, Diary {})
      diary.departures.add(from.day)
      if move.empties_shelf {
        diary.arrivals.add(from.day)
        diary.emptyings.add(from.day)
      }
    }
  }

  all
}

fn Diary.runs(self, pharmacy: Str) -> List<Run> {
  proved require every day in @emptyings { @departures.has(day) }
  claim not result.is_empty() and is_chain(result)
  claim every run in result {
    run.pharmacy == pharmacy and suits_diary(run.start, run.end, self)
  }

  var runs = List<Run>(), start = dawn
  var has_exit = false  // If cartons can already leave this run, later arrivals need a new one.
  days = @days()
  for index, day in days {
    spec next = if index < days.size { 2 * days[index] } else { dusk }

    invariant is_open_chain(runs, pharmacy, start) and start < next
    invariant every run in runs { suits_diary(run.start, run.end, self) }
    invariant suits_so_far(start, next, has_exit, self)

    if has_exit and @arrivals.has(day) {
      runs.push(Run { pharmacy, start, end: 2 * day })
      (start, has_exit) = (2 * day, false)
    }

    if @emptyings.has(day) {
      runs.push(Run { pharmacy, start, end: 2 * day + 1 })
      start = 2 * day + 1
    }

    if @departures.has(day) { has_exit = true }
  }

  runs.push(Run { pharmacy, start, end: dusk })
  runs
}

fn Diary.days(self) -> List<DayNumber> {
  claim every j in 0..result.size {
    every i in 0..j { result[i] < result[j] }
  }

  claim every day in @arrivals { result.has(day) }
  claim every day in @departures { result.has(day) }

  @arrivals.union(@departures).keys().sorted()
}

fn all_runs(moves: [Move]) -> (List<Run>, Map<Text, Span>) {
  claim is_chain(result.0) and are_spans(result.1, result.0)
  claim every run in result.0 { suits_moves(run, moves) }

  var runs = List<Run>(), spans = Map<Text, Span>()
  all = diaries(moves)
  for pharmacy, diary in all {
    invariant is_chain(runs) and are_spans(spans, runs)
    invariant every run in runs { suits_moves(run, moves) and not _rest.has(run.pharmacy) }

    own = diary.runs(pharmacy)
    prove every run in own { suits_moves(run, moves) } by { diary_covers_moves(all, moves, run) }
    proof chains_join(runs, own)
    spans[pharmacy] = Span { first: runs.size, last: runs.size + own.size - 1 }
    runs.append(own)
  }

  (runs, spans)
}

fn find_run(runs: [Run], spans: Map<Text, Span>, pharmacy: Str, time: Int) -> Size {
  proved require is_chain(runs) and are_spans(spans, runs) and dawn <= time < dusk
  claim is_run_at(runs, result, pharmacy, time)

  span = spans.get(pharmacy) else panic("each pharmacy that a move names has a run")
  var low = span.first, high = span.last
  while low < high {
    invariant span.first <= low <= high <= span.last and runs[low].start <= time < runs[high].end

    middle = (low + high) / 2
    if time < runs[middle].end { high = middle } else { low = middle + 1 }
  }

  low
}
