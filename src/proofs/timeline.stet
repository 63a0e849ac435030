// Why a timeline's circulations are just the plans for its moves. Each run's link carries the stock
// that the pharmacy has at the end of that run.
part of timeline

// Each pharmacy's runs are together, and go from dawn to dusk with no gap or overlap.
spec fn is_chain(runs: [Run]) -> Bool {
  are_linked(runs) and (runs.size == 0 or runs[runs.size - 1].end == dusk)
}

spec fn are_linked(runs: [Run]) -> Bool {
  (every i, run in runs {
    dawn <= run.start < run.end <= dusk
      and if i == 0 or runs[i - 1].end == dusk {
        run.start == dawn
      } else {
        run.start == runs[i - 1].end and run.pharmacy == runs[i - 1].pharmacy
      }
  })
    and every j in 0..runs.size {
      every i in 0..j {
        runs[i].pharmacy != runs[j].pharmacy or runs[i].end <= runs[j].start
      }
    }
}

spec fn is_open_chain(runs: [Run], pharmacy: Str, start: Int) -> Bool {
  are_linked(runs)
    and dawn <= start < dusk
    and (every run in runs { run.pharmacy == pharmacy and run.end <= start })
    and start == if runs.size == 0 { dawn } else { runs[runs.size - 1].end }
}

proof fn chains_join(runs: [Run], more: [Run]) {
  require is_chain(runs) and is_chain(more)
  require every run in runs {
    every other in more { run.pharmacy != other.pharmacy }
  }

  claim is_chain(runs + more)
}

spec fn are_spans(spans: Map<Text, Span>, runs: [Run]) -> Bool {
  (every run in runs { spans.has(run.pharmacy) }) and every pharmacy, span in spans {
    span.first <= span.last < runs.size
      and runs[span.first].start == dawn
      and runs[span.last].end == dusk
      and every i in span.first..span.last + 1 { runs[i].pharmacy == pharmacy }
  }
}

spec fn is_run_at(runs: [Run], node: Int, pharmacy: Str, time: Int) -> Bool {
  0 <= node < runs.size
    and runs[node].pharmacy == pharmacy
    and runs[node].start <= time < runs[node].end
}

spec fn is_noted(move: Move, all: Map<Text, Diary>) -> Bool {
  (if move.to is some(to) {
    all.get(to.pharmacy) is some(diary) and diary.arrivals.has(to.day)
  })
    and if move.from is some(from) {
      all.get(from.pharmacy) is some(diary)
        and diary.departures.has(from.day)
        and if move.empties_shelf {
          diary.arrivals.has(from.day) and diary.emptyings.has(from.day)
        }
    }
}

spec fn is_emptied(moves: [Move], pharmacy: Str, time: Int) -> Bool {
  any move in moves {
    move.empties_shelf
      and move.from is some(from)
      and from.pharmacy == pharmacy
      and 2 * from.day + 1 == time
  }
}

spec fn are_diaries(all: Map<Text, Diary>, moves: [Move]) -> Bool {
  (every move in moves { is_noted(move, all) }) and every pharmacy, diary in all {
    every day in diary.emptyings {
      diary.departures.has(day) and is_emptied(moves, pharmacy, 2 * day + 1)
    }
  }
}

// A run ends halfway through a day just when the shelf is emptied, and nothing arrives during it
// on a later day than anything leaves.
spec fn suits_diary(start: Int, end: Int, diary: Diary) -> Bool {
  (end % 2 == 0 or any day in diary.emptyings { end == 2 * day + 1 })
    and (every day in diary.emptyings { not (start <= 2 * day < end - 1) })
    and every left in diary.departures {
      every came in diary.arrivals {
        not (start <= 2 * left + 1 and left < came and 2 * came + 1 <= end)
      }
    }
}

spec fn suits_so_far(start: Int, end: Int, has_exit: Bool, diary: Diary) -> Bool {
  suits_diary(start, end, diary)
    and (has_exit or every left in diary.departures { not (start <= 2 * left + 1 < end) })
}

// The same, of the moves themselves.
spec fn suits_moves(run: Run, moves: [Move]) -> Bool {
  (run.end % 2 == 0 or is_emptied(moves, run.pharmacy, run.end))
    and (every move in moves {
      if move.empties_shelf and move.from is some(from) and from.pharmacy == run.pharmacy {
        not (run.start <= 2 * from.day < run.end - 1)
      }
    })
    and every first in moves {
      every second in moves {
        if first.from is some(left)
            and left.pharmacy == run.pharmacy
            and run.start <= 2 * left.day + 1 {
          not comes_between(second, run.pharmacy, 2 * left.day + 2, run.end)
        }
      }
    }
}

// Whether the move brings the pharmacy cartons, or empties its shelf, from `start` through `end`.
spec fn comes_between(move: Move, pharmacy: Str, start: Int, end: Int) -> Bool {
  (move.to is some(to) and to.pharmacy == pharmacy and start <= 2 * to.day + 1 <= end)
    or (move.empties_shelf
      and move.from is some(from)
      and from.pharmacy == pharmacy
      and start <= 2 * from.day + 1 <= end)
}

proof fn diary_covers_moves(all: Map<Text, Diary>, moves: [Move], run: Run) {
  require are_diaries(all, moves)
  require all.get(run.pharmacy) is some(diary) and suits_diary(run.start, run.end, diary)
  claim suits_moves(run, moves)
}

spec fn is_edge_for(move: Move, runs: [Run], edge: Edge) -> Bool {
  edge.least == move.least
    and edge.most == some(move.most)
    and (if move.from is some(from) {
      is_run_at(runs, edge.from, from.pharmacy, 2 * from.day)
    } else {
      edge.from == runs.size
    })
    and (if move.to is some(to) {
      is_run_at(runs, edge.to, to.pharmacy, 2 * to.day + 1)
    } else {
      edge.to == runs.size
    })
}

spec fn is_link(runs: [Run], node: Int, edge: Edge) -> Bool {
  0 <= node < runs.size
    and edge.least == 0
    and edge.most is none
    and if runs[node].end % 2 == 0 {
      edge.from == node and edge.to == if runs[node].end == dusk { runs.size } else { node + 1 }
    } else {
      edge.from == node + 1 and edge.to == node
    }
}

spec fn is_layout(moves: [Move], runs: [Run], edges: [Edge]) -> Bool {
  is_chain(runs)
    and edges.size == moves.size + runs.size
    and (every run in runs { suits_moves(run, moves) })
    and (every i in 0..moves.size { is_edge_for(moves[i], runs, edges[i]) })
    and every node in 0..runs.size { is_link(runs, node, edges[moves.size + node]) }
}

// What a run's link takes to the next run, which is negative if the link goes the other way.
spec fn handed_on(runs: [Run], amounts: [Int], first_link: Int, node: Int) -> Int {
  run = runs.get(node) else return 0
  amount = amounts.get(first_link + node) else 0
  if run.end % 2 == 0 { amount } else { -amount }
}

proof fn surplus_of_moves(
  moves: [Move],
  runs: [Run],
  edges: [Edge],
  amounts: [Int],
  node: Int,
  count: Int,
) {
  require is_layout(moves, runs, edges) and 0 <= node < runs.size and 0 <= count <= moves.size
  decreases count
  claim flows.surplus(edges[..count], amounts, node)
    == stock(moves[..count], amounts, runs[node].pharmacy, runs[node].end)
      - stock(moves[..count], amounts, runs[node].pharmacy, runs[node].start)

  if count > 0 {
    surplus_of_moves(moves, runs, edges, amounts, node, count - 1)
    one_more_move(moves, amounts, runs[node].pharmacy, runs[node].end, count)
    one_more_move(moves, amounts, runs[node].pharmacy, runs[node].start, count)
  }
}

proof fn one_more_move(moves: [Move], amounts: [Int], pharmacy: Str, time: Int, count: Int) {
  require 0 < count <= moves.size
  claim stock(moves[..count], amounts, pharmacy, time)
    == stock(moves[..count - 1], amounts, pharmacy, time)
      + moves[count - 1].effect(amounts.get(count - 1) else 0, pharmacy, time)
}

proof fn surplus_of_links(
  moves: [Move],
  runs: [Run],
  edges: [Edge],
  amounts: [Int],
  node: Int,
  count: Int,
) {
  require is_layout(moves, runs, edges) and 0 <= node < runs.size and 0 <= count <= runs.size
  decreases count
  claim flows.surplus(edges[..moves.size + count], amounts, node)
    == flows.surplus(edges[..moves.size], amounts, node)
      - (if node < count { handed_on(runs, amounts, moves.size, node) } else { 0 })
      + (if node <= count and runs[node].start != dawn {
        handed_on(runs, amounts, moves.size, node - 1)
      } else {
        0
      })

  if count > 0 {
    surplus_of_links(moves, runs, edges, amounts, node, count - 1)
  }
}

// How far a run's link is from carrying the pharmacy's stock.
spec fn drift(moves: [Move], runs: [Run], amounts: [Int], node: Int) -> Int {
  run = runs.get(node) else return 0
  stock(moves, amounts, run.pharmacy, run.end) - handed_on(runs, amounts, moves.size, node)
}

proof fn surplus_is_drift(moves: [Move], runs: [Run], edges: [Edge], amounts: [Int], node: Int) {
  require is_layout(moves, runs, edges) and 0 <= node < runs.size
  claim flows.surplus(edges, amounts, node)
    == drift(moves, runs, amounts, node)
      - if runs[node].start == dawn { 0 } else { drift(moves, runs, amounts, node - 1) }

  surplus_of_moves(moves, runs, edges, amounts, node, moves.size)
  surplus_of_links(moves, runs, edges, amounts, node, runs.size)
  prove edges[..moves.size + runs.size] == edges and moves[..moves.size] == moves
}

proof fn link_carries_stock(moves: [Move], runs: [Run], edges: [Edge], amounts: [Int], node: Int) {
  require is_layout(moves, runs, edges)
    and flows.is_circulation(edges, amounts)
    and 0 <= node < runs.size
  decreases node
  claim drift(moves, runs, amounts, node) == 0
  claim if runs[node].end % 2 == 0 {
    stock(moves, amounts, runs[node].pharmacy, runs[node].end) >= 0
  } else {
    stock(moves, amounts, runs[node].pharmacy, runs[node].end) <= 0
  }

  surplus_is_drift(moves, runs, edges, amounts, node)
  if node > 0 { link_carries_stock(moves, runs, edges, amounts, node - 1) }
}

// Returns a circulation that makes the plan's moves.
spec fn with_links(moves: [Move], runs: [Run], plan: [Int]) -> Flow {
  Flow {
    amounts: plan[..min(moves.size, plan.size)]
      + runs.map(run => stock(moves, plan, run.pharmacy, run.end).abs()),
  }
}

proof fn plan_is_circulation(
  moves: [Move],
  runs: [Run],
  edges: [Edge],
  plan: [Int],
  amounts: [Int],
) {
  require is_layout(moves, runs, edges) and is_plan(moves, plan)
  require amounts == with_links(moves, runs, plan).amounts
  claim flows.is_circulation(edges, amounts)

  prove every node in 0..runs.size { drift(moves, runs, amounts, node) == 0 }

  prove every node in 0..runs.size { flows.surplus(edges, amounts, node) == 0 } by {
    surplus_is_drift(moves, runs, edges, amounts, node)
  }

  flows.last_node_is_balanced(edges, amounts, runs.size)
}

// Within a run, all that arrives comes first. So no night's stock is below that at one of its ends.
proof fn run_is_never_short(
  moves: [Move],
  runs: [Run],
  edges: [Edge],
  amounts: [Int],
  node: Int,
  day: Int,
) {
  require is_layout(moves, runs, edges)
    and flows.is_circulation(edges, amounts)
    and 0 <= node < runs.size
  require runs[node].start <= 2 * day <= runs[node].end
  claim stock(moves, amounts, runs[node].pharmacy, 2 * day) >= 0

  Run { pharmacy, start, end } = runs[node]
  prove every i in 0..moves.size { amounts[i] >= 0 } by { prove edges[i].can_carry(amounts[i]) }
  if moves.any(move => comes_between(move, pharmacy, 2 * day, end)) {
    // More is still to come, so nothing has left yet, and the stock has only grown.
    prove every move in moves {
      not (move.from is some(from)
        and from.pharmacy == pharmacy
        and start <= 2 * from.day + 1 < 2 * day)
    }

    if start != dawn { link_carries_stock(moves, runs, edges, amounts, node - 1) }
  } else {
    link_carries_stock(moves, runs, edges, amounts, node)

    // Nothing more comes, so the stock only falls from here.
    prove stock(moves, amounts, pharmacy, end) <= stock(moves, amounts, pharmacy, 2 * day)
  }
}

proof fn pharmacy_is_never_short(
  moves: [Move],
  runs: [Run],
  edges: [Edge],
  amounts: [Int],
  node: Int,
  day: Int,
) {
  require is_layout(moves, runs, edges)
    and flows.is_circulation(edges, amounts)
    and 0 <= node < runs.size
  require dawn <= 2 * day <= dusk
  decreases if 2 * day < runs[node].start {
    node + 1
  } else if 2 * day > runs[node].end {
    runs.size - node
  } else {
    0
  }

  claim stock(moves, amounts, runs[node].pharmacy, 2 * day) >= 0

  if 2 * day < runs[node].start {
    pharmacy_is_never_short(moves, runs, edges, amounts, node - 1, day)
  } else if 2 * day > runs[node].end {
    pharmacy_is_never_short(moves, runs, edges, amounts, node + 1, day)
  } else {
    run_is_never_short(moves, runs, edges, amounts, node, day)
  }
}

proof fn circulation_is_plan(moves: [Move], runs: [Run], edges: [Edge], amounts: [Int]) {
  require is_layout(moves, runs, edges) and flows.is_circulation(edges, amounts)
  claim is_plan(moves, amounts)

  prove every pharmacy: Text {
    every day: Int { stock(moves, amounts, pharmacy, 2 * day) >= 0 }
  } by {
    if runs.find_where(run => run.pharmacy == pharmacy) is some(node) {
      near = max(dawn / 2, min(day, dusk / 2))
      prove stock(moves, amounts, pharmacy, 2 * day) == stock(moves, amounts, pharmacy, 2 * near)
      pharmacy_is_never_short(moves, runs, edges, amounts, node, near)
    }
  }

  prove every i, move in moves {
    if move.empties_shelf and move.from is some(from) {
      stock(moves, amounts, from.pharmacy, 2 * from.day + 1) <= 0
    }
  } by {
    link_carries_stock(moves, runs, edges, amounts, edges[i].from)
  }
}

// Whether `last` is the pharmacy's last run, or none if it has no runs, and only its link is
// chosen.
spec fn is_last_chosen(runs: [Run], is_link_chosen: [Bool], pharmacy: Text?, last: Size?) -> Bool {
  is_link_chosen.size == runs.size
    and (every node in 0..runs.size { is_link_chosen[node] == (last is some(it) and it == node) })
    and if last is some(node) {
      node < runs.size and pharmacy == runs[node].pharmacy and runs[node].end == dusk
    } else {
      every run in runs { pharmacy != run.pharmacy }
    }
}

proof fn one_link_adds_its_amount(
  amounts: [Int],
  is_chosen: [Bool],
  is_link_chosen: [Bool],
  last: Size?,
) {
  require every node in 0..is_link_chosen.size {
    is_link_chosen[node] == (last is some(it) and it == node)
  }

  decreases is_link_chosen.size
  claim flows.total(amounts, is_chosen + is_link_chosen)
    == flows.total(amounts, is_chosen)
      + if last is some(node) and node < is_link_chosen.size {
        amounts.get(is_chosen.size + node) else 0
      } else {
        0
      }

  if is_link_chosen.size > 0 {
    one_link_adds_its_amount(amounts, is_chosen, is_link_chosen[..is_link_chosen.size - 1], last)
  }
}

proof fn range_is_of_tally(
  moves: [Move],
  runs: [Run],
  edges: [Edge],
  is_chosen: [Bool],
  is_link_chosen: [Bool],
  pharmacy: Text?,
  last: Size?,
  range: Range,
) {
  require is_layout(moves, runs, edges) and is_chosen.size == moves.size
  require is_last_chosen(runs, is_link_chosen, pharmacy, last)
  require flows.is_range(edges, is_chosen + is_link_chosen, range)
  claim is_tally_range(moves, is_chosen, pharmacy, range)

  prove every flow: Flow {
    if flows.is_circulation(edges, flow.amounts) {
      is_plan(moves, flow.amounts)
        and tally(moves, flow.amounts, is_chosen, pharmacy)
          == flows.total(flow.amounts, is_chosen + is_link_chosen)
    }
  } by {
    circulation_is_plan(moves, runs, edges, flow.amounts)
    one_link_adds_its_amount(flow.amounts, is_chosen, is_link_chosen, last)
    if last is some(node) {
      link_carries_stock(moves, runs, edges, flow.amounts, node)
    } else if pharmacy is some(code) {
      prove stock(moves, flow.amounts, code, dusk) == 0
    }
  }

  prove every plan: Flow {
    if is_plan(moves, plan.amounts) {
      range.least <= tally(moves, plan.amounts, is_chosen, pharmacy) <= range.most
    }
  } by {
    flow = with_links(moves, runs, plan.amounts)
    plan_is_circulation(moves, runs, edges, plan.amounts, flow.amounts)
    prove tally(moves, flow.amounts, is_chosen, pharmacy)
      == tally(moves, plan.amounts, is_chosen, pharmacy)
  }
}
