import random

test "ten units that split two ways" {
  edges: List<Edge> = [
    Edge { from: 0, to: 1, least: 10, most: 10 },
    Edge { from: 1, to: 0, least: 0, most: 4 },
    Edge { from: 1, to: 0, least: 0, most: 99 },
  ]
  circulation = Circulation(2, edges, [10, 0, 10])
  expect circulation.range_of([true, false, false], end: 1) == Range { least: 10, most: 10 }
  expect circulation.range_of([false, true, false], end: 0) == Range { least: 0, most: 4 }
  expect circulation.range_of([false, false, true], end: 0) == Range { least: 6, most: 10 }
  expect circulation.range_of([false, true, true], end: 0) == Range { least: 10, most: 10 }
  expect circulation.range_of([false, false, false], end: 0) == Range { least: 0, most: 0 }
}

// Tries every amount on every edge.
fn every_circulation(node_count: Int, edges: [Edge]) -> List<List<Int>> {
  var choices: List<List<Int>> = [[]]
  for edge in edges {
    var longer = List<List<Int>>()
    for choice in choices {
      for amount in edge.least..=(edge.most else panic("it has a limit")) {
        longer.push(choice + [Int(amount)])
      }
    }

    choices = longer
  }

  choices.filter(amounts => {
    var balances = List.filled(node_count, 0)
    for index, edge in edges {
      balances[edge.from] -= amounts[index]
      balances[edge.to] += amounts[index]
    }

    balances.all(balance => balance == 0)
  })
}

test "each range is exactly what the circulations of a small network allow" {
  var rng = random.new(1), tried = 0
  for _ in 0..1_000 {
    var edges = List<Edge>()
    for _ in 0..7 {
      (from, least) = (rng.below(4), rng.below(4) / 3)
      edges.push(Edge {
        from,
        to: (from + 1 + rng.below(3)) % 4,
        least: u32(least),
        most: u32(least + rng.below(4)),
      })
    }

    all = every_circulation(4, edges)
    circulation = Circulation(4, edges, rng.choice(all) else continue)
    tried += 1
    for index, edge in edges {
      // Each edge is tried alone, and with some of the others that end where it does.
      for odds in [0, 2] {
        is_chosen = List.filled_by(
          edges.size,
          i => i == index or (edges[i].to == edge.to and rng.below(3) < odds),
        )
        totals = all.map(
          amounts => List
            .filled_by(edges.size, i => if is_chosen[i] { amounts[i] } else { 0 })
            .sum()
        )
        range = circulation.range_of(is_chosen, edge.to)
        expect totals.min() == range.least and totals.max() == range.most
      }
    }
  }

  expect tried > 300
}
