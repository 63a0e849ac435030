// Why a set of nodes that blocks the search blocks every circulation.
part of flows

spec fn lists_every_edge(touching: [List<Size>], edges: [Edge]) -> Bool {
  every i, edge in edges {
    edge.from < touching.size
      and edge.to < touching.size
      and touching[edge.from].any(it => it == i)
      and touching[edge.to].any(it => it == i)
  }
}

spec fn is_bundle(edges: [Edge], bundle: Bundle) -> Bool {
  bundle.is_chosen.size == edges.size
    and are_listed(edges, bundle.is_chosen, bundle.indexes, bundle.end)
}

// Whether `indexes` has just the chosen edges, in order, and they all end at `end`.
spec fn are_listed(edges: [Edge], is_chosen: [Bool], indexes: [Size], end: Int) -> Bool {
  is_chosen.size <= edges.size
    and (every index in indexes { index < is_chosen.size and is_chosen[index] })
    and (every j in 0..indexes.size {
      every i in 0..j { indexes[i] < indexes[j] }
    })
    and every i in 0..is_chosen.size {
      if is_chosen[i] { edges[i].to == end and indexes.any(it => it == i) }
    }
}

proof fn listed_total(edges: [Edge], is_chosen: [Bool], indexes: [Size], end: Int, amounts: [Int]) {
  require are_listed(edges, is_chosen, indexes, end)
  decreases is_chosen.size
  claim indexes.sum(i => amounts.get(i) else 0) == total(amounts, is_chosen)

  if is_chosen.last() is some(is_in) {
    rest = if is_in { indexes[..indexes.size - 1] } else { indexes }
    listed_total(edges, is_chosen[..is_chosen.size - 1], rest, end, amounts)
  }
}

spec fn is_extreme(edges: [Edge], amounts: [Int], is_chosen: [Bool], direction: Direction) -> Bool {
  every flow: Flow {
    if is_circulation(edges, flow.amounts) {
      if direction is :through {
        total(flow.amounts, is_chosen) <= total(amounts, is_chosen)
      } else {
        total(flow.amounts, is_chosen) >= total(amounts, is_chosen)
      }
    }
  }
}

// The edge starts inside the set, or has no room.
spec fn is_started(
  edges: [Edge],
  amounts: [Int],
  direction: Direction,
  is_inside: [Bool],
  index: Int,
) -> Bool {
  edge = edges.get(index) else return true
  amount = amounts.get(index) else return true
  is_inside.get(edge.from) == true
    or if direction is :through {
      edge.most is some(most) and amount == most
    } else {
      amount == edge.least
    }
}

spec fn has_starts(
  edges: [Edge],
  amounts: [Int],
  is_chosen: [Bool],
  direction: Direction,
  is_inside: [Bool],
) -> Bool {
  every i in 0..is_chosen.size {
    if is_chosen[i] { is_started(edges, amounts, direction, is_inside, i) }
  }
}

// The search can't get out of the set from `node` by the edge `step`.
spec fn leads_nowhere(
  edges: [Edge],
  amounts: [Int],
  is_chosen: [Bool],
  direction: Direction,
  is_inside: [Bool],
  node: Int,
  step: Int,
) -> Bool {
  edge = edges.get(step) else return true
  amount = amounts.get(step) else return true
  if is_chosen.get(step) == true or edge.from == edge.to { return true }
  (is_full, is_empty) = (edge.most is some(most) and amount == most, amount == edge.least)
  (edge.to != node
      or is_inside.get(edge.from) == true
      or if direction is :through { is_full } else { is_empty })
    and (edge.from != node
      or is_inside.get(edge.to) == true
      or if direction is :through { is_empty } else { is_full })
}

spec fn is_spent(
  edges: [Edge],
  amounts: [Int],
  is_chosen: [Bool],
  direction: Direction,
  is_inside: [Bool],
  node: Int,
) -> Bool {
  every step in 0..edges.size {
    leads_nowhere(edges, amounts, is_chosen, direction, is_inside, node, step)
  }
}

spec fn is_blocked(
  edges: [Edge],
  amounts: [Int],
  is_chosen: [Bool],
  direction: Direction,
  is_inside: [Bool],
) -> Bool {
  has_starts(edges, amounts, is_chosen, direction, is_inside) and every node in 0..is_inside.size {
    not is_inside[node] or is_spent(edges, amounts, is_chosen, direction, is_inside, node)
  }
}

proof fn blocked_is_extreme(
  edges: [Edge],
  amounts: [Int],
  is_chosen: [Bool],
  direction: Direction,
  is_inside: [Bool],
) {
  require is_circulation(edges, amounts)
  require is_blocked(edges, amounts, is_chosen, direction, is_inside)
  require is_chosen.size == edges.size
  require every i, edge in edges {
    if is_chosen[i] { is_inside.get(edge.to) == false }
  }

  claim is_extreme(edges, amounts, is_chosen, direction)

  set_is_balanced(edges, amounts, is_inside)
  prove every flow: Flow {
    if is_circulation(edges, flow.amounts) {
      if direction is :through {
        total(flow.amounts, is_chosen) <= total(amounts, is_chosen)
      } else {
        total(flow.amounts, is_chosen) >= total(amounts, is_chosen)
      }
    }
  } by {
    set_is_balanced(edges, flow.amounts, is_inside)
    border_is_full(edges, amounts, flow.amounts, is_chosen, direction, is_inside, edges.size)
  }
}

// Of the first `count` edges, only the chosen ones can do better in another circulation.
proof fn border_is_full(
  edges: [Edge],
  amounts: [Int],
  others: [Int],
  is_chosen: [Bool],
  direction: Direction,
  is_inside: [Bool],
  count: Int,
) {
  require is_within_limits(edges, amounts) and is_within_limits(edges, others)
  require is_blocked(edges, amounts, is_chosen, direction, is_inside)
  require is_chosen.size == edges.size
  require every i, edge in edges {
    if is_chosen[i] { is_inside.get(edge.to) == false }
  }

  require 0 <= count <= edges.size
  decreases count

  spec gain = net_inflow(edges[..count], others, is_inside)
    - net_inflow(edges[..count], amounts, is_inside)
    + total(others, is_chosen[..count])
    - total(amounts, is_chosen[..count])
  claim if direction is :through { gain <= 0 } else { gain >= 0 }

  if count > 0 {
    border_is_full(edges, amounts, others, is_chosen, direction, is_inside, count - 1)
  }
}

// What enters a set of nodes, less what leaves it.
spec fn net_inflow(edges: [Edge], amounts: [Int], is_inside: [Bool]) -> Int {
  edge = edges.last() else return 0
  amount = amounts.get(edges.size - 1) else 0
  net_inflow(edges[..edges.size - 1], amounts, is_inside)
    + (if is_inside.get(edge.to) == true { amount } else { 0 })
    - (if is_inside.get(edge.from) == true { amount } else { 0 })
}

proof fn set_is_balanced(edges: [Edge], amounts: [Int], is_inside: [Bool]) {
  require every node in 0..is_inside.size { surplus(edges, amounts, node) == 0 }
  claim net_inflow(edges, amounts, is_inside) == 0

  last_node_adds_its_surplus(edges, amounts, is_inside)
  if is_inside.size > 0 {
    set_is_balanced(edges, amounts, is_inside[..is_inside.size - 1])
  }
}

proof fn last_node_adds_its_surplus(edges: [Edge], amounts: [Int], is_inside: [Bool]) {
  claim net_inflow(edges, amounts, is_inside)
    == if is_inside.size == 0 {
      0
    } else {
      net_inflow(edges, amounts, is_inside[..is_inside.size - 1])
        + (if is_inside[is_inside.size - 1] {
          surplus(edges, amounts, is_inside.size - 1)
        } else {
          0
        })
    }

  if edges.size > 0 {
    last_node_adds_its_surplus(edges[..edges.size - 1], amounts, is_inside)
  }
}

// What leaves one node enters another, so the last node is balanced if all the others are.
pub proof fn last_node_is_balanced(edges: [Edge], amounts: [Int], last: Int) {
  require last >= 0 and every edge in edges { edge.from <= last and edge.to <= last }
  require every node in 0..last { surplus(edges, amounts, node) == 0 }
  claim every node: Int { surplus(edges, amounts, node) == 0 }

  all = range_list(0, last + 1).map(_ => true)
  nothing_crosses(edges, amounts, all)
  last_node_adds_its_surplus(edges, amounts, all)
  set_is_balanced(edges, amounts, all[..last])
}

proof fn nothing_crosses(edges: [Edge], amounts: [Int], all: [Bool]) {
  require every edge in edges { all.get(edge.from) == true and all.get(edge.to) == true }
  claim net_inflow(edges, amounts, all) == 0
  claim every node: Int { 0 <= node < all.size or surplus(edges, amounts, node) == 0 }

  if edges.size > 0 { nothing_crosses(edges[..edges.size - 1], amounts, all) }
}
