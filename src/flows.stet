// How little and how much some edges of a network can carry between them. This module knows nothing
// of cartons.
//
// A circulation gives each edge an amount within its limits, so that as much leaves each node as
// enters it. Starting from one, `range_of` reroutes as much as it can through the chosen edges, or
// away from them, until a set of nodes blocks it. No other circulation can get more past that set's
// border, so their total is then as high, or as low, as it can be.
part rerouting, proofs/flows

pub data Edge { from: Size, to: Size, least: u32 = 0, most: u32? = none }
pub data Range { least: Int, most: Int }

pub spec data Flow { amounts: List<Int> }

pub spec fn is_circulation(edges: [Edge], amounts: [Int]) -> Bool {
  is_within_limits(edges, amounts) and every node: Int { surplus(edges, amounts, node) == 0 }
}

pub spec fn is_within_limits(edges: [Edge], amounts: [Int]) -> Bool {
  amounts.size == edges.size and every i, edge in edges { edge.can_carry(amounts[i]) }
}

pub spec fn Edge.can_carry(self, amount: Int) -> Bool {
  @least <= amount and if @most is some(most) { amount <= most } else { true }
}

// What enters `node`, less what leaves it.
pub spec fn surplus(edges: [Edge], amounts: [Int], node: Int) -> Int {
  edge = edges.last() else return 0
  amount = amounts.get(edges.size - 1) else 0
  surplus(edges[..edges.size - 1], amounts, node)
    + (if edge.to == node { amount } else { 0 })
    - (if edge.from == node { amount } else { 0 })
}

// What the chosen edges carry between them.
pub spec fn total(amounts: [Int], is_chosen: [Bool]) -> Int {
  range_list(0, is_chosen.size).sum(i => if is_chosen[i] { amounts.get(i) else 0 } else { 0 })
}

// Every circulation keeps that total within `range`, and each end of it is reached by one.
pub spec fn is_range(edges: [Edge], is_chosen: [Bool], range: Range) -> Bool {
  (every flow: Flow {
    if is_circulation(edges, flow.amounts) {
      range.least <= total(flow.amounts, is_chosen) <= range.most
    }
  })
    and (any flow: Flow {
      is_circulation(edges, flow.amounts) and total(flow.amounts, is_chosen) == range.least
    })
    and (any flow: Flow {
      is_circulation(edges, flow.amounts) and total(flow.amounts, is_chosen) == range.most
    })
}

pub type Circulation {
  pub readonly edges: List<Edge>,
  pub readonly amounts: List<Int>,
  touching: List<List<Size>>,  // For each node, the edges that start or end there.
}
  claim is_circulation(@edges, @amounts)
  claim lists_every_edge(@touching, @edges)

// Panics unless `amounts` is a circulation.
pub fn Circulation.new(
  node_count: Size,
  take edges: List<Edge>,
  take amounts: List<Int>,
) -> Circulation {
  claim result.edges == edges

  check_circulation(node_count, edges, amounts)
  var touching = List.filled(node_count, List<Size>())
  for index, edge in edges {
    touching[edge.from].push(index)
    touching[edge.to].push(index)
  }

  Circulation { edges, amounts, touching }
}

fn check_circulation(node_count: Size, edges: [Edge], amounts: [Int]) {
  require amounts.size == edges.size
  claim is_circulation(edges, amounts)

  var surpluses = List.filled(node_count, 0)
  for index, edge in edges {
    invariant every node: Int {
      surplus(edges[..index], amounts, node) == (surpluses.get(node) else 0)
    }

    edge.check(amounts[index])
    surpluses[edge.from] -= amounts[index]
    surpluses[edge.to] += amounts[index]
  }

  if not surpluses.all(it => it == 0) { panic("as much has to leave each node as enters it") }
}

fn Edge.check(self, amount: Int) {
  claim @can_carry(amount)

  if amount < @least or (@most is some(most) and amount > most) {
    panic("an edge's amount has to be within its limits")
  }
}

// Some edges that all end at the node `end`, both as a flag for each edge and as a list.
data Bundle { is_chosen: [Bool], indexes: List<Size>, end: Size }

fn Bundle.new(edges: [Edge], is_chosen: [Bool], end: Size) -> Bundle {
  require is_chosen.size == edges.size
  claim is_bundle(edges, result) and result.is_chosen == is_chosen

  var indexes = List<Size>()
  for index, is_in in is_chosen {
    if not is_in { continue }
    if edges[index].to != end { panic("the chosen edges have to end at one node") }
    indexes.push(index)
  }

  Bundle { is_chosen, indexes, end }
}

// The chosen edges have to end at `end`, and every cycle through one has to have a limit.
pub fn Circulation.range_of(self, is_chosen: [Bool], end: Size) -> Range {
  claim is_range(@edges, is_chosen, result)

  if not is_chosen.has(true) { return Range { least: 0, most: 0 } }

  bundle = Bundle(@edges, is_chosen, end)
  (lowest, highest) = (@extreme(bundle, :away), @extreme(bundle, :through))

  // At each extreme, the listed edges add up to the chosen ones' total.
  proof listed_total(@edges, is_chosen, bundle.indexes, end, lowest)
  proof listed_total(@edges, is_chosen, bundle.indexes, end, highest)
  Range { least: bundle.indexes.sum(i => lowest[i]), most: bundle.indexes.sum(i => highest[i]) }
}

// Reroutes as much as it can away from the chosen edges. That changes no range, only where the
// search for one starts.
pub fn Circulation.drain(edit self, is_chosen: [Bool], end: Size) {
  claim @edges == old @edges

  if is_chosen.has(true) { @amounts = @extreme(Bundle(@edges, is_chosen, end), :away) }
}

type Direction = through | away

fn Direction.signed(self, amount: Int) -> Int {
  if self is :through { amount } else { -amount }
}

// The amounts of a circulation in which the bundle carries as much, or as little, as it can.
fn Circulation.extreme(self, bundle: Bundle, direction: Direction) -> List<Int> {
  proved require is_bundle(@edges, bundle)
  claim is_circulation(@edges, result) and is_extreme(@edges, result, bundle.is_chosen, direction)

  amounts = @rerouted(bundle, direction)
  check_circulation(@touching.size, @edges, amounts)
  is_reached = @search(amounts, bundle, direction)
  if is_reached[bundle.end] { panic("rerouting leaves no way round") }
  proof blocked_is_extreme(@edges, amounts, bundle.is_chosen, direction, is_reached)
  amounts
}

// Which nodes can be reached from the start of a chosen edge that has room, along other edges that
// have room.
fn Circulation.search(self, amounts: [Int], bundle: Bundle, direction: Direction) -> List<Bool> {
  proved require is_bundle(@edges, bundle) and is_within_limits(@edges, amounts)
  claim result.size == @touching.size
  claim is_blocked(@edges, amounts, bundle.is_chosen, direction, result)

  is_chosen = bundle.is_chosen
  var is_reached = List.filled(@touching.size, false), waiting = Deque<Size>()
  for done, index in bundle.indexes {
    invariant every i in 0..done {
      is_started(@edges, amounts, direction, is_reached, bundle.indexes[i])
    }

    edge = @edges[index]
    if is_reached[edge.from] or edge.room(amounts[index], direction) == 0 { continue }
    is_reached[edge.from] = true
    waiting.push_back(edge.from)
  }

  while not waiting.is_empty() {
    invariant has_starts(@edges, amounts, is_chosen, direction, is_reached)
    invariant every other in 0..is_reached.size {
      not is_reached[other]
        or waiting.items().has(other)
        or is_spent(@edges, amounts, is_chosen, direction, is_reached, other)
    }

    node = waiting.pop_front() else break
    for done, step in @touching[node] {
      invariant every other in 0..is_reached.size {
        not is_reached[other]
          or other == node
          or waiting.items().has(other)
          or is_spent(@edges, amounts, is_chosen, direction, is_reached, other)
      }

      invariant every i in 0..done {
        leads_nowhere(@edges, amounts, is_chosen, direction, is_reached, node, @touching[node][i])
      }

      edge = @edges[step]
      next = edge.other_end(node)
      if is_chosen[step] or is_reached[next] { continue }
      if edge.room(amounts[step], edge.way_at(node, direction)) == 0 { continue }
      is_reached[next] = true
      waiting.push_back(next)
    }
  }

  is_reached
}

// How far the edge's amount can go up, or down.
fn Edge.room(self, amount: Int, direction: Direction) -> Int {
  if direction is :away { return amount - @least }
  if @most is some(most) { most - amount } else { Int.max_value() }
}

fn Edge.other_end(self, node: Size) -> Size {
  if @from == node { @to } else { @from }
}

// Which way this edge's amount goes, when it's the one that balances `node`.
fn Edge.way_at(self, node: Size, direction: Direction) -> Direction {
  if (@to == node) == (direction is :through) { :through } else { :away }
}
