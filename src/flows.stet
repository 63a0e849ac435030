// How little and how much one edge of a network can carry. This module knows nothing of cartons.
//
// A circulation gives each edge an amount within its limits, so that as much leaves each node as
// enters it. Starting from one, `range_of` reroutes as much as it can through an edge, or away from
// it, until a set of nodes blocks it. It reads the answer off the limits of the edges that cross
// that set's border. Any set gives a safe answer that way, so the proof doesn't rest on the search.

pub data Edge { from: Size, to: Size, least: u32, most: u32 }
pub data Range { least: Int, most: Int }

pub spec fn is_circulation(edges: [Edge], amounts: [Int]) -> Bool {
  amounts.size == edges.size
    and (every i, edge in edges { edge.least <= amounts[i] <= edge.most })
    and every node: Int { surplus(edges, amounts, node) == 0 }
}

// What enters `node`, less what leaves it.
pub spec fn surplus(edges: [Edge], amounts: [Int], node: Int) -> Int {
  edge = edges.last() else return 0
  amount = amounts.get(edges.size - 1) else 0
  surplus(edges[..edges.size - 1], amounts, node)
    + (if edge.to == node { amount } else { 0 })
    - (if edge.from == node { amount } else { 0 })
}

pub type Circulation {
  pub readonly edges: List<Edge>,
  amounts: List<Int>,
  touching: List<List<Size>>,  // For each node, the edges that start or end there.
  reached_by: List<Size>,      // For each node, the edge by which the latest search came to it.
}

// `amounts` has to be a circulation, or the ranges may be wider than they need be.
pub fn Circulation.new(
  node_count: Size,
  take edges: List<Edge>,
  take amounts: List<Int>,
) -> Circulation {
  require amounts.size == edges.size
  claim result.edges == edges

  var touching = List.filled(node_count, List<Size>())
  for index, edge in edges {
    touching[edge.from].push(index)
    touching[edge.to].push(index)
  }

  Circulation { edges, amounts, touching, reached_by: List.filled(node_count, Size(0)) }
}

// Each call leaves another circulation behind for the next to start from, so most searches are
// short.
pub fn Circulation.range_of(edit self, index: Size) -> Range {
  require index < @edges.size
  claim @edges == old @edges
  claim every amounts: List<Int> {
    if is_circulation(@edges, amounts) { result.least <= amounts[index] <= result.most }
  }

  var range = Range { least: @edges[index].least, most: @edges[index].most }
  if @reroute(index, :away) is some(blocking) {
    range.least = range_across(@edges, index, blocking).least
  }

  if @reroute(index, :through) is some(blocking) {
    range.most = range_across(@edges, index, blocking).most
  }

  range
}

table Direction | sign: Int {
  through       | 1
  away          | -1
}

// Returns the set of nodes that blocks any more rerouting, or none if the edge's own limit does.
fn Circulation.reroute(edit self, index: Size, direction: Direction) -> List<Bool>? {
  claim @edges == old @edges

  Edge { from, to, .. } = @edges[index]
  while @room(index, direction.sign) > 0 {
    is_reached = @search(index, direction)
    if not is_reached[to] { return is_reached }

    // The edge and the path that was found make a cycle. Each of its edges gains or loses the same.
    var cycle: List<(Size, Int)> = [(index, direction.sign)], node = to
    while node != from {
      step = @reached_by[node]
      node = @edges[step].other_end(node)
      cycle.push((step, @edges[step].sign_at(node, direction)))
    }

    amount = cycle.map(((step, sign)) => @room(step, sign)).min() else panic("a cycle has an edge")
    for (step, sign) in cycle { @amounts[step] += sign * amount }
  }

  none
}

// Searches breadth first from the edge's start to its end, along other edges that have room.
// Returns which nodes it reached.
fn Circulation.search(edit self, index: Size, direction: Direction) -> List<Bool> {
  claim @edges == old @edges

  Edge { from, to, .. } = @edges[index]
  var is_reached = List.filled(@touching.size, false), waiting = Deque<Size>()
  is_reached[from] = true
  waiting.push_back(from)
  while waiting.pop_front() is some(node) {
    for step in @touching[node] {
      next = @edges[step].other_end(node)
      if step == index or is_reached[next] { continue }
      if @room(step, @edges[step].sign_at(node, direction)) == 0 { continue }
      is_reached[next] = true
      @reached_by[next] = step
      if next == to { return is_reached }
      waiting.push_back(next)
    }
  }

  is_reached
}

// How far an edge's amount can go up, if `sign` is positive, or else down.
fn Circulation.room(self, index: Size, sign: Int) -> Int {
  if sign > 0 {
    @edges[index].most - @amounts[index]
  } else {
    @amounts[index] - @edges[index].least
  }
}

fn Edge.other_end(self, node: Size) -> Size {
  if @from == node { @to } else { @from }
}

// Which way this edge's amount goes, when it's the one that balances `node`.
fn Edge.sign_at(self, node: Size, direction: Direction) -> Int {
  if @to == node { direction.sign } else { -direction.sign }
}

// An edge that leaves a set of nodes carries all that enters the set and doesn't leave another way.
fn range_across(edges: [Edge], index: Size, is_inside: [Bool]) -> Range {
  require index < edges.size
  require is_inside.get(edges[index].from) == true and is_inside.get(edges[index].to) == false
  claim every amounts: List<Int> {
    if is_circulation(edges, amounts) { result.least <= amounts[index] <= result.most }
  }

  var least = 0, most = 0
  for other, edge in edges {
    invariant every amounts: List<Int> {
      if is_circulation(edges, amounts) {
        least
          <= net_inflow(edges[..other], amounts, is_inside)
            + (if index < other { amounts[index] } else { 0 })
          <= most
      }
    }

    if is_inside[edge.from] == is_inside[edge.to] or other == index { continue }
    if is_inside[edge.to] {
      least += edge.least
      most += edge.most
    } else {
      least -= edge.most
      most -= edge.least
    }
  }

  prove every amounts: List<Int> {
    if is_circulation(edges, amounts) { net_inflow(edges, amounts, is_inside) == 0 }
  } by {
    if is_circulation(edges, amounts) { set_is_balanced(edges, amounts, is_inside) }
  }

  Range { least, most }
}

// What enters a set of nodes, less what leaves it.
spec fn net_inflow(edges: [Edge], amounts: [Int], is_inside: [Bool]) -> Int {
  edge = edges.last() else return 0
  amount = amounts.get(edges.size - 1) else 0
  net_inflow(edges[..edges.size - 1], amounts, is_inside)
    + (if is_inside.get(edge.to) == true { amount } else { 0 })
    - (if is_inside.get(edge.from) == true { amount } else { 0 })
}

proof fn set_is_balanced(edges: [Edge], amounts: [Int], is_inside: [Bool]) {
  require every node: Int { surplus(edges, amounts, node) == 0 }
  claim net_inflow(edges, amounts, is_inside) == 0

  last_node_adds_its_surplus(edges, amounts, is_inside)
  if is_inside.size > 0 {
    set_is_balanced(edges, amounts, is_inside[..is_inside.size - 1])
  }
}

proof fn last_node_adds_its_surplus(edges: [Edge], amounts: [Int], is_inside: [Bool]) {
  claim net_inflow(edges, amounts, is_inside)
    == if is_inside.size == 0 {
      0
    } else {
      net_inflow(edges, amounts, is_inside[..is_inside.size - 1])
        + (if is_inside[is_inside.size - 1] {
          surplus(edges, amounts, is_inside.size - 1)
        } else {
          0
        })
    }

  if edges.size > 0 {
    last_node_adds_its_surplus(edges[..edges.size - 1], amounts, is_inside)
  }
}
