// Finds the circulation in which a bundle of edges carries as much, or as little, as it can.
// Nothing here is proved, since `Circulation.extreme` checks the answer.
//
// This is Dinic's algorithm, except that an edge with no limit adds nothing to a path's length.
// Long chains of those would give nearly every path a length of its own, and so a round of its own.
part of flows

fn Circulation.rerouted(self, bundle: Bundle, direction: Direction) -> List<Int> {
  var work = Rerouting { edges: @edges, touching: @touching, bundle, direction, amounts: @amounts }
  while work.levels() is some(levels) { work.send_round(levels) }
  work.amounts
}

// Each path goes from the start of one of the bundle's edges to its end, along edges outside it.
data Rerouting {
  edges: [Edge],
  touching: [List<Size>],
  bundle: read Bundle,
  direction: Direction,
  amounts: List<Int>,
}

fn Rerouting.wanted(self, index: Size) -> Int { @edges[index].room(@amounts[index], @direction) }

// How much a path can send from `node` along the edge `step`.
fn Rerouting.room(self, node: Size, step: Size) -> Int {
  edge = @edges[step]
  if @bundle.is_chosen[step] { 0 } else { edge.room(@amounts[step], edge.way_at(node, @direction)) }
}

fn Edge.length(self) -> i32 {
  if @most is none { 0 } else { 1 }
}

const unreached: i32 = -1

// The length of the shortest path to each node that's no farther than the end, or none if there's
// no path to the end.
fn Rerouting.levels(self) -> List<i32>? {
  to = @bundle.end
  var levels = List.filled(@touching.size, unreached), level: i32 = 0
  var at_level =
    @bundle.indexes.filter(index => @wanted(index) > 0).map(index => @edges[index].from)
  while levels[to] == unreached {
    if at_level.is_empty() { return none }

    var beyond = List<Size>()
    while at_level.pop() is some(node) {
      if levels[node] != unreached { continue }
      levels[node] = level
      if node == to { continue }
      for step in @touching[node] {
        next = @edges[step].other_end(node)
        if levels[next] != unreached or @room(node, step) == 0 { continue }
        if @edges[step].length() == 0 { at_level.push(next) } else { beyond.push(next) }
      }
    }

    at_level = beyond
    level += 1
  }

  levels
}

// A node of the path, the edge that led to it, and how much it's been offered and has sent on.
data Visit { node: Size, step: Size, offered: Int, sent: Int = 0 }

// Sends what it can along shortest paths.
fn Rerouting.send_round(edit self, levels: [i32]) {
  var tried = List.filled(levels.size, u32(0))  // For each node, how many of its edges are spent.
  var is_on_path = List.filled(levels.size, false)
  for index in @bundle.indexes { @send_for(index, levels, edit tried, edit is_on_path) }
}

// Sends what it can for one of the bundle's edges, depth first. An edge's amount changes as the
// search backs out of it, so paths that begin alike share that work.
fn Rerouting.send_for(
  edit self,
  index: Size,
  levels: [i32],
  edit tried: [u32],
  edit is_on_path: [Bool],
) {
  Edge { from, to, .. } = @edges[index]
  var path = List<Visit>(), visit = Visit { node: from, step: index, offered: @wanted(index) }
  loop {
    node = visit.node
    if node == to { visit.sent = visit.offered }
    if visit.sent == visit.offered or tried[node] == @touching[node].size {
      var previous = path.pop() else break
      is_on_path[previous.node] = false
      way = @edges[visit.step].way_at(previous.node, @direction)
      @amounts[visit.step] += way.signed(visit.sent)
      previous.sent += visit.sent
      visit = previous
      continue
    }

    // A timeline's edges with no limit are its last, and trying those first is up to 15 times
    // faster.
    step = @touching[node][@touching[node].size - 1 - tried[node]]
    next = @edges[step].other_end(node)
    if levels[next] == levels[node] + @edges[step].length()
        and not is_on_path[next]
        and tried[next] < @touching[next].size
        and @room(node, step) > 0 {
      is_on_path[node] = true
      path.push(visit)
      visit = Visit {
        node: next,
        step,
        offered: min(visit.offered - visit.sent, @room(node, step)),
      }
    } else {
      tried[node] += 1
    }
  }

  @amounts[index] += @direction.signed(visit.sent)
}
