// A directed graph, and searches for its distances that start from a good guess at them.

import ../model/heights { Edge, Heights, Length, are_among, heights_of }

// Each node's steps are side by side, from its place in `starts` to the next node's.
pub type Graph { starts: List<Size>, steps: List<Step> }
  claim @starts.size > 0 and every step in @steps { step.to < @starts.size - 1 }
  claim every node in 0..@starts.size - 1 { @starts[node] <= @starts[node + 1] <= @steps.size }

data Step { to: u32, length: Length }

pub spec fn Graph.admits(self, heights: Heights) -> Bool {
  every node in 0..@node_count() {
    every step in @steps_from(node) { heights.at(step.to) <= heights.at(node) + step.length }
  }
}

// An inward graph has each edge turned around.
pub fn Graph.new(node_count: Size, edges: [Edge], is_inward: Bool = false) -> Graph {
  claim result.node_count() == node_count and are_among(edges, node_count)
  claim every heights: Heights {
    result.admits(heights) == heights.flipped(is_inward).fit(edges)
  }

  var starts = List<Size>.filled(node_count + 1, 0)
  for at, edge in edges {
    invariant starts.size == node_count + 1
      and every node in 0..=node_count { starts[node] == count_at(edges[..at], is_inward, node) }

    invariant are_among(edges[..at], node_count)

    if max(edge.from, edge.to) >= node_count { panic("an edge names a missing node") }
    starts[tail_of(edge, is_inward)] += 1
  }

  for done in 0..node_count {
    invariant starts.size == node_count + 1 and every node in 0..=node_count {
      starts[node]
        == if node <= done {
          count_through(edges, is_inward, node)
        } else {
          count_at(edges, is_inward, node)
        }
    }

    starts[done + 1] += starts[done]
  }

  // Each node's steps are filled in from their end.
  var steps = List.filled(edges.size, Step { to: 0, length: 0 })
  spec ends = starts
  spec var slots: [Int] = [], owners = range_list(0, edges.size)
  prove every later in 0..=node_count {
    every node in 0..later {
      ends[node] <= ends[later] - count_at(edges, is_inward, later)
    }
  }

  for at, edge in edges {
    invariant starts.size == node_count + 1
      and steps.size == edges.size
      and slots.size == at
      and owners.size == edges.size
    invariant every node in 0..=node_count {
      starts[node] == ends[node] - count_at(edges[..at], is_inward, node)
    }

    invariant every step in steps { step.to < node_count }
    invariant every k in 0..at {
      node = tail_of(edges[k], is_inward)
      starts[node] <= slots[k] < ends[node] and steps[slots[k]] == step_of(edges[k], is_inward)
    }

    invariant every node in 0..node_count {
      every slot in starts[node]..ends[node] {
        0 <= owners[slot] < at
          and tail_of(edges[owners[slot]], is_inward) == node
          and slots[owners[slot]] == slot
      }
    }

    tail = tail_of(edge, is_inward)
    prove count_at(edges[..at], is_inward, tail) < count_at(edges, is_inward, tail)
    starts[tail] -= 1
    steps[starts[tail]] = step_of(edge, is_inward)
    spec slots = slots + [starts[tail]]
    spec owners = owners.with_item_at(starts[tail], at)
  }

  prove every node in 0..node_count { starts[node + 1] == ends[node] }
  graph = Graph { starts, steps }
  prove every heights: Heights {
    if graph.admits(heights) { heights.flipped(is_inward).fit(edges) }
  } by {
    prove every k in 0..edges.size {
      node = tail_of(edges[k], is_inward)
      graph.steps_from(node)[slots[k] - graph.starts[node]] == step_of(edges[k], is_inward)
    }
  }

  prove every heights: Heights {
    if heights.flipped(is_inward).fit(edges) { graph.admits(heights) }
  } by {
    prove every node in 0..node_count {
      every k, step in graph.steps_from(node) {
        edge = edges[owners[graph.starts[node] + k]]
        tail_of(edge, is_inward) == node and step == step_of(edge, is_inward)
      }
    }
  }

  graph
}

inline fn tail_of(edge: Edge, is_inward: Bool) -> u32 {
  if is_inward { edge.to } else { edge.from }
}

inline fn step_of(edge: Edge, is_inward: Bool) -> Step {
  Step { to: if is_inward { edge.from } else { edge.to }, length: edge.length }
}

spec fn count_at(edges: [Edge], is_inward: Bool, node: Int) -> Int {
  edges.count(edge => tail_of(edge, is_inward) == node)
}

spec fn count_through(edges: [Edge], is_inward: Bool, node: Int) -> Int {
  edges.count(edge => tail_of(edge, is_inward) <= node)
}

pub fn Graph.node_count(self) -> Size { @starts.size - 1 }

fn Graph.steps_from(self, node: Size) -> [Step] {
  require node < @node_count()
  claim never panics

  @steps[@starts[node]..@starts[node + 1]]
}

pub fn Graph.edges(self) -> List<Edge> {
  claim are_among(result, @node_count())
  claim every heights: Heights { heights.fit(result) == @admits(heights) }

  var edges = List<Edge>()
  for from in 0..@node_count() {
    edges.extend(@steps_from(from)
      .map(step => Edge { from: u32(from), to: step.to, length: step.length }))
  }

  edges
}

// The distances are the greatest heights that fit the graph, with the source at 0 and no node above
// the baseline.
pub spec fn Graph.has_distances(
  self,
  source: Int,
  baseline: [Length],
  distances: [Length],
) -> Bool {
  is_at_most(distances, baseline)
    and distances[source] == 0
    and @admits(heights_of(distances))
    and every heights: Heights {
      if @admits(heights) and heights.are_within(source, baseline) {
        heights.are_within(source, distances)
      }
    }
}

// The distances from a source, given a baseline that none of the graph's edges show to be too high.
pub fn Graph.distances_below(self, source: Size, baseline: [Length]) -> List<Length> {
  require baseline.size == @node_count(), source < baseline.size
  proved require @admits(heights_of(baseline))
  claim @has_distances(source, baseline, result)

  var search = Search.new(baseline, source)
  _ = search.run(self, baseline)
  take search.distances
}

const most_rounds = 4

// The distances from a source, given a baseline that the graph's edges may show to be too high.
pub fn Graph.distances(self, source: Size, baseline: [Length]) -> List<Length> {
  require baseline.size == @node_count(), source < baseline.size
  claim @has_distances(source, baseline, result)

  var search = Search.new(baseline, source)
  spec first = search.distances
  for node, start in baseline {
    invariant every done in 0..node { @is_settled(done, baseline[done], search.distances) }

    for at, step in @steps_from(node) {
      invariant @justifies(first, search.distances) and search.has_leads_for_gains(baseline)
      invariant are_taken(@steps_from(node)[..at], start, search.distances)

      if start + step.length < search.distances[step.to] {
        search.reach(step.to, start + step.length, baseline)
      }
    }
  }

  // A long path of such edges would take a round for each. So the last round has a flat baseline,
  // which puts it in order of distance and leaves nothing over.
  var nodes = search.run(self, baseline)
  for round in 0..most_rounds {
    invariant @justifies(first, search.distances) and @is_settled_but(nodes, search.distances)
    invariant round < most_rounds or nodes.is_empty()

    if nodes.is_empty() { break }
    next = if round + 1 < most_rounds {
      copy baseline
    } else {
      List<Length>.filled(baseline.size, 0)
    }

    spec reached = search.distances
    for at, node in nodes {
      invariant search.distances == reached
      invariant every done in nodes[..at] { has_lead(search.frontier.items(), done, next, reached) }

      search.reach(node, search.distances[node], next)
    }

    nodes = search.run(self, next)
  }

  take search.distances
}

pub spec fn is_at_most(lower: [Length], upper: [Length]) -> Bool {
  lower.size == upper.size and every node in 0..lower.size { lower[node] <= upper[node] }
}

// The distances have only come down, and no further than the graph's edges allow.
spec fn Graph.justifies(self, before: [Length], after: [Length]) -> Bool {
  is_at_most(after, before) and every heights: Heights, source: Int {
    if @admits(heights) and heights.are_within(source, before) { heights.are_within(source, after) }
  }
}

// None of these steps would shorten a distance, from a node that's at this one.
spec fn are_taken(steps: [Step], start: Int, distances: [Length]) -> Bool {
  every step in steps {
    step.to < distances.size and distances[step.to] <= start + step.length
  }
}

spec fn Graph.is_settled(self, node: Int, start: Int, distances: [Length]) -> Bool {
  0 <= node < @node_count() and are_taken(@steps_from(node), start, distances)
}

spec fn Graph.is_settled_but(self, nodes: [u32], distances: [Length]) -> Bool {
  every node in 0..distances.size {
    @is_settled(node, distances[node], distances) or any listed in nodes { listed == node }
  }
}

// Dijkstra's search for distances that are below a baseline. What a path has gained on the
// baseline, it tends to keep for many steps. So the search goes in order of gain, and takes most
// steps without its heap.
type Search { distances: List<Length>, frontier: Heap<Lead> }

data Lead { node: u32, gain: Int }

fn is_ahead(a: Lead, b: Lead) -> Bool { a.gain > b.gain }

// One of the leads is to this node, at the distance that it has now.
spec fn has_lead(leads: [Lead], node: Int, baseline: [Length], distances: [Length]) -> Bool {
  0 <= node < min(baseline.size, distances.size) and any lead in leads {
    lead.node == node and lead.gain == baseline[node] - distances[node]
  }
}

spec fn Search.has_leads_for_gains(self, baseline: [Length]) -> Bool {
  is_at_most(@distances, baseline) and every node in 0..baseline.size {
    @distances[node] == baseline[node] or has_lead(@frontier.items(), node, baseline, @distances)
  }
}

// Each node is settled, or the search will go on from it.
spec fn Search.has_leads_for_unsettled(self, graph: Graph, baseline: [Length]) -> Bool {
  every node in 0..@distances.size {
    graph.is_settled(node, @distances[node], @distances)
      or has_lead(@frontier.items(), node, baseline, @distances)
  }
}

fn Search.new(baseline: [Length], source: Size) -> Search {
  claim source < baseline.size and result.distances == baseline.with_item_at(source, 0)
  claim result.has_leads_for_gains(baseline)

  var search = Search { distances: copy baseline, frontier: Heap() }
  search.reach(u32(source), 0, baseline)
  search
}

fn Search.reach(edit self, node: u32, distance: Length, baseline: [Length]) {
  claim node < @distances.size and @distances == (old @distances).with_item_at(node, distance)
  claim every other in 0..@distances.size {
    if other == node or has_lead((old @frontier).items(), other, baseline, old @distances) {
      has_lead(@frontier.items(), other, baseline, @distances)
    }
  }

  @distances[node] = distance
  @frontier.push(Lead { node, gain: baseline[node] - distance }, is_ahead)
}

// Goes on from each node at most once. A step can only add to a gain if the baseline is too high,
// and this returns the nodes that such steps reached, for another round.
//
// With a `proved require` here or on `spread`, another program couldn't prove that their loops end.
fn Search.run(edit self, graph: Graph, baseline: [Length]) -> List<u32> {
  require @distances.size == graph.node_count(), baseline.size == graph.node_count()
  spec had_leads = (old self).has_leads_for_unsettled(graph, baseline)
  claim graph.justifies(old @distances, @distances)
  claim if had_leads { graph.is_settled_but(result, @distances) }
  claim if graph.admits(heights_of(baseline)) { result.is_empty() }

  var tied = List<u32>(), others = List<Lead>(), later = List<Lead>()
  while @frontier.pop(is_ahead) is some(lead) {
    invariant graph.justifies(old @distances, @distances)
    invariant if graph.admits(heights_of(baseline)) { later.is_empty() }
    invariant if had_leads {
      every node in 0..baseline.size {
        graph.is_settled(node, @distances[node], @distances)
          or has_lead(@frontier.items(), node, baseline, @distances)
          or has_lead(later, node, baseline, @distances)
      }
    }

    decreases (@distances.sum(), @frontier.size)

    if not @is_current(lead, baseline) { continue }
    @spread(lead, graph, baseline, edit tied, edit others)
    spec reached = @distances
    spec waiting = @frontier.size
    for at, other in others {
      invariant @distances == reached and @frontier.size <= waiting + at
      invariant if had_leads {
        every node in 0..baseline.size {
          graph.is_settled(node, reached[node], reached)
            or has_lead(@frontier.items(), node, baseline, reached)
            or has_lead(later, node, baseline, reached)
            or has_lead(others[at..], node, baseline, reached)
        }
      }

      if not @is_current(other, baseline) { continue }
      if other.gain > lead.gain { later.push(other) } else { @frontier.push(other, is_ahead) }
    }
  }

  later.filter(lead => @is_current(lead, baseline)).map(lead => lead.node)
}

inline fn Search.is_current(self, lead: Lead, baseline: [Length]) -> Bool {
  lead.gain == baseline[lead.node] - @distances[lead.node]
}

// Finds the nodes that the lead reaches with its whole gain, and the others that those reach.
inline fn Search.spread(
  edit self,
  lead: Lead,
  graph: Graph,
  baseline: [Length],
  edit tied: List<u32>,
  edit others: List<Lead>,
) {
  require @distances.size == graph.node_count(), baseline.size == graph.node_count()
  require lead.node < baseline.size, lead.gain == baseline[lead.node] - @distances[lead.node]
  claim graph.justifies(old @distances, @distances) and identical(@frontier, old @frontier)
  claim @distances.sum() + others.size <= (old @distances).sum()
  claim if graph.admits(heights_of(baseline)) {
    every other in others { other.gain < lead.gain }
  }

  claim every node in 0..baseline.size {
    if node == lead.node or @distances[node] < (old @distances)[node] {
      graph.is_settled(node, @distances[node], @distances)
        or has_lead(others, node, baseline, @distances)
    }
  }

  tied.clear()
  others.clear()
  tied.push(lead.node)
  var at = 0
  while at < tied.size {
    invariant if graph.admits(heights_of(baseline)) { @keeps_gain(lead, baseline, tied, others) }

    // No node whose distance has come down is forgotten.
    invariant every node in 0..baseline.size {
      if node == lead.node or @distances[node] < (old @distances)[node] {
        @is_in_hand(node, graph, baseline, tied[at..], others)
      }
    }

    // Each node but the lead is only listed when its distance comes down.
    decreases (old @distances).sum() - at

    from = tied[at]
    start = @distances[from]
    for k, step in graph.steps_from(from) {
      invariant @distances[from] == start
        and are_taken(graph.steps_from(from)[..k], start, @distances)
      invariant @distances.sum() + others.size + tied.size <= (old @distances).sum() + 1
      invariant if graph.admits(heights_of(baseline)) { @keeps_gain(lead, baseline, tied, others) }
      invariant every node in 0..baseline.size {
        if node == lead.node or @distances[node] < (old @distances)[node] {
          @is_in_hand(node, graph, baseline, tied[at..], others)
        }
      }

      distance = start + step.length
      if distance >= @distances[step.to] { continue }
      @distances[step.to] = distance
      gain = baseline[step.to] - distance
      if gain == lead.gain { tied.push(step.to) } else { others.push(Lead { node: step.to, gain }) }
    }

    at += 1
  }
}

// The node is settled, or the search will come back to it.
spec fn Search.is_in_hand(
  self,
  node: Int,
  graph: Graph,
  baseline: [Length],
  tied: [u32],
  others: [Lead],
) -> Bool {
  0 <= node < @distances.size
    and (graph.is_settled(node, @distances[node], @distances)
      or (any listed in tied { listed == node })
      or has_lead(others, node, baseline, @distances))
}

// No node that the lead has reached has gained more than it has.
spec fn Search.keeps_gain(
  self,
  lead: Lead,
  baseline: [Length],
  tied: [u32],
  others: [Lead],
) -> Bool {
  (every other in others { other.gain < lead.gain }) and every node in tied {
    node < min(baseline.size, @distances.size) and baseline[node] - @distances[node] <= lead.gain
  }
}
