// The shortest distances in a directed graph, kept in a form that answers quickly.
//
// A few nodes are *landmarks*, whose distances to and from every node are known. Going by way of
// one is nearly always as short as any other path, so only the edges that beat it are kept, and a
// search only visits the nodes that it reaches sooner than the landmarks do.

import parallel

pub data Edge { from: u32, to: u32, length: Int }

// `inward` has each node's distance to the landmark, and `outward` has its distance from it.
pub data Landmark { node: Size, inward: List<Int>, outward: List<Int> }

pub inline fn Landmark.is_beaten_by(self, edge: Edge) -> Bool {
  edge.length < @inward[edge.from] + @outward[edge.to]
}

// Makes landmarks of these nodes, and brings the known ones up to date. The graph has these edges,
// and the paths to and from the known landmarks. Every node has to be able to reach every other,
// and no length may be negative.
pub fn survey(
  node_count: Size,
  take edges: List<Edge>,
  known: [Landmark],
  nodes: [Size],
) -> List<Landmark> {
  edges.reserve(2 * node_count * known.size)
  for mark in known {
    for node in 0..node_count {
      edges.push(Edge { from: u32(node), to: u32(mark.node), length: mark.inward[node] })
      edges.push(Edge { from: u32(mark.node), to: u32(node), length: mark.outward[node] })
    }
  }

  all = known.map(mark => mark.node) + nodes
  (inward, outward) = parallel.both_complete(
    () => {
      graph = Graph(node_count, edges, edge => edge.to, edge => edge.from)
      parallel.map(
        all,
        node => graph.distances(node, detours(node_count, known, node, is_inward: true)),
      )
    },
    () => {
      graph = Graph(node_count, edges, edge => edge.from, edge => edge.to)
      parallel.map(all, node => graph.distances(node, detours(node_count, known, node)))
    },
  )

  List.filled_by(all.size, at => Landmark {
    node: all[at],
    inward: inward[at],
    outward: outward[at],
  })
}

pub type Network { landmarks: List<Landmark>, shortcuts: Graph }

// The landmarks have to come from a survey of these edges.
pub fn Network.new(
  node_count: Size,
  take edges: List<Edge>,
  take landmarks: List<Landmark>,
) -> Network {
  for mark in landmarks { edges.retain(edge => mark.is_beaten_by(edge)) }

  Network { landmarks, shortcuts: Graph(node_count, edges, edge => edge.from, edge => edge.to) }
}

// The same network with up to this many landmarks, which pays if many distances are wanted. The new
// ones go where the round trip to a landmark is long.
pub fn Network.with_landmarks(self, most: Size) -> Network {
  node_count = @shortcuts.node_count()
  var edges = List<Edge>(), landmarks = copy @landmarks
  for from in 0..node_count {
    for step in @shortcuts.steps_from(from) {
      edges.push(Edge { from: u32(from), to: step.to, length: step.length })
    }
  }

  while landmarks.size < most {
    var nodes = List<Size>.filled_by(node_count, node => node)
    nodes.sort_by_int(node => -round_trip(landmarks, node))
    count = min(landmarks.size, most - landmarks.size)
    new = List<Size>.filled_by(count, at => nodes[(2 * at + 1) * node_count / (4 * count)])
    landmarks = survey(node_count, edges, landmarks, new)
  }

  Network(node_count, edges, landmarks)
}

fn round_trip(landmarks: [Landmark], node: Size) -> Int {
  var least = far
  for mark in landmarks { least = min(least, mark.inward[node] + mark.outward[node]) }
  least
}

pub fn Network.distances_from(self, source: Size) -> List<Int> {
  baseline = detours(@shortcuts.node_count(), @landmarks, source)
  var search = Search.new(baseline, source)
  _ = search.run(@shortcuts, baseline)
  take search.distances
}

// More than any distance, with room to add one.
const far = 1 << 62

// The distances from a node, or to it, by way of the landmarks.
fn detours(
  node_count: Size,
  landmarks: [Landmark],
  node: Size,
  is_inward: Bool = false,
) -> List<Int> {
  var distances = List.filled(node_count, far)
  for mark in landmarks {
    if is_inward {
      lower_to(edit distances, mark.outward[node], mark.inward)
    } else {
      lower_to(edit distances, mark.inward[node], mark.outward)
    }
  }

  distances
}

simd fn lower_to(edit distances: [Int], start: Int, onward: [Int]) {
  require onward.size == distances.size

  for node, rest in onward { distances[node] = min(distances[node], start + rest) }
}

// Each node's steps are side by side, from its place in `starts` to the next node's.
type Graph { starts: List<Size>, steps: List<Step> }

data Step { to: u32, length: Int }

fn Graph.new(node_count: Size, edges: [Edge], from: fn(Edge) -> u32, to: fn(Edge) -> u32) -> Graph {
  var starts = List<Size>.filled(node_count + 1, 0)
  for edge in edges { starts[from(edge)] += 1 }
  for node in 0..node_count { starts[node + 1] += starts[node] }

  // Each node's steps are filled in from their end.
  var steps = List.filled(edges.size, Step { to: 0, length: 0 })
  for edge in edges {
    starts[from(edge)] -= 1
    steps[starts[from(edge)]] = Step { to: to(edge), length: edge.length }
  }

  Graph { starts, steps }
}

fn Graph.node_count(self) -> Size { @starts.size - 1 }

fn Graph.steps_from(self, node: Size) -> [Step] { @steps[@starts[node]..@starts[node + 1]] }

const most_rounds = 4

// The distances from a source, given a baseline that the graph's edges may show to be too high.
fn Graph.distances(self, source: Size, baseline: [Int]) -> List<Int> {
  var search = Search.new(baseline, source)
  for node, start in baseline {
    for step in @steps_from(node) {
      if start + step.length < search.distances[step.to] {
        search.reach(step.to, start + step.length, baseline)
      }
    }
  }

  // A long path of such edges would take a round for each. So the last round has a flat baseline,
  // which puts it in order of distance and leaves nothing over.
  var nodes = search.run(self, baseline)
  for round in 1..=most_rounds {
    if nodes.is_empty() { break }
    next = if round < most_rounds { copy baseline } else { List.filled(baseline.size, 0) }
    for node in nodes { search.reach(node, search.distances[node], next) }
    nodes = search.run(self, next)
  }

  take search.distances
}

// Dijkstra's search for distances that are below a baseline. What a path has gained on the
// baseline, it tends to keep for many steps. So the search goes in order of gain, and takes most
// steps without its heap.
type Search { distances: List<Int>, frontier: Heap<Lead> }

data Lead { node: u32, gain: Int }

fn is_ahead(a: Lead, b: Lead) -> Bool { a.gain > b.gain }

fn Search.new(baseline: [Int], source: Size) -> Search {
  var search = Search { distances: copy baseline, frontier: Heap() }
  search.reach(u32(source), 0, baseline)
  search
}

fn Search.reach(edit self, node: u32, distance: Int, baseline: [Int]) {
  @distances[node] = distance
  @frontier.push(Lead { node, gain: baseline[node] - distance }, is_ahead)
}

// Goes on from each node at most once. A step can only add to a gain if the baseline is too high,
// and this returns the nodes that such steps reached, for another round.
fn Search.run(edit self, graph: Graph, baseline: [Int]) -> List<u32> {
  var tied = List<u32>(), others = List<Lead>(), later = List<Lead>()
  while @frontier.pop(is_ahead) is some(lead) {
    if not @is_current(lead, baseline) { continue }
    @spread(lead, graph, baseline, edit tied, edit others)
    for other in others {
      if not @is_current(other, baseline) { continue }
      if other.gain > lead.gain { later.push(other) } else { @frontier.push(other, is_ahead) }
    }
  }

  later.filter(lead => @is_current(lead, baseline)).map(lead => lead.node)
}

inline fn Search.is_current(self, lead: Lead, baseline: [Int]) -> Bool {
  lead.gain == baseline[lead.node] - @distances[lead.node]
}

// Finds the nodes that the lead reaches with its whole gain, and the others that those reach.
inline fn Search.spread(
  edit self,
  lead: Lead,
  graph: Graph,
  baseline: [Int],
  edit tied: List<u32>,
  edit others: List<Lead>,
) {
  tied.clear()
  others.clear()
  tied.push(lead.node)
  var at = 0
  while at < tied.size {
    start = @distances[tied[at]]
    for step in graph.steps_from(tied[at]) {
      distance = start + step.length
      if distance >= @distances[step.to] { continue }
      @distances[step.to] = distance
      gain = baseline[step.to] - distance
      if gain == lead.gain { tied.push(step.to) } else { others.push(Lead { node: step.to, gain }) }
    }

    at += 1
  }
}
