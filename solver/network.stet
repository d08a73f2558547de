// The shortest distances in a directed graph, kept in a form that answers quickly.
//
// A few nodes are *landmarks*, whose distances to and from every node are known. Going by way of
// one is nearly always as short as any other path, so only the edges that beat it are kept, and a
// search only visits the nodes that it reaches sooner than the landmarks do.

import parallel

pub data Edge { from: u32, to: u32, length: Int }

// `inward` has each node's distance to the landmark, and `outward` has its distance from it.
pub data Landmark { node: Size, inward: List<Int>, outward: List<Int> }

pub type Network { pub readonly landmarks: List<Landmark>, shortcuts: Graph }

// There has to be a landmark, and a path from every node to every other. No length may be negative.
pub fn Network.new(node_count: Size, take edges: List<Edge>, nodes: [Size]) -> Network {
  (backward, forward) = parallel.both_complete(
    () => Graph(node_count, edges, edge => edge.to, edge => edge.from),
    () => Graph(node_count, edges, edge => edge.from, edge => edge.to),
  )

  found = parallel.filled_by(2 * nodes.size, at => {
    var distances = List.filled(node_count, Int.max_value())
    graph = if at % 2 == 0 { backward } else { forward }
    graph.shorten(nodes[at / 2], edit distances)
    distances
  })

  landmarks = List.filled_by(nodes.size, at => {
    Landmark { node: nodes[at], inward: found[2 * at], outward: found[2 * at + 1] }
  })

  for mark in landmarks {
    edges.retain(edge => edge.length < mark.inward[edge.from] + mark.outward[edge.to])
  }

  Network { landmarks, shortcuts: Graph(node_count, edges, edge => edge.from, edge => edge.to) }
}

// The same network, with more edges and more landmarks.
pub fn Network.extended(self, take edges: List<Edge>, nodes: [Size]) -> Network {
  node_count = @shortcuts.node_count()
  for from in 0..node_count {
    for step in @shortcuts.steps_from(from) {
      edges.push(Edge { from: u32(from), to: step.to, length: step.length })
    }

    for mark in @landmarks {
      edges.push(Edge { from: u32(from), to: u32(mark.node), length: mark.inward[from] })
      edges.push(Edge { from: u32(mark.node), to: u32(from), length: mark.outward[from] })
    }
  }

  Network(node_count, edges, @landmarks.map(mark => mark.node) + nodes)
}

// The position of the landmark that has the shortest round trip from this node.
pub fn Network.nearest_landmark(self, node: Size) -> Size {
  @landmarks.find_min_by(mark => mark.inward[node] + mark.outward[node])
    else panic("a network has a landmark")
}

pub fn Network.distances_from(self, source: Size) -> List<Int> {
  var distances = List.filled(@shortcuts.node_count(), Int.max_value())
  for mark in @landmarks { lower_to(edit distances, mark.inward[source], mark.outward) }
  @shortcuts.shorten(source, edit distances)
  distances
}

simd fn lower_to(edit distances: [Int], start: Int, onward: [Int]) {
  require onward.size == distances.size

  for node, rest in onward { distances[node] = min(distances[node], start + rest) }
}

// Each node's steps are side by side, from its place in `starts` to the next node's.
type Graph { starts: List<Size>, steps: List<Step> }

data Step { to: u32, length: Int }

fn Graph.new(node_count: Size, edges: [Edge], from: fn(Edge) -> u32, to: fn(Edge) -> u32) -> Graph {
  var starts = List<Size>.filled(node_count + 1, 0)
  for edge in edges { starts[from(edge)] += 1 }
  for node in 0..node_count { starts[node + 1] += starts[node] }

  // Each node's steps are filled in from their end.
  var steps = List.filled(edges.size, Step { to: 0, length: 0 })
  for edge in edges {
    starts[from(edge)] -= 1
    steps[starts[from(edge)]] = Step { to: to(edge), length: edge.length }
  }

  Graph { starts, steps }
}

fn Graph.node_count(self) -> Size { @starts.size - 1 }

fn Graph.steps_from(self, node: Size) -> [Step] { @steps[@starts[node]..@starts[node + 1]] }

// Dijkstra's search, which only goes on from a node whose distance it has lowered.
fn Graph.shorten(self, source: Size, edit distances: [Int]) {
  var frontier = Heap<Step>()
  distances[source] = 0
  frontier.push(Step { to: u32(source), length: 0 }, is_shorter)
  while frontier.pop(is_shorter) is some(path) {
    if path.length > distances[path.to] { continue }
    for step in @steps_from(path.to) {
      length = path.length + step.length
      if length < distances[step.to] {
        distances[step.to] = length
        frontier.push(Step { to: step.to, length }, is_shorter)
      }
    }
  }
}

fn is_shorter(a: Step, b: Step) -> Bool { a.length < b.length }
