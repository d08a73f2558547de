// The shortest distances in a directed graph, kept in a form that answers quickly.
//
// A few nodes are *landmarks*, whose distances to and from every node are known. Going by way of
// one is nearly always as short as any other path, so only the edges that beat it are kept, and a
// search only visits the nodes that it reaches sooner than the landmarks do.

import parallel

pub data Edge { from: u32, to: u32, length: Int }

// `inward` has each node's distance to the landmark, and `outward` has its distance from it.
pub data Landmark { node: Size, inward: List<Int>, outward: List<Int> }

// Makes landmarks of these nodes, and brings the known ones up to date. The graph has these edges,
// and the paths to and from the known landmarks. Every node has to be able to reach every other,
// and no length may be negative.
pub fn survey(
  node_count: Size,
  take edges: List<Edge>,
  known: [Landmark],
  nodes: [Size],
) -> List<Landmark> {
  edges.reserve(2 * node_count * known.size)
  for mark in known {
    for node in 0..node_count {
      edges.push(Edge { from: u32(node), to: u32(mark.node), length: mark.inward[node] })
      edges.push(Edge { from: u32(mark.node), to: u32(node), length: mark.outward[node] })
    }
  }

  (inward, outward) = parallel.both_complete(
    () => Graph(node_count, edges, edge => edge.to, edge => edge.from)
      .distances(known.map(mark => mark.inward), nodes),
    () => Graph(node_count, edges, edge => edge.from, edge => edge.to)
      .distances(known.map(mark => mark.outward), nodes),
  )

  all = known.map(mark => mark.node) + nodes
  List.filled_by(all.size, at => Landmark {
    node: all[at],
    inward: inward[at],
    outward: outward[at],
  })
}

pub type Network { landmarks: List<Landmark>, shortcuts: Graph }

// The landmarks have to come from a survey of these edges.
pub fn Network.new(
  node_count: Size,
  take edges: List<Edge>,
  take landmarks: List<Landmark>,
) -> Network {
  for mark in landmarks {
    edges.retain(edge => edge.length < mark.inward[edge.from] + mark.outward[edge.to])
  }

  Network { landmarks, shortcuts: Graph(node_count, edges, edge => edge.from, edge => edge.to) }
}

pub fn Network.distances_from(self, source: Size) -> List<Int> {
  var detours = List.filled(@shortcuts.node_count(), Int.max_value())
  for mark in @landmarks { lower_to(edit detours, mark.inward[source], mark.outward) }

  // Whatever a path gains on the landmarks, it tends to keep for many steps. So a search that goes
  // in order of gain can take most steps without its heap.
  var distances = copy detours, frontier = Heap<Rank>()
  distances[source] = 0
  frontier.push(Rank { node: u32(source), key: -detours[source] }, is_first)
  @shortcuts.search(edit frontier, edit distances, node => detours[node])
  distances
}

simd fn lower_to(edit distances: [Int], start: Int, onward: [Int]) {
  require onward.size == distances.size

  for node, rest in onward { distances[node] = min(distances[node], start + rest) }
}

// Each node's steps are side by side, from its place in `starts` to the next node's.
type Graph { starts: List<Size>, steps: List<Step> }

data Step { to: u32, length: Int }

fn Graph.new(node_count: Size, edges: [Edge], from: fn(Edge) -> u32, to: fn(Edge) -> u32) -> Graph {
  var starts = List<Size>.filled(node_count + 1, 0)
  for edge in edges { starts[from(edge)] += 1 }
  for node in 0..node_count { starts[node + 1] += starts[node] }

  // Each node's steps are filled in from their end.
  var steps = List.filled(edges.size, Step { to: 0, length: 0 })
  for edge in edges {
    starts[from(edge)] -= 1
    steps[starts[from(edge)]] = Step { to: to(edge), length: edge.length }
  }

  Graph { starts, steps }
}

fn Graph.node_count(self) -> Size { @starts.size - 1 }

fn Graph.steps_from(self, node: Size) -> [Step] { @steps[@starts[node]..@starts[node + 1]] }

// Lowers each list of distances that's known to what this graph allows, and then adds the distances
// from each of the sources.
fn Graph.distances(self, known: [List<Int>], sources: [Size]) -> List<List<Int>> {
  parallel.filled_by(known.size + sources.size, at => {
    var frontier = Heap<Rank>(), distances = List<Int>()
    if at < known.size {
      distances = known[at]
      for node, start in known[at] {
        for step in @steps_from(node) {
          if start + step.length < distances[step.to] {
            distances[step.to] = start + step.length
            frontier.push(Rank { node: step.to, key: start + step.length }, is_first)
          }
        }
      }
    } else {
      distances = List.filled(@node_count(), Int.max_value())
      distances[sources[at - known.size]] = 0
      frontier.push(Rank { node: u32(sources[at - known.size]), key: 0 }, is_first)
    }

    @search(edit frontier, edit distances, _ => 0)
    distances
  })
}

// A node that the search has yet to go on from. Its key is its distance less its baseline.
data Rank { node: u32, key: Int }

fn is_first(a: Rank, b: Rank) -> Bool { a.key < b.key }

// Dijkstra's search, which only goes on from a node whose distance it has lowered. No step may
// raise the baseline by more than its length.
inline fn Graph.search(
  self,
  edit frontier: Heap<Rank>,
  edit distances: [Int],
  baseline: fn(Size) -> Int,
) {
  var tied = List<u32>()
  while frontier.pop(is_first) is some(first) {
    if first.key > distances[first.node] - baseline(first.node) { continue }
    tied.clear()
    tied.push(first.node)
    var at = 0
    while at < tied.size {
      start = distances[tied[at]]
      for step in @steps_from(tied[at]) {
        distance = start + step.length
        if distance >= distances[step.to] { continue }
        distances[step.to] = distance
        key = distance - baseline(step.to)
        if key == first.key {
          tied.push(step.to)
        } else {
          frontier.push(Rank { node: step.to, key }, is_first)
        }
      }

      at += 1
    }
  }
}
