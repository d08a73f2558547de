// The shortest distances in a directed graph, kept in a form that answers quickly.
//
// A few nodes are *landmarks*, whose distances to and from every node are known. Going by way of
// one is nearly always as short as any other path, so only the edges that beat it are kept, and a
// search only visits the nodes that it reaches sooner than the landmarks do.

import parallel
import ../model/heights { Edge, Length, far }
import ./graph { Graph }

// `inward` has each node's distance to the landmark, and `outward` has its distance from it.
pub data Landmark { node: Size, inward: List<Length>, outward: List<Length> }

pub inline fn Landmark.is_beaten_by(self, edge: Edge) -> Bool {
  edge.length < @inward[edge.from] + @outward[edge.to]
}

// Makes landmarks of these nodes, and brings the known ones up to date. The graph has these edges,
// and the paths to and from the known landmarks. Every node has to be able to reach every other,
// and no length may be negative.
pub fn survey(
  node_count: Size,
  take edges: List<Edge>,
  known: [Landmark],
  nodes: [Size],
) -> List<Landmark> {
  edges.reserve(2 * node_count * known.size)
  for mark in known {
    for node in 0..node_count {
      edges.push(Edge { from: u32(node), to: u32(mark.node), length: mark.inward[node] })
      edges.push(Edge { from: u32(mark.node), to: u32(node), length: mark.outward[node] })
    }
  }

  all = known.map(mark => mark.node) + nodes
  (inward, outward) = parallel.both_complete(
    () => {
      graph = Graph(node_count, edges, is_inward: true)
      parallel.map(
        all,
        node => graph.distances(node, detours(node_count, known, node, is_inward: true)),
      )
    },
    () => {
      graph = Graph(node_count, edges)
      parallel.map(all, node => graph.distances(node, detours(node_count, known, node)))
    },
  )

  List.filled_by(all.size, at => Landmark {
    node: all[at],
    inward: inward[at],
    outward: outward[at],
  })
}

pub type Network { landmarks: List<Landmark>, shortcuts: Graph }

// The landmarks have to come from a survey of these edges.
pub fn Network.new(
  node_count: Size,
  take edges: List<Edge>,
  take landmarks: List<Landmark>,
) -> Network {
  for mark in landmarks { edges.retain(edge => mark.is_beaten_by(edge)) }

  Network { landmarks, shortcuts: Graph(node_count, edges) }
}

// The same network with up to this many landmarks, which pays if many distances are wanted. The new
// ones go where the round trip to a landmark is long.
pub fn Network.with_landmarks(self, most: Size) -> Network {
  node_count = @shortcuts.node_count()
  edges = @shortcuts.edges()
  var landmarks = copy @landmarks
  while landmarks.size < most {
    var nodes = List<Size>.filled_by(node_count, node => node)
    nodes.sort_by_int(node => -round_trip(landmarks, node))
    count = min(landmarks.size, most - landmarks.size)
    new = List<Size>.filled_by(count, at => nodes[(2 * at + 1) * node_count / (4 * count)])
    landmarks = survey(node_count, edges, landmarks, new)
  }

  Network(node_count, edges, landmarks)
}

fn round_trip(landmarks: [Landmark], node: Size) -> Int {
  var least = far
  for mark in landmarks { least = min(least, mark.inward[node] + mark.outward[node]) }
  least
}

pub fn Network.distances_from(self, source: Size) -> List<Length> {
  @shortcuts.distances_below(source, detours(@shortcuts.node_count(), @landmarks, source))
}

// The distances from a node, or to it, by way of the landmarks.
fn detours(
  node_count: Size,
  landmarks: [Landmark],
  node: Size,
  is_inward: Bool = false,
) -> List<Length> {
  var distances = List<Length>.filled(node_count, far)
  for mark in landmarks {
    if is_inward {
      lower_to(edit distances, mark.outward[node], mark.inward)
    } else {
      lower_to(edit distances, mark.inward[node], mark.outward)
    }
  }

  distances
}

simd fn lower_to(edit distances: [Length], start: Length, onward: [Length]) {
  require onward.size == distances.size

  for node, rest in onward { distances[node] = min(distances[node], start + rest) }
}
