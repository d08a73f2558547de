// The shortest distances in a directed graph, kept in a form that answers quickly.
//
// A few nodes are *landmarks*, whose distances to and from every node are known. Going by way of
// one is nearly always as short as any other path, so only the edges that beat it are kept, and a
// search only visits the nodes that it reaches sooner than the landmarks do.

import parallel
import ../model/heights { Edge, Heights, Length, far, heights_of }
import ./graph { Graph }

// `inward` has each node's distance to the landmark, and `outward` has its distance from it. Those
// stand for an edge each way between the landmark and every node.
pub data Landmark { node: Size, inward: List<Length>, outward: List<Length> }
  where inward.size == outward.size,
    node < inward.size,
    inward[node] == 0,
    outward[node] == 0,
    every at in 0..inward.size { inward[at] < far / 2 and outward[at] < far / 2 }

pub inline fn Landmark.is_beaten_by(self, edge: Edge) -> Bool {
  edge.length < @inward[edge.from] + @outward[edge.to]
}

pub spec fn Landmark.admits(self, heights: Heights) -> Bool {
  every other in 0..@inward.size {
    heights.at(@node) <= heights.at(other) + @inward[other]
      and heights.at(other) <= heights.at(@node) + @outward[other]
  }
}

pub spec fn all_admit(landmarks: [Landmark], heights: Heights) -> Bool {
  every mark in landmarks { mark.admits(heights) }
}

pub spec fn all_span(landmarks: [Landmark], node_count: Int) -> Bool {
  every mark in landmarks { mark.inward.size == node_count }
}

spec fn Landmark.heights(self, is_inward: Bool) -> Heights {
  heights_of(if is_inward { @inward } else { @outward }).flipped(is_inward)
}

// Neither these edges nor the other landmarks show any landmark's distance to be too high.
pub spec fn are_up_to_date(landmarks: [Landmark], edges: [Edge]) -> Bool {
  every mark in landmarks {
    every is_inward: Bool {
      mark.heights(is_inward).fit(edges) and all_admit(landmarks, mark.heights(is_inward))
    }
  }
}

// Makes landmarks of these nodes, and brings the known ones up to date. The graph has these edges,
// and the paths to and from the known landmarks. Every node has to be able to reach every other.
pub fn survey(
  node_count: Size,
  take edges: List<Edge>,
  known: [Landmark],
  nodes: [Size],
) -> List<Landmark> {
  require every mark in known { mark.inward.size == node_count }
  claim result.size == known.size + nodes.size and all_span(result, node_count)
  claim are_up_to_date(result, old edges)

  // It invents no path, and forgets none that the known landmarks had.
  claim every heights: Heights {
    if heights.fit(old edges) and all_admit(known, heights) { all_admit(result, heights) }
  }

  claim every heights: Heights {
    if all_admit(result, heights) { all_admit(known, heights) }
  }

  add_spokes(edit edges, known, node_count)
  all = known.map(mark => mark.node) + nodes
  (inward, outward) = parallel.both_complete(
    () => distances_of(all, node_count, edges, known, is_inward: true),
    () => distances_of(all, node_count, edges, known, is_inward: false),
  )

  landmarks = List.filled_by(all.size, at => Landmark {
    node: all[at],
    inward: inward[at],
    outward: outward[at],
  })

  prove every heights: Heights {
    if heights.fit(edges) { all_admit(landmarks, heights) }
  }

  prove every heights: Heights {
    if all_admit(landmarks, heights) { all_admit(known, heights) }
  } by {
    prove every at in 0..known.size { known[at].admits(heights) } by {
      // A landmark's new distances are no higher than its old ones.
      prove known[at].admits(landmarks[at].heights(true))
        and known[at].admits(landmarks[at].heights(false))
    }
  }

  landmarks
}

fn add_spokes(edit edges: List<Edge>, landmarks: [Landmark], node_count: Size) {
  proved require all_span(landmarks, node_count)
  claim every heights: Heights {
    heights.fit(edges) == (heights.fit(old edges) and all_admit(landmarks, heights))
  }

  edges.reserve(2 * node_count * landmarks.size)
  for mark in landmarks {
    spec before = edges
    for node in 0..node_count {
      invariant every heights: Heights {
        heights.fit(edges)
          == (heights.fit(before) and every done in 0..node {
            heights.at(mark.node) <= heights.at(done) + mark.inward[done]
              and heights.at(done) <= heights.at(mark.node) + mark.outward[done]
          })
      }

      edges.push(Edge { from: u32(node), to: u32(mark.node), length: mark.inward[node] })
      edges.push(Edge { from: u32(mark.node), to: u32(node), length: mark.outward[node] })
    }
  }
}

// These are the distances along the edges from a node, or to it.
spec fn are_distances(distances: [Length], node: Int, edges: [Edge], is_inward: Bool) -> Bool {
  heights_of(distances).flipped(is_inward).fit(edges) and every heights: Heights {
    if heights.fit(edges) { heights.flipped(is_inward).are_within(node, distances) }
  }
}

// The distances from each of these nodes, or to it. The edges include the known landmarks' spokes.
fn distances_of(
  nodes: [Size],
  node_count: Size,
  edges: [Edge],
  known: [Landmark],
  is_inward: Bool,
) -> List<List<Length>> {
  proved require all_span(known, node_count)
  proved require every heights: Heights {
    if heights.fit(edges) { all_admit(known, heights) }
  }

  claim result.size == nodes.size and every at, distances in result {
    distances.size == node_count and are_distances(distances, nodes[at], edges, is_inward)
  }

  graph = Graph(node_count, edges, is_inward)
  parallel.map(nodes, node => {
    baseline = detours(node_count, known, node, is_inward)
    distances = graph.distances(node, baseline)
    prove every heights: Heights {
      if heights.fit(edges) { heights.flipped(is_inward).are_within(node, distances) }
    } by {
      prove heights.flipped(is_inward).flipped(is_inward).fit(edges)
      detours_are_paths(known, node, is_inward, baseline, heights)
    }

    distances
  })
}

pub type Network { landmarks: List<Landmark>, shortcuts: Graph }
  claim @landmarks.size > 0 and all_span(@landmarks, @shortcuts.node_count())
  claim every mark in @landmarks {
    every is_inward: Bool {
      @shortcuts.admits(mark.heights(is_inward)) and all_admit(@landmarks, mark.heights(is_inward))
    }
  }

pub fn Network.node_count(self) -> Size { @shortcuts.node_count() }

pub spec fn Network.admits(self, heights: Heights) -> Bool {
  @shortcuts.admits(heights) and all_admit(@landmarks, heights)
}

// The landmarks have to come from a survey of these edges.
pub fn Network.new(
  node_count: Size,
  take edges: List<Edge>,
  take landmarks: List<Landmark>,
) -> Network {
  proved require landmarks.size > 0,
    all_span(landmarks, node_count),
    are_up_to_date(landmarks, edges)
  claim result.node_count() == node_count
  claim every heights: Heights {
    result.admits(heights) == (heights.fit(old edges) and all_admit(old landmarks, heights))
  }

  for mark in landmarks {
    invariant every heights: Heights {
      if all_admit(landmarks, heights) { heights.fit(edges) == heights.fit(old edges) }
    }

    edges.retain(edge => mark.is_beaten_by(edge))
  }

  Network { landmarks, shortcuts: Graph(node_count, edges) }
}

// The same network with up to this many landmarks, which pays if many distances are wanted. The new
// ones go where the round trip to a landmark is long.
pub fn Network.with_landmarks(self, most: Size) -> Network {
  claim result.node_count() == @node_count()
  claim every heights: Heights { result.admits(heights) == @admits(heights) }

  node_count = @node_count()
  edges = @shortcuts.edges()
  var landmarks = copy @landmarks

  // Each survey adds at least one landmark.
  for _ in @landmarks.size..most {
    // The new landmarks change no distance.
    invariant every heights: Heights {
      if heights.fit(edges) {
        all_admit(landmarks, heights) == all_admit(@landmarks, heights)
      }
    }

    if landmarks.size >= most { break }
    var nodes = List<Size>.filled_by(node_count, node => node)
    nodes.sort_by_int(node => -round_trip(landmarks, node))
    count = min(landmarks.size, most - landmarks.size)
    new = List<Size>.filled_by(count, at => nodes[(2 * at + 1) * node_count / (4 * count)])
    landmarks = survey(node_count, edges, landmarks, new)
  }

  Network(node_count, edges, landmarks)
}

// The position of the landmark with the shortest round trip to this node.
pub fn nearest_to(landmarks: [Landmark], node: Size) -> Size {
  claim result < landmarks.size

  landmarks.find_min_by(mark => mark.inward[node] + mark.outward[node])
    else panic("a network has a landmark")
}

fn round_trip(landmarks: [Landmark], node: Size) -> Int {
  var least = far
  for mark in landmarks { least = min(least, mark.inward[node] + mark.outward[node]) }
  least
}

pub fn Network.distances_from(self, source: Size) -> List<Length> {
  require source < @node_count()
  claim result.size == @node_count() and result[source] == 0 and @admits(heights_of(result))
  claim every heights: Heights {
    if @admits(heights) { heights.are_below(source, result) }
  }

  baseline = detours(@node_count(), @landmarks, source, is_inward: false)
  prove every node in 0..baseline.size { baseline[node] < far } by {
    prove baseline[node] <= @landmarks[0].detour(source, node, false)
  }

  proof detours_fit(self, source, baseline)
  distances = @shortcuts.distances_below(source, baseline)
  prove every heights: Heights {
    if @admits(heights) { heights.are_below(source, distances) }
  } by {
    detours_are_paths(@landmarks, source, false, baseline, heights)
    prove heights.are_within(source, baseline)
  }

  prove every mark in @landmarks { mark.admits(heights_of(distances)) } by {
    prove mark.heights(true).are_below(source, distances)
    prove every node in 0..distances.size { distances[node] <= mark.detour(source, node, false) }
  }

  distances
}

// The way by this landmark from one node to another, or back.
pub spec fn Landmark.detour(self, node: Int, other: Int, is_inward: Bool) -> Int {
  (from, to) = if is_inward { (other, node) } else { (node, other) }
  heights_of(@inward).at(from) + heights_of(@outward).at(to)
}

spec fn are_detours(
  distances: [Length],
  landmarks: [Landmark],
  node: Int,
  is_inward: Bool,
) -> Bool {
  every other, distance in distances {
    distance <= far
      and (every mark in landmarks { distance <= mark.detour(node, other, is_inward) })
      and (distance == far
        or any mark in landmarks { distance == mark.detour(node, other, is_inward) })
  }
}

proof fn detours_are_paths(
  landmarks: [Landmark],
  node: Size,
  is_inward: Bool,
  distances: [Length],
  heights: Heights,
) {
  require are_detours(distances, landmarks, node, is_inward), node < distances.size
  require all_span(landmarks, distances.size), all_admit(landmarks, heights)
  claim heights.flipped(is_inward).are_within(node, distances)
}

proof fn detours_fit(network: Network, source: Size, distances: [Length]) {
  require are_detours(distances, network.landmarks, source, false),
    distances.size == network.node_count()
  claim network.shortcuts.admits(heights_of(distances))

  prove every mark in network.landmarks { network.shortcuts.admits(mark.heights(false)) }
}

// The distances from a node, or to it, by way of the landmarks.
fn detours(node_count: Size, landmarks: [Landmark], node: Size, is_inward: Bool) -> List<Length> {
  claim result.size == node_count and are_detours(result, landmarks, node, is_inward)

  var distances = List<Length>.filled(node_count, far)
  for mark in landmarks {
    if is_inward {
      lower_to(edit distances, mark.outward[node], mark.inward)
    } else {
      lower_to(edit distances, mark.inward[node], mark.outward)
    }
  }

  distances
}

simd fn lower_to(edit distances: [Length], start: Length, onward: [Length]) {
  require onward.size == distances.size
  claim every node, rest in onward { distances[node] == min((old distances)[node], start + rest) }

  for node, rest in onward { distances[node] = min(distances[node], start + rest) }
}
