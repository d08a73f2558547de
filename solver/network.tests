type Node = u32 where it < 8

const node_count = 8

// A ring of long edges comes first, so that every node can reach every other.
fn edges_of(drawn: [(Node, Node, u8)]) -> List<Edge> {
  ring = List.filled_by(node_count, at => {
    Edge { from: u32(at), to: u32((at + 1) % node_count), length: 100 }
  })

  ring + drawn.map(((from, to, length)) => Edge { from, to, length: length % 20 })
}

fn expect_plain_distances(network: Network, edges: [Edge]) {
  for source in 0..node_count {
    var distances = List.filled(node_count, 1_000_000)
    distances[source] = 0
    for _ in 0..node_count {
      for edge in edges {
        distances[edge.to] = min(distances[edge.to], distances[edge.from] + edge.length)
      }
    }

    expect network.distances_from(source) == distances
  }
}

test "distances are exact from any landmarks" (
  first: List<(Node, Node, u8)>,
  later: List<(Node, Node, u8)>,
  marks: (Node, Node),
) {
  known = survey(node_count, edges_of(first), [], [Int(marks.0)])
  network = Network(node_count, edges_of(first), known)
  expect_plain_distances(network, edges_of(first))
  expect_plain_distances(network.with_landmarks(3), edges_of(first))

  edges = copy edges_of(first + later)[node_count..]
  landmarks = survey(node_count, edges, known, [Int(marks.1)])
  through_first = List.filled_by(node_count * node_count, at => {
    (from, to) = (at / node_count, at % node_count)
    Edge { from: u32(from), to: u32(to), length: known[0].inward[from] + known[0].outward[to] }
  })

  expect_plain_distances(Network(node_count, edges, landmarks), edges + through_first)
}

test "a survey follows a long path that beats the known landmarks at every step" {
  var spokes = List<Edge>(), path = List<Edge>()
  for node in 1..u32(30) {
    spokes.push(Edge { from: 0, to: node, length: 100 * Int(node) })
    spokes.push(Edge { from: node, to: 0, length: 0 })
    path.push(Edge { from: node - 1, to: node, length: 1 })
  }

  [landmark] = survey(30, path, survey(30, spokes, [], [0]), []) else panic("one is known")
  expect landmark.outward == List.filled_by(30, node => node)
}
