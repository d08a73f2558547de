// What the claims mean by the distances in a directed graph.
//
// Give each node a height. The heights *fit* an edge if it doesn't climb more than its length. The
// distances from a node are the greatest heights that fit every edge, with that node at 0. So two
// graphs have the same distances if the same heights fit them, and no claim has to speak of paths.

pub type Length = Int where 0 <= it

pub data Edge { from: u32, to: u32, length: Length }

pub spec data Heights { levels: List<Int> }

pub spec fn Heights.at(self, node: Int) -> Int { @levels.get(node) else 0 }

// What fits a graph upside down fits it with every edge turned around.
pub spec fn Heights.flipped(self, is_flipped: Bool) -> Heights {
  claim every node: Int {
    result.at(node) == if is_flipped { -@at(node) } else { @at(node) }
  }

  Heights { levels: @levels.map(level => if is_flipped { -level } else { level }) }
}

pub spec fn Heights.fit(self, edges: [Edge]) -> Bool {
  every edge in edges { @at(edge.to) <= @at(edge.from) + edge.length }
}

pub spec fn are_among(edges: [Edge], node_count: Int) -> Bool {
  every edge in edges { edge.from < node_count and edge.to < node_count }
}

// Nothing is further than this from a source, even if it can't be reached. It leaves room to add a
// length.
pub const far = 1 << 62

// No node is further above the source than its distance.
pub spec fn Heights.are_below(self, source: Int, distances: [Length]) -> Bool {
  every node in 0..distances.size { @at(node) - @at(source) <= distances[node] }
}

// The same, but a distance of `far` may stand for any that's more.
pub spec fn Heights.are_within(self, source: Int, distances: [Length]) -> Bool {
  every node in 0..distances.size { min(@at(node) - @at(source), far) <= distances[node] }
}

pub spec fn heights_of(distances: [Length]) -> Heights { Heights { levels: distances } }
