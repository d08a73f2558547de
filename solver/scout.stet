// Chooses landmarks for the graph of swaps, so that few edges beat them.
//
// The solver's scans suggest which pairs to survey along. They aren't proved, so only the pairs are
// taken from them, and never a length. A poor suggestion makes the extra costs slow, but not wrong.

import parallel
import random
import ../model/heights { Edge, Heights }
import ../model/lane { Lane }
import ../model/problem { Pair }
import ../model/swaps { Swaps }
import ./grid { Grid }
import ./lineup { Lineup }
import ./network { Landmark, all_admit, all_span, nearest_to, survey }
import ./prices { Prices }
import ./shortlist { Costs, Shortlist }

// The first landmarks are surveyed along about this many edges into each node.
const first_edge_count = 12

// Each survey may double the landmarks, and each landmark adds a little to every question's time.
const most_surveys = 5

// One item in this many is scanned to see whether another survey is worth it.
const sample_ratio = 8

// Each later survey has every edge of this many of the crowded left items that have no partner.
const leftovers_per_survey = 8

// This many pairs are drawn to see what share of them beat the landmarks.
const drawn_pair_count = 1024

// The landmarks' distances may be too high, but each is that of some path.
pub spec fn are_landmarks_of(swaps: Swaps, landmarks: [Landmark]) -> Bool {
  all_span(landmarks, swaps.leftovers() + 1) and every heights: Heights {
    if swaps.admits(heights) { all_admit(landmarks, heights) }
  }
}

pub fn choose_landmarks<N: Lane>(swaps: Swaps) -> List<Landmark> {
  claim result.size > 0 and are_landmarks_of(swaps, result)

  scout = Scout<N>.new(swaps)
  var pending = copy scout.rows.items
  var new = paired_among(swaps, pending, 1)
  var nearby = parallel.map(pending, left => swaps.edges_of(scout.nearest_pairs(left)))
  nearby.push(swaps.leftover_edges())
  var landmarks = survey_along(swaps, nearby, [], new)
  var shortcuts = List.filled(swaps.nodes.size, List<Edge>())
  for _ in 1..most_surveys {
    invariant landmarks.size > 0
      and are_landmarks_of(swaps, landmarks)
      and are_edges_of(swaps, shortcuts)

    // Items that have more shortcuts than a list holds are given landmarks nearer to them, for as
    // long as that seems worth it.
    detours = parallel.map(landmarks, mark => scout.prices_by_way_of(mark))
    sampled = parallel.filled_by(pending.size / sample_ratio, at => {
      scout.shortcuts(swaps, pending[at * sample_ratio], landmarks, detours).is_crowded
    })

    if are_few(swaps, sample_ratio * sampled.count(is_crowded => is_crowded)) { break }
    found = parallel.map(pending, left => scout.shortcuts(swaps, left, landmarks, detours))
    var crowded = List<Size>()
    for at, left in pending {
      if found[at].is_crowded { crowded.push(left) }
    }

    edges = parallel.map(found, some_of => swaps.edges_of(some_of.pairs))
    for at, left in pending { shortcuts[left] = edges[at] }

    // Leftovers share a landmark, and may all list the same few right items. Then the others would
    // seem far from it, and every leftover's edges from them would beat it.
    unpaired = crowded.filter(left => swaps.nodes[left] == swaps.leftovers())
    for left in spread_among(unpaired, leftovers_per_survey) {
      shortcuts[left] = swaps.edges_of(pairs_of_left(swaps, left))
    }

    pending = crowded
    new = paired_among(swaps, pending, landmarks.size)
    landmarks = survey_along(swaps, shortcuts, landmarks, new)
  }

  landmarks
}

fn are_few(swaps: Swaps, left_count: Int) -> Bool { left_count * 16 <= swaps.nodes.size }

// Estimates whether at most one pair in this many has an edge that beats every landmark. Even steps
// through the lists could fall in with a pattern in them, so the pairs are drawn, from a fixed
// seed.
pub fn has_few_shortcuts(swaps: Swaps, landmarks: [Landmark], pairs_per_edge: Size) -> Bool {
  (lefts, rights) = (swaps.nodes.size, swaps.leftovers())
  if lefts * rights <= drawn_pair_count { return true }

  var rng = random.new(0)
  drawn = List.filled_by(drawn_pair_count, _ => {
    Pair { left: rng.below(lefts), right: rng.below(rights) }
  })

  found = swaps.edges_of(drawn).count(edge => landmarks.all(mark => mark.is_beaten_by(edge)))
  found * pairs_per_edge <= drawn_pair_count
}

spec fn are_edges_of(swaps: Swaps, groups: [List<Edge>]) -> Bool {
  every edges in groups {
    every heights: Heights {
      if swaps.admits(heights) { heights.fit(edges) }
    }
  }
}

// Makes landmarks of these left items' nodes. The first survey makes one of the leftovers' too.
fn survey_along(
  swaps: Swaps,
  groups: [List<Edge>],
  known: [Landmark],
  lefts: [Size],
) -> List<Landmark> {
  proved require are_edges_of(swaps, groups), are_landmarks_of(swaps, known)
  claim result.size > 0 and are_landmarks_of(swaps, result)

  // Without every edge into or out of a landmark, a node that's on nobody's shortlist would seem
  // far from it.
  spokes = parallel.filled_by(2 * lefts.size, at => {
    left = lefts[at / 2]
    swaps.edges_of(
      if at % 2 == 0 {
        pairs_of_left(swaps, left)
      } else {
        List.filled_by(swaps.nodes.size, other => Pair { left: other, right: swaps.nodes[left] })
      }
    )
  })

  var nodes = lefts.map(left => swaps.nodes[left])
  if known.is_empty() { nodes.insert(0, swaps.leftovers()) }
  survey(swaps.leftovers() + 1, groups.flatten() + spokes.flatten(), known, nodes)
}

fn pairs_of_left(swaps: Swaps, left: Size) -> List<Pair> {
  List.filled_by(swaps.leftovers(), right => Pair { left, right })
}

// Up to this many of the left items that have partners, evenly spread.
fn paired_among(swaps: Swaps, lefts: [Size], most: Size) -> List<Size> {
  spread_among(lefts.filter(left => swaps.nodes[left] < swaps.leftovers()), most)
}

fn spread_among(items: [Size], most: Size) -> List<Size> {
  count = min(most, items.size)
  List.filled_by(count, at => items[(2 * at + 1) * items.size / (2 * count)])
}

// The rows are the left items.
type Scout<N: Lane> { rows: Lineup, columns: Lineup, costs: Costs<N>, prices: Prices<N> }

fn Scout.new(swaps: Swaps) -> Scout<N> {
  (rows, columns) = Lineup.both(swaps.problem, :left)
  Scout {
    costs: :computed(Grid<N>.new(swaps.problem, rows, columns)),
    prices: Prices<N>.new(columns.items.map(item => N.from_int(swaps.answer.right_prices[item]))),
    rows,
    columns,
  }
}

// The left item's pairs with the least slack.
fn Scout.nearest_pairs(self, left: Size) -> List<Pair> {
  list =
    Shortlist<N>.scan(@costs, @rows.place_of(left), @prices, N.barred, wanted: first_edge_count)
  List.filled_by(list.size, at => Pair {
    left,
    right: @columns.items[list.offer(at, @prices).column],
  })
}

// Each column's price plus its distance to the landmark.
fn Scout.prices_by_way_of(self, mark: Landmark) -> Prices<N> {
  Prices<N>.new(
    List.filled_by(@prices.size, at => N.from_int(@prices.at(at) + mark.inward[@columns.items[at]]))
  )
}

// A left item's pairs whose edges beat every landmark. If it's crowded, there may be more.
data Shortcuts { pairs: List<Pair>, is_crowded: Bool }

fn Scout.shortcuts(
  self,
  swaps: Swaps,
  left: Size,
  landmarks: [Landmark],
  detours: [Prices<N>],
) -> Shortcuts {
  nearest = nearest_to(landmarks, swaps.nodes[left])
  mark = landmarks[nearest]
  limit = swaps.answer.left_prices[left] + mark.outward[swaps.nodes[left]]
  list = Shortlist<N>.scan(@costs, @rows.place_of(left), detours[nearest], N.from_int(limit))
  var pairs = List<Pair>()
  for at in 0..list.size {
    offer = list.offer(at, detours[nearest])
    pair = Pair { left, right: @columns.items[offer.column] }
    edge = swaps.edge_of(pair, offer.net + detours[nearest].at(offer.column))
    if landmarks.all(other => other.is_beaten_by(edge)) { pairs.push(pair) }
  }

  Shortcuts { pairs, is_crowded: list.bound != limit }
}
