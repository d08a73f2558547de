// Chooses landmarks for the graph of swaps, so that few edges beat them.
//
// The solver's scans suggest which pairs to survey along. They aren't proved, so only the pairs are
// taken from them, and never a length. A poor suggestion makes the extra costs slow, but not wrong.

import parallel
import random
import ../model/heights { Edge, Heights }
import ../model/items { Pair, Side }
import ../model/lane { Lane }
import ../model/swaps { Swaps }
import ./costs { Costs }
import ./grid { Grid }
import ./lineup { Lineup }
import ./network { Landmark, all_admit, all_span, nearest_to, survey }
import ./prices { Prices }
import ./shortlist { Shortlist }

// The first landmarks are surveyed along about this many edges into each node.
const first_edge_count = 12

// Each survey may double the landmarks, and each landmark adds a little to every question's time.
const most_surveys = 5

// One item in this many is scanned to see whether another survey is worth it.
const sample_ratio = 8

// The surveys take 150 to 300 bytes for each landmark and right item. The 1 KB that an item may
// take covers two landmarks, and its pairs with this many left items cover each of the others.
const lefts_per_landmark = 64

// This many pairs are drawn to see what share of them beat the landmarks.
const drawn_pair_count = 1024

// The landmarks' distances may be too high, but each is that of some path.
pub spec fn are_landmarks_of(swaps: Swaps, landmarks: [Landmark]) -> Bool {
  all_span(landmarks, swaps.leftovers() + 1) and every heights: Heights {
    if swaps.admits(heights) { all_admit(landmarks, heights) }
  }
}

pub fn choose_landmarks<N: Lane>(swaps: Swaps) -> List<Landmark> {
  claim result.size > 0 and are_landmarks_of(swaps, result)

  scout = Scout<N>.new(swaps)
  var pending = copy scout.rows.items
  var landmarks = survey_along(swaps, scout.nearby_edges(swaps), [], spread_among(pending, 1))
  var shortcuts = List.filled(swaps.nodes.size, List<Edge>())
  for _ in 1..most_surveys {
    invariant landmarks.size > 0
      and are_landmarks_of(swaps, landmarks)
      and every edges in shortcuts { are_edges_of(swaps, edges) }

    // Items that have more shortcuts than a list holds are given landmarks nearer to them, for as
    // long as that seems worth it and there's room.
    room = 2 + swaps.nodes.size / lefts_per_landmark - landmarks.size
    if room <= 0 { break }
    detours = parallel.map(landmarks, mark => scout.prices_by_way_of(mark))
    sampled = parallel.filled_by(pending.size / sample_ratio, at => {
      scout.shortcuts(swaps, pending[at * sample_ratio], landmarks, detours).is_crowded
    })

    if are_few(swaps, sample_ratio * sampled.count(is_crowded => is_crowded)) { break }
    pending = scout.renew_shortcuts(edit shortcuts, swaps, pending, landmarks, detours)
    new = spread_among(pending, min(landmarks.size, room))
    landmarks = survey_along(swaps, shortcuts.flatten(), landmarks, new)
  }

  landmarks
}

fn are_few(swaps: Swaps, left_count: Int) -> Bool { left_count * 16 <= swaps.nodes.size }

// Estimates whether at most one pair in this many has an edge that beats every landmark. Even steps
// through the lists could fall in with a pattern in them, so the pairs are drawn, from a fixed
// seed.
pub fn has_few_shortcuts(swaps: Swaps, landmarks: [Landmark], pairs_per_edge: Size) -> Bool {
  (lefts, rights) = (swaps.nodes.size, swaps.leftovers())
  if lefts * rights <= drawn_pair_count { return true }

  var rng = random.new(0)
  drawn = List.filled_by(drawn_pair_count, _ => {
    Pair { left: rng.below(lefts), right: rng.below(rights) }
  })

  found = swaps.edges_of(drawn).count(edge => landmarks.all(mark => mark.is_beaten_by(edge)))
  found * pairs_per_edge <= drawn_pair_count
}

spec fn are_edges_of(swaps: Swaps, edges: [Edge]) -> Bool {
  every heights: Heights {
    if swaps.admits(heights) { heights.fit(edges) }
  }
}

// Makes landmarks of these left items' nodes. The first survey makes one of the leftovers' too.
fn survey_along(
  swaps: Swaps,
  take edges: List<Edge>,
  known: [Landmark],
  lefts: [Size],
) -> List<Landmark> {
  proved require are_edges_of(swaps, edges), are_landmarks_of(swaps, known)
  claim result.size > 0 and are_landmarks_of(swaps, result)

  add_edges_around(edit edges, swaps, lefts)
  var nodes = lefts.map(left => swaps.nodes[left])
  if known.is_empty() { nodes.insert(0, swaps.leftovers()) }
  survey(swaps.leftovers() + 1, edges, known, nodes)
}

// Without every edge into or out of a landmark, a node that's on nobody's shortlist would seem far
// from it.
fn add_edges_around(edit edges: List<Edge>, swaps: Swaps, lefts: [Size]) {
  claim if are_edges_of(swaps, old edges) { are_edges_of(swaps, edges) }

  spokes = parallel.filled_by(2 * lefts.size, at => {
    left = lefts[at / 2]
    swaps.edges_of(
      if at % 2 == 0 {
        List.filled_by(swaps.leftovers(), right => Pair { left, right })
      } else {
        List.filled_by(swaps.nodes.size, other => Pair { left: other, right: swaps.nodes[left] })
      }
    )
  })

  edges.extend(spokes.flatten())
}

// Up to this many of the items, evenly spread.
fn spread_among(items: [Size], most: Size) -> List<Size> {
  count = min(most, items.size)
  List.filled_by(count, at => items[(2 * at + 1) * items.size / (2 * count)])
}

type Scout<N: Lane> { rows: Lineup, columns: Lineup, costs: Costs<N>, prices: Prices<N> }

// It only has the items that are paired, and its rows are the left ones.
fn Scout.new(swaps: Swaps) -> Scout<N> {
  pairs = swaps.answer.pairs.filter(pair => not swaps.problem.pinned.has(pair))
  (rows, columns) = parallel.both_complete(
    () => Lineup.among(swaps.problem, :left, pairs.map(pair => pair.left)),
    () => Lineup.among(swaps.problem, :right, pairs.map(pair => pair.right)),
  )

  Scout<N>.between(swaps, rows, columns)
}

fn Scout.between(swaps: Swaps, take rows: Lineup, take columns: Lineup) -> Scout<N> {
  prices = if columns.side is :left { swaps.answer.left_prices } else { swaps.answer.right_prices }
  Scout {
    costs: :computed(Grid<N>.new(swaps.problem, rows, columns)),
    prices: Prices<N>.new(columns.items.map(item => N.from_int(prices[item]))),
    rows,
    columns,
  }
}

// The edges that the first survey goes along.
fn Scout.nearby_edges(self, swaps: Swaps) -> List<Edge> {
  claim are_edges_of(swaps, result)

  var groups = parallel.map(@rows.items, left => swaps.edges_of(@nearest_pairs(left)))
  groups.push(swaps.leftover_edges())
  groups.push(
    swaps.edges_of(@pairs_with_leftovers(swaps, :left) + @pairs_with_leftovers(swaps, :right))
  )
  groups.flatten()
}

// For each paired item on the other side, its pair with the least slack among this side's
// leftovers. Those are all at the leftovers' landmark, or no distance from it. So once a survey has
// these edges, none of a leftover's beats that landmark, however many leftovers there are.
fn Scout.pairs_with_leftovers(self, swaps: Swaps, side: Side) -> List<Pair> {
  leftovers = if side is :left { swaps.answer.left_leftovers } else { swaps.answer.right_leftovers }
  if leftovers.is_empty() { return [] }
  paired = if side is :left { @columns } else { @rows }
  scout = Scout<N>.between(swaps, paired, Lineup.among(swaps.problem, side, leftovers))
  parallel.map(paired.items, item => scout.nearest_pair(item)).filter_map(pair => pair)
}

fn Scout.nearest_pair(self, item: Size) -> Pair? {
  list =
    Shortlist<N>.scan(@costs, @rows.place_of(item), @prices, N.barred, wanted: first_edge_count)
  if list.size == 0 { return none }
  other = @columns.items[list.choose(@prices).best.column]
  if @rows.side is :left {
    Pair { left: item, right: other }
  } else {
    Pair { left: other, right: item }
  }
}

// The left item's pairs with the least slack.
fn Scout.nearest_pairs(self, left: Size) -> List<Pair> {
  list =
    Shortlist<N>.scan(@costs, @rows.place_of(left), @prices, N.barred, wanted: first_edge_count)
  List.filled_by(list.size, at => Pair {
    left,
    right: @columns.items[list.offer(at, @prices).column],
  })
}

// Each column's price plus its distance to the landmark.
fn Scout.prices_by_way_of(self, mark: Landmark) -> Prices<N> {
  Prices<N>.new(
    List.filled_by(@prices.size, at => N.from_int(@prices.at(at) + mark.inward[@columns.items[at]]))
  )
}

// Finds these left items' shortcuts again, and returns the items that are crowded.
fn Scout.renew_shortcuts(
  self,
  edit shortcuts: List<List<Edge>>,
  swaps: Swaps,
  lefts: [Size],
  landmarks: [Landmark],
  detours: [Prices<N>],
) -> List<Size> {
  proved require every edges in shortcuts { are_edges_of(swaps, edges) }
  claim every edges in shortcuts { are_edges_of(swaps, edges) }

  found = parallel.map(lefts, left => @shortcuts(swaps, left, landmarks, detours))
  renewed = parallel.map(found, some_of => swaps.edges_of(some_of.pairs))
  var crowded = List<Size>()
  for at, left in lefts {
    shortcuts[left] = renewed[at]
    if found[at].is_crowded { crowded.push(left) }
  }

  crowded
}

// A left item's pairs whose edges beat every landmark. If it's crowded, there may be more.
data Shortcuts { pairs: List<Pair>, is_crowded: Bool }

fn Scout.shortcuts(
  self,
  swaps: Swaps,
  left: Size,
  landmarks: [Landmark],
  detours: [Prices<N>],
) -> Shortcuts {
  nearest = nearest_to(landmarks, swaps.nodes[left])
  mark = landmarks[nearest]
  limit = swaps.answer.left_prices[left] + mark.outward[swaps.nodes[left]]
  list = Shortlist<N>.scan(@costs, @rows.place_of(left), detours[nearest], N.from_int(limit))
  var pairs = List<Pair>()
  for at in 0..list.size {
    offer = list.offer(at, detours[nearest])
    pair = Pair { left, right: @columns.items[offer.column] }
    edge = swaps.edge_of(pair, offer.net + detours[nearest].at(offer.column))
    if landmarks.all(other => other.is_beaten_by(edge)) { pairs.push(pair) }
  }

  Shortcuts { pairs, is_crowded: list.bound != limit }
}
