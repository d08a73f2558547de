// Chooses landmarks for the graph of swaps, so that few edges beat them.
//
// A scout suggests which pairs to survey along. It isn't proved, so only the pairs are taken from
// it, and never a length.

import parallel
import random
import ../model/heights { Edge, Heights }
import ../model/items { Pair }
import ../model/lane { Lane }
import ../model/swaps { Swaps }
import ./network { Landmark, all_admit, all_span, survey }
import ./scout { Scout, Suggestion }

// Each survey may double the landmarks, and each landmark adds a little to every question's time.
const most_surveys = 5

// One item in this many is scanned to see whether another survey is worth it.
const sample_ratio = 8

// The surveys take 150 to 300 bytes for each landmark and right item. The 1 KB that an item may
// take covers two landmarks, and its pairs with this many left items cover each of the others.
const lefts_per_landmark = 64

// This many pairs are drawn to see what share of them beat the landmarks.
const drawn_pair_count = 1024

// The landmarks' distances may be too high, but each is that of some path.
pub spec fn are_landmarks_of(swaps: Swaps, landmarks: [Landmark]) -> Bool {
  all_span(landmarks, swaps.node_count()) and every heights: Heights {
    if swaps.admits(heights) { all_admit(landmarks, heights) }
  }
}

pub fn choose_landmarks<N: Lane>(swaps: Swaps) -> List<Landmark> {
  claim result.size > 0 and are_landmarks_of(swaps, result)

  scout = Scout<N>.new(swaps)
  var pending = copy scout.lefts()
  var landmarks = survey_along(swaps, first_edges(scout, swaps), [], spread_among(pending, 1))

  // The edges of the pairs that were last suggested for each left item.
  var suggested = List.filled(swaps.left_count(), List<Edge>())
  for _ in 1..most_surveys {
    invariant landmarks.size > 0
      and are_landmarks_of(swaps, landmarks)
      and every edges in suggested { are_edges_of(swaps, edges) }

    // Items that have more shortcuts than a list holds are given landmarks nearer to them, for as
    // long as that seems worth it and there's room.
    room = 2 + swaps.left_count() / lefts_per_landmark - landmarks.size
    if room <= 0 { break }
    prices = scout.raised_prices(landmarks)
    sampled = parallel.filled_by(pending.size / sample_ratio, at => {
      scout.suggest(swaps, pending[at * sample_ratio], landmarks, prices).is_crowded
    })

    if are_few(swaps, sample_ratio * sampled.count(is_crowded => is_crowded)) { break }
    suggestions = parallel.map(pending, left => scout.suggest(swaps, left, landmarks, prices))
    pending = renew_edges(edit suggested, swaps, pending, suggestions)
    new = spread_among(pending, min(landmarks.size, room))
    landmarks = survey_along(swaps, suggested.flatten(), landmarks, new)
  }

  landmarks
}

// The edges that the first survey goes along.
fn first_edges<N: Lane>(scout: Scout<N>, swaps: Swaps) -> List<Edge> {
  claim are_edges_of(swaps, result)

  var groups = parallel.map(scout.lefts(), left => swaps.edges_of(scout.nearby_pairs(left)))
  groups.push(swaps.leftover_edges())
  groups.push(swaps.edges_of(scout.pairs_with_leftovers(swaps, :left)))
  groups.push(swaps.edges_of(scout.pairs_with_leftovers(swaps, :right)))
  groups.flatten()
}

// Gives each of these left items the edges of its suggestion, and returns those that are crowded.
// It takes the suggestions, so that their memory is free for the next survey.
fn renew_edges(
  edit suggested: List<List<Edge>>,
  swaps: Swaps,
  lefts: [Size],
  take suggestions: List<Suggestion>,
) -> List<Size> {
  proved require every edges in suggested { are_edges_of(swaps, edges) }
  claim every edges in suggested { are_edges_of(swaps, edges) }

  renewed = parallel.map(suggestions, suggestion => swaps.edges_of(suggestion.pairs))
  var crowded = List<Size>()
  for at, left in lefts {
    suggested[left] = renewed[at]
    if suggestions[at].is_crowded { crowded.push(left) }
  }

  crowded
}

fn are_few(swaps: Swaps, left_count: Int) -> Bool { left_count * 16 <= swaps.left_count() }

// Estimates whether at most one pair in this many has an edge that beats every landmark. Even steps
// through the lists could fall in with a pattern in them, so the pairs are drawn, from a fixed
// seed.
pub fn has_few_shortcuts(swaps: Swaps, landmarks: [Landmark], pairs_per_edge: Size) -> Bool {
  (lefts, rights) = (swaps.left_count(), swaps.right_count())
  if lefts * rights <= drawn_pair_count { return true }

  var rng = random.new(0)
  drawn = List.filled_by(drawn_pair_count, _ => {
    Pair { left: rng.below(lefts), right: rng.below(rights) }
  })

  found = swaps.edges_of(drawn).count(edge => landmarks.all(mark => mark.is_beaten_by(edge)))
  found * pairs_per_edge <= drawn_pair_count
}

spec fn are_edges_of(swaps: Swaps, edges: [Edge]) -> Bool {
  every heights: Heights {
    if swaps.admits(heights) { heights.fit(edges) }
  }
}

// Makes landmarks of these left items' nodes. The first survey makes one of the leftovers' too.
fn survey_along(
  swaps: Swaps,
  take edges: List<Edge>,
  known: [Landmark],
  lefts: [Size],
) -> List<Landmark> {
  proved require are_edges_of(swaps, edges), are_landmarks_of(swaps, known)
  claim result.size > 0 and are_landmarks_of(swaps, result)

  add_edges_around(edit edges, swaps, lefts)
  var nodes = lefts.map(left => swaps.nodes[left])
  if known.is_empty() { nodes.insert(0, swaps.leftovers_node()) }
  survey(swaps.node_count(), edges, known, nodes)
}

// Without every edge into or out of a landmark, a node that's on nobody's shortlist would seem far
// from it.
fn add_edges_around(edit edges: List<Edge>, swaps: Swaps, lefts: [Size]) {
  claim if are_edges_of(swaps, old edges) { are_edges_of(swaps, edges) }

  spokes = parallel.filled_by(2 * lefts.size, at => {
    left = lefts[at / 2]
    swaps.edges_of(
      if at % 2 == 0 {
        List.filled_by(swaps.right_count(), right => Pair { left, right })
      } else {
        List.filled_by(swaps.left_count(), other => Pair { left: other, right: swaps.nodes[left] })
      }
    )
  })

  edges.extend(spokes.flatten())
}

// Up to this many of the items, evenly spread.
fn spread_among(items: [Size], most: Size) -> List<Size> {
  count = min(most, items.size)
  List.filled_by(count, at => items[(2 * at + 1) * items.size / (2 * count)])
}
