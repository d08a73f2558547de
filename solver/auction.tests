// A poor bid would only slow the solver down, so no test of its answers would notice one.
test "a bid finds the best lot and the second best" (seed: u8, count: u16) {
  size = Int(count) % 700
  savings = List.filled_by(size, at => (at * 7919 + Int(seed) * 31) % 1009)
  shares = List.filled_by(size, at => at * Int(seed) % 1201)
  kept = (List.filled_by(size, at => savings[at] - shares[at]) + [0, 0]).sorted().reversed()
  choice = choose<Int>(savings, shares)
  expect (choice is none) == (kept[0] == 0)
  if choice is some(found) {
    expect savings[found.lot] - shares[found.lot] == kept[0] and found.second == kept[1]
  }
}
