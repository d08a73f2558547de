// Why `Problem(…)` refuses a problem, and the words for each reason.

import ./items { Pair, Side, max_amount }

pub type InvalidProblem =
  | missing_attribute(side: Side, item: Size, attribute: Size)
  | penalty_too_large(side: Side, item: Size)
  | costs_too_large
  | no_such_pair(Pair)
  | uneven_row(table: Size, row: Size)
  | outside_table(table: Size, side: Side, item: Size)
  | no_such_quoted_pair(Pair)
  | quoted_twice(Pair)
  | no_such_pinned_pair(Pair)
  | pins_share_item(first: Pair, second: Pair)
  | pin_ruled_out(Pair)

InvalidProblem is Shown {
  fn text(self) -> Text {
    match self {
      :missing_attribute(side, item, attribute) => "{side} item {item} has no attribute {attribute}"
      :penalty_too_large(side, item) => "the penalty of {side} item {item} is beyond ±{max_amount}"
      :costs_too_large =>
        "these weights, attributes, entries and quotes could give a cost beyond ±{max_amount}"
      :no_such_pair(pair) => "the forbidden pair ({pair.left}, {pair.right}) names a missing item"
      :uneven_row(table, row) => "rows 0 and {row} of table {table} differ in length"
      :outside_table(table, :left, item) => "left item {item} picks no row of table {table}"
      :outside_table(table, :right, item) => "right item {item} picks no column of table {table}"
      :no_such_quoted_pair(pair) => "the quote for ({pair.left}, {pair.right}) names a missing item"
      :quoted_twice(pair) => "the pair ({pair.left}, {pair.right}) is quoted twice"
      :no_such_pinned_pair(pin) => "the pin ({pin.left}, {pin.right}) names a missing item"
      :pins_share_item(first, second) =>
        "the pins ({first.left}, {first.right}) and ({second.left}, {second.right}) share an item"
      :pin_ruled_out(pin) => "the pin ({pin.left}, {pin.right}) is a pair that isn't allowed"
    }
  }
}
