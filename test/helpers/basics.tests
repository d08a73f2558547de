// The sizes and the small parts that tests build their problems from.

import ../../model/formulas { Term }
import ../../model/items { Item, Pair }
import ../../model/problem { Problem }
import ../../model/quotes { Quote }
import ../../model/tables { Table }

// Lengths for a list. An exhaustive search can only manage a few.
pub type Few = Int where 0 <= it <= 5
pub type Dozens = Int where 0 <= it <= 40
pub type Hundreds = Int where 0 <= it <= 300

pub const by_distance = Term { measure: :distance, left: 0, right: 0 }

pub fn pair(left: Size, right: Size) -> Pair { Pair { left, right } }

pub fn quote(left: Size, right: Size, amount: Int) -> Quote {
  Quote { pair: pair(left, right), amount }
}

// Items whose one attribute is a place, either along a line or in a table.
pub fn points(places: [Int], penalty: Int) -> List<Item> {
  places.map(place => Item { attributes: [place], penalty })
}

// The same problem with the parts that are given here. It keeps all of the others.
pub fn rebuilt(
  problem: Problem,
  take left: List<Item>? = none,
  take right: List<Item>? = none,
  take forbidden: List<Pair>? = none,
  take tables: List<Table>? = none,
  take quotes: List<Quote>? = none,
  quoted_only: Bool? = none,
  take pinned: List<Pair>? = none,
) -> Problem {
  Problem(
    left else problem.left,
    right else problem.right,
    problem.terms,
    problem.requirements,
    forbidden else problem.forbidden.keys(),
    tables else problem.tables,
    quotes else problem.quotes.value,
    quoted_only else problem.quoted_only,
    pinned else problem.pinned.keys(),
  )
}
