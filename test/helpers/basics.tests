// The sizes and the small parts that tests build their problems from.

import ../../model/formulas { Term }
import ../../model/items { Item, Pair }
import ../../model/quotes { Quote }

// Lengths for a list. An exhaustive search can only manage a few.
pub type Few = Int where 0 <= it <= 5
pub type Dozens = Int where 0 <= it <= 40
pub type Hundreds = Int where 0 <= it <= 300

pub const by_distance = Term { measure: :distance, left: 0, right: 0 }

pub fn pair(left: Size, right: Size) -> Pair { Pair { left, right } }

pub fn quote(left: Size, right: Size, amount: Int) -> Quote {
  Quote { pair: pair(left, right), amount }
}

// Items whose one attribute is a place, either along a line or in a table.
pub fn points(places: [Int], penalty: Int) -> List<Item> {
  places.map(place => Item { attributes: [place], penalty })
}
