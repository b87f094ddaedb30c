// Works out place numbers from the sizes of a ranking's groups.

// The mean of consecutive whole numbers is a whole or a half, so one decimal holds it exactly.
pub type Fractional = Decimal(1)

// A place in each numbering style. The examples are for four items, with the middle two tied.
pub data Place {
  competition: Size,       // 1, 2, 2, 4: one more than the number of items ahead.
  dense: Size,             // 1, 2, 2, 3: one more than the number of groups ahead.
  fractional: Fractional,  // 1, 2.5, 2.5, 4: the mean of the positions that the group covers.
}

// Brings `places` up to date with `groups`, where the first `unchanged` groups are as they were.
pub fn renumber<T>(edit places: List<Place>, groups: [List<T>], unchanged: Int) {
  require 0 <= unchanged <= places.size, unchanged <= groups.size

  // This is a condition on the claim, since a `proved require` would have to be proved again by
  // every program that imports the package.
  spec starts_right = every at in 0..unchanged { is_place_of((old places)[at], groups, at) }

  claim if starts_right { are_places_of(places, groups) }

  places.truncate(unchanged)
  var first: Size = 1
  if unchanged > 0 {
    first = position_after(places[unchanged - 1].competition, groups[unchanged - 1].size)
  }

  for at in unchanged..groups.size {
    invariant if starts_right { first == items_in(groups[..at]) + 1 }

    size = groups[at].size
    places.push(Place { competition: first, dense: at + 1, fractional: mean_position(first, size) })
    first = position_after(first, size)
  }
}

fn position_after(first: Size, size: Size) -> Size {
  Size.of(first + size) else panic("a ranking's items fit in memory")
}

// The mean of `size` consecutive positions. A Fractional's units are tenths.
fn mean_position(first: Size, size: Size) -> Fractional {
  Fractional.units(10 * first + 5 * (size - 1))
}

pub spec fn items_in<T: Exact>(groups: [List<T>]) -> Int { groups.sum(items => items.size) }

// Whether a place is what you'd get by counting from the top to the group at this position. A
// Fractional's units are tenths.
pub spec fn is_place_of<T: Exact>(place: Place, groups: [List<T>], at: Int) -> Bool {
  if not 0 <= at < groups.size { return false }
  first = items_in(groups[..at]) + 1
  last = items_in(groups[..at]) + groups[at].size
  place.competition == first
    and place.dense == at + 1
    and 2 * place.fractional.units == 10 * (first + last)
}

pub spec fn are_places_of<T: Exact>(places: [Place], groups: [List<T>]) -> Bool {
  places.size == groups.size and every at, place in places { is_place_of(place, groups, at) }
}
