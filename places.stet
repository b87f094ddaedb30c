// Works out place numbers from the sizes of a ranking's groups.

import ./order { Order }

// The mean of consecutive whole numbers is a whole or a half, so one decimal holds it exactly.
pub type Fractional = Decimal(1)

// A place in each numbering style. The examples are for four items, with the middle two tied.
pub data Place {
  competition: Size,       // 1, 2, 2, 4: one more than the number of items ahead.
  dense: Size,             // 1, 2, 2, 3: one more than the number of groups ahead.
  fractional: Fractional,  // 1, 2.5, 2.5, 4: the mean of the positions that the group covers.
}

// Brings `places` up to date with `order`, where the first `unchanged` groups are as they were.
//
// It counts up from the bottom, so that Order's claims alone show that each position fits. A user's
// own `claim never panics` can't be proved if that depends on what this function's callers know.
pub fn renumber<T: Key + Copy + Owned>(edit places: List<Place>, order: Order<T>, unchanged: Int) {
  require 0 <= unchanged <= places.size, unchanged <= order.groups.size

  // This is a condition on the claim because the function is `pub`. As a `proved require`, every
  // user's release would have to prove it again, with all that it relies on.
  spec starts_right = every at in 0..unchanged { is_place_of((old places)[at], order.groups, at) }

  claim if starts_right { are_places_of(places, order.groups) }

  groups = order.groups

  // The loop writes from the end, so the list needs its full size first. It overwrites every zero.
  places.truncate(groups.size)
  places.grow_to(groups.size, Place { competition: 0, dense: 0, fractional: 0 })

  var first: Size = order.positions.size + 1
  for at in reverse unchanged..groups.size {
    invariant first == items_in(groups[..at]) + 1
    invariant every done in at..groups.size { is_place_of(places[done], groups, done) }

    size = groups[at].size
    first -= size
    places[at] = Place { competition: first, dense: at + 1, fractional: mean_position(first, size) }
  }
}

// The mean of `size` consecutive positions. A Fractional's units are tenths.
fn mean_position(first: Size, size: Size) -> Fractional {
  Fractional.units(10 * first + 5 * (size - 1))
}

pub spec fn items_in<T: Exact>(groups: [List<T>]) -> Int { groups.sum(items => items.size) }

// Whether a place is what you'd get by counting from the top to the group at this position. A
// Fractional's units are tenths.
pub spec fn is_place_of<T: Exact>(place: Place, groups: [List<T>], at: Int) -> Bool {
  if not 0 <= at < groups.size { return false }
  first = items_in(groups[..at]) + 1
  last = items_in(groups[..at]) + groups[at].size
  place.competition == first
    and place.dense == at + 1
    and 2 * place.fractional.units == 10 * (first + last)
}

pub spec fn are_places_of<T: Exact>(places: [Place], groups: [List<T>]) -> Bool {
  places.size == groups.size and every at, place in places { is_place_of(place, groups, at) }
}
