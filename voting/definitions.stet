// The terms that the claims about combining are written in, which are never compiled. An Int that
// stands for a place or a total is in tenths, which are a Fractional's units.
part of voting

pub spec fn listed<T: Key + Copy + Owned>(ranking: Ranking<T>) -> [T] {
  ranking.to_lists().flat_map(group => group)
}

// The field, in the order in which it's met.
pub spec fn field_of<T: Key + Copy + Owned>(ballots: [Ballot<T>]) -> [T] {
  last = ballots.last() else return []
  earlier = field_of(ballots[..ballots.size - 1])
  earlier + listed(last.ranking).filter(item => not earlier.has(item))
}

pub spec fn weight_of<T: Key + Copy + Owned>(ballots: [Ballot<T>]) -> Int {
  ballots.sum(ballot => ballot.weight)
}

pub spec fn are_complete<T: Key + Copy + Owned>(ballots: [Ballot<T>], field: [T]) -> Bool {
  every ballot in ballots {
    every item in field { ballot.ranking.has(item) }
  }
}

// Whether this is the first ballot to lack an item, and the item is the first that it lacks.
pub spec fn is_first_gap<T: Key + Copy + Owned>(
  ballots: [Ballot<T>],
  field: [T],
  at: Int,
  item: T,
) -> Bool {
  0 <= at < ballots.size
    and are_complete(ballots[..at], field)
    and field.find_where(other => not ballots[at].ranking.has(other)) is some(index)
    and field[index] == item
}

// An item that's left out has the mean of the positions from just past the ballot to the last.
pub spec fn Ballot.gives(self, item: T, field_size: Int) -> Int {
  match @ranking.place(item) {
    some(place) => place.fractional.units
    none => 5 * ((@ranking.size() + 1) + field_size)
  }
}

pub spec fn total_of<T: Key + Copy + Owned>(ballots: [Ballot<T>], item: T) -> Int {
  total_in(ballots, item, field_of(ballots).size)
}

pub spec fn total_in<T: Key + Copy + Owned>(ballots: [Ballot<T>], item: T, field_size: Int) -> Int {
  ballots.sum(ballot => ballot.weight * ballot.gives(item, field_size))
}

// The weight of the ballots that put the item at this place or better.
pub spec fn support_in<T: Key + Copy + Owned>(
  ballots: [Ballot<T>],
  item: T,
  field_size: Int,
  place: Int,
) -> Int {
  ballots.sum(ballot => if ballot.gives(item, field_size) <= place { ballot.weight } else { 0 })
}

pub spec fn has_majority<T: Key + Copy + Owned>(ballots: [Ballot<T>], item: T, place: Int) -> Bool {
  2 * support_in(ballots, item, field_of(ballots).size, place) > weight_of(ballots)
}

pub spec fn Figures.are_of<T: Key + Copy + Owned>(self, item: T, ballots: [Ballot<T>]) -> Bool {
  @total.units == total_of(ballots, item)
    and has_majority(ballots, item, @majority_place.units)
    and not has_majority(ballots, item, @majority_place.units - 1)
}

// Whether just the field's items are ranked and have figures, and those are right.
pub spec fn Outcome.has_figures_of(self, ballots: [Ballot<T>]) -> Bool {
  every item: T {
    @ranking.has(item) == field_of(ballots).has(item) and match @figures(item) {
      some(figures) => @ranking.has(item) and figures.are_of(item, ballots)
      none => not @ranking.has(item)
    }
  }
}

pub spec fn Ballot.puts_ahead(self, item: T, other: T) -> Bool {
  @ranking.is_ahead(item, other) or (@ranking.has(item) and not @ranking.has(other))
}

pub spec fn chair_puts_ahead<T: Key + Copy + Owned>(
  ballots: [Ballot<T>],
  chair: Int?,
  item: T,
  other: T,
) -> Bool {
  chair is some(at) and ballots.get(at) is some(ballot) and ballot.puts_ahead(item, other)
}

pub spec fn Figures.beat(self, other: Figures, method: Method) -> Bool {
  if method is :by_majority and @majority_place != other.majority_place {
    @majority_place < other.majority_place
  } else {
    @total < other.total
  }
}

pub spec fn Figures.equal(self, other: Figures, method: Method) -> Bool {
  not @beat(other, method) and not other.beat(self, method)
}

// Whether the method says which of any two items is ahead, and the chair does if they're equal.
pub spec fn Outcome.is_in_order(self, ballots: [Ballot<T>], method: Method, chair: Int?) -> Bool {
  every a, mine in @figures_by_item {
    every b, theirs in @figures_by_item {
      @ranking.is_ahead(a, b)
        == if mine.equal(theirs, method) {
          chair_puts_ahead(ballots, chair, a, b)
        } else {
          mine.beat(theirs, method)
        }
    }
  }
}

// Whether the chair is said to have decided just the items that it separates from an equal one.
pub spec fn Outcome.credits_the_chair(
  self,
  ballots: [Ballot<T>],
  method: Method,
  chair: Int?,
) -> Bool {
  every a, mine in @figures_by_item {
    mine.is_decided_by_chair == any b, theirs in @figures_by_item {
      mine.equal(theirs, method)
        and (chair_puts_ahead(ballots, chair, a, b) or chair_puts_ahead(ballots, chair, b, a))
    }
  }
}
