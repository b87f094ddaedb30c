// Combines a million places in several shapes, checks the answers and prints the times.
import random
import ranking { Fractional, Ranking }
import ranking/voting { Ballot, LeftOut, Method, combine }
import ./checks { WrongAnswer, report_time, verify }

// Each shape takes about a second at most. Going through every ballot for every item would take
// minutes where the ballots name different items.
const time_limit = 30s

// Each ballot shuffles `size` numbered items, and the next ballot's numbers are `shift` higher.
// The weights add up to the limit.
fn make_ballots(count: Int, size: Int, shift: Int) -> List<Ballot<Text>> {
  var rng = random.new(1)
  List.filled_by(count, at => {
    var items = List.filled_by(size, index => "item {at * shift + index}")
    rng.shuffle(edit items)
    ranking = Ranking<Text>.from_lists(items.map(item => [item]))
    Ballot { ranking, weight: 1_000_000_000 / count }
  })
}

fn exercise(count: Int, size: Int, shift: Int) {
  ballots = make_ballots(count, size, shift)
  field_size = size + (count - 1) * shift
  left_out: LeftOut = if shift == 0 { :complete } else { :last }
  for method in Method.all {
    start = Clock.monotonic()
    outcome = combine(ballots, method, left_out, chair: count - 1)
    took = Clock.monotonic() - start
    shape = "{count} ballots of {size} from a field of {field_size}"
    report_time("{shape}, {method.name}", took, time_limit)

    var tenths: i128 = 0, previous: (Fractional, Fractional) = (0, 0)
    for items in outcome.ranking.to_lists() {
      for item in items {
        figures = outcome.figures(item) else fail WrongAnswer { about: "a missing item" }
        score =
          (if method is :by_total { figures.total } else { figures.majority_place }, figures.total)
        verify(previous <= score, "the order")
        previous = score
        tenths += figures.total.units
      }
    }

    verify(outcome.ranking.size() == field_size, "the field's size")
    verify(tenths == i128(5_000_000_000) * field_size * (field_size + 1), "the sum of the totals")
  }
}

fn main() {
  exercise(10_000, 100, 0)
  exercise(10_000, 100, 100)
  exercise(10, 100_000, 0)
  exercise(10, 100_000, 100_000)
}
