// Runs each kind of call on a ranking of a million items, checks the answers and prints the times.
import ranking { Fractional, Place, Ranking }
import ./checks { WrongAnswer, verify }
import ./constant_time

const size = 1_000_000
const rounds = 20

fn timed<E>(label: Str, work: fn() fails E) fails E {
  start = Clock.monotonic()
  work()
  Console.print("{label}: {Clock.monotonic() - start}")
}

fn verify_total(items: Ranking<Int>) {
  var total: Fractional = 0.0
  for item in 0..size {
    place = items.place(item) else fail WrongAnswer { about: "a missing item" }
    total += place.fractional
  }

  verify(total == Fractional.units(10 * size * (size + 1) / 2), "the total of fractional places")
}

// Ranks the numbers below `size` in order, in ties of `width`.
fn exercise(width: Int) {
  Console.print("{size} items in groups of {width}")
  var items = Ranking<Int>.new()
  timed("  add them all at the end", () => {
    for item in 0..size {
      items.insert(item, if item % width == 0 { :last } else { :tied_with(item - 1) })
    }
  })

  timed("  look them all up", () => verify_total(items))
  timed("  save and restore", () => {
    restored = Ranking<Int>.from_lists(items.to_lists())
    verify(restored.groups() == items.groups(), "the restored groups")
  })

  timed("  take all but the last", () => {
    top = items.top(size - 1)
    verify(top.inside.size == (size - 1) / width, "the groups inside")
    verify((top.straddling is not none) == (width > 1), "the straddling group")
  })

  timed("  make {5 * rounds} changes at the top", () => {
    for item in 1..=rounds {
      items.move(item, :first)
      items.tie(item, 0)
      items.break_tie(item, :ahead)
      items.remove(item)
      items.insert(item, :first)
    }
  })

  verify(items.place(rounds) == Place { competition: 1, dense: 1, fractional: 1.0 }, "first place")
  verify_total(items)
}

fn main() {
  // This goes first, since slow appends would take very long to reach a million items.
  constant_time.compare_short_with_long()
  for width in [1, 4, size] { exercise(width) }
}
