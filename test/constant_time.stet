// Fails if appending an item or looking one up gets slower as a ranking grows.
//
// It makes the same number of calls on many short rankings and on one long one, so the machine's
// speed doesn't matter.
import ranking { Ranking }
import ./checks { TooSlow, WrongAnswer }

const short_size = 200
const long_size = 50_000
const tries = 7

// A call that went through the whole ranking would be up to 250 times as slow on the long one. This
// leaves room for the cache misses that a long one has anyway.
const max_slowdown = 10

data Times { append: Duration, look_up: Duration }

// Ranks `long_size` items in all, in rankings of `size` and ties of `width`.
fn measure(size: Int, width: Int) -> Times {
  var times = Times { append: 0s, look_up: 0s }
  for _ in 0..long_size / size {
    var items = Ranking<Int>.new()
    start = Clock.monotonic()
    for item in 0..size {
      items.insert(item, if item % width == 0 { :last } else { :tied_with(item - 1) })
    }

    built = Clock.monotonic()
    for item in 0..size {
      is_right = items.size() == size
        and items.has(item)
        and items.place(item) is some(place)
        and place.dense == item / width + 1
      if not is_right { fail WrongAnswer { about: "item {item}" } }
    }

    times.look_up += Clock.monotonic() - built
    times.append += built - start
  }

  times
}

// Other work on the machine can only slow a try down, so the quickest is the truest.
fn quickest(size: Int, width: Int) -> Times {
  var best = measure(size, width)
  for _ in 1..tries {
    times = measure(size, width)
    best.append = min(best.append, times.append)
    best.look_up = min(best.look_up, times.look_up)
  }

  best
}

fn compare(calls: Str, short: Duration, long: Duration) {
  Console.print("{calls}: {short} on short rankings, {long} on a long one")
  if long > short * max_slowdown { fail TooSlow { about: calls, took: long } }
}

pub fn compare_short_with_long() {
  for width in [1, 4, long_size] {
    short = quickest(short_size, width)
    long = quickest(long_size, width)
    compare("appending in groups of {width}", short.append, long.append)
    compare("looking up in groups of {width}", short.look_up, long.look_up)
  }
}
