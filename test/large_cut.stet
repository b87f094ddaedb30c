// Cuts a million items down to several counts, checks the answers and prints the times.
import ranking { Ranking }
import ./checks { report_time, verify }

const size = 1_000_000

// Each cut takes under a second. Removing the items one at a time from a long tie would take
// minutes.
const time_limit = 30s

// The lists are all as long as one another.
fn verify_holds(part: Ranking<Text>, lists: [List<Text>]) {
  verify(part.to_lists() == lists, "the groups")
  verify(part.size() == lists.sum(items => items.size), "the size")
  for at, items in lists {
    is_placed = items.all(item => part.place(item)?.competition == at * items.size + 1)
    verify(is_placed, "the places")
  }
}

// Ranks the items in ties of `width`.
fn exercise(width: Int, counts: [Int]) {
  lists = List.filled_by(size / width, at => List.filled_by(width, index => "item {at} {index}"))
  whole = Ranking<Text>.from_lists(lists)
  for count in counts {
    var shortlist = copy whole
    start = Clock.monotonic()
    reserves = shortlist.cut(count)
    took = Clock.monotonic() - start
    report_time("{size} items in groups of {width}, cut to {count}", took, time_limit)

    verify_holds(shortlist, lists[..count / width])
    verify_holds(reserves, lists[count / width..])
  }
}

fn main() {
  exercise(1, [0, 10, size / 2, size - 1, size])
  exercise(4, [12, size / 2])
  exercise(size / 2, [0, size / 2])
}
