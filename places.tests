import ./order { Slot }

fn order_of(groups: [List<Int>]) -> Order<Int> {
  var result = Order<Int>.new()
  for at, items in groups {
    for index, item in items { result.put(item, Slot { at, is_tie: index > 0 }) }
  }

  result
}

fn numbered(groups: [List<Int>]) -> List<Place> {
  var places = List<Place>()
  renumber(edit places, order_of(groups), 0)
  places
}

test "each style numbers a tie in its own way" {
  places = numbered([[1], [2, 3], [4], [5, 6, 7]])
  expect places.map(place => place.competition) == [1, 2, 4, 5]
  expect places.map(place => place.dense) == [1, 2, 3, 4]
  expect places.map(place => place.fractional) == [1.0, 2.5, 4.0, 6.0]
}

test "renumbering only the groups that changed gives the same places as starting over" {
  var places = numbered([[1], [2, 3], [4], [5]])
  groups: List<List<Int>> = [[1], [2, 3], [4, 5]]
  renumber(edit places, order_of(groups), each(0..=2))
  expect places == numbered(groups)
}

expect numbered([]).is_empty()
