// Compares the package with a slow model that has no groups. The model gives each item a score, and
// works out every answer by counting.
import random
import ranking { CannotCut, Fractional, Group, Place, Ranking, Refusal, Side, Spot }

// With so few items, random steps often name the same one.
type Few = Int where 0 <= it < 6

const few: List<Few> = [0, 1, 2, 3, 4, 5]

type Step<Item> =
  | insert(Item, Spot<Item>)
  | move(Item, Spot<Item>)
  | tie(Item, Item)
  | break_tie(Item, Side)
  | remove(Item)

// A lower score is better. Between steps all scores are even, which leaves room between any two.
data Entry<Item> { item: Item, score: Int }

// The entries are in the order in which they got their scores.
type Model<Item: Key + Copy + Owned> { entries: List<Entry<Item>> = [] }

fn Model.score(self, item: Item) -> Int? {
  @entries.first_where(entry => entry.item == item)?.score
}

fn Model.count_ahead(self, score: Int) -> Int { @entries.count(entry => entry.score < score) }

fn Model.scores(self) -> List<Int> { Set.of(@entries.map(entry => entry.score)).keys().sorted() }

fn Model.group(self, score: Int) -> Group<Item> {
  items = @entries.filter(entry => entry.score == score).map(entry => entry.item)
  ahead = @count_ahead(score)
  var tenths = 0
  for position in ahead + 1..=ahead + items.size { tenths += 10 * position }
  expect tenths % items.size == 0
  fractional = Fractional.units(tenths / items.size)
  dense = @scores().count(other => other <= score)
  Group { items, place: Place { competition: ahead + 1, dense, fractional } }
}

fn Model.groups(self) -> List<Group<Item>> { @scores().map(score => @group(score)) }

fn Model.score_for(self, spot: Spot<Item>) -> Int? {
  match spot {
    :first => -1
    :last => 2 * @entries.size
    :before(anchor) => (try @score(anchor)) - 1
    :after(anchor) => (try @score(anchor)) + 1
    :tied_with(anchor) => @score(anchor)
  }
}

fn Model.put(edit self, item: Item, spot: Spot<Item>) -> Refusal? {
  score = @score_for(spot) else return :anchor_not_ranked
  if @score(item) == score { return none }
  @entries.retain(entry => entry.item != item)
  @entries.push(Entry { item, score })
  @space_out()
  none
}

fn Model.space_out(edit self) {
  @entries = @entries.map(entry => Entry { ..entry, score: 2 * @count_ahead(entry.score) })
}

fn Model.apply(edit self, step: Step<Item>) -> Refusal? {
  match step {
    :insert(item, _) if @score(item) is not none => :already_ranked
    :insert(item, spot) => @put(item, spot)
    :move(item, _) | :tie(item, _) | :break_tie(item, _) | :remove(item) if @score(item) is none =>
      :not_ranked
    :move(item, spot) => @put(item, spot)
    :tie(item, anchor) => @put(item, :tied_with(anchor))
    :break_tie(item, side) => @put(item, if side is :ahead { :before(item) } else { :after(item) })
    :remove(item) => {
      @entries.retain(entry => entry.item != item)
      @space_out()
      none
    }
  }
}

fn apply<Item: Key + Copy + Owned>(edit real: Ranking<Item>, step: Step<Item>) -> Refusal? {
  match step {
    :insert(item, spot) => real.insert(item, spot)
    :move(item, spot) => real.move(item, spot)
    :tie(item, anchor) => real.tie(item, anchor)
    :break_tie(item, side) => real.break_tie(item, side)
    :remove(item) => real.remove(item)
  } catch refusal {
    return refusal
  }

  none
}

// Looks up each of `items`, whether it's ranked or not.
fn expect_same<Item: Key + Copy + Owned>(real: Ranking<Item>, model: Model<Item>, items: [Item]) {
  size = model.entries.size
  groups = model.groups()
  expect real.size() == size and real.groups() == groups
  expect real.to_lists() == groups.map(group => group.items)

  var total: Fractional = 0.0
  for item in items {
    group = model.score(item).map(score => model.group(score))
    expect real.has(item) == (group is not none)
    expect real.group_of(item) == group and real.place(item) == group?.place
    if real.place(item) is some(place) { total += place.fractional }
  }

  expect total == Fractional.units(10 * size * (size + 1) / 2)

  for count in 0..=size + 1 {
    top = real.top(count)
    expect top.inside == groups.filter(group => last_position(group) <= count)
    expect top.straddling
      == groups.first_where(group => group.place.competition <= count < last_position(group))
    expect top.places_left == count - top.inside.sum(group => group.items.size)
  }
}

fn last_position<Item>(group: Group<Item>) -> Int { group.place.competition + group.items.size - 1 }

test "a ranking agrees with the model through any series of changes" (steps: List<Step<Few>>) {
  var real = Ranking<Few>.new(), model = Model<Few> {}
  for step in steps {
    expect apply(edit real, step) == model.apply(step)
    expect_same(real, model, few)
  }
}

fn every_step() -> List<Step<Few>> {
  var spots: List<Spot<Few>> = [:first, :last], steps = List<Step<Few>>()
  for anchor in 0..6 {
    spots.append([:before(anchor), :after(anchor), :tied_with(anchor)])
  }

  for item in 0..6 {
    for spot in spots { steps.append([:insert(item, spot), :move(item, spot)]) }
    for anchor in 0..6 { steps.push(:tie(item, anchor)) }
    steps.append([:break_tie(item, :ahead), :break_tie(item, :behind), :remove(item)])
  }

  steps
}

// Each bit of `ties` says whether an item is tied with the one before it.
fn pattern(size: Int, ties: Int) -> Model<Few> {
  var model = Model<Few> {}
  for item in 0..size {
    is_tied = item > 0 and ((ties >> (item - 1)) & 1) == 1
    expect model.put(item, if is_tied { :tied_with(item - 1) } else { :last }) is none
  }

  model
}

test "every change to every pattern of ties among up to five items agrees with the model" {
  size = each(0..=5)
  start = pattern(size, each(0..1 << max(size - 1, 0)))
  lists = start.groups().map(group => group.items)
  for step in every_step() {
    var real = Ranking<Few>.from_lists(lists), model = copy start
    expect apply(edit real, step) == model.apply(step)
    expect_same(real, model, few)
  }
}

fn random_step(edit rng: random.Rng, item_count: Int) -> Step<Int> {
  item = rng.below(item_count)
  anchor = rng.below(item_count)
  spots: List<Spot<Int>> = [:first, :last, :before(anchor), :after(anchor), :tied_with(anchor)]
  spot = spots[rng.below(spots.size)]
  match rng.below(5) {
    0 => :insert(item, spot)
    1 => :move(item, spot)
    2 => :tie(item, anchor)
    3 => :break_tie(item, Side.all[rng.below(2)])
    else => :remove(item)
  }
}

test "a longer ranking, with wide ties, agrees with the model" (seed: u64) {
  // The items are shuffled, so that the order within a tie isn't their sorted order. The last ten
  // start out unranked.
  var rng = random.new(seed), items = List.filled_by(50, item => Int(item))
  rng.shuffle(edit items)
  width = each(2, 13, 40)
  var real = Ranking<Int>.new(), model = Model<Int> {}
  for at, item in items[..40] {
    step: Step<Int> = :insert(item, if at % width == 0 { :last } else { :tied_with(items[at - 1]) })
    expect apply(edit real, step) is none and model.apply(step) is none
  }

  for _ in 0..30 {
    step = random_step(edit rng, items.size)
    expect apply(edit real, step) == model.apply(step)
    expect real.groups() == model.groups()
  }

  expect_same(real, model, items)
}

// The best `count` items are those with fewer than `count` ahead of them. If there are too many of
// those, the worst of them are a tie that doesn't fit.
fn Model.cut(edit self, count: Int) -> Model<Item> fails CannotCut<Item> {
  if count < 0 { fail :negative_count }
  best = @entries.filter(entry => @count_ahead(entry.score) < count)
  if best.size > count and best.map(entry => entry.score).max() is some(worst) {
    fail :splits_tie(@group(worst), count - @count_ahead(worst))
  }

  var reserves = Model { entries: @entries.filter(entry => not best.has(entry)) }
  reserves.space_out()
  @entries = best
  reserves
}

// Cuts both, and then makes the same changes to the shortlist and to the reserves.
fn expect_same_cut<Item: Key + Copy + Owned>(
  start: Model<Item>,
  count: Int,
  steps: [Step<Item>],
  items: [Item],
) {
  var real = Ranking<Item>.from_lists(start.groups().map(group => group.items)), model = copy start
  var model_reserves = model.cut(count) catch refusal {
    expect real.cut(count) fails real_refusal and real_refusal == refusal
    expect_same(real, start, items)
    return
  }

  var reserves = real.cut(count)
  expect_same(real, model, items)
  expect_same(reserves, model_reserves, items)
  for step in steps {
    expect apply(edit real, step) == model.apply(step)
    expect apply(edit reserves, step) == model_reserves.apply(step)
    expect real.groups() == model.groups() and reserves.groups() == model_reserves.groups()
  }
}

test "every cut of every pattern of ties among up to six items agrees with the model" {
  size = each(0..=6)
  start = pattern(size, each(0..1 << max(size - 1, 0)))
  for count in -1..=size + 1 { expect_same_cut(start, count, [], few) }
}

test "a longer ranking agrees with the model through a cut and later changes" (seed: u64) {
  var rng = random.new(seed), items = List.filled_by(30, item => Int(item)), start = Model<Int> {}
  rng.shuffle(edit items)
  for at, item in items[..25] {
    is_tied = at > 0 and rng.below(3) == 0
    expect start.put(item, if is_tied { :tied_with(items[at - 1]) } else { :last }) is none
  }

  steps = List.filled_by(10, _ => random_step(edit rng, items.size))
  expect_same_cut(start, rng.below(27), steps, items)
}
