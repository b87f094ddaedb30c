// The notation in which tests write a ranking. "A, B=C, D" is best first, and B is tied with C.
import ./ranking { Group, Ranking }

pub fn ranking_of(layout: Str) -> Ranking<Text> {
  var ranking = Ranking<Text>.new()
  for group in layout.words() {
    names = group.trim_suffix(",").split('=').list()
    ranking.insert(names[0], :last)
    for name in names[1..] { ranking.insert(name, :tied_with(names[0])) }
  }

  ranking
}

pub fn layout_of(ranking: Ranking<Text>) -> Text { layout_of_groups(ranking.groups()) }

pub fn layout_of_groups(groups: [Group<Text>]) -> Text {
  groups.map(group => group.items.join("=")).join(", ")
}
