// A judge ranks the cakes at a fair, where the best three go through to the final.
import ranking { Ranking }

const finalists = 3

fn print_table(cakes: Ranking<Text>) {
  Console.print("cake     competition  dense  fractional")
  for group in cakes.groups() {
    competition = "{group.place.competition}".pad_start(11)
    dense = "{group.place.dense}".pad_start(5)
    fractional = group.place.fractional.text().pad_start(10)
    for cake in group.items {
      Console.print("{cake.pad_end(7)}  {competition}  {dense}  {fractional}")
    }
  }
}

fn print_finalists(cakes: Ranking<Text>) {
  top = cakes.top(finalists)
  Console.print("In the final: {top.inside.flat_map(group => group.items).join(", ")}")
  if top.straddling is some(tie) {
    Console.print("Tied for {top.places_left.with_noun("place", "places")}: {tie.items.join(", ")}")
  }
}

fn main() {
  var cakes = Ranking<Text>.new()
  cakes.insert("Lemon", :first)
  cakes.insert("Carrot", :last)
  cakes.insert("Ginger", :tied_with("Carrot"))
  cakes.insert("Plum", :before("Carrot"))
  cakes.insert("Walnut", :last)
  print_table(cakes)
  print_finalists(cakes)

  // Plain lists are all that has to be kept from one tasting to the next.
  saved = cakes.to_lists()
  cakes = Ranking<Text>.from_lists(saved)

  Console.print("\nAfter a second tasting, Ginger beats Carrot, and Plum is as good as Lemon.")
  cakes.break_tie("Ginger", :ahead)
  cakes.tie("Plum", "Lemon")
  print_table(cakes)
  print_finalists(cakes)
}
