// Tells her what saving a list did to that day's Prepared.
import ./book { Book }
import ./prep_list { PrepList }

// Any more would crowd the plan off the screen.
const max_named_dishes = 3

// The books are from just before and just after the list was filled in.
pub fn report(list: PrepList, before: Book, after: Book) -> Text {
  var kept = List<Text>(), replaced = List<Text>()
  for at, portions in list.portions() {
    name = before.dishes[at].recipe.name
    earlier = before.dishes[at].entries.get(list.date) else continue
    prepared = after.dishes[at].entries[list.date].prepared
    if prepared != portions { kept.push(name) }
    if prepared != earlier.prepared {
      sellout = if earlier.is_sold_out() { " (sold out)" } else { "" }
      replaced.push("{earlier.prepared}{sellout} for {name}")
    }
  }

  var text = "Prepared was filled in"
  if not kept.is_empty() {
    text.add(", except for {first_few(kept)}, which sold more than the list has")
  }

  text.add(".")
  if not replaced.is_empty() {
    text.add(" It replaced {first_few(replaced)}. Press u to undo.")
  }

  text
}

fn first_few(dishes: [Text]) -> Text {
  named = dishes.first_items(max_named_dishes).join(", ")
  others = dishes.size - max_named_dishes
  if others > 0 { "{named} and {others} more" } else { named }
}
