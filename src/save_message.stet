// What she's told when she saves a list: what became of its file, and of that day's Prepared.
import ./book { Book }
import ./prep_list { PrepList }

// The most replaced figures to list. Any more would crowd the plan off the screen.
const max_named_dishes = 3

// `filled_in` is from `about_prepared`, which is known before the file is tried.
pub fn saved(file_name: Str, filled_in: Str) -> Text {
  "Saved {file_name} in the stall's folder. {filled_in}"
}

// This is a warning of its own, above what she's told about Prepared, which is filled in anyway.
pub fn not_saved(reason: Str) -> Text { "The prep list wasn't saved: {reason}" }

// The books are from just before and just after the list was filled in.
pub fn about_prepared(list: PrepList, before: Book, after: Book) -> Text {
  var kept = List<Text>(), replaced = List<Text>()
  for at, portions in list.portions() {
    name = before.dishes[at].recipe.name
    earlier = before.dishes[at].entries.get(list.date) else continue
    prepared = after.dishes[at].entries[list.date].prepared
    if prepared != portions { kept.push(name) }
    if prepared != earlier.prepared { replaced.push("{earlier.prepared} for {name}") }
  }

  var text = "Prepared was "
  if kept.size < list.items.size {
    text.add(if kept.is_empty() { "filled in" } else { "filled in, but " })
  }

  if not kept.is_empty() {
    text.add("kept for {kept.join(", ")}, whose sales were already entered")
  }

  text.add(".")
  if not replaced.is_empty() {
    text.add(" It replaced {first_few(replaced)}. Press u to undo.")
  }

  text
}

fn first_few(dishes: [Text]) -> Text {
  named = dishes.first_items(max_named_dishes).join(", ")
  others = dishes.size - max_named_dishes
  if others > 0 { "{named} and {others} more" } else { named }
}
