// The Menu screen: the dishes, their limits, and the stall's capacity.
import extra/term_ui as ui
import ./app { App, DishForm }
import ./book { Dish }
import ./history
import ./widgets { alarm, bind, dish_table, muted, number_cell, strong }

const columns = [
  ui.TableColumn { title: "Dish" },
  ui.TableColumn { title: "Cost", width: :fixed(8), align: :right },
  ui.TableColumn { title: "Price", width: :fixed(8), align: :right },
  ui.TableColumn { title: "Batch", width: :fixed(8), align: :right },
  ui.TableColumn { title: "Limit", width: :fixed(6), align: :right },
  ui.TableColumn { title: "Sold out", width: :fixed(9), align: :right },
]

pub const help = [
  "↑↓ dish  n new dish  Enter change it  Del remove it",
  "l limit its chance of selling out  c capacity  u undo",
]

pub fn show(edit app: App) {
  ui.label(
    "The stall can prepare {app.book.capacity.with_noun("portion", "portions")} a day.",
    strong,
  )
  ui.label("")
  bind(edit app, :char('n'), :add_dish)
  if app.book.dishes.is_empty() {
    ui.text("There are no dishes yet. Press n to add one.")
    ui.spacer()
  } else {
    dish_table(edit app, columns, :fill, cell)
    bind(edit app, :enter, :edit_dish)
    bind(edit app, :delete, :remove_dish)
    bind(edit app, :char('l'), :edit_limit)
  }

  bind(edit app, :char('c'), :edit_capacity)
}

fn cell(app: App, row: Size, column: Size) {
  dish = app.book.dishes[row]
  recipe = dish.recipe
  match column {
    0 => ui.label(recipe.name)
    1 => number_cell(recipe.cost.text())
    2 => number_cell(recipe.price.text())
    3 => number_cell("{recipe.batch}")
    4 => number_cell(limit_text(dish))
    else => number_cell(sellouts_text(app, dish))
  }
}

fn limit_text(dish: Dish) -> Text { dish.limit.map(limit => "{limit}%") else "none" }

fn sellouts_text(app: App, dish: Dish) -> Text {
  days = history.days_on_sale(app.book.value, dish, app.today)
  if days.is_empty() { return "-" }
  "{days.count(day => day.observation.is_sold_out)} of {days.size}"
}

pub fn show_dialog(edit app: App) {
  title = match app.dialog else return {
    :dish(form) => if form.index is none { "New dish" } else { "Change the dish" }
    :capacity(_) => "The stall's capacity"
    :limit(_) => "Limit the chance of selling out"
    :removal => "Remove the dish?"
  }

  ui.dialog(title, title, width: :fixed(62), () => {
    var is_confirmed = false
    if edit app.dialog is some(dialog) {
      is_confirmed = match edit dialog {
        :dish(form) => dish_fields(edit form)
        :capacity(text) => capacity_field(edit text)
        :limit(text) => limit_field(app.book.dishes[app.row], edit text)
        :removal => removal_question(app.book.dishes[app.row].recipe.name)
      }
    }

    ui.text(app.warning, alarm)
    if is_confirmed { app.act(:confirm) }
    bind(edit app, :escape, :cancel, "cancel")
    ui.key_help()
  })
}

// Enter goes on to the next field, and returns true in the last.
fn dish_fields(edit form: DishForm) -> Bool {
  if field("Name", edit form.name) { ui.focus("Cost of a portion") }
  if field("Cost of a portion", edit form.cost) { ui.focus("Price of a portion") }
  if field("Price of a portion", edit form.price) { ui.focus("Portions in a batch") }
  field("Portions in a batch", edit form.batch)
}

fn capacity_field(edit text: Text) -> Bool {
  ui.text("How many portions can you prepare in a day, over all dishes?")
  field("Portions", edit text)
}

fn limit_field(dish: Dish, edit text: Text) -> Bool {
  ui.text("The limit for {dish.recipe.name} is now: {limit_text(dish)}")
  ui.text("Type a percent from 1 to 99, or leave it blank for none.")
  field("Percent", edit text)
}

fn removal_question(name: Str) -> Bool {
  ui.text("{name} and all of its history will be removed.")
  ui.is_pressed(:char('y'), help: "remove")
}

// Returns true at Enter.
fn field(title: Str, edit text: Text) -> Bool {
  var is_entered = false
  ui.row(() => {
    ui.label(title, if ui.has_focus(title) { strong } else { muted }, width: :fixed(21))
    is_entered = ui.text_input(title, edit text)
  })

  is_entered
}
