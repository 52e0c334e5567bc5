// The Days screen, where she enters what was prepared and sold.
import extra/term_ui as ui
import ./app { App }
import ./book { Dollars, Entry, Figure }
import ./recent_days
import ./typing_keys
import ./widgets { bind, caution, date_bar, table_with_details, input_cell, number_cell, strong }
import ./wording { money }

// A column that she types in is as wide as its title, and grows to show all that's in a cell.
const columns = [
  ui.TableColumn { title: "Dish" },
  ui.TableColumn { title: "Prepared ", width: :fit, align: :right },
  ui.TableColumn { title: "  Sold ", width: :fit, align: :right },
  ui.TableColumn { title: "    Cost ", width: :fit, align: :right },
  ui.TableColumn { title: "   Price ", width: :fit, align: :right },
  ui.TableColumn { title: "Left", width: :fixed(8), align: :right },
  ui.TableColumn { title: "Takings", width: :fit, align: :right },
]

pub const help = [
  "0-9 type  Enter next  Del erase  ↑↓←→ move  [ ] day  t today",
  "r rain  h holiday  c closed  u undo",
]

pub fn show(edit app: App) {
  date_bar(edit app)
  typing_keys.listen(edit app)
  bind(edit app, :left, :previous_figure)
  bind(edit app, :right, :next_figure)

  if app.book.marks_on(app.day).is_closed {
    ui.text("The stall was closed. This day is left out of every estimate.")
    ui.spacer()
  } else {
    table_with_details(edit app, columns, cell, shown => {
      totals(shown)
      recent_days.show(shown.book.value, shown.book.dishes[shown.row], shown.day)
    })
  }
}

fn cell(app: App, row: Size, column: Size) {
  dish = app.book.dishes[row]
  entry: Entry? = dish.entries.get(app.day)
  match column {
    0 => ui.label(dish.recipe.name)
    1..=4 => {
      figure = Figure.all[column - 1]
      input_cell(app, figure_text(entry, figure) else "-", row == app.row and figure == app.figure)
    }
    5 => if entry is some(counted) and counted.leftovers() is some(left) {
      if counted.is_sold_out() { number_cell("sold out", caution) } else { number_cell("{left}") }
    }
    else => if entry?.takings() is some(takings) { number_cell(money(takings)) }
  }
}

fn figure_text(found: Entry?, figure: Figure) -> Text? {
  entry = try found
  match figure {
    :prepared => "{entry.prepared}"
    :sold => "{try entry.sold}"
    :cost => entry.cost.text()
    :price => entry.price.text()
  }
}

// Adds up the dishes whose sales have been entered.
fn totals(app: App) {
  var leftovers = 0, takings: Dollars = 0, profit: Dollars = 0
  for dish in app.book.dishes {
    entry = dish.entries.get(app.day) else continue
    leftovers += entry.leftovers() else continue
    takings += entry.takings() else panic("its sales were entered")
    profit += entry.profit() else panic("its sales were entered")
  }

  ui.label(
    "Left over {leftovers}   Takings {money(takings)}   Profit {money(profit)}",
    strong,
    :right,
  )
}
