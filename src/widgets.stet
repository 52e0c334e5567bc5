// The styles and small pieces that the screens share.
import extra/term_ui as ui
import extra/tui { Key, Style }
import ./app { Action, App }

pub const plain = Style {}
pub const muted = Style { dim: true }
pub const strong = Style { bold: true }
pub const alarm = Style { color: :red, bold: true }

pub fn bind(edit app: App, key: Key, action: Action, help: Str = "") {
  if ui.is_pressed(key, help: help) { app.act(action) }
}

// A table with a row for each dish. `cell` draws a dish's column.
pub fn dish_table(edit app: App, columns: [ui.TableColumn], cell: fn(App, Size, Size)) {
  count = app.book.dishes.size
  row = ui.table_list("dishes", columns, count, app.row, (at, column) => cell(app, at, column))
  if row != app.row { app.act(:select(row)) }
}

pub fn number_cell(text: Str, style: Style = plain) { ui.label(text, style: style, align: :right) }
