// The styles and small pieces that the screens share.
import extra/term_ui as ui
import extra/tui { Key, Style }
import ./app { Action, App }
import ./wording

pub const plain = Style {}
pub const muted = Style { dim: true }
pub const strong = Style { bold: true }
pub const caution = Style { color: :yellow }
pub const alarm = Style { color: :red, bold: true }

pub fn bind(edit app: App, key: Key, action: Action, help: Str = "") {
  if ui.is_pressed(key, help: help) { app.act(action) }
}

// A table with a row for each dish. `cell` draws a dish's column.
pub fn dish_table(
  edit app: App,
  columns: [ui.TableColumn],
  height: ui.Length,
  cell: fn(App, Size, Size),
) {
  count = app.book.dishes.size
  row = ui.table_list(
    app.screen.name,  // A table remembers its columns' widths by its name.
    columns,
    count,
    app.row,
    height: height,
    (at, column) => cell(app, at, column),
  )
  if row != app.row { app.act(:select(row)) }
}

// The rows that a panel about the selected dish needs, with the totals above it.
const detail_rows = 11

// Shows the table above the details, which get the rest of the screen. A long menu scrolls.
pub fn table_with_details(
  edit app: App,
  columns: [ui.TableColumn],
  cell: fn(App, Size, Size),
  details: fn(App),
) {
  ui.with_size((_, rows) => {
    height = min(app.book.dishes.size + 1, max(rows - detail_rows, 4))
    dish_table(edit app, columns, :fixed(height), cell)
    details(app)
  })
}

pub fn number_cell(text: Str, style: Style = plain) { ui.label(text, style: style, align: :right) }

// A cell that she can type in. Brackets mark the selected one, so that it shows without color.
pub fn input_cell(app: App, value: Str, is_selected: Bool, style: Style = plain) {
  if not is_selected { return number_cell("{value} ", style) }
  number_cell(
    if app.typing.is_empty() { "[{value}]" } else { "[{shortened(app.typing.text)}_]" },
    strong,
  )
}

// With any more in each of Days' four cells, its columns wouldn't fit the screen.
const max_shown_chars = 9

// Keeps the end, where she's typing.
fn shortened(typed: Str) -> Text {
  chars = typed.char_list()
  if chars.size <= max_shown_chars { return typed }
  "…{chars.last_items(max_shown_chars - 1).map(char => "{char}").join("")}"
}

// Shows the screen's date and its marks, and takes the keys that change them.
pub fn date_bar(edit app: App) {
  date = app.date()
  marks = app.book.marks_on(date)
  ui.row(gap: 2, () => {
    ui.label("{wording.long_date(date)}, {wording.relative_day(date, app.today)}", strong)
    ui.spacer()
    check_box("rain", marks.is_rainy)
    check_box("holiday", marks.is_holiday)
    check_box("closed", marks.is_closed)
  })

  ui.label("")
  bind(edit app, :char('['), :previous_day)
  bind(edit app, :char(']'), :next_day)
  bind(edit app, :char('t'), :reset_day)
  bind(edit app, :char('r'), :toggle(:rain))
  bind(edit app, :char('h'), :toggle(:holiday))
  bind(edit app, :char('c'), :toggle(:closed))
}

fn check_box(title: Str, is_on: Bool) {
  if is_on {
    ui.label("[x] {title}", Style { color: :cyan, bold: true })
  } else {
    ui.label("[ ] {title}", muted)
  }
}
