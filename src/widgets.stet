// The styles and small pieces that the screens share.
import unicode
import extra/term_ui as ui
import extra/tui { Event, Key, Style }
import ./app { Action, App }
import ./wording

pub const plain = Style {}
pub const muted = Style { dim: true }
pub const strong = Style { bold: true }
pub const caution = Style { color: :yellow }
pub const alarm = Style { color: :red, bold: true }

pub fn bind(edit app: App, key: Key, action: Action, help: Str = "") {
  if ui.is_pressed(key, help: help) { app.act(action) }
}

// Inside a figure, the letter is a stray key instead.
pub fn bind_between_figures(edit app: App, letter: Char, action: Action) {
  if app.typing.is_empty() { bind(edit app, :char(letter), action) }
}

// A table with a row for each dish. `cell` draws a dish's column.
pub fn dish_table(
  edit app: App,
  columns: [ui.TableColumn],
  height: ui.Length,
  cell: fn(App, Size, Size),
) {
  count = app.book.dishes.size
  row = ui.table_list(
    app.screen.name,  // A table remembers its columns' widths by its name.
    columns,
    count,
    app.row,
    height: height,
    (at, column) => cell(app, at, column),
  )
  if row != app.row { app.act(:select(row)) }
}

// The rows that a panel about the selected dish needs, with the totals above it.
const detail_rows = 11

// Shows the table above the details, which get the rest of the screen. A long menu scrolls.
pub fn table_with_details(
  edit app: App,
  columns: [ui.TableColumn],
  cell: fn(App, Size, Size),
  details: fn(App),
) {
  ui.with_size((_, rows) => {
    height = min(app.book.dishes.size + 1, max(rows - detail_rows, 4))
    dish_table(edit app, columns, :fixed(height), cell)
    details(app)
  })
}

pub fn number_cell(text: Str, style: Style = plain) { ui.label(text, style: style, align: :right) }

// A cell that she can type in. Brackets mark the selected one, so that it shows without color.
pub fn input_cell(app: App, value: Str, is_selected: Bool, style: Style = plain) {
  if not is_selected { return number_cell("{value} ", style) }
  number_cell(
    if app.typing.is_empty() { "[{value}]" } else { "[{shortened(app.typing.text)}_]" },
    strong,
  )
}

// With any more in each of Days' four cells, its columns wouldn't fit the screen.
const max_shown_chars = 9

// Keeps the end, where she's typing.
fn shortened(typed: Str) -> Text {
  chars = typed.char_list()
  if chars.size <= max_shown_chars { return typed }
  "…{chars.last_items(max_shown_chars - 1).map(char => "{char}").join("")}"
}

pub fn typing_keys(edit app: App) {
  escape_or_alt(edit app)
  for char in app.cell_kind().first_chars().chars { bind(edit app, :char(char), :type_char(char)) }
  bind(edit app, :backspace, :backspace)
  bind(edit app, :escape, :cancel)
  bind(edit app, :enter, :enter)
  bind(edit app, :tab, :enter)
  bind(edit app, :delete, :erase)

  // The table takes an arrow even if there's no dish to go to, so this has to see it first.
  ui.intercept_keys(event => {
    has_nowhere_to_go = match event {
      :key(:up, :plain) => app.row == 0
      :key(:down, :plain) => app.row == app.book.dishes.size - 1
      else => false
    }

    if has_nowhere_to_go and not app.typing.is_empty() { app.act(:finish_typing) }
    false
  })
}

// A terminal sends Alt-x as Escape and x together. So inside a figure, Escape only drops it if no
// key came with it.
fn escape_or_alt(edit app: App) {
  ui.intercept_keys(event => {
    if event is :key(:escape, :plain) and app.is_in_figure() {
      app.hold_escape(true)
      return true
    }

    if not app.typing.is_escape_held { return false }
    app.hold_escape(false)
    app.interrupt()

    // The key does nothing else, but a digit mustn't go unseen, and Ctrl-C still quits.
    not (event is :key(:char('0'..='9'), :plain) | :key(_, :ctrl))
  })

  if not app.typing.is_escape_held { return }
  var is_alone = ui.after("escape", 1ms)
  ui.on_event(_ => {
    is_alone = true
    false
  })

  if is_alone {
    app.hold_escape(false)
    app.act(:cancel)
  }
}

// Keeps the digits on either side of a key with no use from running together. Call it after the
// keys that have one.
pub fn stray_keys(edit app: App) {
  ui.on_event(event => {
    char = printable(event) else {
      app.interrupt()
      return false
    }

    if app.typing.is_empty() { return false }
    app.act(:type_char(char))
    true
  })

  // The table takes a key such as Home even if that moves nothing, so this has to see it first.
  ui.intercept_keys(event => {
    if printable(event) is none and event is not :key(:backspace | :enter | :tab, :plain) {
      app.interrupt()
    }

    false
  })
}

// A character with no width would be refused with nothing to see, so it doesn't count.
fn printable(event: Event) -> Char? {
  :key(:char(char), :plain) = event else return none
  if char.is_unsafe_to_print() or unicode.char_width(char) == 0 { none } else { char }
}

// Shows the screen's date and its marks, and takes the keys that change them.
pub fn date_bar(edit app: App) {
  date = app.date()
  marks = app.book.marks_on(date)
  ui.row(gap: 2, () => {
    ui.label("{wording.long_date(date)}, {wording.relative_day(date, app.today)}", strong)
    ui.spacer()
    check_box("rain", marks.is_rainy)
    check_box("holiday", marks.is_holiday)
    check_box("closed", marks.is_closed)
  })

  ui.label("")
  bind(edit app, :char('['), :previous_day)
  bind(edit app, :char(']'), :next_day)
  bind_between_figures(edit app, 't', :reset_day)
  bind_between_figures(edit app, 'r', :toggle(:rain))
  bind_between_figures(edit app, 'h', :toggle(:holiday))
  bind_between_figures(edit app, 'c', :toggle(:closed))
}

fn check_box(title: Str, is_on: Bool) {
  if is_on {
    ui.label("[x] {title}", Style { color: :cyan, bold: true })
  } else {
    ui.label("[ ] {title}", muted)
  }
}
