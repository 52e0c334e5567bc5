// Brings the keys and the mouse to the cell that she's typing in.
import unicode
import extra/term_ui as ui
import extra/tui { Event }
import ./app { App }
import ./escape_timing
import ./widgets { bind }

// A screen with cells calls this once. It doesn't matter where, since the cell sees each key before
// the screen's shortcuts and its table do.
pub fn listen(edit app: App) {
  ui.intercept_keys(event => offer_key(edit app, event))
  for char in app.cell_kind().first_chars().chars { bind(edit app, :char(char), :type_char(char)) }
  bind(edit app, :backspace, :backspace)
  bind(edit app, :escape, :cancel)
  bind(edit app, :enter, :enter)
  bind(edit app, :tab, :enter)
  bind(edit app, :delete, :erase)

  // Alt never comes with the mouse, or with a sequence that isn't a key.
  ui.on_event(event => {
    if event is not :key(_, _) {
      if app.typing.is_escape_held { escape_alone(edit app) }
      app.interrupt()
    }

    false
  })

  if app.typing.is_escape_held and ui.after("escape", escape_timing.alt_wait) {
    escape_alone(edit app)
  }
}

// Does what a key or a paste does inside a figure. Returns true if it's to do nothing else.
fn offer_key(edit app: App, event: Event) -> Bool {
  // A terminal sends Alt-x as Escape and x, so Escape only drops the figure if no key came with it.
  if event is :key(:escape, :plain) and app.is_in_figure() {
    app.hold_escape(true)
    return true
  }

  // This key came with it. Alt has no use, but a digit mustn't go unseen, and Ctrl-C still quits.
  if app.typing.is_escape_held {
    app.hold_escape(false)
    app.interrupt()
    if event is not :key(:char('0'..='9'), :plain) | :key(_, :ctrl) { return true }
  }

  if printable(event) is some(char) {
    if not app.typing.takes(app.cell_kind(), char) { return false }
    app.act(:type_char(char))
    return true
  }

  // The table takes a key such as Down or Home even if that moves nothing, and then doesn't say so.
  // If the key turns out to do something, its action ends the interruption.
  if has_no_dish_to_go_to(app, event) and not app.typing.is_empty() { app.act(:finish_typing) }
  app.interrupt()
  false
}

fn escape_alone(edit app: App) {
  app.hold_escape(false)
  app.act(:cancel)
}

fn has_no_dish_to_go_to(app: App, event: Event) -> Bool {
  match event {
    :key(:up, :plain) => app.row == 0
    :key(:down, :plain) => app.row == app.book.dishes.size - 1
    else => false
  }
}

// A character with no width would be refused with nothing to see, so it doesn't count.
fn printable(event: Event) -> Char? {
  :key(:char(char), :plain) = event else return none
  if char.is_unsafe_to_print() or unicode.char_width(char) == 0 { none } else { char }
}
