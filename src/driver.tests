// Runs the view with no terminal, for the screens' tests.
import extra/term_ui as ui
import ./app { App }
import ./book { Book }
import ./fixtures { friday, saturday }
import ./keys { escape, pause }
import ./mouse
import ./view

pub data Driver { app: App, session: ui.Session }

pub fn Driver.new(take book: Book) -> Driver {
  Driver { app: App.new(book, friday), session: ui.Session.new((80, 24)) }
}

pub fn start_on_saturday(book: Book) -> Driver {
  Driver { ..Driver.new(book), app: App.new(book, saturday) }
}

// Opens Plan, on tomorrow. A stall with no capacity starts in a dialog, which Escape closes.
pub fn start_on_plan(book: Book) -> Driver {
  var driver = Driver.new(book)
  expect driver.press("{escape}p").contains("Saturday 9 Jan 2027, tomorrow")
  driver
}

// Types the keys, and returns the text on the screen.
pub fn Driver.press(edit self, keys: Str) -> Text {
  (burst, rest) = keys.cut_text(pause)
  @session.send_keys(mouse.announce(burst).utf8_lossy(), uses_alt: false)
  screen = @render()
  later = rest else return screen
  @session.advance(100ms)
  _ = @render()
  @press(later)
}

fn Driver.render(edit self) -> Text {
  @session.render((edit provider) => with ui.View = edit provider { view.show(edit @app) }).text()
}

// Types the keys, and returns the first line that has `label`, with one space between its words.
pub fn Driver.line_after(edit self, keys: Str, label: Str) -> Text {
  screen = @press(keys)
  line =
    screen.lines().first_where(each => each.contains(label)) else panic("no {label} in\n{screen}")
  squeezed(line)
}

// Types the keys, and returns the screen's words, however they're wrapped.
pub fn Driver.words_after(edit self, keys: Str) -> Text { squeezed(@press(keys)) }

// Presses s, and returns the text of the prep list.
pub fn Driver.saved_list(edit self) -> Text {
  _ = @press("s")
  (@app.list_to_save.take() else panic("there's no list")).to_text()
}

// Leaves one space between each two words.
pub fn squeezed(text: Str) -> Text { text.words().list().join(" ") }
