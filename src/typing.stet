// The figure that she's typing in a cell of Days or Plan: what each character does there, and
// whether the figure may be entered. typing_keys.stet brings the keys here, and App decides where
// an entered figure goes.
import ./book { Refusal }

// What a character does in each kind of cell:
// - A figure is made of `figure_chars`, and any of them begins one.
// - `false_starts` begin one too, so that it's refused, and ,50 isn't taken for 50.
// - `commands` keep their usual use inside a figure, which they enter first.
// - Any other character is stray inside a figure, even one that has a use between figures.
pub table CellKind | figure_chars: Str | false_starts: Str | commands: Str | refusal: Refusal {
  portions         | "0123456789."     | ",-"              | "[]pmq"       | :bad_portions
  money            | "0123456789."     | ",-"              | "[]pmq"       | :bad_price
  quantity         | "0123456789"      | ""                | "[]dmq+=-s"   | :bad_portions
  no_cell          | ""                | ""                | ""            | :bad_portions
}

pub fn CellKind.first_chars(self) -> Text { "{@figure_chars}{@false_starts}" }

// The longest figure is a price such as 999.99.
const max_size = 6

pub type Typing {
  // What's in the cell, and isn't in the book yet.
  pub readonly text: Text = "",
  // What she had typed when something that the cell can't show left her in it, even if that entered
  // the figure. If she types straight on, it comes back with a ? after it.
  pub readonly interrupted: Text = "",
  // An Escape has come inside a figure, and may yet turn out to be part of an Alt key.
  pub readonly is_escape_held: Bool = false,
}

pub fn Typing.new() -> Typing { Typing {} }

pub fn Typing.is_empty(self) -> Bool { @text.is_empty() }

// A digit that she typed now would come straight after others.
pub fn Typing.is_in_figure(self) -> Bool { not @text.is_empty() or not @interrupted.is_empty() }

// Whether the character goes on the end of a figure that she has begun.
pub fn Typing.takes(self, kind: CellKind, char: Char) -> Bool {
  not @is_empty() and not kind.commands.chars.has(char)
}

// Why the figure can't be entered, whatever number it stands for.
pub fn Typing.refusal(self, kind: CellKind) -> Refusal? {
  if @text.bytes.any(byte => not kind.figure_chars.has(byte)) { return kind.refusal }
  if @text.size > max_size { :too_long } else { none }
}

pub fn Typing.push(edit self, char: Char) {
  if not @interrupted.is_empty() { @text = "{@interrupted}?" }
  @text.push_char(char)
}

pub fn Typing.backspace(edit self) { _ = @text.pop() }

pub fn Typing.discard(edit self) { @text.clear() }

// The figure is in the book now. It's remembered, in case she's left in its cell.
pub fn Typing.finish(edit self) {
  @interrupt()
  @text.clear()
}

// Something that the cell can't show has left her in it.
pub fn Typing.interrupt(edit self) {
  if not @text.is_empty() { @interrupted = @text }
}

// She has seen her last key do something, so her next digit needs no ? before it.
pub fn Typing.carry_on(edit self) { @interrupted.clear() }

pub fn Typing.hold_escape(edit self, is_held: Bool) { @is_escape_held = is_held }
