// What a terminal sends for each key, and for the mouse. Enter and Tab are written as \r and \t.

pub const up = "\x1b[A"
pub const down = "\x1b[B"
pub const right = "\x1b[C"
pub const left = "\x1b[D"
pub const home = "\x1b[H"
pub const page_down = "\x1b[6~"
pub const backspace = "\x7f"
pub const delete = "\x1b[3~"
pub const shift_tab = "\x1b[Z"
pub const f5 = "\x1b[15~"
pub const keypad_5 = "\x1b[E"
pub const ctrl_a = "\x01"
pub const ctrl_c = "\x03"
pub const clear_field = "\x15"
pub const pasted_zero = "\x1b[200~0\x1b[201~"
pub const direction_mark = "\u{200f}"

// If another key comes straight after this, they're the same bytes as that key with Alt.
pub const bare_escape = "\x1b"

pub fn alt(key: Str) -> Text { "{bare_escape}{key}" }

// A Driver takes this for a moment with no key, which is what tells Escape from Alt.
pub const pause = "\x00"
pub const escape = "{bare_escape}{pause}"

pub table Mouse | code: Int {
  left_button   | 0
  right_button  | 2
  wheel_up      | 64
  wheel_down    | 65
  ctrl_wheel    | 81
}

// A press, or a turn of the wheel. Columns and rows count from 1, as a terminal's do.
pub fn Mouse.at(self, column: Int, row: Int) -> Text { "\x1b[<{@code};{column};{row}M" }

// A press of the left button, and its release.
pub fn click(column: Int, row: Int) -> Text {
  "{Mouse.left_button.at(column, row)}\x1b[<0;{column};{row}m"
}

// This is Mouse.wheel_up.at(40, 6), as an older terminal reports it.
pub const legacy_wheel_up = "\x1b[M`H&"
