// Lets the view notice every use of the mouse. A table keeps the wheel to itself, even when there's
// no row to go to, so each report from the mouse is given a sequence before it that no widget
// takes, and that typing_keys.stet sees.
import screen_io { ScreenIo }

const no_key = "\x1b[E"

// Terminals begin a report in one of two ways.
pub fn announce(input: [u8]) -> List<u8> {
  input.replace("\x1b[<", "{no_key}\x1b[<").replace("\x1b[M", "{no_key}\x1b[M")
}

pub data Announcer {}

pub Announcer is ScreenIo {
  forward size, palette, is_full_screen, hold, release, draw, write, wait_for_resize, suspend

  fn read(self, max_bytes: Size) -> ScreenIo.read {
    // Announcing at most doubles the input.
    match ScreenIo.read(max_bytes.ceil_div(2)) {
      :bytes(input) => :bytes(announce(input))
      other => other
    }
  }
}
