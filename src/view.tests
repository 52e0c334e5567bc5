import unicode
import ./book { Book, Dollars, Portions }
import ./driver { Driver }
import ./fixtures { dishes_with, five_saturdays, friday, record, saturday, two_dishes }
import ./keys {
  Mouse, alt, clear_field, click, ctrl_a, direction_mark, down, escape, f5, home, keypad_5, left,
  page_down, pasted_zero, right, shift_tab, up,
}

test "u undoes a change on any screen" {
  var driver = Driver.new(five_saturdays())
  expect driver.press("{each("60\r", "p+", "mc5\r")}u").contains("Undone.")
  expect driver.app.book.value == five_saturdays()
}

test "with no dishes, Days and Plan point to the menu" {
  var driver = Driver.new(Book { capacity: 200 })
  expect driver.press("{each("d", "p")}5\r+s").contains("Press m for the menu")
  expect driver.app.book.value == Book { capacity: 200 }
}

test "no keys or clicks break a screen of any size" (columns: u8, rows: u8, choices: List<u8>) {
  var driver = Driver.new(five_saturdays())
  driver.session.resize((Int(columns), Int(rows)))
  _ = driver.press("")
  for choice in choices.first_items(60) {
    events = driver.session.active_events()
    if events.is_empty() or driver.session.has_quit() { return }
    driver.session.send_event(events[choice % events.size])
    _ = driver.press("")
    expect driver.app.row < max(driver.app.book.dishes.size, 1)
  }
}

// Each place that takes a figure, the keys that reach it, and the other printable keys that have a
// use inside one.
table Place | keys: Str          | useful: Str {
  prepared  | ""                 | ".[]pmq"
  sold      | "\r"               | ".[]pmq"
  cost      | "\r{right}"        | ".[]pmq"
  price     | "\r{right}{right}" | ".[]pmq"
  quantity  | "p"                | "+=-s[]dmq"
}

// With one dish, the arrows have no other row to go to.
fn at_cell(place: Place, dishes: Size = 1, row: Size = 0) -> Driver {
  var book = dishes_with(["Laksa", "Otah", "Satay"][..dishes], [])
  for edit dish in book.dishes { record(edit dish, friday, 9999, 0) }
  var driver = Driver.new(book)
  _ = driver.press("{down.repeat(row)}{place.keys}")
  driver
}

// The book, once a dish has this figure in this place.
fn with_figure(take book: Book, place: Place, row: Size, figure: Portions) -> Book {
  edit dish = book.dishes[row]
  match place {
    :prepared => dish.entries[friday].prepared = figure
    :sold => dish.entries[friday].sold = figure
    :cost => dish.entries[friday].cost = Dollars(figure)
    :price => dish.entries[friday].price = Dollars(figure)
    :quantity => dish.wanted[saturday] = figure
  }

  book
}

test "each key that moves on enters the figure, whether or not there's anywhere to go" {
  place = each(Place.all)
  (dishes, row) = each((1, 0), (3, 0), (3, 1), (3, 2))
  for key in [up, down, left, right, "\r", "\t"] {
    if place == :quantity and (key == left or key == right) { continue }
    var driver = at_cell(place, dishes, row)
    expected = with_figure(driver.app.book.value, place, row, 52)
    expect not driver.press("52{key}").contains("_]") and driver.app.book.value == expected
    if key == up { expect driver.app.row == max(row - 1, 0) }
    if key == down { expect driver.app.row == min(row + 1, dishes - 1) }
  }
}

fn is_stray(char: Char, place: Place) -> Bool {
  not char.is_digit() and not char.is_unsafe_to_print() and not place.useful.contains("{char}")
}

fn expect_refused(place: Place, before: Str, stray: Char, after: Str) {
  var driver = at_cell(place)
  if unicode.char_width(stray) > 0 {
    expect driver.press("{before}{stray}").contains("[{before}{stray}_]")
  } else {
    expect driver.press("{before}{stray}1").contains("[{before}?")
  }

  _ = driver.press("{after}\r")
  expect driver.app.revision == 0 and not driver.app.warning.is_empty()
}

test "every stray key on the keyboard shows in the cell, and the figure is refused" {
  place = each(Place.all)
  for code in 32..127 {
    stray = Char(u8(code))
    if not is_stray(stray, place) { continue }
    for after in ["", "1"] { expect_refused(place, "4", stray, after) }
  }
}

test "inside a figure, a screen's own key is stray, and the other's enters it" {
  (own, other) = each(("d", "p"), ("p", "d"))
  var driver = Driver.new(five_saturdays())
  expect driver.press("{own}6{own}0\r").contains("[6{own}0_]") and driver.app.revision == 0
  _ = driver.press("{escape}6{other}")
  expect driver.app.revision == 1 and driver.app.screen.name.starts_with(other)
}

type Width = Int where 1 <= it <= 6

test "wherever a stray key comes in a figure, even in a full cell, that's refused" (
  place: Place,
  number: u8,
  width: Width,
  stray: Char,
  after: u8?,
) {
  if not is_stray(stray, place) { return }
  expect_refused(place, Int(number).zero_pad(width), stray, after.map(digits => "{digits}") else "")
}

type Zeros = Int where 0 <= it <= 20

test "a figure is stored as the number that she typed, or else refused" (
  place: Place,
  sign: Bool?,
  zeros: Zeros,
  number: u8,
) {
  start = if place != :quantity and sign is some(is_minus) {
    if is_minus { "-" } else { "," }
  } else {
    ""
  }

  figure = "{start}{"0".repeat(zeros)}{number}"
  var driver = at_cell(place)
  before = copy driver.app.book.value
  screen = driver.press("{figure}\r")
  if start.is_empty() and figure.size <= 6 {
    expect driver.app.book.value == with_figure(before, place, 0, Portions(number))
  } else {
    expect driver.app.book.value == before and not driver.app.warning.is_empty()
    expect screen.contains("{figure.last_bytes(8)}_]")
  }
}

test "the digits around a key that does nothing don't run together" {
  place = each(Place.all)
  for key in [shift_tab, home, page_down, f5, ctrl_a, pasted_zero, direction_mark] {
    var driver = at_cell(place)
    _ = driver.press("6{key}5\r")
    expect driver.app.revision == 0 and not driver.app.warning.is_empty()
  }
}

type Printable = u8 where ' ' <= it <= '~'
type Column = Int where 1 <= it <= 80
type Row = Int where 1 <= it <= 24

// Something that leaves her in the same cell, if there's one dish.
type Slip =
  | sideways
  | upwards
  | downwards
  | useless(u8)
  | alt(Printable)
  | mouse(Mouse, Column, Row)

fn keys_for(slip: Slip, place: Place) -> Text {
  useless = [shift_tab, home, page_down, f5, ctrl_a, pasted_zero, keypad_5, alt("\r"), alt(down)]
  match slip {
    :sideways => match place {
      :prepared => left
      :price | :quantity => right
      else => f5
    }
    :upwards => up
    :downwards => down
    :useless(choice) => useless[choice % useless.size]
    :alt(key) => alt("{Char(key)}")
    :mouse(mouse, column, row) => mouse.at(column, row)
  }
}

test "whatever leaves her in the cell, the digits on either side of it are refused" (
  place: Place,
  first: Slip,
  others: List<Slip>,
) {
  var driver = at_cell(place)
  before = copy driver.app.book.value
  _ = driver.press("6")
  slips = [first] + others.first_items(3)
  for slip in slips { _ = driver.press(keys_for(slip, place)) }
  expect driver.press("5\r").contains("5_]") and driver.app.typed.starts_with("6?")
  expect not driver.app.warning.is_empty()

  // Only an arrow enters what came before it.
  _ = driver.press(escape)
  expect driver.app.book.value == before
    or driver.app.book.value == with_figure(before, place, 0, 6)
  if not slips.any(slip => slip is :sideways | :upwards | :downwards) {
    expect driver.app.book.value == before
  }
}

test "a click or the wheel is noticed anywhere along the dish's row, even between its columns" {
  place = each(Place.prepared, Place.quantity)
  mouse = each(Mouse.left_button, Mouse.wheel_down)
  var driver = at_cell(place)
  for column in 1..=80 {
    expect driver.press("{escape}6{mouse.at(column, 6)}5").contains("[6?5_]")
  }
}

test "what she types straight after an arrow with no dish to go to is refused" {
  place = each(Place.all)
  var driver = at_cell(place)
  expected = with_figure(driver.app.book.value, place, 0, 6)
  expect driver.press("6{each(up, down)}{each("", up, f5, "x")}5\r").contains("[6?5_]")
  expect driver.app.book.value == expected and not driver.app.warning.is_empty()
}

const click_on_second_dish = click(5, 7)

test "whichever key has a figure refused, what she types straight on is refused too" {
  place = each(Place.all)
  figure = each(if place is :cost | :price { "1000" } else { "10000" }, "100000", "1000000")
  for key in ["\r", "\t", up, down, "[", "]", "m", "q", click_on_second_dish] {
    var driver = at_cell(place, dishes: 2)
    expect driver.press("{figure}{key}").contains("[{figure}_]")
      and not driver.app.warning.is_empty()
    expect driver.press("0\r").contains("[{figure}?0_]") and driver.app.revision == 0
  }
}

test "if the key that entered a figure is refused, so is what she types straight on" {
  (place, key) = each((Place.prepared, "]"), (Place.quantity, "s"))
  var driver = at_cell(place, dishes: 2)
  expected = with_figure(driver.app.book.value, place, 0, 12)
  _ = driver.press("12{key}")
  expect not driver.app.warning.is_empty()
  expect driver.press("0\r").contains("[12?0_]") and driver.app.book.value == expected
}

test "a dialog refuses a figure with a stray key inside" {
  // These are the keys before and after the figure: the capacity, a limit, a cost, a price and a
  // batch.
  (before, after) =
    each(("c", "\r"), ("l", "\r"), ("\r\r", "\r\r\r"), ("\r\r\r", "\r\r"), ("\r\r\r\r", "\r"))
  for code in 32..127 {
    stray = Char(u8(code))
    if stray.is_digit() or stray == '.' { continue }
    var driver = Driver.new(two_dishes())
    _ = driver.press("m{before}{clear_field}4{stray}1{after}")
    expect driver.app.revision == 0 and not driver.app.warning.is_empty()
  }
}

test "a column that grew on one screen doesn't squeeze the names on another" {
  var driver = Driver.new(five_saturdays())
  (plan, days) = (driver.press("p"), driver.press("d"))
  expect driver.press("123456,{escape}p") == plan
  expect driver.press("123456,{escape}d") == days
}

test "a character with no width doesn't hide in the cell" {
  invisible = each('\u{feff}', '\u{200b}', '\u{301}')
  expect_refused(:price, "0", invisible, "")

  var driver = at_cell(:price)
  _ = driver.press("4{invisible}\r")
  expect driver.app.book.dishes[0].entries[friday].price == 4
}
