// Follows what she types in a cell into the book, on Days and Plan.
import unicode
import ./book { Book, Dollars, Portions }
import ./driver { Driver, start_on_plan, start_on_saturday }
import ./fixtures {
  chicken_and_duck, dishes_with, five_saturdays, friday, prepared_60_and_70, record, saturday,
  two_dishes,
}
import ./keys {
  Mouse, alt, backspace, bare_escape, click, ctrl_a, delete, direction_mark, down, escape, f5, home,
  keypad_5, left, page_down, pasted_zero, right, shift_tab, up,
}

// Each place that takes a figure, the keys that reach it, and the other printable keys that have a
// use inside one.
table Place | keys: Str          | useful: Str {
  prepared  | ""                 | ".[]pmq"
  sold      | "\r"               | ".[]pmq"
  cost      | "\r{right}"        | ".[]pmq"
  price     | "\r{right}{right}" | ".[]pmq"
  quantity  | "p"                | "+=-s[]dmq"
}

// With one dish, the arrows have no other row to go to.
fn at_cell(place: Place, dishes: Size = 1, row: Size = 0) -> Driver {
  var book = dishes_with(["Laksa", "Otah", "Satay"][..dishes], [])
  for edit dish in book.dishes { record(edit dish, friday, 9999, 0) }
  var driver = Driver.new(book)
  _ = driver.press("{down.repeat(row)}{place.keys}")
  driver
}

// The book, once a dish has this figure in this place.
fn with_figure(take book: Book, place: Place, row: Size, figure: Portions) -> Book {
  edit dish = book.dishes[row]
  match place {
    :prepared => dish.entries[friday].prepared = figure
    :sold => dish.entries[friday].sold = figure
    :cost => dish.entries[friday].cost = Dollars(figure)
    :price => dish.entries[friday].price = Dollars(figure)
    :quantity => dish.wanted[saturday] = figure
  }

  book
}

fn sold_52_of_60() -> Driver {
  var book = chicken_and_duck()
  record(edit book.dishes[0], saturday, 60, 52)
  start_on_saturday(book)
}

// Types the keys and Enter, which has to be refused and to change nothing. Returns the screen.
fn Driver.expect_refused(edit self, keys: Str) -> Text {
  screen = @press("{keys}\r")
  expect @app.revision == 0 and not @app.warning.is_empty()
  screen
}

// ## Entering a figure, or dropping it

test "each key that moves on enters the figure, whether or not there's anywhere to go" {
  place = each(Place.all)
  (dishes, row) = each((1, 0), (3, 0), (3, 1), (3, 2))
  for key in [up, down, left, right, "\r", "\t"] {
    if place == :quantity and (key == left or key == right) { continue }
    var driver = at_cell(place, dishes, row)
    expected = with_figure(driver.app.book.value, place, row, 52)
    expect not driver.press("52{key}").contains("_]") and driver.app.book.value == expected
    if key == up { expect driver.app.row == max(row - 1, 0) }
    if key == down { expect driver.app.row == min(row + 1, dishes - 1) }
  }
}

test "each letter or sign with a use inside a figure enters it" {
  place = each(Place.all)
  for key in place.useful.chars {
    if key == '.' { continue }
    var driver = at_cell(place)
    expect not driver.press("52{key}").contains("_]") and driver.app.revision > 0
  }
}

test "what was typed belongs to the day and dish that it was typed for" {
  var driver = Driver.new(two_dishes())
  _ = driver.press("60{each(down, "[", "m", "q")}")
  expect driver.app.book.dishes[0].entries[friday].prepared == 60
  expect driver.app.book.dishes.sum(dish => dish.entries.size) == 1
}

test "on Days, Tab does what Enter does" {
  var driver = Driver.new(two_dishes())
  expect driver.line_after("60\t52\r", "Laksa") == "Laksa 60 52 2.00 5.00 8 $260.00"
}

test "Tab enters a quantity, and goes on to the next dish" {
  var driver = start_on_plan(five_saturdays())
  _ = driver.press("40\t25\t")
  expect driver.app.book.dishes.map(dish => dish.wanted[saturday]) == [40, 25]
}

test "Escape drops what's being typed, and Delete erases a figure" {
  var driver = Driver.new(two_dishes())
  expect driver.line_after("60\r50{left}7{escape}{right}{delete}", "Laksa")
    == "Laksa 60 [-] 2.00 5.00"
  expect driver.line_after("{left}{delete}", "Laksa") == "Laksa [-] - - -"
}

test "a click or the wheel that reaches another dish enters the figure, and starts a new one" {
  var driver = start_on_saturday(chicken_and_duck())
  _ = driver.press("60{each(click(40, 7), Mouse.wheel_down.at(40, 6))}52\r")
  expect driver.app.book.dishes.map(dish => dish.entries[saturday].prepared) == [60, 52]
}

type Zeros = Int where 0 <= it <= 20

test "a figure is stored as the number that she typed, or else refused" (
  place: Place,
  sign: Bool?,
  zeros: Zeros,
  number: u8,
) {
  start = if place != :quantity and sign is some(is_minus) {
    if is_minus { "-" } else { "," }
  } else {
    ""
  }

  figure = "{start}{"0".repeat(zeros)}{number}"
  var driver = at_cell(place)
  before = copy driver.app.book.value
  screen = driver.press("{figure}\r")
  if start.is_empty() and figure.size <= 6 {
    expect driver.app.book.value == with_figure(before, place, 0, Portions(number))
  } else {
    expect driver.app.book.value == before and not driver.app.warning.is_empty()
    expect screen.contains("{figure.last_bytes(8)}_]")
  }
}

test "the largest figures are shown in full, even as they're typed" {
  var driver = Driver.new(two_dishes())
  expect driver.press("9999\r9999{right}999.99").contains("[999.99_]")
  expect driver.press("{right}999.99").contains("[999.99_]")
  expect driver.line_after("\r", "Laksa") == "Laksa 9999 9999 999.99 999.99 sold out $9,998,900.01"
}

test "however much she has typed in each cell, the figures still show" {
  var driver = Driver.new(two_dishes())
  _ = driver.press("9999\r9999{right}{right}999.99{left}{left}{left}")
  for _ in 0..4 {
    expect driver.press("1234567890123").contains("[…67890123_]")
    _ = driver.press("{escape}{right}")
  }

  expect driver.line_after("", "9999").ends_with(" 9999 9999 2.00 [999.99] sold out $9,998,900.01")
}

// ## Stray characters, and figures that are too long

fn is_stray(char: Char, place: Place) -> Bool {
  not char.is_digit() and not char.is_unsafe_to_print() and not place.useful.contains("{char}")
}

fn expect_stray_key_refused(place: Place, before: Str, stray: Char, after: Str) {
  var driver = at_cell(place)
  if unicode.char_width(stray) > 0 {
    expect driver.press("{before}{stray}").contains("[{before}{stray}_]")
  } else {
    expect driver.press("{before}{stray}1").contains("[{before}?")
  }

  _ = driver.expect_refused(after)
}

test "every stray key on the keyboard shows in the cell, and the figure is refused" {
  place = each(Place.all)
  for code in 32..127 {
    stray = Char(u8(code))
    if not is_stray(stray, place) { continue }
    for after in ["", "1"] { expect_stray_key_refused(place, "4", stray, after) }
  }
}

type Width = Int where 1 <= it <= 6

test "wherever a stray key comes in a figure, even in a full cell, that's refused" (
  place: Place,
  number: u8,
  width: Width,
  stray: Char,
  after: u8?,
) {
  if not is_stray(stray, place) { return }
  expect_stray_key_refused(
    place,
    Int(number).zero_pad(width),
    stray,
    after.map(digits => "{digits}") else "",
  )
}

test "inside a figure, a screen's own key is stray, and the other's enters it" {
  (own, other) = each(("d", "p"), ("p", "d"))
  var driver = Driver.new(five_saturdays())
  expect driver.press("{own}6{own}0\r").contains("[6{own}0_]") and driver.app.revision == 0
  _ = driver.press("{escape}6{other}")
  expect driver.app.revision == 1 and driver.app.screen.name.starts_with(other)
}

test "a character with no width doesn't hide in the cell" {
  invisible = each('\u{feff}', '\u{200b}', '\u{301}')
  expect_stray_key_refused(:price, "0", invisible, "")

  var driver = at_cell(:price)
  _ = driver.press("4{invisible}\r")
  expect driver.app.book.dishes[0].entries[friday].price == 4
}

fn expect_empty_day_refuses(keys: Str, shown: Str) {
  var driver = start_on_saturday(chicken_and_duck())
  expect driver.expect_refused(keys).contains("[{shown}_]")
  expect driver.line_after(escape, "Chicken") == "Chicken rice [-] - - -"
  expect driver.app.book.value == chicken_and_duck()
}

test "a letter that works between figures, a minus sign or a seventh character has one refused" {
  figure = each("12t0", "12r0", "12u0", "-5", "0000060")
  expect_empty_day_refuses(figure, figure)
}

test "a cost that begins with a comma is refused" {
  var driver = sold_52_of_60()
  screen = driver.press("{right}{right},50\r")
  expect screen.contains("[,50_]") and screen.contains("such as 4.50")
  expect driver.line_after(escape, "Chicken") == "Chicken rice 60 52 [2.00] 5.00 8 $260.00"
}

test "a price with a comma is refused" {
  var driver = Driver.new(two_dishes())
  screen = driver.press("60\r52{right}{right}4,50\r")
  expect driver.app.book.dishes[0].entries[friday].price == 5
  expect screen.contains("[4,50_]") and screen.contains("such as 4.50")
  expect driver.line_after("{escape}$4.50\r", "Laksa") == "Laksa 60 52 2.00 4.50 8 $234.00"
}

test "portions with a space are refused" {
  var driver = Driver.new(two_dishes())
  screen = driver.press("6 0\r")
  expect driver.app.book.value == two_dishes()
  expect screen.contains("[6 0_]") and screen.contains("whole number")
}

test "a stray key is ignored before she has begun, and can be rubbed out after" {
  var driver = Driver.new(two_dishes())
  expect driver.line_after("x; 6é{backspace}0\r", "Laksa") == "Laksa 60 [-] 2.00 5.00"
  expect driver.press("u;").contains("Undone.")
}

test "a quantity with a point is refused" {
  var driver = start_on_plan(five_saturdays())
  screen = driver.press("4.5\r")
  expect driver.app.book.value == five_saturdays()
  expect screen.contains("[4.5_]") and screen.contains("whole number")
}

test "a quantity with a stray key gets no forecast of its own, and no list" {
  var driver = start_on_plan(five_saturdays())
  expect driver.line_after("4 ", "Laksa") == "Laksa 5 days 60 [4 _] 60% 6 $270"
  expect driver.press("s").contains("whole number") and driver.app.list_to_save is none
}

test "a quantity that's too long gets no forecast of its own" {
  var driver = start_on_plan(five_saturdays())
  expect driver.line_after("000004", "Laksa") == "Laksa 5 days 60 [000004_] 100% 0 $50"
  expect driver.line_after("0", "Laksa") == "Laksa 5 days 60 [0000040_] 60% 6 $270"
  expect driver.press("s").contains("six characters") and driver.app.list_to_save is none
}

// ## Typing on after a refusal

test "a figure that's refused stays in its cell, to be corrected" {
  var driver = Driver.new(two_dishes())
  screen = driver.press("60\r611{each("\r", down, "[", "m", "q")}")
  expect screen.contains("more than you prepared") and screen.contains("[611_]")
  expect not driver.session.has_quit()
  expect driver.line_after("{backspace}{backspace}\r", "Laksa") == "Laksa 60 6 2.00 5.00 54 $30.00"
}

test "correcting a day downwards doesn't join Prepared and Sold" {
  var driver = sold_52_of_60()
  screen = driver.press("45\r40\r")
  expect screen.contains("[45?40_]") and screen.contains("whole number")
  expect driver.line_after(escape, "Chicken") == "Chicken rice [60] 52 2.00 5.00 8 $260.00"
}

test "a Prepared below Sold says to correct Sold first, and Backspace can correct it" {
  var driver = sold_52_of_60()
  expect driver.press("45\r").contains("correct Sold first")
  expect driver.line_after("{backspace}{backspace}55\r", "Chicken")
    == "Chicken rice 55 [52] 2.00 5.00 3 $260.00"
  expect not driver.press("56\r").contains("correct Sold first")
}

const click_on_second_dish = click(5, 7)

test "whichever key has a figure refused, what she types straight on is refused too" {
  place = each(Place.all)
  figure = each(if place is :cost | :price { "1000" } else { "10000" }, "100000", "1000000")
  for key in ["\r", "\t", up, down, "[", "]", "m", "q", click_on_second_dish] {
    var driver = at_cell(place, dishes: 2)
    expect driver.press("{figure}{key}").contains("[{figure}_]")
      and not driver.app.warning.is_empty()
    expect driver.press("0\r").contains("[{figure}?0_]") and driver.app.revision == 0
  }
}

test "if the key that entered a figure is refused, so is what she types straight on" {
  (place, key) = each((Place.prepared, "]"), (Place.quantity, "s"))
  var driver = at_cell(place, dishes: 2)
  expected = with_figure(driver.app.book.value, place, 0, 12)
  _ = driver.press("12{key}")
  expect not driver.app.warning.is_empty()
  expect driver.press("0\r").contains("[12?0_]") and driver.app.book.value == expected
}

test "after a list is refused, Escape lets her type another quantity" {
  var driver = start_on_plan(chicken_and_duck())
  expect driver.line_after("250s", "portions") == "310 of 300 portions 10 over capacity"
  expect driver.app.list_to_save is none
  expect driver.press("85").contains("[250?85_]")
  expect driver.press(escape).contains("[250]")
  _ = driver.press("85s")
  expect driver.app.list_to_save?.portions() == some([90, 60])
}

// ## Arrows with nowhere to go

test "Down on the last dish enters its figure, and what she types straight on is refused" {
  var driver = start_on_saturday(chicken_and_duck())
  screen = driver.press("{down}12{down}0\r")
  expect screen.contains("[12?0_]") and screen.contains("whole number")
  expect driver.line_after(escape, "Duck") == "Duck rice [12] - 2.00 5.00"
  expect driver.app.book.dishes[1].entries[saturday].prepared == 12
}

test "Left in Prepared enters what came before it, and what she types straight on is refused" {
  var driver = start_on_saturday(chicken_and_duck())
  expect driver.press("12{left}0\r").contains("[12?0_]") and not driver.app.warning.is_empty()
  expect driver.line_after(escape, "Chicken") == "Chicken rice [12] - 2.00 5.00"
}

test "Right in Price enters what came before it, and what she types straight on is refused" {
  var driver = sold_52_of_60()
  screen = driver.press("{right.repeat(3)}4.{right}50\r")
  expect screen.contains("[4.?50_]") and screen.contains("such as 4.50")
  expect driver.line_after(escape, "Chicken") == "Chicken rice 60 52 2.00 [4.00] 8 $208.00"
}

test "what she types straight after an arrow with no dish to go to is refused" {
  place = each(Place.all)
  var driver = at_cell(place)
  expected = with_figure(driver.app.book.value, place, 0, 6)
  expect driver.press("6{each(up, down)}{each("", up, f5, "x")}5\r").contains("[6?5_]")
  expect driver.app.book.value == expected and not driver.app.warning.is_empty()
}

test "an arrow with nowhere to go only matters inside a figure" {
  var driver = Driver.new(two_dishes())
  expect driver.line_after("60{up}\r52\r", "Laksa") == "Laksa 60 52 2.00 5.00 8 $260.00"
  expect driver.press("50{down}45").contains("[50?45_]")
  expect driver.line_after("{backspace.repeat(4)}{down}{backspace}45\r", "Otah")
    == "Otah 45 [-] 0.50 1.50"
}

test "once Down has entered the last dish's figure, Backspace doesn't edit it" {
  var driver = Driver.new(prepared_60_and_70())
  expect driver.line_after("{right}{down}52{down}{backspace}", "Duck")
    == "Duck rice 70 [52] 2.00 5.00 18 $260.00"
  expect driver.line_after("3\r", "Duck") == "Duck rice 70 3 2.00 5.00 67 $15.00"
}

test "once she has done something else, what she types is a new figure" {
  var driver = start_on_saturday(chicken_and_duck())
  _ = driver.press(
    "12{left}{each(escape, backspace, delete, "u", "rr", "{right}{left}", "[]", "pd")}"
  )
  expect driver.line_after("7\r", "Chicken") == "Chicken rice 7 [-] 2.00 5.00"
}

test "after an arrow that went nowhere, a key that changes nothing doesn't start a new figure" {
  var driver = start_on_saturday(chicken_and_duck())
  expect driver.press("12{left}{each("t", "d", "]", "x", alt("x"), left)}0").contains("[12?0_]")
}

// ## Keys with no use, Alt and the mouse

test "the digits around a key that does nothing don't run together" {
  place = each(Place.all)
  for key in [shift_tab, home, page_down, f5, ctrl_a, pasted_zero, direction_mark] {
    var driver = at_cell(place)
    _ = driver.expect_refused("6{key}5")
  }
}

test "Alt-x or a click on the same dish doesn't make another figure" {
  expect_empty_day_refuses("12{alt("x")}0", "12?0")
  expect_empty_day_refuses("60{click(40, 6)}52", "60?52")
}

test "an Escape that comes with a click still drops the figure" {
  var driver = start_on_saturday(chicken_and_duck())
  expect driver.line_after("60{bare_escape}{click(40, 7)}", "Duck") == "Duck rice [-] - - -"
  expect driver.app.book.value == chicken_and_duck()
}

test "outside a figure, Escape and a quick second key are two keys" {
  var driver = start_on_saturday(chicken_and_duck())
  expect driver.line_after("mc5{bare_escape}d{bare_escape}60\r", "Chicken")
    == "Chicken rice 60 [-] 2.00 5.00"
}

test "a click or the wheel is noticed anywhere along the dish's row, even between its columns" {
  place = each(Place.prepared, Place.quantity)
  mouse = each(Mouse.left_button, Mouse.wheel_down)
  var driver = at_cell(place)
  for column in 1..=80 {
    expect driver.press("{escape}6{mouse.at(column, 6)}5").contains("[6?5_]")
  }
}

type Printable = u8 where ' ' <= it <= '~'
type Column = Int where 1 <= it <= 80
type Row = Int where 1 <= it <= 24

// Something that leaves her in the same cell, if there's one dish.
type Slip =
  | sideways
  | upwards
  | downwards
  | useless(u8)
  | alt(Printable)
  | mouse(Mouse, Column, Row)

fn keys_for(slip: Slip, place: Place) -> Text {
  useless = [shift_tab, home, page_down, f5, ctrl_a, pasted_zero, keypad_5, alt("\r"), alt(down)]
  match slip {
    :sideways => match place {
      :prepared => left
      :price | :quantity => right
      else => f5
    }
    :upwards => up
    :downwards => down
    :useless(choice) => useless[choice % useless.size]
    :alt(key) => alt("{Char(key)}")
    :mouse(mouse, column, row) => mouse.at(column, row)
  }
}

test "whatever leaves her in the cell, the digits on either side of it are refused" (
  place: Place,
  first: Slip,
  others: List<Slip>,
) {
  var driver = at_cell(place)
  before = copy driver.app.book.value
  _ = driver.press("6")
  slips = [first] + others.first_items(3)
  for slip in slips { _ = driver.press(keys_for(slip, place)) }
  expect driver.press("5\r").contains("5_]") and driver.app.typing.text.starts_with("6?")
  expect not driver.app.warning.is_empty()

  // Only an arrow enters what came before it.
  _ = driver.press(escape)
  expect driver.app.book.value == before
    or driver.app.book.value == with_figure(before, place, 0, 6)
  if not slips.any(slip => slip is :sideways | :upwards | :downwards) {
    expect driver.app.book.value == before
  }
}
