// Follows what she types in a cell into the book, on Days and Plan.
import ./driver { Driver, start_on_saturday }
import ./fixtures { chicken_and_duck, record, saturday }
import ./keys { Mouse, alt, backspace, bare_escape, click, delete, down, escape, left, right }

test "Down on the last dish enters its figure, and what she types straight on is refused" {
  var driver = start_on_saturday(chicken_and_duck())
  screen = driver.press("{down}12{down}0\r")
  expect screen.contains("[12?0_]") and screen.contains("whole number")
  expect driver.line_after(escape, "Duck") == "Duck rice [12] - 2.00 5.00"
  expect driver.app.book.dishes[1].entries[saturday].prepared == 12
}

fn sold_52_of_60() -> Driver {
  var book = chicken_and_duck()
  record(edit book.dishes[0], saturday, 60, 52)
  start_on_saturday(book)
}

test "correcting a day downwards doesn't join Prepared and Sold" {
  var driver = sold_52_of_60()
  screen = driver.press("45\r40\r")
  expect screen.contains("[45?40_]") and screen.contains("whole number")
  expect driver.line_after(escape, "Chicken") == "Chicken rice [60] 52 2.00 5.00 8 $260.00"
}

test "a Prepared below Sold says to correct Sold first, and Backspace can correct it" {
  var driver = sold_52_of_60()
  expect driver.press("45\r").contains("correct Sold first")
  expect driver.line_after("{backspace}{backspace}55\r", "Chicken")
    == "Chicken rice 55 [52] 2.00 5.00 3 $260.00"
  expect not driver.press("56\r").contains("correct Sold first")
}

// Types the keys and Enter on an empty day, where that has to be refused, and to change nothing.
fn expect_refused(keys: Str, shown: Str) {
  var driver = start_on_saturday(chicken_and_duck())
  expect driver.press("{keys}\r").contains("[{shown}_]") and not driver.app.warning.is_empty()
  expect driver.line_after(escape, "Chicken") == "Chicken rice [-] - - -"
  expect driver.app.book.value == chicken_and_duck()
}

test "a letter with a use, a minus sign or a seventh character has the figure refused" {
  keys = each("12t0", "12r0", "12u0", "-5", "0000060")
  expect_refused(keys, keys)
}

test "a cost that begins with a comma is refused" {
  var driver = sold_52_of_60()
  screen = driver.press("{right}{right},50\r")
  expect screen.contains("[,50_]") and screen.contains("such as 4.50")
  expect driver.line_after(escape, "Chicken") == "Chicken rice 60 52 [2.00] 5.00 8 $260.00"
}

test "Alt-x or a click on the same dish doesn't make another figure" {
  expect_refused("12{alt("x")}0", "12?0")
  expect_refused("60{click(40, 6)}52", "60?52")
}

test "Left in Prepared enters what came before it, and what she types straight on is refused" {
  var driver = start_on_saturday(chicken_and_duck())
  expect driver.press("12{left}0\r").contains("[12?0_]") and not driver.app.warning.is_empty()
  expect driver.line_after(escape, "Chicken") == "Chicken rice [12] - 2.00 5.00"
}

test "so does Right in Price" {
  var driver = sold_52_of_60()
  screen = driver.press("{right.repeat(3)}4.{right}50\r")
  expect screen.contains("[4.?50_]") and screen.contains("such as 4.50")
  expect driver.line_after(escape, "Chicken") == "Chicken rice 60 52 2.00 [4.00] 8 $208.00"
}

test "once she has done something else, what she types is a new figure" {
  var driver = start_on_saturday(chicken_and_duck())
  _ = driver.press(
    "12{left}{each(escape, backspace, delete, "u", "rr", "{right}{left}", "[]", "pd")}"
  )
  expect driver.line_after("7\r", "Chicken") == "Chicken rice 7 [-] 2.00 5.00"
}

test "after an arrow that went nowhere, a key that changes nothing doesn't start a new figure" {
  var driver = start_on_saturday(chicken_and_duck())
  expect driver.press("12{left}{each("t", "d", "]", "x", alt("x"), left)}0").contains("[12?0_]")
}

test "a click or the wheel that reaches another dish enters the figure, and starts a new one" {
  var driver = start_on_saturday(chicken_and_duck())
  _ = driver.press("60{each(click(40, 7), Mouse.wheel_down.at(40, 6))}52\r")
  expect driver.app.book.dishes.map(dish => dish.entries[saturday].prepared) == [60, 52]
}

test "an Escape that comes with a click still drops the figure" {
  var driver = start_on_saturday(chicken_and_duck())
  expect driver.line_after("60{bare_escape}{click(40, 7)}", "Duck") == "Duck rice [-] - - -"
  expect driver.app.book.value == chicken_and_duck()
}

test "outside a figure, Escape and a quick second key are two keys" {
  var driver = start_on_saturday(chicken_and_duck())
  expect driver.line_after("mc5{bare_escape}d{bare_escape}60\r", "Chicken")
    == "Chicken rice 60 [-] 2.00 5.00"
}
