import ./book { Book }
import ./driver { Driver }
import ./fixtures { days_ago, dishes_with, record, saturday, two_dishes, usual_history }
import ./keys { clear_field, delete, down, escape, up }

fn after_adding_laksa_and_satay() -> Driver {
  var driver = Driver.new(Book { capacity: 200 })
  _ = driver.press("nLaksa\r2\r4.5\r10\rnSatay\r.3\r.8\r50\r")
  driver
}

test "a new stall is asked for its capacity, and then for a dish" {
  var driver = Driver.new(Book {})
  expect driver.press("").contains("How many portions")
  expect driver.press("lots\r").contains("whole number")
  screen = driver.press("{clear_field}250\r")
  expect screen.contains("250 portions a day") and screen.contains("Press n to add one")
}

test "a dish is added and changed" {
  var driver = after_adding_laksa_and_satay()
  expect driver.line_after("", "Satay") == "Satay 0.30 0.80 50 none -"
  expect driver.line_after("{up}\r\r\r{clear_field}5\r\r", "Laksa") == "Laksa 2.00 5.00 10 none -"
}

test "a dish that's refused stays in its dialog, and Escape drops it" {
  var driver = after_adding_laksa_and_satay()
  expect driver.press("nlaksa\r1\r2\r3\r").contains("already has that name")
  expect not driver.press(escape).contains("New dish")
  expect driver.app.book.dishes.size == 2
}

test "a dish is removed only after y" {
  var driver = after_adding_laksa_and_satay()
  expect driver.press(delete).contains("Satay and all of its history")
  expect driver.press(escape).contains("Satay")
  expect not driver.press("{delete}y").contains("Satay")
  expect driver.press("{delete}y").contains("no dishes yet")
}

test "removing a dish selects the one above, and u puts it back and selects it" {
  book = dishes_with(["Chicken rice", "Duck rice", "Pork rice"], usual_history)
  var driver = Driver.new(book)
  expect not driver.press("m{down}{delete}y").contains("Duck rice") and driver.app.row == 0
  expect driver.app.book.dishes == [book.dishes[0], book.dishes[2]]
  _ = driver.press("u")
  expect driver.app.book.value == book and driver.app.row == 1
}

test "a limit is a whole percent from 1 to 99, for the selected dish alone" {
  var driver = after_adding_laksa_and_satay()
  expect driver.press("l{each("0", "100", "12.5", "2o")}\r").contains("A limit is a whole number")
  expect driver.app.book.dishes.all(dish => dish.limit is none)
  expect driver.line_after("{clear_field}20\r", "Satay") == "Satay 0.30 0.80 50 20% -"
  expect driver.app.book.dishes[0].limit is none
}

test "Escape keeps a limit, a blank removes it, and u brings it back" {
  var driver = after_adding_laksa_and_satay()
  expect driver.press("l20\rl").contains("The limit for Satay is now: 20%")
  expect driver.line_after("5{escape}", "Satay").contains("20%")
  expect driver.line_after("l\r", "Satay").contains("none")
  expect driver.line_after("u", "Satay").contains("20%")
}

test "l does nothing with no dishes, or on another screen" {
  var empty = Driver.new(Book { capacity: 200 }), driver = after_adding_laksa_and_satay()
  _ = empty.press("l")
  _ = driver.press(each("dl", "pl"))
  expect empty.app.dialog is none and driver.app.dialog is none
}

test "sellouts are counted over the open days with some prepared and the sales entered" {
  var book = two_dishes()
  edit dish = book.dishes[0]
  for ago in [0, 1, 4] { record(edit dish, days_ago(ago), 50, 50) }
  for ago in [2, 3] { record(edit dish, days_ago(ago), 50, 40) }
  record(edit dish, days_ago(5), 50, none)
  record(edit dish, days_ago(6), 0, 0)
  book.toggle(days_ago(1), :rain)
  book.toggle(days_ago(4), :closed)

  var driver = Driver.new(book)
  expect driver.line_after("m", "Laksa") == "Laksa 2.00 5.00 10 none 2 of 4"
  expect driver.line_after("", "Otah") == "Otah 0.50 1.50 25 none -"
}

test "sellouts are counted over the latest 30 days up to today, in whatever order they were entered" {
  var book = two_dishes()

  // These run from tomorrow back to 41 days ago. Those from 20 days ago sold out.
  for step in 0..43 {
    ago = step * 17 % 43 - 1
    record(edit book.dishes[0], days_ago(ago), 50, if ago >= 20 { 50 } else { 0 })
  }

  for ago in [3, 4] { book.toggle(days_ago(ago), :closed) }
  var driver = Driver.new(book)
  expect driver.line_after("[[m", "Laksa").ends_with(" 12 of 30")
  driver.app.set_today(saturday)
  expect driver.line_after(escape, "Laksa").ends_with(" 11 of 30")
}

test "a dialog refuses a figure with a stray key inside" {
  // These are the keys before and after the figure: the capacity, a limit, a cost, a price and a
  // batch.
  (before, after) =
    each(("c", "\r"), ("l", "\r"), ("\r\r", "\r\r\r"), ("\r\r\r", "\r\r"), ("\r\r\r\r", "\r"))
  for code in 32..127 {
    stray = Char(u8(code))
    if stray.is_digit() or stray == '.' { continue }
    var driver = Driver.new(two_dishes())
    _ = driver.press("m{before}{clear_field}4{stray}1{after}")
    expect driver.app.revision == 0 and not driver.app.warning.is_empty()
  }
}
