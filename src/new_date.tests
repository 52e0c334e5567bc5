// The question that she's asked when the date changes. main.tests has the real clock's part.
import ./driver { Driver, start_on_saturday }
import ./fixtures { chicken_and_duck, days_ago, five_saturdays, friday, saturday, two_dishes }
import ./keys { Mouse, backspace, bare_escape, click, delete, down, escape, left, up }

const question = "It's now Saturday 9 January."

fn at_midnight_after(keys: Str) -> Driver {
  var driver = Driver.new(five_saturdays())
  _ = driver.press(keys)
  driver.app.set_today(saturday)
  driver
}

test "on any screen, t moves both dates, and Escape leaves them" {
  var driver = at_midnight_after("[p]]{each("d", "p", "m")}")
  screen = driver.app.screen
  expect driver.press("").contains(question)

  follows = each(true, false)
  expect not driver.press(if follows { "t" } else { escape }).contains(question)
  expect (driver.app.day, driver.app.plan_day)
    == if follows { (saturday, days_ago(-2)) } else { (days_ago(1), days_ago(-3)) }
  expect driver.app.screen == screen and driver.app.book.value == five_saturdays()
  if screen == :plan { expect driver.app.plan.date == driver.app.plan_day }
}

test "on any screen, t puts the cursor on the first dish's Prepared, and Escape leaves it" {
  var driver = at_midnight_after("60\r52\r50\r{each("d", "p", "m")}")
  if each(true, false) {
    expect driver.line_after("td80\r", "Laksa") == "Laksa 80 [-] 2.00 5.00"
  } else {
    expect driver.line_after("{escape}d", "Otah") == "Otah 50 [-] 0.50 1.50"
  }
}

test "she can quit without answering the question" {
  var driver = at_midnight_after("")
  _ = driver.press("q")
  expect driver.session.has_quit()
}

test "no other key or click does anything until she answers" (char: Char, column: u8, row: u8) {
  var driver = at_midnight_after("60\r{each("d", "p", "m")}")
  asked = driver.press("")
  if char is not 't' | 'q' { driver.session.send_event(:key(:char(char), :plain)) }
  expect driver.press("80\r\tcrhu[]+-sndpm{delete}y{down}") == asked
  for (x, y) in [(5, 5), (5, 6), (5, 7), (Int(column) % 80 + 1, Int(row) % 24 + 1)] {
    expect driver.press("{click(x, y)}{Mouse.wheel_down.at(x, y)}") == asked
  }

  expect driver.app.revision == 1 and driver.app.row == 0 and not driver.session.has_quit()
}

test "the question waits for the figure that she has begun" {
  var driver = at_midnight_after("60\r5")
  expect not driver.press("2").contains(question)
  expect driver.press(each("\r", up, down, "p", "[")).contains(question)
  expect driver.app.book.dishes[0].entries[friday].sold == 52
  expect driver.app.book.marks.is_empty()
}

test "inside a figure, t doesn't answer the question, and no letter marks a day" {
  var driver = at_midnight_after("60\r5")
  letter = each("t", "r", "h", "c", "u")
  expect driver.press(letter).contains("[5{letter}_]")
  expect driver.press(escape).contains(question) and driver.app.revision == 1
}

test "the question waits while a figure is refused, and dropping that doesn't answer it" {
  var driver = at_midnight_after("60\r6")
  expect not driver.press("1\r").contains(question)
  expect driver.press(each(escape, delete, "{backspace}{backspace}")).contains(question)
  expect driver.app.revision == 1
}

test "the key that leaves a quantity doesn't also change it before she answers" {
  var driver = at_midnight_after("p9")
  expect driver.press("0{each("+", "-")}").contains(question)
  expect driver.app.book.dishes[0].wanted[saturday] == 90
}

test "the question waits for a dialog" {
  var driver = at_midnight_after("mc25")
  expect not driver.press("0").contains(question)
  is_confirmed = each(true, false)
  expect driver.press(if is_confirmed { "\r" } else { escape }).contains(question)
  expect driver.app.book.capacity == if is_confirmed { 250 } else { 200 }
}

test "the morning after, Escape answers the question, and she can type over the last figure" {
  var driver = start_on_saturday(chicken_and_duck())
  _ = driver.press("12{left}")
  driver.app.set_today(days_ago(-2))
  expect driver.line_after("{each(escape, bare_escape)}7\r", "Chicken")
    == "Chicken rice 7 [-] 2.00 5.00"
}

test "if the clock is set back, a day that's now to come takes no figures, and she can leave it" {
  var driver = Driver.new(two_dishes())
  driver.app.set_today(days_ago(2))
  expect driver.press("").contains("It's now Wednesday 6 January.")
  _ = driver.press(escape)
  expect driver.press("60\r").contains("hasn't come yet") and driver.app.book.value == two_dishes()
  _ = driver.press(escape)
  expect driver.press("[[").contains("Wednesday 6 Jan 2027, today")
}
