// Follows a saved list into that day's Prepared.
import time { Date }
import ./book { Book, Dish, Entry, Portions, Recipe }
import ./driver { Driver, start_on_saturday }
import ./fixtures {
  chicken_and_duck, days_ago, dishes_with, friday, record, saturday, usual_history,
}
import ./keys { clear_field, down, right }
import ./plan

fn prepared_on(driver: Driver, date: Date) -> Text {
  driver.app.book.dishes
    .map(dish => dish.entries.get(date).map(it => "{it.prepared}") else "-")
    .join(" ")
}

// Presses the keys on Friday's Plan, and then starts again on Saturday.
fn saturday_after(book: Book, keys: Str) -> Driver {
  var driver = Driver.new(book)
  _ = driver.press("p{keys}")
  start_on_saturday(driver.app.book.value)
}

test "the list's whole batches are filled in, so she enters only what she sold" {
  var driver = saturday_after(chicken_and_duck(), "{down}65s")
  expect prepared_on(driver, friday) == "- -"
  expect driver.line_after("", "Chicken") == "Chicken rice [60] - 2.00 5.00"
  expect driver.line_after("", "Duck") == "Duck rice 70 - 2.00 5.00"

  expect driver.line_after("{right}60{down}52\r", "Chicken")
    == "Chicken rice [60] 60 2.00 5.00 sold out $300.00"
  expect driver.line_after("", "Duck") == "Duck rice 70 52 2.00 5.00 18 $260.00"
  expect driver.line_after("", "Profit") == "Left over 18 Takings $560.00 Profit $300.00"
}

test "Enter and Tab go down the sales of the dishes that a list filled in" {
  var driver = saturday_after(chicken_and_duck(), "{down}70s")
  key = each("\r", "\t")
  expect driver.line_after("{right}60{key}52{key}", "Chicken")
    == "Chicken rice [60] 60 2.00 5.00 sold out $300.00"
  expect driver.line_after("", "Duck") == "Duck rice 70 52 2.00 5.00 18 $260.00"
  expect driver.line_after("", "Profit") == "Left over 18 Takings $560.00 Profit $300.00"
}

test "saving again brings Prepared up to date, and changing the plan or the marks doesn't" {
  driver = saturday_after(chicken_and_duck(), "s80s90\rr")
  expect driver.app.book.dishes[0].wanted[saturday] == 90
  expect driver.app.book.marks_on(saturday).is_rainy and prepared_on(driver, saturday) == "80 60"
}

test "one u takes back a list that was saved twice" {
  var driver = start_on_saturday(chicken_and_duck())
  expect driver.line_after("p[ssd", "Chicken") == "Chicken rice [60] - 2.00 5.00"
  expect prepared_on(driver, saturday) == "60 60"
  expect driver.press("u").contains("Undone.") and driver.app.book.value == chicken_and_duck()
  expect driver.press("u").contains("nothing to undo")
}

test "u leaves the quantity that s entered" {
  var driver = Driver.new(chicken_and_duck())
  _ = driver.press("ps75su")
  expect prepared_on(driver, saturday) == "60 60"
  expect driver.app.book.dishes[0].wanted[saturday] == 75
}

test "an undecided dish stops the whole list, and one with no portions gets 0" {
  var book = chicken_and_duck()
  book.dishes.push(Dish { recipe: Recipe { ..book.dishes[0].recipe, name: "Braised egg" } })
  var driver = Driver.new(book)
  expect driver.press("ps").contains("Not saved") and driver.app.book.value == book
  expect prepared_on(saturday_after(book, "s{down}{down}0s"), saturday) == "60 60 0"
}

test "a list that's over the capacity fills in nothing" {
  var driver = Driver.new(Book { ..chicken_and_duck(), capacity: 100 })
  expect driver.press("p60\r60s").contains("Not saved") and prepared_on(driver, saturday) == "- -"
}

test "a day that was filled in only counts for a dish once its sales are entered" {
  var driver = saturday_after(chicken_and_duck(), "s")
  expect driver.line_after("{right}60m", "Chicken").ends_with(" 1 of 11")
  expect driver.line_after("", "Duck").ends_with(" 0 of 10")
  expect driver.press("p]]]]]]").contains("Saturday 16 Jan 2027")
  expect driver.line_after("", "Chicken").starts_with("Chicken rice 11 days")
  expect driver.line_after("", "Duck").starts_with("Duck rice 10 days")
}

test "she can correct Prepared on Days, which still stops at today" {
  var driver = saturday_after(chicken_and_duck(), "s]]]]]]]s")
  expect driver.press("55\r]").contains("hasn't come yet")
  expect prepared_on(driver, saturday) == "55 60" and prepared_on(driver, days_ago(-8)) == "60 60"
}

test "a new entry takes the menu's cost and price, and an old one keeps its own" {
  var book = chicken_and_duck()
  book.dishes[1].entries[saturday] = Entry { prepared: 40, cost: 1, price: 9 }
  driver = saturday_after(book, "m\r\r\r{clear_field}5.10\r\rps")
  expect driver.app.book.dishes.map(dish => dish.entries[saturday])
    == [Entry { prepared: 60, cost: 2, price: 5.10 }, Entry { prepared: 60, cost: 1, price: 9 }]
}

test "whatever a dish has sold, it keeps its figures, and the list is saved" {
  var book = chicken_and_duck()
  sold = each(60, 61)
  record(edit book.dishes[0], saturday, 100, Portions(sold))
  var driver = start_on_saturday(book)
  _ = driver.press("p[s")
  expect prepared_on(driver, saturday) == "100 60"
  expect driver.app.book.dishes[0].entries[saturday].sold == some(Portions(sold))
  expect driver.app.list_to_save?.portions() == some([60, 60])
}

test "saving today's list neither erases a sellout nor makes one" {
  var book = chicken_and_duck()
  record(edit book.dishes[0], saturday, 50, 50)
  record(edit book.dishes[1], saturday, 100, 60)
  var driver = start_on_saturday(book)
  message = driver.words_after("p[s")
  expect driver.app.list_to_save?.portions() == some([60, 60]) and driver.app.book.value == book
  expect message.contains(
    "Prepared was kept for Chicken rice, Duck rice, whose sales were already entered. 0-9 type"
  )
  expect driver.line_after("m", "Chicken").ends_with(" 1 of 11")
  expect driver.line_after("", "Duck").ends_with(" 0 of 11")
  expect driver.press("u").contains("nothing to undo")
}

test "sales of 0 keep a dish's figures too, and the other dishes are filled in" {
  var book = chicken_and_duck()
  record(edit book.dishes[0], saturday, 50, 0)
  record(edit book.dishes[1], saturday, 100, none)
  var driver = start_on_saturday(book)
  _ = driver.press("p[s")
  expect driver.app.book.dishes[0] == book.dishes[0] and prepared_on(driver, saturday) == "50 60"
  expect driver.press("u").contains("Undone.") and driver.app.book.value == book
}

test "after midnight, s only fills in Prepared if it leaves a quantity that she had begun" {
  has_begun = each(true, false)
  var driver = Driver.new(chicken_and_duck())
  _ = driver.press(if has_begun { "p75" } else { "p" })
  driver.app.set_today(saturday)
  expect driver.press("s").contains("It's now Saturday")
  expect driver.press("").contains("Prepared was filled in") == has_begun
  expect prepared_on(driver, saturday) == if has_begun { "80 60" } else { "- -" }
}

test "the plan on screen is current after a save, even if the day has sales" {
  var book = chicken_and_duck()
  record(edit book.dishes[0], saturday, 100, 60)
  var driver = start_on_saturday(book)
  _ = driver.press("p[{each("s", "75s", "su", "s]]]]]]]")}")
  expect driver.app.plan.value == plan.make(driver.app.book.value, driver.app.plan_day)
}

test "she's told that Prepared was filled in, and only of the figures that it replaced" {
  var driver = start_on_saturday(chicken_and_duck())
  expect driver.line_after("p[s", "Prepared") == "Prepared was filled in."
  expect driver.line_after("s", "Prepared") == "Prepared was filled in."
  expect driver.line_after("d{down}55ps", "Prepared")
    == "Prepared was filled in. It replaced 55 for Duck rice. Press u to undo."
  expect not driver.press("u").contains("filled in") and prepared_on(driver, saturday) == "60 55"
  expect not driver.press("300s").contains("filled in")
}

test "she's told of a dish that kept its figures, if its Prepared differs from the list" {
  var book = chicken_and_duck()
  differs = each(true, false)
  record(edit book.dishes[0], saturday, if differs { 100 } else { 60 }, 60)
  record(edit book.dishes[1], saturday, 50, none)
  var driver = start_on_saturday(book)
  kept = if differs {
    ", but kept for Chicken rice, whose sales were already entered"
  } else {
    ""
  }

  expect driver.words_after("p[s")
    .contains("Prepared was filled in{kept}. It replaced 50 for Duck rice. Press u to undo.")
}

test "with a long menu, the whole message shows, and names every dish that kept its figures" {
  names = List.filled_by(20, at => "Hainanese chicken rice set {at}")
  var book = dishes_with(names.map(name => name[..]), usual_history, 2000)
  kept = each(4, 16)
  for at in 0..20 {
    record(edit book.dishes[at], saturday, 100, if at < kept { 70 } else { none })
  }

  var driver = start_on_saturday(book)
  expect driver.words_after("p[s").contains(
    "kept for {names[..kept].join(", ")}, whose sales were already entered. "
      + "It replaced 100 for {names[kept]}, 100 for {names[kept + 1]}, 100 for {names[kept + 2]} "
      + "and {17 - kept} more. Press u to undo. 0-9 type"
  )
}
