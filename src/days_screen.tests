import ./book { Portions }
import ./driver { Driver }
import ./fixtures {
  chicken_and_duck, days_ago, dishes_with, friday, prepared_60_and_70, record, two_dishes,
  usual_history,
}
import ./keys { delete, down, left, right }

test "a day is entered with digits and Enter alone" {
  var driver = Driver.new(two_dishes())
  expect driver.line_after("60\r52\r50\r50\r", "Laksa") == "Laksa [60] 52 2.00 5.00 8 $260.00"
  expect driver.line_after("", "Otah") == "Otah 50 50 0.50 1.50 sold out $75.00"
  expect driver.line_after("", "Profit") == "Left over 8 Takings $335.00 Profit $190.00"
}

test "the portions prepared can be entered in the morning, and the sales later" {
  var driver = Driver.new(two_dishes())
  expect driver.line_after("60{down}", "Laksa") == "Laksa 60 - 2.00 5.00"
  expect driver.line_after("", "Profit") == "Left over 0 Takings $0.00 Profit $0.00"
}

test "a day can have its own cost and price" {
  var driver = Driver.new(two_dishes())
  expect driver.line_after("60\r50{right}2.2{right}5.5{left}", "Laksa")
    == "Laksa 60 50 [2.20] 5.50 10 $275.00"
}

test "Enter goes down a day's costs and round to the first, and the menu keeps its own" {
  var driver = Driver.new(prepared_60_and_70())
  expect driver.line_after("{right}{right}2.5\r3\r", "Chicken") == "Chicken rice 60 - [2.50] 5.00"
  expect driver.line_after("", "Duck") == "Duck rice 70 - 3.00 5.00"
  expect driver.line_after("m", "Chicken").starts_with("Chicken rice 2.00 ")
  expect driver.line_after("", "Duck").starts_with("Duck rice 2.00 ")
}

test "a dish that wasn't prepared didn't sell out, and a day can make a loss" {
  var book = chicken_and_duck()
  record(edit book.dishes[0], friday, 60, 10)
  record(edit book.dishes[1], friday, 0, 0)

  var driver = Driver.new(book)
  expect driver.line_after("", "Duck") == "Duck rice 0 0 2.00 5.00 0 $0.00"
  expect driver.line_after("", "Profit") == "Left over 50 Takings $50.00 Profit -$70.00"
  expect driver.line_after("m", "Chicken").ends_with(" 0 of 11")
  expect driver.line_after("", "Duck").ends_with(" 0 of 10")
}

test "she can go back to any day, but not past today" {
  var driver = Driver.new(two_dishes())
  expect driver.press("[").contains("Thursday 7 Jan 2027, yesterday")
  expect driver.press("[[t").contains("Friday 8 Jan 2027, today")
  expect driver.press("]").contains("hasn't come yet") and driver.app.day == friday
}

test "an earlier day shows its own figures and totals" {
  var driver = Driver.new(two_dishes())
  expect driver.line_after("60\r52[{left}30\r20{left}", "Laksa")
    == "Laksa [30] 20 2.00 5.00 10 $100.00"
  expect driver.line_after("", "Profit") == "Left over 10 Takings $100.00 Profit $40.00"
  expect driver.line_after("t", "Profit") == "Left over 8 Takings $260.00 Profit $140.00"
}

test "marks belong to one day" {
  var driver = Driver.new(two_dishes())
  expect driver.press("rh").contains("[x] rain  [x] holiday  [ ] closed")
  expect driver.press("[").contains("[ ] rain  [ ] holiday  [ ] closed")
}

test "a closed day takes no figures, and keeps those that it had" {
  var driver = Driver.new(two_dishes())
  expect driver.press("60\rc{each("5", delete)}").contains("marked closed")
  expect driver.line_after("c", "Laksa") == "Laksa 60 [-] 2.00 5.00"
}

test "the days before are listed for the selected dish" {
  var book = two_dishes()
  record(edit book.dishes[0], days_ago(1), 80, 40)
  record(edit book.dishes[0], days_ago(2), 40, 40)
  record(edit book.dishes[0], days_ago(3), 40, none)
  record(edit book.dishes[0], days_ago(4), 9999, 0)
  book.toggle(days_ago(2), :rain)
  book.toggle(days_ago(4), :closed)

  var driver = Driver.new(book)
  expect driver.line_after("", "7 Jan") == "│ Thu 7 Jan 40 of 80 {"█".repeat(13)}{"░".repeat(13)} │"
  expect driver.line_after("", "6 Jan") == "│ Wed 6 Jan rain 40 of 40 {"█".repeat(13)} sold out │"
  expect driver.line_after("", "5 Jan") == "│ Tue 5 Jan ? of 40 │"
  expect driver.line_after("", "4 Jan") == "│ Mon 4 Jan closed │"
  expect driver.line_after(down, "7 Jan") == "│ Thu 7 Jan - │"
}

test "the cursor is still on Sold after she has typed tomorrow's quantities" {
  var driver = Driver.new(two_dishes())
  expect driver.line_after("60\rp90\r50\rd52\r", "Laksa") == "Laksa 60 52 2.00 5.00 8 $260.00"
}

test "undoing a change to the menu leaves Days on its date" {
  var driver = Driver.new(two_dishes())
  expect driver.line_after("[mc300\rdtud", "Jan 2027").starts_with("Friday 8 Jan 2027, today")
}

// A dish's figures at closing time, and whether its Prepared was entered before then.
data Count { sold: u8, left_over: u8, is_filled_in: Bool }

test "at closing time, typing just the missing figures puts each in its place" (
  counts: [Count; 4],
  uses_tab: Bool,
) {
  enter = if uses_tab { "\t" } else { "\r" }
  var morning = dishes_with(["A", "B", "C", "D"], usual_history), evening = copy morning
  var keys = if counts[0].is_filled_in { copy right } else { "" }
  for at, count in counts {
    prepared = Portions(Int(count.sold) + count.left_over)
    record(edit evening.dishes[at], friday, prepared, Portions(count.sold))
    if count.is_filled_in {
      record(edit morning.dishes[at], friday, prepared, none)
    } else {
      keys.add("{prepared}{enter}")
    }

    keys.add("{count.sold}{enter}")
  }

  var driver = Driver.new(morning)
  _ = driver.press(keys)
  expect driver.app.book.value == evening
  expect driver.app.row == 0 and driver.app.figure == :prepared
}
