// What a limit on selling out does to the Plan screen and the prep list.
import ./book { Limit, Portions, Recipe }
import ./driver { Driver, start_on_plan }
import ./fixtures {
  best_day_sold_out, dishes_with, nearly_all_sellouts, record_saturdays, usual_history, with_limits,
}
import ./keys { down }

fn limits_cost(edit driver: Driver) -> Text {
  screen = driver.press("")
  after = screen.cut_text("Limits cost ").1 else return "none"
  copy (after.words().first() else panic("there's no amount"))
}

test "a quantity over the limit is flagged as she types, and on the list" {
  var driver = start_on_plan(with_limits(dishes_with(["Chicken rice"], usual_history), [20]))
  expect driver.line_after("55", "Chicken").contains(" 70 [55_] 50%! ")
  expect driver.press("").contains("Limit 20%: 70 portions would meet it.")
  expect limits_cost(edit driver) == "$5"
  expect driver.saved_list().lines()[2..] == [
    "[ ] Chicken rice  6 batches of 10  60 portions",
    "",
    "Total: 60 of the stall's 300 portions",
    "",
    "Chicken rice: may sell out more often than your limit of 20%",
  ]

  expect driver.line_after("61", "Chicken").contains("[61_] 20% ")
  expect driver.saved_list().ends_with("Total: 70 of the stall's 300 portions\n")
  expect driver.line_after("0", "Chicken").contains("[0_] -! ")
  expect driver.saved_list().ends_with("limit of 20%\n")
}

test "a range is judged by its top" {
  (limit, figure) = each((Limit(16), "0-17%!"), (Limit(17), "0-17%"))
  var driver = start_on_plan(with_limits(dishes_with(["Laksa"], best_day_sold_out), [limit]))
  expect driver.line_after("60", "Laksa").contains(" {figure} ")
}

test "thin history is flagged, and the list's warnings are in menu order" {
  var book = dishes_with(["A", "B"], usual_history, 100)
  book.dishes[0].entries.clear()
  var driver = start_on_plan(with_limits(book, [20, 20]))
  expect driver.press("").contains("Limit 20%: history can't tell what meets it.")
  expect driver.line_after("35\r", " A ") == "A too thin - 40 ?! ? ?"
  expect driver.line_after("", " B ") == "B 10 days 60 [60] 50%! 5 $277"
  expect limits_cost(edit driver) == "$0"
  expect driver.saved_list().lines().last_items(2) == [
    "A: may sell out more often than your limit of 20%",
    "B: may sell out more often than your limit of 20%",
  ]
}

// Returns the dish's row, and what limits cost.
fn row_and_cost(days: [(Portions, Portions)], limit: Limit?) -> Text {
  var driver = start_on_plan(with_limits(dishes_with(["Laksa"], days), [limit]))
  row = driver.line_after("", "Laksa")
  "{row}; {limits_cost(edit driver)}"
}

test "a limit raises the suggestion to the fewest batches that meet it" {
  expect row_and_cost(usual_history, none) == "Laksa 10 days 60 [60] 50% 5 $277; none"
  expect row_and_cost(usual_history, 80) == "Laksa 10 days 60 [60] 50% 5 $277; $0"
  expect row_and_cost(usual_history, 50) == "Laksa 10 days 60 [60] 50% 5 $277; $0"
  expect row_and_cost(usual_history, 20) == "Laksa 10 days 70 [70] 20% 12 $292; $5"
  expect row_and_cost(usual_history, 19) == "Laksa 10 days 80 [80] 10% 20 $299; $18"
  expect row_and_cost(usual_history, 9) == "Laksa 10 days 90 [90] 0% 30 $302; $35"
}

test "sellouts count toward the chance" {
  days: List<(Portions, Portions)> = [(40, 40), (40, 40), (80, 35), (80, 45), (80, 55), (80, 65)]
  expect row_and_cost(days, 30) == "Laksa 6 days 60 [60] 28% 10 $251; $0"
  expect row_and_cost(days, 20) == "Laksa 6 days 70 [70] 0% 18 $258; $13"
}

test "a need stops at the first batch past the best day's sellout" {
  expect row_and_cost(best_day_sold_out, none) == "Laksa 6 days 40 [40] 50% 3 $187; none"
  expect row_and_cost(best_day_sold_out, 17) == "Laksa 6 days 50 [50] 17% 9 $204; $3"
  expect row_and_cost(best_day_sold_out, 16)
    == "Laksa 6 days try 60 [60] 0-17%! 18-19 $204-212; $15"
  expect row_and_cost([(50, 50); 5], 20)
    == "Laksa all sold out try 60 [60] 0-100%! 0-10 $250-300; $0"
}

// Returns the suggestion and the chance for two dishes with the usual history, and what limits
// cost.
fn suggestions_and_cost(capacity: Portions, limits: [Limit?]) -> Text {
  var driver = start_on_plan(with_limits(dishes_with(["A", "B"], usual_history, capacity), limits))
  var found = List<Text>()
  for name in ["A", "B"] {
    row = driver.line_after("", " {name} ")
    [_, _, _, suggested, _, chance, ..] = row.words().list() else panic("{row} is too short")
    expect driver.press("").contains("There was no room") == chance.ends_with("!")
    found.push("{suggested} {chance}")
    _ = driver.press(down)
  }

  "{found.join(", ")}; {limits_cost(edit driver)}"
}

test "needs are reserved in menu order, and one that doesn't fit competes like any other" {
  expect suggestions_and_cost(120, [none, 10]) == "40 100%, 80 10%; $55"
  expect suggestions_and_cost(160, [10, 10]) == "80 10%, 80 10%; $36"
  expect suggestions_and_cost(150, [10, 10]) == "80 10%, 60 50%!; $18"
  expect suggestions_and_cost(80, [9, 20]) == "10 100%!, 70 20%; $58"
}

test "an extra batch only gets the room that the reserved ones leave" {
  has_room = each(true, false)
  var book = dishes_with(["A", "B"], usual_history, if has_room { 130 } else { 120 })
  record_saturdays(edit book.dishes[0], nearly_all_sellouts())
  var driver = start_on_plan(with_limits(book, [none, 20]))
  expect driver.line_after("", " A ")
    .starts_with("A often sold out {if has_room { "try 60" } else { "50" }} ")
  expect driver.line_after("", " B ").starts_with("B 10 days 70 ")
  expect limits_cost(edit driver) == "$5"
}

test "the mix without limits doesn't get the room that's set aside for thin history" {
  var book = dishes_with(["A", "B"], usual_history, 100)
  book.dishes[0].entries.clear()
  var driver = start_on_plan(with_limits(book, [none, 20]))
  expect limits_cost(edit driver) == "$5"
  expect driver.line_after("80", " B ").starts_with("B 10 days 20 ")
  expect limits_cost(edit driver) == "$0"
}

test "the largest cost is shown in full, beside the other totals" {
  var book = dishes_with(["A", "B"], [(9999, 0); 5], 9999)
  book.dishes[0].recipe = Recipe { name: "A", cost: 999.99, price: 999.99, batch: 9980 }
  book.dishes[1].entries.clear()
  var driver = start_on_plan(with_limits(book, [1]))
  screen = driver.words_after("9999\r10")
  expect screen.contains("9971 over capacity Limits cost $9979900 No forecast for 1 dish")
}

test "the longest advice fits under a limit, even if the totals take an extra row" {
  days: List<(Portions, Portions)> = [
    (9000, 9000),
    (1000, 1000),
    (1000, 1000),
    (9000, 2000),
    (9000, 3000),
  ]
  var book = dishes_with(["A", "B", "C", "D", "E", "F"], days, 9999)
  book.dishes[0].recipe = Recipe { name: "A", cost: 450, price: 500, batch: 10 }
  var driver = start_on_plan(with_limits(book, [10]))
  screen = driver.press("")
  expect not screen.lines()[12].contains("Batches") and screen.contains("Limit 10%")
  expect screen.contains("3 of 5 days sold out.") and screen.contains("Try 9010 to find out more.")
}
