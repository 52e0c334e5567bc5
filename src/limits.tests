// What a limit on selling out does to the Plan screen and the prep list.
import ./book { Book, Limit }
import ./driver { Driver }
import ./fixtures { best_day_sold_out, dishes_with, usual_history, with_limits }

fn planning(book: Book, limits: [Limit?]) -> Driver {
  var driver = Driver.new(with_limits(book, limits))
  _ = driver.press("p")
  driver
}

fn saved_list(edit driver: Driver) -> Text {
  _ = driver.press("s")
  (driver.app.list_to_save.take() else panic("there's no list")).to_text()
}

test "a quantity over the limit is flagged as she types, and on the list" {
  var driver = planning(dishes_with(["Chicken rice"], usual_history), [20])
  expect driver.line_after("55", "Chicken").contains("[55_] 50%! ")
  expect driver.press("").contains("Your limit is 20%: 70 portions would meet it.")
  expect saved_list(edit driver).lines()[2..] == [
    "[ ] Chicken rice  6 batches of 10  60 portions",
    "",
    "Total: 60 of the stall's 300 portions",
    "",
    "Chicken rice: may sell out more often than your limit of 20%",
  ]

  expect driver.line_after("61", "Chicken").contains("[61_] 20% ")
  expect saved_list(edit driver).ends_with("Total: 70 of the stall's 300 portions\n")
  expect driver.line_after("0", "Chicken").contains("[0_] -! ")
  expect saved_list(edit driver).ends_with("limit of 20%\n")
}

test "a range is judged by its top" {
  (limit, figure) = each((Limit(16), "0-17%!"), (Limit(17), "0-17%"))
  var driver = planning(dishes_with(["Laksa"], best_day_sold_out), [limit])
  expect driver.line_after("60", "Laksa").contains(" {figure} ")
}

test "thin history is flagged, and the list's warnings are in menu order" {
  var book = dishes_with(["A", "B"], usual_history, 100)
  book.dishes[0].entries.clear()
  var driver = planning(book, [20, 20])
  expect driver.press("").contains("Your limit is 20%: history can't tell what would meet it.")
  expect driver.line_after("35\r", " A ") == "A too thin - 40 ?! ? ?"
  expect driver.line_after("", " B ") == "B 10 days 60 [60] 50%! 5 $277"
  expect saved_list(edit driver).lines().last_items(2) == [
    "A: may sell out more often than your limit of 20%",
    "B: may sell out more often than your limit of 20%",
  ]
}
