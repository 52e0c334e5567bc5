// Follows what she types in a cell into the book, on Days and Plan.
import ./driver { Driver, down, escape, start_on_saturday }
import ./fixtures { chicken_and_duck, record, saturday }

test "Down on the last dish enters its figure, and what she types straight on is refused" {
  var driver = start_on_saturday(chicken_and_duck())
  screen = driver.press("{down}12{down}0\r")
  expect screen.contains("[12?0_]") and screen.contains("whole number")
  expect driver.line_after(escape, "Duck") == "Duck rice [12] - 2.00 5.00"
  expect driver.app.book.dishes[1].entries[saturday].prepared == 12
}

fn sold_52_of_60() -> Driver {
  var book = chicken_and_duck()
  record(edit book.dishes[0], saturday, 60, 52)
  start_on_saturday(book)
}

test "correcting a day downwards doesn't join Prepared and Sold" {
  var driver = sold_52_of_60()
  screen = driver.press("45\r40\r")
  expect screen.contains("[45?40_]") and screen.contains("whole number")
  expect driver.line_after(escape, "Chicken") == "Chicken rice [60] 52 2.00 5.00 8 $260.00"
}

test "a Prepared below Sold says to correct Sold first, and Backspace can correct it" {
  var driver = sold_52_of_60()
  expect driver.press("45\r").contains("correct Sold first")
  expect driver.line_after("\x7f\x7f55\r", "Chicken") == "Chicken rice 55 [52] 2.00 5.00 3 $260.00"
  expect not driver.press("56\r").contains("correct Sold first")
}
