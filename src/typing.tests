// Follows what she types in a cell into the book, on Days and Plan.
import ./driver { down, escape, start_on_saturday }
import ./fixtures { chicken_and_duck, saturday }

test "Down on the last dish enters its figure, and what she types straight on is refused" {
  var driver = start_on_saturday(chicken_and_duck())
  screen = driver.press("{down}12{down}0\r")
  expect screen.contains("[12?0_]") and screen.contains("whole number")
  expect driver.line_after(escape, "Duck") == "Duck rice [12] - 2.00 5.00"
  expect driver.app.book.dishes[1].entries[saturday].prepared == 12
}
