import ./book { Portions }
import ./fixtures { best_day_sold_out, dishes_with, saturday, usual_history }

fn figures(days: [(Portions, Portions)], quantities: [Portions]) -> Text {
  var book = dishes_with(["Laksa"], days), found = List<Text>()
  book.dishes[0].recipe.batch = 1
  for portions in quantities {
    book.dishes[0].wanted[saturday] = portions
    found.push(of_line(plan.make(book, saturday).lines[0]).figure())
  }

  found.join(" ")
}

test "the chance is that of the last portion, and is 0% once the curve has ended" {
  expect figures(usual_history, [0, 1, 42, 43, 67, 68, 86, 87, 9999])
    == "- 100% 100% 90% 30% 20% 10% 0% 0%"
}

test "the chance is rounded up, and is a range past the best day's sellout" {
  expect figures(best_day_sold_out, [46, 50, 51, 9999]) == "34% 17% 0-17% 0-17%"
  expect figures([(50, 50); 5], [50, 51]) == "100% 0-100%"
}

test "thin history gives no chance, but days that sold nothing do" {
  expect figures([(50, 0); 4], [0, 1]) == "- ?"
  expect figures([(50, 0); 5], [0, 1]) == "- 0%"
}
