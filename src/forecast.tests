import ./book { Book, Portions, Recipe }
import ./fixtures { five_saturdays, record_saturdays, saturday }

fn summary(found: Forecast?) -> Text {
  forecast = found else return "none"
  "{forecast.waste.portions()} {forecast.waste_cost.dollars()} {forecast.takings.dollars()} {forecast.profit.dollars()}"
}

fn with_quantity(take book: Book, dish: Size, portions: Portions) -> Text {
  book.dishes[dish].wanted[saturday] = portions
  summary(of_line(plan.make(book, saturday).lines[dish]))
}

test "waste and takings are averages over the similar days" {
  expect with_quantity(five_saturdays(), 0, 0) == "0 $0 $0 $0"
  expect with_quantity(five_saturdays(), 0, 40) == "0 $0 $200 $120"
  expect with_quantity(five_saturdays(), 0, 60) == "6 $12 $270 $150"
  expect with_quantity(five_saturdays(), 0, 200) == "140 $280 $300 -$100"
}

test "past the sellouts, the forecast is a range" {
  expect with_quantity(five_saturdays(), 1, 50) == "0 $0 $75 $50"
  expect with_quantity(five_saturdays(), 1, 100) == "0-50 $0-25 $75-150 $25-100"
  expect with_quantity(five_saturdays(), 1, 200) == "0-150 $0-75 $75-300 -$25 to $200"
}

test "thin history has no forecast, and is left out of the total" {
  var book = five_saturdays()
  expect summary(of_plan(plan.make(book, saturday))) == "6-31 $12-25 $345-383 $188-225"

  book.dishes[1].entries.clear()
  book.dishes[1].wanted[saturday] = 50
  expect with_quantity(book, 1, 50) == "none"
  expect summary(of_plan(plan.make(book, saturday))) == "6 $12 $270 $150"
}

test "a dish with no forecast doesn't hide those below it" {
  var book = five_saturdays()
  book.dishes[0].entries.clear()
  book.dishes[0].wanted[saturday] = 50
  expect summary(of_plan(plan.make(book, saturday))) == "0-25 $0-13 $75-113 $38-75"
}

test "the largest figures don't overflow" {
  var book = five_saturdays()
  book.dishes[0].recipe = Recipe { name: "Crab", cost: 999.99, price: 999.99, batch: 9998 }
  record_saturdays(edit book.dishes[0], [(9999, 9999); 5])
  expect with_quantity(book, 0, 9999) == "0-9997 $0-9996900 $9998900-19995800 -$9996900 to $0"
}
