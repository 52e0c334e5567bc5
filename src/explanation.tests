import ./book { BatchSize, Book, Limit, Portions, Price, Recipe }
import ./demand { certain }
import ./fixtures {
  best_day_sold_out, days_ago, dishes_with, five_saturdays, friday, nearly_all_sellouts,
  record_saturdays, saturday, two_dishes, usual_history, with_limits,
}

fn advice_for(book: Book, dish: Size) -> Text { advice(plan.make(book, saturday).lines[dish]) }

test "it says when history is too thin, or always sold out" {
  expect advice_for(two_dishes(), 0).starts_with("History is too thin: 0 of the 5 similar days")
  expect advice_for(five_saturdays(), 1)
    == "Always sold out: demand reached at least 50. Try 75 to find out more."
}

test "it says why the suggestion isn't higher" {
  var book = five_saturdays()
  expect advice_for(book, 0) == "A batch past 60 isn't likely to earn more than it costs."
  book.capacity = 100
  expect advice_for(book, 0) == "With more capacity, it would be 60."
  book.dishes[0].recipe.cost = 6
  expect advice_for(book, 0) == "Not even one batch is likely to cover its cost."
}

test "it says when only the best day sold out" {
  var book = five_saturdays()
  record_saturdays(edit book.dishes[0], [(90, 90)])
  expect advice_for(book, 0).starts_with("The best day sold out at 90, so demand may go higher.")
  expect past_sales(history.similar_days(book, book.dishes[0], saturday)) == "90+ 50 60 70 80"
}

test "the similar days are named" {
  weekday = History { likeness: :same_weekday, days: [] }
  kind = History { likeness: :same_kind, days: [] }
  expect kind_of_days(weekday, saturday, Marks {}) == "dry Saturdays"
  expect kind_of_days(weekday, friday, Marks { is_holiday: true }) == "dry holidays"
  expect kind_of_days(kind, friday, Marks { is_rainy: true }) == "rainy working days"
  expect kind_of_days(kind, days_ago(5), Marks {}) == "dry weekends and holidays"
}

test "a batch that's held back by the limit on portions isn't called unprofitable" {
  var book = two_dishes()
  book.capacity = 9999
  book.dishes[0].recipe.batch = 500
  record_saturdays(edit book.dishes[0], [(9500, 9500); 5])
  expect advice_for(book, 0)
    == "Always sold out: demand reached at least 9500. Another batch would pass the limit of 9999."
}

test "a batch is only called unprofitable if it is" (
  days: [(Portions, Portions); 5],
  batch: BatchSize,
  cost: Price,
  price: Price,
  capacity: Portions,
) {
  var book = two_dishes()
  book.capacity = capacity
  book.dishes[0].recipe = Recipe { name: "Laksa", cost, price, batch }
  record_saturdays(edit book.dishes[0], days.map(((a, b)) => (max(a, b), b)))
  line = plan.make(book, saturday).lines[0]
  known = line.demand else return

  if advice(line).contains("isn't likely to earn") or advice(line).contains("Not even one") {
    sales = known.expected_sales(line.suggested() + batch).high
      - known.expected_sales(line.suggested()).high
    expect sales * price.units <= batch * certain * cost.units
  }
}

test "it says what an extra batch is for, or why there's none" {
  var book = dishes_with(["Laksa"], nearly_all_sellouts())
  expect advice_for(book, 0) == "29 of 30 days sold out.\nTry 60 to find out more."
  book.capacity = 59
  expect advice_for(book, 0) == "29 of 30 days sold out.\nThere was no room to try more."
  book.capacity = 49
  expect advice_for(book, 0)
    == "29 of 30 days sold out.\nWith more capacity, it would be 50. There was no room to try more."
  book.dishes[0].recipe.cost = 5
  expect advice_for(book, 0)
    == "29 of 30 days sold out.\nNot even one batch is likely to cover its cost."
}

test "an extra batch stays within the limit on portions" {
  var book = dishes_with(
    ["Laksa"],
    [(9990, 9990), (9990, 9990), (9990, 9990), (9999, 9991), (9999, 9991)],
    9999,
  )
  expect advice_for(book, 0) == "3 of 5 days sold out.\nAnother batch would pass the limit of 9999."
}

fn line_with(days: [(Portions, Portions)], limit: Limit?, capacity: Portions = 300) -> Line {
  plan.make(with_limits(dishes_with(["Laksa"], days, capacity), [limit]), saturday).lines[0]
}

test "it gives the fewest portions that meet a limit, in whole batches" {
  expect about_limit(line_with(usual_history, none)) is none
  for (limit, portions) in [(99, 50), (80, 50), (79, 60), (20, 70), (19, 80), (1, 90)] {
    expect about_limit(line_with(usual_history, Limit(limit)))
      == "Limit {limit}%: {portions} portions would meet it."
  }

  expect about_limit(line_with([(50, 0); 5], 1)) == "Limit 1%: 10 portions would meet it."
}

test "history can't tell what meets a limit below the last known chance" {
  expect about_limit(line_with(best_day_sold_out, 17)) == "Limit 17%: 50 portions would meet it."
  expect about_limit(line_with(best_day_sold_out, 16))
    == "Limit 16%: history can't tell what meets it."
}

test "a reserved batch that doesn't pay is said not to" {
  expect advice(line_with(usual_history, 50)) == advice(line_with(usual_history, none))
  expect advice(line_with(usual_history, 10))
    == "Batches past 60 are for your limit, at a likely loss."
  expect advice(line_with(best_day_sold_out, 16))
    .ends_with("Batches past 40 are for your limit, at a likely loss. Try 60 to find out more.")
  expect advice(line_with([(50, 1); 5], 10)) == "Its batches are for your limit, at a likely loss."
}

test "a dish that's past the batches that pay isn't said to lack room for a trial" {
  days: List<(Portions, Portions)> = [(20, 20), (20, 20), (20, 20), (90, 30), (90, 80)]
  var book = with_limits(dishes_with(["Laksa"], days, 40), [50])
  book.dishes[0].recipe.cost = 4
  line = plan.make(book, saturday).lines[0]
  expect line.needs_extra_batch() and not line.has_extra_batch
  expect advice(line)
    == "3 of 5 days sold out.\nBatches past 30 are for your limit, at a likely loss."
}

test "it says when there was no room for a need" {
  expect advice(line_with(usual_history, 10, 50)) == "With more capacity, it would be 80."
  expect about_limit(line_with(usual_history, 10, 79))
    == "Limit 10%: 80 portions would meet it. There was no room for 80."
  expect about_limit(line_with([(9999, 9999); 5], 10, 9999))
    == "Limit 10%: history can't tell what meets it. There was no room for 10000."
}
