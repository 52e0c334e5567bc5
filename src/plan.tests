import ./book { BatchSize, Dollars, Price }
import ./fixtures {
  days_ago, dishes_with, five_saturdays, nearly_all_sellouts, record_saturdays, saturday,
  two_dishes,
}

fn suggestions(book: Book) -> List<Int> { make(book, saturday).lines.map(line => line.suggested()) }

test "a batch is suggested only if it's expected to bring in more than it costs" {
  var book = five_saturdays()

  // The seventh batch sells on two days in five, so at $5 it just covers a cost of $2.
  expect suggestions(book)[0] == 60
  book.dishes[0].recipe.cost = 1.99
  expect suggestions(book)[0] == 70
  book.dishes[0].recipe.cost = 0
  expect suggestions(book)[0] == 80
  book.dishes[0].recipe.cost = 5
  expect suggestions(book)[0] == 0
}

test "sellouts raise the suggestion above what the same sales would give with leftovers" {
  var book = two_dishes()
  record_saturdays(edit book.dishes[0], [(40, 40), (40, 40), (40, 40), (90, 60), (90, 80)])

  // The best mix has 80, and the dish often sold out, so it gets an extra batch.
  expect make(book, saturday).lines[0].mix_batches == 8 and suggestions(book)[0] == 90
  record_saturdays(edit book.dishes[0], [(90, 40), (90, 40), (90, 40)])
  expect suggestions(book)[0] == 40
}

test "a dish that always sold out is flagged, and gets one more batch as a trial" {
  lines = make(five_saturdays(), saturday).lines
  expect lines[1].evidence == :always_sold_out
    and lines[1].suggested() == 75
    and lines[1].is_trial()
  expect lines[0].evidence == :enough and not lines[0].is_trial()
}

test "only a suggestion past the best day's sellout is a trial" {
  var book = five_saturdays()
  book.capacity = 100
  expect suggestions(book)[1] == 50 and not make(book, saturday).lines[1].is_trial()

  // A whole batch passes the best day's 80, but that day had food left, so the demand is known.
  book.dishes[0].recipe.batch = 100
  _ = book.dishes.pop()
  expect suggestions(book) == [100] and not make(book, saturday).lines[0].is_trial()
}

test "closing one of five days leaves the history too thin" {
  var book = five_saturdays()
  book.toggle(days_ago(6), :closed)
  expect make(book, saturday).lines.all(line => line.evidence == :too_thin)
  expect suggestions(book) == [0, 0]
}

test "a tight capacity goes to the batches that earn most" {
  var book = five_saturdays()
  book.capacity = 100
  expect suggestions(book) == [50, 50]
  expect make(book, saturday).lines[0].ideal_batches == 6
  book.capacity = 9
  expect suggestions(book) == [0, 0]
}

test "what she types is rounded up to whole batches" {
  var book = five_saturdays()
  book.dishes[0].wanted[saturday] = each(41, 50)
  line = make(book, saturday).lines[0]
  expect line.batches() == 5 and line.portions() == 50 and line.suggested() == 60
}

test "what she typed for another day doesn't count" {
  var book = five_saturdays()
  book.dishes[0].wanted[days_ago(each(0, -8))] = 10
  expect make(book, saturday).lines[0].portions() == 60
}

test "room is set aside for a dish that only she can judge" {
  var book = five_saturdays()
  book.dishes[1].entries.clear()
  book.dishes[1].wanted[saturday] = 160
  expect suggestions(book) == [20, 0]
  book.dishes[1].wanted[saturday] = 9999
  expect suggestions(book) == [0, 0]
}

type Small = Int where 1 <= it <= 30

// With no sellouts, the estimate is just the past days, so each plan can be tried on them.
fn replayed_profit(recipe: Recipe, demands: [Small], portions: Int) -> Int {
  demands.sum(wanted => min(wanted, portions) * recipe.price.units - portions * recipe.cost.units)
}

type Trade { batch: Small, cost: Small, price: Small, demands: [Small; 6] }

test "no other plan would have earned more on the past days" (trades: [Trade; 2], room: Small) {
  var book = two_dishes()
  book.capacity = room * 2
  for at, trade in trades {
    edit dish = book.dishes[at]
    dish.recipe.batch = (trade.batch + 2) / 3
    dish.recipe.cost = Dollars.units(trade.cost)
    dish.recipe.price = Dollars.units(trade.price * 3)
    record_saturdays(edit dish, trade.demands.map(sold => (Portions(99), Portions(sold))))
  }

  [first, second] = book.dishes.map(dish => dish.recipe) else panic("there are two dishes")
  suggested = suggestions(book)
  earned = replayed_profit(first, trades[0].demands, suggested[0])
    + replayed_profit(second, trades[1].demands, suggested[1])
  for a in 0..=book.capacity by first.batch {
    for b in 0..=book.capacity - a by second.batch {
      expect replayed_profit(first, trades[0].demands, a)
          + replayed_profit(second, trades[1].demands, b)
        <= earned
    }
  }
}

test "she's never told to make less of a dish that always sold out, if it pays and fits" (
  sellouts: [Small; 5],
  batch: BatchSize,
  cost: Price,
) {
  var book = two_dishes()
  book.capacity = 9999
  book.dishes[0].recipe = Recipe { name: "Laksa", cost, price: 999.99, batch }
  record_saturdays(edit book.dishes[0], sellouts.map(sold => (Portions(sold), Portions(sold))))
  if cost < 999.99 { expect sellouts.all(sold => suggestions(book)[0] > sold) }
}

test "often is more than half of five or more days, but not all" {
  for (sellouts, others, expected) in [
    (3, 1, Evidence.too_thin),
    (2, 3, :enough),
    (3, 2, :often_sold_out),
    (4, 1, :often_sold_out),
    (5, 0, :always_sold_out),
    (15, 15, :enough),
    (16, 40, :often_sold_out),  // Only the latest 30 count.
  ] {
    days: List<(Portions, Portions)> =
      List.filled_by(sellouts + others, week => (50, if week < sellouts { 50 } else { 45 }))
    expect make(dishes_with(["Laksa"], days), saturday).lines[0].evidence == expected
  }
}

test "an extra batch never takes room from the best mix, or from a dish that only she can judge" {
  var book = dishes_with(["Laksa", "Otah", "Satay"], nearly_all_sellouts(), 130)
  record_saturdays(edit book.dishes[1], [(90, 50); 30])
  book.dishes[2].entries.clear()
  expect suggestions(book) == [60, 50, 0]
  book.dishes[2].wanted[saturday] = 21
  expect suggestions(book) == [50, 50, 0]

  // The room of a dish with enough history isn't offered to the others.
  book.dishes[1].wanted[saturday] = 0
  expect suggestions(book) == [50, 50, 0]
}

test "an extra batch that doesn't fit leaves the room for a smaller one below it" {
  var book = dishes_with(["Laksa", "Otah"], nearly_all_sellouts(), 110)
  book.dishes[0].recipe.batch = 25
  expect suggestions(book) == [50, 60]
}

test "a suggestion of nothing gets no extra batch, and one of just the most that was sold does" {
  var book = dishes_with(["Laksa"], [(40, 40), (40, 40), (40, 40), (60, 50), (60, 50)])
  expect suggestions(book) == [60]
  book.dishes[0].recipe.cost = 5
  expect suggestions(book) == [0]
}
