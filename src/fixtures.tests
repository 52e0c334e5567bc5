// Books for the tests to start from.
import time { Date }
import ./book { Book, Dish, Entry, Limit, Portions, Recipe }

// Today, in these tests.
pub const friday = Date { year: 2027, month: 1, day: 8 }
pub const saturday = Date { year: 2027, month: 1, day: 9 }

pub fn two_dishes() -> Book {
  Book {
    capacity: 200,
    dishes: [
      Dish { recipe: Recipe { name: "Laksa", cost: 2, price: 5, batch: 10 } },
      Dish { recipe: Recipe { name: "Otah", cost: 0.50, price: 1.50, batch: 25 } },
    ],
  }
}

pub fn days_ago(days: Int) -> Date { friday.plus_days(-days) else panic("that's a date") }

// Records a pair of (prepared, sold) for each of the Saturdays before tomorrow, the latest first.
pub fn record_saturdays(edit dish: Dish, days: [(Portions, Portions)]) {
  for week, (prepared, sold) in days { record(edit dish, days_ago(6 + 7 * week), prepared, sold) }
}

// Laksa has sold from 40 to 80, and otah has always sold out at 50.
pub fn five_saturdays() -> Book {
  var book = two_dishes()
  record_saturdays(edit book.dishes[0], [(100, 40), (100, 50), (100, 60), (100, 70), (100, 80)])
  record_saturdays(edit book.dishes[1], [(50, 50); 5])
  book
}

// Each dish has these Saturdays. It costs $2, sells for $5 and comes in batches of 10.
pub fn dishes_with(names: [Str], days: [(Portions, Portions)], capacity: Portions = 300) -> Book {
  var book = Book { capacity }
  for name in names {
    var dish = Dish { recipe: Recipe { name: copy name, cost: 2, price: 5, batch: 10 } }
    record_saturdays(edit dish, days)
    book.dishes.push(dish)
  }

  book
}

// Gives the first dishes these limits.
pub fn with_limits(take book: Book, limits: [Limit?]) -> Book {
  for at, limit in limits { book.dishes[at].limit = limit }
  book
}

pub const usual_history: List<(Portions, Portions)> =
  [42, 48, 51, 55, 58, 60, 63, 67, 74, 86].map(sold => (Portions(100), Portions(sold)))

// Each is suggested 60 for Saturday.
pub fn chicken_and_duck() -> Book { dishes_with(["Chicken rice", "Duck rice"], usual_history) }

// Their Prepared is entered for Friday, and their sales aren't.
pub fn prepared_60_and_70() -> Book {
  var book = chicken_and_duck()
  record(edit book.dishes[0], friday, 60, none)
  record(edit book.dishes[1], friday, 70, none)
  book
}

pub const best_day_sold_out: List<(Portions, Portions)> = [
  (50, 50),
  (50, 32),
  (50, 35),
  (50, 38),
  (50, 44),
  (50, 46),
]

// It sold out at 50 on 29 days, and sold 51 of 60 on one.
pub fn nearly_all_sellouts() -> List<(Portions, Portions)> {
  List.filled_by(30, week => if week == 29 { (60, 51) } else { (50, 50) })
}

pub fn record(edit dish: Dish, date: Date, prepared: Portions, sold: Portions?) {
  dish.entries[date] = Entry { prepared, sold, cost: dish.recipe.cost, price: dish.recipe.price }
}
