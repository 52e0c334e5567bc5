// Books for the tests to start from.
import time { Date }
import ./book { Book, Dish, Entry, Portions, Recipe }

// Today, in these tests.
pub const friday = Date { year: 2027, month: 1, day: 8 }

pub fn two_dishes() -> Book {
  Book {
    capacity: 200,
    dishes: [
      Dish { recipe: Recipe { name: "Laksa", cost: 2, price: 5, batch: 10 } },
      Dish { recipe: Recipe { name: "Otah", cost: 0.50, price: 1.50, batch: 25 } },
    ],
  }
}

pub fn days_ago(days: Int) -> Date { friday.plus_days(-days) else panic("that's a date") }

pub fn record(edit dish: Dish, date: Date, prepared: Portions, sold: Portions?) {
  dish.entries[date] = Entry { prepared, sold, cost: dish.recipe.cost, price: dish.recipe.price }
}
