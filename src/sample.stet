// A made-up stall, for trying the sheet out.
import random
import time { Date }
import ./book { Book, Dish, Entry, Marks, Portions, Recipe }

// `usual` is the demand on a dry working day. She has prepared `habit`, give or take a batch, for
// the last `days` days.
type Story { recipe: Recipe, usual: Int, habit: Int, days: Int }

const stories = [
  Story {
    recipe: Recipe { name: "Chicken rice", cost: 1.90, price: 4.50, batch: 8 },
    usual: 120,
    habit: 136,
    days: 140,
  },
  Story {
    recipe: Recipe { name: "Roast duck rice", cost: 3.10, price: 5.50, batch: 6 },
    usual: 42,
    habit: 60,
    days: 140,
  },
  Story {
    recipe: Recipe { name: "Dumpling soup", cost: 1.20, price: 4.00, batch: 10 },
    usual: 75,
    habit: 30,
    days: 140,
  },
  Story {
    recipe: Recipe { name: "Braised egg", cost: 0.30, price: 0.80, batch: 15 },
    usual: 40,
    habit: 45,
    days: 3,
  },
]

pub fn stall(today: Date) -> Book {
  var rng = random.new(1)
  var stall = Book { capacity: 320, dishes: stories.map(story => Dish { recipe: story.recipe }) }
  for ago in reverse 1..=140 {
    date = today.plus_days(-ago) else panic("it's the year 0")
    marks = Marks {
      is_rainy: rng.below(10) < 3,
      is_holiday: ago % 33 == 0,
      is_closed: ago % 14 == 4,
    }

    stall.marks[date] = marks
    if marks.is_closed { continue }

    percent = 100
      + (if marks.is_holiday or date.weekday() >= 6 { 15 } else { 0 })
      - (if marks.is_rainy { 25 } else { 0 })
    for at, story in stories {
      if ago > story.days { continue }
      wanted = story.usual * (percent + rng.below(25) - rng.below(25)) / 100
      prepared = Portions(story.habit + (rng.below(3) - 1) * story.recipe.batch)
      stall.dishes[at].entries[date] = Entry {
        prepared,
        sold: min(wanted, prepared),
        cost: story.recipe.cost,
        price: story.recipe.price,
      }
    }
  }

  stall
}
