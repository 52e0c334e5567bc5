// Chooses the past days that a dish's demand is estimated from.
import time { Date }
import ./book { Book, Dish, Marks }
import ./demand { Observation }

// With fewer similar days than this, the history is too thin.
pub const min_days = 5

// Trade drifts, so only the latest similar days count.
pub const max_days = 30

// How closely a past day has to match. The weather always has to.
pub type Likeness =
  | same_weekday  // A holiday is a weekday of its own.
  | same_kind     // Both are working days, or both are weekends or holidays.

pub data PastDay { date: Date, observation: Observation }

// The latest day is first.
pub data History { likeness: Likeness, days: List<PastDay> }

pub fn is_day_off(date: Date, marks: Marks) -> Bool { marks.is_holiday or date.weekday() >= 6 }

fn are_alike(book: Book, a: Date, b: Date, likeness: Likeness) -> Bool {
  a_marks = book.marks_on(a)
  b_marks = book.marks_on(b)
  if a_marks.is_rainy != b_marks.is_rainy { return false }
  match likeness {
    :same_weekday => a_marks.is_holiday == b_marks.is_holiday
      and (a_marks.is_holiday or a.weekday() == b.weekday())
    :same_kind => is_day_off(a, a_marks) == is_day_off(b, b_marks)
  }
}

// The stall was open, the dish was on sale, and this is what she entered for it.
pub spec fn really_happened(book: Book, dish: Dish, day: PastDay) -> Bool {
  not (book.marks.get(day.date) is some(marks) and marks.is_closed)
    and dish.entries.get(day.date) is some(entry)
    and entry.prepared > 0
    and entry.sold == some(day.observation.sold)
    and day.observation.is_sold_out == (day.observation.sold == entry.prepared)
}

// Returns none for a day that says nothing about demand.
fn observe(book: Book, dish: Dish, date: Date) -> PastDay? {
  claim if result is some(day) { day.date == date and really_happened(book, dish, day) }

  entry = try dish.entries.get(date)
  if book.marks_on(date).is_closed or entry.prepared == 0 { return none }
  PastDay {
    date,
    observation: Observation { sold: try entry.sold, is_sold_out: entry.is_sold_out() },
  }
}

fn latest_days(book: Book, dish: Dish, date: Date, likeness: Likeness) -> List<PastDay> {
  claim every day in result { day.date < date and really_happened(book, dish, day) }

  var days = List<PastDay>()
  for past, _ in dish.entries {
    if past < date
        and are_alike(book, past, date, likeness)
        and observe(book, dish, past) is some(day) {
      days.push(day)
    }
  }

  days.sort_by_int(day => -day.date.day_number())
  days.truncate(max_days)
  days
}

// Uses the same weekday if there are enough of those, and otherwise the same kind of day.
pub fn similar_days(book: Book, dish: Dish, date: Date) -> History {
  // **A closed day never counts,** and nor does a day with no figures.
  claim every day in result.days { day.date < date and really_happened(book, dish, day) }

  closest = latest_days(book, dish, date, :same_weekday)
  if closest.size >= min_days { return History { likeness: :same_weekday, days: closest } }
  History { likeness: :same_kind, days: latest_days(book, dish, date, :same_kind) }
}
