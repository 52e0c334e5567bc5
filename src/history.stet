// Chooses the past days that a dish's demand is estimated from.
import time { Date }
import ./book { Book, Dish, Marks }
import ./demand { Observation }

// With fewer similar days than this, the history is too thin.
pub const min_days = 5

// Trade drifts, so only the latest similar days count.
pub const max_days = 30

// How closely a past day has to match. The weather always has to.
pub type Likeness =
  | same_weekday  // A holiday is a weekday of its own.
  | same_kind     // Both are working days, or both are weekends or holidays.

pub data PastDay { date: Date, observation: Observation }

// The latest day is first.
pub data History { likeness: Likeness, days: List<PastDay> }

pub fn History.sellouts(self) -> Size { @days.count(day => day.observation.is_sold_out) }

pub fn is_day_off(date: Date, marks: Marks) -> Bool { marks.is_holiday or date.weekday() >= 6 }

fn are_alike(book: Book, a: Date, b: Date, likeness: Likeness) -> Bool {
  a_marks = book.marks_on(a)
  b_marks = book.marks_on(b)
  if a_marks.is_rainy != b_marks.is_rainy { return false }
  match likeness {
    :same_weekday => a_marks.is_holiday == b_marks.is_holiday
      and (a_marks.is_holiday or a.weekday() == b.weekday())
    :same_kind => is_day_off(a, a_marks) == is_day_off(b, b_marks)
  }
}

// The stall was open, the dish was on sale, and this is what she entered for it.
pub spec fn really_happened(book: Book, dish: Dish, day: PastDay) -> Bool {
  not (book.marks.get(day.date) is some(marks) and marks.is_closed)
    and dish.entries.get(day.date) is some(entry)
    and entry.prepared > 0
    and entry.sold == some(day.observation.sold)
    and day.observation.is_sold_out == (day.observation.sold == entry.prepared)
}

// The README's rule for a day that can stand for `date`, worded apart from the code that finds one.
spec fn is_similar(book: Book, dish: Dish, past: Date, date: Date, likeness: Likeness) -> Bool {
  then = book.marks.get(past) else Marks {}
  now = book.marks.get(date) else Marks {}
  past < date
    and not then.is_closed
    and dish.entries.get(past) is some(entry)
    and entry.prepared > 0
    and entry.sold is not none
    and then.is_rainy == now.is_rainy
    and sort_of_day(past, then, likeness) == sort_of_day(date, now, likeness)
}

// Monday is 1, and a holiday is an eighth day. By kind, there are just Mondays and holidays.
spec fn sort_of_day(date: Date, marks: Marks, likeness: Likeness) -> Int {
  weekday = if marks.is_holiday { 8 } else { time.weekday_of(date) }
  if likeness == :same_weekday { weekday } else if weekday <= 5 { 1 } else { 8 }
}

spec fn count_similar(book: Book, dish: Dish, date: Date, likeness: Likeness) -> Int {
  dish.entries.keys().count(past => is_similar(book, dish, past, date, likeness))
}

// Each day is similar and is there once. A similar day is left out only for 30 later ones.
spec fn are_latest(
  book: Book,
  dish: Dish,
  date: Date,
  likeness: Likeness,
  days: [PastDay],
) -> Bool {
  days.size == min(count_similar(book, dish, date, likeness), 30)
    and every day in days { is_similar(book, dish, day.date, date, likeness) }
    and every at in 1..days.size { days[at].date < days[at - 1].date }
    and every past, _ in dish.entries {
      if is_similar(book, dish, past, date, likeness) {
        days.any(day => day.date == past) or (days.size == 30 and past < days[29].date)
      }
    }
}

// Returns none for a day that says nothing about demand.
fn observe(book: Book, dish: Dish, date: Date) -> PastDay? {
  claim if result is some(day) { day.date == date and really_happened(book, dish, day) }

  entry = try dish.entries.get(date)
  if book.marks_on(date).is_closed or entry.prepared == 0 { return none }
  PastDay {
    date,
    observation: Observation { sold: try entry.sold, is_sold_out: entry.is_sold_out() },
  }
}

fn latest_days(book: Book, dish: Dish, date: Date, likeness: Likeness) -> List<PastDay> {
  claim every day in result { day.date < date and really_happened(book, dish, day) }
  claim are_latest(book, dish, date, likeness, result)

  var days = all_similar_days(book, dish, date, likeness)
  days.sort_by_int(day => -day.date.day_number())
  prove every i in 0..days.size {
    every j in 0..i { days[i].date < days[j].date }
  }

  prove every past, _ in dish.entries {
    if is_similar(book, dish, past, date, likeness) { days.any(day => day.date == past) }
  }

  days.truncate(max_days)
  days
}

// These are in the order that they were entered, which needn't be the calendar's.
fn all_similar_days(book: Book, dish: Dish, date: Date, likeness: Likeness) -> List<PastDay> {
  claim result.size == count_similar(book, dish, date, likeness)
  claim result.all_distinct(day => day.date)
  claim every day in result {
    really_happened(book, dish, day) and is_similar(book, dish, day.date, date, likeness)
  }

  claim every past, _ in dish.entries {
    if is_similar(book, dish, past, date, likeness) { result.any(day => day.date == past) }
  }

  var days = List<PastDay>()
  for past, _ in dish.entries {
    invariant every day in days { not _rest.has(day.date) }
    invariant days.all_distinct(day => day.date)
    invariant every seen, _ in dish.entries {
      if not _rest.has(seen) and is_similar(book, dish, seen, date, likeness) {
        days.any(day => day.date == seen)
      }
    }

    if past < date
        and are_alike(book, past, date, likeness)
        and observe(book, dish, past) is some(day) {
      days.push(day)
    }
  }

  days
}

// Uses the same weekday if there are enough of those, and otherwise the same kind of day.
pub fn similar_days(book: Book, dish: Dish, date: Date) -> History {
  // **A closed day never counts,** and nor does a day with no figures.
  claim every day in result.days { day.date < date and really_happened(book, dish, day) }

  // They're the latest similar days, and of the same weekday whenever there are five of those.
  claim are_latest(book, dish, date, result.likeness, result.days)
  claim (result.likeness == :same_weekday) == (count_similar(book, dish, date, :same_weekday) >= 5)

  closest = latest_days(book, dish, date, :same_weekday)
  if closest.size >= min_days { return History { likeness: :same_weekday, days: closest } }
  History { likeness: :same_kind, days: latest_days(book, dish, date, :same_kind) }
}

// The dish's latest days of any kind, up to and including today.
pub fn days_on_sale(book: Book, dish: Dish, today: Date) -> List<PastDay> {
  claim every day in result { day.date <= today and really_happened(book, dish, day) }

  var dates = dish.entries.keys(), days = List<PastDay>()
  dates.sort_by_int(date => date.day_number())
  for date in reverse dates {
    if days.size == max_days { break }
    if date <= today and observe(book, dish, date) is some(day) { days.push(day) }
  }

  days
}
