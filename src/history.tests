import random
import ./book { Mark, Portions }
import ./fixtures { days_ago, friday, record, two_dishes }

// Each day sells as many portions as it is days ago, so that the sales say which days were chosen.
fn book_of_days(count: Portions) -> Book {
  var book = two_dishes()
  for ago in 1..=count { record(edit book.dishes[0], days_ago(ago), 9999, ago) }
  book
}

fn chosen(book: Book, date: Date = friday) -> List<Int> {
  similar_days(book, book.dishes[0], date).days.map(day => Int(day.observation.sold))
}

test "five of the same weekday are enough" {
  expect chosen(book_of_days(35)) == [7, 14, 21, 28, 35]
  expect chosen(book_of_days(34)).first_items(7) == [1, 2, 3, 4, 7, 8, 9]
}

test "working days and days off aren't mixed" {
  var book = book_of_days(8)
  book.toggle(days_ago(2), :holiday)
  expect chosen(book) == [1, 3, 4, 7, 8]
  expect chosen(book, days_ago(-1)) == [2, 5, 6]

  book.toggle(friday, :holiday)
  expect chosen(book) == [2, 5, 6]
}

test "a holiday is like other holidays, whatever their weekday" {
  var book = book_of_days(50)
  for ago in [1, 6, 7, 20, 33] { book.toggle(days_ago(ago), :holiday) }
  expect chosen(book) == [14, 21, 28, 35, 42, 49]

  book.toggle(friday, :holiday)
  expect chosen(book) == [1, 6, 7, 20, 33]
}

test "rainy and dry days aren't mixed" {
  var book = book_of_days(4)
  book.toggle(days_ago(3), :rain)
  expect chosen(book) == [1, 2, 4]

  book.toggle(friday, :rain)
  expect chosen(book) == [3]
}

test "a rainy holiday isn't like a dry one, or like a dry weekend" {
  var book = book_of_days(6)
  for ago in [1, 2] { book.toggle(days_ago(ago), :holiday) }
  book.toggle(days_ago(1), :rain)
  expect chosen(book, days_ago(-1)) == [2, 5, 6]

  book.toggle(days_ago(-1), :rain)
  expect chosen(book, days_ago(-1)) == [1]
}

test "the latest 30 count when the oldest day was entered first" {
  var book = two_dishes()
  for ago in reverse 1..=400 { record(edit book.dishes[0], days_ago(ago), 9999, ago) }
  expect chosen(book) == List.filled_by(30, week => 7 + 7 * week)
}

test "only the latest 30 count, and none from the day itself or after it" {
  expect chosen(book_of_days(400), days_ago(14)) == List.filled_by(30, week => 21 + 7 * week)
}

test "selling none is zero demand, but preparing none or not counting isn't" {
  var book = two_dishes()
  record(edit book.dishes[0], days_ago(1), 0, 0)
  record(edit book.dishes[0], days_ago(2), 50, none)
  record(edit book.dishes[0], days_ago(3), 50, 0)
  record(edit book.dishes[0], days_ago(4), 50, 50)
  expect similar_days(book, book.dishes[0], friday).days.map(day => day.observation)
    == [Observation { sold: 0, is_sold_out: false }, Observation { sold: 50, is_sold_out: true }]
}

test "a closed day is the same as a day that was never entered" (marks: List<(u8, Mark)>) {
  var book = book_of_days(255)
  for (ago, mark) in marks { book.toggle(days_ago(ago), mark) }

  var without = copy book
  without.dishes[0].entries.retain((date, _) => not book.marks_on(date).is_closed)
  for ago in 0..7 {
    expect chosen(book, days_ago(ago)) == chosen(without, days_ago(ago))
  }
}

// The README's rule, done by walking back through the calendar. Today is a Friday.
fn walk_back(book: Book, planned: Int, oldest: Int, is_close_match: Bool) -> List<Int> {
  var found = List<Int>()
  for ago in planned + 1..=oldest {
    marks = book.marks.get(days_ago(ago)) else Marks {}
    entry = book.dishes[0].entries.get(days_ago(ago)) else continue
    sold = entry.sold else continue
    if marks.is_closed or entry.prepared == 0 or found.size == 30 { continue }
    if sort_of_day(book, ago, is_close_match) == sort_of_day(book, planned, is_close_match) {
      found.push(sold)
    }
  }

  found
}

fn sort_of_day(book: Book, ago: Int, is_close_match: Bool) -> (Bool, Str) {
  marks = book.marks.get(days_ago(ago)) else Marks {}
  name = if marks.is_holiday { "holiday" } else { weekdays_back[ago % 7] }
  if is_close_match { return (marks.is_rainy, name) }
  (marks.is_rainy, if name is "holiday" | "Sat" | "Sun" { "off" } else { "working" })
}

const weekdays_back = ["Fri", "Thu", "Wed", "Tue", "Mon", "Sun", "Sat"]

test "it agrees with a walk back through the calendar, in any order of entry" (seed: u64) {
  var rng = random.new(seed), book = two_dishes()
  oldest = if rng.below(2) == 0 { 60 } else { 500 }
  var order = List.filled_by(oldest + 1, ago => ago)
  rng.shuffle(edit order)
  for ago in order {
    book.marks[days_ago(ago)] = Marks {
      is_rainy: rng.below(4) == 0,
      is_holiday: rng.below(6) == 0,
      is_closed: rng.below(10) == 0,
    }

    match rng.below(20) {
      0 => {}
      1 => record(edit book.dishes[0], days_ago(ago), 0, 0)
      2 => record(edit book.dishes[0], days_ago(ago), 9999, none)
      else => record(edit book.dishes[0], days_ago(ago), 9999, Portions(ago))
    }
  }

  for planned in 0..7 {
    closest = walk_back(book, planned, oldest, true)
    expect chosen(book, days_ago(planned))
      == if closest.size >= 5 { closest } else { walk_back(book, planned, oldest, false) }
  }
}
