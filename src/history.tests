import ./book { Mark, Portions }
import ./fixtures { days_ago, friday, record, two_dishes }

// Each day sells as many portions as it is days ago, so that the sales say which days were chosen.
fn book_of_days(count: Portions) -> Book {
  var book = two_dishes()
  for ago in 1..=count { record(edit book.dishes[0], days_ago(ago), 9999, ago) }
  book
}

fn chosen(book: Book, date: Date = friday) -> List<Int> {
  similar_days(book, book.dishes[0], date).days.map(day => Int(day.observation.sold))
}

test "five of the same weekday are enough" {
  expect chosen(book_of_days(35)) == [7, 14, 21, 28, 35]
  expect chosen(book_of_days(34)).first_items(7) == [1, 2, 3, 4, 7, 8, 9]
}

test "working days and days off aren't mixed" {
  var book = book_of_days(8)
  book.toggle(days_ago(2), :holiday)
  expect chosen(book) == [1, 3, 4, 7, 8]
  expect chosen(book, days_ago(-1)) == [2, 5, 6]

  book.toggle(friday, :holiday)
  expect chosen(book) == [2, 5, 6]
}

test "a holiday is like other holidays, whatever their weekday" {
  var book = book_of_days(50)
  for ago in [1, 6, 7, 20, 33] { book.toggle(days_ago(ago), :holiday) }
  expect chosen(book) == [14, 21, 28, 35, 42, 49]

  book.toggle(friday, :holiday)
  expect chosen(book) == [1, 6, 7, 20, 33]
}

test "rainy and dry days aren't mixed" {
  var book = book_of_days(4)
  book.toggle(days_ago(3), :rain)
  expect chosen(book) == [1, 2, 4]

  book.toggle(friday, :rain)
  expect chosen(book) == [3]
}

test "only the latest 30 count, and none from the day itself or after it" {
  expect chosen(book_of_days(400), days_ago(14)) == List.filled_by(30, week => 21 + 7 * week)
}

test "selling none is zero demand, but preparing none or not counting isn't" {
  var book = two_dishes()
  record(edit book.dishes[0], days_ago(1), 0, 0)
  record(edit book.dishes[0], days_ago(2), 50, none)
  record(edit book.dishes[0], days_ago(3), 50, 0)
  record(edit book.dishes[0], days_ago(4), 50, 50)
  expect similar_days(book, book.dishes[0], friday).days.map(day => day.observation)
    == [Observation { sold: 0, is_sold_out: false }, Observation { sold: 50, is_sold_out: true }]
}

test "a closed day is the same as a day that was never entered" (marks: List<(u8, Mark)>) {
  var book = book_of_days(255)
  for (ago, mark) in marks { book.toggle(days_ago(ago), mark) }

  var without = copy book
  without.dishes[0].entries.retain((date, _) => not book.marks_on(date).is_closed)
  for ago in 0..7 {
    expect chosen(book, days_ago(ago)) == chosen(without, days_ago(ago))
  }
}
