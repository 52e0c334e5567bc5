import ./book { Book }
import ./fixtures { five_saturdays, saturday }

fn list_for(book: Book) -> Text {
  from_plan(plan.make(book, saturday), book.marks_on(saturday)).to_text()
}

test "the list has her quantity in whole batches, or else the suggestion" {
  var book = five_saturdays()
  book.dishes[0].wanted[saturday] = 111
  expect list_for(book).lines() == [
    "Prep list for Saturday 9 Jan 2027",
    "",
    "[ ] Laksa  12 batches of 10  120 portions",
    "[ ] Otah    3 batches of 25   75 portions",
    "",
    "Total: 195 of the stall's 200 portions",
  ]
}

test "rounding up can't take a list over the capacity" {
  var book = five_saturdays()
  book.dishes[0].wanted[saturday] = 121
  expect list_for(book) fails :over_capacity
  book.capacity = 205
  expect list_for(book).contains("205 of the stall's 205")
}

test "a dish with thin history needs her quantity, even if that's none" {
  var book = five_saturdays()
  book.toggle(saturday, :rain)
  book.dishes[0].wanted[saturday] = 10
  expect list_for(book) fails :undecided_dish
  book.dishes[1].wanted[saturday] = 0
  expect list_for(book).contains("2027 (rain)") and list_for(book).contains("0 batches of 25")
}

test "a closed day has no list" {
  var book = five_saturdays()
  book.toggle(saturday, :closed)
  expect list_for(book) fails :day_closed
}
