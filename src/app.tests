import ./fixtures { days_ago, five_saturdays, friday }

type Digit = Int where 0 <= it <= 9

// The generated Chars of an Action are seldom digits.
type Move = act(Action) | type_digit(Digit) | add_a_dish

test "whatever she does, the selection is a dish and the plan on screen is current" (
  moves: List<Move>,
) {
  var app = App.new(five_saturdays(), friday)
  for at, move in moves {
    match move {
      :act(action) => app.act(action)
      :type_digit(digit) => app.act(:type_char(Char(u8('0' + digit))))
      :add_a_dish => {
        app.dialog = :dish(DishForm { name: "Dish {at}", cost: "1", price: "2", batch: "3" })
        app.act(:confirm)
      }
    }

    expect app.row < max(app.book.dishes.size, 1) and app.day <= friday
    if app.screen == :plan { expect app.plan.value == app.current_plan() }
  }
}

test "undo goes back to the figure that was overwritten" {
  var app = App.new(five_saturdays(), friday)
  for _ in 0..6 { app.act(:previous_day) }
  for action in [
    Action.select(1),
    :next_figure,
    :type_char('7'),
    :enter,
    :reset_day,
    :show(:plan),
    :undo,
  ] {
    app.act(action)
  }

  expect app.book.value == five_saturdays() and app.revision == 2
  expect app.screen == :days and app.day == days_ago(6) and app.row == 1 and app.figure == :sold
}

test "undo brings back a removed dish with its history" {
  var app = App.new(five_saturdays(), friday)
  for action in [Action.show(:menu), :remove_dish, :confirm] { app.act(action) }
  expect app.book.dishes.size == 1
  app.act(:undo)
  expect app.book.value == five_saturdays()
}

test "the last twenty changes can be undone" {
  var app = App.new(five_saturdays(), friday)
  for _ in 0..21 {
    app.act(:toggle(:rain))
    app.act(:previous_day)
  }

  for _ in 0..21 { app.act(:undo) }
  expect app.book.marks.keys() == [friday] and app.warning == "There's nothing to undo."
}

test "undo can't take a dish away from under its dialog" {
  var app = App.new(five_saturdays(), friday)
  app.dialog = :dish(DishForm { name: "Satay", cost: "1", price: "2", batch: "3" })
  for action in [Action.confirm, :edit_dish, :undo, :confirm] { app.act(action) }
  expect app.book.dishes.size == 3 and app.dialog is none
}
