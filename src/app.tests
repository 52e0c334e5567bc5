import ./fixtures { five_saturdays, friday }

type Digit = Int where 0 <= it <= 9

// The generated Chars of an Action are seldom digits.
type Move = act(Action) | type_digit(Digit) | add_a_dish

test "whatever she does, the selection is a dish and the plan on screen is current" (
  moves: List<Move>,
) {
  var app = App.new(five_saturdays(), friday)
  for at, move in moves {
    match move {
      :act(action) => app.act(action)
      :type_digit(digit) => app.act(:type_char(Char(u8('0' + digit))))
      :add_a_dish => {
        app.dialog = :dish(DishForm { name: "Dish {at}", cost: "1", price: "2", batch: "3" })
        app.act(:confirm)
      }
    }

    expect app.row < max(app.book.dishes.size, 1) and app.day <= friday
    if app.screen == :plan { expect app.plan.value == app.current_plan() }
  }
}
