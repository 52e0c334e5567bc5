import ./book { Book, Dish, Portions, Recipe }
import ./driver { Driver, start_on_plan }
import ./fixtures {
  chicken_and_duck, days_ago, dishes_with, five_saturdays, friday, nearly_all_sellouts,
  record_saturdays, saturday, two_dishes, usual_history,
}
import ./keys { delete, down, escape }

test "the plan starts from the suggestions" {
  var driver = start_on_plan(five_saturdays())
  expect driver.line_after("", "Laksa") == "Laksa 5 days 60 [60] 60% 6 $270"
  expect driver.line_after("", "Otah") == "Otah all sold out try 75 75 0-100% 0-25 $75-113"
  expect driver.line_after("", "portions") == "135 of 200 portions"
  expect driver.line_after("", "Likely")
    == "Likely waste 6-31 ($12-25) Takings $345-383 Profit $188-225"
}

test "the forecast follows each digit, in whole batches" {
  var driver = start_on_plan(five_saturdays())
  expect driver.line_after("7", "Laksa") == "Laksa 5 days 60 [7_] 100% 0 $50"
  expect driver.line_after("5", "Laksa") == "Laksa 5 days 60 [75_] 20% 20 $300"
  expect driver.line_after("\r", "Laksa") == "Laksa 5 days 60 80 20% 20 $300"
}

test "what's being typed counts for the selected dish alone" {
  var driver = start_on_plan(five_saturdays())
  expect driver.line_after("{down}30", "Otah") == "Otah all sold out try 75 [30_] 100% 0 $75"
  expect driver.line_after("", "Laksa") == "Laksa 5 days 60 60 60% 6 $270"
}

test "Escape and Delete go back to the suggestion" {
  var driver = start_on_plan(five_saturdays())
  expect driver.line_after(each("75{escape}", "75\r\r{delete}"), "Laksa")
    == "Laksa 5 days 60 [60] 60% 6 $270"
}

test "plus and minus step by a batch, even from a quantity that's being typed" {
  var driver = start_on_plan(five_saturdays())
  expect driver.line_after("++-", "Laksa").contains("[70] 40%")
  expect driver.line_after("15+", "Laksa").contains("[30] 100%")
  expect driver.line_after("----", "Laksa").contains("[0] -")
}

test "= does what + does, and the forecast follows each step" {
  var driver = start_on_plan(chicken_and_duck())
  expect driver.line_after("=", "Chicken") == "Chicken rice 10 days 60 [70] 20% 12 $292"
  expect driver.line_after("--", "Chicken") == "Chicken rice 10 days 60 [50] 80% 1 $245"
}

test "a step past either end is refused, and leaves the quantity" {
  (quantity, step) = each((Portions(9990), "+"), (Portions(0), "-"))
  var driver = start_on_plan(chicken_and_duck())
  expect driver.press("{quantity}{step}").contains("Portions are a whole number from 0 to 9999.")
  expect driver.app.book.dishes[0].wanted[saturday] == quantity
}

test "going over the capacity is shown" {
  var driver = start_on_plan(five_saturdays())
  expect driver.line_after("130", "portions") == "205 of 200 portions 5 over capacity"
}

test "a suggestion of a thousand or more is shown in full" {
  var book = five_saturdays()
  book.capacity = 2000
  record_saturdays(edit book.dishes[1], [(1000, 1000); 5])

  var driver = Driver.new(book)
  expect driver.line_after("p", "Otah") == "Otah all sold out try 1025 1025 0-100% 0-25 $1500-1538"
}

test "the largest forecast is shown in full" {
  var book = five_saturdays()
  book.dishes[0].recipe = Recipe { name: "Crab", cost: 999.99, price: 999.99, batch: 9998 }
  record_saturdays(edit book.dishes[0], [(9999, 9999); 5])
  _ = book.dishes.pop()

  var driver = Driver.new(book)
  expect driver.line_after("p9999\r", "Crab")
    == "Crab all sold out 0 [19996] 0-100% 0-9997 $9998900-19995800"
  expect driver.press("").contains("-$9996900 to $0") and not driver.press("").contains("…")
}

test "thin history has no suggestion or forecast" {
  var driver = Driver.new(two_dishes())
  expect driver.line_after("p40{down}", "Laksa") == "Laksa too thin - 40 ? ? ?"
  expect driver.press("").contains("No forecast for 1 dish")
}

test "the plan follows the marks, the day and the menu" {
  var driver = start_on_plan(five_saturdays())
  expect driver.line_after("r", "Laksa").contains("too thin")
  expect driver.line_after("r[", "Laksa").contains("too thin")
  expect driver.line_after("tmc50\rp", "portions") == "50 of 50 portions"
  expect driver.press("c").contains("nothing to prepare")
}

test "the panel explains the selected dish" {
  var driver = start_on_plan(five_saturdays())
  screen = driver.press(down)
  expect screen.contains("Otah on dry Saturdays") and screen.contains("Always sold out")
  expect screen.contains("50+ 50+ 50+ 50+ 50+") and screen.contains("75▲")
  expect driver.press("r").contains("History is too thin")
}

test "the last dish of a long menu is flagged too" {
  var book = five_saturdays()
  book.dishes = List.filled_by(30, at => Dish {
    ..book.dishes[1],
    recipe: Recipe { ..book.dishes[1].recipe, name: "Dish {at + 1}" },
  })

  var driver = Driver.new(book)
  expect driver.line_after("p{down.repeat(29)}", "Dish 30").starts_with("Dish 30 all sold out")
  expect driver.press("").contains("Always sold out")
  expect driver.line_after("r", "Dish 30").starts_with("Dish 30 too thin")
  expect driver.press("").contains("History is too thin")
}

test "s saves the quantity that's being typed, but not for a day that has passed" {
  var driver = start_on_plan(five_saturdays())
  expect driver.press("[[s").contains("That day has passed") and driver.app.list_to_save is none
  expect driver.press("t130s").contains("Not saved") and driver.app.list_to_save is none
  _ = driver.press("{escape}85s")
  expect driver.app.list_to_save?.items.map(item => item.batches) == some([9, 3])
}

test "a list can be saved on the morning itself" {
  var driver = start_on_plan(five_saturdays())
  _ = driver.press("[40\r25s")
  expect driver.app.list_to_save?.date == some(friday)
  expect driver.app.list_to_save?.items.map(item => item.batches) == some([4, 1])
}

test "a list has both marks, and lines up wide names and large numbers" {
  var driver = start_on_plan(dishes_with(["海南鸡饭", "Duck rice"], usual_history, 1500))
  _ = driver.press("rh1200\r1")
  expect driver.saved_list().lines() == [
    "Prep list for Saturday 9 Jan 2027 (rain, holiday)",
    "",
    "[ ] 海南鸡饭   120 batches of 10  1,200 portions",
    "[ ] Duck rice      1 batch of 10     10 portions",
    "",
    "Total: 1,210 of the stall's 1,500 portions",
  ]
}

test "a closed day next week takes no quantity, and gets no list" {
  var driver = start_on_plan(five_saturdays())
  expect driver.press("]]]]]]]c").contains("Saturday 16 Jan 2027, in 8 days")
  expect driver.press(each("s", "5", "+", delete)).contains("marked closed")
  expect driver.app.list_to_save is none and driver.app.book.dishes == five_saturdays().dishes
}

test "a list has its own day's marks, even if today and tomorrow are closed" {
  var book = five_saturdays()
  for date in [friday, saturday] { book.toggle(date, :closed) }

  var driver = Driver.new(book)
  _ = driver.press("p]]]]]]]hs")
  list = driver.app.list_to_save else panic("there's no list")
  expect list.date == days_ago(-8)
  expect list.to_text().starts_with("Prep list for Saturday 16 Jan 2027 (holiday)\n")
}

test "the panel names the planned day's weather, and not today's" {
  var driver = start_on_plan(five_saturdays())
  expect driver.press("r").contains("Laksa on rainy weekends and holidays")
}

test "the total is unknown if nothing that's to be prepared has a forecast" {
  var driver = Driver.new(Book { ..two_dishes(), capacity: 300 })
  expect driver.line_after("p", "Likely") == "Likely waste 0 ($0) Takings $0 Profit $0"
  expect driver.line_after("40\r", "Likely") == "Likely waste ? Takings ? Profit ?"
  expect driver.line_after("", "portions") == "40 of 300 portions No forecast for 1 dish"
}

test "a dish with a forecast only makes the total known if some of it is to be prepared" {
  var book = five_saturdays()
  book.dishes[1].entries.clear()

  var driver = Driver.new(book)
  expect driver.line_after("p{down}50\r", "Likely")
    == "Likely waste 6 ($12) Takings $270 Profit $150"
  expect driver.line_after("0", "Likely") == "Likely waste ? Takings ? Profit ?"
}

test "a dish that often sold out is flagged, and its panel says how often" {
  var driver = Driver.new(dishes_with(["Laksa"], nearly_all_sellouts()))
  expect driver.line_after("p", "Laksa").starts_with("Laksa often sold out")
  expect driver.press("").contains("29 of 30 days sold out.")
}

test "a dish that sold out on exactly half of the days isn't flagged" {
  var driver =
    Driver.new(dishes_with(["Laksa"], [(50, 50), (50, 50), (50, 50), (60, 51), (50, 45), (50, 48)]))
  expect driver.line_after("p", "Laksa") == "Laksa 6 days 50 [50] 67% 1 $244"
}

test "a dish that often sold out gets a batch more to try, which goes on the list" {
  var driver = Driver.new(dishes_with(["Laksa"], nearly_all_sellouts()))
  expect driver.line_after("p", "Laksa") == "Laksa often sold out try 60 [60] 0% 9 $255"
  expect driver.press("s").contains("Try 60 to find out more.")
  list = driver.app.list_to_save else panic("there's no list")
  expect list.to_text().contains("Laksa  6 batches of 10  60 portions")
}

test "a dish that sold out on four days in seven is flagged, and gets an extra batch" {
  var driver = Driver.new(
    dishes_with(["Laksa"], [(50, 50), (50, 50), (50, 50), (50, 50), (60, 51), (50, 45), (50, 48)])
  )
  expect driver.line_after("p", "Laksa") == "Laksa often sold out try 60 [60] 0% 10 $249"
}

test "the room that's left goes to the dishes in menu order" {
  has_room = each(true, false)
  var driver = Driver.new(
    dishes_with(["Laksa", "Otah"], nearly_all_sellouts(), if has_room { 110 } else { 109 })
  )
  expect driver.line_after("p", "Laksa")
    == "Laksa often sold out {if has_room { "try 60 [60] 0% 9 $255" } else { "50 [50] 100% 0 $250" }}"
  expect driver.press("").contains("no room") == not has_room
  expect driver.line_after(down, "Otah") == "Otah often sold out 50 [50] 100% 0 $250"
  expect driver.press("").contains("no room")
}

test "there's no extra batch if the suggestion is already past the best day" {
  var driver =
    Driver.new(dishes_with(["Laksa"], [(40, 40), (40, 40), (40, 40), (40, 40), (60, 47)]))
  expect driver.line_after("p", "Laksa") == "Laksa often sold out 50 [50] 0% 3 $235"
  expect not driver.press("").contains("no room")
}

test "a trial past the best day's sellout doesn't get an extra batch too" {
  var driver =
    Driver.new(dishes_with(["Laksa"], [(50, 50), (50, 50), (50, 50), (50, 50), (50, 45)]))
  expect driver.line_after("p", "Laksa") == "Laksa often sold out try 60 [60] 0-80% 3-11 $245-285"
}

test "the total has an extra batch's takings, beside the dishes with no forecast" {
  var book = dishes_with(["Satay", "Otah", "Laksa"], [])
  record_saturdays(edit book.dishes[2], nearly_all_sellouts())

  var driver = Driver.new(book)
  expect driver.line_after("p40\r", "Likely") == "Likely waste 9 ($18) Takings $255 Profit $135"
  expect driver.line_after("", "portions") == "100 of 300 portions No forecast for 1 dish"
}

test "with a long menu, the past sales give way to the whole of the advice" {
  names = ["A", "B", "C", "D", "E", "F", "G", "H", "I", "J", "K"]
  days: List<(Portions, Portions)> =
    List.filled_by(30, week => (50, if week < 3 { 45 } else { 50 }))
  var driver = Driver.new(dishes_with(names.map(name => name[..]), days, 530))
  screen = driver.press("p{down.repeat(10)}")
  expect screen.contains("27 of 30 days sold out.") and screen.contains("no room to try more.")
  expect screen.contains("45 45 45 50+") and driver.line_after("d", "K ").contains("[-]")
}

test "the panel has the batches that she'd prepare" {
  var driver = start_on_plan(five_saturdays())
  for (keys, batches) in [
    ("", "6×10"),
    ("7", "1×10"),
    ("5", "8×10"),
    ("-", "7×10"),
    ("0", "0×10"),
    (down, "3×25"),
  ] {
    expect driver.press(keys).contains("Batches {batches} ")
  }
}

test "at 80 columns, the Sellout column takes no room from the names" {
  var driver = Driver.new(dishes_with(["Hainanese chicken rice set"], usual_history))
  expect driver.line_after("p", "Dish") == "Dish History Suggest Prepare Sellout Waste Takings"
  expect driver.line_after("", "Hainanese") == "Hainanese chicken rice … 10 days 60 [60] 50% 5 $277"
}
