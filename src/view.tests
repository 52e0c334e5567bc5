// What holds on every screen.
import ./book { Book }
import ./driver { Driver }
import ./fixtures { five_saturdays }
import ./keys { escape }

test "u undoes a change on any screen" {
  var driver = Driver.new(five_saturdays())
  expect driver.press("{each("60\r", "p+", "mc5\r")}u").contains("Undone.")
  expect driver.app.book.value == five_saturdays()
}

test "with no dishes, Days and Plan point to the menu" {
  var driver = Driver.new(Book { capacity: 200 })
  expect driver.press("{each("d", "p")}5\r+s").contains("Press m for the menu")
  expect driver.app.book.value == Book { capacity: 200 }
}

test "no keys or clicks break a screen of any size" (columns: u8, rows: u8, choices: List<u8>) {
  var driver = Driver.new(five_saturdays())
  driver.session.resize((Int(columns), Int(rows)))
  _ = driver.press("")
  for choice in choices.first_items(60) {
    events = driver.session.active_events()
    if events.is_empty() or driver.session.has_quit() { return }
    driver.session.send_event(events[choice % events.size])
    _ = driver.press("")
    expect driver.app.row < max(driver.app.book.dishes.size, 1)
  }
}

test "a column that grew on one screen doesn't squeeze the names on another" {
  var driver = Driver.new(five_saturdays())
  (plan, days) = (driver.press("p"), driver.press("d"))
  expect driver.press("123456,{escape}p") == plan
  expect driver.press("123456,{escape}d") == days
}
