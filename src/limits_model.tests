// Tries small random stalls with limits against a search of every mix, and against the screen.
import ./book { Book, Dish, Dollars, Limit, Portions, Recipe }
import ./demand { Demand, certain }
import ./driver { squeezed, start_on_plan }
import ./explanation
import ./fixtures { record_saturdays, saturday }
import ./keys { down }
import ./plan { Line }

type Small = Int where 0 <= it <= 20

// Each day has its sales, and whether it sold out.
type Trade { batch: Small, cost: Small, price: Small, days: [(Small, Bool); 6], limit: Limit? }

// Every number of portions is multiplied by the scale.
fn stall(trades: [Trade], room: Small, scale: Int = 1) -> Book {
  var book = Book { capacity: room * 3 * scale }
  for at, trade in trades {
    recipe = Recipe {
      name: "Dish {at}",
      cost: Dollars.units(trade.cost * 25),
      price: Dollars.units(trade.price * 60),
      batch: (trade.batch / 3 + 1) * scale,
    }

    var dish = Dish { recipe, limit: trade.limit }
    record_saturdays(
      edit dish,
      trade.days.map(
        ((sold, is_sold_out)) => (
          Portions(sold * scale + if is_sold_out { 0 } else { 1 }),
          Portions(sold * scale),
        )
      ),
    )
    book.dishes.push(dish)
  }

  book
}

fn needed_portions(line: Line) -> Int {
  known = line.demand else return 0
  limit = line.limit else return 0
  var portions: Int = line.recipe.batch
  while portions < known.chances.size and known.chances[portions - 1] * 100 > limit * certain {
    portions += line.recipe.batch
  }

  portions
}

fn earned(line: Line, portions: Int) -> Int {
  known = line.demand else return 0
  List.filled_by(portions, served => known.chance_after(served) * line.recipe.price.units).sum()
    - portions * certain * line.recipe.cost.units
}

// The most that the dishes can earn with at least so many portions each, or none if those don't
// fit.
fn best(lines: [Line], least: [Int], room: Int) -> Int? {
  line = lines.first() else return 0
  most = line.demand.map(known => known.most_sold() + line.recipe.batch) else 0
  var totals = List<Int>()
  for portions in least[0]..=min(most, room) by line.recipe.batch {
    rest = best(lines[1..], least[1..], room - portions) else continue
    totals.push(earned(line, portions) + rest)
  }

  totals.max()
}

test "the mix and its cost agree with a search of every mix" (trades: [Trade; 3], room: Small) {
  day = plan.make(stall(trades, room), saturday)
  var least = List<Int>()
  for line in day.lines {
    need = needed_portions(line)
    reserved = if least.sum() + need <= day.capacity { need } else { 0 }
    expect line.mix_batches * line.recipe.batch >= reserved
    least.push(reserved)
  }

  total = day.lines.sum(line => earned(line, line.mix_batches * line.recipe.batch))
  expect day.portions() <= day.capacity and best(day.lines, least, day.capacity) == total

  unlimited = best(day.lines, [0, 0, 0], day.capacity) else panic("an empty mix fits")
  if trades.any(trade => trade.limit is not none) {
    expect day.limits_cost == ((unlimited - total) / certain + 50) / 100
  } else {
    expect day.limits_cost is none
  }
}

test "the advice owns up exactly when the mix has a batch that doesn't pay" (
  trades: [Trade; 3],
  room: Small,
) {
  for line in plan.make(stall(trades, room), saturday).lines {
    portions = line.mix_batches * line.recipe.batch
    last_pays = portions == 0 or earned(line, portions) > earned(line, portions - line.recipe.batch)
    expect explanation.advice(line).contains("at a likely loss") == not last_pays
  }
}

test "every limit is met, or flagged on both Plan and the list" (
  trades: [Trade; 3],
  room: Small,
  typed: [Small?; 3],
) {
  var driver = start_on_plan(stall(trades, room))
  for portions in typed {
    _ = driver.press("{portions.map(digits => "{digits}") else ""}\r")
  }

  _ = driver.press("s")
  for at, line in copy driver.app.plan.lines {
    limit = trades[at].limit
    is_met = limit is none
      or (limit is some(percent)
        and line.demand is some(known)
        and line.portions() > 0
        and known.chance_after(line.portions() - 1) * 100 <= percent * certain)
    expect driver.line_after("", "Dish {at}").contains("!") == not is_met
    if driver.app.list_to_save is some(list) {
      expect list.to_text().contains("Dish {at}: may sell out") == not is_met
    }
  }
}

// The words in the first columns of the selected dish's panel.
fn panel_words(screen: Str, columns: Size) -> Text {
  var text = ""
  for row in screen.lines().filter(line => line.starts_with(" │")) {
    for char in row.char_list()[2..3 + columns] { text.push_char(char) }
  }

  squeezed(text)
}

test "with a long menu, the panel has the whole of the advice and the limit" (
  trades: [Trade; 6],
  room: Small,
) {
  var driver = start_on_plan(stall(trades, room, scale: 150))
  for at in 0..trades.size {
    screen = driver.press(if at == 0 { "" } else { down })
    line = driver.app.plan.lines[at]

    // The chart takes half of the panel, if there is one.
    width = if line.demand is none { 74 } else { 36 }
    expect panel_words(screen, width).contains(explanation.advice(line).replace("\n", " "))
    if explanation.about_limit(line) is some(words) {
      expect panel_words(screen, 74).contains(words)
    }
  }
}
