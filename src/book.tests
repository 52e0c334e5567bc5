const monday = Date { year: 2027, month: 1, day: 4 }

fn recipe_named(name: Name) -> Recipe { Recipe { name, cost: 2, price: 4.50, batch: 10 } }

test "portions are whole numbers of up to four digits" {
  expect parse_portions("0") == 0 and parse_portions(" 9999 ") == 9999
  expect parse_portions(each("", "-1", "1.5", "10000", "ten")) fails :bad_portions
  expect parse_batch("1") == 1
  expect parse_batch(each("", "ten", "0", "10000")) fails :bad_batch
}

test "a price is dollars and cents, and is never rounded" {
  expect parse_price(each("4.5", "4.50", "$4.50")) == 4.50
  expect parse_price(each(".8", "0.80")) == 0.80
  expect parse_price(each("", ".", "-1", "4.505", "1000", "4.5.0", "4e1", "4E1")) fails :bad_price
}

test "a limit is from 1 to 99, or blank" {
  expect parse_limit("1") == 1 and parse_limit(" 99 ") == 99
  expect parse_limit(each("", " ")) is none
  expect parse_limit(each("0", "100", "12.5", "2o", "-5", "+5", "20%")) fails :bad_limit
}

test "a name can't be blank" {
  expect parse_name(" 海南鸡饭 ") == "海南鸡饭"
  expect parse_name(each("", "  ", "\u{3000}")) fails :blank_name
}

test "two dishes can't share a name, but a dish can keep its own" {
  var book = Book {}
  book.put_recipe(none, recipe_named("Laksa"))
  book.put_recipe(none, recipe_named("Mee goreng"))
  expect book.put_recipe(each(none, some(1)), recipe_named("LAKSA")) fails :name_taken

  book.put_recipe(0, recipe_named("laksa"))
  expect book.dishes.map(dish => dish.recipe.name).join(",") == "laksa,Mee goreng"
}

fn laksa(prepared: Str, sold: Str) -> Dish {
  var dish = Dish { recipe: recipe_named("Laksa") }
  dish.enter(monday, :prepared, prepared)
  dish.enter(monday, :sold, sold)
  dish
}

test "an entry gives its leftovers, takings and profit" {
  entry = laksa("50", "42").entries[monday]
  expect entry.leftovers() == 8 and entry.takings() == 189.00 and entry.profit() == 89.00
  expect not entry.is_sold_out()
  expect laksa("50", "50").entries[monday].is_sold_out()
  expect not laksa("0", "0").entries[monday].is_sold_out()
}

test "more can't be sold than was prepared, whichever is typed last" {
  var dish = laksa("50", "42")
  expect dish.enter(monday, :sold, "51") fails :oversold
  expect dish.enter(monday, :prepared, "41") fails :below_sold
  expect dish == laksa("50", "42")

  dish.erase(monday, :prepared)
  expect dish.enter(monday, each(:sold, :cost, :price), "1") fails :nothing_prepared
}

test "a file can't say that more was sold than prepared" {
  saved = json.encode(Book { dishes: [laksa("50", "42")] })
  expect json.decode_saved<Book>(saved.replace("42", "51")) fails json.Error { .. }
}

test "a new price on the menu leaves old entries alone" {
  var book = Book { dishes: [laksa("50", "42")] }
  book.put_recipe(0, Recipe { ..recipe_named("Laksa"), price: 6 })
  expect book.dishes[0].entries[monday].price == 4.50

  book.dishes[0].erase(monday, :price)
  expect book.dishes[0].entries[monday].price == 6
}

test "a changed dish keeps its entries and what she typed for its plans" {
  var book = Book { dishes: [laksa("50", "42")] }
  book.dishes[0].wanted[monday] = 70
  book.put_recipe(0, Recipe { name: "Curry laksa", cost: 3, price: 6, batch: 8 })
  expect book.dishes[0].wanted.get(monday) == 70
  expect book.dishes[0].entries == laksa("50", "42").entries
}

test "a day's own cost and price are kept until each is erased" {
  var dish = laksa("50", "42")
  dish.enter(monday, :price, "1.50")
  dish.enter(monday, :cost, "3")
  dish.enter(monday, :prepared, "60")
  dish.enter(monday, :sold, "55")
  expect dish.entries[monday] == Entry { prepared: 60, sold: 55, cost: 3, price: 1.50 }

  dish.erase(monday, :cost)
  expect dish.entries[monday] == Entry { prepared: 60, sold: 55, cost: 2, price: 1.50 }
}

test "each mark is turned on and off by itself" {
  var book = Book {}
  for mark in Mark.all { book.toggle(monday, mark) }
  book.toggle(monday, :holiday)
  expect book.marks_on(monday) == Marks { is_rainy: true, is_closed: true }
}

test "a sample of sheet.json, from before limits, is read" {
  saved = """
    \{
      "capacity": 250,
      "dishes": [
        \{
          "recipe": \{"name": "Laksa", "cost": 2.00, "price": 4.50, "batch": 10},
          "entries": \{"2027-01-04": \{"prepared": 50, "sold": 42, "cost": 2.00, "price": 4.50}},
          "wanted": \{"2027-01-04": 45}
        }
      ],
      "marks": \{"2027-01-04": \{"is_rainy": true, "is_holiday": false, "is_closed": false}}
    }
    """

  var book = Book { capacity: 250, dishes: [laksa("50", "42")] }
  book.dishes[0].wanted[monday] = 45
  book.toggle(monday, :rain)
  expect json.decode_saved<Book>(saved) == book
}

test "a book is the same after it's saved and read back" (book: Book) {
  expect json.decode_saved<Book>(json.pretty(json.encode(book))) == book
}
