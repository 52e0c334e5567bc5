fn recipe_named(name: Name) -> Recipe { Recipe { name, cost: 2, price: 4.50, batch: 10 } }

test "portions are whole numbers of up to four digits" {
  expect parse_portions("0") == 0 and parse_portions(" 9999 ") == 9999
  expect parse_portions(each("", "-1", "1.5", "10000", "ten")) fails :bad_portions
  expect parse_batch("1") == 1
  expect parse_batch(each("0", "10000")) fails :bad_batch
}

test "a price is dollars and cents, and is never rounded" {
  expect parse_price(each("4.5", "4.50", "$4.50")) == 4.50
  expect parse_price(each(".8", "0.80")) == 0.80
  expect parse_price(each("", ".", "-1", "4.505", "1000", "4.5.0")) fails :bad_price
}

test "a name can't be blank" {
  expect parse_name(" 海南鸡饭 ") == "海南鸡饭"
  expect parse_name(each("", "  ", "\u{3000}")) fails :blank_name
}

test "two dishes can't share a name, but a dish can keep its own" {
  var book = Book {}
  book.put_recipe(none, recipe_named("Laksa"))
  book.put_recipe(none, recipe_named("Mee goreng"))
  expect book.put_recipe(each(none, some(1)), recipe_named("LAKSA")) fails :name_taken

  book.put_recipe(0, recipe_named("laksa"))
  expect book.dishes.map(dish => dish.recipe.name).join(",") == "laksa,Mee goreng"
}
