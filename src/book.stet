// Everything that the hawker has entered about her stall.
import json { Json }
import unicode

// Four digits, and prices below $1,000, are what the columns have room for. They also keep the
// forecasts' arithmetic within an Int.
pub const max_portions = 9999

pub type Portions = Int where 0 <= it <= max_portions
pub type BatchSize = Int where 1 <= it <= max_portions
pub type Dollars = Decimal(2)
pub type Price = Dollars where 0 <= it <= 999.99
pub type Name = Text where not it.is_blank(), "can't be blank"

// What a dish is today. Its cost and price are for one portion.
pub data Recipe { name: Name, cost: Price, price: Price, batch: BatchSize }

pub data Dish { recipe: Recipe }

// `capacity` is the most portions that the stall can prepare in a day, over all of its dishes.
pub data Book { capacity: Portions = 0, dishes: List<Dish> = [] }
pub Book is Json { is_saved = true }

// Why something that she typed wasn't taken.
pub table Refusal | message: Str {
  bad_portions    | "Portions are a whole number from 0 to 9999."
  bad_batch       | "A batch is a whole number of portions from 1 to 9999."
  bad_price       | "A cost or a price is from 0 to 999.99, such as 4.50."
  blank_name      | "The dish needs a name."
  name_taken      | "Another dish already has that name."
}

pub fn parse_portions(text: Str) -> Portions {
  number = text.trim().parse_digits(10) else fail Refusal.bad_portions
  Portions.of(number) else fail Refusal.bad_portions
}

pub fn parse_batch(text: Str) -> BatchSize {
  number = text.trim().parse_digits(10) else fail Refusal.bad_batch
  BatchSize.of(number) else fail Refusal.bad_batch
}

pub fn parse_price(text: Str) -> Price {
  amount = Dollars.read(text.trim().trim_prefix("$")) else fail Refusal.bad_price
  Price.of(amount) else fail Refusal.bad_price
}

pub fn parse_name(text: Str) -> Name {
  Name.of(copy unicode.trim(text)) else fail Refusal.blank_name
}

// Changes the dish at `index`, or adds one if that's none.
pub fn Book.put_recipe(edit self, index: Size?, take recipe: Recipe) {
  key = unicode.name_key(recipe.name)
  for at, dish in @dishes {
    if some(at) != index and unicode.name_key(dish.recipe.name) == key { fail Refusal.name_taken }
  }

  if index is some(at) { @dishes[at].recipe = recipe } else { @dishes.push(Dish { recipe }) }
}
