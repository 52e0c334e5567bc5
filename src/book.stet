// Everything that the hawker has entered about her stall.
import json { Json }
import time { Date }
import unicode

// Four digits, and prices below $1,000, are what the columns have room for. They also keep the
// forecasts' arithmetic within an Int.
pub const max_portions = 9999

pub type Portions = Int where 0 <= it <= max_portions
pub type BatchSize = Int where 1 <= it <= max_portions
pub type Dollars = Decimal(2)
pub type Price = Dollars where 0 <= it <= 999.99
pub type Name = Text where not it.is_blank(), "can't be blank"

// The greatest chance of selling out that she'll accept for a dish, in percent.
pub type Limit = Int where 1 <= it <= 99

// What a dish is today. Its cost and price are for one portion.
pub data Recipe { name: Name, cost: Price, price: Price, batch: BatchSize }

// One dish on one day. `sold` is none until closing time. The entry has a cost and a price of its
// own, so that a new menu doesn't rewrite old takings.
pub data Entry { prepared: Portions, sold: Portions? = none, cost: Price, price: Price }
  where (sold else 0) <= prepared, "more was sold than prepared"

// `wanted` has the quantities that she typed when she planned a day.
pub data Dish {
  recipe: Recipe,
  entries: Map<Date, Entry> = Map(),
  wanted: Map<Date, Portions> = Map(),
  limit: Limit? = none,
}

pub data Marks { is_rainy: Bool = false, is_holiday: Bool = false, is_closed: Bool = false }

pub type Mark = rain | holiday | closed

// The parts of an entry that she can type.
pub type Figure = prepared | sold | cost | price

// `capacity` is the most portions that the stall can prepare in a day, over all of its dishes.
pub data Book { capacity: Portions = 0, dishes: List<Dish> = [], marks: Map<Date, Marks> = Map() }
pub Book is Json { is_saved = true }

// Why something that she typed wasn't taken.
pub table Refusal  | message: Str {
  bad_portions     | "Portions are a whole number from 0 to 9999."
  bad_batch        | "A batch is a whole number of portions from 1 to 9999."
  bad_price        | "A cost or a price is from 0 to 999.99, such as 4.50."
  bad_limit        | "A limit is a whole number from 1 to 99, or blank for none."
  too_long         | "A figure can't have more than six characters."
  blank_name       | "The dish needs a name."
  name_taken       | "Another dish already has that name."
  oversold         | "You can't sell more than you prepared."
  below_sold       | "You can't sell more than you prepared. Press Esc, and correct Sold first."
  nothing_prepared | "Enter the portions prepared first."
  day_closed       | "The stall is marked closed on this day. Press c to open it."
  future_day       | "That day hasn't come yet."
  past_day         | "That day has passed. Press t for tomorrow."
  undecided_dish   | "Not saved: type a quantity, even 0, where the history is too thin."
  over_capacity    | "Not saved: that's more than the stall's capacity."
  nothing_to_undo  | "There's nothing to undo."
}

pub fn parse_portions(text: Str) -> Portions {
  number = text.trim().parse_digits(10) else fail Refusal.bad_portions
  Portions.of(number) else fail Refusal.bad_portions
}

pub fn parse_batch(text: Str) -> BatchSize {
  number = text.trim().parse_digits(10) else fail Refusal.bad_batch
  BatchSize.of(number) else fail Refusal.bad_batch
}

pub fn parse_price(text: Str) -> Price {
  // Decimal's reader would take the e of 4e1 for an exponent.
  if text.lower_ascii().has('e') { fail Refusal.bad_price }
  amount = Dollars.read(text.trim().trim_prefix("$")) else fail Refusal.bad_price
  Price.of(amount) else fail Refusal.bad_price
}

pub fn parse_limit(text: Str) -> Limit? {
  if text.is_blank() { return none }
  number = text.trim().parse_digits(10) else fail Refusal.bad_limit
  some(Limit.of(number) else fail Refusal.bad_limit)
}

pub fn parse_name(text: Str) -> Name {
  Name.of(copy unicode.trim(text)) else fail Refusal.blank_name
}

// Changes the dish at `index`, or adds one if that's none.
pub fn Book.put_recipe(edit self, index: Size?, take recipe: Recipe) {
  claim if fails { identical(self, old self) }
  claim identical(self, Book { ..old self, dishes: @dishes })

  // **No figure is lost:** a dish that's changed keeps its entries, typed quantities and limit.
  claim if succeeds {
    if index is some(at) {
      identical(@dishes, (old @dishes).with_item_at(at, Dish { ..(old @dishes)[at], recipe }))
    } else {
      identical(@dishes, old @dishes + [Dish { recipe }])
    }
  }

  key = unicode.name_key(recipe.name)
  for at, dish in @dishes {
    if some(at) != index and unicode.name_key(dish.recipe.name) == key { fail Refusal.name_taken }
  }

  if index is some(at) { @dishes[at].recipe = recipe } else { @dishes.push(Dish { recipe }) }
}

pub fn Book.marks_on(self, date: Date) -> Marks { @marks.get(date) else Marks {} }

spec fn differ_in_just(before: Marks, after: Marks, mark: Mark) -> Bool {
  (after.is_rainy != before.is_rainy) == (mark == :rain)
    and (after.is_holiday != before.is_holiday) == (mark == :holiday)
    and (after.is_closed != before.is_closed) == (mark == :closed)
}

// Closing a day keeps its entries, so that opening it again brings them back.
pub fn Book.toggle(edit self, date: Date, mark: Mark) {
  claim identical(self, Book { ..old self, marks: @marks })
  claim differ_in_just((old self).marks_on(date), @marks_on(date), mark)
  claim every other: Date {
    other == date or @marks.get(other) == (old @marks).get(other)
  }

  edit marks = @marks.get_or_insert(date, Marks {})
  match mark {
    :rain => marks.is_rainy = not marks.is_rainy
    :holiday => marks.is_holiday = not marks.is_holiday
    :closed => marks.is_closed = not marks.is_closed
  }
}

// The two entries differ in this figure at most.
spec fn keeps_the_rest(before: Entry, after: Entry, figure: Figure) -> Bool {
  (figure == :prepared or after.prepared == before.prepared)
    and (figure == :sold or after.sold == before.sold)
    and (figure == :cost or after.cost == before.cost)
    and (figure == :price or after.price == before.price)
}

spec fn holds(entry: Entry, figure: Figure, text: Str) -> Bool {
  match figure {
    :prepared => parse_portions(text) returns typed and entry.prepared == typed
    :sold => parse_portions(text) returns typed and entry.sold == some(typed)
    :cost => parse_price(text) returns typed and entry.cost == typed
    :price => parse_price(text) returns typed and entry.price == typed
  }
}

pub fn Dish.enter(edit self, date: Date, figure: Figure, text: Str) {
  claim if succeeds {
    @entries.get(date) is some(after) and holds(after, figure, text)
  }

  claim if fails { identical(self, old self) }
  claim identical(self, Dish { ..old self, entries: @entries })
  claim every other: Date {
    other == date or @entries.get(other) == (old @entries).get(other)
  }

  claim if (old @entries).get(date) is some(before) {
    @entries.get(date) is some(after) and keeps_the_rest(before, after, figure)
  }

  if figure != :prepared and not @entries.has(date) { fail Refusal.nothing_prepared }
  before = @entry_or_new(date)
  @entries[date] = match figure {
    :prepared => before.with_prepared(parse_portions(text))
    :sold => before.with_sold(parse_portions(text))
    :cost => Entry { ..before, cost: parse_price(text) }
    :price => Entry { ..before, price: parse_price(text) }
  }
}

// **What saving a list may change:** the day's Prepared, for a dish with no sales that day, and
// nothing else. So it never makes or erases a sellout.
pub spec fn changes_only_prepared(before: Book, after: Book, date: Date) -> Bool {
  identical(after, Book { ..before, dishes: after.dishes })
    and after.dishes.size == before.dishes.size
    and every at, dish in before.dishes {
      identical(after.dishes[at], Dish { ..dish, entries: after.dishes[at].entries })
        and every day: Date { changes_only_prepared_on(dish, after.dishes[at], date, day) }
    }
}

// That rule, for one dish's entry on any `day`, when the list is for `date`.
pub spec fn changes_only_prepared_on(before: Dish, after: Dish, date: Date, day: Date) -> Bool {
  if after.entries.get(day) == before.entries.get(day) { return true }
  entry = after.entries.get(day) else return false
  day == date
    and entry.sold is none
    and if before.entries.get(day) is some(earlier) { keeps_the_rest(earlier, entry, :prepared) }
}

// **What it puts there:** the list's portions, unless the dish has sales. A new entry takes the
// menu's cost and price.
pub spec fn is_filled_in(before: Dish, after: Dish, date: Date, portions: Int) -> Bool {
  entry = after.entries.get(date) else return false
  (entry.sold is not none or entry.prepared == portions)
    and (before.entries.has(date)
      or (entry.cost == before.recipe.cost and entry.price == before.recipe.price))
}

// A dish whose sales are entered keeps its figures, since they say whether it sold out.
pub fn Book.fill_prepared(edit self, date: Date, portions: [Portions]) {
  require portions.size == @dishes.size
  claim changes_only_prepared(old self, self, date)
  claim every at, dish in old @dishes { is_filled_in(dish, @dishes[at], date, portions[at]) }

  for at, prepared in portions {
    edit dish = @dishes[at]
    before = dish.entry_or_new(date)
    if before.sold is none { dish.entries[date] = Entry { ..before, prepared } }
  }
}

fn Dish.entry_or_new(self, date: Date) -> Entry {
  @entries.get(date) else Entry { prepared: 0, cost: @recipe.cost, price: @recipe.price }
}

// Erasing the portions prepared erases the whole entry. A cost or a price goes back to the menu's.
pub fn Dish.erase(edit self, date: Date, figure: Figure) {
  claim identical(self, Dish { ..old self, entries: @entries })
  claim every other: Date {
    other == date or @entries.get(other) == (old @entries).get(other)
  }

  claim if figure != :prepared and (old @entries).get(date) is some(before) {
    @entries.get(date) is some(after) and keeps_the_rest(before, after, figure)
  }

  edit entry = @entries.get(date) else return
  match figure {
    :prepared => _ = @entries.swap_remove(date)
    :sold => entry.sold = none
    :cost => entry.cost = @recipe.cost
    :price => entry.price = @recipe.price
  }
}

fn Entry.with_prepared(self, prepared: Portions) -> Entry {
  if prepared < (@sold else 0) { fail Refusal.below_sold }
  Entry { ..self, prepared }
}

fn Entry.with_sold(self, sold: Portions) -> Entry {
  if sold > @prepared { fail Refusal.oversold }
  Entry { ..self, sold }
}

// A dish that wasn't prepared at all didn't sell out.
pub fn Entry.is_sold_out(self) -> Bool { @prepared > 0 and @sold == some(@prepared) }

pub fn Entry.leftovers(self) -> Int? { @prepared - (try @sold) }

pub fn Entry.takings(self) -> Dollars? { @price * (try @sold) }

// Leftovers are thrown away, so every portion that was prepared is paid for.
pub fn Entry.profit(self) -> Dollars? { (try @takings()) - @cost * @prepared }
