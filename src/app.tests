import time
import ./fixtures { days_ago, five_saturdays, friday, record }

type Digit = Int where 0 <= it <= 9

// The generated Chars of an Action are seldom digits.
type Move = act(Action) | type_digit(Digit) | add_a_dish

test "whatever she does, the selection is a dish and the plan on screen is current" (
  moves: List<Move>,
) {
  var app = App.new(five_saturdays(), friday)
  for at, move in moves {
    match move {
      :act(action) => app.act(action)
      :type_digit(digit) => app.act(:type_char(Char(u8('0' + digit))))
      :add_a_dish => {
        app.dialog = :dish(DishForm { name: "Dish {at}", cost: "1", price: "2", batch: "3" })
        app.act(:confirm)
      }
    }

    expect app.row < max(app.book.dishes.size, 1) and app.day <= friday
    if app.screen == :plan { expect app.plan.value == app.current_plan() }
  }
}

test "undo goes back to the figure that was overwritten" {
  var app = App.new(five_saturdays(), friday)
  for _ in 0..6 { app.act(:previous_day) }
  for action in [
    Action.select(1),
    :next_figure,
    :type_char('7'),
    :enter,
    :reset_day,
    :show(:plan),
    :undo,
  ] {
    app.act(action)
  }

  expect app.book.value == five_saturdays() and app.revision == 2
  expect app.screen == :days and app.day == days_ago(6) and app.row == 1 and app.figure == :sold
}

test "undo brings back a removed dish with its history" {
  var app = App.new(five_saturdays(), friday)
  for action in [Action.show(:menu), :remove_dish, :confirm] { app.act(action) }
  expect app.book.dishes.size == 1
  app.act(:undo)
  expect app.book.value == five_saturdays()
}

test "the last twenty changes can be undone" {
  var app = App.new(five_saturdays(), friday)
  for _ in 0..21 {
    app.act(:toggle(:rain))
    app.act(:previous_day)
  }

  for _ in 0..21 { app.act(:undo) }
  expect app.book.marks.keys() == [friday] and app.warning == "There's nothing to undo."
}

test "undo can't take a dish away from under its dialog" {
  var app = App.new(five_saturdays(), friday)
  app.dialog = :dish(DishForm { name: "Satay", cost: "1", price: "2", batch: "3" })
  for action in [Action.confirm, :edit_dish, :undo, :confirm] { app.act(action) }
  expect app.book.dishes.size == 3 and app.dialog is none
}

test "undo first drops what's being typed, and then goes back to the day that was planned" {
  var app = App.new(five_saturdays(), friday)
  for action in [
    Action.show(:plan),
    :next_day,
    :toggle(:rain),
    :reset_day,
    :type_char('7'),
    :undo,
  ] {
    app.act(action)
  }

  expect app.typing.text == "" and app.book.marks_on(days_ago(-2)).is_rainy
  app.act(:undo)
  expect app.book.value == five_saturdays() and app.plan_day == days_ago(-2)
}

// The model keeps each figure by its dish, day and title. A dish is known by its batch size, which
// is never changed or used twice here, and a day by how many days ago it was.
data Model {
  dishes: List<Int> = [],
  figures: Map<(Int, Int, Text), Int> = Map(),
  marks: Set<(Int, Mark)> = Set(),
}

type Few = Int where 0 <= it <= 2

type Edit =
  | put_figure(Few, Few, Figure, Digit?)  // The dish, the days ago, and none to erase it.
  | put_wanted(Few, Few, Digit?)          // The dish, the days ahead, and none to erase it.
  | put_mark(Bool, Few, Mark)             // On Plan, so many days ahead, or else on Days.
  | save_list(Few)                        // The days ahead.
  | new_dish
  | rename(Few)
  | remove(Few)
  | take_back

fn model_of(book: Book) -> Model {
  var model = Model { dishes: book.dishes.map(dish => Int(dish.recipe.batch)) }
  for dish in book.dishes {
    for date, entry in dish.entries {
      (id, ago) = (dish.recipe.batch, time.days_between(date, friday))
      model.figures[(id, ago, "prepared")] = entry.prepared
      if entry.sold is some(sold) { model.figures[(id, ago, "sold")] = sold }
      model.figures[(id, ago, "cost")] = entry.cost.units / 100
      model.figures[(id, ago, "price")] = entry.price.units / 100
    }

    for date, portions in dish.wanted {
      model.figures[(dish.recipe.batch, time.days_between(date, friday), "wanted")] = portions
    }
  }

  for date, marks in book.marks {
    ago = time.days_between(date, friday)
    if marks.is_rainy { model.marks.add((ago, :rain)) }
    if marks.is_holiday { model.marks.add((ago, :holiday)) }
    if marks.is_closed { model.marks.add((ago, :closed)) }
  }

  model
}

// Every dish costs $1 and sells for $2. Returns false if she should be told that it was refused.
fn Model.put(edit self, id: Int, ago: Int, title: Str, value: Int?) -> Bool {
  if @marks.has((ago, :closed)) { return false }
  prepared: Int? = @figures.get((id, ago, "prepared"))
  if title is not "wanted" | "prepared" and prepared is none { return value is none }
  match (title, value) {
    ("prepared", none) =>
      @figures.retain((key, _) => (key.0, key.1) != (id, ago) or key.2 == "wanted")
    ("cost", none) => @figures[(id, ago, "cost")] = 1
    ("price", none) => @figures[(id, ago, "price")] = 2
    (_, none) => _ = @figures.swap_remove((id, ago, copy title))
    (_, some(number)) => {
      if title == "sold" and number > (prepared else 0) { return false }
      if title == "prepared" and number < (@figures.get((id, ago, "sold")) else 0) { return false }
      if title == "prepared" and prepared is none {
        @figures[(id, ago, "cost")] = 1
        @figures[(id, ago, "price")] = 2
      }

      @figures[(id, ago, copy title)] = number
    }
  }

  true
}

// Every dish's history is too thin, so the list has what she typed. Returns false if it's refused.
fn Model.save_list(edit self, ago: Int) -> Bool {
  var list = Map<Int, Int>()
  for id in @dishes {
    wanted = @figures.get((id, ago, "wanted")) else return false
    list[id] = wanted.round_up(id)
  }

  if @marks.has((ago, :closed)) or list.values().sum() > 100 { return false }

  // It's as if she typed each figure, for the dishes with no sales.
  for id, portions in list {
    if not @figures.has((id, ago, "sold")) { _ = @put(id, ago, "prepared", portions) }
  }

  true
}

fn App.go_to_cell(edit self, screen: Screen, ago: Int, row: Size, figure: Figure = :prepared) {
  for action in [Action.show(screen), :reset_day, :select(row)] { @act(action) }
  while @date() > days_ago(ago) { @act(:previous_day) }
  while @date() < days_ago(ago) { @act(:next_day) }
  while screen == :days and @figure != figure {
    @act(if Int(@figure) < Int(figure) { :next_figure } else { :previous_figure })
  }
}

// Types the digit, or erases the cell. Returns false if she's told that it was refused.
fn App.put(edit self, value: Digit?) -> Bool {
  @act(if value is some(digit) { :type_char(Char(u8('0' + digit))) } else { :erase })
  if not @typing.is_empty() { @act(:enter) }
  is_taken = @warning.is_empty()
  @act(:cancel)
  is_taken
}

fn App.fill_in(edit self, index: Size?, name: Str, id: Int) {
  @dialog = :dish(DishForm { index, name, cost: "1", price: "2", batch: "{id}" })
  @act(:confirm)
}

test "the book agrees with a plain table of figures, and so does undo" (edits: List<Edit>) {
  var book = Book { capacity: 100 }
  for id in 1..=3 {
    book.put_recipe(none, Recipe { name: "Dish {id}", cost: 1, price: 2, batch: id })
    for ago in 0..2 { record(edit book.dishes[id - 1], days_ago(ago), 5, 3) }
    for ahead in 0..2 { book.dishes[id - 1].wanted[days_ago(-ahead)] = 4 }
  }

  var app = App.new(book, friday), model = model_of(book), earlier = List<Model>()
  for at, step in edits.first_items(60) {
    before = copy model
    match step {
      :put_figure(row, ago, figure, value) => if model.dishes.get(row) is some(id) {
        app.go_to_cell(:days, ago, row, figure)
        expect app.put(value) == model.put(id, ago, figure.name, value)
      }
      :put_wanted(row, ahead, value) => if model.dishes.get(row) is some(id) {
        app.go_to_cell(:plan, -ahead, row)
        expect app.put(value) == model.put(id, -ahead, "wanted", value)
      }
      :put_mark(is_planned, days, mark) => {
        ago = if is_planned { -days } else { days }
        app.go_to_cell(if is_planned { :plan } else { :days }, ago, 0)
        app.act(:toggle(mark))
        if not model.marks.swap_remove((ago, mark)) { model.marks.add((ago, mark)) }
      }
      :save_list(ahead) => if not model.dishes.is_empty() {
        app.go_to_cell(:plan, -ahead, 0)
        app.act(:save_list)
        expect (app.list_to_save.take() is not none) == model.save_list(-ahead)
      }
      :new_dish => {
        app.fill_in(none, "New {at}", at + 4)
        model.dishes.push(at + 4)
      }
      :rename(row) => if model.dishes.get(row) is some(id) {
        app.fill_in(row, "Renamed {at}", id)
        earlier.push(copy model)
      }
      :remove(row) => if row < model.dishes.size {
        for action in [Action.show(:menu), :select(row), :remove_dish, :confirm] { app.act(action) }
        id = model.dishes.remove(row)
        model.figures.retain((key, _) => key.0 != id)
      }
      :take_back => {
        app.act(:undo)
        expect app.warning.is_empty() == not earlier.is_empty()
        model = earlier.pop() else model
      }
    }

    if step != :take_back and model != before { earlier.push(before) }
    if earlier.size > 20 { _ = earlier.remove(0) }
    expect model_of(app.book.value) == model
  }
}
