// The state of the interface, and what the hawker can do to it. There are no ports here.
import time { Date }
import ./book {
  Book, Dish, Figure, Mark, Portions, Recipe, Refusal, changes_only_prepared,
  changes_only_prepared_on, is_filled_in, parse_batch, parse_limit, parse_name, parse_portions,
  parse_price,
}
import ./plan { Plan }
import ./prep_list { PrepList }
import ./save_message
import ./typing { CellKind, Typing }

// The text in the dialog for a dish. `index` is none for a new one.
pub data DishForm {
  index: Size? = none,
  name: Text = "",
  cost: Text = "",
  price: Text = "",
  batch: Text = "",
}

pub type Dialog = dish(DishForm) | capacity(Text) | limit(Text) | removal

pub table Screen | title: Str {
  days           | "Days"
  plan           | "Plan"
  menu           | "Menu"
}

pub type Step = Int where -1 <= it <= 1

pub type Action =
  | show(Screen)
  | select(Size)
  | next_figure
  | previous_figure
  | next_day
  | previous_day
  | reset_day
  | toggle(Mark)
  | type_char(Char)
  | backspace
  | finish_typing
  | enter
  | erase
  | add_batches(Step)
  | save_list
  | add_dish
  | edit_dish
  | remove_dish
  | edit_capacity
  | edit_limit
  | undo
  | confirm
  | cancel
  | follow_date
  | keep_dates

// Each step keeps a whole book in memory.
const max_undo_steps = 20

// The book before a change, and where she made that change.
type Version { book: Frozen<Book>, screen: Screen, date: Date, row: Size, figure: Figure }

pub type App {
  // The state is copied at each key, so the book, which grows for years, is shared.
  pub readonly book: Frozen<Book>,
  // How many times the book has changed.
  pub readonly revision: Size = 0,
  earlier: List<Version> = [],
  pub readonly today: Date,
  // The date has changed, and she hasn't said yet whether Days and Plan should follow it.
  is_new_day: Bool = false,
  pub readonly screen: Screen,
  // The day whose figures are being entered.
  pub readonly day: Date,
  // The day that's being planned, and its plan, which is kept up to date while it's on the screen.
  pub readonly plan_day: Date,
  pub readonly plan: Frozen<Plan>,
  // The selected dish, or 0 if there are none.
  pub readonly row: Size = 0,
  pub readonly figure: Figure = :prepared,
  pub readonly typing: Typing = Typing.new(),
  pub dialog: Dialog? = none,
  // A list that she has asked to save. The caller takes it, and reports how that went.
  pub list_to_save: PrepList? = none,
  // Why the last action failed, or what it did.
  pub readonly warning: Text = "",
  pub readonly notice: Text = "",
  // Why the book isn't saved, for as long as it isn't.
  pub save_problem: Text? = none,
}
  // The book is saved when its revision moves on, so no change may slip past that.
  claim every method {
    @revision > old @revision
      or (@revision == old @revision and identical(@book.value, old @book.value))
  }

pub fn App.new(take book: Book, today: Date) -> App {
  dialog: Dialog? = if book.capacity == 0 { :capacity("") } else { none }
  screen: Screen = if book.dishes.is_empty() or dialog is not none { :menu } else { :days }
  plan_day = day_after(today)
  first_plan = Frozen.of(plan.make(book, plan_day))
  App { book: Frozen.of(book), today, screen, day: today, plan_day, plan: first_plan, dialog }
}

fn day_after(date: Date) -> Date { date.plus_days(1) else panic("it's the year 9999") }

pub fn App.set_today(edit self, today: Date) {
  claim identical(self, App {
    ..old self,
    today,
    is_new_day: old @is_new_day or today != old @today,
  })

  if today != @today { (@today, @is_new_day) = (today, true) }
}

// The question about a new date waits until she has left her cell or dialog.
pub fn App.is_asking(self) -> Bool { @is_new_day and @typing.is_empty() and @dialog is none }

// The day that the screen is about.
pub fn App.date(self) -> Date {
  if @screen == :plan { @plan_day } else { @day }
}

// Only the selected dish's entry for the day on Days, and its quantity on Plan, may differ. Saving
// a list may also change the planned day's Prepared, where no sales are entered.
spec fn keeps_other_figures(before: App, action: Action, after: Book) -> Bool {
  after.capacity == before.book.capacity
    and after.dishes.size == before.book.dishes.size
    and every at, dish in before.book.dishes {
      after.dishes[at].recipe == dish.recipe
        and after.dishes[at].limit == dish.limit
        and every date: Date {
          (at == before.row
              and date == before.day
              and (action is not :save_list or before.screen != :plan))
            or (action is :save_list
              and changes_only_prepared_on(dish, after.dishes[at], before.plan_day, date))
            or after.dishes[at].entries.get(date) == dish.entries.get(date)
        }
        and every date: Date {
          (at == before.row and date == before.plan_day)
            or after.dishes[at].wanted.get(date) == dish.wanted.get(date)
        }
    }
}

// The key that saves a list first enters what she was typing.
proof fn list_keeps_other_figures(before: App, entered: Book, after: Book) {
  require keeps_other_figures(before, :save_list, entered)
  require changes_only_prepared(entered, after, before.plan_day)
  claim keeps_other_figures(before, :save_list, after)
}

// She's in the middle of a cell or a dialog.
spec fn has_begun(app: App) -> Bool { not app.typing.text.is_empty() or app.dialog is not none }

spec fn is_in_cell(app: App) -> Bool { app.dialog is none and not app.book.dishes.is_empty() }

pub fn App.act(edit self, action: Action) {
  // **Once the date has changed, nothing that she begins reaches any day** until she has answered.
  claim if old @is_new_day and not has_begun(old self) {
    identical(@book.value, old @book.value)
      and @list_to_save == old @list_to_save
      and not has_begun(self)
  }

  // She may finish what she had begun, but the key that leaves it marks no day.
  claim if old @is_new_day { @book.marks == old @book.marks }

  // The question stays until she answers it, and then it's gone. Only one answer moves the dates
  // and the cursor.
  claim @is_new_day
    == (old @is_new_day and (has_begun(old self) or action is not :follow_date | :keep_dates))
  claim if old @is_new_day and not has_begun(old self) {
    if action is :follow_date {
      @day == @today
        and @today.plus_days(1) == some(@plan_day)
        and @row == 0
        and @figure == :prepared
    } else {
      @day == old @day
        and @plan_day == old @plan_day
        and @row == old @row
        and @figure == old @figure
    }
  }

  // **No figure is lost:** but for undo and the dialogs, an action changes only the selected ones,
  // or the Prepared that a list fills in.
  claim if action is not :undo | :confirm { keeps_other_figures(old self, action, @book.value) }

  // A closed day stays closed: but for undo, only a mark's key changes one, on the screen's date.
  claim every date: Date {
    action is :undo
      or (action is :toggle(_) and date == if @screen == :plan { @plan_day } else { @day })
      or @book.marks.get(date) == (old @book.marks).get(date)
  }

  // What she types goes where she left the cursor: a screen's place only moves while it's shown,
  // unless she has it follow a new date.
  claim if not (old @is_new_day and action is :follow_date) {
    (@screen == :days or (@day == old @day and @figure == old @figure))
      and (@screen == :plan or @plan_day == old @plan_day)
  }

  // **She can't add to a figure after a refusal:** any other action that leaves one interrupts it.
  claim if action is not :type_char(_) | :backspace and is_in_cell(old self) {
    @typing.text.is_empty() or @typing.interrupted == @typing.text
  }

  // However full the cell is, a character that she types after that comes with a ?.
  claim if action is :type_char(_)
      and not (old @typing.interrupted).is_empty()
      and @warning.is_empty() {
    @typing.text.bytes.has('?') or not is_in_cell(old self) or (old self).is_asking()
  }

  @warning.clear()
  @notice.clear()
  before = @plan_inputs()

  // A list only changes its own day's entries, which that day's plan doesn't count.
  keeps_plan = action is :save_list and @typing.is_empty()
  cell = @cell()
  @apply(action) catch refusal { @warning.add(refusal.message) }
  went_nowhere = only_moves(action) and @cell() == cell
  if went_nowhere or not @warning.is_empty() { @typing.interrupt() } else { @typing.carry_on() }
  if @screen == :plan and not keeps_plan and @plan_inputs() != before {
    @plan = Frozen.of(@current_plan())
  }
}

fn App.cell(self) -> (Screen, Date, Size, Figure) { (@screen, @date(), @row, @figure) }

// These enter what was typed, and do nothing more if there's nowhere to go.
fn only_moves(action: Action) -> Bool {
  action is :finish_typing | :next_figure | :previous_figure | :reset_day | :show(_)
}

// A digit that she typed now would come straight after others.
pub fn App.is_in_figure(self) -> Bool { @typing.is_in_figure() and not @is_asking() }

// She has pressed a key that the cell can't show, or used the mouse.
pub fn App.interrupt(edit self) { @typing.interrupt() }

pub fn App.hold_escape(edit self, is_held: Bool) { @typing.hold_escape(is_held) }

pub fn App.cell_kind(self) -> CellKind {
  match @screen {
    :days => if @figure is :cost | :price { :money } else { :portions }
    :plan => :quantity
    :menu => :no_cell
  }
}

// The plan is only worked out again when one of these changes.
fn App.plan_inputs(self) -> (Screen, Size, Date, Portions?) {
  (@screen, @revision, @plan_day, @typed_quantity())
}

// What she's typing on Plan, unless it would be refused.
fn App.typed_quantity(self) -> Portions? {
  if @typing.is_empty() or @typing.refusal(@cell_kind()) is not none { return none }
  some(parse_portions(@typing.text) catch _ { return none })
}

// A quantity counts as she types it, before it's in the book.
fn App.current_plan(self) -> Plan {
  portions = @typed_quantity() else return plan.make(@book.value, @plan_day)
  var draft = copy @book.value
  draft.dishes[@row].wanted[@plan_day] = portions
  plan.make(draft, @plan_day)
}

fn App.apply(edit self, action: Action) {
  claim if action is not :undo | :confirm { keeps_other_figures(old self, action, @book.value) }

  if @is_asking() { return @answer(action) }

  // A dialog is about the book as it was when it opened, so nothing else may change that meanwhile.
  if @dialog is not none and action is not :confirm | :cancel { return }

  // As in a spreadsheet, leaving a cell enters what was typed there, unless that's refused.
  if action is not :type_char(_) | :backspace | :erase | :undo | :cancel { @finish_typing() }

  // If that has brought up the question about a new date, the key mustn't make a second change.
  if @is_asking() and action is :toggle(_) | :add_batches(_) { return }

  has_dish = not @book.dishes.is_empty()
  match action {
    :show(screen) => @screen = screen
    :select(row) => if row < @book.dishes.size { @row = row }
    :next_figure => @move_across(1)
    :previous_figure => @move_across(-1)
    :next_day => @go_to(@date().plus_days(1) else return)
    :previous_day => @go_to(@date().plus_days(-1) else return)
    :reset_day => @set_date(if @screen == :plan { day_after(@today) } else { @today })
    :toggle(mark) => @toggle(mark)
    :type_char(char) => if has_dish { @type_char(char) }
    :backspace => @typing.backspace()
    :finish_typing => {}
    :enter => if has_dish { @advance() }
    :erase => if has_dish { @erase() }
    :add_batches(step) => if has_dish and @screen == :plan { @add_batches(step) }
    :save_list => if has_dish {
      spec entered = @book.value
      @save_list()
      proof list_keeps_other_figures(old self, entered, @book.value)
    }
    :add_dish => @dialog = :dish(DishForm {})
    :edit_dish => if has_dish { @dialog = :dish(form_for(@row, @book.dishes[@row].recipe)) }
    :remove_dish => if has_dish { @dialog = :removal }
    :edit_capacity => @dialog = :capacity("")
    :edit_limit => if has_dish { @dialog = :limit("") }
    :undo => @undo()
    :confirm => @confirm()
    :cancel => {
      @dialog = none
      @typing.discard()
    }
    :follow_date | :keep_dates => {}
  }
}

// Only the two answers do anything while she's being asked about a new date.
fn App.answer(edit self, action: Action) {
  if action is :follow_date {
    (@day, @plan_day) = (@today, day_after(@today))
    (@row, @figure) = (0, :prepared)
  }

  if action is :follow_date | :keep_dates { @is_new_day = false }
}

// Every change to the book comes through here. One that's refused changes nothing.
fn App.change(edit self, update: fn(edit Book) fails Refusal) {
  var changed = copy @book.value
  update(edit changed)
  if changed == @book.value { return }

  if @earlier.size == max_undo_steps { _ = @earlier.remove(0) }
  @earlier.push(Version { book: @book, screen: @screen, date: @date(), row: @row, figure: @figure })
  @book = Frozen.of(changed)
  @revision += 1
}

// Drops what's being typed, or else takes back the last change and shows her where that was.
fn App.undo(edit self) {
  claim if (old @typing.text).is_empty() and (old @earlier).last() is some(version) {
    succeeds and identical(@book.value, version.book.value)
  }

  if not @typing.is_empty() { return @typing.discard() }
  version = @earlier.pop() else fail Refusal.nothing_to_undo
  (@book, @screen, @row) = (version.book, version.screen, version.row)
  if @screen == :days { @figure = version.figure }
  @set_date(version.date)
  @revision += 1
  @notice = "Undone."
}

fn App.go_to(edit self, date: Date) {
  if @screen == :days and date > @today and date > @day { fail Refusal.future_day }
  @set_date(date)
}

fn App.set_date(edit self, date: Date) {
  match @screen {
    :days => @day = date
    :plan => @plan_day = date
    :menu => {}
  }
}

fn App.move_across(edit self, step: Step) {
  if @screen == :days { @figure = Figure.all.get(Int(@figure) + step) else @figure }
}

fn App.toggle(edit self, mark: Mark) {
  date = @date()
  @change((edit book) => book.toggle(date, mark))
}

fn App.require_open(self) {
  if @book.marks_on(@date()).is_closed { fail Refusal.day_closed }
}

fn App.type_char(edit self, char: Char) {
  @require_open()
  @typing.push(char)
}

fn App.finish_typing(edit self) {
  // **A stray key never makes another figure:** a cell is only entered if it has none.
  claim succeeds or (identical(@book.value, old @book.value) and @typing.text == old @typing.text)
  claim if succeeds {
    every byte in (old @typing.text).bytes {
      byte is '0'..='9' or (byte == '.' and @screen != :plan)
    }
  }

  claim if succeeds { (old @typing.text).size <= 6 }

  if @typing.is_empty() { return }
  if @typing.refusal(@cell_kind()) is some(refusal) { fail refusal }
  if @screen == :plan {
    @set_wanted(parse_portions(@typing.text))
  } else {
    // The clock may have been set back since she came to this day.
    if @day > @today { fail Refusal.future_day }
    (row, date, figure, text) = (@row, @day, @figure, copy @typing.text)
    @change((edit book) => book.dishes[row].enter(date, figure, text))
  }

  @typing.finish()
}

// With none, the dish goes back to the suggestion.
fn App.set_wanted(edit self, portions: Portions?) {
  (row, date) = (@row, @plan_day)
  @change((edit book) => {
    edit wanted = book.dishes[row].wanted
    if portions is some(typed) { wanted[date] = typed } else { _ = wanted.swap_remove(date) }
  })
}

fn App.add_batches(edit self, step: Step) {
  @require_open()
  line = @plan.lines[@row]
  @set_wanted(
    Portions.of((line.batches() + step) * line.recipe.batch) else fail Refusal.bad_portions
  )
}

fn App.save_list(edit self) {
  // The list is for the day being planned, which is open and hasn't passed.
  claim if succeeds {
    @list_to_save is some(list)
      and list.date == @plan_day
      and list.date >= @today
      and list.marks == @book.marks_on(@plan_day)
      and not list.marks.is_closed
      and list.capacity == @book.capacity
  }

  // Today or any later day is refused only for what's wrong with its own plan.
  claim if @plan_day >= @today
      and prep_list.from_plan((old self).current_plan(), @book.marks_on(@plan_day)) returns list {
    succeeds and @list_to_save == some(list)
  }

  // Each dish gets the list's whole batches, and a list that's refused fills in nothing.
  claim if succeeds {
    @list_to_save is some(list)
      and list.items.size == @book.dishes.size
      and every at, item in list.items {
        is_filled_in((old @book.dishes)[at], @book.dishes[at], list.date, item.batches * item.batch)
      }
  }

  claim if fails { identical(self, old self) }

  // **Saving a list changes no other day's figures, and none of a dish whose sales are entered.**
  claim changes_only_prepared(old @book.value, @book.value, @plan_day)

  // **One undo takes back all of it,** and there's nothing more to undo if no figure changed.
  claim if @book.value == old @book.value {
    identical(@earlier, old @earlier)
  } else {
    @earlier.last() is some(version) and identical(version.book.value, old @book.value)
  }

  if @plan_day < @today { fail Refusal.past_day }
  list = prep_list.from_plan(@current_plan(), @book.marks_on(@plan_day))
  before = @book
  @change((edit book) => book.fill_prepared(list.date, list.portions()))
  @notice = save_message.about_prepared(list, before.value, @book.value)
  @list_to_save = list
}

pub fn App.report_list_saved(edit self, file_name: Str) {
  @notice = save_message.saved(file_name, @notice)
}

pub fn App.report_list_not_saved(edit self, reason: Str) {
  @warning.add(save_message.not_saved(reason))
}

// Goes from prepared to sold, and on to the next dish, which is the order that she counts in. It
// skips a Prepared that's already there, until it comes round to the first dish again.
fn App.advance(edit self) {
  if @screen == :days and @figure == :prepared {
    @figure = :sold
  } else {
    @row = (@row + 1) % @book.dishes.size
    skips_prepared = @row > 0 and @book.dishes[@row].entries.has(@day)
    if @screen == :days and @figure == :sold and not skips_prepared { @figure = :prepared }
  }
}

// Erases what's being typed, or else the figure itself.
fn App.erase(edit self) {
  if not @typing.is_empty() { return @typing.discard() }
  @require_open()
  if @screen == :plan { return @set_wanted(none) }
  (row, date, figure) = (@row, @day, @figure)
  @change((edit book) => book.dishes[row].erase(date, figure))
}

// Each dish is still in its place, with its entries and its typed quantities.
spec fn keeps_every_figure(before: Book, after: Book) -> Bool {
  after.dishes.size >= before.dishes.size and every at, dish in before.dishes {
    after.dishes[at].entries == dish.entries and after.dishes[at].wanted == dish.wanted
  }
}

fn App.confirm(edit self) {
  // **No figure is lost** to a dialog, but for those of the dish that she agreed to remove.
  claim @book.marks == old @book.marks
  claim if old @dialog is some(:removal) {
    @book.dishes == (old @book.dishes)[..old @row] + (old @book.dishes)[old @row + 1..]
  } else {
    keeps_every_figure(old @book.value, @book.value)
  }

  // A limit changes only in its own dish's dialog, and then to what she typed.
  claim if old @dialog is not some(:removal) {
    every at, dish in old @book.dishes {
      if succeeds and at == old @row and old @dialog is some(:limit(text)) {
        parse_limit(text) returns typed and @book.dishes[at].limit == typed
      } else {
        @book.dishes[at].limit == dish.limit
      }
    }
  }

  row = @row
  dialog = copy @dialog else return
  match dialog {
    :dish(form) => {
      recipe = form.parse()
      @change((edit book) => book.put_recipe(form.index, recipe))
      @row = form.index else (@book.dishes.size - 1)
    }
    :capacity(text) => {
      capacity = parse_portions(text)
      @change((edit book) => book.capacity = capacity)
    }
    :limit(text) => {
      limit = parse_limit(text)
      @change((edit book) => book.dishes[row].limit = limit)
    }
    :removal => {
      @change((edit book) => { _ = book.dishes.remove(row) })
      @row = max(row - 1, 0)
    }
  }

  @dialog = none
}

fn form_for(index: Size, recipe: Recipe) -> DishForm {
  DishForm {
    index,
    name: recipe.name,
    cost: recipe.cost.text(),
    price: recipe.price.text(),
    batch: "{recipe.batch}",
  }
}

fn DishForm.parse(self) -> Recipe {
  Recipe {
    name: parse_name(@name),
    cost: parse_price(@cost),
    price: parse_price(@price),
    batch: parse_batch(@batch),
  }
}
