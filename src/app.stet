// The state of the interface, and what the hawker can do to it. There are no ports here.
//
// Each action comes through `App.act`, which claims what holds for all of them, and `App.apply`
// hands it to the part that does it.
part app/cells, app/cursor, app/dialogs, app/new_date, app/save_list, app/undo
part app/rules, proofs/app

import time { Date }
import ./book {
  Book, Dish, Figure, Mark, Portions, Recipe, Refusal, changes_only_prepared,
  changes_only_prepared_on, is_filled_in, parse_batch, parse_limit, parse_name, parse_portions,
  parse_price,
}
import ./plan { Plan }
import ./prep_list { PrepList }
import ./save_message
import ./typing { CellKind, Typing }

pub table Screen | title: Str {
  days           | "Days"
  plan           | "Plan"
  menu           | "Menu"
}

pub type Step = Int where -1 <= it <= 1

pub type Action =
  | show(Screen)
  | select(Size)
  | next_figure
  | previous_figure
  | next_day
  | previous_day
  | reset_day
  | toggle(Mark)
  | type_char(Char)
  | backspace
  | finish_typing
  | enter
  | erase
  | add_batches(Step)
  | save_list
  | add_dish
  | edit_dish
  | remove_dish
  | edit_capacity
  | edit_limit
  | undo
  | confirm
  | cancel
  | follow_date
  | keep_dates

pub type App {
  // The state is copied at each key, so the book, which grows for years, is shared.
  pub readonly book: Frozen<Book>,
  // How many times the book has changed.
  pub readonly revision: Size = 0,
  earlier: List<Version> = [],
  pub readonly today: Date,
  // The date has changed, and she hasn't said yet whether Days and Plan should follow it.
  is_new_day: Bool = false,
  pub readonly screen: Screen,
  // The day whose figures are being entered.
  pub readonly day: Date,
  // The day that's being planned, and its plan, which is kept up to date while it's on the screen.
  pub readonly plan_day: Date,
  pub readonly plan: Frozen<Plan>,
  // The selected dish, or 0 if there are none.
  pub readonly row: Size = 0,
  pub readonly figure: Figure = :prepared,
  pub readonly typing: Typing = Typing.new(),
  pub dialog: Dialog? = none,
  // A list that she has asked to save. The caller takes it, and reports how that went.
  pub list_to_save: PrepList? = none,
  // Why the last action failed, or what it did.
  pub readonly warning: Text = "",
  pub readonly notice: Text = "",
  // Why the book isn't saved, for as long as it isn't.
  pub save_problem: Text? = none,
}
  // The book is saved when its revision moves on, so no change may slip past that.
  claim every method {
    @revision > old @revision
      or (@revision == old @revision and identical(@book.value, old @book.value))
  }

pub fn App.new(take book: Book, today: Date) -> App {
  dialog: Dialog? = if book.capacity == 0 { :capacity("") } else { none }
  screen: Screen = if book.dishes.is_empty() or dialog is not none { :menu } else { :days }
  plan_day = day_after(today)
  first_plan = Frozen.of(plan.make(book, plan_day))
  App { book: Frozen.of(book), today, screen, day: today, plan_day, plan: first_plan, dialog }
}

pub fn App.act(edit self, action: Action) {
  // **Once the date has changed, nothing that she begins reaches any day** until she has answered.
  claim if old @is_new_day and not has_begun(old self) {
    identical(@book.value, old @book.value)
      and @list_to_save == old @list_to_save
      and not has_begun(self)
  }

  // She may finish what she had begun, but the key that leaves it marks no day.
  claim if old @is_new_day { @book.marks == old @book.marks }

  // The question stays until she answers it, and then it's gone. Only one answer moves the dates
  // and the cursor.
  claim @is_new_day
    == (old @is_new_day and (has_begun(old self) or action is not :follow_date | :keep_dates))
  claim if old @is_new_day and not has_begun(old self) {
    if action is :follow_date {
      @day == @today
        and @today.plus_days(1) == some(@plan_day)
        and @row == 0
        and @figure == :prepared
    } else {
      @day == old @day
        and @plan_day == old @plan_day
        and @row == old @row
        and @figure == old @figure
    }
  }

  // **No figure is lost:** but for undo and the dialogs, an action changes only the selected ones,
  // or the Prepared that a list fills in.
  claim if action is not :undo | :confirm { keeps_other_figures(old self, action, @book.value) }

  // A closed day stays closed: but for undo, only a mark's key changes one, on the screen's date.
  claim every date: Date {
    action is :undo
      or (action is :toggle(_) and date == if @screen == :plan { @plan_day } else { @day })
      or @book.marks.get(date) == (old @book.marks).get(date)
  }

  // What she types goes where she left the cursor: a screen's place only moves while it's shown,
  // unless she has it follow a new date.
  claim if not (old @is_new_day and action is :follow_date) {
    (@screen == :days or (@day == old @day and @figure == old @figure))
      and (@screen == :plan or @plan_day == old @plan_day)
  }

  // **She can't add to a figure after a refusal:** any other action that leaves one interrupts it.
  claim if action is not :type_char(_) | :backspace and is_in_cell(old self) {
    @typing.text.is_empty() or @typing.interrupted == @typing.text
  }

  // However full the cell is, a character that she types after that comes with a ?.
  claim if action is :type_char(_)
      and not (old @typing.interrupted).is_empty()
      and @warning.is_empty() {
    @typing.text.bytes.has('?') or not is_in_cell(old self) or (old self).is_asking()
  }

  @warning.clear()
  @notice.clear()
  before = @plan_inputs()

  // A list only changes its own day's entries, which that day's plan doesn't count.
  keeps_plan = action is :save_list and @typing.is_empty()
  cell = @cell()
  @apply(action) catch refusal { @warning.add(refusal.message) }

  // If she's still where she was, her next digit mustn't run on from the figure that was there.
  went_nowhere = only_moves(action) and @cell() == cell
  if went_nowhere or not @warning.is_empty() { @typing.interrupt() } else { @typing.carry_on() }

  if @screen == :plan and not keeps_plan and @plan_inputs() != before {
    @plan = Frozen.of(@current_plan())
  }
}

fn App.apply(edit self, action: Action) {
  claim if action is not :undo | :confirm { keeps_other_figures(old self, action, @book.value) }

  if @is_asking() { return @answer(action) }

  // A dialog is about the book as it was when it opened, so nothing else may change that meanwhile.
  if @dialog is not none and action is not :confirm | :cancel { return }

  // As in a spreadsheet, leaving a cell enters what was typed there, unless that's refused.
  if action is not :type_char(_) | :backspace | :erase | :undo | :cancel { @finish_typing() }

  // If that has brought up the question about a new date, the key mustn't make a second change.
  if @is_asking() and action is :toggle(_) | :add_batches(_) { return }

  has_dish = not @book.dishes.is_empty()
  match action {
    :show(screen) => @screen = screen
    :select(row) => if row < @book.dishes.size { @row = row }
    :next_figure => @move_across(1)
    :previous_figure => @move_across(-1)
    :next_day => @go_to(@date().plus_days(1) else return)
    :previous_day => @go_to(@date().plus_days(-1) else return)
    :reset_day => @set_date(if @screen == :plan { day_after(@today) } else { @today })
    :toggle(mark) => @toggle(mark)
    :type_char(char) => if has_dish { @type_char(char) }
    :backspace => @typing.backspace()
    :finish_typing => {}
    :enter => if has_dish { @advance() }
    :erase => if has_dish { @erase() }
    :add_batches(step) => if has_dish and @screen == :plan { @add_batches(step) }
    :save_list => if has_dish {
      spec entered = @book.value
      @save_list()
      proof list_keeps_other_figures(old self, entered, @book.value)
    }
    :add_dish => @dialog = :dish(DishForm {})
    :edit_dish => if has_dish { @dialog = :dish(form_for(@row, @book.dishes[@row].recipe)) }
    :remove_dish => if has_dish { @dialog = :removal }
    :edit_capacity => @dialog = :capacity("")
    :edit_limit => if has_dish { @dialog = :limit("") }
    :undo => @undo()
    :confirm => @confirm()
    :cancel => {
      @dialog = none
      @typing.discard()
    }
    :follow_date | :keep_dates => {}
  }
}

// The plan is only worked out again when one of these changes.
fn App.plan_inputs(self) -> (Screen, Size, Date, Portions?) {
  (@screen, @revision, @plan_day, @typed_quantity())
}

// A quantity counts as she types it, before it's in the book.
fn App.current_plan(self) -> Plan {
  portions = @typed_quantity() else return plan.make(@book.value, @plan_day)
  var draft = copy @book.value
  draft.dishes[@row].wanted[@plan_day] = portions
  plan.make(draft, @plan_day)
}
