// Puts what she types, steps, erases or marks on Days and Plan into the book.
part of app

pub fn App.cell_kind(self) -> CellKind {
  match @screen {
    :days => if @figure is :cost | :price { :money } else { :portions }
    :plan => :quantity
    :menu => :no_cell
  }
}

// A digit that she typed now would come straight after others.
pub fn App.is_in_figure(self) -> Bool { @typing.is_in_figure() and not @is_asking() }

// She has pressed a key that the cell can't show, or used the mouse.
pub fn App.interrupt(edit self) { @typing.interrupt() }

pub fn App.hold_escape(edit self, is_held: Bool) { @typing.hold_escape(is_held) }

fn App.type_char(edit self, char: Char) {
  @require_open()
  @typing.push(char)
}

// What she's typing on Plan, unless it would be refused.
fn App.typed_quantity(self) -> Portions? {
  if @typing.is_empty() or @typing.refusal(@cell_kind()) is not none { return none }
  some(parse_portions(@typing.text) catch _ { return none })
}

fn App.finish_typing(edit self) {
  // **A stray key never makes another figure:** a cell is only entered if it has none.
  claim succeeds or (identical(@book.value, old @book.value) and @typing.text == old @typing.text)
  claim if succeeds {
    every byte in (old @typing.text).bytes {
      byte is '0'..='9' or (byte == '.' and @screen != :plan)
    }
  }

  claim if succeeds { (old @typing.text).size <= 6 }

  if @typing.is_empty() { return }
  if @typing.refusal(@cell_kind()) is some(refusal) { fail refusal }
  if @screen == :plan {
    @set_wanted(parse_portions(@typing.text))
  } else {
    // The clock may have been set back since she came to this day.
    if @day > @today { fail Refusal.future_day }
    (row, date, figure, text) = (@row, @day, @figure, copy @typing.text)
    @change((edit book) => book.dishes[row].enter(date, figure, text))
  }

  @typing.finish()
}

// Erases what's being typed, or else the figure itself.
fn App.erase(edit self) {
  if not @typing.is_empty() { return @typing.discard() }
  @require_open()
  if @screen == :plan { return @set_wanted(none) }
  (row, date, figure) = (@row, @day, @figure)
  @change((edit book) => book.dishes[row].erase(date, figure))
}

fn App.add_batches(edit self, step: Step) {
  @require_open()
  line = @plan.lines[@row]
  @set_wanted(
    Portions.of((line.batches() + step) * line.recipe.batch) else fail Refusal.bad_portions
  )
}

// With none, the dish goes back to the suggestion.
fn App.set_wanted(edit self, portions: Portions?) {
  (row, date) = (@row, @plan_day)
  @change((edit book) => {
    edit wanted = book.dishes[row].wanted
    if portions is some(typed) { wanted[date] = typed } else { _ = wanted.swap_remove(date) }
  })
}

fn App.toggle(edit self, mark: Mark) {
  date = @date()
  @change((edit book) => book.toggle(date, mark))
}

fn App.require_open(self) {
  if @book.marks_on(@date()).is_closed { fail Refusal.day_closed }
}
