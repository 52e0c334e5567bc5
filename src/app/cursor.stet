// Moves her among the dates, the dishes and the columns.
part of app

// The day that the screen is about.
pub fn App.date(self) -> Date {
  if @screen == :plan { @plan_day } else { @day }
}

fn App.cell(self) -> (Screen, Date, Size, Figure) { (@screen, @date(), @row, @figure) }

// These enter what was typed, and do nothing more if there's nowhere to go.
fn only_moves(action: Action) -> Bool {
  action is :finish_typing | :next_figure | :previous_figure | :reset_day | :show(_)
}

fn App.go_to(edit self, date: Date) {
  if @screen == :days and date > @today and date > @day { fail Refusal.future_day }
  @set_date(date)
}

fn App.set_date(edit self, date: Date) {
  match @screen {
    :days => @day = date
    :plan => @plan_day = date
    :menu => {}
  }
}

fn day_after(date: Date) -> Date { date.plus_days(1) else panic("it's the year 9999") }

fn App.move_across(edit self, step: Step) {
  if @screen == :days { @figure = Figure.all.get(Int(@figure) + step) else @figure }
}

// Goes from prepared to sold, and on to the next dish, which is the order that she counts in. It
// skips a Prepared that's already there, until it comes round to the first dish again.
fn App.advance(edit self) {
  if @screen == :days and @figure == :prepared {
    @figure = :sold
  } else {
    @row = (@row + 1) % @book.dishes.size
    skips_prepared = @row > 0 and @book.dishes[@row].entries.has(@day)
    if @screen == :days and @figure == :sold and not skips_prepared { @figure = :prepared }
  }
}
