// Asks whether Days and Plan should follow the date, when that changes while the sheet is open.
part of app

pub fn App.set_today(edit self, today: Date) {
  claim identical(self, App {
    ..old self,
    today,
    is_new_day: old @is_new_day or today != old @today,
  })

  if today != @today { (@today, @is_new_day) = (today, true) }
}

// The question about a new date waits until she has left her cell or dialog.
pub fn App.is_asking(self) -> Bool { @is_new_day and @typing.is_empty() and @dialog is none }

// Only the two answers do anything while she's being asked about a new date.
fn App.answer(edit self, action: Action) {
  if action is :follow_date {
    (@day, @plan_day) = (@today, day_after(@today))
    (@row, @figure) = (0, :prepared)
  }

  if action is :follow_date | :keep_dates { @is_new_day = false }
}
