// The terms that the claims of `App.act` use.
part of app

// Only the selected dish's entry for the day on Days, and its quantity on Plan, may differ. Saving
// a list may also change the planned day's Prepared, where no sales are entered.
spec fn keeps_other_figures(before: App, action: Action, after: Book) -> Bool {
  after.capacity == before.book.capacity
    and after.dishes.size == before.book.dishes.size
    and every at, dish in before.book.dishes {
      after.dishes[at].recipe == dish.recipe
        and after.dishes[at].limit == dish.limit
        and every date: Date {
          (at == before.row
              and date == before.day
              and (action is not :save_list or before.screen != :plan))
            or (action is :save_list
              and changes_only_prepared_on(dish, after.dishes[at], before.plan_day, date))
            or after.dishes[at].entries.get(date) == dish.entries.get(date)
        }
        and every date: Date {
          (at == before.row and date == before.plan_day)
            or after.dishes[at].wanted.get(date) == dish.wanted.get(date)
        }
    }
}

// She's in the middle of a cell or a dialog.
spec fn has_begun(app: App) -> Bool { not app.typing.text.is_empty() or app.dialog is not none }

spec fn is_in_cell(app: App) -> Bool { app.dialog is none and not app.book.dishes.is_empty() }
