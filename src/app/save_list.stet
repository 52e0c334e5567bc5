// Makes the prep list, and fills in that day's Prepared. main writes the list's file.
part of app

fn App.save_list(edit self) {
  // The list is for the day being planned, which is open and hasn't passed.
  claim if succeeds {
    @list_to_save is some(list)
      and list.date == @plan_day
      and list.date >= @today
      and list.marks == @book.marks_on(@plan_day)
      and not list.marks.is_closed
      and list.capacity == @book.capacity
  }

  // Today or any later day is refused only for what's wrong with its own plan.
  claim if @plan_day >= @today
      and prep_list.from_plan((old self).current_plan(), @book.marks_on(@plan_day)) returns list {
    succeeds and @list_to_save == some(list)
  }

  // Each dish gets the list's whole batches, and a list that's refused fills in nothing.
  claim if succeeds {
    @list_to_save is some(list)
      and list.items.size == @book.dishes.size
      and every at, item in list.items {
        is_filled_in((old @book.dishes)[at], @book.dishes[at], list.date, item.batches * item.batch)
      }
  }

  claim if fails { identical(self, old self) }

  // **Saving a list changes no other day's figures, and none of a dish whose sales are entered.**
  claim changes_only_prepared(old @book.value, @book.value, @plan_day)

  // **One undo takes back all of it,** and there's nothing more to undo if no figure changed.
  claim if @book.value == old @book.value {
    identical(@earlier, old @earlier)
  } else {
    @earlier.last() is some(version) and identical(version.book.value, old @book.value)
  }

  if @plan_day < @today { fail Refusal.past_day }
  list = prep_list.from_plan(@current_plan(), @book.marks_on(@plan_day))
  before = @book
  @change((edit book) => book.fill_prepared(list.date, list.portions()))
  @notice = save_message.about_prepared(list, before.value, @book.value)
  @list_to_save = list
}

pub fn App.report_list_saved(edit self, file_name: Str) {
  @notice = save_message.saved(file_name, @notice)
}

pub fn App.report_list_not_saved(edit self, reason: Str) {
  @warning.add(save_message.not_saved(reason))
}
