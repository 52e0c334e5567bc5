// The lemma behind a claim in app.stet.
part of app

// The key that saves a list first enters what she was typing.
proof fn list_keeps_other_figures(before: App, entered: Book, after: Book) {
  require keeps_other_figures(before, :save_list, entered)
  require changes_only_prepared(entered, after, before.plan_day)
  claim keeps_other_figures(before, :save_list, after)
}
