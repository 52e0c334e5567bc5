// What's around every screen: the tabs, the messages and the help.
import extra/term_ui as ui
import extra/tui { Style }
import ./app { App, Screen }
import ./days_screen
import ./menu_screen
import ./plan_screen
import ./widgets { alarm, bind, muted, strong }
import ./wording

// This runs again after every key or timer, so the state changes only inside a handler.
pub fn show(edit app: App) {
  ui.column(height: :fill, padding: (1, 0), () => {
    tab_bar(edit app)
    ui.separator()
    if app.book.dishes.is_empty() and app.screen != :menu {
      ui.text("There are no dishes yet. Press m for the menu, and add one there.")
      ui.spacer()
    } else {
      match app.screen {
        :days => days_screen.show(edit app)
        :plan => plan_screen.show(edit app)
        :menu => menu_screen.show(edit app)
      }
    }

    footer(app)
    bind(edit app, :char('u'), :undo)
    if ui.is_pressed(:char('q')) {
      app.act(:finish_typing)
      if app.typing.is_empty() { ui.quit() }
    }
  })

  menu_screen.show_dialog(edit app)
  new_day_question(edit app)
}

fn new_day_question(edit app: App) {
  // The keys aren't the dialog's own, since the first after the computer wakes comes before it.
  ui.intercept_keys(event => {
    if not app.is_asking() { return false }
    match event {
      :key(:char('t'), :plain) => app.act(:follow_date)
      :key(:escape, :plain) => app.act(:keep_dates)
      :key(:char('q'), :plain) => ui.quit()
      else => return false
    }

    true
  })

  if not app.is_asking() { return }
  ui.dialog("new day", "The date has changed", width: :fixed(62), () => {
    ui.label("It's now {wording.spoken_date(app.today)}.", strong)
    ui.label("")
    ui.label("t    Move Days to today, and Plan to tomorrow")
    ui.label("Esc  Leave them where they were")
    ui.label("q    Quit")
  })
}

// Each screen's key is the first letter of its name.
fn tab_bar(edit app: App) {
  ui.row(gap: 1, () => {
    ui.label("Morning prep sheet", strong)
    ui.spacer()
    for screen in Screen.all {
      key = Char(screen.name[0])
      ui.label(" {key} {screen.title} ", Style { reverse: screen == app.screen })
      bind(edit app, :char(key), :show(screen))
    }

    ui.label(" q Quit")
  })
}

fn footer(app: App) {
  if app.save_problem is some(problem) { ui.text("NOT SAVED: {problem}", alarm) }

  // A dialog shows its own warning.
  has_warning = not app.warning.is_empty() and app.dialog is none
  if has_warning { ui.text(app.warning, alarm) }
  if not app.notice.is_empty() {
    ui.text(app.notice, Style { color: :green })
  } else if not has_warning {
    ui.label("")
  }

  help = match app.screen {
    :days => days_screen.help
    :plan => plan_screen.help
    :menu => menu_screen.help
  }

  for line in help { ui.label(line, muted) }
}
