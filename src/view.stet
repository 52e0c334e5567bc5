// What's around every screen: the title, the message line and the keys.
import extra/term_ui as ui
import ./app { App }
import ./menu_screen
import ./widgets { alarm, strong }

// This runs again after every key or timer, so the state changes only inside a handler.
pub fn show(edit app: App) {
  ui.column(height: :fill, padding: (1, 0), () => {
    ui.label("Morning prep sheet", strong)
    ui.separator()
    menu_screen.show(edit app)
    if app.save_problem is some(problem) { ui.text("NOT SAVED: {problem}", alarm) }
    if app.dialog is none { ui.text(app.warning, alarm) }
    if ui.is_pressed(:char('q'), help: "quit") { ui.quit() }
    ui.key_help()
  })

  menu_screen.show_dialog(edit app)
}
