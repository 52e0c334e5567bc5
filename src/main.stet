// prepsheet FOLDER
//
// A food stall's daily table, which recommends how many portions to prepare.
import cli
import io
import screen_io { ScreenIo }
import system
import terminal
import time { Date }
import zone { Zone }
import extra/term_ui as ui
import ./app { App }
import ./book { Book }
import ./escape_timing
import ./mouse
import ./sample
import ./storage
import ./view
import ./wording { long_date }

// Recommends how many portions a food stall should prepare, and keeps its figures in FOLDER.
data Options {
  folder: cli.File,
  sample: Bool,  // start a new folder with a made-up stall, to try it out
}

Options is cli.Cli { folder as "FOLDER" }

// How long the program has to finish after a signal such as SIGTERM.
const time_to_stop = 5s
const retry_interval = 3s
const calendar_interval = 1m

// The sheet is only saved once the folder has been locked, and what was there has been read.
claim before storage.save(_, _) { storage.open returned _ and storage.load returned _ }
claim never uses files except [files.read, storage.open, storage.save, storage.save_list]

type Failure { message: LogLine }

type State {
  app: App,
  zone: Zone,
  // A key that's still on its way may be what revealed the new date.
  is_date_unseen: Bool = false,
  // The last revision that a save was tried for.
  tried_revision: Size = 0,
  // The days whose latest prep list couldn't be saved.
  unsaved_lists: Set<Date> = Set(),
}

fn State.is_saved(self) -> Bool {
  @tried_revision == @app.revision and @app.save_problem is none
}

// Saves each change as it's made. After a failure she can go on typing, while it's tried again.
fn autosave(folder: Path, edit state: State) {
  is_retry_due = state.app.save_problem is not none and ui.every("retry", retry_interval)
  if state.tried_revision == state.app.revision and not is_retry_due { return }

  state.tried_revision = state.app.revision
  state.app.save_problem = none
  storage.save(folder, state.app.book.value) catch e { state.app.save_problem = "{e}" }
}

fn save_list(folder: Path, edit state: State) {
  list = state.app.list_to_save.take() else return
  name = storage.save_list(folder, list) catch e {
    state.unsaved_lists.add(list.date)
    return state.app.report_list_not_saved("{e}")
  }

  _ = state.unsaved_lists.swap_remove(list.date)
  state.app.report_list_saved(name)
}

fn today_in(local: Zone) -> Date { local.to_local(Clock.now()).date }

// The sheet may be left open overnight. Timers stand still while the computer sleeps, so the date
// is read before every key, and the timer only redraws an idle screen.
fn follow_calendar(edit state: State) {
  is_idle = ui.every("calendar", calendar_interval)
  today = today_in(state.zone)
  if today != state.app.today and not is_idle { state.is_date_unseen = true }
  state.app.set_today(today)

  // An Escape that's pressed while the old date is on the screen only brings up the question. If it
  // were taken for her answer, she'd type over yesterday's figures without having been asked.
  if state.is_date_unseen and ui.after("date seen", escape_timing.max_delay) {
    state.is_date_unseen = false
  }

  ui.intercept_keys(event => {
    was_unseen = replace(edit state.is_date_unseen, false)
    was_unseen and state.app.is_asking() and event is :key(:escape, _)
  })
}

// Takes over the terminal, runs the view until it ends, and then puts the terminal back.
fn run_on_screen(folder: Path, edit state: State) -> ui.Ending {
  (ending, received) = terminal.full_screen(time_to_stop, screen => with ScreenIo = screen.io() {
    // No key uses Alt, so Escape and a quick second key are two keys. A cell tells them apart
    // itself.
    options = ui.Options { uses_alt: false }
    with ScreenIo = mouse.Announcer {} {
      ui.run(edit state, options, (edit draft, edit provider) => with ui.View = edit provider {
        follow_calendar(edit draft)
        view.show(edit draft.app)
        autosave(folder, edit draft)
        save_list(folder, edit draft)
      })
    }
  })

  // If a signal stopped the program, it exits by that signal once main has returned.
  if received is some(signal) { Signals.exit_with_signal(signal) }
  ending
}

// Tries the sheet once more, and fails with all that's unsaved. She may have quit before she saw
// the warnings.
fn finish_saving(folder: Path, state: State) {
  var problems = state.unsaved_lists.map(date => "the prep list for {long_date(date)} wasn't saved")
  if not state.is_saved() {
    storage.save(folder, state.app.book.value) catch e {
      Console.print(storage.to_json(state.app.book.value))
      problems.push("can't save the sheet, so it's printed above: {e}")
    }
  }

  if not problems.is_empty() {
    fail Failure { message: system.unquoted_line(problems.join("; ")) }
  }
}

fn starting_book(folder: Path, wants_sample: Bool, today: Date) -> Book {
  saved = storage.load(folder) catch e { fail Failure { message: "can't read sheet.json: {e}" } }
  if not wants_sample { return saved }
  if saved != Book {} {
    fail Failure { message: "that folder already has a sheet, so leave out --sample" }
  }

  made_up = sample.stall(today)
  storage.save(folder, made_up) catch e { fail Failure { message: "can't save the sample: {e}" } }
  made_up
}

fn run(folder: Path, wants_sample: Bool) -> ui.Ending {
  _lock = storage.open(folder) catch e {
    if e.reason is :busy {
      fail Failure { message: "that folder is open in another window" }
    }

    fail Failure { message: "can't open the folder: {e}" }
  }

  local = zone.local(system.time_zone()) catch e {
    fail Failure { message: system.unquoted_line("{e}") }
  }

  today = today_in(local)
  var state = State { app: App.new(starting_book(folder, wants_sample, today), today), zone: local }
  ending = run_on_screen(folder, edit state) catch e {
    finish_saving(folder, state)
    fail Failure { message: "can't use the terminal: {e}" }
  }

  finish_saving(folder, state)
  ending
}

fn main() -> u8 {
  options = cli.read<Options>("prepsheet") catch e { return cli.report(e) }
  ending = run(options.folder.path(), options.sample) catch e {
    return io.report(1, "prepsheet: {e.message}")
  }

  match ending {
    :quit => 0
    :interrupted => 130  // as a shell reports Ctrl-C
  }
}
