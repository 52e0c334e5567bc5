// These tests run the real main on a simulated machine, so waiting takes no time.
import json
import extra/tui
import server/scenarios {
  HostProcess, becomes_true, main_host, move_clock, read_file, run_command, start_command,
  write_file,
}
import tasks
import time
import ./book { Book }
import ./fixtures { chicken_and_duck, five_saturdays, saturday }
import ./keys { Mouse, alt, bare_escape, clear_field, ctrl_c, down, legacy_wheel_up, right }

fn screen(program: HostProcess) -> Text {
  var pane = tui.Pane.new(80, 24, 0)
  _ = pane.push(program.terminal_output().bytes)
  pane.frame(0).text()
}

// Types the keys, and waits for the screen to show the text.
fn press(program: HostProcess, keys: Str, expected: Str) {
  program.type_text(keys)
  expect becomes_true(10s, () => screen(program).contains(expected))
}

fn start() -> HostProcess {
  program = start_command("stall", has_terminal: true)
  press(program, "", "prep sheet")
  program
}

// Sets up a new stall with one dish, which leaves her on Menu.
fn start_with_laksa() -> HostProcess {
  program = start()
  press(program, "250\rnLaksa\r2\r4.5\r10\r", "4.50")
  program
}

// The simulated clock starts on 1 March, and this puts it back to Friday 8 January 2027.
fn set_clock_to_friday() { move_clock(24h * -52) }

// Leaves her on Friday's Days, with laksa.
fn start_on_friday() -> HostProcess {
  set_clock_to_friday()
  program = start_with_laksa()
  press(program, "d", "Friday 8 Jan 2027, today")
  program
}

// Leaves her on Friday's Days, with chicken rice and duck rice.
fn start_with_history() -> HostProcess {
  write_file("stall/sheet.json", json.encode(chicken_and_duck()))
  set_clock_to_friday()
  start()
}

// What the program said on its way out.
fn last_words(program: HostProcess) -> Text {
  copy (program.terminal_output().cut_text("prepsheet: ").1 else "")
}

fn saved_book() -> Book {
  json.decode_saved<Book>(read_file("stall/sheet.json") else panic("nothing was saved"))
}

fn saved_figures() -> List<Text> {
  saved_book().dishes[0].entries
    .map((date, entry) => "{date}: {entry.sold else 0} of {entry.prepared}")
}

fn saturdays_prepared() -> List<Int> {
  saved_book().dishes.filter_map(dish => Int((try dish.entries.get(saturday)).prepared))
}

const saturdays_list = "stall/prep-2027-01-09.txt"

fn tomorrows_list() -> Text? { read_file("stall/prep-{time.date(Clock.now() + 24h)}.txt") }

fn long_date_in(later: Duration) -> Text { long_date(time.date(Clock.now() + later)) }

fn set_free_bytes(free: Size) { main_host().edit_disk(disk => disk.free_bytes = free) }

// ## Starting, and saving the sheet

test "what's entered is there at the next start, however the program ended" with scenarios {
  scenarios.run(main, autostart: false, () => {
    first = start_with_laksa()
    match each("quit", "interrupt", "term", "kill") {
      "quit" => {
        first.type_text("q")
        expect first.wait_for_exit(1s) == 0
      }
      "interrupt" => {
        first.type_text(ctrl_c)
        expect first.wait_for_exit(1s) == 130
      }
      "term" => first.signal(:term)
      else => first.signal(:kill)
    }

    expect first.wait_for_exit(10s) is not none
    press(start(), "", "Laksa")
    expect saved_book().capacity == 250
  })
}

test "a limit survives changing its dish and starting again" with scenarios {
  scenarios.run(main, autostart: false, () => {
    first = start_with_laksa()
    press(first, "l20\r", "20%")
    press(first, "\r lemak\r\r{clear_field}6\r\r", "6.00")
    first.type_text("q")
    expect first.wait_for_exit(10s) == 0

    second = start()
    press(second, "m", "20%")
    expect screen(second).contains("Laksa lemak") and saved_book().dishes[0].limit == 20
  })
}

test "a second copy is refused while the first has the folder" with scenarios {
  scenarios.run(main, autostart: false, () => {
    first = start()
    second = start_command("stall", has_terminal: true)
    press(first, "250\r", "250 portions")
    expect second.wait_for_exit(1s) == 1 and screen(second).contains("another window")
    expect saved_book().capacity == 250
  })
}

test "a failed save is shown, and tried again" with scenarios {
  scenarios.run(main, autostart: false, () => {
    program = start()
    set_free_bytes(0)
    press(program, "250\r", "NOT SAVED")
    set_free_bytes(1 << 30)
    expect becomes_true(10s, () => not screen(program).contains("NOT SAVED"))
    expect saved_book().capacity == 250
  })
}

test "a sheet that can't be saved is printed at the end" with scenarios {
  scenarios.run(main, autostart: false, () => {
    program = start()
    set_free_bytes(0)
    program.type_text("250\rq")
    expect program.wait_for_exit(10s) == 1 and program.stdout().contains(`"capacity": 250`)
  })
}

test "a change that wasn't saved is tried again at the end, and printed if that fails"
    with scenarios {
  scenarios.run(main, autostart: false, () => {
    program = start_with_laksa()
    press(program, "d", "Prepared")
    set_free_bytes(0)
    press(program, "61\r", "NOT SAVED")
    has_room = each(true, false)
    if has_room { set_free_bytes(1 << 30) }

    program.type_text("q")
    expect program.wait_for_exit(10s) == if has_room { 0 } else { 1 }
    expect saved_book().dishes[0].entries.any((_, entry) => entry.prepared == 61) == has_room
    expect program.stdout().contains(`"prepared": 61`) == not has_room
  })
}

test "an undo is saved too" with scenarios {
  scenarios.run(main, autostart: false, () => {
    press(start(), "250\rc300\ru", "Undone.")
    expect saved_book().capacity == 250
  })
}

test "a crash, a power cut or a bad disk leaves the old sheet or the new one" with scenarios {
  scenarios.run(main, autostart: false, () => {
    first = start()
    first.type_text("250\rq")
    expect first.wait_for_exit(10s) == 0

    var exit_code: Int? = none
    simulate(() => {
      second = start_command("stall", has_terminal: true)
      _ = tasks.sleep(1s)
      second.type_text("c300\rq")
      exit_code = second.wait_for_exit(1m)
    })

    capacity = saved_book().capacity
    expect capacity == 300 or (capacity == 250 and exit_code != 0)
  })
}

test "a sheet that can't be read is left alone" with scenarios {
  scenarios.run(main, autostart: false, () => {
    damaged = each("shopping list", "", `{"capacity":-1}`, `{"capacty":5}`)
    write_file("stall/sheet.json", damaged)
    result = run_command("stall")
    expect result.exit_code == 1 and result.stderr.contains("can't read sheet.json")
    expect read_file("stall/sheet.json") == damaged
  })
}

test "a sheet that can't be opened isn't taken for an empty one" with scenarios {
  scenarios.run(main, autostart: false, () => {
    write_file("stall/sheet.json", `{"capacity":250}`)
    main_host().edit_disk(disk => disk.denied = ["stall/sheet.json"])
    result = run_command(each("stall", "stall --sample"))
    expect result.exit_code == 1 and result.stderr.contains("can't read sheet.json")
  })
}

test "it says so if there's no terminal" with scenarios {
  scenarios.run(main, autostart: false, () => {
    result = run_command("stall")
    expect result.exit_code == 1 and result.stderr.contains("can't use the terminal")
  })
}

// ## Saving a prep list

test "a prep list is saved, even if she quits at once" with scenarios {
  scenarios.run(main, autostart: false, () => {
    program = start_with_laksa()
    press(program, "p45s", "Saved prep-")
    expect (tomorrows_list() else "").contains("5 batches of 10")
    program.type_text("+sq")
    expect program.wait_for_exit(10s) == 0
    expect (tomorrows_list() else "").contains("6 batches of 10")
  })
}

test "it says so if a prep list can't be saved" with scenarios {
  scenarios.run(main, autostart: false, () => {
    program = start_with_laksa()
    press(program, "p45\r", "5×10")
    set_free_bytes(0)
    press(program, "s", "prep list wasn't saved")
    expect tomorrows_list() is none
    program.type_text("q")
    expect program.wait_for_exit(10s) == 1
      and screen(program).contains("the prep list for Tuesday 2 Mar 2027 wasn't saved")
  })
}

test "a prep list that wasn't saved is reported even if the sheet wasn't either" with scenarios {
  scenarios.run(main, autostart: false, () => {
    program = start_with_laksa()
    press(program, "p45s", "Saved prep-")
    set_free_bytes(0)
    program.type_text("90sq")
    expect program.wait_for_exit(10s) == 1 and (tomorrows_list() else "").contains("5 batches")
    expect last_words(program).contains("can't save the sheet")
    expect last_words(program).contains("prep list")
  })
}

test "a prep list that's saved at the second try isn't reported as lost" with scenarios {
  scenarios.run(main, autostart: false, () => {
    program = start_with_laksa()
    press(program, "p45\r", "5×10")
    set_free_bytes(0)
    press(program, "s", "prep list wasn't saved")
    set_free_bytes(1 << 30)
    press(program, "s", "Saved prep-")
    program.type_text("q")
    expect program.wait_for_exit(10s) == 0
  })
}

type DaysAhead = Int where 1 <= it <= 3

test "at the end she's told of exactly the prep lists that aren't in the folder" (
  saves: [(DaysAhead, Bool); 3],
  has_room_at_end: Bool,
) with scenarios {
  scenarios.run(main, autostart: false, () => {
    program = start_with_laksa()
    press(program, "p", "too thin")

    // Each list has a quantity of its own, so an earlier one for its day can't pass for it.
    var asked = Map<Int, Int>()
    for at, (ahead, has_room) in saves {
      set_free_bytes(if has_room { 1 << 30 } else { 0 })
      asked[ahead] = 10 * (at + 1)
      program.type_text("t{"]".repeat(ahead - 1)}{asked[ahead]}s")
      _ = tasks.sleep(1s)
    }

    set_free_bytes(if has_room_at_end { 1 << 30 } else { 0 })
    program.type_text("q")
    exit_code = program.wait_for_exit(10s)

    var is_any_lost = false
    for ahead, portions in asked {
      list = read_file("stall/prep-{time.date(Clock.now() + 24h * ahead)}.txt") else ""
      is_lost = not list.contains("Total: {portions} ")
      expect last_words(program).contains(long_date_in(24h * ahead)) == is_lost
      if is_lost { is_any_lost = true }
    }

    expect exit_code == if is_any_lost { 1 } else { 0 }
  })
}

test "Friday's list is in Prepared when she starts again on Saturday" with scenarios {
  scenarios.run(main, autostart: false, () => {
    first = start_with_history()
    press(
      first,
      "p\r65s",
      "Saved prep-2027-01-09.txt in the stall's folder. Prepared was filled in.",
    )
    first.type_text("q")
    expect first.wait_for_exit(10s) == 0 and saturdays_prepared() == [60, 70]

    move_clock(24h)
    press(start(), "\r60\r52\r", "Left over 18   Takings $560.00   Profit $300.00")
  })
}

test "u takes Prepared back and leaves the list, which fills in nothing by itself" with scenarios {
  scenarios.run(main, autostart: false, () => {
    first = start_with_history()
    press(first, "pss", "Saved prep-")
    list = read_file(saturdays_list) else panic("there's no list")
    press(first, "u", "Undone.")
    first.type_text("q")
    expect first.wait_for_exit(10s) == 0 and saved_book() == chicken_and_duck()

    move_clock(24h)
    press(start(), "", "[-]")
    expect read_file(saturdays_list) == list and saved_book() == chicken_and_duck()
  })
}

test "if only the list's file can't be written, Prepared is filled in, and she's told both"
    with scenarios {
  scenarios.run(main, autostart: false, () => {
    write_file("{saturdays_list}/in-the-way", "")
    program = start_with_history()
    press(program, "ps80s", "It replaced 60 for Chicken rice.")
    expect screen(program).contains("prep list wasn't saved") and saturdays_prepared() == [80, 60]
    expect not screen(program).contains("Saved prep-") and not screen(program).contains("NOT SAVED")
    program.type_text("q")
    expect program.wait_for_exit(10s) == 1
    expect last_words(program).trim() == "the prep list for Saturday 9 Jan 2027 wasn't saved"
  })
}

// ## Typing on a terminal

test "Down enters the last dish's sales, so closing the terminal doesn't lose them" with scenarios {
  scenarios.run(main, autostart: false, () => {
    first = start_with_history()
    press(first, "p\r70s", "Saved prep-")
    press(first, "d", "Left over")
    move_clock(24h)
    first.type_text("t{right}60{down}52{down}")
    _ = tasks.sleep(1s)
    first.signal(:hup)
    expect first.wait_for_exit(10s) is not none
    press(start(), "", "Takings $560.00")
    expect saved_book().dishes[1].entries[saturday].sold == 52 and saturdays_prepared() == [60, 70]
  })
}

test "the terminal's Alt-x and wheel show in a figure, and its Escape drops that" with scenarios {
  scenarios.run(main, autostart: false, () => {
    program = start_with_history()
    press(program, "12{each(alt("x"), Mouse.wheel_up.at(40, 6), legacy_wheel_up)}0\r", "[12?0_]")
    press(program, bare_escape, "[-]")
    expect saved_book() == chicken_and_duck()
  })
}

// ## A new date

// The simulated clock starts just after 09:00 UTC, which is 17:00 in Singapore.
test "the day changes at her own midnight" with scenarios {
  scenarios.run(main, autostart: false, settings: ["TZ=SGT-8"], () => {
    program = start_with_laksa()
    press(program, "d", "Monday 1 Mar 2027, today")
    _ = tasks.sleep(6h + 50m)
    press(program, "]", "hasn't come yet")
    _ = tasks.sleep(15m)
    press(program, "", "It's now Tuesday 2 March.")

    // Without the space, the two keys would begin a terminal's reply.
    press(program, "{bare_escape} ]", "Tuesday 2 Mar 2027, today")
  })
}

test "a sheet that's left open overnight stays on its day until she moves on" with scenarios {
  scenarios.run(main, autostart: false, () => {
    program = start_with_laksa()
    press(program, "d", ", today")
    _ = tasks.sleep(24h + 1m)
    press(program, "", ", yesterday")
    press(program, "{bare_escape} ]", ", today")
  })
}

// While a laptop sleeps, the date moves on and its timers don't.
test "t answers the question about the new day, even as the key that wakes the computer"
    with scenarios {
  scenarios.run(main, autostart: false, () => {
    program = start_with_laksa()
    press(program, "d60\r60\r", "sold out")
    move_clock(24h)
    press(program, "t80\r", " of 80")
    expect saved_book().dishes[0].entries.map((_, entry) => entry.prepared) == [60, 80]
  })
}

test "figures that she types without answering don't replace yesterday's" with scenarios {
  scenarios.run(main, autostart: false, () => {
    program = start_on_friday()
    press(program, "60\r52\r", "52 of 60")
    _ = tasks.sleep(15h + 1m)
    program.type_text("80\rq")
    expect program.wait_for_exit(10s) == 0
    expect saved_figures() == ["2027-01-08: 52 of 60"]
  })
}

test "after midnight she's asked, and t starts the new day" with scenarios {
  scenarios.run(main, autostart: false, () => {
    program = start_on_friday()
    press(program, "60\r52\r", "52 of 60")
    friday = saved_book()
    _ = tasks.sleep(15h + 1m)
    press(program, "", "It's now Saturday 9 January.")
    program.type_text("80\rcu")
    _ = tasks.sleep(1s)
    expect saved_book() == friday and screen(program).contains("It's now")

    press(program, "t80\r", " of 80")
    expect saved_figures() == ["2027-01-08: 52 of 60", "2027-01-09: 0 of 80"]
    press(program, "p", "Sunday 10 Jan 2027, tomorrow")
  })
}

test "an Escape that wakes the computer doesn't answer a question that she hasn't seen"
    with scenarios {
  scenarios.run(main, autostart: false, () => {
    program = start_on_friday()
    press(program, "60\r52\r", "52 of 60")
    move_clock(24h)
    press(program, bare_escape, "It's now Saturday 9 January.")
    program.type_text(bare_escape)
    expect becomes_true(1s, () => not screen(program).contains("It's now"))

    // She isn't asked again until the next midnight.
    _ = tasks.sleep(14h)
    press(program, "70\r", "52 of 70")
    _ = tasks.sleep(1h + 1m)
    press(program, "", "It's now Sunday 10 January.")
  })
}

type Hours = Int where -72 <= it <= 72
type Seconds = Int where 0 <= it <= 90

test "however the clock moves, each key goes by the date on which it's pressed" (
  moves: [(Hours, Seconds); 3],
) with scenarios {
  scenarios.run(main, autostart: false, () => {
    program = start_with_laksa()
    for (hours, seconds) in moves {
      _ = tasks.sleep(1s * seconds)
      move_clock(1h * hours)
      program.type_text("tdt")  // If the date has changed, the first t answers the question.
      expect becomes_true(1s, () => screen(program).contains("{long_date_in(0h)}, today"))
      program.type_text("pt")
      expect becomes_true(1s, () => screen(program).contains("{long_date_in(24h)}, tomorrow"))
    }
  })
}

// ## The sample

test "README.md's example gives its list on any day of the week" with scenarios {
  scenarios.run(main, autostart: false, () => {
    move_clock(24h * each(0..7))
    program = start_command("--sample stall", has_terminal: true)
    press(program, "", "Chicken rice")
    press(program, "p", "too thin")
    program.type_text("120\r40\r50\r45sq")
    expect program.wait_for_exit(10s) == 0
    expect (tomorrows_list() else "").lines() == [
      "Prep list for {long_date_in(24h)}",
      "",
      "[ ] Chicken rice     15 batches of 8  120 portions",
      "[ ] Roast duck rice   7 batches of 6   42 portions",
      "[ ] Dumpling soup    5 batches of 10   50 portions",
      "[ ] Braised egg      3 batches of 15   45 portions",
      "",
      "Total: 257 of the stall's 320 portions",
    ]
  })
}

test "the sample fills a new folder, and never replaces a sheet" with scenarios {
  scenarios.run(main, autostart: false, () => {
    program = start_command("stall --sample", has_terminal: true)
    press(program, "", "Chicken rice")
    program.type_text("mc250\rq")
    expect program.wait_for_exit(10s) == 0

    result = run_command("stall --sample")
    expect result.exit_code == 1 and result.stderr.contains("already has a sheet")
    expect saved_book().capacity == 250
  })
}

test "the sample doesn't replace a sheet that has dishes but no capacity" with scenarios {
  scenarios.run(main, autostart: false, () => {
    sheet = json.encode(Book { ..five_saturdays(), capacity: 0 })
    write_file("stall/sheet.json", sheet)
    expect run_command("stall --sample").stderr.contains("already has a sheet")
    expect read_file("stall/sheet.json") == sheet
  })
}
