#!/usr/bin/env python3
"""Types into the built program, $PROGRAM, with ten years of twenty dishes, and checks its prep list."""
import datetime
import fcntl
import json
import os
import pathlib
import pty
import random
import re
import select
import struct
import subprocess
import termios
import time

DISHES = 20
DAYS = 3650


def write_sheet(folder, capacity, batch, most, limit):
    rng = random.Random(1)
    today = datetime.datetime.now(datetime.timezone.utc).date()
    dates = [str(today - datetime.timedelta(days=ago)) for ago in range(1, DAYS + 1)]
    money = {"cost": 400, "price": 999.99}
    dishes = [
        {
            "recipe": {"name": f"Dish {number}", "batch": batch, **money},
            "entries": {
                date: {"prepared": most, "sold": min(rng.randint(most * 4 // 5, most * 6 // 5), most), **money}
                for date in dates
            },
        }
        for number in range(DISHES)
    ]
    if limit:
        for dish in dishes:
            dish["limit"] = limit
    folder.mkdir()
    (folder / "sheet.json").write_text(json.dumps({"capacity": capacity, "dishes": dishes}))


def check(name, capacity, batch, most, limit=None):
    folder = pathlib.Path(name)
    write_sheet(folder, capacity, batch, most, limit)
    keyboard, terminal = pty.openpty()
    fcntl.ioctl(terminal, termios.TIOCSWINSZ, struct.pack("4H", 24, 80, 0, 0))
    program = subprocess.Popen(
        [os.environ["PROGRAM"], name], stdin=terminal, stdout=terminal, env={**os.environ, "TZ": "UTC"}
    )
    os.close(terminal)

    def press(keys, expected):
        started, output = time.monotonic(), b""
        os.write(keyboard, keys)
        while expected not in output:
            assert select.select([keyboard], [], [], 60)[0], f"it didn't show {expected}: {output}"
            output += os.read(keyboard, 65536)
        print(f"{name}: {keys} took {time.monotonic() - started:.2f} s")

    try:
        press(b"", b"Prepared")
        press(b"77\r", b" of 77")
        press(b"m", b" of 30")
        press(b"l", b"Percent")
        press(b"\x1b", b"999.99")
        press(b"p", b"Limits cost" if limit else b"Suggest")
        press(b"s", b"Saved")
        press(b"7", b"7_")

        # However long the plan takes between the bytes, Alt-x isn't taken for Escape.
        if not limit:
            press(b"1\x1bx0", b"?0_")
            press(b"\x7f\x7f\x7f", b"7_")
        os.write(keyboard, b"q")
        try:
            while select.select([keyboard], [], [], 60)[0] and os.read(keyboard, 65536):
                pass
        except OSError:
            pass  # On Linux, this is how a read says that the program has closed the terminal.
        assert program.wait(60) == 0
    finally:
        program.kill()

    # Demand is far above the capacity, so every batch that fits is worth preparing.
    [prep_list] = folder.glob("prep-*.txt")
    text = prep_list.read_text().replace(",", "")
    portions = [int(count) for count in re.findall(r"of \d+ +(\d+) portions?", text)]
    assert len(portions) == DISHES and all(count % batch == 0 for count in portions), portions
    assert sum(portions) == capacity // batch * batch, portions

    # Half of the days sold out, so no quantity is known to meet a limit of 1%.
    assert text.count("may sell out") == (DISHES if limit else 0), text

    saved = json.loads((folder / "sheet.json").read_text())
    assert sum(len(dish["entries"]) for dish in saved["dishes"]) == DISHES * (DAYS + 1) + 1
    day = prep_list.stem.removeprefix("prep-")
    assert [dish["entries"][day]["prepared"] for dish in saved["dishes"]] == portions


check("busy", capacity=1005, batch=10, most=200)
check("largest", capacity=9999, batch=1, most=9999)
check("reserved", capacity=9999, batch=1, most=4000, limit=1)
check("no_room", capacity=9999, batch=1, most=9999, limit=1)
