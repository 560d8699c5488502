#!/usr/bin/env python3
"""Books, changes, cancels and undoes in the built program, in a building far busier than a real one.

Every room hears every other. Half are booked all day, and the rest are too noisy until the last
half hour, so the search has to try every time in each of them. For a longer booking, or one that's
off the quarter hours, it has to rule out every minute.
"""
import fcntl, json, os, pathlib, pty, select, struct, subprocess, tempfile, termios, time

ROOMS = [f"Room{number}" for number in range(60)]
DATE = "2999-01-01"
NEXT_DATE = "2999-01-02"
UP = "\x1b[A"


def clock(minute):
    return f"{minute // 60:02}:{minute % 60:02}"


def write_folder(folder):
    building = {
        "hours": "09:00-23:00",
        "rooms": {room: {"holds": 10} for room in ROOMS},
        "wall_losses": {room: {other: 60 for other in ROOMS[:at]} for at, room in enumerate(ROOMS)},
        "gear": {"Stand": {"count": 10**12, "move_minutes": 5}},
    }
    group = {"name": "Band", "people": 4, "loudness": 90, "noise_limit": 60}
    bookings = [
        {
            "group": group,
            "room": room,
            "span": f"{clock(start)}-{clock(start + 30)}",
            "gear": [{"kind": "Stand", "number": at + 1}],
        }
        for at, room in enumerate(ROOMS[:30])
        for start in range(9 * 60, 22 * 60 + 30, 30)
    ]
    (folder / "bookings").mkdir()
    (folder / "building.json").write_text(json.dumps(building))
    for date in DATE, NEXT_DATE:
        (folder / "bookings" / f"{date}.json").write_text(json.dumps({"bookings": bookings}))
    return len(bookings)


def press(terminal, keys, expected, seconds=50):
    began, output = time.monotonic(), b""
    os.write(terminal, keys.encode())
    while expected.encode() not in output:
        assert time.monotonic() - began < seconds, output
        if select.select([terminal], [], [], 1)[0]:
            output += os.read(terminal, 65536)
    print(f"{expected}: {time.monotonic() - began:.2f} s")


with tempfile.TemporaryDirectory() as name:
    folder = pathlib.Path(name)
    count = write_folder(folder)
    terminal, child_end = pty.openpty()
    fcntl.ioctl(terminal, termios.TIOCSWINSZ, struct.pack("HHHH", 24, 80, 0, 0))
    program = subprocess.Popen(
        [os.environ["PROGRAM"], name],
        stdin=child_end,
        stdout=child_end,
        env={**os.environ, "TERM": "xterm"},
        start_new_session=True,
    )
    try:
        press(terminal, "", "Bookings")
        press(terminal, f"nQuartet\t4\t80\t35\t{DATE}\t9\t30\t2", "Stand")
        press(terminal, f"{UP}240\r", "No room suits", seconds=5)
        press(terminal, "\x1b", "New booking")
        press(terminal, f"30{UP}9:07\r", "22:30-23:00", seconds=5)
        press(terminal, "\r", "saved.")
        for fields in "\t\t\t\t\t9", f"\t\t\t\t{NEXT_DATE}\t9", f"\t\t\t\t{DATE}\t9":
            press(terminal, f"e{fields}\r", "Offers")
            press(terminal, "\r", "Changed")
        press(terminal, "xy", "undo.")
        press(terminal, "u", "saved.")
        press(terminal, "s", "Move")
    finally:
        program.kill()
        program.wait()

    # It was killed, so what's in the files was there when the booking was confirmed.
    saved = json.loads((folder / "bookings" / f"{DATE}.json").read_text())["bookings"]
    assert len(saved) == count + 1 and saved[-1]["span"] == "22:30-23:00", saved[-1]
    assert "22:30  Have Room0 ready for Quartet" in (folder / "setup" / f"{DATE}.txt").read_text()
    assert "Quartet" not in (folder / "bookings" / f"{NEXT_DATE}.json").read_text()
    assert "Quartet" not in (folder / "setup" / f"{NEXT_DATE}.txt").read_text()
