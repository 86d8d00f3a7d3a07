#!/usr/bin/env python3
"""Opens thirty years of entries in the built program, corrects the first, and pastes a long one."""
import datetime, fcntl, os, pty, re, select, struct, termios, time

DAYS = 30 * 365
first = datetime.date.today() - datetime.timedelta(days=DAYS)
with open("diary.txt", "w") as diary:
    for day in range(DAYS):
        text = "A cold, bright morning. Two brown eggs and a blue, gave two to Sue. Raked the run."
        if day % 100 == 0:  # A new hen comes, and the one from 1,000 days ago goes.
            text += f" Hen{day} (brown) arrived. A fox got Hen{day - 1000}."
        diary.write(f"# {first + datetime.timedelta(days=day)}\n{text}\n\n")

pid, terminal = pty.fork()
if pid == 0:
    fcntl.ioctl(0, termios.TIOCSWINSZ, struct.pack("HHHH", 24, 80, 0, 0))
    os.execv(os.environ["PROGRAM"], ["henhouse", "diary.txt"])


def press(what, keys, expected):
    """Types the keys, and waits for the program to draw the text."""
    start, output, unsent = time.time(), b"", keys.encode()
    while expected not in re.sub(r"\x1b\[[0-9;?]*[a-zA-Z]", "", output.decode(errors="replace")):
        assert time.time() < start + 60, f"{what}: it never showed {expected}"
        readable, writable, _ = select.select([terminal], [terminal] if unsent else [], [], 1)
        if readable:
            output += os.read(terminal, 1 << 16)
        if writable:
            unsent = unsent[os.write(terminal, unsent[:1024]):]
    print(f"{what}: {time.time() - start:.3f} s")


def paste(text):
    return f"\x1b[200~{text}\x1b[201~"


press("opening", "", f"{DAYS:,} eggs")
press("typing today", "5 eggs", f"{DAYS + 5:,} eggs")
press("going to the first day", f"\x07{first}\r", "at the last entry")
press("typing eight keys there", " Used 70", f"{DAYS - 65:,} eggs at the last entry")
press("its tallies", "\x14", "Eggs collected")
press("its record", "\x12", "Laying record")
press("the thirty years after it", "\x1b[C" * 30, f"{DAYS - 65:,}")
press("going back to the tallies", "\x1b", "Eggs collected")
press("going to today", "\x14\x07\r", "today")
press("pasting 100 KB", paste(". Found an egg by the gate" * 4000), f"{DAYS + 3935:,} eggs")
press("typing after that", ". Used 9", f"{DAYS + 3926:,} eggs")
colors = "\n6000 eggs:" + "\n1 brown" * 6000 + "\nMabel laid one of them" * 2000
press("pasting a total with 6,000 lines of colors", paste(colors), f"{DAYS + 9926:,} eggs")
press("typing after that", ". Used 9", f"{DAYS + 9917:,} eggs")
times = "\n3 eggs, including Pip's first, all brown but one. Sue gave us her hen Pip."
times += " 4 eggs today: 2 brown at noon, 2 blue tonight. Later, 1 blue."
press("pasting 100 KB of times and gifts", paste(times * 750), f"{DAYS + 15917:,} eggs")
press("typing after that", " Used 9", f"{DAYS + 15908:,} eggs")
days = "\nSix eggs. Noon: 4 eggs. Evening: 2 eggs. Two to Sue. Sold 2 cartons in December."
days += " Bought a hen and a rooster online. Had to put a hen down. Found an egg and dropped it."
press("pasting 100 KB of parts and places", paste(days * 600), f"{DAYS + 18308:,} eggs")
press("typing after that", " Used 9", f"{DAYS + 18299:,} eggs")
press("the record with all that", "\x12", f"{DAYS + 18299:,}")
press("its next line", "\x1b[B", "Sentences behind")
press("going back to the page", "\x1b", "Understood")
counts = "\nThree eggs. Only ten eggs left. The blue one was Dot's. Counted the basket: 12 eggs."
press("pasting 100 KB of counts", paste(counts * 1200 + " 777777 eggs left"), "777,777")
press("typing after that", ". Used 9", "777,768")
news = "\nSold:\n- Sue: 2 eggs\nSold six brown (12 eggs left) and two blue. Only Mabel is left."
news += " Mabel lays brown and so does Hazel. Pip (green) arrived. Pip the Araucana died."
press("pasting 100 KB of lists and hens", paste(f".{news * 600} 888888 eggs left"), "888,888")
press("typing after that", ". Used 9", "888,879")

os.write(terminal, b"\x11")
try:
    while os.read(terminal, 1 << 16):
        pass
except OSError:  # Linux reports the terminal's end this way.
    pass
assert os.waitpid(pid, 0)[1] == 0
saved = open("diary.txt").read()
assert saved.count("\n# ") == DAYS and "Used 70" in saved and saved.endswith("Used 9\n\n")
