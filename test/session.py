"""Types into the built program, on a terminal of its own, and reads the lists that it saves."""
import csv
import fcntl
import os
import pty
import select
import struct
import termios
import time
from pathlib import Path

SAMPLE = (Path(__file__).resolve().parent.parent / "sample/senses.csv").read_bytes()


def step(terminal, keys, expected):
    """Types the keys, then Ctrl-L so that the whole screen is sent, and waits for the text."""
    start, output = time.monotonic(), b""
    if keys:
        os.write(terminal, keys.encode() + b"\x0c")
    while expected.encode() not in output:
        ready, _, _ = select.select([terminal], [], [], 40)
        assert ready, f"it didn't show {expected!r}, but {output[-3000:]!r}"
        output += os.read(terminal, 65536)
    seconds = time.monotonic() - start
    print(f"{seconds:6.3f} s  {keys!r}: {expected}")
    return seconds


def start(*arguments):
    child, terminal = pty.fork()
    if child == 0:
        fcntl.ioctl(0, termios.TIOCSWINSZ, struct.pack("HHHH", 24, 100, 0, 0))
        os.execv(os.environ["PROGRAM"], ["thesaurus", *arguments])
    return child, terminal


def stop(child, terminal):
    os.write(terminal, b"\x11")

    # Read to the end, since the program can't exit while the terminal's buffer is full.
    try:
        while os.read(terminal, 65536):
            pass
    except OSError:
        pass

    _, status, usage = os.wait4(child, 0)
    print(f"peak memory: {usage.ru_maxrss // 1024} MB")
    assert status == 0, status


def rows_in(path):
    csv.field_size_limit(1 << 20)  # A meaning in large.py has 10,000 senses.
    with open(path, encoding="utf-8", newline="") as file:
        headings, *rows = csv.reader(file)
    assert headings == ["spanish", "english", "recorded_as"]
    return rows


def save_gaps_of_cusco(terminal):
    step(terminal, "\t" + "\x1b[B" * 4 + "\r\x13", "Cusco.csv")
    assert len(Path("Cusco.csv").read_bytes().splitlines()) == 1 + 5
