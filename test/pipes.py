#!/usr/bin/env python3
"""Saves lists in the built program when its dictionary or its decisions come through a pipe."""
import os
from pathlib import Path

from session import SAMPLE, rows_in, save_gaps_of_cusco, start, step, stop

SMALL = b"quechua,region,spanish,english\nunu,,agua,water\nkilla,Puno,luna,moon\n"


def pipe_with(contents):
    reader, writer = os.pipe()
    os.write(writer, contents)
    os.close(writer)
    os.set_inheritable(reader, True)
    return f"/dev/fd/{reader}"


def save_from_pipe(expected):
    child, terminal = start(pipe_with(SMALL))
    step(terminal, "", "All regions")
    step(terminal, "\t\x1b[B\r\x13", expected)
    stop(child, terminal)


# A dictionary that comes through a pipe has no path that a list's could be compared with.
save_from_pipe("Puno.csv")
assert rows_in("Puno.csv") == [["agua", "water", "unu (no region)"]]

Path("Puno.csv").write_bytes(SMALL)
save_from_pipe("isn't")
assert Path("Puno.csv").read_bytes() == SMALL, "the dictionary was replaced"

# The way to a pipe has links too, which the program isn't allowed to look at.
Path("senses.csv").write_bytes(SAMPLE)
child, terminal = start("senses.csv", pipe_with(b""))
step(terminal, "", "59 meanings")
save_gaps_of_cusco(terminal)
stop(child, terminal)
