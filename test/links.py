#!/usr/bin/env python3
"""Starts the built program on symbolic links. Only it is held to the limits in package.stet."""
import os
import subprocess
import tempfile
from pathlib import Path

from session import start, step, stop

SAMPLE = (Path(__file__).resolve().parent.parent / "sample/senses.csv").read_bytes()
TOP = Path.cwd()


def enter_new_folder(links):
    """The new folder has only `sub` and these links, and the sample is in ../shared."""
    os.chdir(tempfile.mkdtemp(dir=TOP))
    os.makedirs("here/sub")
    os.mkdir("shared")
    os.chdir("here")
    Path("../shared/senses.csv").write_bytes(SAMPLE)
    for name, target in links:
        os.symlink(target, name)


def save_gaps_of_cusco(terminal):
    step(terminal, "\t" + "\x1b[B" * 4 + "\r\x13", "5 meanings were saved to Cusco.csv")


def check_dictionary_loads(name):
    child, terminal = start(name)
    step(terminal, "", "59 meanings")
    save_gaps_of_cusco(terminal)
    stop(child, terminal)


def check_decision_is_saved(name, real_path):
    child, terminal = start("../shared/senses.csv", name)
    step(terminal, "", "59 meanings")
    step(terminal, "laqhi\rj", "✓")
    stop(child, terminal)
    assert "same,laqhi" in Path(real_path).read_text()


def check_decisions_are_refused(name):
    command = [os.environ["PROGRAM"], "../shared/senses.csv", name]
    result = subprocess.run(command, stdin=subprocess.DEVNULL, capture_output=True, text=True, timeout=40)
    message = f"thesaurus: {name} is a link, so give the real path\n"
    assert (result.returncode, result.stdout, result.stderr) == (1, "", message), result


enter_new_folder([("d.csv", "../shared/senses.csv"), ("dec.csv", "../shared/dec.csv"), ("near.csv", "ours.csv")])
Path("../shared/dec.csv").touch()
check_dictionary_loads("d.csv")
check_decisions_are_refused("dec.csv")
check_decision_is_saved("../shared/dec.csv", "../shared/dec.csv")
check_decision_is_saved("near.csv", "ours.csv")
