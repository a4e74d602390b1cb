#!/usr/bin/env python3
"""Starts the built program on symbolic links. Only it is held to the limits in package.stet."""
import contextlib
import itertools
import os
import subprocess
import tempfile
from pathlib import Path

from session import SAMPLE, save_gaps_of_cusco, start, step, stop

TOP = Path.cwd()


def enter_new_folder(links):
    """The new folder has only `sub` and these links, and the sample is in ../shared."""
    os.chdir(tempfile.mkdtemp(dir=TOP))
    os.makedirs("here/sub")
    os.mkdir("shared")
    os.chdir("here")
    Path("../shared/senses.csv").write_bytes(SAMPLE)
    for name, target in links:
        os.symlink(target, name)


def contents():
    """Returns all that's in the folder and beside it: each link's target, and each file's bytes."""
    paths = [path for path in Path.cwd().parent.rglob("*") if path.is_symlink() or path.is_file()]
    return {path: os.readlink(path) if path.is_symlink() else path.read_bytes() for path in paths}


@contextlib.contextmanager
def changes_only(*names):
    before = contents()
    yield
    after = contents()
    changed = {path for path in before | after if before.get(path) != after.get(path)}
    assert changed == {Path(os.path.abspath(name)) for name in names}, changed


def check_dictionary_loads(name):
    child, terminal = start(name)
    step(terminal, "", "59 meanings")
    save_gaps_of_cusco(terminal)
    stop(child, terminal)


def check_decision_is_saved(name, real_path):
    child, terminal = start("../shared/senses.csv", name)
    step(terminal, "", "59 meanings")
    step(terminal, "laqhi\rj", "✓")
    stop(child, terminal)
    assert "same,laqhi" in Path(real_path).read_text()


def check_decisions_are_refused(name):
    command = [os.environ["PROGRAM"], "../shared/senses.csv", name]
    result = subprocess.run(command, stdin=subprocess.DEVNULL, capture_output=True, text=True, timeout=40)
    message = f"thesaurus: {name} is a link, so give the real path\n"
    assert (result.returncode, result.stdout, result.stderr) == (1, "", message), result


enter_new_folder([("d.csv", "../shared/senses.csv"), ("dec.csv", "../shared/dec.csv"), ("near.csv", "ours.csv")])
Path("../shared/dec.csv").touch()
check_dictionary_loads("d.csv")
check_decisions_are_refused("dec.csv")
check_decision_is_saved("../shared/dec.csv", "../shared/dec.csv")
check_decision_is_saved("near.csv", "ours.csv")


def enter_chain(names):
    """Each of the names but the last is a link to the next."""
    enter_new_folder(
        (name, os.path.relpath(target, os.path.dirname(name) or ".")) for name, target in zip(names, names[1:])
    )


def is_csv_here(name):
    return "/" not in name and name.endswith(".csv")


# Wherever one or two links lead, the dictionary loads. A decision is saved there, unless they lead
# away from the current folder's .csv files. Nothing else is written.
PLACES = ["{}.csv", "{}.txt", "sub/{}.csv", "../shared/{}.csv"]
for places in [*itertools.product(PLACES, repeat=2), *itertools.product(PLACES, repeat=3)]:
    names = [place.format(at) for at, place in enumerate(places)]
    print(" -> ".join(names))
    enter_chain(names)
    Path(names[-1]).write_bytes(SAMPLE)
    with changes_only("Cusco.csv"):
        check_dictionary_loads(names[0])

    for is_made in [False, True]:
        enter_chain(names)
        if is_made:
            Path(names[-1]).touch()
        if any(map(is_csv_here, names)) and not is_csv_here(names[-1]):
            with changes_only():
                check_decisions_are_refused(names[0])
        else:
            with changes_only(names[-1]):
                check_decision_is_saved(names[0], names[-1])

# The same goes for a link to a folder, and for a full path.
enter_new_folder([("team", "../shared"), ("team.csv", "../shared"), ("near.csv", "../here/ours.csv")])
os.symlink(os.path.abspath("../shared/dec.csv"), "dec.csv")
with changes_only("Cusco.csv", "../shared/dec.csv", "ours.csv"):
    check_dictionary_loads("team.csv/senses.csv")
    check_decisions_are_refused("team.csv/dec.csv")
    check_decisions_are_refused(os.path.abspath("dec.csv"))
    check_decision_is_saved("team/dec.csv", "../shared/dec.csv")
    check_decision_is_saved(os.path.abspath("near.csv"), "ours.csv")

# Once the dictionary is loaded, its folder isn't needed.
enter_new_folder([("d.csv", "../shared/senses.csv")])
child, terminal = start("d.csv")
step(terminal, "", "59 meanings")
os.rename("../shared", "../moved")
save_gaps_of_cusco(terminal)
stop(child, terminal)
