#!/usr/bin/env python3
"""Browses a dictionary of over 100,000 senses in the built program, and times each step."""
import fcntl
import os
import pty
import random
import select
import struct
import termios
import time

REGIONS = ["Cusco", "Ayacucho", "Áncash", "Cochabamba", "Imbabura"]


def write_dictionary(path):
    rng = random.Random(1)

    def word():
        return "".join(rng.choice("chkmnpqrst") + rng.choice("aiu") for _ in range(4))

    vocabulary = [(word(), word()) for _ in range(20_000)]
    rows = ["quechua,region,spanish,english", "unu,Cusco,agua,water", "yaku,Áncash,agua,water"]
    for _ in range(30_000):
        (es, en), (other_es, other_en) = rng.choice(vocabulary), rng.choice(vocabulary)
        # A few terms are in a great many translations, as in a real dictionary.
        common_es, common_en = vocabulary[int(rng.paretovariate(0.7)) % len(vocabulary)]
        regions = "; ".join(rng.sample(REGIONS, 3))
        rows.append(f"{word()},{regions},{es}; {other_es} de {common_es},{en}; {common_en} {other_en}")

    # The worst cases for clustering: one huge cluster, and a word whose many senses all overlap.
    rows += [f"{word()},Cusco,planta,plant" for _ in range(10_000)]
    rows += [f"ruray,Cusco,hacer; {word()},do; {word()}" for _ in range(1_000)]
    # The worst cases for gaps: a great many meanings that the same senses record.
    rows += [f"{word()},Imbabura,hierba," for _ in range(10_000)]
    rows += [f"{word()},Cusco,{word()}; arbusto,shrub" for _ in range(10_000)]
    rows += ["qura,Cusco; Ayacucho; Áncash,maleza; hierba,weed"]
    # One spelling with a great many meanings, whose gaps its half-translated senses fill.
    for spanish, english in vocabulary[:2_000]:
        rows += [f"kamay,Cusco,{spanish},{english}", f"kamay,Imbabura,{spanish},"]
    rows += ['kamay,Cusco,"crear\nanimar",to (create)', 'kamay,"Áncash, Ayacucho",crear,']
    contents = "\n".join(rows).encode()
    with open(path, "wb") as file:
        file.write(contents)
    return contents


def step(terminal, keys, expected):
    """Types the keys, then Ctrl-L so that the whole screen is sent, and waits for the text."""
    start, output = time.monotonic(), b""
    if keys:
        os.write(terminal, keys.encode() + b"\x0c")
    while expected.encode() not in output:
        ready, _, _ = select.select([terminal], [], [], 40)
        assert ready, f"it didn't show {expected!r}, but {output[-3000:]!r}"
        output += os.read(terminal, 65536)
    print(f"{time.monotonic() - start:6.3f} s  {keys!r}: {expected}")


contents = write_dictionary("large.csv")
child, terminal = pty.fork()
if child == 0:
    fcntl.ioctl(0, termios.TIOCSWINSZ, struct.pack("HHHH", 24, 100, 0, 0))
    os.execv(os.environ["PROGRAM"], ["thesaurus", "large.csv"])

step(terminal, "", "All regions")
step(terminal, "water", "unu, yaku")
step(terminal, "\r", "Linked to unu (Cusco)")
step(terminal, "\r", "Linked to yaku (Áncash)")
step(terminal, "/\x15planta", "planta · plant")
step(terminal, "\r", "whole translation, in 9,")
step(terminal, "/\x15ruray\r", "ruray also means")
step(terminal, "/\x15animar\r", "Not yet recorded for Cochabamba, Imbabura")
step(terminal, "o", "(Cusco); ")
step(terminal, "/\x15hierba\r", "Not yet recorded for Cochabamba")
step(terminal, "/\x15\t\x1b[B\r", "Not yet recorded for Áncash: ")
step(terminal, "a\r", "Linked to")
os.write(terminal, b"q")

# Read to the end, since the program can't exit while the terminal's buffer is full.
try:
    while os.read(terminal, 65536):
        pass
except OSError:
    pass

_, status, usage = os.wait4(child, 0)
print(f"peak memory: {usage.ru_maxrss // 1024} MB")
assert status == 0, status
with open("large.csv", "rb") as file:
    assert file.read() == contents, "browsing changed the dictionary"
