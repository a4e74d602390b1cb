#!/usr/bin/env python3
"""Browses and corrects a dictionary of over 100,000 senses in the built program, and times each step."""
import csv
import io
import random

from session import rows_in, start, step, stop

REGIONS = ["Cusco", "Ayacucho", "Áncash", "Cochabamba", "Imbabura"]


def write_dictionary(path):
    rng = random.Random(1)

    def word():
        return "".join(rng.choice("chkmnpqrst") + rng.choice("aiu") for _ in range(4))

    vocabulary = [(word(), word()) for _ in range(20_000)]
    rows = ["quechua,region,spanish,english", "unu,Cusco,agua,water", "yaku,Áncash,agua,water"]
    for _ in range(30_000):
        (es, en), (other_es, other_en) = rng.choice(vocabulary), rng.choice(vocabulary)
        # A few terms are in a great many translations, as in a real dictionary.
        common_es, common_en = vocabulary[int(rng.paretovariate(0.7)) % len(vocabulary)]
        regions = "; ".join(rng.sample(REGIONS, 3))
        rows.append(f"{word()},{regions},{es}; {other_es} de {common_es},{en}; {common_en} {other_en}")

    # The worst cases for clustering: one huge cluster, and a word whose many senses all overlap.
    rows += [f"{word()},Cusco,planta,plant" for _ in range(10_000)]
    rows += [f"ruray,Cusco,hacer; {word()},do; {word()}" for _ in range(1_000)]
    # The worst cases for gaps: a great many meanings that the same senses record.
    rows += [f"{word()},Imbabura,hierba," for _ in range(10_000)]
    rows += [f"{word()},Cusco,{word()}; arbusto,shrub" for _ in range(10_000)]
    rows += ["qura,Cusco; Ayacucho; Áncash,maleza; hierba,weed"]
    # One spelling with a great many meanings, whose gaps its half-translated senses fill.
    for spanish, english in vocabulary[:2_000]:
        rows += [f"kamay,Cusco,{spanish},{english}", f"kamay,Imbabura,{spanish},"]
    rows += ['kamay,Cusco,"crear\nanimar",to (create)', 'kamay,"Áncash, Ayacucho",crear,']
    contents = "\n".join(rows).encode()
    with open(path, "wb") as file:
        file.write(contents)
    return contents


def write_decisions(path, dictionary):
    """Writes 1,000 decisions, mostly about the largest meaning and the commonest translations."""
    rows = list(csv.reader(io.StringIO(dictionary.decode())))
    plants = [row for row in rows if row[2] == "planta"]
    herbs = [row for row in rows if row[2] == "hierba"]
    kamay = [row for row in rows if row[0] == "kamay"]
    others = [[form, regions.split("; ")[0], es, en] for form, regions, es, en in rows[3:30_000]]
    weed = ["qura", "Cusco", "maleza; hierba", "weed"]
    decisions = []
    for at in range(200):
        decisions += [
            ["same", *others[at], *plants[at]],
            ["different", *plants[at], *plants[-1 - at]],
            ["different", *herbs[at], *weed],
            ["same" if at % 2 else "different", *kamay[-3 - 2 * at], *kamay[-4 - 2 * at]],
            ["same", *others[-1 - at], *herbs[-1 - at]],
        ]
    headings = "decision,form_1,region_1,spanish_1,english_1,form_2,region_2,spanish_2,english_2"
    with open(path, "w", encoding="utf-8", newline="") as file:
        csv.writer(file).writerows([headings.split(","), *decisions])


contents = write_dictionary("large.csv")
child, terminal = start("large.csv")
step(terminal, "", "All regions")
step(terminal, "water", "unu, yaku")
step(terminal, "\r", "Linked to unu (Cusco)")
step(terminal, "\r", "Linked to yaku (Áncash)")
step(terminal, "/\x15planta", "planta · plant")
step(terminal, "\r", "whole translation, in 9,")
step(terminal, "/\x15ruray\r", "ruray also means")
step(terminal, "/\x15animar\r", "Not yet recorded for Cochabamba, Imbabura")
step(terminal, "o", "(Cusco); ")
step(terminal, "/\x15hierba\r", "Not yet recorded for Cochabamba")
step(terminal, "/\x15\t\x1b[B\r", "Not yet recorded for Áncash: ")
step(terminal, "\x13", "Áncash.csv")
step(terminal, "a\r", "Linked to")
stop(child, terminal)
plants = [row for row in rows_in("Áncash.csv") if row[:2] == ["planta", "plant"]]
assert {sense for row in plants for sense in row[2].split("; ")} == {
    f"{row[0]} (Cusco)" for row in csv.reader(io.StringIO(contents.decode())) if row[2] == "planta"
}

write_decisions("decisions.csv", contents)
child, terminal = start("large.csv", "decisions.csv")
step(terminal, "", "All regions")
step(terminal, "unu\r", "Linked to unu (Cusco)")
times = [step(terminal, "x", "these two are different")]
step(terminal, "/\x15planta\r", "whole translation")
times.append(step(terminal, "j", "these two are the same"))
step(terminal, "\x12", "1,002 decisions")
times.append(step(terminal, "u", "1,001 decisions"))
times.append(step(terminal, "\x1b[Fu", "1,000 decisions"))
stop(child, terminal)
assert max(times) < 1, "deciding or withdrawing took a second or more"

with open("large.csv", "rb") as file:
    assert file.read() == contents, "the dictionary was changed"
