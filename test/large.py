#!/usr/bin/env python3
"""Runs and times each command on 50,000 sightings, of which two animals have 10,000 each.

It does so twice: on a registry as today's program makes it, and on one in the oldest format.
"""
import json
import os
import re
import time
from pathlib import Path

from helpers import (
    SIGHTING, finish, new_registry, record_file, run, start, write_oldest_record, write_record,
)

# One animal's links form a single chain, and the other's all lead straight to its current record.
SIZE = 10_000
CHAIN = [f"C{number:05}" for number in range(SIZE)]
STAR = [f"S{number:05}" for number in range(SIZE)]


def timed(*arguments, exit_code=0):
    began = time.monotonic()
    output = finish(start(*arguments), exit_code, timeout=60)
    print(f"{time.monotonic() - began:.2f} s", *arguments)
    return output.splitlines()


def files_without_times():
    paths = [path for path in Path("giraffes").rglob("*") if path.is_file()]
    texts = {path: re.sub(r'"at": ?"[^"]*"', '"at":null', path.read_text()) for path in paths}
    return {path: text and json.loads(text) for path, text in texts.items()}


def written_files_are_those_that_commands_make():
    new_registry("ABC", SIGHTING["date"])
    run("same", "B", "A", "--by", "Uapi")
    run("different", "C", "B", "--by", "Uapi")
    made = files_without_times()

    new_registry()
    write_record("A", absorbed=["B"])
    write_record("B", to="A")
    write_record("C", rivals=["B"])
    assert files_without_times() == made, made


def make_large_registry(write):
    new_registry()
    for index, id in enumerate(CHAIN):
        write(id, to=CHAIN[index - 1] if index else None, absorbed=CHAIN[index + 1 : index + 2])

    write(STAR[0], absorbed=STAR[1:])
    for id in STAR[1:]:
        write(id, to=STAR[0])

    for number in range(3 * SIZE):
        write(f"L{number}")


def run_each_command(write):
    assert timed("count") == ["30,002 giraffes in 50,000 sightings"]
    assert timed("add", "N", "--date", "2027-01-06", "--place", "Purros") == ["Added N."]
    merge = timed("same", "N", CHAIN[-1], "--by", "Uapi")
    assert merge == [f"Merged: N now forwards to {CHAIN[0]}."]
    timed("different", CHAIN[0], STAR[-1], "--by", "Uapi")

    # A title, N's merge, the links of the chain, the difference and two links of the star.
    refusal = timed("same", "N", STAR[1], "--by", "Uapi", exit_code=1)
    assert len(refusal) == 1 + 1 + (SIZE - 1) + 1 + 2
    assert len(timed("why", CHAIN[0], "N")) == 1 + SIZE
    assert timed("history", "N")[0] == f"{CHAIN[0]}: 10,001 sightings"
    assert sum("2027-01-" in line for line in timed("history")) == 50_001

    # A merge follows the links from each rival. Starting afresh for each would take 50 million
    # reads.
    write("R", rivals=CHAIN)
    assert timed("same", "R", "L0", "--by", "Uapi") == ["Merged: R now forwards to L0."]

    # The chain's 9,999 matches, N's, and its differences from the star and from R.
    assert timed("judgments", "N")[0] == f"{CHAIN[0]}: 20,001 judgments"
    assert timed("same", CHAIN[0], CHAIN[-1], "--by", "Uapi")[0].startswith("Already known: ")
    assert len(timed("retract", CHAIN[5000], CHAIN[4999], "--by", "Uapi")) == 1 + 1 + (SIZE - 1)
    assert timed("retract", CHAIN[0], CHAIN[-1], "--by", "Uapi")[1:] == [
        f"Split into {CHAIN[0]} (5,000 sightings) and {CHAIN[5000]} (5,001 sightings)."
    ]
    assert timed("retract", STAR[1], STAR[0], "--by", "Uapi")[1:] == [
        f"Split into {STAR[1]} (1 sighting) and {STAR[0]} (9,999 sightings)."
    ]
    assert timed("count") == ["30,004 giraffes in 50,002 sightings"]

    # A correction saves one file, even if it renames the animal.
    assert timed("correct", STAR[-1], "--date", "2026-01-05")[0] == f"Corrected {STAR[-1]}."
    assert timed("history", STAR[0])[0] == f"{STAR[-1]}: 9,999 sightings"
    assert timed("correct", CHAIN[0], "--date", "2028-01-05")[0] == f"Corrected {CHAIN[0]}."
    assert timed("history", CHAIN[4999])[0] == f"{CHAIN[1]}: 5,000 sightings"

    # The most files that a retraction can save: every record has to forward to a new current one.
    # Each save waits for the disk, so this animal is smaller, unless MOVED says otherwise.
    moved = [f"M{number:05}" for number in range(int(os.environ.get("MOVED", 500)))]
    write("M", absorbed=moved)
    for id in moved:
        write(id, to="M", matched="M" if id == moved[0] else moved[0])
    assert timed("retract", "M", moved[0], "--by", "Uapi")[1:] == [
        f"Split into M (1 sighting) and {moved[0]} ({len(moved):,} sightings)."
    ]

    # Only a lock file with no record makes a command look through the others.
    record_file("R").unlink()
    timed("add", "R", "--date", "2027-01-05", "--place", "Hoanib", exit_code=3)
    Path("giraffes/locks/Killed").touch()
    timed("history", "Killed", exit_code=2)
    assert timed("add", "Killed", "--date", "2027-01-06", "--place", "Purros") == ["Added Killed."]

    # So a new sighting costs the same however many there are. It doesn't even meet a ruined file.
    record_file("L1").write_text("")
    assert timed("add", "New", "--date", "2027-01-06", "--place", "Purros") == ["Added New."]


written_files_are_those_that_commands_make()
for title, write in [("Today's format:", write_record), ("The oldest:", write_oldest_record)]:
    print(title)
    make_large_registry(write)
    run_each_command(write)
