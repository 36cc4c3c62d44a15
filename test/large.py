#!/usr/bin/env python3
"""Runs each command on 50,000 sightings, of which two animals have 10,000 each.

One animal's links form a single chain, and the other's all lead straight to its current record.
The files are written directly, since a command for each would take minutes.
"""
import json
import os
import subprocess
import time

SIZE = 10_000
REVIEW = {"reviewer": "Uapi", "at": "2027-01-06T08:00:00Z"}


def run(*arguments, exit_code=0):
    began = time.monotonic()
    command = [os.environ["PROGRAM"], *arguments]
    outcome = subprocess.run(command, capture_output=True, text=True, timeout=60)
    assert outcome.returncode == exit_code, (arguments, outcome.returncode, outcome.stderr)
    print(f"{time.monotonic() - began:.2f} s", *arguments)
    return outcome.stdout.splitlines()


def write(id, to=None, absorbed=(), rivals=(), matched=None):
    record = {"id": id, "sighting": {"date": "2027-01-05", "place": "Hoanib"}, "absorbed": absorbed}
    record["differences"] = {rival: REVIEW for rival in rivals}
    if to:
        record["link"] = {"to": to, "first": id, "second": matched or to, "review": REVIEW}
    with open(f"giraffes/records/{id}.json", "w") as file:
        json.dump(record, file)


run("init")
chain = [f"C{number:05}" for number in range(SIZE)]
for index, id in enumerate(chain):
    write(id, to=chain[index - 1] if index else None, absorbed=chain[index + 1 : index + 2])

star = [f"S{number:05}" for number in range(SIZE)]
write(star[0], absorbed=star[1:])
for id in star[1:]:
    write(id, to=star[0])

for number in range(3 * SIZE):
    write(f"L{number}")

assert run("count") == ["30,002 giraffes in 50,000 sightings"]
assert run("add", "N", "--date", "2027-01-06", "--place", "Purros") == ["Added N."]
assert run("same", "N", chain[-1], "--by", "Uapi") == [f"Merged: N now forwards to {chain[0]}."]
run("different", chain[0], star[-1], "--by", "Uapi")

# A title, N's merge, the links of the chain, the difference and two links of the star.
assert len(run("same", "N", star[1], "--by", "Uapi", exit_code=1)) == 1 + 1 + (SIZE - 1) + 1 + 2
assert len(run("why", chain[0], "N")) == 1 + SIZE
assert run("history", "N")[0] == f"{chain[0]}: 10,001 sightings"
assert sum("2027-01-" in line for line in run("history")) == 50_001

# A merge follows the links from each rival. Doing that afresh for each would take 50 million reads.
write("R", rivals=chain)
assert run("same", "R", "L0", "--by", "Uapi") == ["Merged: R now forwards to L0."]

# The chain's 9,999 matches, N's, and its differences from the star and from R.
assert run("judgments", "N")[0] == f"{chain[0]}: 20,001 judgments"
assert run("same", chain[0], chain[-1], "--by", "Uapi")[0].startswith("Already known: ")
assert len(run("retract", chain[5000], chain[4999], "--by", "Uapi")) == 1 + 1 + (SIZE - 1)
assert run("retract", chain[0], chain[-1], "--by", "Uapi")[1:] == [
    f"Split into {chain[0]} (5,000 sightings) and {chain[5000]} (5,001 sightings)."
]
assert run("retract", star[1], star[0], "--by", "Uapi")[1:] == [
    f"Split into {star[1]} (1 sighting) and {star[0]} (9,999 sightings)."
]
assert run("count") == ["30,004 giraffes in 50,002 sightings"]

# A correction saves one file, even if it renames the animal.
assert run("correct", star[-1], "--date", "2026-01-05")[0] == f"Corrected {star[-1]}."
assert run("history", star[0])[0] == f"{star[-1]}: 9,999 sightings"
assert run("correct", chain[0], "--date", "2028-01-05")[0] == f"Corrected {chain[0]}."
assert run("history", chain[4999])[0] == f"{chain[1]}: 5,000 sightings"

# The most files that a retraction can save: every record has to forward to a new current one.
# Each save waits for the disk, so this animal is smaller, unless MOVED says otherwise.
moved = [f"M{number:05}" for number in range(int(os.environ.get("MOVED", 500)))]
write("M", absorbed=moved)
for id in moved:
    write(id, to="M", matched="M" if id == moved[0] else moved[0])
assert run("retract", "M", moved[0], "--by", "Uapi")[1:] == [
    f"Split into M (1 sighting) and {moved[0]} ({len(moved):,} sightings)."
]

# Only a lock file with no record makes a command look through the others.
os.remove("giraffes/records/R.json")
run("add", "R", "--date", "2027-01-05", "--place", "Hoanib", exit_code=3)
open("giraffes/locks/Killed", "w").close()
run("history", "Killed", exit_code=2)
assert run("add", "Killed", "--date", "2027-01-06", "--place", "Purros") == ["Added Killed."]

# So a new sighting costs the same however many there are. It doesn't even meet a ruined file.
open("giraffes/records/L1.json", "w").close()
assert run("add", "New", "--date", "2027-01-06", "--place", "Purros") == ["Added New."]
