#!/usr/bin/env python3
"""Runs real reviewers against real locks: held up on purpose, in a crowd, and killed midway."""
import contextlib
import fcntl
import glob
import os
import random
import re
import subprocess
import threading
import time
from concurrent.futures import ThreadPoolExecutor


def start(registry, *arguments):
    command = [os.environ["PROGRAM"], "-r", registry, *arguments]
    return subprocess.Popen(command, stdout=subprocess.PIPE, stderr=subprocess.PIPE, text=True)


def finish(process, exit_code=0):
    output, errors = process.communicate(timeout=120)
    assert process.returncode == exit_code, (process.args, process.returncode, output, errors)
    return output


def run(registry, *arguments, exit_code=0):
    return finish(start(registry, *arguments), exit_code)


def make_registry(registry, ids):
    run(registry, "init")
    for id in ids:
        run(registry, "add", id, "--date", "2027-01-05", "--place", "Hoanib")


def is_locked(path):
    descriptor = os.open(path, os.O_RDONLY)
    try:
        fcntl.flock(descriptor, fcntl.LOCK_EX | fcntl.LOCK_NB)
        return False
    except BlockingIOError:
        return True
    finally:
        os.close(descriptor)


def wait_until_locked(path):
    deadline = time.monotonic() + 60
    while not is_locked(path):
        assert time.monotonic() < deadline, f"nobody locked {path}"
        time.sleep(0.01)


def a_held_lock_stops_only_its_own_animal():
    make_registry("held", "ABCD")
    with open("held/locks/B") as lock:
        fcntl.flock(lock, fcntl.LOCK_EX)
        run("held", "--wait", "100ms", "same", "A", "B", "--by", "Uapi", exit_code=4)

        # Whichever is named first, A is locked first.
        waiting = start("held", "same", "B", "A", "--by", "Uapi")
        wait_until_locked("held/locks/A")
        run("held", "same", "C", "D", "--by", "Ndapewa")
        assert waiting.poll() is None
    assert finish(waiting) == "Merged: B now forwards to A.\n"


def a_retraction_stops_only_its_own_animal_and_each_part_then_has_a_lock():
    make_registry("split", "ABCD")
    run("split", "same", "A", "B", "--by", "Uapi")
    run("split", "same", "C", "D", "--by", "Uapi")
    with open("split/locks/A") as lock:
        fcntl.flock(lock, fcntl.LOCK_EX)
        run("split", "--wait", "100ms", "retract", "A", "B", "--by", "Uapi", exit_code=4)
        waiting = start("split", "retract", "B", "A", "--by", "Uapi")
        wait_until_locked("split/records")
        run("split", "retract", "C", "D", "--by", "Ndapewa")
        run("split", "judgments", "D")
        assert waiting.poll() is None
    assert finish(waiting).endswith("Split into B (1 sighting) and A (1 sighting).\n")

    with open("split/locks/A") as lock:
        fcntl.flock(lock, fcntl.LOCK_EX)
        run("split", "same", "B", "C", "--by", "Uapi")


def a_correction_stops_only_its_own_animal_even_once_it_is_renamed():
    make_registry("renamed", "ABC")
    run("renamed", "same", "A", "B", "--by", "Uapi")
    run("renamed", "correct", "B", "--date", "2026-01-05")
    with open("renamed/locks/A") as lock:
        fcntl.flock(lock, fcntl.LOCK_EX)
        run("renamed", "--wait", "100ms", "correct", "B", "--note", "calf", exit_code=4)
        waiting = start("renamed", "correct", "B", "--place", "Purros")
        wait_until_locked("renamed/records")
        run("renamed", "correct", "C", "--note", "calf")
        assert waiting.poll() is None
    assert finish(waiting).endswith("  now  2026-01-05  Purros\n")


def a_head_count_waits_for_merges_and_new_ones_wait_for_it():
    make_registry("counted", "AB")
    merge_under_way = os.open("counted/records", os.O_RDONLY)
    fcntl.flock(merge_under_way, fcntl.LOCK_SH)
    count = start("counted", "count")
    wait_until_locked("counted/locks")
    run("counted", "--wait", "100ms", "same", "A", "B", "--by", "Uapi", exit_code=4)
    os.close(merge_under_way)
    assert finish(count) == "2 giraffes in 2 sightings\n"


def a_deleted_lock_is_made_again_once_the_commands_under_way_have_ended():
    make_registry("deleted", "ABCD")
    with open("deleted/locks/B") as lock:
        fcntl.flock(lock, fcntl.LOCK_EX)
        waiting = start("deleted", "same", "A", "B", "--by", "Uapi")
        wait_until_locked("deleted/locks/A")
        os.remove("deleted/locks/A")
        run("deleted", "--wait", "100ms", "different", "A", "C", "--by", "Uapi", exit_code=4)

        # Other animals and new sightings have locks of their own.
        run("deleted", "same", "C", "D", "--by", "Ndapewa")
        run("deleted", "add", "E", "--date", "2027-01-05", "--place", "Hoanib")
    assert finish(waiting) == "Merged: B now forwards to A.\n"
    run("deleted", "different", "A", "C", "--by", "Uapi")
    assert os.path.exists("deleted/locks/A")


@contextlib.contextmanager
def deleting_lock_files():
    is_done = threading.Event()

    def delete():
        while not is_done.wait(0.005):
            for path in glob.glob("*/locks/*"):
                os.remove(path)

    with ThreadPoolExecutor(1) as deleter:
        deleting = deleter.submit(delete)
        try:
            yield
        finally:
            is_done.set()
        deleting.result()


def animals_in(registry, ids):
    """Returns the name of each identifier's animal, having checked that each sighting shows once."""
    shown = []
    for history in run(registry, "history").split("\n\n"):
        title, *rows = history.splitlines()
        shown += [(row.split()[1], title.split(":")[0]) for row in rows]
    assert sorted(id for id, _ in shown) == sorted(ids)
    return dict(shown)


def run_or_kill(chance, registry, *arguments):
    """Returns the exit code, which is -9 if the command was killed midway, and the output."""
    process = start(registry, *arguments)
    is_killed = chance.random() < 0.3
    if is_killed:
        time.sleep(chance.uniform(0, 0.02))
        process.kill()
    output, errors = process.communicate(timeout=120)
    assert process.returncode in ((0, 1, -9) if is_killed else (0, 1)), errors
    return process.returncode, output


def a_crowd_with_kills_breaks_no_rule(seed):
    registry = f"crowd{seed}"
    ids = [f"G{number}" for number in range(40)]
    make_registry(registry, ids)

    def review(number):
        chance = random.Random(f"{seed} {number}")
        if number % 25 == 0:
            animals_in(registry, ids)
        verdict = "different" if chance.random() < 0.3 else "same"
        pair = chance.sample(ids, 2)
        exit_code, _ = run_or_kill(chance, registry, verdict, *pair, "--by", "Uapi")
        return verdict, pair, exit_code

    with ThreadPoolExecutor(8) as reviewers:
        outcomes = list(reviewers.map(review, range(150)))

    current = animals_in(registry, ids)
    for verdict, (first, second), exit_code in outcomes:
        if exit_code != -9:
            are_same = (verdict == "same") == (exit_code == 0)
            assert (current[first] == current[second]) == are_same, (seed, verdict, first, second)
    for id in ids:
        assert run(registry, "history", id).startswith(current[id] + ":")
    assert run(registry, "count").startswith(f"{len(set(current.values()))} giraffe")


def judgments_in(registry, ids):
    """Returns the reviewers of all the rows, and the standing judgments."""
    reviewers, standing = set(), set()
    for id in ids:
        lines = run(registry, "judgments", id).splitlines()
        rows = [re.split("  +", line.strip()) for line in lines[1:]]
        assert len({row[1] for row in rows}) == len(rows), rows
        reviewers |= {row[1] for row in rows}
        for row, below in zip(rows, rows[1:] + [[""]]):
            if "retracted" not in (row[0], below[0]):
                words = row[0].split()
                standing.add((words[0], words[-1], "same" in words))
    return reviewers, standing


def a_crowd_that_retracts_leaves_what_the_standing_judgments_give(seed):
    registry = f"retracting{seed}"
    ids = [f"G{number}" for number in range(7)]
    make_registry(registry, ids)

    # Each command has its own reviewer, so that its row can be found.
    def review(number):
        chance = random.Random(f"{seed} {number}")
        if number % 25 == 0:
            animals_in(registry, ids)
        verb = chance.choice(["same"] * 2 + ["different"] + ["retract"] * 6)
        return run_or_kill(chance, registry, verb, *chance.sample(ids, 2), "--by", f"R{number}")

    with ThreadPoolExecutor(8) as reviewers:
        outcomes = list(reviewers.map(review, range(300)))

    saved, standing = judgments_in(registry, ids)
    for number, (exit_code, output) in enumerate(outcomes):
        if output.startswith(("Merged", "Recorded", "Retracted")):
            assert f"R{number}" in saved, (seed, number)
        if output.startswith(("Refused", "Already retracted")):
            assert f"R{number}" not in saved, (seed, number)

    current = {id: id for id in ids}
    for first, second, is_same in standing:
        if is_same:
            kept, retired = sorted([current[first], current[second]])
            current = {id: kept if end == retired else end for id, end in current.items()}
    assert animals_in(registry, ids) == current, seed
    for first, second, is_same in standing:
        assert (current[first] == current[second]) == is_same, (seed, first, second)
    assert len({frozenset(judgment[:2]) for judgment in standing}) == len(standing), seed


def a_crowd_that_corrects_loses_no_detail(seed):
    registry = f"correcting{seed}"
    ids = [f"G{number}" for number in range(9)]
    make_registry(registry, ids)

    # Each detail is corrected once, by a command of its own, amid merges and retractions.
    chance = random.Random(seed)
    right = {id: [f"2027-01-0{chance.randint(1, 9)}", f"Camp{id}", f"photo{id}"] for id in ids}
    options = ["--date", "--place", "--note"]
    commands = [["correct", id, *detail] for id in ids for detail in zip(options, right[id])]
    for verb in ["same"] * 20 + ["retract"] * 40:
        commands.append([verb, *chance.sample(ids, 2), "--by", "Uapi"])
    chance.shuffle(commands)

    def review(number):
        command = commands[number]
        exit_code, _ = run_or_kill(random.Random(f"{seed} {number}"), registry, *command)
        if exit_code == -9 and command[0] == "correct":
            run(registry, *command)

    with ThreadPoolExecutor(8) as reviewers:
        list(reviewers.map(review, range(len(commands))))

    rows = [line.split() for line in run(registry, "history").splitlines() if line.startswith(" ")]
    assert {id: [date, *details] for date, id, *details in rows} == right, seed
    names = animals_in(registry, ids)
    for id in ids:
        assert names[id] == min((right[one][0], one) for one in ids if names[one] == names[id])[1]


a_held_lock_stops_only_its_own_animal()
a_retraction_stops_only_its_own_animal_and_each_part_then_has_a_lock()
a_correction_stops_only_its_own_animal_even_once_it_is_renamed()
a_head_count_waits_for_merges_and_new_ones_wait_for_it()
a_deleted_lock_is_made_again_once_the_commands_under_way_have_ended()
for seed in range(6):
    with deleting_lock_files() if seed >= 4 else contextlib.nullcontext():
        a_crowd_with_kills_breaks_no_rule(seed)
        a_crowd_that_retracts_leaves_what_the_standing_judgments_give(seed)
        a_crowd_that_corrects_loses_no_detail(seed)
