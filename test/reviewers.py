#!/usr/bin/env python3
"""Runs real reviewers against real locks: held up on purpose, in a crowd, and killed midway."""
import contextlib
import fcntl
import glob
import os
import random
import re
import threading
import time
from concurrent.futures import ThreadPoolExecutor

from helpers import TOP, finish, holding, new_registry, run, start, wait_until_locked

# Every sighting has this date, so that animals are named by the identifier that sorts first.
DATE = "2027-01-05"


def a_held_lock_stops_only_its_own_animal():
    new_registry("ABCD", DATE)
    with holding("giraffes/locks/B"):
        run("--wait", "100ms", "same", "A", "B", "--by", "Uapi", exit_code=4)

        # Whichever is named first, A is locked first.
        waiting = start("same", "B", "A", "--by", "Uapi")
        wait_until_locked("giraffes/locks/A")
        run("same", "C", "D", "--by", "Ndapewa")
        assert waiting.poll() is None
    assert finish(waiting) == "Merged: B now forwards to A.\n"


def a_retraction_stops_only_its_own_animal_and_each_part_then_has_a_lock():
    new_registry("ABCD", DATE)
    run("same", "A", "B", "--by", "Uapi")
    run("same", "C", "D", "--by", "Uapi")
    with holding("giraffes/locks/A"):
        run("--wait", "100ms", "retract", "A", "B", "--by", "Uapi", exit_code=4)
        waiting = start("retract", "B", "A", "--by", "Uapi")
        wait_until_locked("giraffes/records")
        run("retract", "C", "D", "--by", "Ndapewa")
        run("judgments", "D")
        assert waiting.poll() is None
    assert finish(waiting).endswith("Split into B (1 sighting) and A (1 sighting).\n")

    with holding("giraffes/locks/A"):
        run("same", "B", "C", "--by", "Uapi")


def a_correction_stops_only_its_own_animal_even_once_it_is_renamed():
    new_registry("ABC", DATE)
    run("same", "A", "B", "--by", "Uapi")
    run("correct", "B", "--date", "2026-01-05")
    with holding("giraffes/locks/A"):
        run("--wait", "100ms", "correct", "B", "--note", "calf", exit_code=4)
        waiting = start("correct", "B", "--place", "Purros")
        wait_until_locked("giraffes/records")
        run("correct", "C", "--note", "calf")
        assert waiting.poll() is None
    assert finish(waiting).endswith("  now  2026-01-05  Purros\n")


def a_head_count_waits_for_merges_and_new_ones_wait_for_it():
    new_registry("AB", DATE)

    # A merge that's under way shares this lock.
    with holding("giraffes/records", fcntl.LOCK_SH):
        count = start("count")
        wait_until_locked("giraffes/locks")
        run("--wait", "100ms", "same", "A", "B", "--by", "Uapi", exit_code=4)
    assert finish(count) == "2 giraffes in 2 sightings\n"


def a_deleted_lock_is_made_again_once_the_commands_under_way_have_ended():
    new_registry("ABCD", DATE)
    with holding("giraffes/locks/B"):
        waiting = start("same", "A", "B", "--by", "Uapi")
        wait_until_locked("giraffes/locks/A")
        os.remove("giraffes/locks/A")
        run("--wait", "100ms", "different", "A", "C", "--by", "Uapi", exit_code=4)

        # Other animals and new sightings have locks of their own.
        run("same", "C", "D", "--by", "Ndapewa")
        run("add", "E", "--date", DATE, "--place", "Hoanib")
    assert finish(waiting) == "Merged: B now forwards to A.\n"
    run("different", "A", "C", "--by", "Uapi")
    assert os.path.exists("giraffes/locks/A")


@contextlib.contextmanager
def deleting_lock_files():
    is_done = threading.Event()

    def delete():
        while not is_done.wait(0.005):
            for path in glob.glob(f"{glob.escape(TOP)}/*/giraffes/locks/*"):
                os.remove(path)

    with ThreadPoolExecutor(1) as deleter:
        deleting = deleter.submit(delete)
        try:
            yield
        finally:
            is_done.set()
        deleting.result()


def animals_in(ids):
    """Returns the name of each identifier's animal, having checked that each sighting shows once."""
    shown = []
    for history in run("history").split("\n\n"):
        title, *rows = history.splitlines()
        shown += [(row.split()[1], title.split(":")[0]) for row in rows]
    assert sorted(id for id, _ in shown) == sorted(ids)
    return dict(shown)


def run_or_kill(chance, *arguments):
    """Returns the exit code, which is -9 if the command was killed midway, and the output."""
    process = start(*arguments)
    is_killed = chance.random() < 0.3
    if is_killed:
        time.sleep(chance.uniform(0, 0.02))
        process.kill()
    output, errors = process.communicate(timeout=120)
    assert process.returncode in ((0, 1, -9) if is_killed else (0, 1)), errors
    return process.returncode, output


def a_crowd_with_kills_breaks_no_rule(seed):
    ids = [f"G{number}" for number in range(40)]
    new_registry(ids, DATE)

    def review(number):
        chance = random.Random(f"{seed} {number}")
        if number % 25 == 0:
            animals_in(ids)
        verdict = "different" if chance.random() < 0.3 else "same"
        pair = chance.sample(ids, 2)
        exit_code, _ = run_or_kill(chance, verdict, *pair, "--by", "Uapi")
        return verdict, pair, exit_code

    with ThreadPoolExecutor(8) as reviewers:
        outcomes = list(reviewers.map(review, range(150)))

    current = animals_in(ids)
    for verdict, (first, second), exit_code in outcomes:
        if exit_code != -9:
            are_same = (verdict == "same") == (exit_code == 0)
            assert (current[first] == current[second]) == are_same, (seed, verdict, first, second)
    for id in ids:
        assert run("history", id).startswith(current[id] + ":")
    assert run("count").startswith(f"{len(set(current.values()))} giraffe")


def judgments_in(ids):
    """Returns the reviewers of all the rows, and the standing judgments."""
    reviewers, standing = set(), set()
    for id in ids:
        lines = run("judgments", id).splitlines()
        rows = [re.split("  +", line.strip()) for line in lines[1:]]
        assert len({row[1] for row in rows}) == len(rows), rows
        reviewers |= {row[1] for row in rows}
        for row, below in zip(rows, rows[1:] + [[""]]):
            if "retracted" not in (row[0], below[0]):
                words = row[0].split()
                standing.add((words[0], words[-1], "same" in words))
    return reviewers, standing


def a_crowd_that_retracts_leaves_what_the_standing_judgments_give(seed):
    ids = [f"G{number}" for number in range(7)]
    new_registry(ids, DATE)

    # Each command has its own reviewer, so that its row can be found.
    def review(number):
        chance = random.Random(f"{seed} {number}")
        if number % 25 == 0:
            animals_in(ids)
        verb = chance.choice(["same"] * 2 + ["different"] + ["retract"] * 6)
        return run_or_kill(chance, verb, *chance.sample(ids, 2), "--by", f"R{number}")

    with ThreadPoolExecutor(8) as reviewers:
        outcomes = list(reviewers.map(review, range(300)))

    saved, standing = judgments_in(ids)
    for number, (exit_code, output) in enumerate(outcomes):
        if output.startswith(("Merged", "Recorded", "Retracted")):
            assert f"R{number}" in saved, (seed, number)
        if output.startswith(("Refused", "Already retracted")):
            assert f"R{number}" not in saved, (seed, number)

    current = {id: id for id in ids}
    for first, second, is_same in standing:
        if is_same:
            kept, retired = sorted([current[first], current[second]])
            current = {id: kept if end == retired else end for id, end in current.items()}
    assert animals_in(ids) == current, seed
    for first, second, is_same in standing:
        assert (current[first] == current[second]) == is_same, (seed, first, second)
    assert len({frozenset(judgment[:2]) for judgment in standing}) == len(standing), seed


def a_crowd_that_corrects_loses_no_detail(seed):
    ids = [f"G{number}" for number in range(9)]
    new_registry(ids, DATE)

    # Each detail is corrected once, by a command of its own, amid merges and retractions.
    chance = random.Random(seed)
    right = {id: [f"2027-01-0{chance.randint(1, 9)}", f"Camp{id}", f"photo{id}"] for id in ids}
    options = ["--date", "--place", "--note"]
    commands = [["correct", id, *detail] for id in ids for detail in zip(options, right[id])]
    for verb in ["same"] * 20 + ["retract"] * 40:
        commands.append([verb, *chance.sample(ids, 2), "--by", "Uapi"])
    chance.shuffle(commands)

    def review(number):
        command = commands[number]
        exit_code, _ = run_or_kill(random.Random(f"{seed} {number}"), *command)
        if exit_code == -9 and command[0] == "correct":
            run(*command)

    with ThreadPoolExecutor(8) as reviewers:
        list(reviewers.map(review, range(len(commands))))

    rows = [line.split() for line in run("history").splitlines() if line.startswith(" ")]
    assert {id: [date, *details] for date, id, *details in rows} == right, seed
    names = animals_in(ids)
    for id in ids:
        assert names[id] == min((right[one][0], one) for one in ids if names[one] == names[id])[1]


a_held_lock_stops_only_its_own_animal()
a_retraction_stops_only_its_own_animal_and_each_part_then_has_a_lock()
a_correction_stops_only_its_own_animal_even_once_it_is_renamed()
a_head_count_waits_for_merges_and_new_ones_wait_for_it()
a_deleted_lock_is_made_again_once_the_commands_under_way_have_ended()
for seed in range(6):
    with deleting_lock_files() if seed >= 4 else contextlib.nullcontext():
        a_crowd_with_kills_breaks_no_rule(seed)
        a_crowd_that_retracts_leaves_what_the_standing_judgments_give(seed)
        a_crowd_that_corrects_loses_no_detail(seed)
