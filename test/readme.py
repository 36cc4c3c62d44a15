#!/usr/bin/env python3
"""Runs README.md's examples and the steps in docs/upkeep.md, just as they're written."""
import fcntl
import json
import os
import random
import re
import shutil
import signal
import textwrap
import time
from pathlib import Path

from helpers import (
    enter_new_folder, finish, holding, new_registry, record_file, shell, start, start_shell,
    wait_until_locked, write_record,
)

PROJECT = Path(__file__).resolve().parent.parent
README = (PROJECT / "README.md").read_text()
UPKEEP = (PROJECT / "docs/upkeep.md").read_text()


def today():
    return time.strftime("%Y-%m-%d", time.gmtime())


def the_examples_print_what_is_shown():
    examples = re.findall(r"^    \$ (.*)\n((?:    [^$].*\n)*)", README, re.M)
    assert examples
    enter_new_folder()
    first_day = today()
    for command, indented in examples:
        shown = textwrap.dedent(indented)
        output = shell(command, exit_code=1 if shown.startswith("Refused") else 0)

        # A judgment carries the day that it's made, and midnight may pass meanwhile.
        pieces = [re.escape(piece) for piece in shown.split("2027-01-07")]
        assert re.fullmatch(f"({first_day}|{today()})".join(pieces), output), (command, output)


def commands_under(heading):
    """Returns the indented blocks between a heading and the next."""
    section = re.search(rf"^#+ {re.escape(heading)}\n(.*?)^#", UPKEEP, re.M | re.S)
    assert section, f"docs/upkeep.md has no heading '{heading}'"
    return [textwrap.dedent(block) for block in re.findall(r"(?:^    .*\n)+", section[1], re.M)]


def a_suspended_count_is_found():
    list_locks, show_process = commands_under("When a command waits")
    new_registry("AB")
    with holding("giraffes/records", fcntl.LOCK_SH):
        count = start("count")
        wait_until_locked("giraffes/locks")
        count.send_signal(signal.SIGSTOP)
        os.waitid(os.P_PID, count.pid, os.WSTOPPED)
    try:
        assert shell("giraffe --wait 50ms history A", exit_code=4).endswith(" giraffes/locks/\n")

        # The kernel's list may skip or repeat a lock while other tests take and release theirs.
        listings = [start_shell(list_locks).communicate()[0] for _ in range(5)]
        [row] = {row for listing in listings for row in listing.splitlines()}
        assert row.split() == [str(count.pid), "giraffe", os.path.abspath("giraffes/locks")]
        assert re.search(r" T\S* +giraffe count$", shell(show_process, PID=str(count.pid)))
    finally:
        count.send_signal(signal.SIGCONT)
    assert finish(count) == "2 giraffes in 2 sightings\n"


def answers(ids):
    commands = ["count", "history"] + [f"judgments {id}" for id in ids]
    return shell(";".join(f"giraffe {command}" for command in commands))


def a_restored_backup_answers_as_the_registry_did():
    [back_up], [restore] = commands_under("Backing up"), commands_under("Restoring a backup")
    new_registry("ABC")
    shell("giraffe different B C --by Uapi")
    earlier = answers("ABC")

    # A backup that isn't there, or was never finished, replaces nothing.
    shell(restore, exit_code=2)
    shell("flock() { mkdir backup/unfinished; false; }\n" + back_up, exit_code=1)
    shell(restore, exit_code=2)
    assert answers("ABC") == earlier
    shutil.rmtree("backup")

    shell(back_up)
    shell("giraffe add D --date 2027-01-04 --place Hoanib; giraffe same A D --by Uapi")
    shell(back_up, exit_code=1)
    os.chmod("giraffes/records", 0o2775)
    shell(restore)
    assert answers("ABC") == earlier
    assert os.stat("giraffes/records").st_mode & 0o7777 == 0o2775
    shell("giraffe history D", exit_code=2)

    shutil.rmtree("giraffes")
    shell(restore)
    os.rename("giraffes/records/B.json", "B.json")
    assert shell("giraffe history B", exit_code=3).endswith("record B is missing\n")
    os.rename("B.json", "giraffes/records/B.json")
    assert answers("ABC") == earlier


def a_command_that_waits_through_a_restore_sees_only_the_backup():
    [back_up], [restore] = commands_under("Backing up"), commands_under("Restoring a backup")
    new_registry("ABC")
    shell(back_up)
    shell("giraffe add D --date 2027-01-04 --place Hoanib")
    with holding("giraffes/locks"):
        merge = start_shell("exec giraffe same A D --by Uapi")
        time.sleep(0.3)
        merge.send_signal(signal.SIGSTOP)
        os.waitid(os.P_PID, merge.pid, os.WSTOPPED)
    try:
        shell(restore)
    finally:
        merge.send_signal(signal.SIGCONT)
    assert finish(merge, exit_code=2) == "giraffe: there's no record D\n"


def a_backup_amid_merges_and_deleted_locks_is_of_one_moment():
    [back_up] = commands_under("Backing up")
    new_registry()
    ids = [f"G{number:04}" for number in range(2000)]
    for id in ids:
        write_record(id)

    reviewer = start_shell(
        f"""set -- {" ".join(ids)}
        while [ $# != 0 ] && [ ! -e stop ]; do
          giraffe same $1 $2 --by Uapi > /dev/null
          rm giraffes/locks/$1 giraffes/locks/$2
          shift 2
        done"""
    )
    try:
        for _ in range(5):
            shell(back_up)
            merged = re.findall(r"^(\w+): 2 sightings", shell("giraffe -r backup history"), re.M)
            assert merged == ids[::2][: len(merged)]
            assert shell("giraffe -r backup count").endswith(" in 2,000 sightings\n")
            shutil.rmtree("backup")
    finally:
        Path("stop").touch()
        finish(reviewer)


LOST = "A lost file"
UNLISTED = "A record that isn't listed"
CLASH = "A merge and a difference that clash"
UNEXPLAINED = "Merges that don't add up"


def take_step(heading, number, **variables):
    [functions] = commands_under("Mending")
    return shell(functions + commands_under(heading)[number], **variables)


def mend(dates):
    """Does what docs/upkeep.md's table says until `count` passes. Returns the pairs that clashed."""
    rows = re.findall(r"^\| `(.*)`(.*) \| \[(.*)\]\(.*\) \|$", UPKEEP, re.M)
    clashes = []
    for _ in range(50):
        count = start_shell("giraffe count")
        message = count.communicate()[0].strip()
        if count.returncode == 0:
            return clashes
        for words, condition, heading in rows:
            found = re.search(re.sub(r"\b([XY])\b", r"(?P<\1>\\w+)", words) + "$", message)
            if found and not (condition and os.path.exists(f"giraffes/records/{found['Y']}.json")):
                break
        else:
            assert False, f"docs/upkeep.md has no row for: {message}"
        names = found.groupdict()
        take_step(heading, 0, **names, PLACE="Hoanib", DATE=dates.get(names.get("Y"), ""))
        if heading == CLASH:
            clashes.append(names)
    assert False, f"the steps never end: {message}"


def let_the_difference_stand(pair):
    while "the same animal" in (chain := shell('giraffe why "$X" "$Y"', **pair)):
        first, second = re.search(r"(\w+) is the same as (\w+)", chain).groups()
        shell(f"giraffe retract {first} {second} --by Tangeni")
    take_step(CLASH, 1, **pair)


def judge(*judgments):
    shell(";".join(f"giraffe {judgment} --by Uapi" for judgment in judgments))


def staff_choose_which_judgment_stands(earlier, later):
    new_registry("ABC")
    judge(*earlier)
    old_copy = record_file("B").read_text()
    judge(*later)
    record_file("B").write_text(old_copy)
    differences = {id: json.loads(record_file(id).read_text())["differences"] for id in "ABC"}

    [pair] = mend({})
    assert "are the same animal" in shell('giraffe why "$X" "$Y"', **pair)
    let_the_difference_stand(pair)
    shell('giraffe same "$X" "$Y" --by Uapi', exit_code=1, **pair)
    assert shell("giraffe count").endswith(" in 3 sightings\n")
    for id in "ABC":
        assert json.loads(record_file(id).read_text())["differences"] == differences[id]


def a_lost_record_is_entered_again_with_its_judgments():
    new_registry("ABC")
    judge("same A B", "different B C")
    earlier = shell("giraffe history")
    record_file("B").unlink()
    mend({"B": "2027-01-02"})
    clues = sorted(take_step(LOST, 1, Y="B").splitlines())
    assert clues == ["different B C", "same B A"]
    judge(*clues)
    assert shell("giraffe history") == earlier


def a_lost_current_record_gets_its_animal_back_even_if_its_date_was_corrected():
    new_registry("ABC")
    judge("same B A", "same C B")
    shell("giraffe correct A --date 2027-01-09")
    earlier = answers("ABC")
    record_file("A").unlink()
    mend({"A": "2027-01-09"})
    assert answers("ABC") == earlier


def a_link_to_a_later_record_is_set_aside():
    new_registry("ABC")
    judge("same B A")
    shell("rm giraffes/*/A*; giraffe add A --date 2027-01-09 --place Hoanib")
    mend({})
    [match] = json.loads(Path("B.merges").read_text())["matches"]
    judge(f"same {match['first']} {match['second']}")
    assert shell("giraffe count") == "2 giraffes in 3 sightings\n"


def text_of_all_files():
    return "".join(path.read_text() for path in Path().rglob("*") if path.is_file())


def any_lost_or_old_files_are_mended(seed):
    chance, ids = random.Random(seed), "ABCDEF"
    new_registry(ids)
    copies = {id: [] for id in ids}
    for number in range(40):
        verb = chance.choice(["same"] * 3 + ["different"] * 2 + ["retract"] * 5)
        first, second = chance.sample(ids, 2)
        shell(f"giraffe {verb} {first} {second} --by R{number} || [ $? = 1 ]")
        for id in ids:
            copies[id].append(record_file(id).read_text())

    for id in chance.sample(ids, chance.randint(1, 3)):
        if chance.random() < 0.3:
            record_file(id).unlink()
        else:
            record_file(id).write_text(chance.choice(copies[id]))

    # Each judgment has its own reviewer. None may vanish, though some are set aside in other files.
    def reviewers():
        return set(re.findall(r'"R\d+"', text_of_all_files()))

    left = reviewers()

    # Nothing shows the loss of a record that no file names.
    named = text_of_all_files()
    dates = {id: f"2027-01-{day:02}" for day, id in enumerate(ids, 1) if f'"{id}"' in named}
    clashes = mend(dates)
    for pair in clashes:
        let_the_difference_stand(pair)
    for pair in clashes:
        shell('giraffe same "$X" "$Y" --by Uapi', exit_code=1, **pair)
    assert reviewers() == left, seed
    shown = re.findall(r"^  (\S+)  (\w)  Hoanib$", shell("giraffe history"), re.M)
    assert sorted(shown) == [(date, id) for id, date in dates.items()], seed
    answers(dates.keys())


the_examples_print_what_is_shown()
a_suspended_count_is_found()
a_restored_backup_answers_as_the_registry_did()
a_command_that_waits_through_a_restore_sees_only_the_backup()
a_backup_amid_merges_and_deleted_locks_is_of_one_moment()
staff_choose_which_judgment_stands(["same B A", "different B C"], ["retract B C", "same A C"])
staff_choose_which_judgment_stands(["same B A"], ["retract A B", "different A B"])
a_lost_record_is_entered_again_with_its_judgments()
a_lost_current_record_gets_its_animal_back_even_if_its_date_was_corrected()
a_link_to_a_later_record_is_set_aside()
for seed in range(int(os.environ.get("SEEDS", 30))):
    any_lost_or_old_files_are_mended(seed)
