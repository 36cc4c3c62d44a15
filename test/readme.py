#!/usr/bin/env python3
"""Runs the commands that README.md gives for looking after a registry, just as they're written."""
import contextlib
import fcntl
import json
import os
import re
import shutil
import signal
import subprocess
import tempfile
import textwrap
import time
from pathlib import Path

README = (Path(__file__).resolve().parent.parent / "README.md").read_text()
TOP = os.getcwd()
os.symlink(os.environ["PROGRAM"], "giraffe")
os.environ["PATH"] = f"{TOP}:{os.environ['PATH']}"


def commands_under(heading):
    """Returns the indented blocks between a heading and the next."""
    section = re.search(rf"^#+ {re.escape(heading)}\n(.*?)^#", README, re.M | re.S)
    assert section, f"README.md has no heading '{heading}'"
    return [textwrap.dedent(block) for block in re.findall(r"(?:^    .*\n)+", section[1], re.M)]


def start(script, **variables):
    return subprocess.Popen(
        ["sh", "-ec", script],
        env=os.environ | variables,
        stdout=subprocess.PIPE,
        stderr=subprocess.STDOUT,
        text=True,
    )


def finish(process, exit_code=0):
    output, _ = process.communicate(timeout=120)
    assert process.returncode == exit_code, (process.args, process.returncode, output)
    return output


def run(script, exit_code=0, **variables):
    return finish(start(script, **variables), exit_code)


def new_registry(ids):
    os.chdir(tempfile.mkdtemp(dir=TOP))
    run("giraffe init")
    for day, id in enumerate(ids, 1):
        run(f"giraffe add {id} --date 2027-01-{day:02} --place Hoanib")


@contextlib.contextmanager
def holding(path, how=fcntl.LOCK_EX):
    descriptor = os.open(path, os.O_RDONLY)
    try:
        fcntl.flock(descriptor, how)
        yield
    finally:
        os.close(descriptor)


def wait_until_locked(path):
    deadline = time.monotonic() + 60
    with contextlib.suppress(BlockingIOError):
        while True:
            with holding(path, fcntl.LOCK_EX | fcntl.LOCK_NB):
                assert time.monotonic() < deadline, f"nobody locked {path}"
            time.sleep(0.01)


def a_suspended_count_is_found():
    list_locks, show_process = commands_under("When a command waits")
    new_registry("AB")
    with holding("giraffes/records", fcntl.LOCK_SH):
        count = start("exec giraffe count")
        wait_until_locked("giraffes/locks")
        count.send_signal(signal.SIGSTOP)
        os.waitid(os.P_PID, count.pid, os.WSTOPPED)
    try:
        assert run("giraffe --wait 50ms history A", exit_code=4).endswith(" giraffes/locks/\n")

        # The kernel's list may skip or repeat a lock while other tests take and release theirs.
        listings = [start(list_locks).communicate()[0] for _ in range(5)]
        [row] = {row for listing in listings for row in listing.splitlines()}
        assert row.split() == [str(count.pid), "giraffe", os.path.abspath("giraffes/locks")]
        assert re.search(r" T\S* +giraffe count$", run(show_process, PID=str(count.pid)))
    finally:
        count.send_signal(signal.SIGCONT)
    assert finish(count) == "2 giraffes in 2 sightings\n"


def answers(ids):
    return run("giraffe count; giraffe history;" + "".join(f"giraffe judgments {id};" for id in ids))


def a_restored_backup_answers_as_the_registry_did():
    [back_up], [restore] = commands_under("Backing up"), commands_under("Restoring a backup")
    new_registry("ABC")
    run("giraffe different B C --by Uapi")
    earlier = answers("ABC")

    # A backup that isn't there, or was never finished, replaces nothing.
    run(restore, exit_code=2)
    run("flock() { mkdir backup/unfinished; false; }\n" + back_up, exit_code=1)
    run(restore, exit_code=2)
    assert answers("ABC") == earlier
    shutil.rmtree("backup")

    run(back_up)
    run("giraffe add D --date 2027-01-04 --place Hoanib; giraffe same A D --by Uapi")
    run(back_up, exit_code=1)
    os.chmod("giraffes/records", 0o2775)
    run(restore)
    assert answers("ABC") == earlier
    assert os.stat("giraffes/records").st_mode & 0o7777 == 0o2775
    run("giraffe history D", exit_code=2)

    shutil.rmtree("giraffes")
    run(restore)
    os.rename("giraffes/records/B.json", "B.json")
    assert run("giraffe history B", exit_code=3).endswith("record B is missing\n")
    os.rename("B.json", "giraffes/records/B.json")
    assert answers("ABC") == earlier


def a_command_that_waits_through_a_restore_sees_only_the_backup():
    [back_up], [restore] = commands_under("Backing up"), commands_under("Restoring a backup")
    new_registry("ABC")
    run(back_up)
    run("giraffe add D --date 2027-01-04 --place Hoanib")
    with holding("giraffes/locks"):
        merge = start("exec giraffe same A D --by Uapi")
        time.sleep(0.3)
        merge.send_signal(signal.SIGSTOP)
        os.waitid(os.P_PID, merge.pid, os.WSTOPPED)
    try:
        run(restore)
    finally:
        merge.send_signal(signal.SIGCONT)
    assert finish(merge, exit_code=2) == "giraffe: there's no record D\n"


def a_backup_amid_merges_and_deleted_locks_is_of_one_moment():
    [back_up] = commands_under("Backing up")
    new_registry("")
    ids = [f"G{number:04}" for number in range(2000)]
    for id in ids:
        record = {"id": id, "sighting": {"date": "2027-01-05", "place": "Hoanib"}}
        Path(f"giraffes/records/{id}.json").write_text(json.dumps(record))
        Path(f"giraffes/locks/{id}").touch()

    reviewer = start(
        f"""set -- {" ".join(ids)}
        while [ $# != 0 ] && [ ! -e stop ]; do
          giraffe same $1 $2 --by Uapi > /dev/null
          rm giraffes/locks/$1 giraffes/locks/$2
          shift 2
        done"""
    )
    try:
        for _ in range(5):
            run(back_up)
            merged = re.findall(r"^(\w+): 2 sightings", run("giraffe -r backup history"), re.M)
            assert merged == ids[::2][: len(merged)]
            assert run("giraffe -r backup count").endswith(" in 2,000 sightings\n")
            shutil.rmtree("backup")
    finally:
        Path("stop").touch()
        finish(reviewer)


a_suspended_count_is_found()
a_restored_backup_answers_as_the_registry_did()
a_command_that_waits_through_a_restore_sees_only_the_backup()
a_backup_amid_merges_and_deleted_locks_is_of_one_moment()
