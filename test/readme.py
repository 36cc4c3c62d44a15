#!/usr/bin/env python3
"""Runs the commands that README.md gives for looking after a registry, just as they're written."""
import contextlib
import fcntl
import os
import re
import signal
import subprocess
import tempfile
import textwrap
import time
from pathlib import Path

README = (Path(__file__).resolve().parent.parent / "README.md").read_text()
TOP = os.getcwd()
os.symlink(os.environ["PROGRAM"], "giraffe")
os.environ["PATH"] = f"{TOP}:{os.environ['PATH']}"


def commands_under(heading):
    """Returns the indented blocks between a heading and the next."""
    section = re.search(rf"^#+ {re.escape(heading)}\n(.*?)^#", README, re.M | re.S)
    assert section, f"README.md has no heading '{heading}'"
    return [textwrap.dedent(block) for block in re.findall(r"(?:^    .*\n)+", section[1], re.M)]


def start(script, **variables):
    return subprocess.Popen(
        ["sh", "-ec", script],
        env=os.environ | variables,
        stdout=subprocess.PIPE,
        stderr=subprocess.STDOUT,
        text=True,
    )


def finish(process, exit_code=0):
    output, _ = process.communicate(timeout=120)
    assert process.returncode == exit_code, (process.args, process.returncode, output)
    return output


def run(script, exit_code=0, **variables):
    return finish(start(script, **variables), exit_code)


def new_registry(ids):
    os.chdir(tempfile.mkdtemp(dir=TOP))
    run("giraffe init")
    for day, id in enumerate(ids, 1):
        run(f"giraffe add {id} --date 2027-01-{day:02} --place Hoanib")


@contextlib.contextmanager
def holding(path, how=fcntl.LOCK_EX):
    descriptor = os.open(path, os.O_RDONLY)
    try:
        fcntl.flock(descriptor, how)
        yield
    finally:
        os.close(descriptor)


def wait_until_locked(path):
    deadline = time.monotonic() + 60
    with contextlib.suppress(BlockingIOError):
        while True:
            with holding(path, fcntl.LOCK_EX | fcntl.LOCK_NB):
                assert time.monotonic() < deadline, f"nobody locked {path}"
            time.sleep(0.01)


def a_suspended_count_is_found():
    list_locks, show_process = commands_under("When a command waits")
    new_registry("AB")
    with holding("giraffes/records", fcntl.LOCK_SH):
        count = start("exec giraffe count")
        wait_until_locked("giraffes/locks")
        count.send_signal(signal.SIGSTOP)
        os.waitid(os.P_PID, count.pid, os.WSTOPPED)
    try:
        assert run("giraffe --wait 50ms history A", exit_code=4).endswith(" giraffes/locks/\n")

        # The kernel's list may skip or repeat a lock while other tests take and release theirs.
        listings = [start(list_locks).communicate()[0] for _ in range(5)]
        [row] = {row for listing in listings for row in listing.splitlines()}
        assert row.split() == [str(count.pid), "giraffe", os.path.abspath("giraffes/locks")]
        assert re.search(r" T\S* +giraffe count$", run(show_process, PID=str(count.pid)))
    finally:
        count.send_signal(signal.SIGCONT)
    assert finish(count) == "2 giraffes in 2 sightings\n"


a_suspended_count_is_found()
