"""What the scripts here share: running the built program, making registries and holding locks."""
import contextlib
import fcntl
import json
import os
import subprocess
import tempfile
import time
from pathlib import Path

# A script starts in an empty folder. The program is linked there, so that it's run by its own name.
TOP = os.getcwd()
os.symlink(os.environ["PROGRAM"], "giraffe")
os.environ["PATH"] = f"{TOP}:{os.environ['PATH']}"


def start(*arguments):
    command = ["giraffe", *arguments]
    return subprocess.Popen(command, stdout=subprocess.PIPE, stderr=subprocess.PIPE, text=True)


def start_shell(script, **variables):
    """As in a terminal, the script's errors are part of its output."""
    return subprocess.Popen(
        ["sh", "-ec", script],
        env=os.environ | variables,
        stdout=subprocess.PIPE,
        stderr=subprocess.STDOUT,
        text=True,
    )


def finish(process, exit_code=0, timeout=120):
    """Waits for the process, checks its exit code and returns its output."""
    try:
        output, errors = process.communicate(timeout=timeout)
    finally:
        process.kill()
    assert process.returncode == exit_code, (process.args, process.returncode, output, errors)
    return output


def run(*arguments, exit_code=0):
    return finish(start(*arguments), exit_code)


def shell(script, exit_code=0, **variables):
    return finish(start_shell(script, **variables), exit_code)


def enter_new_folder():
    os.chdir(tempfile.mkdtemp(dir=TOP))


def new_registry(ids=(), date=None):
    """Moves to a new folder with these sightings, all on the date or else on successive days."""
    enter_new_folder()
    run("init")
    for day, id in enumerate(ids, 1):
        run("add", id, "--date", date or f"2027-01-{day:02}", "--place", "Hoanib")


def record_file(id):
    return Path(f"giraffes/records/{id}.json")


# These write a record's files directly, where a command for each would take too long. The record
# forwards to `to`, having been matched with that or with `matched`, and differs from its rivals.
SIGHTING = {"date": "2027-01-05", "place": "Hoanib"}
REVIEW = {"reviewer": "Uapi", "at": "2027-01-06T08:00:00Z"}


def write_record(id, to=None, absorbed=(), rivals=(), matched=None):
    """Writes what today's program would: the record, its lock file and a mention in each rival."""
    review = REVIEW | {"note": ""}
    record = {
        "stet_version": 2,
        "id": id,
        "sighting": SIGHTING | {"note": ""},
        "absorbed": absorbed,
        "matches": [{"first": id, "second": matched or to, "review": review}] if to else [],
        "differences": {rival: review for rival in rivals},
        "opposed_by": [],
        "retractions": [],
        "retracted_in": [],
    }
    if to:
        record["link"] = {"to": to}
    record_file(id).write_text(json.dumps(record))
    Path(f"giraffes/locks/{id}").touch()
    for rival in rivals:
        other = json.loads(record_file(rival).read_text())
        other["opposed_by"].append(id)
        record_file(rival).write_text(json.dumps(other))


def write_oldest_record(id, to=None, absorbed=(), rivals=(), matched=None):
    """Writes the first release's format, and no lock file, so a command has to make that again."""
    record = {"id": id, "sighting": SIGHTING, "absorbed": absorbed}
    record["differences"] = {rival: REVIEW for rival in rivals}
    if to:
        record["link"] = {"to": to, "first": id, "second": matched or to, "review": REVIEW}
    record_file(id).write_text(json.dumps(record))


@contextlib.contextmanager
def holding(path, how=fcntl.LOCK_EX):
    descriptor = os.open(path, os.O_RDONLY)
    try:
        fcntl.flock(descriptor, how)
        yield
    finally:
        os.close(descriptor)


def wait_until_locked(path):
    deadline = time.monotonic() + 60
    with contextlib.suppress(BlockingIOError):
        while True:
            with holding(path, fcntl.LOCK_EX | fcntl.LOCK_NB):
                assert time.monotonic() < deadline, f"nobody locked {path}"
            time.sleep(0.01)
