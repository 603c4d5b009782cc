#!/usr/bin/env python3
"""Overlaps real runs that share a record. A run is held up by leaving its output unread."""
import os, select, subprocess, tempfile

HOME = os.getcwd()
WEEKLY = "--out", "reports"


def touch(*paths):
    for path in paths:
        os.makedirs(os.path.dirname(path), exist_ok=True)
        open(path, "w").close()


def campus(backups=1000):
    """Art's report is more than a pipe holds."""
    os.chdir(tempfile.mkdtemp(dir=HOME))
    touch("art/index.html", "law/index.html", *(f"art/{n}~" for n in range(backups)))
    with open("rules", "w") as rules:
        rules.write("map /art art art\nmap /law law law\n")


def start(*options, record="last"):
    command = [os.environ["PROGRAM"], "report", "rules", "--record", record, *options]
    return subprocess.Popen(command, stdout=subprocess.PIPE, stderr=subprocess.PIPE, text=True)


def stalled(run):
    """Returns the run once it has written something, or has ended."""
    assert select.select([run.stdout, run.stderr], [], [], 60)[0], run.args
    return run


def finish(run):
    """Maps each department to the changes in its totals."""
    output, errors = run.communicate(timeout=60)
    assert run.returncode in (0, 1), errors
    totals = [line.removeprefix("== ") for line in output.splitlines() if line.endswith(" lost")]
    return {line.split(":")[0]: line[line.index("("):] for line in totals}


# An address that the weekly run recorded is still watched after a slower run has finished.
campus(backups=20_000)
finish(start(*WEEKLY))
slow = stalled(start("--department", "art"))
touch("law/new.html")
weekly = stalled(start(*WEEKLY))
finish(slow), finish(weekly)
os.remove("law/new.html")
told = finish(start(*WEEKLY))
assert told["law"] == "(0 new, 0 gone), 1 address lost", told

# What two departments were told at once isn't new again.
touch("art/a.bak", "law/a.bak")
art = stalled(start("--department", "art"))
law = stalled(start("--department", "law"))
assert finish(art)["art"] == finish(law)["law"] == "(1 new, 0 gone), 0 addresses lost"
told = finish(start(*WEEKLY))
assert told["art"] == told["law"] == "(0 new, 0 gone), 0 addresses lost", told
