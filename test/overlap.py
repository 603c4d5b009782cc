#!/usr/bin/env python3
"""Overlaps real runs that share a record. A run is held up by leaving its output unread."""
import concurrent.futures, os, select, subprocess, tempfile

HOME = os.getcwd()
WEEKLY = "--out", "reports"


def touch(*paths):
    for path in paths:
        os.makedirs(os.path.dirname(path), exist_ok=True)
        open(path, "w").close()


def campus(backups=20_000):
    """Art's report is more than a pipe holds."""
    os.chdir(tempfile.mkdtemp(dir=HOME))
    touch("art/index.html", "law/index.html", *(f"art/{n}~" for n in range(backups)))
    with open("rules", "w") as rules:
        rules.write("map /art art art\nmap /law law law\n")


def start(*options, record="last"):
    command = [os.environ["PROGRAM"], "report", "rules", "--record", record, *options]
    return subprocess.Popen(command, stdout=subprocess.PIPE, stderr=subprocess.PIPE, text=True)


def stalled(run):
    """Returns the run once it has written something, or has ended."""
    assert select.select([run.stdout, run.stderr], [], [], 60)[0], run.args
    return run


def finish(run):
    """Maps each department to the changes in its totals."""
    output, errors = run.communicate(timeout=60)
    assert run.returncode in (0, 1), errors
    totals = [line.removeprefix("== ") for line in output.splitlines() if line.endswith(" lost")]
    return {line.split(":")[0]: line[line.index("("):] for line in totals}


# An address that the weekly run recorded is still watched after a slower run has finished.
campus()
finish(start(*WEEKLY))
slow = stalled(start("--department", "art"))
touch("law/new.html")
weekly = stalled(start(*WEEKLY))
finish(slow), finish(weekly)
os.remove("law/new.html")
told = finish(start(*WEEKLY))
assert told["law"] == "(0 new, 0 gone), 1 address lost", told

# What two departments were told at once isn't new again.
touch("art/a.bak", "law/a.bak")
art = stalled(start("--department", "art"))
law = stalled(start("--department", "law"))
assert finish(art)["art"] == finish(law)["law"] == "(1 new, 0 gone), 0 addresses lost"
told = finish(start(*WEEKLY))
assert told["art"] == told["law"] == "(0 new, 0 gone), 0 addresses lost", told

# Only a run that saves the same record waits, however it's spelled, and it says so. A killed run holds nobody up.
for has_record in [False, True]:
    campus()
    os.symlink(".", "here")
    if has_record:
        finish(start(*WEEKLY))
    killed = stalled(start())
    waiting = stalled(start(*WEEKLY, record="here/last"))
    assert waiting.stderr.readline() == "survey: waiting for another run to finish with here/last\n"
    for options, record in [((), "other"), (["--trial"], "last" if has_record else "other")]:
        other = start(*options, record=record)
        assert other.communicate(timeout=60)[1] == "" and other.returncode in (0, 1)
    touch("law/late.bak")
    assert waiting.poll() is None
    killed.kill(), killed.communicate()
    assert finish(waiting)["law"] == "(1 new, 0 gone), 0 addresses lost"
    assert sorted(os.listdir()) == ["art", "here", "last", "law", "other", "reports", "rules"]

# A run that's refused once its turn comes has written nothing.
slow = stalled(start())
refused = stalled(start("--out", "unmade"))
os.rename("rules", "moved")
finish(slow), refused.communicate(timeout=60)
assert refused.returncode == 2
os.rename("moved", "rules")
assert sorted(os.listdir()) == ["art", "here", "last", "law", "other", "reports", "rules"]

# A run that waited can't read its rules again if they came through a pipe.
slow = stalled(start())
os.rename("rules", "plain")
os.mkfifo("rules")
piped = start(*WEEKLY)
with open("rules", "w") as pipe:
    pipe.write(open("plain").read())
stalled(piped), finish(slow)
assert finish(piped)["law"] == "(0 new, 0 gone), 0 addresses lost"


def add_and_ask(n):
    touch(f"{'art' if n % 2 else 'law'}/{n}.bak")
    return finish(start("--out", "o", *[(), ("--department", "art"), ("--department", "law")][n % 3], record="o/last"))


# Many runs at once, from when the record's folder is missing, tell of each new backup once.
for _ in range(5):
    campus(backups=100)
    with concurrent.futures.ThreadPoolExecutor(8) as pool:
        runs = list(pool.map(add_and_ask, range(30)))
    changes = [each.split(" new, ") for told in [*runs, add_and_ask(30)] for each in told.values()]
    assert sum(int(new[1:]) for new, _ in changes) == 100 + 31, runs
    assert {rest for _, rest in changes} == {"0 gone), 0 addresses lost"}, runs
