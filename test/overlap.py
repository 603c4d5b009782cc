#!/usr/bin/env python3
"""Overlaps real runs that share a record. A run is held up by leaving its output unread."""
import concurrent.futures, os, select, sys

sys.dont_write_bytecode = True
from harness import enter_new_folder, finish, named_check, plant, start, write_rules

WEEKLY = "--out", "reports"
RULES = "map /art art art\nmap /law law law\n"
NO_CHANGE, ONE_NEW = "(0 new, 0 gone), 0 addresses lost", "(1 new, 0 gone), 0 addresses lost"


def plant_campus(backups=20_000):
    """Art's report is more than a pipe holds."""
    plant("art/index.html", "law/index.html", *(f"art/{n}~" for n in range(backups)))
    write_rules(RULES)


def plant_recorded_campus():
    plant_campus()
    changes_told(report(*WEEKLY))


def report(*options, record="last"):
    return start("report", "rules", "--record", record, *options)


def stalled(run):
    """Returns the run once it has written something, or has ended."""
    assert select.select([run.stdout, run.stderr], [], [], 60)[0], run.args
    return run


def changes_told(run):
    """Lets the run finish, and maps each department to the changes in its totals."""
    code, output, errors = finish(run)
    assert code in (0, 1), errors
    totals = [line.removeprefix("== ") for line in output.splitlines() if line.endswith(" lost")]
    return {line.split(":")[0]: line[line.index("("):] for line in totals}


@named_check
def an_address_that_the_weekly_run_recorded_is_still_watched_after_a_slower_run():
    plant_recorded_campus()
    slow = stalled(report("--department", "art"))
    plant("law/new.html")
    weekly = stalled(report(*WEEKLY))
    changes_told(slow), changes_told(weekly)
    os.remove("law/new.html")
    told = changes_told(report(*WEEKLY))
    assert told["law"] == "(0 new, 0 gone), 1 address lost", told


@named_check
def what_two_departments_were_told_at_once_is_not_new_again():
    plant_recorded_campus()
    plant("art/a.bak", "law/a.bak")
    art = stalled(report("--department", "art"))
    law = stalled(report("--department", "law"))
    assert changes_told(art)["art"] == changes_told(law)["law"] == ONE_NEW
    told = changes_told(report(*WEEKLY))
    assert told["art"] == told["law"] == NO_CHANGE, told


@named_check
def only_a_run_that_saves_the_same_record_waits_and_a_killed_run_holds_nobody_up():
    for has_record in [False, True]:
        enter_new_folder()
        (plant_recorded_campus if has_record else plant_campus)()
        plant("here -> .")  # It's the same record however it's spelled.
        killed = stalled(report())
        waiting = stalled(report(*WEEKLY, record="here/last"))
        assert waiting.stderr.readline() == "survey: waiting for another run to finish with here/last\n"
        for options, record in [((), "other"), (["--trial"], "last" if has_record else "other")]:
            other = finish(report(*options, record=record))
            assert other.errors == "" and other.code in (0, 1)
        plant("law/late.bak")
        assert waiting.poll() is None
        killed.kill(), finish(killed)
        assert changes_told(waiting)["law"] == ONE_NEW
        assert sorted(os.listdir()) == ["art", "here", "last", "law", "other", "reports", "rules"]


@named_check
def a_run_that_is_refused_once_its_turn_comes_has_written_nothing():
    plant_recorded_campus()
    slow = stalled(report())
    refused = stalled(report("--out", "unmade"))
    os.rename("rules", "moved")
    changes_told(slow)
    assert finish(refused).code == 2
    assert sorted(os.listdir()) == ["art", "last", "law", "moved", "reports"]


@named_check
def a_run_that_waited_does_not_read_its_rules_again_from_a_pipe():
    plant_recorded_campus()
    slow = stalled(report())
    os.remove("rules")
    os.mkfifo("rules")
    piped = report(*WEEKLY)
    write_rules(RULES)
    stalled(piped), changes_told(slow)
    assert changes_told(piped)["law"] == NO_CHANGE


@named_check
def many_runs_at_once_tell_of_each_new_backup_once():
    def add_and_ask(n):
        plant(f"{'art' if n % 2 else 'law'}/{n}.bak")
        asking = [(), ("--department", "art"), ("--department", "law")][n % 3]
        return changes_told(report("--out", "o", *asking, record="o/last"))

    for _ in range(5):
        enter_new_folder()  # So the record's folder is missing at first.
        plant_campus(backups=100)
        with concurrent.futures.ThreadPoolExecutor(8) as pool:
            runs = list(pool.map(add_and_ask, range(30)))
        changes = [each.split(" new, ") for told in [*runs, add_and_ask(30)] for each in told.values()]
        assert sum(int(new[1:]) for new, _ in changes) == 100 + 31, runs
        assert {rest for _, rest in changes} == {"0 gone), 0 addresses lost"}, runs
