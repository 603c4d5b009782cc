#!/usr/bin/env python3
"""Asks for one department's report on changing random sites, and compares it with the whole run.

weeks.py checks the whole run. The argument is how many sites.
"""
import os, pathlib, re, shutil, sys

sys.dont_write_bytecode = True
from harness import check_sites, run, run_cleanly
from printed import read_findings, read_totals
from sites import change_files, change_mappings, make_site, write_mappings


def trial(record):
    """Maps each department to the report that a whole run would give it."""
    output = run_cleanly("report", "rules", "--record", record, "--trial")[1]
    return {text[3:].split(":")[0]: text for text in re.split(r"\n(?=== )", output)}


def losses(reports):
    entries = read_findings("\n".join(reports.values()))["Addresses"]
    return {(f.department, line.split()[0]) for f in entries for line in f.details if line[0] == "/"}


def addresses(reports):
    return {address for _, address in losses(reports)}


def saved_reports():
    return {path.name: (path.stat().st_ino, path.read_text()) for path in pathlib.Path("out").iterdir()}


def check_refusal(name):
    before = saved_reports(), os.stat("last").st_ino
    done = run("report", "rules", "--department", name, "--record", "last", "--out", "out")
    assert done == (2, "", f"survey: no department named {name}\n")
    assert (saved_reports(), os.stat("last").st_ino) == before


def check_request(name, whole):
    text, before = whole[name], saved_reports()
    [(_, new, _, lost)] = read_totals(text)
    code = 0 if new == lost == "0" else 1
    command = "report", "rules", "--department", name, "--record", "last"
    assert run_cleanly(*command, "--trial") == (code, text)
    assert run_cleanly(*command, "--out", "out") == (code, text[3:].splitlines(keepends=True)[0])
    after = saved_reports()
    assert after.pop(f"{name}.txt")[1] == text
    assert after == {file: saved for file, saved in before.items() if file != f"{name}.txt"}

    weekly = trial("last")
    assert read_totals(weekly.pop(name, "")) == [(name, "0", "0", "0")] * ("\nline " in text)
    assert weekly == {other: report for other, report in whole.items() if other != name}


def check_next_week(name, totals):
    """Compares the record with the one that no run would have left, and the one that a whole run would."""
    actual, untouched, whole = trial("last"), trial("untouched"), trial("whole")
    assert actual.get(name) == whole.get(name)
    assert {loss for loss in losses(untouched) if loss[0] != name} <= losses(actual)
    assert losses(actual) <= losses(untouched) | losses(whole)
    assert addresses(untouched) & addresses(whole) <= addresses(actual)
    totals.update(handed_over=len({loss for loss in losses(actual) - losses(untouched) if loss[0] != name}))


def check(rng, top, totals):
    mappings, account = make_site(rng, top)
    run_cleanly("report", "rules", "--record", "last", "--out", "out")
    names, asked = set(), None
    for week in range(6):
        names.update(m.department for m in mappings)
        for _ in range(rng.randint(0, 4)):
            change_files(rng, top)
        # Mappings often pass to one of two departments, which may then have several.
        mappings = [m._replace(department=rng.choice([m.department] * 3 + ["d0", "d1"]))
                    for m in change_mappings(rng, mappings, week)]
        write_mappings(top, mappings, account, mappings[0].deny[:-1])
        if asked:
            check_next_week(asked, totals)

        whole = trial("last")
        for name in names - whole.keys():
            check_refusal(name)
        asked = rng.choice(sorted(whole))
        shutil.copy("last", "untouched")
        run_cleanly("report", "rules", "--record", shutil.copy("last", "whole"))
        check_request(asked, whole)
        totals.update(refused=len(names - whole.keys()), departed=all(m.department != asked for m in mappings))


check_sites(check, 200, more_than=10, kinds=["refused", "departed", "handed_over"])
