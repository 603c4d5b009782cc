#!/usr/bin/env python3
"""Tries to save reports and records where the public could fetch them, or over a page, by way of real links."""
import os, sys

sys.dont_write_bytecode = True
from harness import enter_new_folder, finish, plant, run, start, write_rules

SAVED, REFUSED, FAILED = 1, 2, 3

# The entries are as `plant` takes them. There is always a page at www/page.
CASES = [
    # exit code, --out, more rules, entries
    (REFUSED, "in", "", ["in -> www"]),
    (REFUSED, "in/new", "", ["in -> www"]),
    (REFUSED, "in/../new", "", ["www/a/", "in -> www/a"]),
    (REFUSED, "out", "", ["out/", "www/l -> ../out"]),
    (REFUSED, "out/a/new", "", ["out/a/", "www/l -> ../via", "via/l -> ../out"]),
    (REFUSED, "new", "", ["www/up -> .."]),
    (REFUSED, "c", "", ["www/b -> ../b", "b/c -> ../c", "c/a -> ../www"]),
    (REFUSED, "www/private", " deny private", ["www/private/"]),
    (REFUSED, "out", "map /r alias d", ["out/", "alias -> out"]),
    (REFUSED, "out", "", ["out/d.txt", "www/l -> ../out/d.txt"]),
    # Saving would create what a link or a mapping leads to.
    (REFUSED, "new", "", ["www/l -> ../new"]),
    (REFUSED, "new/", "", ["www/l -> ../via", "via -> new/d.txt"]),
    (REFUSED, "out", "map /e www e", ["out/", "www/l -> ../out/e.txt"]),
    (REFUSED, "new", "map /r new d", []),
    # A link mustn't carry the write into a web folder.
    (FAILED, "out", "", ["out/d.txt -> ../www/page"]),
    (FAILED, "out", "", ["out/d.txt -> ../www/new"]),
    (FAILED, "out", "", ["out/page", "out/d.txt -> page", "www/l -> ../out/page"]),
    (FAILED, "in", "", ["in -> www/new"]),
    (FAILED, "www/new/deeper", "", []),
    (FAILED, "new/../www", "", []),
    (SAVED, "www2", "", []),
    (SAVED, ".", "", []),
    (SAVED, "new/.", "", []),
    (SAVED, "www/../new", "", []),
    (SAVED, "alias", "", ["out/", "alias -> out"]),
    (SAVED, "out", "", ["out/l -> ../www", "out/other", "www/l -> ../out/other", "www/m -> ../out/gone"]),
    (SAVED, "new", "", ["www/l -> ../ne", "www/m -> ../new2"]),
    (SAVED, "out", " deny l", ["out/", "www/l -> ../out"]),
]

# These have `--out out`.
RECORD_CASES = [
    # exit code, --record, entries
    (REFUSED, "www/page", []),
    (REFUSED, "www/new/deeper/last", []),
    (REFUSED, "in/last", ["in -> www"]),
    (REFUSED, "in/../last", ["www/a/", "in -> www/a"]),
    (REFUSED, "/proc/self/cwd/www/last", []),
    (REFUSED, "last", ["www/l -> ../last"]),
    (REFUSED, "kept/last", ["kept/", "www/l -> ../kept"]),
    (REFUSED, "out/last", ["www/l -> ../out/last"]),
    (REFUSED, "last", ["www/l -> ../out"]),
    (REFUSED, "here/rules", ["here -> ."]),
    (REFUSED, "out/d.txt", ["out/d.txt"]),
    (REFUSED, "www/../out/d.txt", []),
    (REFUSED, "out/./d.txt", []),
    (REFUSED, "out/./last", ["www/l -> ../out/last"]),
    (REFUSED, "alias/d.txt", ["out/", "alias -> out"]),
    (REFUSED, "last", ["last -> www/page"]),
    (REFUSED, "last", ["last -> www/new"]),
    (REFUSED, "last", ["last -> out/d.txt"]),
    (REFUSED, "last", ["last -> last"]),
    (REFUSED, "last", ["last/"]),
    (REFUSED, "/dev/zero", []),
    # Where these lead can't be known until `out` has been created.
    (FAILED, "out/../www/last", []),
    (FAILED, "alias/d.txt", ["alias -> out"]),
    (FAILED, "last", ["out/d.txt -> ../last"]),
    (SAVED, "last", []),
    (SAVED, "d.txt", []),
    (SAVED, "out/last", []),
    (SAVED, "out/./last", []),
    (SAVED, "alias/last", ["kept/", "alias -> kept"]),
    (SAVED, os.fsdecode(b"a \n\xff"), []),
]

# These have `--out out --department d`, and the rules have a department e too.
DEPARTMENT_CASES = [
    # exit code, entries
    (REFUSED, ["out/", "www/l -> ../out/e.txt"]),
    (FAILED, ["out/d.txt -> e.txt"]),
    (FAILED, ["out/d.txt -> e.txt", "out/e.txt"]),
    (SAVED, ["out/"]),
    (SAVED, ["out/e.txt"]),
]


def state():
    paths = [os.path.join(top, name) for top, folders, files in os.walk(os.getcwd()) for name in folders + files]
    return {(path, (stat := os.lstat(path)).st_ino, stat.st_size, stat.st_mode) for path in paths}


def attempt(out, rules, entries, *options):
    """Returns the exit code, and the paths that were added, changed or removed."""
    enter_new_folder()
    plant("www/page", *entries)
    write_rules(rules)
    before = state()
    done = run("report", "rules", "--out", out, *options)
    return done.code, {path for path, *_ in before ^ state()}


wrong = []
for expected, out, more, entries in CASES:
    code, changed = attempt(out, "map / www d\n" + more, entries)
    folder = os.path.realpath(out)
    is_tidy = changed - {folder} == {folder + "/d.txt"} if expected == SAVED else not changed
    if code != expected or not is_tidy:
        wrong.append(f"--out {out} with {more!r} and {entries}: exit code {code}, changed {changed}")

for expected, record, entries in RECORD_CASES:
    code, changed = attempt("out", "map / www d", entries, "--record", record)
    written = {os.path.realpath(path) for path in ["out", "out/d.txt", record] if expected == SAVED}
    if (code, changed) != (expected, written):
        wrong.append(f"--record {record!r} with {entries}: exit code {code}, changed {changed}")

for expected, entries in DEPARTMENT_CASES:
    code, changed = attempt("out", "map / www d\nmap /e www e", entries, "--department", "d")
    if (code, changed) != (expected, {os.path.realpath("out/d.txt")} if expected == SAVED else set()):
        wrong.append(f"--department d with {entries}: exit code {code}, changed {changed}")

if attempt("out", "map / www d", [], "--department", "D", "--record", "last") != (REFUSED, set()):
    wrong.append("an unknown department wasn't refused before anything was written")

# The temporary folder keeps this account out for now, but www is still a web folder.
if attempt("www", f"user {os.getuid() + 1} 54321\nmap / www d", []) != (REFUSED, set()):
    wrong.append("a mapped folder that the server can't get to wasn't refused")

# The report is more than a pipe holds, so the link is made between the check and the save.
attempt("out", "map / www d", [f"www/{n:0200}~" for n in range(3000)])
before = state()
held_up = start("report", "rules", "--record", "last")
held_up.stdout.read(1)
plant("last -> www/page")
before |= {each for each in state() if each[0].endswith("/last")}
if (finish(held_up).code, state()) != (FAILED, before):
    wrong.append("the record was saved through a link that was made during the run")
sys.exit("\n".join(wrong) or None)
