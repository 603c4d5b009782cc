#!/usr/bin/env python3
"""Tries the limit of 1,000 ways into a folder, with real links."""
import os, sys

sys.dont_write_bytecode = True
from harness import plant, run_with_rules

CUT = "has more than 1000 ways in, so some addresses aren't listed"
HERE = os.getcwd()


def fan(top, count, names):
    """Makes folders in a row, each with these links to the next, and returns the rule that maps them."""
    for n in range(count):
        plant(f"{top}/f{n}/index.html")
        for name in names if n + 1 < count else []:
            plant(f"{top}/f{n}/{name} -> ../f{n + 1}")
    return f"map /art {top}/f0 art"


def expect_cut(rules, address_count, folders):
    """Checks both commands, and asks the kernel where each listed address leads."""
    paths = sorted(f"{HERE}/{each}" for each in folders)
    listed = run_with_rules("list", rules)
    rows = [line.split("\t") for line in listed.output.splitlines()]
    assert len(rows) == len({row[0] for row in rows}) == address_count, len(rows)
    for address, way, _, path in rows:
        opened = rules.split()[2] + address[len("/art"):] + ("index.html" if way == "index" else "")
        assert os.path.samefile(opened, path), address
    assert sorted(listed.errors.splitlines()) == [f"survey: couldn't survey {path}: {CUT}" for path in paths]
    assert run_with_rules("list", rules).output == listed.output

    report = run_with_rules("report", rules)
    assert listed.code == report.code == (3 if paths else 0)
    section = f"Couldn't be surveyed, so this report is incomplete ({len(paths)})\n" if paths else ""
    section += "".join(f"  {path}\n    {CUT}\n    rule, line 1: {rules}\n" for path in paths)
    assert report.output.partition("\n\n")[2] == section, report.output


# The count is the same when the ways that are turned away have shorter paths than those that are kept.
for top, names in [("even", ["a", "b"]), ("uneven", ["aaaa", "b"])]:
    rules = fan(top, 18, names)
    expect_cut(rules, 18_046, [f"{top}/f{n}" for n in range(10, 18)])
    answer = run_with_rules("resolve", rules, "/art/" + "b/" * 17)
    assert answer.code == 0 and f"serves {HERE}/{top}/f17/index.html\n" in answer.output

expect_cut(fan("forty", 40, ["aaaa", "b"]), 2 * (1023 + 30 * 1000), [f"forty/f{n}" for n in range(10, 40)])

# Ways that pass one link are all kept, and the links on the way to the mapped folder don't count.
fan("wide", 2, [str(n) for n in range(1500)])
plant("wide/f1/sub/index.html")
plant("wide/top -> f0")
expect_cut("map /art wide/top art", 2 * (1 + 1500 + 1500), [])

# Nor do they use up any of the 1,000.
rules = fan("edge", 3, ["a"])
plant("edge/f0/direct -> ../f2")
for n in range(999):
    plant(f"edge/f1/{n} -> ../f2")
expect_cut(rules, 2 * (1 + 1 + 1001), [])
plant("edge/f1/one-more -> ../f2")
expect_cut(rules, 2 * (1 + 1 + 1001), ["edge/f2"])

# The last of f11's ways passes a backup, and the first 1,024 are another mapping's.
rules = fan("lost", 12, ["a", "b"]) + "\nmap /art/a lost/other law"
plant("lost/other/index.html")
plant("lost/f10/z.old -> ../f11")
report = run_with_rules("report", rules).output
assert f"Backups and leftovers open to the public (1)\n  {HERE}/lost/f10/z.old\n" in report
assert "Pages hidden by another mapping (11)" in report and "no address leads to it" not in report

# Only a way with short names has room for the deepest page under Linux's limit on a path.
rules = fan("long", 12, ["a" * 200, "b"])
deepest = "long/f11" + ("/" + "d" * 100) * ((4000 - len(HERE)) // 101)
plant(f"{deepest}/index.html")
assert f"\t{HERE}/{deepest}/index.html\n" in run_with_rules("list", rules).output
