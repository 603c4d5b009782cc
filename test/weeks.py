#!/usr/bin/env python3
"""Changes random sites week by week, and checks what --record tells against a plain model of the record.

The model starts from each week's plain list and report, which model.py checks. The argument is how many sites.
"""
import collections, os, re, sys

sys.dont_write_bytecode = True
from harness import check_sites, run_cleanly
from printed import read_address, read_findings, read_totals
from server import Server, is_backup, realpath
from sites import change_files, change_mappings, make_site, spell, write_mappings

NEW = "new since the last survey"


def key(section, finding):
    prefixes = tuple(m[1] for line in finding.details if (m := re.match(r"rule, line \d+: map (\S+)", line)))
    return finding.department, section, finding.subject, prefixes


def is_page(answer):
    return bool(answer) and answer.way != "listing"


def check_week(server, top, known, recorded, totals):
    """Takes the model's record, which is its findings' keys and its addresses' answers, and returns the next."""
    rules = top + "/rules"
    listed = [read_address(line.split("\t")[0]) for line in run_cleanly("list", rules)[1].splitlines()]
    pages = {address: answer for address in listed if is_page(answer := server.resolve(address))}
    sections = read_findings(run_cleanly("report", rules)[1])
    plain = {key(section, f): f.details for section, found in sections.items() for f in found}
    new, gone = plain.keys() - known, known - plain.keys()
    indirect = [address for address in recorded if not is_page(server.resolve(address))]
    lost = [address for address in indirect if not (address[-1] and is_page(server.resolve((*address, ""))))]

    command = "report", rules, "--record", top + "/last"
    trial = os.path.exists(top + "/last") and run_cleanly(*command, "--trial")
    code, output = run_cleanly(*command)
    assert trial in (False, (code, output)) and code == (1 if new or lost else 0)
    told = read_findings(output)
    told_lost, told_gone = told.pop("Addresses", []), told.pop("Findings", [])
    assert (sorted((key(section, f), f.details) for section, found in told.items() for f in found)
            == sorted((k, [NEW] * (k in new) + details) for k, details in plain.items()))
    assert sorted((f.department, f.details[0].split()[0], f.subject) for f in told_gone) == sorted(k[:3] for k in gone)
    assert (sorted((*f[:2], line.split()[0]) for f in told_lost for line in f.details if line[0] == "/")
            == sorted((recorded[a].department, recorded[a].path, spell(a)) for a in lost))
    for f in told_lost:
        check_lost_entry(f, pages, rules)

    counts = [collections.Counter(names) for names in
              [(k[0] for k in new), (k[0] for k in gone), (recorded[a].department for a in lost)]]
    present = [m.department for m in server.mappings]
    departed = sorted(set().union(*counts) - set(present))
    assert read_totals(output) == [(name, *(str(count[name]) for count in counts)) for name in present + departed]

    code, output = run_cleanly(*command, "--trial")
    assert code == 0 and read_totals(output) == [(name, "0", "0", "0") for name in present]

    totals.update(gone=len(gone), lost=len(lost), departed=len(departed), redirected=len(indirect) - len(lost),
                  unlisted=len(recorded.keys() - pages.keys() - set(indirect)))
    in_backups = {m.department for m in server.mappings if is_backup(realpath(m.folder))}
    return set(plain), {a: page for a, page in pages.items() if not page.backup and page.department not in in_backups}


def check_lost_entry(entry, pages, rules):
    answers = [run_cleanly("resolve", rules, line.split()[0])[1].splitlines() for line in entry.details if line[0] == "/"]
    assert entry.details[:len(answers)] == [lines[0] for lines in answers], entry
    remedy, *quoted = entry.details[len(answers):]
    answering = {"rule, " + line.strip() for lines in answers for line in lines[1:]} - {"rule, no prefix matches"}
    assert sorted(quoted) == sorted(answering), entry
    others = [f"still served at {spell(address)}" for address, page in pages.items() if page.path == entry.subject]
    assert remedy in (others or ["no address leads to it"]), entry


def check(rng, top, totals):
    mappings, account = make_site(rng, top)
    record = set(), {}
    for week in range(4):
        realpath.cache_clear()
        record = check_week(Server(mappings, account), top, *record, totals)
        for _ in range(rng.randint(0, 4)):
            change_files(rng, top)
        mappings = change_mappings(rng, mappings, week)
        write_mappings(top, mappings, account, mappings[0].deny[:-1])


check_sites(check, 300, more_than=10, kinds=["gone", "lost", "departed", "redirected", "unlisted"])
