#!/usr/bin/env python3
"""Changes random sites week by week, and checks what --record tells against a plain model of the record.

The model starts from each week's plain list and report, which model.py checks. The argument is how many sites.
"""
import collections, os, random, re, shutil, sys, tempfile

sys.dont_write_bytecode = True
from model import read_address, read_findings, run
from server import Server, is_backup, realpath
from sites import NAMES, PREFIXES, make_site, spell, write_rules

NEW = "new since the last survey"


def change_files(rng, top):
    folders = sorted(folder for root in "xyz" for folder, _, _ in os.walk(f"{top}/{root}"))
    paths = sorted(f"{folder}/{name}" for folder in folders for name in os.listdir(folder))
    for link in filter(os.path.islink, paths):  # If a relative link moved, it could lead out of the site.
        target = os.path.normpath(os.path.join(os.path.dirname(link), os.readlink(link)))
        os.remove(link)
        os.symlink(target, link)
    old, new = rng.choice(paths or [None]), f"{rng.choice(folders)}/{rng.choice(NAMES)}"
    step = rng.choice(["add", "link", "rename", "remove", "make a folder", "flatten"]) if old else "add"
    if step in ["remove", "make a folder"]:
        (shutil.rmtree if old in folders else os.remove)(old)
        if step == "make a folder":
            os.mkdir(old)
            open(f"{old}/index.html", "w").close()
    elif step == "flatten" and old in folders:  # Its addresses still work, but only round a loop.
        for name in sorted(set(os.listdir(old)) - set(os.listdir(f"{old}/.."))):
            os.rename(f"{old}/{name}", f"{old}/../{name}")
        shutil.rmtree(old)
        os.symlink(".", old)
    elif os.path.lexists(new):
        pass
    elif step == "add":
        open(new, "w").close()
    elif step == "link":
        os.symlink(rng.choice(folders + paths), new)
    elif not new.startswith(old + "/"):
        os.rename(old, new)


def change_mappings(rng, mappings, week):
    first, *others = rng.sample(mappings, len(mappings))
    free = [prefix for prefix in PREFIXES if all(m.prefix != prefix for m in others)]
    choices = [[first]] * 4 + [[], [first._replace(department=f"e{week}")], [first._replace(prefix=rng.choice(free))]]
    return rng.choice(choices) + others or [first]


def key(section, finding):
    prefixes = tuple(m[1] for line in finding.details if (m := re.match(r"rule, line \d+: map (\S+)", line)))
    return finding.department, section, finding.subject, prefixes


def is_page(answer):
    return bool(answer) and answer.way != "listing"


def check_week(server, top, known, recorded, totals):
    """Takes the model's record, which is its findings' keys and its addresses' answers, and returns the next."""
    rules = top + "/rules"
    listed = [read_address(line.split("\t")[0]) for line in run("list", rules)[1].splitlines()]
    pages = {address: answer for address in listed if is_page(answer := server.resolve(address))}
    plain = {key(section, f): f.details for section, found in read_findings(run("report", rules)[1]).items() for f in found}
    new, gone = plain.keys() - known, known - plain.keys()
    indirect = [address for address in recorded if not is_page(server.resolve(address))]
    lost = [address for address in indirect if not (address[-1] and is_page(server.resolve((*address, ""))))]

    command = "report", rules, "--record", top + "/last"
    trial = os.path.exists(top + "/last") and run(*command, "--trial")
    code, output = run(*command)
    assert trial in (False, (code, output)) and code == (1 if new or lost else 0)
    told = read_findings(output)
    told_lost, told_gone = told.pop("Addresses", []), told.pop("Findings", [])
    assert (sorted((key(section, f), f.details) for section, found in told.items() for f in found)
            == sorted((k, [NEW] * (k in new) + details) for k, details in plain.items()))
    assert sorted((f.department, f.details[0].split()[0], f.subject) for f in told_gone) == sorted(k[:3] for k in gone)
    assert (sorted((*f[:2], line.split()[0]) for f in told_lost for line in f.details if line[0] == "/")
            == sorted((recorded[a].department, recorded[a].path, spell(a)) for a in lost))
    for f in told_lost:
        check_lost_entry(f, pages, rules)

    counts = [collections.Counter(names) for names in
              [(k[0] for k in new), (k[0] for k in gone), (recorded[a].department for a in lost)]]
    present = [m.department for m in server.mappings]
    departed = sorted(set().union(*counts) - set(present))
    assert read_totals(output) == [(name, *(str(count[name]) for count in counts)) for name in present + departed]

    code, output = run(*command, "--trial")
    assert code == 0 and read_totals(output) == [(name, "0", "0", "0") for name in present]

    totals.update(gone=len(gone), lost=len(lost), departed=len(departed), redirected=len(indirect) - len(lost),
                  unlisted=len(recorded.keys() - pages.keys() - set(indirect)))
    in_backups = {m.department for m in server.mappings if is_backup(realpath(m.folder))}
    return set(plain), {a: page for a, page in pages.items() if not page.backup and page.department not in in_backups}


def read_totals(output):
    return re.findall(r"^== (\w+): .* \((\d+) new, (\d+) gone\), (\d+) address(?:es)? lost$", output, re.M)


def check_lost_entry(entry, pages, rules):
    answers = [run("resolve", rules, line.split()[0])[1].splitlines() for line in entry.details if line[0] == "/"]
    assert entry.details[:len(answers)] == [lines[0] for lines in answers], entry
    remedy, *quoted = entry.details[len(answers):]
    answering = {"rule, " + line.strip() for lines in answers for line in lines[1:]} - {"rule, no prefix matches"}
    assert sorted(quoted) == sorted(answering), entry
    others = [f"still served at {spell(address)}" for address, page in pages.items() if page.path == entry.subject]
    assert remedy in (others or ["no address leads to it"]), entry


def check(rng, top, totals):
    mappings, account = make_site(rng, top)
    record = set(), {}
    for week in range(4):
        realpath.cache_clear()
        record = check_week(Server(mappings, account), top, *record, totals)
        for _ in range(rng.randint(0, 4)):
            change_files(rng, top)
        mappings = change_mappings(rng, mappings, week)
        write_rules(top, mappings, account, mappings[0].deny[:-1])


if __name__ == "__main__":
    os.umask(0o022)
    totals = collections.Counter()
    for seed in range(int(sys.argv[1]) if len(sys.argv) > 1 else 300):
        try:
            with tempfile.TemporaryDirectory(dir="/tmp") as top:  # as in model.py
                os.chmod(top, 0o755)
                check(random.Random(seed), os.path.realpath(top), totals)
        except AssertionError:
            print("failed on site", seed)
            raise
    print(dict(totals))
    for kind in ["gone", "lost", "departed", "redirected", "unlisted"]:
        assert totals[kind] > 10, f"the sites have too few of: {kind}"
