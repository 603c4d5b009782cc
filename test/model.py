#!/usr/bin/env python3
"""Compares the program with a plain model of the server, on random sites.

The model only works forward: it tries every short address, and lets the kernel follow the links.
"""
import collections, os, random, re, subprocess, sys

FOLDERS = ["a", "b"]
NAMES = FOLDERS + ["ab", "a.html", "a.php", "index.html", "f~"]
DEPTH = 5
Mapping = collections.namedtuple("Mapping", "prefix folder department index extensions listing deny")


def make_site(rng, top):
    folders = [top + "/x", top + "/y"]
    for folder in folders:
        os.makedirs(folder)
    paths = list(folders)
    link_share = rng.choice([0, 0.2, 0.5])
    for _ in range(rng.randint(3, 22)):
        parent, name = rng.choice(folders), rng.choice(NAMES + FOLDERS * 2)
        path = f"{parent}/{name}"
        if os.path.lexists(path):
            continue
        if rng.random() < link_share:
            target = rng.choice(folders * 2 + paths + [f"{parent}/{rng.choice(NAMES)}"])
            os.symlink(rng.choice([target, os.path.relpath(target, parent)]), path)
        elif name in FOLDERS:
            os.mkdir(path)
            folders.append(path)
        else:
            open(path, "w").close()
        paths.append(path)

    prefixes = rng.sample([(), ("a",), ("b",), ("ab",), ("a", "b"), ("a", "a.html")], rng.randint(1, 4))
    mappings = [
        Mapping(prefix, rng.choice(folders[:2] * 3 + folders), f"d{i}",
                rng.choice([[], ["index.html"], ["ab", "index.html"]]),
                rng.choice([[], [".html"], [".php", ".html"]]),
                rng.choice(["on", "off"]), rng.choice(["none", "none", "f~", "b", "index.html"]))
        for i, prefix in enumerate(prefixes)
    ]
    with open(top + "/rules", "w") as rules:
        for m in mappings:
            print(f'map /{"/".join(m.prefix)} "{m.folder}" {m.department}\n index {" ".join(m.index)}\n'
                  f' extensions {" ".join(m.extensions)}\n listing {m.listing}\n deny {m.deny}', file=rules)
    return mappings


def matching(mappings, address):
    """The mappings whose prefix matches, longest first."""
    found = [m for m in mappings if (address + "/").startswith("".join(f"/{n}" for n in m.prefix) + "/")]
    return sorted(found, key=lambda m: -len(m.prefix))


def answer(m, address):
    """How one mapping serves the address, and the real path that it shows, or None."""
    rest = address.split("/")[1 + len(m.prefix):]
    if m.deny in rest:
        return None
    path = "/".join([m.folder] + rest)
    if address.endswith("/"):
        tries = [("index", path + name) for name in m.index]
    elif os.path.isdir(path):
        return None
    else:
        tries = [("name", path)] + [("extension", path + ending) for ending in m.extensions]
    for way, file in tries:
        if os.path.isfile(file) and os.path.basename(file) != m.deny:
            return way, os.path.realpath(file)
    if os.path.isdir(path) and m.listing == "on":
        return "listing", os.path.realpath(path)


def resolve(mappings, address):
    for m in matching(mappings, address)[:1]:
        if found := answer(m, address):
            return found[0], m.department, found[1]


def all_addresses(folder="/", depth=DEPTH):
    yield folder
    yield from (folder + name for name in NAMES + ["index"])
    for name in FOLDERS if depth else []:
        yield from all_addresses(f"{folder}{name}/", depth - 1)
    if folder in ("/", "/a/"):  # Only a prefix can make a folder of these names.
        for name in ["ab", "a.html"]:
            yield from all_addresses(f"{folder}{name}/", depth - 1)


def run(*arguments):
    done = subprocess.run([os.environ["PROGRAM"], *arguments], capture_output=True, text=True, timeout=60)
    assert done.returncode in (0, 1) and not done.stderr, done
    return done.stdout


def read_findings(report):
    """Maps the first word of each heading to its (department, subject, details)."""
    findings = collections.defaultdict(list)
    for block in re.split(r"\n(?! {4})", report):
        if block.startswith("== "):
            department = block[3:].split(":")[0]
        elif block.startswith("  "):
            subject, *details = [line.strip() for line in block.split("\n")]
            findings[heading].append((department, subject, details))
        elif block:
            heading = block.split()[0]
    return findings


def check(seed, totals):
    top = os.path.realpath(f"site{seed}")
    mappings = make_site(random.Random(seed), top)
    rows = [line.split("\t") for line in run("list", top + "/rules").splitlines()]
    listed = {address: tuple(rest) for address, *rest in rows}
    findings = read_findings(run("report", top + "/rules"))
    served = {a: found for a in all_addresses() if (found := resolve(mappings, a))}

    assert len(listed) == len(rows), "an address is listed twice"
    for address, shown in listed.items():
        assert resolve(mappings, address) == shown, (address, shown)
    assert {path for _, _, path in served.values()} <= {path for _, _, path in listed.values()}
    if not findings["Link"]:
        assert served.keys() <= listed.keys(), served.keys() - listed.keys()
        assert all(address.count("/") < 20 for address in listed)

    subjects = lambda heading: {(department, subject) for department, subject, _ in findings[heading]}
    assert subjects("Folders") == {(d, path) for way, d, path in listed.values() if way == "listing"}
    assert subjects("Backups") == {
        (department, backup) for address, (_, department, path) in listed.items()
        if (backup := backup_at(matching(mappings, address)[0], address, path))}

    looping = [path for _, subject, details in findings["Link"]
               for path in [subject] + [d[5:].split(", which")[0] for d in details if d.startswith("with ")]]
    assert len(looping) == len(set(looping)) and all(os.path.islink(path) for path in looping)

    by_department = {m.department: m for m in mappings}
    for department, page, details in findings["Pages"]:
        for address in [line.split()[0] for line in details if line.startswith("/")]:
            assert answer(by_department[department], address)[1] == page
            assert (resolve(mappings, address) or [None])[-1] != page
        is_reachable = page in {path for _, _, path in listed.values()}
        assert ("no address leads to it" in details) != is_reachable
    if not findings["Link"]:
        for address in all_addresses():
            for loser, lost in losers(mappings, address):
                assert (loser.department, lost) in subjects("Pages"), (address, lost)

    totals.update({heading: len(found) for heading, found in findings.items()})


def backup_at(m, address, shown):
    """The first name ending in ~ that the address passes, whether a link's or its target's."""
    folder, passed = m.folder, []
    for name in filter(None, address.split("/")[1 + len(m.prefix):]):
        passed += [f"{folder}/{name}", folder := os.path.realpath(f"{folder}/{name}")]
    return next((path for path in passed + [shown] if path.endswith("~")), None)


def losers(mappings, address):
    """The mappings with a page at this address that a longer prefix takes, and those pages."""
    candidates = matching(mappings, address)
    for i, m in enumerate(candidates):
        handed_over = any(
            os.path.realpath("/".join([m.folder, *longer.prefix[len(m.prefix):]])) == longer.folder
            for longer in candidates[:i])
        found = answer(m, address)
        if i and found and found[0] != "listing" and not handed_over:
            if (resolve(mappings, address) or [None])[-1] != found[1]:
                yield m, found[1]


totals = collections.Counter()
for seed in range(int(sys.argv[1]) if len(sys.argv) > 1 else 300):
    try:
        check(seed, totals)
    except AssertionError:
        print("failed on site", seed)
        raise
print(dict(totals))
assert all(totals[heading] > 20 for heading in ["Backups", "Pages", "Folders", "Link"]), "the sites are too dull"
