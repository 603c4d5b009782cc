#!/usr/bin/env python3
"""Compares the program with a plain model of the server, on random sites. The argument is how many."""
import collections, os, re, shlex, sys

sys.dont_write_bytecode = True
from harness import check_sites, run_cleanly
from printed import read_address, read_findings, read_path
from server import LAST_NAMES, Ring, Server, is_backup, is_denied, realpath
from sites import make_site, spell


class Expected:
    """What the model finds by asking each mapping for every name in each of its folders."""

    def __init__(self, server):
        self.served, self.ordinary, self.hidden = {}, set(), set()
        self.offered, self.not_lost = set(), set()  # pairs of a department and a page
        self.near = collections.defaultdict(list)  # for each link, how far it is from each department
        for m in server.mappings:
            for names in server.folder_addresses(m):
                is_handed_over = server.is_handed_over(m, names)
                is_ordinary = server.is_ordinary(m, names) and not is_handed_over
                for last in LAST_NAMES:
                    self.ask(server, m, (*names, last), is_ordinary, is_handed_over)
                if not is_handed_over:
                    rest = names[len(m.prefix):]
                    folder = "/".join([m.folder, *rest])
                    distance = server.follow(folder) - server.follow(m.folder), len(rest)
                    for link in filter(os.path.islink, server.entries(folder)):
                        if not is_denied(m, os.path.basename(link)):
                            self.near[link].append((distance, m.department))

    def ask(self, server, m, address, is_ordinary, is_handed_over):
        found = server.answer(m, address)
        if found and server.matching(address)[0] == m:
            self.served[address] = found
            if is_ordinary:
                self.ordinary.add(address)
        if found and found.way != "listing":
            self.offered.add((m.department, found.path))
            if is_handed_over or not server.hidden_at(m, address):
                self.not_lost.add((m.department, found.path))
            elif is_ordinary:
                self.hidden.add((m.department, found.path, address))


def same(found, expected):
    """Each of `expected` is found exactly once, and nothing else is."""
    found, expected = collections.Counter(found), collections.Counter(set(expected))
    assert found == expected, f"extra: {list(found - expected)}, missing: {list(expected - found)}"


def thing(answer):
    return answer.department, answer.entry


def check_list(server, expected, output):
    """Returns the model's answer for each listed address."""
    listed = {}
    for text, way, department, path in [line.split("\t") for line in output.splitlines()]:
        address = read_address(text)
        assert address not in listed, f"{text} is listed twice"
        listed[address] = server.resolve(address)
        assert listed[address] and listed[address][:3] == (way, department, read_path(path)), text
    assert expected.ordinary <= listed.keys(), expected.ordinary - listed.keys()

    # A mapping whose addresses aren't endless has every one of them listed.
    for m in server.mappings:
        entries = [e for folder in server.below([m.folder], m) for e in server.entries(folder)]
        if not any(server.loop_through(e, m) for e in entries if not is_denied(m, os.path.basename(e))):
            assert all(a in listed for a, found in expected.served.items() if found.department == m.department), m

    # A loop adds one address for each thing that a mapping's ordinary ones miss, and no more.
    same([thing(listed[address]) for address in listed.keys() - expected.ordinary],
         set(map(thing, expected.served.values())) - {thing(listed[a]) for a in expected.ordinary})
    return listed


def check_exposures(server, expected, listed, findings):
    """Returns how many backups are open at no listed address."""
    same([f[:2] for f in findings["Folders"]],
         [(a.department, a.path) for a in expected.served.values() if a.way == "listing"])

    # Whatever a department serves only by way of a backup has one of those backups in its report.
    backups = [f[:2] for f in findings["Backups"]]
    same({thing(a) for a in expected.served.values() if not a.backup or (a.department, a.backup) in backups},
         map(thing, expected.served.values()))
    # Every backup that's open at any address is reported. A link that's a loop by itself only counts if the list
    # had to pass it.
    inside = {(a.department, a.backup) for a in listed.values() if a.backup}
    own_loops = [link for link in server.loop_of if link.startswith(realpath(link) + "/")]
    unlisted = set()
    for m in server.mappings:
        excused = [link for link in own_loops if (m.department, link) not in inside]
        unlisted |= {(m.department, backup) for backup in server.open_backups(m, excused)} - inside
        for f in findings["Backups"]:
            if f.department == m.department and f.subject != realpath(m.folder):
                assert server.backup_at(m, read_address(f.details[0].split()[1]), excused) == f.subject, f
    serving = {a.department for a in expected.served.values()}
    mapped = [(m.department, realpath(m.folder)) for m in server.mappings if m.department in serving]
    same(backups, [*inside, *unlisted, *((department, folder) for department, folder in mapped if is_backup(folder))])
    return len(unlisted)


def check_hidden(server, expected, findings):
    """Returns the department, the page and the address of each that's hidden."""
    hidden = [(f.department, f.subject, read_address(line.split()[0]))
              for f in findings["Pages"] for line in f.details if line.startswith("/")]
    mapping = {m.department: m for m in server.mappings}
    same([(d, page, a) for d, page, a in hidden if server.is_ordinary(mapping[d], a[:-1])], expected.hidden)

    # No page loses all of its addresses without its department being told.
    assert not (untold := expected.offered - expected.not_lost - {each[:2] for each in hidden}), untold
    # A way round a loop is named only for a page that the mapping's ordinary addresses don't serve.
    served = {thing(expected.served[address]) for address in expected.ordinary}
    for department, page, address in set(hidden) - expected.hidden:
        own = server.hidden_at(mapping[department], address)
        assert own and own.path == page and thing(own) not in served, address
    assert len(hidden) == len(set(hidden)), hidden

    for f in findings["Pages"]:
        is_reachable = any(answer.path == f.subject for answer in expected.served.values())
        assert ("no address leads to it" in f.details) != is_reachable, f
    return hidden


def check_links(server, expected, findings):
    nearest = lambda links: min(way for link in links for way in expected.near.get(link, []))[1]
    members = lambda f: [f.subject] + [read_path(d[5:].split(", which")[0]) for d in f.details if d.startswith("with ")]
    # A loop goes to a department that has one of its links, or failing that, one that leads into it.
    own, into = collections.defaultdict(list), collections.defaultdict(list)
    for link in expected.near:
        if link in server.loop_of:
            own[server.loop_of[link]].append(link)
        elif isinstance(ring := server.fault(link), Ring):
            into[tuple(sorted(ring.cycle))].append(link)
    same([(f.department, tuple(sorted(members(f)))) for f in findings["Link"]],
         [(nearest(links), loop) for loop, links in (into | own).items()])
    same([f[:2] for f in findings["Broken"]],
         [(nearest([link]), link) for link in expected.near if server.fault(link) and link not in server.loop_of])


def check_rules(server, hidden, findings, rules):
    """Each finding quotes its department's map line, and then the rules that are responsible."""
    quote = collections.defaultdict(dict)
    department = None
    for number, line in enumerate(open(rules, encoding="utf-8"), 1):
        words = shlex.split(line)
        department = words[-1] if words[0] == "map" else department
        quote[department][words[0]] = f"line {number}: " + " ".join(f'"{w}"' if " " in w else w for w in words)

    taker = lambda address: server.matching(address)[0].department
    responsible = {
        "Backups": lambda f: ["built in: backups " + ("*~" if f.subject.endswith("~") else "*.bak")],
        "Folders": lambda f: [quote[f.department]["index"], quote[f.department]["listing"]],
        "Pages": lambda f: list({quote[taker(read_address(d.split()[0]))]["map"] for d in f.details if d[0] == "/"}),
        "Mappings": lambda f: [quote[f.details[0].split()[-1]]["map"]] if f.details[0].startswith("hides") else [],
    }
    for heading, found in findings.items():
        for f in found:
            others = responsible[heading](f) if heading in responsible else []
            assert [d[6:] for d in f.details if d.startswith("rule, ")] == [quote[f.department]["map"], *others], f

    taken = collections.Counter(pair for pair, _ in {((taker(a), loser), page) for loser, page, a in hidden})
    same([(f.department, f.details[0] if f.details[0].startswith("hides") else f.subject) for f in findings["Mappings"]],
         [(winner, f"hides {n} page{'s' * (n > 1)} of {loser}") for (winner, loser), n in taken.items()]
         + [(m.department, m.folder) for m in server.mappings if not server.is_folder(m.folder)])


def check_resolve(server, address, rules):
    output, found = run_cleanly("resolve", rules, spell(address))[1], server.resolve(address)
    shown = re.match(r"\S+ (?:serves|lists) (.*)", output)
    assert (shown and read_path(shown[1])) == (found and found.path), output


def check(rng, top, totals):
    server = Server(*make_site(rng, top, backup_links=rng.choice([0, 0, 1, 2])))
    expected = Expected(server)
    code, output = run_cleanly("list", top + "/rules")
    assert code == 0
    listed = check_list(server, expected, output)
    code, output = run_cleanly("report", top + "/rules")
    findings = read_findings(output)
    assert code == (1 if findings else 0)
    totals["backups in loops"] += check_exposures(server, expected, listed, findings)
    hidden = check_hidden(server, expected, findings)
    check_links(server, expected, findings)
    check_rules(server, hidden, findings, top + "/rules")
    for m in server.mappings:
        folder = rng.choice([m.prefix, *server.folder_addresses(m)])
        check_resolve(server, (*folder, rng.choice(LAST_NAMES)), top + "/rules")
    if expected.served:
        check_resolve(server, rng.choice(list(expected.served)), top + "/rules")

    totals.update({heading: len(found) for heading, found in findings.items()})
    totals["spares"] += len(listed) - len(expected.ordinary)
    totals["hidden in loops"] += len(hidden) - len(expected.hidden)
    totals["mapped backups"] += sum(is_backup(realpath(m.folder)) for m in server.mappings)
    totals["rings"] += sum(not os.path.exists(f.subject) for f in findings["Link"])
    totals["shut folders"] += sum(not server.may(os.X_OK, f) for f in server.below(m.folder for m in server.mappings))


check_sites(check, 1000, more_than=20, kinds=[
    "Backups", "Pages", "Folders", "Link", "Broken", "spares", "hidden in loops", "rings", "shut folders",
    "mapped backups", "backups in loops"])
