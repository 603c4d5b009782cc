"""A plain model of the server and its disk, for model.py and weeks.py. It never sees what the program prints.

It only works forward, and lets the kernel say what a path leads to. An address is a tuple of names,
whose last is "" if it ends in a slash. The sites are too small to reach Linux's limits.
"""
import collections, fnmatch, functools, os
from sites import NAMES, PREFIXES

realpath = functools.cache(os.path.realpath)
LAST_NAMES = sorted({"", *NAMES, *(os.path.splitext(name)[0] for name in NAMES)})

# `entry` is what the server opens, in its real folder. It may be a link to `path`.
Answer = collections.namedtuple("Answer", "way department path entry backup")


class Broken(Exception):
    pass


class Ring(Exception):
    """`cycle` has those of the links being followed that lead to each other."""

    def __init__(self, links, again):
        self.cycle = frozenset(links[links.index(again):])


@functools.cache
def is_denied(m, name):
    return any(fnmatch.fnmatchcase(name, pattern) for pattern in m.deny)


def is_backup(path):
    return path.lower().endswith(("~", ".bak"))


def backup_on(m, names, excused=()):
    """The first backup that these names pass or get inside, but for the mapping's folder and those that hold it."""
    folder, passed = realpath(m.folder), []
    for name in names:
        entry = f"{folder}/{name}"
        folder = realpath(entry)
        around = [folder[:end] for end, c in enumerate(folder) if c == "/"]
        passed += [entry, *(f for f in around if not f"{realpath(m.folder)}/".startswith(f + "/")), folder]
    return next((path for path in passed if is_backup(path) and path not in (realpath(m.folder), *excused)), None)


class Server:
    def __init__(self, mappings, account):
        self.mappings, self.account = mappings, account
        self.loop_of = self.find_loops()

    @functools.cache
    def may(self, right, path):
        """The account never owns a file here."""
        stat = os.stat(path)
        return not self.account or right & stat.st_mode >> (3 if stat.st_gid in self.account.groups else 0)

    def follow(self, path, folder="/", begun=()):
        """Counts the links that a path takes. The kernel won't say that, or which are in a ring, or
        whether another account may pass."""
        links, folder = 0, "/" if path.startswith("/") else folder
        for name in path.split("/"):
            entry = os.path.join(folder, name)
            if not os.path.lexists(entry) or not self.may(os.X_OK, folder):
                raise Broken
            if entry in begun:
                raise Ring(begun, entry)
            if os.path.islink(entry):
                links += 1 + self.follow(os.readlink(entry), folder, (*begun, entry))
            folder = realpath(entry)
        return links

    def fault(self, path):
        try:
            self.follow(path)
        except (Broken, Ring) as fault:
            return fault

    @functools.cache
    def is_folder(self, path):
        return os.path.isdir(path) and not self.fault(path)

    def entries(self, folder):
        names = os.listdir(folder) if self.may(os.X_OK, folder) else []
        return [f"{realpath(folder)}/{name}" for name in sorted(names)]

    def below(self, folders, m=None, aside=()):
        """The real folders that can be reached from these, and these too, by names that `m` allows, and
        without the links in `aside`."""
        found = {realpath(folder) for folder in folders if self.is_folder(folder)}
        more = found | {realpath(e) for folder in found for e in self.entries(folder)
                        if self.is_folder(e) and e not in aside and not (m and is_denied(m, os.path.basename(e)))}
        return found if more == found else self.below(more, m, aside)

    @functools.cache
    def loop_through(self, link, m=None, aside=()):
        """Names the loop of folders that a link is in, if any. Folders reach each other just when they
        reach the same folders."""
        reached = self.below([link], m, aside) if os.path.islink(link) else ()
        return frozenset(reached) if os.path.dirname(link) in reached else None

    def find_loops(self):
        """Maps each link of a loop to all of that loop's links."""
        folders = self.below(m.folder for m in self.mappings)
        links = [e for folder in folders for e in self.entries(folder) if os.path.islink(e)]
        upward = tuple(link for link in links if self.loop_through(link) and link.startswith(realpath(link) + "/"))
        loops = collections.defaultdict(set)
        for link in links:
            if isinstance(ring := self.fault(link), Ring):
                loops[ring.cycle].update(ring.cycle)
            elif link in upward:
                loops[link].add(link)
            elif loop := self.loop_through(link, aside=upward):
                loops[loop].add(link)
        return {link: tuple(sorted(links)) for links in loops.values() for link in links}

    def matching(self, address):
        """The mappings whose prefix matches, longest first."""
        found = [m for m in self.mappings if address[:len(m.prefix)] == m.prefix]
        return sorted(found, key=lambda m: -len(m.prefix))

    def answer(self, m, address):
        """What one mapping serves at the address, or None."""
        rest = address[len(m.prefix):]
        if not rest or any(name and is_denied(m, name) for name in rest):
            return None
        *above, last = rest
        folder = "/".join([m.folder, *above])
        if not last:
            tries = [("index", name) for name in m.index]
        elif self.is_folder(f"{folder}/{last}"):
            return None
        else:
            tries = [("name", last)] + [("extension", last + ending) for ending in m.extensions]
        for way, name in tries:
            file = f"{folder}/{name}"
            if os.path.isfile(file) and not self.fault(file) and not is_denied(m, name):
                if not self.may(os.R_OK, file):
                    return None
                entry = f"{realpath(folder)}/{name}"
                return Answer(way, m.department, realpath(file), entry, backup_on(m, [*above, name]))
        if not last and m.listing == "on" and self.is_folder(folder + "/.") and self.may(os.R_OK, folder):
            return Answer("listing", m.department, realpath(folder), realpath(folder), backup_on(m, above))

    def resolve(self, address):
        for m in self.matching(address)[:1]:
            return self.answer(m, address)

    def hidden_at(self, m, address):
        """What the mapping has at the address, if the server doesn't show it there."""
        own, shown = self.answer(m, address), self.resolve(address)
        return own if own and own.path != (shown and shown.path) else None

    def folder_addresses(self, m, rest=(), passed=()):
        """Enough of a mapping's folder addresses to reach all that it serves: once an address is as long
        as any prefix, a part that returns to the same folder can be cut out of it."""
        path = "/".join([m.folder, *rest])
        if not self.is_folder(path) or realpath(path) in passed:
            return
        yield m.prefix + rest
        if len(m.prefix + rest) >= max(map(len, PREFIXES)):
            passed += (realpath(path),)
        for name in NAMES:
            if not is_denied(m, name):
                yield from self.folder_addresses(m, (*rest, name), passed)

    def backup_at(self, m, address, excused):
        """The backup that the mapping leaves open at the address, if any."""
        found = self.resolve(address)
        if found and self.matching(address)[0] == m:
            opened = [] if found.way == "listing" else [os.path.basename(found.entry)]
            return backup_on(m, [*address[len(m.prefix):-1], *opened], excused)

    def open_backups(self, m, excused):
        """Asks at every address, however often it goes round a loop. Once two are as long as any prefix, they
        lead on to the same backups if they're in the same folder and have passed the same one."""
        found, seen, waiting = set(), set(), [()]
        for rest in waiting:
            path, names = "/".join([m.folder, *rest]), m.prefix + rest
            if not self.is_folder(path) or any(other != m for other in self.matching(names)[:1]):
                continue
            state = realpath(path), backup_on(m, rest, excused), len(names) >= max(map(len, PREFIXES)) or names
            if state not in seen:
                seen.add(state)
                found.update(self.backup_at(m, (*names, last), excused) for last in LAST_NAMES)
                waiting += [(*rest, name) for name in NAMES if not is_denied(m, name)]
        return found - {None}

    def is_ordinary(self, m, names):
        """Whether a folder's address enters no folder twice, and follows at most one link of each loop."""
        folders, loops = [realpath(m.folder)], []
        for name in names[len(m.prefix):]:
            entry = f"{folders[-1]}/{name}"
            folders.append(realpath(entry))
            loops += filter(None, [self.loop_through(entry, m)])
        return len(set(folders + loops)) == len(folders + loops)

    def is_handed_over(self, m, names):
        """Whether a longer prefix of this folder's address maps the very folder that `m` would reach."""
        return any(
            realpath("/".join([m.folder, *longer.prefix[len(m.prefix):]])) == realpath(longer.folder)
            for longer in self.matching(names)
            if len(longer.prefix) > len(m.prefix) and self.is_folder(longer.folder))
