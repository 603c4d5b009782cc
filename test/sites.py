"""Makes random sites on the real disk, and changes them from week to week."""
import collections, os, shutil, urllib.parse

# Between them, the names have each kind of byte that an address or a path has to escape.
A, B = "a %41", os.fsdecode(b"b?#\xff")
FOLDERS = [A, B]
NAMES = FOLDERS + [A + "é", A + ".html", A + ".php", "index.html", "f\t\n\\x41~", "c.BAK"]
PREFIXES = [(), (A,), (B,), (A + "é",), (A, B), (A, A + ".html")]
PATTERNS = ["*~", "b???", "index.html", "*.htm?", "a*.php", A + "?", "*.bak", "?"]
Account = collections.namedtuple("Account", "user groups")
Mapping = collections.namedtuple("Mapping", "prefix folder department index extensions listing deny")


def link_if_free(target, path):
    if not os.path.lexists(path):
        os.symlink(target, path)


def make_files(rng, top, backup_links):
    """Returns the folders that it made."""
    folders = [top + "/x", top + "/y", top + "/z"]
    for folder in folders:
        os.makedirs(folder)
    paths = list(folders)
    if rng.random() < 0.3:  # Chance seldom makes a loop in which one folder is two links from another.
        for folder, target in zip(folders, "yzx"):
            os.symlink(f"../{target}", f"{folder}/{rng.choice(FOLDERS)}")
    if rng.random() < 0.2:  # The same goes for a ring that other links lead into.
        ring = [f"{folder}/{rng.choice(NAMES[2:])}" for folder in rng.sample(folders, 2)]
        os.symlink(*ring)
        os.symlink(*reversed(ring))
        paths += ring * 2
    link_share = rng.choice([0, 0.2, 0.5])
    for _ in range(rng.randint(3, 28)):
        parent, name = rng.choice(folders), rng.choice(NAMES + FOLDERS * 2)
        path = f"{parent}/{name}"
        if os.path.lexists(path):
            continue
        if rng.random() < link_share:
            nearby = [f"{parent}/{rng.choice(NAMES + FOLDERS * 2)}" for _ in range(4)]
            target = rng.choice(folders * 2 + paths + nearby)
            os.symlink(rng.choice([target, os.path.relpath(target, parent)]), path)
        elif name in FOLDERS + ["c.BAK"]:
            os.mkdir(path)
            folders.append(path)
        else:
            open(path, "w").close()
        paths.append(path)
    in_backups = [path for path in paths if "c.BAK/" in path]
    if in_backups:  # Nor does chance often make a link into a backup.
        link_if_free(rng.choice(in_backups), f"{rng.choice(folders)}/{rng.choice(NAMES)}")
    for _ in range(backup_links):  # Nor one with a backup's name that leads to a folder.
        link_if_free(rng.choice(folders), f"{rng.choice(folders)}/{rng.choice(NAMES[-2:])}")
    for path in paths:  # The owner keeps every right, so the survey itself sees everything.
        if not os.path.islink(path):
            os.chmod(path, rng.choice([0o755] * 12 + [0o700, 0o750, 0o705, 0o714, 0o741]))
    return folders


def spell(names):
    """The one spelling of an address, which escapes only what RFC 3986 says that a path must."""
    return "/" + "/".join(urllib.parse.quote(os.fsencode(name), safe="!$&'()*+,;=:@") for name in names)


def quoted(words):
    return " ".join(f'"{word}"' for word in words)


def nameable(folder, link):
    """The rules are in UTF-8, so they need a link to name a folder that isn't."""
    if B not in folder:
        return folder
    os.symlink(folder, link)
    return link


def make_site(rng, top, backup_links=0):
    """Writes the files and top/rules, and returns the mappings and the server's account, if it has one."""
    folders = make_files(rng, top, backup_links)
    stranger, group = os.getuid() + 1, os.stat(top).st_gid
    account = rng.choice([None, None, Account(stranger, [group + 1]), Account(stranger, [group + 1, group])])
    denied_to_all = tuple(rng.sample(PATTERNS, rng.choice([0, 0, 1])))
    mappings = [
        Mapping(prefix, nameable(rng.choice(folders[:2] * 3 + folders), f"{top}/link{i}"), f"d{i}",
                rng.choice([(), ("index.html",), (A + "é", "index.html")]),
                rng.choice([(), (".html",), (".php", ".html")]),
                rng.choice(["on", "off"]), denied_to_all + (rng.choice(PATTERNS),))
        for i, prefix in enumerate(rng.sample(PREFIXES, rng.randint(1, 4)))
    ]
    write_mappings(top, mappings, account, denied_to_all)
    return mappings, account


def write_mappings(top, mappings, account, denied_to_all):
    with open(top + "/rules", "w", encoding="utf-8") as rules:
        if account:
            print("user", account.user, *account.groups, file=rules)
        if denied_to_all:
            print("deny", quoted(denied_to_all), file=rules)
        for m in mappings:
            print(f'map {spell(m.prefix)} "{m.folder}" {m.department}\n index {quoted(m.index)}\n'
                  f' extensions {" ".join(m.extensions)}\n listing {m.listing}\n deny "{m.deny[-1]}"', file=rules)


def change_files(rng, top):
    folders = sorted(folder for root in "xyz" for folder, _, _ in os.walk(f"{top}/{root}"))
    paths = sorted(f"{folder}/{name}" for folder in folders for name in os.listdir(folder))
    for link in filter(os.path.islink, paths):  # If a relative link moved, it could lead out of the site.
        target = os.path.normpath(os.path.join(os.path.dirname(link), os.readlink(link)))
        os.remove(link)
        os.symlink(target, link)
    old, new = rng.choice(paths or [None]), f"{rng.choice(folders)}/{rng.choice(NAMES)}"
    step = rng.choice(["add", "link", "rename", "remove", "make a folder", "flatten"]) if old else "add"
    if step in ["remove", "make a folder"]:
        (shutil.rmtree if old in folders else os.remove)(old)
        if step == "make a folder":
            os.mkdir(old)
            open(f"{old}/index.html", "w").close()
    elif step == "flatten" and old in folders:  # Its addresses still work, but only round a loop.
        for name in sorted(set(os.listdir(old)) - set(os.listdir(f"{old}/.."))):
            os.rename(f"{old}/{name}", f"{old}/../{name}")
        shutil.rmtree(old)
        os.symlink(".", old)
    elif os.path.lexists(new):
        pass
    elif step == "add":
        open(new, "w").close()
    elif step == "link":
        os.symlink(rng.choice(folders + paths), new)
    elif not new.startswith(old + "/"):
        os.rename(old, new)


def change_mappings(rng, mappings, week):
    first, *others = rng.sample(mappings, len(mappings))
    free = [prefix for prefix in PREFIXES if all(m.prefix != prefix for m in others)]
    choices = [[first]] * 4 + [[], [first._replace(department=f"e{week}")], [first._replace(prefix=rng.choice(free))]]
    return rng.choice(choices) + others or [first]
