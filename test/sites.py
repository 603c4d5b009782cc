"""Makes random sites on the real disk, for model.py."""
import collections, os

FOLDERS = ["a", "b"]
NAMES = FOLDERS + ["ab", "a.html", "a.php", "index.html", "f~"]
PREFIXES = [(), ("a",), ("b",), ("ab",), ("a", "b"), ("a", "a.html")]
Mapping = collections.namedtuple("Mapping", "prefix folder department index extensions listing deny")


def make_files(rng, top):
    """Returns the folders that it made."""
    folders = [top + "/x", top + "/y", top + "/z"]
    for folder in folders:
        os.makedirs(folder)
    paths = list(folders)
    if rng.random() < 0.3:  # Chance seldom makes a loop in which one folder is two links from another.
        for folder, target in zip(folders, "yzx"):
            os.symlink(f"../{target}", f"{folder}/{rng.choice(FOLDERS)}")
    link_share = rng.choice([0, 0.2, 0.5])
    for _ in range(rng.randint(3, 28)):
        parent, name = rng.choice(folders), rng.choice(NAMES + FOLDERS * 2)
        path = f"{parent}/{name}"
        if os.path.lexists(path):
            continue
        if rng.random() < link_share:
            nearby = [f"{parent}/{rng.choice(NAMES + FOLDERS * 2)}" for _ in range(4)]
            target = rng.choice(folders * 2 + paths + nearby)
            os.symlink(rng.choice([target, os.path.relpath(target, parent)]), path)
        elif name in FOLDERS:
            os.mkdir(path)
            folders.append(path)
        else:
            open(path, "w").close()
        paths.append(path)
    return folders


def make_site(rng, top):
    """Writes the files and top/rules, and returns the mappings."""
    folders = make_files(rng, top)
    mappings = [
        Mapping(prefix, rng.choice(folders[:2] * 3 + folders), f"d{i}",
                rng.choice([(), ("index.html",), ("ab", "index.html")]),
                rng.choice([(), (".html",), (".php", ".html")]),
                rng.choice(["on", "off"]), rng.choice(["none", "none", "f~", "b", "index.html"]))
        for i, prefix in enumerate(rng.sample(PREFIXES, rng.randint(1, 4)))
    ]
    with open(top + "/rules", "w") as rules:
        for m in mappings:
            print(f'map /{"/".join(m.prefix)} "{m.folder}" {m.department}\n index {" ".join(m.index)}\n'
                  f' extensions {" ".join(m.extensions)}\n listing {m.listing}\n deny {m.deny}', file=rules)
    return mappings
