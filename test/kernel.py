#!/usr/bin/env python3
"""Tries the built program on what only a real kernel shows."""
import os, struct, subprocess, sys, tempfile, urllib.parse


def survey(command, rules, *more):
    with open("rules", "w") as file:
        file.write(rules)
    done = subprocess.run([os.environ["PROGRAM"], command, "rules", *more], capture_output=True, timeout=100)
    return done.returncode, done.stdout.decode()


def addresses(rules):
    code, output = survey("list", "listing off\n" + rules)
    assert code == 0, code
    return [line.split("\t")[0] for line in output.splitlines()]


def touch(path, mode=0o644):
    open(path, "w").close()
    os.chmod(path, mode)


# Any bytes may be in a name, and a pipe is neither served nor waited on.
os.mkdir("odd")
touch(b"odd/\xff\n%?")
os.mkfifo("odd/pipe")
assert addresses("map / odd d") == ["/%FF%0A%25%3F"]
assert survey("resolve", "map / odd d", "/%FF%0A%25%3F")[1].splitlines()[0].endswith(r"/odd/\xff\x0a%?")

# Each address reads back, even where taking off the extension leaves half a character.
os.mkdir("bytes")
stems = [b"n%c" % byte for byte in range(1, 256) if byte != ord("/")]
stems += [b"\xe2\x82", *(text.encode() for text in ["\ufffd", "\U0010feff", "\u202e", "\u2028", "%2e"])]
for stem in stems:
    touch(b"bytes/" + stem + b".x")
assert sorted(map(urllib.parse.unquote_to_bytes, addresses("extensions .x\nmap / bytes d"))) == sorted(
    b"/" + stem + ending for stem in stems for ending in [b"", b".x"])

# A chain of links works exactly as far as the kernel follows it.
os.mkdir("chain")
touch("chain/0")
for n in range(1, 20_000):
    os.symlink(str(n - 1), f"chain/{n}")
assert sorted(addresses("map / chain d")) == sorted(f"/{n}" for n in range(20_000) if os.path.exists(f"chain/{n}"))

# So does a long path.
os.mkdir("long")
os.mkdir("long/0")
for n in range(30):
    os.mkdir(f"long/{n + 1}")
    os.symlink(f"../{n + 1}", f"long/{n}/" + "n" * 200)
    for size in range(1, 202):
        touch(f"long/{n}/" + "f" * size)
candidates = [("/" + "n" * 200) * depth + "/" + "f" * size for depth in range(30) for size in range(1, 202)]
assert set(addresses("map / long/0 d")) == {a for a in candidates if os.path.exists(os.getcwd() + "/long/0" + a)}

# Inside a loop, the files that one way is too long for are listed by another.
for n in range(30):
    os.symlink(f"../{n + 1}", f"long/{n}/s")
os.symlink("../0", "long/30/s")
assert len({line.split("\t")[3] for line in survey("list", "listing off\nmap / long/0 d")[1].splitlines()}) == 30 * 201

# Folders that all link to each other are one loop, and names of many lengths don't multiply its addresses.
for a in range(60):
    os.makedirs(f"web/{a}")
    touch(f"web/{a}/f")
    for b in range(60):
        os.symlink(f"../{b}", f"web/{a}/{b}" + "n" * ((a * 31 + b * 57) % 240))
assert len(addresses("map / web/0 d")) == 60
assert " 61 findings\n" in survey("report", "listing off\nmap / web/0 d")[1]  # Each also links to itself.

# Nor do they multiply the work, when the longest comes first.
for a in range(38):
    os.makedirs(f"ladder/{a}")
    touch(f"ladder/{a}/f")
    for size in range(100):
        os.symlink(f"../{(a + 1) % 38}", f"ladder/{a}/" + "a" * size + "b")
assert len(addresses("map / ladder/0 d")) == 1 + 100 + 36

# Each of many backups in one loop is reported, though the only page is far from all of them.
for a in range(150):
    os.makedirs(f"dense/{a}")
    for b in set(range(150)) - {a}:
        os.symlink(f"../{b}", f"dense/{a}/{b}" + (".old" if a else ""))
assert " 1 finding\n" in survey("report", "listing off\nmap / dense/0 d")[1]
os.makedirs("dense/149/far/away")
touch("dense/149/far/away/f")
assert f"open to the public ({149 * 149})\n" in survey("report", "listing off\nmap / dense/0 d")[1]

# A ring of any length is one finding.
os.mkdir("ring")
for n in range(20_000):
    os.symlink(str((n + 1) % 20_000), f"ring/{n}")
code, report = survey("report", "listing off\nmap / ring d")
assert code == 1 and "1 finding\n" in report and "Link loops (1)" in report

# A link into /proc makes the survey incomplete, and is not followed.
os.mkdir("kernel")
os.symlink("/proc/self/root", "kernel/root")
code, report = survey("report", "listing off\nmap / kernel d")
assert code == 3 and "it's the kernel's own folder" in report

# An access control list opens a backup that the mode alone would keep private. This uses /tmp, since
# the account has to be allowed to enter every folder above.
with tempfile.TemporaryDirectory(dir="/tmp") as folder:
    os.chmod(folder, 0o755)
    touch(f"{folder}/granted~", 0o600)
    touch(f"{folder}/private~", 0o600)
    entries = [(0x01, 6, 0), (0x02, 4, 54321), (0x04, 0, 0), (0x10, 4, 0), (0x20, 0, 0)]
    try:
        os.setxattr(f"{folder}/granted~", "system.posix_acl_access",
                    struct.pack("<I", 2) + b"".join(struct.pack("<HHI", *entry) for entry in entries))
    except OSError as error:
        with open(os.environ["SKIP_FILE"], "w") as file:
            file.write(f"the rest passed, but this disk has no access control lists: {error}")
        sys.exit()
    assert addresses(f"user 54321 54321\nmap / {folder} d") == ["/granted~"]
    assert addresses(f"user 54322 54322\nmap / {folder} d") == []
