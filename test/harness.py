"""What the scripts share: starting the built program, making files, and running checks."""
import collections, os, random, subprocess, sys, tempfile

HOME = os.getcwd()
Run = collections.namedtuple("Run", "code output errors")


def start(*arguments):
    return subprocess.Popen([os.environ["PROGRAM"], *arguments], stdout=subprocess.PIPE, stderr=subprocess.PIPE,
                            encoding="utf-8")


def finish(process, timeout=60):
    try:
        output, errors = process.communicate(timeout=timeout)
    finally:
        process.kill()
    return Run(process.returncode, output, errors)


def run(*arguments, timeout=60):
    return finish(start(*arguments), timeout)


def run_cleanly(*arguments):
    """Returns the exit code and the output of a run that mustn't complain."""
    done = run(*arguments)
    assert not done.errors, (arguments, done)
    return done.code, done.output


def write_rules(text):
    with open("rules", "w", encoding="utf-8") as file:
        file.write(text)


def run_with_rules(command, rules, *arguments, timeout=60):
    write_rules(rules)
    return run(command, "rules", *arguments, timeout=timeout)


def plant(*entries):
    """An entry is an empty file, a `folder/` or a `link -> target`. Missing folders above it are made too."""
    for entry in entries:
        name, _, target = entry.partition(" -> ")
        os.makedirs(os.path.dirname(name) or ".", exist_ok=True)
        if target:
            os.symlink(target, name)
        elif not name.endswith("/"):
            open(name, "w").close()


def enter_new_folder():
    os.chdir(tempfile.mkdtemp(dir=HOME))


def named_check(function):
    """Runs the check where it's defined, in an empty folder of its own."""
    enter_new_folder()
    function()


def open_folder():
    """A temporary folder that any account may enter. It's in /tmp, since that has to go for those above it too."""
    folder = tempfile.TemporaryDirectory(dir="/tmp")
    os.chmod(folder.name, 0o755)
    return folder


def check_sites(check, count, kinds, more_than):
    """Calls check(rng, top, totals) in an empty folder for each seed, unless the script's argument gives another count.

    The check adds what it met to the totals, which have to show that each of these kinds was really tried.
    """
    os.umask(0o022)
    totals = collections.Counter()
    for seed in range(int(sys.argv[1]) if len(sys.argv) > 1 else count):
        try:
            with open_folder() as top:
                os.chdir(top)
                check(random.Random(seed), os.path.realpath(top), totals)
        except AssertionError:
            print("failed on site", seed)
            raise
    print(dict(totals))
    for kind in kinds:
        assert totals[kind] > more_than, f"the sites have too few of: {kind}"
