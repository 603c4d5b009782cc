#!/usr/bin/env python3
"""Surveys a large campus. The argument is the number of departments, each with 100 files."""
import concurrent.futures, os, resource, shutil, sys, time

sys.dont_write_bytecode = True
from harness import plant, run, write_rules

departments = int(sys.argv[1]) if len(sys.argv) > 1 else 500
write_rules("extensions .html\ndeny .ht*\n" + "".join(f"map /d{d} d{d} d{d}\n" for d in range(departments)))
entries = ["index.html", "index.html~", *(f"week{n}.html" for n in range(8)), "home -> ../.."]
for d in range(departments):
    plant(*(f"d{d}/teaching/course{course}/{entry}" for course in range(10) for entry in entries))


def timed(*arguments):
    start = time.time()
    done = run(*arguments, timeout=None)
    peak = resource.getrusage(resource.RUSAGE_CHILDREN).ru_maxrss // 1024
    print(f"{arguments[0]}: {time.time() - start:.1f} s, at most {peak} MB")
    return done.code, done.output


code, output = timed("resolve", "rules", "/d0/teaching/course0/home/teaching/course1/week1")
assert code == 0 and output.splitlines()[0].endswith("/d0/teaching/course1/week1.html")
code, output = timed("report", "rules", "--out", "reports")
assert code == 1 and len(os.listdir("reports")) == departments
assert output == "".join(f"d{d}: 202 addresses served, 22 findings\n" for d in range(departments))
code, output = timed("list", "rules")
assert code == 0 and output.count("\n") == 202 * departments


def totals(changes):
    return "".join(f"d{d}: 202 addresses served, 22 findings {changes} addresses lost\n" for d in range(departments))


weekly = "report", "rules", "--out", "reports", "--record", "last"
first, unchanged = (1, totals("(22 new, 0 gone), 0")), (0, totals("(0 new, 0 gone), 0"))

# Runs at the same time take turns.
with concurrent.futures.ThreadPoolExecutor() as pool:
    assert sorted(pool.map(lambda _: timed(*weekly), range(3))) == [unchanged, unchanged, first]
assert timed(*weekly) == unchanged
for d in range(departments):
    os.rename(f"d{d}/teaching", f"d{d}/courses")
shutil.copy("last", "earlier")
renamed = totals("(21 new, 21 gone), 190")
assert timed(*weekly) == (1, renamed)

# Had one department asked first, only the others would have been told.
os.replace("earlier", "last")
own, *others = renamed.splitlines(keepends=True)
assert timed(*weekly, "--department", "d0") == (1, own)
assert timed(*weekly) == (1, "".join(unchanged[1].splitlines(keepends=True)[:1] + others))
