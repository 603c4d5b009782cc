# Every Address We Serve

`survey` turns a web server's folders and path mappings into the full list of addresses that it
serves. It tells each department about its pages that another mapping hides, its editor backups that
are open to the public, its folders that show a raw listing, and its link loops and broken links,
with the responsible rule beside each. It runs on Linux, and only reads the web folders.

## Running it

    stet build    # writes tmp/main, which you can install as `survey`

    tmp/main list example/campus.rules
    tmp/main report example/campus.rules
    tmp/main report example/campus.rules --out tmp/reports
    tmp/main resolve example/campus.rules /physics/open-day

- `list` prints a sorted line for each address, with tabs between the address, how it's reached
  (`name`, `extension`, `index` or `listing`), the department and the real path.
- `report` prints every department's report. With `--out` it saves each as DEPARTMENT.txt. With
  `--record` it tells what has changed, and with `--department` it gives just one report, as below.
- `resolve` shows what one address leads to, and by which rules.

A finding looks like this, with the path shortened here:

    Pages hidden by another mapping (1)
      …/example/www/physics/open-day.html
        /physics/open-day.html is not found
        /physics/open-day is not found
        no address leads to it
        rule, line 4: map / www central
        rule, line 5: map /physics physics physics

The exit code is 0 if all is well, 1 if `report` found something or `resolve`'s address isn't served,
2 if the command or the rules were refused, and 3 if something couldn't be read or written, or the
limit below cut the list. A million files with two million addresses take 10 to 20 seconds and 1.4 GB.
Forty folders in a row, each with two links to the next, take 3 seconds and 130 MB.

Reports name open backups, so `--out` is refused in a web folder, or where a link in one leads. But the
survey can't know where a link leads if it couldn't follow it to its end, as through /proc or a folder
that it may not enter. Reports and the record can't be kept from such a place. The run exits with 3, and
names what it couldn't survey, so check that link by hand.

## What changed since the last survey

A weekly run compares today's survey with the record in a file, and then saves today's there. The
first time, the file is missing, and every finding is new.

    tmp/main report example/campus.rules --out tmp/reports --record tmp/last

A trial shows what new rules would change, and leaves the record alone. It still writes reports, so
give it another `--out`, or none. It's refused if there's no record to compare with.

    tmp/main report new.rules --out tmp/trial --record tmp/last --trial

Each change is told once, so send the reports on before the next run replaces them. The totals read:

    art: 9 addresses served, 3 findings (1 new, 2 gone), 1 address lost

- **New findings** come first in their section, marked `new since the last survey`. A finding is the
  same as before if its department, its section, its subject and the prefixes of its `map` lines are.
  So one whose real path changes, as when a folder is renamed, counts as gone and new.
- **Lost addresses** were listed for a page that wasn't a backup or within one, and now lead to no
  page, directly or by the redirect to their slash. Any page will do, but a listing won't. The
  department that served them is told, with today's answers and rules, and where the page is now.
- **Gone findings** come last, and aren't counted among the findings.
- **What couldn't be seen** stays recorded until a survey can tell. An address isn't lost while its
  answer depends on something unsurveyed, and a finding isn't gone while a mapping that was beside it
  has a "Couldn't be surveyed" finding.

The record drops an address that still works but is no longer listed, such as one that now redirects to
its slash, or that a loop or the limit leaves out. If it breaks later, it isn't called lost.

A department that has left the rules gets a last report if it has anything lost or gone. With
`--record`, the exit code is 1 only for a new finding or a lost address, and 3 still comes first.

The record names open backups, so it's refused in a web folder, as a report is. It's also refused if
it would be the rules or a report, or if the file is a link or isn't a whole record. A refusal writes
nothing. The record is replaced whole, once all the reports and totals are written. With 300,000
files, a run takes about 10 seconds and 750 MB, and the record has 50 MB. If all of their addresses are
lost at once, it takes 13 seconds and 1.3 GB.

Runs that save the same record take turns. One that has to wait says so on standard error, and surveys
again when its turn comes. A run whose output is left unread, as in a pager, keeps the others waiting,
but a killed one doesn't, and a trial never waits. During its turn, a run has a hidden file beside the
record. If it's killed, the next run removes that.

## One department's report

A department that has tidied its folders can have a fresh report at once:

    tmp/main report example/campus.rules --department physics
    tmp/main report example/campus.rules --department physics --out tmp/reports --record tmp/last

It's word for word the report that the whole run would give it. `--out` saves only physics.txt, and prints
only its totals. `--record` brings that department's part of the record up to date, unless it's a trial,
so the weekly run doesn't tell it the same things again, and still tells the others theirs.

The name has to match exactly, case included. It's a department in the rules or, with `--record`, one
that has left them and is due a last report. Any other is refused, as is all that the whole run refuses.

That report alone decides between exit codes 0 and 1. Every folder is still surveyed, so the run takes
about as long, and exits with 3 whoever's folder couldn't be. If it's another department's, standard
error names that department.

## What the list leaves out

Every page and listing that a mapping serves is listed at least once, but not always at every address.

**In a loop,** an address is left out if it enters a folder twice, or follows more than one of the
links among folders that can all reach each other, even though it works. A page or a listing that has
no other address in its mapping gets one of those. A backup that's open only at such addresses is still
reported, with one of them.

**Where links fan out,** there's a limit on the ways into a folder, which are its addresses. Ways that
pass at most one link after the prefix are all kept. Of the others, each mapping keeps 1,000 into any
one folder, those with the fewest names first, and the same ones on every run. It goes past that only
for a page, a listing or a finding that would be lost. Each folder where a way was turned away is
reported as not surveyed, `list` says so on standard error, and both commands exit with 3.

`resolve` answers every address, listed or not.

## The rules file

| Line | Meaning | Default |
|-|-|-|
| `map PREFIX FOLDER DEPARTMENT` | Serve FOLDER at PREFIX. A relative folder starts at the rules file's | |
| `index NAME...` | A folder's index pages, in the order that they're tried | `index.html` |
| `extensions .EXT...` | Endings that an address may leave out, in the order that they're tried | none |
| `listing on` or `off` | Whether a folder with no index page shows its names | `on` |
| `deny PATTERN...` | Refuse any address with such a name after its prefix | none |
| `backups PATTERN...` | More names to report as backups, whatever their case | `*~`, `#*#`, `*.bak`, `*.swp`, `.git` and others |
| `user UID GID...` | The server's account, so that modes and access control lists count | it may read everything |

Lines above the first `map` apply to every mapping. Lines that are indented under a `map` apply to
that one, where `deny` and `backups` add to the patterns above, and the others replace. `user` is only
given at the top. A pattern may use `*` and `?`, and a backslash makes the next character literal. Put
a word with spaces in double quotes, which go around the whole word. A comment is a line that begins
with `#`, or follows a `#` that stands alone. Any other word that begins with `#` is refused unless it's
quoted, except for the pattern `#*#`.

Run the survey as an account that can read all the web folders. With `user`, it has to read the
folders above them too, to see their access control lists. What it can't read is reported.

## What's proved, and what isn't

The scan makes a picture of the disk, and `resolve` defines what the server answers from it. The
proofs are about those two, on runs that don't stop with a panic.

Proved of the list and the findings:
- An address is answered by the mapping with the longest prefix of whole names, and by no other.
- In any one folder, a name leads only to the file of that name, or of that name and a listed
  extension, and never to a file whose name is denied. Matching names with `deny` lines is only tested.
- The address in each line that `list` prints, read back as a request, leads to the path that ends
  that line. How a path is spelled, and the two fields in between, are only tested.
- Every page or listing that a mapping serves is in the list, at one or more of that mapping's
  addresses, whatever the links. That the list has its other addresses too is only tested.
- Each of those listings has a finding, and so does each backup that's recognized at a listed address.
  The finding names the mapping's department and `map` line. Recognizing backups is only tested, and
  so is finding those that are open only at addresses which a loop leaves out.
- The survey counts a page as hidden only at an address where its own mapping would serve it, a longer
  prefix matches, and the answer isn't that page. Finding every hidden page, and turning them into
  findings, are only tested.
- Each finding goes to the report of the department that it names, and to no other. That it stays
  there when `--record` adds the changes is only tested.

Proved of the changes, for one run at a time:
- A trial gives reports only if it has read a whole record.
- A record reads back just as it was written. That today's addresses get into the saved record, with
  their departments and paths, is only tested.
- An address is counted as lost only if it was recorded, and is now known to lead to no page, even after
  a redirect. Every other recorded address still leads to a page, or depends on something unsurveyed and
  stays recorded.
- A finding is counted as new exactly when it's found today and wasn't recorded.
- A recorded finding that isn't found today is counted as gone, unless one of its mappings has a
  "Couldn't be surveyed" finding. Then it stays recorded. Which mappings a finding has is only tested.
- Each new finding and lost address goes to its department's report. Who is told of a gone finding is
  only tested.
- The same survey, compared with the record that it left, has nothing new, gone or lost. After
  `--department`, it has nothing for that department, and for the others just what it had before. That
  an unchanged disk gives the same survey is only tested.
- Of the addresses that were already recorded, `--department` keeps all that the whole run would keep.

Proved of what's written:
- Only `report --out` and `report --record` write files, and only after their checks for web folders
  have passed. That the checks are right, and are about the files that are then written, is only tested.
- With `--department` and `--out`, no other department's report is saved.
- The record is saved last, and not at all if writing a report or the totals fails, or in a trial.

Checked on every run: each name in an address that `list` prints is one that a request can spell.

Only tested, besides those:
- That every report that's due is printed or saved, its text, its file's name, and the exit codes.
- That the picture and `resolve` match the real disk. test/model.py compares the list and the reports
  with a plain model on 1,000 random sites, which have links, odd names, wildcards and a `user`. The
  model works out the addresses, listings, backups, hidden pages and loops by itself, and the kernel
  follows its links. test/kernel.py tries Linux's limits.
- That each loop is reported once, that no link is named in two, and that a loop's list ends.
- That the limit keeps the right ways, says so when it cuts the list, and loses no finding. Drawn sites
  are surveyed with a small limit and with none, and test/fan_out.py tries real links. The drawn test
  leaves out a backup or a hidden page that shows only at an address that a loop leaves out. If two such
  addresses are equally long, either may be taken, with or without the limit.
- That each department is told of what couldn't be surveyed, but not of a folder that it has handed over.
- What the reports say of changes. test/weeks.py changes 300 random sites and their rules over four
  weeks, and compares each report with a plain model of the record.
- That `--department` gives the whole run's report word for word, refuses what that refuses, and leaves
  the other reports' files alone. test/departments.py compares the reports on 200 changing sites.
- That runs take turns, so that no change is missed or told twice. A run is paused before each of its
  file operations while another goes ahead, and test/overlap.py holds up, kills and crowds real ones.
  No test has runs of two users, or on two machines.
- That a record which is cut short or damaged is refused, and that a failing disk leaves a whole one.
- Keeping reports and the record off the rules file and each other, and out of the web folders, which
  test/out.py tries with real links. No test makes a second mount of a folder, so a link stands in for one.
- Reading the rules, matching patterns and permissions. Those are compared with the rules of acl(5),
  and no test runs as another user or asks a real web server.
