# Every Address We Serve

At a university, editors drop files into folders, and a web server exposes those folders by rules that
nobody sees as a whole. `survey` reads the rules and the folders, and lists every address that the server
answers. It tells each department about its pages that another mapping hides, its editor backups that
are open to the public, its folders that show a raw listing, and its link loops and broken links. The
responsible rule is beside each finding. The program runs on Linux, and only reads the web folders.

## A first report

You describe the server in a rules file. This one is example/campus.rules:

    extensions .html
    deny .ht*

    map /         www      central
    map /physics  physics  physics
    map /history  history  history
      listing off

Each `map` line serves a folder at a prefix, and names the department that looks after it. From the top
of the project, build the program and ask for the reports:

    stet build
    tmp/main report example/campus.rules

It prints a report for each department. The paths are absolute, and are shortened here.

    == central: 3 addresses served, 1 finding
    line 4: map / www central

    Pages hidden by another mapping (1)
      …/example/www/physics/open-day.html
        /physics/open-day.html is not found
        /physics/open-day is not found
        no address leads to it
        rule, line 4: map / www central
        rule, line 5: map /physics physics physics

    == physics: 7 addresses served, 3 findings
    line 5: map /physics physics physics

    Backups and leftovers open to the public (1)
      …/example/physics/index.html~
        at /physics/index.html~
        rule, line 5: map /physics physics physics
        rule, built in: backups *~

    Mappings that hide another department's pages (1)
      /physics/
        hides 1 page of central
        rule, line 5: map /physics physics physics
        rule, line 4: map / www central

    Folders that show a raw listing (1)
      …/example/physics/labs
        at /physics/labs/
        rule, line 5: map /physics physics physics
        rule, built in: index index.html
        rule, built in: listing on

    == history: 3 addresses served, 0 findings
    line 6: map /history history history

You can install tmp/main under the name `survey`. Run it as an account that can read all the web
folders. It reports whatever it can't read.

## The rules file

The format is the program's own. It doesn't read Apache's or nginx's files.

| Line | Meaning | Default |
|-|-|-|
| `map PREFIX FOLDER DEPARTMENT` | Serve FOLDER at PREFIX. A relative folder starts at the rules file's | |
| `index NAME...` | A folder's index pages, in the order that they're tried | `index.html` |
| `extensions .EXT...` | Endings that an address may leave out, in the order that they're tried | none |
| `listing on` or `off` | Whether a folder with no index page shows its names | `on` |
| `deny PATTERN...` | Refuse any address with such a name after its prefix | none |
| `backups PATTERN...` | More names to report as backups, whatever their case | `*~`, `#*#`, `*.bak`, `*.swp`, `.git` and others |
| `user UID GID...` | The server's account, so that modes and access control lists count | it may read everything |

Lines above the first `map` apply to every mapping. Lines that are indented under a `map` apply to
that one, where `deny` and `backups` add to the patterns above, and the others replace. `user` is only
given at the top. With it, the survey also has to read the folders above the web folders, to see their
access control lists.

A pattern may use `*` and `?`, and a backslash makes the next character literal. Put a word with spaces
in double quotes, which go around the whole word. A comment is a line that begins with `#`, or follows a
`#` that stands alone. Any other word that begins with `#` is refused unless it's quoted, except for the
pattern `#*#`.

## The commands

    tmp/main report example/campus.rules --out tmp/reports
    tmp/main list example/campus.rules
    tmp/main resolve example/campus.rules /physics/open-day

- `report` prints every department's report. With `--out`, it saves each one in that folder as
  DEPARTMENT.txt, and prints only the totals.
- `list` prints a sorted line for each address. Tabs separate the address, how it's reached (`name`,
  `extension`, `index` or `listing`), the department and the real path.
- `resolve` shows what one address leads to, and by which rules.

| Exit code | Meaning |
|-|-|
| 0 | All is well. |
| 1 | `report` found something, or `resolve`'s address isn't served. |
| 2 | The command or the rules were refused. Nothing was written. |
| 3 | Something couldn't be read or written, or the limit below cut the list. |

Reports name open backups, so `--out` is refused in a web folder, or where a link in one leads. But the
survey can't know where a link leads if it couldn't follow it to its end, as through /proc or a folder
that it may not enter. Reports and the record can't be kept from such a place. The run exits with 3, and
names what it couldn't survey, so check that link by hand.

A million files with two million addresses take 10 to 20 seconds and 1.4 GB.

## What changed since the last survey

With `--record`, a run compares today's survey with the record in a file, and then saves today's there.
The first time, the file is missing, and every finding is new. A weekly run looks like this:

    tmp/main report example/campus.rules --out tmp/reports --record tmp/last

A trial shows what new rules would change, and leaves the record alone. It's refused if there's no
record to compare with. It still writes reports, so give it another `--out`, or none. The rules in
example/new.rules deny `*~`, and move history to /past:

    tmp/main report example/new.rules --out tmp/trial --record tmp/last --trial

The totals show that physics's backup would be closed, and that history's old addresses would break:

    central: 3 addresses served, 1 finding (0 new, 0 gone), 0 addresses lost
    physics: 6 addresses served, 2 findings (0 new, 1 gone), 0 addresses lost
    history: 3 addresses served, 0 findings (0 new, 0 gone), 3 addresses lost

Each change is told once, so send the reports on before the next run replaces them. With `--record`,
the exit code is 1 only for a new finding or a lost address, and 3 still comes first.

- **New findings** come first in their section, marked `new since the last survey`. A finding is the
  same as before if its department, its section, its subject and the prefixes of its `map` lines are.
  So one whose real path changes, as when a folder is renamed, counts as gone and new.
- **Lost addresses** were listed for a page that wasn't a backup or within one, and now lead to no
  page, directly or by the redirect to their slash. Any page will do, but a listing won't. The
  department that served them is told, with today's answers and rules, and where the page is now.
- **Gone findings** come last, and aren't counted among the findings.
- **What couldn't be seen** stays recorded until a survey can tell. An address isn't lost while its
  answer depends on something unsurveyed, and a finding isn't gone while a mapping that was beside it
  has a "Couldn't be surveyed" finding.

A department that has left the rules gets a last report if it has anything lost or gone.

The record names open backups, so it's refused in a web folder, as a report is. It's also refused if
it would be the rules or a report, or if the file is a link or isn't a whole record. It's replaced whole,
once all the reports and totals are written. With 300,000 files, a run takes about 10 seconds and 750 MB,
and the record has 50 MB. If all of their addresses are lost at once, it takes 13 seconds and 1.3 GB.

Runs that save the same record take turns. One that has to wait says so on standard error, and surveys
again when its turn comes. A run whose output is left unread, as in a pager, keeps the others waiting,
but a killed one doesn't, and a trial never waits. During its turn, a run has a hidden file beside the
record. If it's killed, the next run removes that.

## One department's report

A department that has tidied its folders can have a fresh report at once:

    tmp/main report example/campus.rules --department physics
    tmp/main report example/campus.rules --department physics --out tmp/reports --record tmp/last

It's word for word the report that the whole run would give it. `--out` saves only physics.txt, and prints
only its totals. `--record` brings that department's part of the record up to date, unless it's a trial,
so the weekly run doesn't tell it the same things again, and still tells the others theirs.

The name has to match exactly, case included. It's a department in the rules or, with `--record`, one
that has left them and is due a last report. Any other is refused, as is all that the whole run refuses.

That report alone decides between exit codes 0 and 1. Every folder is still surveyed, so the run takes
about as long, and exits with 3 whoever's folder couldn't be. If it's another department's, standard
error names that department.

## What the list leaves out

Every page and listing that a mapping serves is listed at least once, but not always at every address.
`resolve` answers every address, listed or not.

**In a loop,** an address is left out if it enters a folder twice, or follows more than one of the
links among folders that can all reach each other, even though it works. A page or a listing that has
no other address in its mapping gets one of those. A backup that's open only at such addresses is still
reported, with one of them.

**Where links fan out,** there's a limit on the ways into a folder, which are its addresses. Ways that
pass at most one link after the prefix are all kept. Of the others, each mapping keeps 1,000 into any
one folder, those with the fewest names first, and the same ones on every run. It goes past that only
for a page, a listing or a finding that would be lost. Each folder where a way was turned away is
reported as not surveyed, `list` says so on standard error, and both commands exit with 3. Forty folders
in a row, each with two links to the next, take 3 seconds and 130 MB.

## What could mislead you

A survey can look cleaner than the site is:
- A second `extensions` line replaces the first without a word, and so does a second `index` line. Put
  all the endings or names on one line.
- `list` says nothing of a mapped folder that's missing, and exits with 0. Only `report` tells of it.
- Some common backups match no built-in pattern, such as config.php.bak.gz, config.php.bak2,
  index.bak.html, `index - Copy.html` and site_old/. Add your own with `backups`.
- If `user` may not enter a department's folder at all, its report has 0 addresses and 0 findings.

The changes can be wrong, late or missed:
- A new loop can make a hidden page's finding "gone", though the address is still taken, since the loop
  leaves that address out.
- A loop is called gone if one of its links is in a denied folder that the survey can no longer read.
- One link that can't be surveyed, as into /proc, keeps all of its mapping's findings from being called
  gone. A backup that's deleted and made again meanwhile isn't called new.
- The record drops an address that still works but is no longer listed, such as one that now redirects to
  its slash, or that a loop or the limit leaves out. If it breaks later, it isn't called lost.
- A run with `--department` and the weekly `--out` replaces that department's report, even if nobody has
  read the changes in it.
- The last report of a department that has left stays in `--out` until you remove it. If the department
  was only renamed, that report calls its backups gone, though they're open under the new name.

One editor can slow or stop everyone's survey:
- A link such as `up -> ..` can make the reports' folder public. `--out` and `--record` are then refused
  there, and the message doesn't name the link.
- A mapping's whole list has no limit. If 200 departments with 100 files each all link to the folder
  above them, each lists the whole campus, which takes about 30 seconds and 3 GB.
- Denied folders are still read in full, so a large `.snapshot` costs time and memory.

## What's proved

The scan makes a picture of the disk, and `resolve` defines what the server answers from it. The
proofs are about those two, on runs that don't stop with a panic. `stet prove` checks them.

About the list and the findings:
- An address is answered by the mapping with the longest prefix of whole names, and by no other.
- In any one folder, a name leads only to the file of that name, or of that name and a listed
  extension, and never to a file whose name is found to be denied.
- The address in each line that `list` prints, read back as a request, leads to the path that ends
  that line.
- Every page or listing that a mapping serves is in the list, at one or more of that mapping's
  addresses, whatever the links.
- Each of those listings has a finding, and so does each backup that's recognized at a listed address.
  The finding names the mapping's department and `map` line.
- The survey counts a page as hidden only at an address where its own mapping would serve it, a longer
  prefix matches, and the answer isn't that page.
- When findings are shared out, each goes to the report of the department that it names, and to no other.

About the changes, for one run at a time:
- A record reads back just as it was written, and a trial gives reports only if it has read a whole one.
- An address is counted as lost only if it was recorded, and is now known to lead to no page, even after
  a redirect. Every other recorded address still leads to a page, or depends on something unsurveyed and
  stays recorded.
- A finding is counted as new exactly when it's found today and wasn't recorded.
- A recorded finding that isn't found today is counted as gone, unless one of its mappings has a
  "Couldn't be surveyed" finding. Then it stays recorded.
- Each new finding and lost address goes to its department's report.
- The same survey, compared with the record that it left, has nothing new, gone or lost. After
  `--department`, it has nothing for that department, and for the others just what it had before.
- Of the addresses that were already recorded, `--department` keeps all that the whole run would keep.

About what's written:
- Only `report --out` and `report --record` write files, and only after their checks for web folders
  have passed.
- With `--department` and `--out`, no other department's report is saved.
- The record is saved last, and not at all if writing a report or the totals fails, or in a trial.

One rule is checked on every run instead: each name in an address that `list` prints is one that a
request can spell.

## What's only tested

`stet test --scripts` runs the tests in src/ and the scripts in test/. These things have no proof:

- **That the picture and `resolve` match the real disk.** test/model.py compares the list and the reports
  with a plain model on 1,000 random sites, and test/kernel.py tries Linux's limits.
- **Reading the rules, and matching patterns and permissions.** That includes which names are denied.
  Permissions are compared with the rules of acl(5).
- **The rest of the list.** That is how a path is spelled, the two fields in the middle of a line, and
  that a page's other addresses are there too.
- **Finding things.** That is recognizing backups, finding those that are open only at addresses which a
  loop leaves out, and finding and reporting hidden pages. It's also that each loop is reported once and
  ends, that no link is named in two, and who is told of what couldn't be surveyed.
- **The limit,** which has to keep the right ways, say when it cuts the list, and lose no finding. Drawn
  sites are surveyed with a small limit and with none, and test/fan_out.py tries real links. The drawn
  test skips a backup or a hidden page that shows only at an address that a loop leaves out, since
  either of two equally long addresses may be taken there.
- **The reports themselves.** That is that each one that's due is printed or saved, its text, its file's
  name and the exit codes, and that a finding stays in its report when `--record` adds the changes.
- **What's recorded and told.** That is that today's addresses get into the record with their departments
  and paths, which mappings a finding has, who is told of a gone one, and that an unchanged disk gives
  the same survey. test/weeks.py compares four weeks of 300 random sites with a plain model.
- **That `--department` gives the whole run's report word for word,** refuses what that refuses, and
  leaves the other reports' files alone. test/departments.py compares them on 200 changing sites.
- **That runs take turns,** so that no change is missed or told twice. A run is paused before each of its
  file operations while another goes ahead, and test/overlap.py holds up, kills and crowds real ones.
- **That a damaged record is refused,** and that a failing disk leaves a whole one.
- **That the checks of places are right,** and are about the files that are then written. They keep
  reports and the record off the rules and each other, and out of the web folders. test/out.py tries
  them with real links.

No test asks a real web server, runs as another user or on two machines, or makes a second mount of a
folder, for which a link stands in.
