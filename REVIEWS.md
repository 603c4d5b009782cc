# Reviews

## 2027-01-08, at 909c84b

I read the code, and tried the built program on:
- `--department`, `--out` and `--record` with odd names and paths, links, and a full or closed output
- records that were cut short, doubled, or replaced during a run, and the program's output as its input
- 269 odd file names through `list`, `resolve` and the record, and 1,500 runs on folders that kept changing
- modes and an access control list, 1,000 and 1,001 ways in, and loops that meet backups or hidden pages
- 200,000 files in one folder, 200,000 broken or looping links, 20,000 mappings, and 10,000 folders with
  links to their neighbors. Each took under 5 seconds.

I didn't try a second mount, or a folder whose permissions keep the survey out.

### One bug

**A loop takes an open backup out of the report, and `--record` then calls it gone.**

    mkdir -p art shared/v1
    touch art/index.html shared/index.html shared/v1/index.html
    ln -s ../shared art/shared
    ln -s v1 shared/site.old
    echo 'map /art art art' > rules
    survey report rules --record last    # shared/site.old is open at /art/shared/site.old/
    ln -s ../../art shared/v1/home
    survey report rules --record last
    survey resolve rules /art/shared/site.old/

The second report should have the backup as before, and the new loop. Nothing was closed, and `resolve`
still serves the address. By NOTES.md, a backup counts by a link's name, and no open backup is missing
from the reports (rule 3). A loop may take addresses off the list, but the only backup's name that's
excused is one like `site.old -> .`, which is a loop by itself.

The program says `1 finding (1 new, 1 gone)`, has no section of backups, and puts shared/site.old under
"Findings that are gone". The backup is missing without `--record` too. The harm is small, since the
link is named in the loop's finding, and its pages are listed at /art/shared/v1/.

### For the owner to decide

These follow from what README.md or NOTES.md says, or leaves open, but could hurt. The worst is first.

1. **Runs that overlap can leave a lost address untold for good.** Start with a record, and 20,000 backups
   in art. Start `report rules --record last --department art`, and leave its output unread, as a pager
   does. Add law/new.html, and do the weekly run. Let art's run finish, and delete law/new.html. The next
   weekly run tells law `0 addresses lost`. And when art and law each have a new backup and ask at once,
   the next weekly run tells of one as new again, in 20 tries of 20. Nothing warns of either. NOTES.md
   says that runs don't take turns, but its rule 9 says that no change goes untold. Which should hold?
2. **A mapping's list has no limit.** Take 200 mappings `map /dN www/dN dN`, with 100 files each. A report
   with `--record` takes 0.4 seconds and under 50 MB. Give each folder a link `home -> ..`, and each
   department lists the whole campus, in 31 seconds and 2.9 GB. At that rate, 300,000 files would need
   over 40 GB.
3. **One editor's link stops everyone's saved reports.** With art/ beside the reports' folder, after
   `ln -s .. art/up`, `--out o` is refused with "o is in a web folder". So is a record there, for any
   department. The refusal is right, but it names neither the link nor its department.
4. **A request can replace changes that nobody has read.** Delete art/fees.html, and do the weekly run.
   Then run `--department art` with the same `--out` and `--record`. The lost address is now in no report.
5. **A loop makes a hidden page's finding "gone".** In the bug's site, call the link `now` in place of
   `site.old`, and add shared/v1/fees.html and `map /art/shared/now law law`. Once `home` is made, both
   departments are told that the finding is gone, though /art/shared/now/fees.html is still taken.
6. **One unsurveyed link holds all of a mapping's findings.** With `art/cpu -> /proc/cpuinfo`, a deleted
   art/config.php.bak isn't called gone. When another is made under that name, it isn't called new.
7. **`list` says nothing of a mapped folder that's missing.** It leaves that mapping out, and exits
   with 0. Only `report` tells of it.
8. **Some common backups match no built-in pattern:** config.php.bak.gz, config.php.bak2, index.bak.html,
   `index - Copy.html` and site_old/ get no finding.

Two other gaps behave as NOTES.md says: an address that breaks after it has become a redirect isn't
called lost, which the owner has settled, and the open question of an address that changes departments.

## 2027-01-08, a second look, at 39186e0

I read the code, and tried the built program where the first review didn't:
- folders, records and reports whose permissions keep the survey out. For that I stayed root, and ran it
  under `setpriv --bounding-set=-dac_override,-dac_read_search`. On 3,000 random sites with one or two
  folders shut, no address was called lost, and the list never changed without exit code 3.
- 2,409 runs with `--out` and `--record`, each with one system call failing, as on a bad disk or a stale
  NFS mount, or with a kill. None called anything lost or gone, or gave a wrong report with code 0 or 1.
- rules with comments, CRLF or other scripts' characters, and rules read through a link or a pipe
- odd names for the folder of the rules, a renamed department, and the modes of files that are replaced
- 20,000 departments with `--out` (12 seconds), and 21,000 files in folders 1,000 deep (13 seconds)

I didn't try a second mount, or a disk that ignores case, and didn't check what README.md calls proved.

### Two bugs

**1. One department's shut folder is charged to another, whose changes then go untold.**

Run the survey as an account that modes apply to.

    mkdir -p www/art
    touch www/index.html www/index.html~ www/art/index.html
    printf 'map / www central\nmap /art www/art art\n' > rules
    survey report rules --record last
    chmod 0 www/art
    rm www/index.html~
    survey report rules --record last
    touch www/index.html~
    survey report rules --record last

Only art should be told that www/art couldn't be surveyed. The folder is handed over, so nothing in it
can change central's list or findings, and a finding belongs to the department that it concerns (rule 6
in NOTES.md). Central should be told that its backup is gone, and then that there's a new one.

The program also gives central a new finding, "Couldn't be surveyed, so this report is incomplete", for
www/art. Central's second report says `0 gone`, and its third lists the open backup with `0 new`. That
lasts for as long as any one handed-over folder is shut. With `--department art`, standard error says
"couldn't survey all the folders of central", though the only such folder is art's own.

**2. Reports and the record are saved where a link makes them public, if the link couldn't be surveyed.**

    mkdir art o
    touch art/index.html art/db.sql.bak
    echo 'map /art art art' > rules
    ln -s /proc/self/root$PWD/o art/r
    survey report rules --out o --record o/last
    ls art/r/    # art.txt  last

The run should be refused with 2 and write nothing, as it is with `ln -s ../o art/r`. NOTES.md refuses a
report at or below what a link leads to, "even one that doesn't exist yet or couldn't be surveyed".

The program saves both, so the list of open backups is at /art/r/art.txt. It exits with 3, but says only
that /proc couldn't be surveyed. The report is also saved with `art/r -> ../priv/l` and `priv/l -> ../o`,
when the survey may not enter priv. The harm is small, since it takes an odd link. The survey can't always
know where one leads, so the owner may prefer to narrow the promise.

### For the owner to decide

These follow from what README.md or NOTES.md says, or leaves open, but could hurt. The worst is first.

1. **A comment with no space after its `#` can hide open backups.** `deny *.inc #include files` also denies
   the name `files`. With art/files/db.sql.bak there, the report has `0 findings`, and exits with 0.
2. **A trial with a mistyped record gives the all-clear.** On a site with no findings, change `map /art`
   to `map /arts`. With `--record last --trial`, every address is lost. With `--record lsat --trial`, or
   a record in a folder that doesn't exist, it's `0 addresses lost` and code 0. Nothing says that there
   was no record to compare with.
3. **A department whose whole site is shut to the server gets a clean report.** With `user 33 33` and
   `chmod 700 art`, it's `0 addresses served, 0 findings` and code 0. Only a record would tell of it.
4. **A department that has left keeps its last report in `--out` for good.** Whoever sends on the folder's
   files sends the same changes every week. If it was only renamed, that report calls its backups gone,
   while they're still open under the new name.
5. **A second `extensions` line replaces the first without a word.** With `extensions .html` and then
   `extensions .php` at the top, /art/a is left off the list for art/a.html.
6. **A loop can be called gone because it couldn't be seen.** Take `art/law -> ../law`,
   `law/private/art -> ../../art` and `deny private`. Shut the survey out of law/private, and art's loop is
   gone, with code 0. Let it in again, and the loop is new.
7. **Denied folders are still read in full.** With `deny .snapshot`, and 50 snapshots of 20,000 files in
   there, a report takes 4.3 seconds and 240 MB. Without the snapshots it takes 0.1 seconds and 13 MB.
