# Reviews

## 2027-01-08, at 909c84b

I read the code, and tried the built program on:
- `--department`, `--out` and `--record` with odd names and paths, links, and a full or closed output
- records that were cut short, doubled, or replaced during a run, and the program's output as its input
- 269 odd file names through `list`, `resolve` and the record, and 1,500 runs on folders that kept changing
- modes and an access control list, 1,000 and 1,001 ways in, and loops that meet backups or hidden pages
- 200,000 files in one folder, 200,000 broken or looping links, 20,000 mappings, and 10,000 folders with
  links to their neighbors. Each took under 5 seconds.

I didn't try a second mount, or a folder whose permissions keep the survey out.

### One bug

**A loop takes an open backup out of the report, and `--record` then calls it gone.**

    mkdir -p art shared/v1
    touch art/index.html shared/index.html shared/v1/index.html
    ln -s ../shared art/shared
    ln -s v1 shared/site.old
    echo 'map /art art art' > rules
    survey report rules --record last    # shared/site.old is open at /art/shared/site.old/
    ln -s ../../art shared/v1/home
    survey report rules --record last
    survey resolve rules /art/shared/site.old/

The second report should have the backup as before, and the new loop. Nothing was closed, and `resolve`
still serves the address. By NOTES.md, a backup counts by a link's name, and no open backup is missing
from the reports (rule 3). A loop may take addresses off the list, but the only backup's name that's
excused is one like `site.old -> .`, which is a loop by itself.

The program says `1 finding (1 new, 1 gone)`, has no section of backups, and puts shared/site.old under
"Findings that are gone". The backup is missing without `--record` too. The harm is small, since the
link is named in the loop's finding, and its pages are listed at /art/shared/v1/.

### For the owner to decide

These follow from what README.md or NOTES.md says, or leaves open, but could hurt. The worst is first.

1. **Runs that overlap can leave a lost address untold for good.** Start with a record, and 20,000 backups
   in art. Start `report rules --record last --department art`, and leave its output unread, as a pager
   does. Add law/new.html, and do the weekly run. Let art's run finish, and delete law/new.html. The next
   weekly run tells law `0 addresses lost`. And when art and law each have a new backup and ask at once,
   the next weekly run tells of one as new again, in 20 tries of 20. Nothing warns of either. NOTES.md
   says that runs don't take turns, but its rule 9 says that no change goes untold. Which should hold?
2. **A mapping's list has no limit.** Take 200 mappings `map /dN www/dN dN`, with 100 files each. A report
   with `--record` takes 0.4 seconds and under 50 MB. Give each folder a link `home -> ..`, and each
   department lists the whole campus, in 31 seconds and 2.9 GB. At that rate, 300,000 files would need
   over 40 GB.
3. **One editor's link stops everyone's saved reports.** With art/ beside the reports' folder, after
   `ln -s .. art/up`, `--out o` is refused with "o is in a web folder". So is a record there, for any
   department. The refusal is right, but it names neither the link nor its department.
4. **A request can replace changes that nobody has read.** Delete art/fees.html, and do the weekly run.
   Then run `--department art` with the same `--out` and `--record`. The lost address is now in no report.
5. **A loop makes a hidden page's finding "gone".** In the bug's site, call the link `now` in place of
   `site.old`, and add shared/v1/fees.html and `map /art/shared/now law law`. Once `home` is made, both
   departments are told that the finding is gone, though /art/shared/now/fees.html is still taken.
6. **One unsurveyed link holds all of a mapping's findings.** With `art/cpu -> /proc/cpuinfo`, a deleted
   art/config.php.bak isn't called gone. When another is made under that name, it isn't called new.
7. **`list` says nothing of a mapped folder that's missing.** It leaves that mapping out, and exits
   with 0. Only `report` tells of it.
8. **Some common backups match no built-in pattern:** config.php.bak.gz, config.php.bak2, index.bak.html,
   `index - Copy.html` and site_old/ get no finding.

Two other gaps behave as NOTES.md says: an address that breaks after it has become a redirect isn't
called lost, which the owner has settled, and the open question of an address that changes departments.
