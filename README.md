# Every Address We Serve

`survey` turns a web server's folders and path mappings into the full list of addresses that it
serves. It tells each department about its pages that another mapping hides, its editor backups that
are open to the public, its folders that show a raw listing, and its link loops and broken links,
with the responsible rule beside each. It runs on Linux, and only reads the web folders.

## Running it

    stet build    # writes tmp/main, which you can install as `survey`

    tmp/main list example/campus.rules
    tmp/main report example/campus.rules
    tmp/main report example/campus.rules --out tmp/reports
    tmp/main resolve example/campus.rules /physics/open-day

- `list` prints a sorted line for each address, with tabs between the address, how it's reached
  (`name`, `extension`, `index` or `listing`), the department and the real path.
- `report` prints every department's report. With `--out` it saves each as DEPARTMENT.txt.
- `resolve` shows what one address leads to, and by which rules.

A finding looks like this, with the path shortened here:

    Pages hidden by another mapping (1)
      …/example/www/physics/open-day.html
        /physics/open-day.html is not found
        /physics/open-day is not found
        no address leads to it
        rule, line 4: map / www central
        rule, line 5: map /physics physics physics

The exit code is 0 if all is well, 1 if `report` found something or `resolve`'s address isn't served,
2 if the command or the rules were refused, and 3 if something couldn't be read or written. A million
files with two million addresses take about 10 seconds and 1.4 GB.

## The rules file

| Line | Meaning | Default |
|-|-|-|
| `map PREFIX FOLDER DEPARTMENT` | Serve FOLDER at PREFIX. A relative folder starts at the rules file's | |
| `index NAME...` | A folder's index pages, in the order that they're tried | `index.html` |
| `extensions .EXT...` | Endings that an address may leave out, in the order that they're tried | none |
| `listing on` or `off` | Whether a folder with no index page shows its names | `on` |
| `deny PATTERN...` | Refuse any address with such a name after its prefix | none |
| `backups PATTERN...` | More names to report as backups, whatever their case | `*~`, `#*#`, `*.bak`, `*.swp`, `.git` and others |
| `user UID GID...` | The server's account, so that modes and access control lists count | it may read everything |

Lines above the first `map` apply to every mapping. Lines that are indented under a `map` apply to
that one, where `deny` and `backups` add to the patterns above, and the others replace. `user` is only
given at the top. A pattern may use `*` and `?`. Put a word with spaces in double quotes. A comment is
a line that begins with `#`, or follows a `#` that stands alone.

Run the survey as an account that can read all the web folders. What it can't read is reported.

## What's proved, and what isn't

Proved, about the survey's picture of the disk:
- An address is answered by the mapping with the longest prefix of whole names, and by no other.
- In any one folder, a name leads only to the file of that name, or of that name and a listed
  extension, and working backward from that file tries that name. The file's name is never one that a
  `deny` line was found to match. Getting to the right folder is only tested.
- `list`, `resolve` and `report` without `--out` only read files.

Checked on every run, with a proof that the check can't be skipped:
- Every address that the survey keeps resolves forward to the file or folder kept with it.
- A page is called hidden only at an address that doesn't resolve to it.

Only tested:
- That the picture and the forward rules match the real disk, that nothing public is missed, and what
  the list and the reports print. test/model.py compares these with a plain model on random sites,
  where the kernel follows the links.
- That each loop is reported once and its list ends.
- Reading the rules, matching patterns, permissions, and keeping reports out of the web folders.
