# Notes

## Open questions
The reviews left the behaviors under "What could mislead you" in README.md for the owner to decide. Only
the one about addresses that the record drops has been settled, and it stays.

## Rules that must always hold
1. Every listed address leads to exactly the file shown beside it.
2. The longest matching prefix wins, and a prefix matches only whole names: /art never takes /arts.
3. Nothing that the public can fetch is missing from the list, and no open backup or raw listing is
   missing from the reports, whatever the loops. However links fan out, each mapping lists every page
   and listing that it serves at least once, no finding is lost, and a list that the limit cut says so.
4. A page is called hidden only if another mapping really takes its address. One that loses them all is
   reported, unless its folder was handed over.
5. A link loop is reported once, and never makes the list endless. No link is named in two loops.
6. Each finding is in the report of the department that it concerns, beside the responsible rule.
7. The survey changes nothing in the web folders, and says so when it couldn't see all of them.
8. An address is called lost only if it really leads to no page now, however loops or the limit shape
   the list.
9. No change goes untold: each new finding and lost address reaches its department before the record
   forgets it. Surveying an unchanged site again tells of nothing new, gone or lost. However runs that
   save the same record overlap, their reports and record are as if one ran wholly after the other.
10. The report that `--department` gives is, word for word, what the same run without it would have
    given that department. Other departments' report files are neither created nor changed.

## Other rules that a user would notice
- **Answers.** An exact file comes first, then a folder, which redirects to its address with a slash, and
  then the extensions. Names are case-sensitive. Pipes, sockets and devices aren't served, and a mapping
  has to name a folder. `deny` looks at names as the address spells them, so a link with another name
  gets past it.
- **Links** are followed wherever they lead, except into /proc and /sys, which count as not surveyed. As
  on Linux, an address that takes more than 40 links, or a path over 4,095 bytes, isn't served. A folder
  whose index page is cut off in that way shows no listing.
- **The list** has each address in one spelling, percent-encoded, and has no redirects. Paths show control
  characters, backslashes and bytes that aren't UTF-8 as `\xNN`. A file that changes while the survey
  runs may be seen either way.
- **A backup** counts by a link's name, its target's, or that of a folder above the target which doesn't
  hold the mapping's own. A whole folder such as .git is one finding. A mapped folder counts by its own
  real name, at all of its mapping's addresses if it has any, and backups inside it keep their own
  findings. A link that's a loop by itself, such as `site.old -> .`, counts only if a listed address
  passes it. A backup is open if any address that passes it is served, even by going on round a loop to
  a live page. An unlisted address in its finding isn't added to the list or the totals.
- **Who is told.** Each department that serves a backup or a listing is told of it. A loop or a broken link
  goes only to the nearest mapping, or the first in the rules if several are as near. A ring of links
  outside the web folders goes to the nearest that leads into it.
- **Loops.** A loop's link that leads to the folder that really holds it, or to one above that, is a loop by
  itself. With those links set aside, folders that can all reach each other are one loop, whose finding
  names all of its links. So is a ring of links that only lead to each other, and a link into one is
  broken. For the list, no link is set aside, and a loop that `deny` cuts takes no address off that
  mapping's. Such a loop is still reported, unless all of its links are out of reach.
- **The limit** counts ways that another mapping hides, but not those that a loop leaves out, and a link to
  a link counts as one. Among ways with as many names, the first by name are kept. A way past the limit
  counts as turned away, even if an address on it is listed so that nothing is lost. A finding's
  addresses, and its count of others, leave out those that were turned away. Only the folder where a way
  was stopped has a "Couldn't be surveyed" finding, and not those below it.
- **A hidden page** is reported at each address that it loses, with one that still works, if any. An address
  that a loop leaves out is named only for a page that the mapping's other addresses don't serve. A
  department is also told when it hides another's pages, or its own.
- **A folder is handed over** to a mapping of the very folder that a shorter prefix would have reached, and
  that hides nothing, whatever its settings. If the folder couldn't be surveyed, only that mapping is
  told, unless it could change the other's list or findings: a link of that one's leads there, even at the
  handed-over address, or it would try the folder's name as an index page or with an extension.
- **A web folder,** where reports and the record are refused, is a mapped folder, or anything at or below
  what a link there leads to, even if that doesn't exist yet or couldn't be listed. A link that `deny`
  refuses doesn't count, and one that couldn't be followed to its end counts only as far as it got. A
  second mount of a surveyed folder counts as that folder.
- **`--out`** is created if its parent exists, and is refused if a report would replace the rules. Each report
  is replaced whole, never through a link.
- **The record's file** may be in the `--out` folder, but saving it fails if a link there leads it out. No
  other folder is created for it. A link, a folder, a pipe or a device is "not a record". A trial refuses
  whatever a real run would, and a refused place is told before a missing record.
- **The record** leaves out just the addresses of listings, and those at which a backup is open. It's saved
  even by a survey that couldn't see everything. It knows a mapping by its prefix, even if its folder or
  department changes. With `--department`, an address of that department's that another now lists is
  recorded under the other. So one that changes departments and then breaks is told to the new one, and
  to the old one too if that has had no report in between.
- **Lost addresses** are counted in their heading as addresses, and not as pages. No rule is shown for one
  that no prefix matches.
- **Turns.** A run waits only once it has nothing to refuse, and waiting runs go in no set order. If another
  has had a turn since it started, it surveys again, with the rules as they are then, unless they came
  through a pipe. A run that can't save its record, as in a folder that's missing or read-only, takes no
  turn. It gives its reports, and then exits with 3.
- **With `--department`,** standard error has one line for each other department whose folders couldn't all
  be surveyed, and gives no paths.
