# Notes

## Open questions
None.

## Rules that must always hold
1. Every listed address leads to exactly the file shown beside it.
2. The longest matching prefix wins, and a prefix matches only whole names: /art never takes /arts.
3. Nothing that the public can fetch is missing from the list, and no open backup or raw listing is
   missing from the reports, whatever the loops. However links fan out, each mapping lists every page
   and listing that it serves at least once, no finding is lost, and a list that the limit cut says so.
4. A page is called hidden only if another mapping really takes its address. One that loses them all is
   reported, unless its folder was handed over.
5. A link loop is reported once, and never makes the list endless. No link is named in two loops.
6. Each finding is in the report of the department that it concerns, beside the responsible rule.
7. The survey changes nothing in the web folders, and says so when it couldn't see all of them.
8. An address is called lost only if it really leads to no page now, however loops or the limit shape
   the list.
9. No change goes untold: each new finding and lost address reaches its department before the record
   forgets it. Surveying an unchanged site again tells of nothing new, gone or lost. However runs that
   save the same record overlap, their reports and record are as if one ran wholly after the other.
10. The report that `--department` gives is, word for word, what the same run without it would have
    given that department. Other departments' report files are neither created nor changed.

## Other rules that a user would notice
- The rules file has a format of its own. The program doesn't read Apache's or nginx's.
- The mapping with the longest prefix answers alone. A shorter one is never a fallback.
- An exact file comes first, then a folder, which redirects to its address with a slash, and then the
  extensions. Redirects aren't listed. Names are case-sensitive.
- Each address is listed in one spelling, percent-encoded. Paths show control characters, backslashes
  and bytes that aren't UTF-8 as `\xNN`.
- Links are followed wherever they lead, except into /proc and /sys, which count as not surveyed.
- An address that takes more than 40 links, or a path over 4,095 bytes, isn't served, as on Linux. A
  folder whose index page is cut off in that way shows no listing.
- Pipes, sockets and devices aren't served, and a mapping has to name a folder.
- `deny` looks at names as the address spells them, so a link with another name gets past it. A backup
  counts by a link's name, its target's, or that of a folder above the target which doesn't hold the
  mapping's own. A whole folder such as .git is one finding.
- A mapped folder whose own real name matches one of its mapping's backup patterns is an open backup,
  at all of the mapping's addresses, if it has any. Backups inside it keep their own findings, and the
  folders above it don't count.
- `site.old -> .` is a loop, and not a backup, since it shows only live pages. A link like that, which is
  a loop by itself, counts as a backup only if a listed address passes it.
- A backup is open if any address that passes it is served, even by going on round a loop to a live page.
  If none of those is listed, its finding gives just one, which isn't added to the list or the totals.
- Each department that serves a backup or a listing is told of it.
- A loop's link that leads to the folder that really holds it, or to one above that, is a loop by
  itself. With those links set aside, folders that can all reach each other are one loop, whose finding
  names all of its links. So are links that only lead to each other. A link that leads into such a ring
  is a broken link.
- A loop or a broken link goes only to the nearest mapping, or the first in the rules if several are as
  near. A ring outside the web folders goes to the nearest that leads into it.
- Of a loop's addresses, the list has the ordinary ones, which enter no folder twice and follow at most
  one of the loop's links, and one more for any page or listing that a mapping serves but these miss.
  That leaves out some that work. For the list, no link is set aside as a loop by itself.
- A loop that `deny` cuts takes no address off that mapping's list. It's still reported, unless all of
  its links are out of reach.
- Ways that another mapping hides count toward README.md's limit of 1,000. Those round a loop that
  aren't ordinary don't, since they only ever supply what's missing. Among ways with as many names,
  the first by name are kept.
- A way past the limit counts as turned away, even if an address on it is listed so that nothing is
  lost. A finding's addresses, and its count of others, leave out those that were turned away.
- For the limit, a link to a link counts as one link. Only the folder where a way was stopped is a
  finding, and not those below it. A mapping's whole list has no limit.
- A page that loses one address is reported as hidden there, with an address that still works, if any.
  A department is also told when it hides another's pages, or its own. An address that goes further
  round a loop is named only for a page that the mapping's ordinary addresses don't serve.
- A mapping of the very folder that a shorter prefix would have reached hides nothing, whatever its
  settings. The folder is handed over.
- A handed-over folder that couldn't be surveyed is told only to the mapping that has it, unless it could
  change the other's list or findings: a link of that one's leads there, even at the handed-over address,
  or it would try the folder's name as an index page or with an extension.
- `--out` is refused if a report would be in a mapped folder, or at or below what a link there leads to,
  even one that doesn't exist yet or couldn't be listed. A link that `deny` refuses doesn't count, and one
  that the survey couldn't follow to its end counts only as far as it got. A second mount of a surveyed
  folder counts as that folder. The same goes for the record.
- `--out` is created if its parent exists. Each report is replaced whole, never through a link, and that
  of a department which has left the rules stays, unless `--record` gives it a last one. `--out` is
  refused if a report would replace the rules.
- The survey isn't atomic: a file that changes while it runs may be seen either way.
- The record leaves out just the addresses at which a backup is open, as above, and those of listings.
- The record drops an address that still leads to a page but is no longer listed, so it isn't called
  lost if it breaks later.
- The number in the heading of lost addresses counts addresses, as the totals do, and not pages. Where
  no prefix matches a lost address, no rule is shown for it.
- A mapping is known by its prefix from one survey to the next, even if its folder or department changes.
  One whose list the limit cut has a "Couldn't be surveyed" finding, so none of its findings is gone.
- A survey that couldn't see everything exits with 3, and still saves its record.
- A link, a folder, a pipe or a device is "not a record". A trial refuses whatever a real run would.
  If the record is missing as well as in a place that's refused, the message is about the place.
- The record may be in the `--out` folder, but saving it fails if a link there leads it out. No other
  folder is created for it.
- A run waits for its turn only once it has nothing to refuse, and waiting runs go in no set order. If
  another has had a turn since it started, it surveys again, with the rules as they are then, unless
  they came through a pipe.
- A run that can't save its record, as in a folder that's missing or read-only, takes no turn. It gives
  its reports, and then exits with 3.
- `--department` brings only that department's part of the record up to date, so the others are still
  told of their changes. An address of its own that another now lists is recorded under that one.
- An address that changes departments and then breaks is told to the new one, and to the old one too if
  that has had no report in between.
- `--department` checks the places of all the reports, even those that it doesn't save.
- With `--department`, standard error has one line for each other department that has a "Couldn't be
  surveyed" finding. It gives no paths, which are in that department's own report.
