# Notes

## Open questions
- SPEC.md names no web server and no format for its rules. The program has a small format of its own,
  and doesn't read Apache's or nginx's.
- Which of a loop's endless addresses belong in "the full list"? We list those that enter no folder
  twice and follow at most one of the loop's links, and one more for any page that these miss.

## Rules that must always hold
1. Every listed address leads to exactly the file shown beside it.
2. The longest matching prefix wins, and a prefix matches only whole names: /art never takes /arts.
3. Nothing that the public can fetch is missing from the list, and no open backup or raw listing is
   missing from the reports.
4. A page is called hidden only if another mapping really takes its address.
5. A link loop is reported once, and never makes the list endless.
6. Each finding is in the report of the department that it concerns, beside the responsible rule.
7. The survey changes nothing in the web folders, and says so when it couldn't see all of them.
