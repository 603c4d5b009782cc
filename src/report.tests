import io
import system { FakeDisk }
import ./helpers { site_of }
import ./record { Record }

with Fs, Disk, FileInfo, FileControl = FakeDisk.new()

fn compared(before: Survey, today: Survey) -> List<Report> {
  found = findings.find(today)
  comparison = changes.compare(Record.of(before, findings.find(before)), today, found)
  with_changes(by_department(today, found), comparison.changes)
}

const changed_report = """
  == d: 5 addresses served, 3 findings (2 new, 1 gone), 4 addresses lost
  line 3: map / x d

  Backups and leftovers open to the public (2)
    /w/x/z.bak
      new since the last survey
      at /z.bak
      rule, line 3: map / x d
      rule, built in: backups *.bak
    /w/x/a~
      at /a~
      rule, line 3: map / x d
      rule, built in: backups *~

  Broken links (1)
    /w/x/l
      new since the last survey
      leads to nothing
      rule, line 3: map / x d

  Addresses that no longer lead to a page (4)
    /w/x/a\\x0ab
      /a%0Ab is not found
      /l is not found
      no address leads to it
      rule, line 3: map / x d
    /w/x/p.html
      /m is refused
      /p is not found
      still served at /p.html
      rule, line 3: map / x d
      rule, line 2: deny m

  Findings that are gone (1)
    /w/x
      Folders that show a raw listing

  """

test "new findings come first, and lost addresses and gone findings have the last sections" {
  helpers.plant(["x/a~", "x/a\nb", "x/l -> a\nb", "x/p.html", "x/m -> p.html", "x/q -> p.html"])
  before = Survey(site_of(["extensions .html", "map / x d"], []))
  io.remove("/w/x/a\nb")
  today = Survey(site_of(["listing off", "deny m", "map / x d"], ["x/z.bak", "x/added"]))
  expect compared(before, today).map(report => report.text()) == [changed_report]
}

test "departments that have left follow the others by name, if they have anything lost or gone" {
  helpers.plant(["x/f", "y/f~", "z/"])
  kept: List<Str> = ["listing off", "map /s x stay", "map /m z music"]
  before = Survey(site_of(kept + ["map /l y law", "map /a x art", "map /e z empty"], []))
  reports = compared(before, Survey(site_of(kept, [])))
  expect reports.map(report => report.summary()) == [
    "stay: 1 address served, 0 findings (0 new, 0 gone), 0 addresses lost",
    "music: 0 addresses served, 0 findings (0 new, 0 gone), 0 addresses lost",
    "art: 0 addresses served, 0 findings (0 new, 0 gone), 1 address lost",
    "law: 0 addresses served, 0 findings (0 new, 1 gone), 0 addresses lost",
  ]
  expect reports[2].text().ends_with("  /w/x/f\n    /a/f is not found\n    still served at /s/f\n")
}
