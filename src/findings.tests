// Backups, handed-over folders and the limit have tests of their own.
import file_details
import system { FakeDisk }
import ./helpers { found, full_line, headline, in_full, site_of }

with Fs, Disk, FileInfo, FileControl = FakeDisk.new()

// What couldn't be surveyed

test "a folder that can't be read is reported to each mapping that would serve it" {
  helpers.plant(["x/shut/f"])
  file_details.chmod("/w/x/shut", 0)
  expect in_full(
    [
      "index", "map /a x d", " listing off", "map /b x/shut e", "map /c x f", " listing off",
      " deny shut",
    ],
    [],
  )
    == [
      "e unsurveyed /w/x/shut | access is denied | line 4: map /b x/shut e",
      "d unsurveyed /w/x/shut | access is denied | line 2: map /a x d",
    ]
}

type Place = a | b | c | d
type Links = List<(Place, Place)> where it.size <= 8

test "a department is told of each unreadable folder that one of its answers depends on" (
  links: Links,
  shut: Place,
) {
  helpers.plant(["a/b -> ../b", "b/c -> ../c", "c/a -> ../a", "d/"])
  for i, (from, to) in links { helpers.plant(["{from.name}/{i} -> ../{to.name}"]) }
  file_details.chmod("/w/{shut.name}", 0o300)
  survey = Survey(site_of(["map / a d", "map /0 b e"], []))
  unseen = find(survey).filter(finding => finding.topic is :unsurveyed)

  names: List<Text> = ["a", "b", "c"] + List.filled_by(links.size, i => "{i}")
  var waiting: List<Names> = [[], ["0"]]
  while waiting.pop() is some(folder) {
    answer = survey.site.resolve(address.Address { names: folder, ends_in_slash: true })
    if answer is :unknown(_) {
      department = if folder.first() == "0" { "e" } else { "d" }
      expect unseen.count(
        finding => finding.department == department and finding.subject == "/w/{shut.name}"
      ) == 1
    } else if answer is :listing(_) and folder.size < 4 {
      for name in names { waiting.push(folder + [name]) }
    }
  }
}

// Hidden pages

test "a hidden page is reported to its department, and the other one is told too" {
  expect in_full(["listing off", "map / x d", "map /a y e"], ["x/a/f", "y/f"]) == [
    "d hidden /w/x/a/f | /a/f serves /w/y/f | no address leads to it | line 2: map / x d | line 3: map /a y e",
    "e hiding /a/ | hides 1 page of d | line 3: map /a y e | line 2: map / x d",
  ]
}

test "a page that loses only its short address is still served at the other" {
  expect in_full(["listing off", "extensions .html", "map / x d", "map /a y d"], ["x/a.html", "y/"])
    == [
      "d hidden /w/x/a.html | /a redirects to the same address with a slash | still served at /a.html | line 3: map / x d | line 4: map /a y d",
    ]
}

test "a hidden page is found though it's two links into a loop" {
  expect found(
    ["listing off", "map / a d", "map /b y e"],
    ["a/b -> ../b", "b/c -> ../c", "c/a -> ../a", "c/f", "y/"],
  )
      .filter(finding => finding.topic is not :link_loop)
      .map(finding => full_line(finding))
    == [
      "d hidden /w/c/f | /b/c/f is not found | no address leads to it | line 2: map / a d | line 3: map /b y e",
      "e hiding /b/ | hides 1 page of d | line 3: map /b y e | line 2: map / a d",
    ]
}

// Listings

test "a folder with no index page is reported where listings are on" {
  expect in_full(["map /a x d", "map /b x e", " listing off"], ["x/index.html", "x/s/", "x/t -> s"])
    == [
      "d listing /w/x/s | at /a/s/ and 1 other address | line 1: map /a x d | built in: index index.html | built in: listing on",
    ]
}

test "a department is told of what it serves only through a loop, though another serves it too" {
  expect found(
    ["map /a a d", "map /c c e"],
    ["a/index.html", "b/index.html", "c/f~", "a/b -> ../b", "b/c -> ../c", "c/a -> ../a"],
  )
      .filter(finding => finding.topic is not :link_loop)
      .map(finding => "{headline(finding)} | {finding.details.join(" | ")}")
    == [
      "e backup /w/c/f~ | at /c/f~",
      "d backup /w/c/f~ | at /a/b/c/f~",
      "e listing /w/c | at /c/",
      "d listing /w/c | at /a/b/c/",
    ]
}

// Loops, broken links and missing folders

test "a loop is reported once, to the nearest mapping, however many lead to it" {
  expect in_full(
    ["listing off", "map / x d", "map /p x/p e", "map /q q f"],
    ["x/p/a/b -> ../b", "x/p/b/a -> ../a", "x/alias -> p", "q/into -> ../x/p/a"],
  )
    == [
      "e link_loop /w/x/p/a/b | leads to /w/x/p/b | with /w/x/p/b/a, which leads to /w/x/p/a | line 3: map /p x/p e",
    ]
}

test "each department is told of its own link back to the top" {
  if each(false, true) { helpers.plant(["www/physics/gallery -> ../art"]) }
  expect in_full(
    [
      "listing off",
      "map / www central",
      "map /art www/art art",
      "map /physics www/physics physics",
    ],
    ["www/art/home -> ..", "www/physics/home -> .."],
  )
    == [
      "art link_loop /w/www/art/home | leads to /w/www | line 3: map /art www/art art",
      "physics link_loop /w/www/physics/home | leads to /w/www | line 4: map /physics www/physics physics",
    ]
}

test "a ring of links is one loop, and a link to nothing is broken" {
  endless = "leads only to links, without end"
  expect in_full(
    ["listing off", "map / x d", "map /2 x d"],
    ["x/a -> b", "x/b -> a", "x/c -> gone"],
  )
    == [
      "d link_loop /w/x/a | {endless} | with /w/x/b, which {endless} | line 2: map / x d",
      "d broken_link /w/x/c | leads to nothing | line 2: map / x d",
    ]
}

test "a link into another department's ring is broken, and the ring stays that department's" {
  expect found(
    ["listing off", "map /a a art", "map /p p physics"],
    ["p/old/x -> y", "p/old/y -> x", "a/l -> ../p/old/x"],
  ).map(finding => headline(finding)) == ["physics link_loop /w/p/old/x", "art broken_link /w/a/l"]
}

test "a mapping needs a folder" {
  expect in_full(["map /a gone d", "map /b f d"], ["f"]) == [
    "d missing_folder /w/gone | leads to nothing | line 1: map /a gone d",
    "d missing_folder /w/f | isn't a folder | line 2: map /b f d",
  ]
}

// Keys

fn keys(rule_lines: [Str]) -> Set<FindingKey> {
  Set.of(found(rule_lines, []).map(finding => finding.key()))
}

test "a finding's key has its mappings' prefixes, but not their lines or its details" {
  helpers.plant(["x/a/b/f", "x/old.bak/f", "y/"])
  before = keys(["listing off", "map / x d", "map /a y d"])
  expect before.map(key => key.topic) == [:backup, :hidden]

  helpers.plant(["x/old.bak/g", "y/b/f"])
  expect keys(["# Moved", "listing off", "map /%61/ ./y d", "map / x d"]) == before
  expect keys(["listing off", "map / x d", "map /a/b y d"]).map(key => before.has(key))
    == [true, false]
  expect not keys(["listing off", each("map / x e", "map /new x d")]).has_any(before)
}
