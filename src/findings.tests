import file_details
import system { FakeDisk }
import ./helpers { found, full_line, headline, in_full, site_of, told }

with Fs, Disk, FileInfo, FileControl = FakeDisk.new()

test "each editor's backup is found" {
  name =
    each("a.html~", "#a#", ".a.html.swp", ".a.swo", "a.php.save", "~$a.docx", "A.BAK", "a.orig")
  expect found(["listing off", "map / x d"], ["x/{name}", "x/bakery", "x/a.swf"])
      .map(finding => headline(finding))
    == ["d backup /w/x/{name}"]
}

test "a backup's case doesn't matter in any alphabet" {
  name = each("Копия a", "a КОПИЯ", "a.ält", "a.ÄLT")
  expect found(["listing off", "backups *копия* *.Ält", "map / x d"], ["x/{name}"]).size == 1
}

test "a backup that's denied or hidden isn't open to the public" {
  expect found(["listing off", "deny *~", "map / x d", "map /a y d"], ["x/f~", "x/a/g.bak", "y/"])
      .map(finding => headline(finding))
    == ["d hidden /w/x/a/g.bak"]
}

test "a backup is found behind a link or an extension, and a whole folder is one finding" {
  expect in_full(
    ["listing off", "extensions .copy", "backups *.COPY", "deny *~", "map / x d"],
    ["x/.git/HEAD", "x/.git/refs/a.bak", "x/f~", "x/l -> f~", "x/p.copy"],
  )
    == [
      "d backup /w/x/f~ | at /l | line 5: map / x d | built in: backups *~",
      "d backup /w/x/p.copy | at /p.copy and 1 other address | line 5: map / x d | line 3: backups *.COPY",
      "d backup /w/x/.git | at /.git/HEAD and 1 other address | line 5: map / x d | built in: backups .git",
    ]
}

test "a link into a backup folder opens that backup" {
  expect in_full(
    ["listing off", "deny .git", "map / x d"],
    ["x/.git/config", "x/.git/refs/main", "x/cfg -> .git/config", "x/r -> .git/refs"],
  )
    == [
      "d backup /w/x/.git | at /cfg and 1 other address | line 3: map / x d | built in: backups .git",
    ]
}

test "a folder that holds the mapping's own doesn't make its links backups" {
  helpers.plant(["s.old/f", "s.old/x/l -> ../f"])
  expect in_full(["listing off", "map / s.old/x d"], []) == []
  expect in_full(["listing off", "map / s.old d"], []) == [
    "d backup /w/s.old | at /f and 1 other address | line 2: map / s.old d | built in: backups *.old",
  ]
}

test "a mapped backup counts all of its mapping's addresses, and those inside it stay findings" {
  expect in_full(["map /a now d"], ["s.old/index.html", "s.old/f~", "now -> s.old"]) == [
    "d backup /w/s.old | at /a/ and 2 other addresses | line 1: map /a now d | built in: backups *.old",
    "d backup /w/s.old/f~ | at /a/f~ | line 1: map /a now d | built in: backups *~",
  ]
}

test "only a mapped folder's real name makes it a backup" {
  expect in_full(["map /a s.old d"], ["s/index.html", "s.old -> s"]) == []
}

test "a link back to a mapped backup doesn't cover up a backup inside it" {
  all = found(
    ["listing off", "map / s.old d", "map /a y d"],
    ["s.old/f", "s.old/a/g~", "s.old/s -> .", "y/"],
  )
  expect told(all, "d", :backup)
    == ["/w/s.old | at /f and 1 other address", "/w/s.old/a/g~ | at /s/a/g~"]
}

fn backups_found(rule_lines: [Str], entries: [Str]) -> List<Text> {
  told(found(["listing off", "map / x d"] + rule_lines, entries), "d", :backup)
}

test "a mapped backup is one finding, though a loop comes back to it by name" {
  expect backups_found(
    ["map /a y e"],
    ["x -> p/s.old", "p/s.old/f", "p/s.old/a/g~", "p/s.old/up -> ..", "y/"],
  ) == ["/w/p/s.old | at /f and 1 other address", "/w/p/s.old/a/g~ | at /up/s.old/a/g~"]
}

test "a backup is found though each listed address of it passes another" {
  helpers.plant(["x/a -> ../1", "1/b -> ../2", "2/c -> ../x", "2/f~", "x/z.old -> ../2"])
  expect backups_found([], []) == ["/w/x/z.old | at /z.old/f~", "/w/2/f~ | at /a/b/f~"]
}

test "a backup in a loop is open only if something is served beyond it" {
  helpers.plant(["x/f", "x/a -> ../1", "1/z.old -> ../2", "2/home -> ../x"])
  expect backups_found([], []) == ["/w/1/z.old | at /a/z.old/home/f"]
  expect backups_found(each([" deny home"], [" deny *.old"], ["map /a/z.old x e"]), [])
    == List<Text>()
}

test "a link that's a loop by itself is no backup, and covers up none" {
  helpers.plant(["x/site.old -> .", "x/a/l.bak -> ../s", "x/s/f", "y/"])
  expect backups_found(["map /a y e"], []) == ["/w/x/a/l.bak | at /site.old/a/l.bak/f"]
}

test "each department that exposes a backup is told" {
  expect in_full(["listing off", "map /a x d", "map /b x e"], ["x/f~"]) == [
    "d backup /w/x/f~ | at /a/f~ | line 2: map /a x d | built in: backups *~",
    "e backup /w/x/f~ | at /b/f~ | line 3: map /b x e | built in: backups *~",
  ]
}

test "a hidden page is reported to its department, and the other one is told too" {
  expect in_full(["listing off", "map / x d", "map /a y e"], ["x/a/f", "y/f"]) == [
    "d hidden /w/x/a/f | /a/f serves /w/y/f | no address leads to it | line 2: map / x d | line 3: map /a y e",
    "e hiding /a/ | hides 1 page of d | line 3: map /a y e | line 2: map / x d",
  ]
}

test "a page that loses only its short address is still served at the other" {
  expect in_full(["listing off", "extensions .html", "map / x d", "map /a y d"], ["x/a.html", "y/"])
    == [
      "d hidden /w/x/a.html | /a redirects to the same address with a slash | still served at /a.html | line 3: map / x d | line 4: map /a y d",
    ]
}

test "a subfolder that's mapped at its own address hides nothing" {
  expect in_full(["listing off", "map / x d", "map /a x/a e"], ["x/a/f"]) == []
}

test "nor does it hide anything with stricter settings" {
  expect in_full(
    [
      "extensions .html",
      "map / www central",
      "map /art www/art art",
      " deny *.php",
      " extensions .htm",
    ],
    ["www/index.html", "www/art/index.html", "www/art/fees.html", "www/art/apply.php"],
  ) == []
}

test "a link to its own folder is a loop, and not a backup, whatever its name" {
  expect in_full(["map / x d"], ["x/index.html", "x/site.old -> ."])
    == ["d link_loop /w/x/site.old | leads to /w/x | line 1: map / x d"]
}

test "a folder with no index page is reported where listings are on" {
  expect in_full(["map /a x d", "map /b x e", " listing off"], ["x/index.html", "x/s/", "x/t -> s"])
    == [
      "d listing /w/x/s | at /a/s/ and 1 other address | line 1: map /a x d | built in: index index.html | built in: listing on",
    ]
}

test "a loop is reported once, to the nearest mapping, however many lead to it" {
  expect in_full(
    ["listing off", "map / x d", "map /p x/p e", "map /q q f"],
    ["x/p/a/b -> ../b", "x/p/b/a -> ../a", "x/alias -> p", "q/into -> ../x/p/a"],
  )
    == [
      "e link_loop /w/x/p/a/b | leads to /w/x/p/b | with /w/x/p/b/a, which leads to /w/x/p/a | line 3: map /p x/p e",
    ]
}

test "each department is told of its own link back to the top" {
  if each(false, true) { helpers.plant(["www/physics/gallery -> ../art"]) }
  expect in_full(
    [
      "listing off",
      "map / www central",
      "map /art www/art art",
      "map /physics www/physics physics",
    ],
    ["www/art/home -> ..", "www/physics/home -> .."],
  )
    == [
      "art link_loop /w/www/art/home | leads to /w/www | line 3: map /art www/art art",
      "physics link_loop /w/www/physics/home | leads to /w/www | line 4: map /physics www/physics physics",
    ]
}

test "a ring of links is one loop, and a link to nothing is broken" {
  endless = "leads only to links, without end"
  expect in_full(
    ["listing off", "map / x d", "map /2 x d"],
    ["x/a -> b", "x/b -> a", "x/c -> gone"],
  )
    == [
      "d link_loop /w/x/a | {endless} | with /w/x/b, which {endless} | line 2: map / x d",
      "d broken_link /w/x/c | leads to nothing | line 2: map / x d",
    ]
}

test "a link into another department's ring is broken, and the ring stays that department's" {
  expect found(
    ["listing off", "map /a a art", "map /p p physics"],
    ["p/old/x -> y", "p/old/y -> x", "a/l -> ../p/old/x"],
  ).map(finding => headline(finding)) == ["physics link_loop /w/p/old/x", "art broken_link /w/a/l"]
}

test "a mapping needs a folder" {
  expect in_full(["map /a gone d", "map /b f d"], ["f"]) == [
    "d missing_folder /w/gone | leads to nothing | line 1: map /a gone d",
    "d missing_folder /w/f | isn't a folder | line 2: map /b f d",
  ]
}

test "a folder that can't be read is reported to each mapping that would serve it" {
  helpers.plant(["x/shut/f"])
  file_details.chmod("/w/x/shut", 0)
  expect in_full(
    [
      "index", "map /a x d", " listing off", "map /b x/shut e", "map /c x f", " listing off",
      " deny shut",
    ],
    [],
  )
    == [
      "e unsurveyed /w/x/shut | access is denied | line 4: map /b x/shut e",
      "d unsurveyed /w/x/shut | access is denied | line 2: map /a x d",
    ]
}

test "a department is told of what it serves only through a loop, though another serves it too" {
  expect found(
    ["map /a a d", "map /c c e"],
    ["a/index.html", "b/index.html", "c/f~", "a/b -> ../b", "b/c -> ../c", "c/a -> ../a"],
  )
      .filter(finding => finding.topic is not :link_loop)
      .map(finding => "{headline(finding)} | {finding.details.join(" | ")}")
    == [
      "e backup /w/c/f~ | at /c/f~",
      "d backup /w/c/f~ | at /a/b/c/f~",
      "e listing /w/c | at /c/",
      "d listing /w/c | at /a/b/c/",
    ]
}

test "a hidden page is found though it's two links into a loop" {
  expect found(
    ["listing off", "map / a d", "map /b y e"],
    ["a/b -> ../b", "b/c -> ../c", "c/a -> ../a", "c/f", "y/"],
  )
      .filter(finding => finding.topic is not :link_loop)
      .map(finding => full_line(finding))
    == [
      "d hidden /w/c/f | /b/c/f is not found | no address leads to it | line 2: map / a d | line 3: map /b y e",
      "e hiding /b/ | hides 1 page of d | line 3: map /b y e | line 2: map / a d",
    ]
}

fn keys(rule_lines: [Str]) -> Set<FindingKey> {
  Set.of(found(rule_lines, []).map(finding => finding.key()))
}

test "a finding's key has its mappings' prefixes, but not their lines or its details" {
  helpers.plant(["x/a/b/f", "x/old.bak/f", "y/"])
  before = keys(["listing off", "map / x d", "map /a y d"])
  expect before.map(key => key.topic) == [:backup, :hidden]

  helpers.plant(["x/old.bak/g", "y/b/f"])
  expect keys(["# Moved", "listing off", "map /%61/ ./y d", "map / x d"]) == before
  expect keys(["listing off", "map / x d", "map /a/b y d"]).map(key => before.has(key))
    == [true, false]
  expect not keys(["listing off", each("map / x e", "map /new x d")]).has_any(before)
}

type Place = a | b | c | d
type Links = List<(Place, Place)> where it.size <= 8

test "a department is told of each unreadable folder that one of its answers depends on" (
  links: Links,
  shut: Place,
) {
  helpers.plant(["a/b -> ../b", "b/c -> ../c", "c/a -> ../a", "d/"])
  for i, (from, to) in links { helpers.plant(["{from.name}/{i} -> ../{to.name}"]) }
  file_details.chmod("/w/{shut.name}", 0o300)
  survey = Survey(site_of(["map / a d", "map /0 b e"], []))
  unseen = find(survey).filter(finding => finding.topic is :unsurveyed)

  names: List<Text> = ["a", "b", "c"] + List.filled_by(links.size, i => "{i}")
  var waiting: List<Names> = [[], ["0"]]
  while waiting.pop() is some(folder) {
    answer = survey.site.resolve(address.Address { names: folder, ends_in_slash: true })
    if answer is :unknown(_) {
      department = if folder.first() == "0" { "e" } else { "d" }
      expect unseen.count(
        finding => finding.department == department and finding.subject == "/w/{shut.name}"
      ) == 1
    } else if answer is :listing(_) and folder.size < 4 {
      for name in names { waiting.push(folder + [name]) }
    }
  }
}

type Width = Int where 0 <= it <= 6

test "a folder keeps the 1,000 ways with the fewest names, and says so if it had more" (
  widths: [[Width; 5]; 5],
) {
  set_time_limit(120s)

  // For each folder, the number of names in each way that it keeps. Every name is a link's.
  var kept: List<List<Int>> = [[0]], crowded = List<Text>()
  for to in 1..5 {
    var ways = List<Int>()
    for from in 0..to {
      for n in 0..widths[from][to] + if from + 1 == to { 4 } else { 0 } {
        helpers.plant(["{from}/{"a".repeat(n)}b{to} -> ../{to}"])
        ways.append(kept[from].map(size => size + 1))
      }
    }

    room = ways.count(size => size == 1) + 1000
    if ways.size > room { crowded.push("/w/{to}") }
    kept.push(copy ways.sorted().first_items(room))
  }

  survey = Survey(site_of(["map / 0 d"], ["4/"]))
  listed = survey.served.group_by(offer => survey.site.disk.path(offer.node()))
  for folder, sizes in kept {
    expect listed["/w/{folder}"].map(offer => Int(offer.address.names.size)).sorted() == sizes
  }

  expect unsurveyed(survey).map(finding => finding.subject).sorted() == crowded
}

// What the first mapping is told of, when it keeps one way of several links into each folder.
fn found_past_limit(rule_lines: [Str], entries: [Str], topic: Topic) -> List<Text> {
  site = site_of(["listing off", "map / 0 d"] + rule_lines, entries)
  told(find(Survey(site, limit: 1)), "d", topic)
}

test "a backup is found on a way that was turned away" {
  expect found_past_limit(
    [],
    ["0/a -> ../1", "1/a -> ../2", "1/z.bak -> ../2", "2/f", "2/g"],
    :backup,
  ) == ["/w/1/z.bak | at /a/z.bak/f"]
}

test "a backup is found though each way that was kept passes another" {
  expect found_past_limit([], ["0/a -> ../1", "1/a~ -> ../2", "1/plain -> ../2", "2/f~"], :backup)
    == ["/w/1/a~ | at /a/a~/f~", "/w/2/f~ | at /a/plain/f~"]
}

test "a backup is found though each way that was kept has used a link of its loop" {
  helpers.plant(["2/b -> ../3", "3/c~ -> ../2", "2/f"])
  expect found_past_limit([], ["0/a -> ../2", "0/z -> ../1", "1/s/long -> ../../3"], :backup)
    == ["/w/3/c~ | at /z/s/long/c~/f"]
}

test "a page is found to be hidden though the other mapping serves it on each way that was kept" {
  expect found_past_limit(
    ["map /a y e"],
    ["0/a -> ../1", "1/b -> ../2", "1/c -> ../2", "2/f", "y/b -> ../2"],
    :hidden,
  ) == ["/w/2/f | /a/c/f is not found | still served at /a/b/f"]
}

// Ways round a loop that have the same room are taken in no set order, so what's found on one can
// differ between surveys. Who hides pages follows from the hidden pages.
fn expect_findings_kept(from: Survey, other: Survey) {
  spares = from.routes
    .filter(route => route.kind is :spare)
    .map(route => address.Address { names: route.names, ends_in_slash: true }.text())
  kept = find(other).map(finding => (finding.topic, finding.subject, finding.rules))
  for finding in find(from) {
    detail = finding.details[0].trim_prefix("at ")
    if finding.topic is :hiding or detail.starts_with("has more than") { continue }
    if spares.any(spare => detail.starts_with(spare)) { continue }
    expect kept.count(each => each == (finding.topic, finding.subject, finding.rules)) == 1
  }
}

const drawn_folders: List<Text> = ["00", "01", "02", "03", "01/ss", "01/ss/tt", "02/s~", "04"]

type DrawnFolder = Int where 0 <= it < 8
type DrawnLinks = List<(DrawnFolder, DrawnFolder, Bool)> where it.size <= 10
type SmallLimit = Int where 1 <= it <= 3

test "the limit neither loses a finding nor makes one up, and says when it cut the list" (
  links: DrawnLinks,
  hiders: (DrawnFolder, DrawnFolder),
  limit: SmallLimit,
) {
  set_time_limit(120s)
  for folder in drawn_folders { helpers.plant(["{folder}/f", "{folder}/f~"]) }
  helpers.plant(["03/gone -> nothing", "03/kernel -> /proc"])
  for n in 0..3 {
    helpers.plant(["0{n}/aa -> ../0{n + 1}", "0{n}/bb -> ../0{n + 1}"])
  }

  for i, (from, to, is_backup) in links {
    name = "{i}{if is_backup { "~" } else { "l" }}"
    helpers.plant(["{drawn_folders[from]}/{name} -> /w/{drawn_folders[to]}"])
  }

  site = site_of(
    [
      "map / 00 d",
      "map /aa/bb {drawn_folders[hiders.0]} e",
      "map /bb/bb/aa {drawn_folders[hiders.1]} f",
    ],
    [],
  )
  (whole, cut) = (Survey(site, limit: 1_000_000), Survey(site, limit))
  expect_findings_kept(whole, cut)
  expect_findings_kept(cut, whole)
  expect cut.served == whole.served or not cut.crowded.is_empty()
  for offers in [cut.served, cut.hidden] {
    expect Set.of(offers.map(offer => (offer.prefix_size, offer.address.text()))).size
      == offers.size
  }
}

const nested: List<Text> = ["www", "www/a", "www/a/b", "www/c", "out"]
const lower_prefixes: List<Text> = ["/a", "/a/b", "/c", "/0/a"]

type Nested = Int where 0 <= it < 5
type LowerPrefix = Int where 0 <= it < 4
type NestedLinks = List<(Nested, Nested)> where it.size <= 3

// Each department has a page of its own in the folder, which the other mappings deny. So whoever
// has a way into the folder either lists that page or finds it hidden.
test "a department is told of a shut folder just if what's in it could be in its list or findings" (
  links: NestedLinks,
  lower: [(LowerPrefix, Nested?); 2],
  shut: Nested,
) {
  set_time_limit(120s)
  for folder in nested { helpers.plant(["{folder}/"]) }
  for i, (from, to) in links { helpers.plant(["{nested[from]}/{i} -> /w/{nested[to]}"]) }
  for department in ["d", "e", "f"] { helpers.plant(["{nested[shut]}/{department}"]) }
  var rule_lines: List<Text> = ["map / www d", " deny e f"]
  for i, (prefix, folder) in lower {
    if i == 1 and prefix == lower[0].0 { break }
    mapped: Text = if folder is some(n) { nested[n] } else { "www{lower_prefixes[prefix]}" }
    rule_lines.push(
      "map {lower_prefixes[prefix]} {mapped} {["e", "f"][i]}\n deny d {["f", "e"][i]}"
    )
  }

  rules_text = rule_lines.join("\n")
  open = Survey(site_of([rules_text], []))
  concerned = (open.served + open.hidden).filter_map(offer => {
    if offer.answer is :page(page) { copy page.name } else { none }
  })

  file_details.chmod(system.any_path("/w/{nested[shut]}"), 0o300)
  expect told_of_shut([rules_text]) == Set.of(concerned).keys().sorted()
}

fn told_of_shut(rule_lines: [Str]) -> List<Text> {
  unsurveyed(Survey(site_of(rule_lines, []))).map(finding => finding.department).sorted()
}

test "a shut folder is handed over however the mapping spells it, and whatever keeps the survey out" {
  helpers.plant(["www/art/f", "alias -> www/art"])
  if each(false, true) { file_details.chmod("/w/www/art", 0) } else { Fs.denied = ["/w/www/art"] }
  expect told_of_shut(["map / www d", "map /art {each("www/art/", "www/./art", "alias")} e"])
    == ["e"]
}

test "a shut folder isn't handed over to a mapping of something inside it" {
  helpers.plant(["www/art/art/f"])
  if each(false, true) { file_details.chmod("/w/www/art", 0) } else { Fs.denied = ["/w/www/art"] }
  expect told_of_shut(["map / www d", "map /art www/art/art e"]) == ["d", "e"]
}

test "a link at the handed-over address is still told of, since it may be in a loop" {
  helpers.plant(["www/art -> ../art", "art/home -> ../www"])
  rule_lines: [Str] = ["listing off", "map / www d", "map /art art e"]
  expect not told(found(rule_lines, []), "d", :link_loop).is_empty()
  file_details.chmod("/w/art", 0)
  expect told_of_shut(rule_lines) == ["d", "e"]
}

test "a handed-over folder is still told of if another address depends on it" {
  helpers.plant(["www/art.html/f"])
  file_details.chmod("/w/www/art.html", 0)
  setting = each("index art.html", "extensions .html")
  expect told_of_shut([setting, "map / www d", "map /art.html www/art.html e"]) == ["d", "e"]
}
