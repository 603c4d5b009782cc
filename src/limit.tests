// The limit on routes into a folder, which takes routes, outlook, survey and findings to keep.
import system { FakeDisk }
import ./address
import ./findings { Topic, find, unsurveyed }
import ./helpers { site_of, told }
import ./survey { Survey }

with Fs, Disk, FileInfo, FileControl = FakeDisk.new()

type Width = Int where 0 <= it <= 6

test "a folder keeps the 1,000 ways with the fewest names, and says so if it had more" (
  widths: [[Width; 5]; 5],
) {
  set_time_limit(120s)

  // For each folder, the number of names in each way that it keeps. Every name is a link's.
  var kept: List<List<Int>> = [[0]], crowded = List<Text>()
  for to in 1..5 {
    var ways = List<Int>()
    for from in 0..to {
      for n in 0..widths[from][to] + if from + 1 == to { 4 } else { 0 } {
        helpers.plant(["{from}/{"a".repeat(n)}b{to} -> ../{to}"])
        ways.append(kept[from].map(size => size + 1))
      }
    }

    room = ways.count(size => size == 1) + 1000
    if ways.size > room { crowded.push("/w/{to}") }
    kept.push(copy ways.sorted().first_items(room))
  }

  survey = Survey(site_of(["map / 0 d"], ["4/"]))
  listed = survey.served.group_by(offer => survey.site.disk.path(offer.node()))
  for folder, sizes in kept {
    expect listed["/w/{folder}"].map(offer => Int(offer.address.names.size)).sorted() == sizes
  }

  expect unsurveyed(survey).map(finding => finding.subject).sorted() == crowded
}

// What the first mapping is told of, when it keeps one way of several links into each folder.
fn found_past_limit(rule_lines: [Str], entries: [Str], topic: Topic) -> List<Text> {
  site = site_of(["listing off", "map / 0 d"] + rule_lines, entries)
  told(find(Survey(site, limit: 1)), "d", topic)
}

test "a backup is found on a way that was turned away" {
  expect found_past_limit(
    [],
    ["0/a -> ../1", "1/a -> ../2", "1/z.bak -> ../2", "2/f", "2/g"],
    :backup,
  ) == ["/w/1/z.bak | at /a/z.bak/f"]
}

test "a backup is found though each way that was kept passes another" {
  expect found_past_limit([], ["0/a -> ../1", "1/a~ -> ../2", "1/plain -> ../2", "2/f~"], :backup)
    == ["/w/1/a~ | at /a/a~/f~", "/w/2/f~ | at /a/plain/f~"]
}

test "a backup is found though each way that was kept has used a link of its loop" {
  helpers.plant(["2/b -> ../3", "3/c~ -> ../2", "2/f"])
  expect found_past_limit([], ["0/a -> ../2", "0/z -> ../1", "1/s/long -> ../../3"], :backup)
    == ["/w/3/c~ | at /z/s/long/c~/f"]
}

test "a page is found to be hidden though the other mapping serves it on each way that was kept" {
  expect found_past_limit(
    ["map /a y e"],
    ["0/a -> ../1", "1/b -> ../2", "1/c -> ../2", "2/f", "y/b -> ../2"],
    :hidden,
  ) == ["/w/2/f | /a/c/f is not found | still served at /a/b/f"]
}

// Ways round a loop that have the same room are taken in no set order, so what's found on one can
// differ between surveys. Who hides pages follows from the hidden pages.
fn expect_findings_kept(from: Survey, other: Survey) {
  spares = from.routes
    .filter(route => route.kind is :spare)
    .map(route => address.Address { names: route.names, ends_in_slash: true }.text())
  kept = find(other).map(finding => (finding.topic, finding.subject, finding.rules))
  for finding in find(from) {
    detail = finding.details[0].trim_prefix("at ")
    if finding.topic is :hiding or detail.starts_with("has more than") { continue }
    if spares.any(spare => detail.starts_with(spare)) { continue }
    expect kept.count(each => each == (finding.topic, finding.subject, finding.rules)) == 1
  }
}

const drawn_folders: List<Text> = ["00", "01", "02", "03", "01/ss", "01/ss/tt", "02/s~", "04"]

type DrawnFolder = Int where 0 <= it < 8
type DrawnLinks = List<(DrawnFolder, DrawnFolder, Bool)> where it.size <= 10
type SmallLimit = Int where 1 <= it <= 3

test "the limit neither loses a finding nor makes one up, and says when it cut the list" (
  links: DrawnLinks,
  hiders: (DrawnFolder, DrawnFolder),
  limit: SmallLimit,
) {
  set_time_limit(120s)
  for folder in drawn_folders { helpers.plant(["{folder}/f", "{folder}/f~"]) }
  helpers.plant(["03/gone -> nothing", "03/kernel -> /proc"])
  for n in 0..3 {
    helpers.plant(["0{n}/aa -> ../0{n + 1}", "0{n}/bb -> ../0{n + 1}"])
  }

  for i, (from, to, is_backup) in links {
    name = "{i}{if is_backup { "~" } else { "l" }}"
    helpers.plant(["{drawn_folders[from]}/{name} -> /w/{drawn_folders[to]}"])
  }

  site = site_of(
    [
      "map / 00 d",
      "map /aa/bb {drawn_folders[hiders.0]} e",
      "map /bb/bb/aa {drawn_folders[hiders.1]} f",
    ],
    [],
  )
  (whole, cut) = (Survey(site, limit: 1_000_000), Survey(site, limit))
  expect_findings_kept(whole, cut)
  expect_findings_kept(cut, whole)
  expect cut.served == whole.served or not cut.crowded.is_empty()
  for offers in [cut.served, cut.hidden] {
    expect Set.of(offers.map(offer => (offer.prefix_size, offer.address.text()))).size
      == offers.size
  }
}
