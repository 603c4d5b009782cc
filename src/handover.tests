import file_details
import system { FakeDisk }
import ./findings { unsurveyed }
import ./helpers { found, in_full, site_of, told }
import ./survey { Survey }

with Fs, Disk, FileInfo, FileControl = FakeDisk.new()

test "a subfolder that's mapped at its own address hides nothing" {
  expect in_full(["listing off", "map / x d", "map /a x/a e"], ["x/a/f"]) == []
}

test "nor does it hide anything with stricter settings" {
  expect in_full(
    [
      "extensions .html",
      "map / www central",
      "map /art www/art art",
      " deny *.php",
      " extensions .htm",
    ],
    ["www/index.html", "www/art/index.html", "www/art/fees.html", "www/art/apply.php"],
  ) == []
}

// A handed-over folder that couldn't be surveyed

fn told_of_shut(rule_lines: [Str]) -> List<Text> {
  unsurveyed(Survey(site_of(rule_lines, []))).map(finding => finding.department).sorted()
}

test "a shut folder is handed over however the mapping spells it, and whatever keeps the survey out" {
  helpers.plant(["www/art/f", "alias -> www/art"])
  if each(false, true) { file_details.chmod("/w/www/art", 0) } else { Fs.denied = ["/w/www/art"] }
  expect told_of_shut(["map / www d", "map /art {each("www/art/", "www/./art", "alias")} e"])
    == ["e"]
}

test "a shut folder isn't handed over to a mapping of something inside it" {
  helpers.plant(["www/art/art/f"])
  if each(false, true) { file_details.chmod("/w/www/art", 0) } else { Fs.denied = ["/w/www/art"] }
  expect told_of_shut(["map / www d", "map /art www/art/art e"]) == ["d", "e"]
}

test "nor is it if the survey is only kept from reading the server's rights there" {
  helpers.plant(["www/art/art/f"])
  file_details.chmod("/w/www/art", 0o311)
  expect told_of_shut(["user 33 33", "map / www d", "map /art www/art/art e"]) == ["d", "e"]
}

test "a link at the handed-over address is still told of, since it may be in a loop" {
  helpers.plant(["www/art -> ../art", "art/home -> ../www"])
  rule_lines: [Str] = ["listing off", "map / www d", "map /art art e"]
  expect not told(found(rule_lines, []), "d", :link_loop).is_empty()
  file_details.chmod("/w/art", 0)
  expect told_of_shut(rule_lines) == ["d", "e"]
}

test "a handed-over folder is still told of if another address depends on it" {
  helpers.plant(["www/art.html/f"])
  file_details.chmod("/w/www/art.html", 0)
  setting = each("index art.html", "extensions .html")
  expect told_of_shut([setting, "map / www d", "map /art.html www/art.html e"]) == ["d", "e"]
}

const nested: List<Text> = ["www", "www/a", "www/a/b", "www/c", "out"]
const lower_prefixes: List<Text> = ["/a", "/a/b", "/c", "/0/a"]

type Nested = Int where 0 <= it < 5
type LowerPrefix = Int where 0 <= it < 4
type NestedLinks = List<(Nested, Nested)> where it.size <= 3

// Each department has a page of its own in the folder, which the other mappings deny. So whoever
// has a way into the folder either lists that page or finds it hidden.
test "a department is told of a shut folder just if what's in it could be in its list or findings" (
  links: NestedLinks,
  lower: [(LowerPrefix, Nested?); 2],
  shut: Nested,
) {
  set_time_limit(120s)
  for folder in nested { helpers.plant(["{folder}/"]) }
  for i, (from, to) in links { helpers.plant(["{nested[from]}/{i} -> /w/{nested[to]}"]) }
  for department in ["d", "e", "f"] { helpers.plant(["{nested[shut]}/{department}"]) }
  var rule_lines: List<Text> = ["map / www d", " deny e f"]
  for i, (prefix, folder) in lower {
    if i == 1 and prefix == lower[0].0 { break }
    mapped: Text = if folder is some(n) { nested[n] } else { "www{lower_prefixes[prefix]}" }
    rule_lines.push(
      "map {lower_prefixes[prefix]} {mapped} {["e", "f"][i]}\n deny d {["f", "e"][i]}"
    )
  }

  rules_text = rule_lines.join("\n")
  open = Survey(site_of([rules_text], []))
  concerned = (open.served + open.hidden).filter_map(offer => {
    if offer.answer is :page(page) { copy page.name } else { none }
  })

  file_details.chmod(system.any_path("/w/{nested[shut]}"), 0o300)
  expect told_of_shut([rules_text]) == Set.of(concerned).keys().sorted()
}
