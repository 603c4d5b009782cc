import system { FakeDisk }
import ./helpers { site_of }

with Fs, Disk, FileInfo, FileControl = FakeDisk.new()

fn lines(site: Site, found: [Offer]) -> List<Text> {
  found.map(offer => "{offer.address.text()} {site.disk.path(offer.node())}").sorted()
}

fn served(rule_lines: [Str], entries: [Str]) -> List<Text> {
  survey = Survey(site_of(rule_lines, entries))
  lines(survey.site, survey.served)
}

test "a file has an address by name, without its extension, as an index and through a link" {
  expect served(["extensions .html", "map /d x d"], ["x/index.html", "x/l -> index.html", "x/e/"])
    == [
      "/d/ /w/x/index.html",
      "/d/e/ /w/x/e",
      "/d/index /w/x/index.html",
      "/d/index.html /w/x/index.html",
      "/d/l /w/x/index.html",
    ]
}

test "a short address is left out if it's another file's, denied or impossible to ask for" {
  expect served(
    ["extensions .a .b", "listing off", "deny no", "map / x d"],
    ["x/p.a", "x/p.b", "x/no.a", "x/.a", "x/...a"],
  )
    == [
      "/...a /w/x/...a",
      "/.a /w/x/.a",
      "/no.a /w/x/no.a",
      "/p /w/x/p.a",
      "/p.a /w/x/p.a",
      "/p.b /w/x/p.b",
    ]
}

test "a page under another prefix is hidden, unless that mapping serves the same file" {
  survey = Survey(
    site_of(
      ["listing off", "map / x d", "map /a y e"],
      ["x/a/old", "x/a/same", "x/ab", "y/same -> ../x/a/same"],
    )
  )
  expect lines(survey.site, survey.served) == ["/a/same /w/x/a/same", "/ab /w/x/ab"]
  expect lines(survey.site, survey.hidden) == ["/a/old /w/x/a/old"]
}

test "a loop adds an address only for a file that has no other" {
  expect served(["listing off", "map / x d", "map /a y e"], ["x/f", "x/a/g", "x/s -> .", "y/"])
    == ["/f /w/x/f", "/s/a/g /w/x/a/g"]
}

test "a page that Linux's limits cut off is listed by a shorter way round a loop" {
  helpers.plant(["a/b -> ../b", "b/c -> ../c", "c/a -> ../a", "c/l -> ../f", "f", "1 -> c"])
  for n in 2..40 { helpers.plant(["{n} -> {n - 1}"]) }
  expect served(["listing off", "map / a d"], ["a/far -> ../39"]) == ["/b/c/l /w/f"]
}

test "a page is listed past the limit if the ways within it are hidden, and only once" {
  survey = Survey(
    site_of(
      ["listing off", "map / 0 d", "map /a y e"],
      ["0/a -> ../1", "0/b -> ../1", "1/c -> ../2", "1/longer -> ../2", "2/f", "y/"],
    ),
    limit: 2,
  )
  expect lines(survey.site, survey.served) == ["/b/c/f /w/2/f"]
}

test "a loop that deny cuts costs the list no address" {
  expect served(
    ["listing off", "deny .*", "map / x d"],
    ["x/a -> ../s", "s/latest -> v1", "s/v1/f", "s/v1/.back -> ../../x"],
  ) == ["/a/latest/f /w/s/v1/f", "/a/v1/f /w/s/v1/f"]
}
