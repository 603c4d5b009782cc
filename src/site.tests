import file_details
import system { FakeDisk }
import ./address
import ./helpers { site_of }
import ./scan
import ./wording

with Fs, Disk, FileInfo, FileControl = FakeDisk.new()

fn Site.get(self, text: Str) -> Text {
  wording.describe(self, @resolve(address.parse(text) else panic("a bad address in a test")))
}

test "the longest prefix answers alone, and matches only whole names" {
  site = site_of(
    ["map /art art a", "map / www c", "map /art/history history h"],
    ["www/art/old", "www/arts/x", "art/x", "art/history/x", "art/history2", "history/x"],
  )
  expect site.get("/art/x") == "serves /w/art/x"
  expect site.get("/arts/x") == "serves /w/www/arts/x"
  expect site.get("/art/history/x") == "serves /w/history/x"
  expect site.get("/art/history2") == "serves /w/art/history2"
  expect site.get("/art/old") == "is not found"
  expect site.get("/art") == "redirects to the same address with a slash"
}

test "a folder shows its first index page, or else a listing if those are on" {
  site = site_of(
    ["index one two", "map /on x d", "map /off x d", " listing off"],
    ["x/one", "x/two", "x/a/one/", "x/a/two", "x/b/one -> gone"],
  )
  expect site.get("/on/") == "serves /w/x/one"
  expect site.get("/on/a/") == "serves /w/x/a/two"
  expect site.get("/on/b/") == "lists /w/x/b"
  expect site.get("/off/b/") == "is refused"
  expect site.get("/on/one/") == "is not found"
}

test "an exact name comes before an extension, and extensions are tried in order" {
  site = site_of(
    ["extensions .html .php", "map / x d"],
    ["x/a", "x/a.html", "x/b.html", "x/b.php", "x/c.php", "x/d/", "x/d.html"],
  )
  expect site.get("/a") == "serves /w/x/a"
  expect site.get("/b") == "serves /w/x/b.html"
  expect site.get("/c") == "serves /w/x/c.php"
  expect site.get("/d") == "redirects to the same address with a slash"
  expect site.get("/b/") == "is not found"
}

test "a denied name is never served, even as an index page or through an extension" {
  site =
    site_of(["deny *.html .git", "extensions .html", "map / x d"], ["x/index.html", "x/.git/HEAD"])
  expect site.get(each("/index.html", "/.git/HEAD")) == "is refused"
  expect site.get("/index") == "is not found"
  expect site.get("/") == "lists /w/x"
}

test "an address stops working where Linux stops following links" {
  site = site_of(["map / x d"], ["x/f", "x/s -> ."])
  expect site.get("/s".repeat(40) + "/f") == "serves /w/x/f"
  expect site.get("/s".repeat(41) + "/f") == "is not found"
}

test "a mapping with no folder serves nothing" {
  expect site_of(["map / {each("gone", "file")} d"], ["file"]).get("/") == "is not found"
}

test "the server's account needs to enter every folder on the way, and to read what it shows" {
  helpers.plant(["x/open", "x/private", "x/blind/f", "x/shut/f", "x/l -> shut/f"])
  file_details.chmod("/w/x/private", 0o600)
  file_details.chmod("/w/x/blind", 0o711)
  file_details.chmod("/w/x/shut", 0o744)
  site = site_of(["user 33 33", "map / x d"], [])
  expect site.get("/open") == "serves /w/x/open"
  expect site.get("/private") == "is refused by the permissions of /w/x/private"
  expect site.get("/blind/f") == "serves /w/x/blind/f"
  expect site.get("/blind/") == "is refused by the permissions of /w/x/blind"
  expect site.get(each("/shut/", "/shut/f")) == "is refused by the permissions of /w/x/shut"
  expect site.get("/l") == "is not found"
  expect site_of(["map / x d"], []).get("/private") == "serves /w/x/private"
}

test "going round a loop until the index page is out of reach doesn't show a listing" {
  site = site_of(["map / x d"], ["x/f", "x/index.html -> f", "x/s -> ."])
  expect site.get("/s".repeat(39) + "/") == "serves /w/x/f"
  expect site.get("/s".repeat(40) + "/") == "is not found"
}

test "a mapping whose folder couldn't be seen isn't said to redirect" {
  expect site_of(["map /a /proc/gone d"], []).get("/a")
    == "depends on /proc, which couldn't be surveyed"
}

test "a failed read gives the true answer, or says that it couldn't be surveyed" {
  helpers.plant(["x/index.html", "x/s/f.html", "x/l -> s", "file"])
  parsed = rules.parse("user 33 33\nextensions .html\nmap / x d\nmap /a gone d\nmap /b file d")
  truth = scan.load_site(parsed, "/w")
  Fs.failing_calls = [each(0..80)]
  site = scan.load_site(parsed, "/w")
  for text in ["/", "/index", "/s", "/s/", "/l/f", "/l/g", "/a", "/a/", "/b"] {
    expect site.get(text) == truth.get(text) or site.get(text).ends_with("couldn't be surveyed")
  }
}
