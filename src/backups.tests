import system { FakeDisk }
import ./helpers { found, headline, in_full, told }

with Fs, Disk, FileInfo, FileControl = FakeDisk.new()

// What counts as a backup

test "each editor's backup is found" {
  name =
    each("a.html~", "#a#", ".a.html.swp", ".a.swo", "a.php.save", "~$a.docx", "A.BAK", "a.orig")
  expect found(["listing off", "map / x d"], ["x/{name}", "x/bakery", "x/a.swf"])
      .map(finding => headline(finding))
    == ["d backup /w/x/{name}"]
}

test "a backup's case doesn't matter in any alphabet" {
  name = each("Копия a", "a КОПИЯ", "a.ält", "a.ÄLT")
  expect found(["listing off", "backups *копия* *.Ält", "map / x d"], ["x/{name}"]).size == 1
}

test "a backup that's denied or hidden isn't open to the public" {
  expect found(["listing off", "deny *~", "map / x d", "map /a y d"], ["x/f~", "x/a/g.bak", "y/"])
      .map(finding => headline(finding))
    == ["d hidden /w/x/a/g.bak"]
}

test "a backup is found behind a link or an extension, and a whole folder is one finding" {
  expect in_full(
    ["listing off", "extensions .copy", "backups *.COPY", "deny *~", "map / x d"],
    ["x/.git/HEAD", "x/.git/refs/a.bak", "x/f~", "x/l -> f~", "x/p.copy"],
  )
    == [
      "d backup /w/x/f~ | at /l | line 5: map / x d | built in: backups *~",
      "d backup /w/x/p.copy | at /p.copy and 1 other address | line 5: map / x d | line 3: backups *.COPY",
      "d backup /w/x/.git | at /.git/HEAD and 1 other address | line 5: map / x d | built in: backups .git",
    ]
}

test "a link into a backup folder opens that backup" {
  expect in_full(
    ["listing off", "deny .git", "map / x d"],
    ["x/.git/config", "x/.git/refs/main", "x/cfg -> .git/config", "x/r -> .git/refs"],
  )
    == [
      "d backup /w/x/.git | at /cfg and 1 other address | line 3: map / x d | built in: backups .git",
    ]
}

test "a folder that holds the mapping's own doesn't make its links backups" {
  helpers.plant(["s.old/f", "s.old/x/l -> ../f"])
  expect in_full(["listing off", "map / s.old/x d"], []) == []
  expect in_full(["listing off", "map / s.old d"], []) == [
    "d backup /w/s.old | at /f and 1 other address | line 2: map / s.old d | built in: backups *.old",
  ]
}

test "a link to its own folder is a loop, and not a backup, whatever its name" {
  expect in_full(["map / x d"], ["x/index.html", "x/site.old -> ."])
    == ["d link_loop /w/x/site.old | leads to /w/x | line 1: map / x d"]
}

test "each department that exposes a backup is told" {
  expect in_full(["listing off", "map /a x d", "map /b x e"], ["x/f~"]) == [
    "d backup /w/x/f~ | at /a/f~ | line 2: map /a x d | built in: backups *~",
    "e backup /w/x/f~ | at /b/f~ | line 3: map /b x e | built in: backups *~",
  ]
}

// A mapped folder that's a backup itself

test "a mapped backup counts all of its mapping's addresses, and those inside it stay findings" {
  expect in_full(["map /a now d"], ["s.old/index.html", "s.old/f~", "now -> s.old"]) == [
    "d backup /w/s.old | at /a/ and 2 other addresses | line 1: map /a now d | built in: backups *.old",
    "d backup /w/s.old/f~ | at /a/f~ | line 1: map /a now d | built in: backups *~",
  ]
}

test "only a mapped folder's real name makes it a backup" {
  expect in_full(["map /a s.old d"], ["s/index.html", "s.old -> s"]) == []
}

test "a link back to a mapped backup doesn't cover up a backup inside it" {
  all = found(
    ["listing off", "map / s.old d", "map /a y d"],
    ["s.old/f", "s.old/a/g~", "s.old/s -> .", "y/"],
  )
  expect told(all, "d", :backup)
    == ["/w/s.old | at /f and 1 other address", "/w/s.old/a/g~ | at /s/a/g~"]
}
