import system { FakeDisk }
import ./helpers { found, site_of, told }

with Fs, Disk, FileInfo, FileControl = FakeDisk.new()

fn backups_found(rule_lines: [Str], entries: [Str]) -> List<Text> {
  told(found(["listing off", "map / x d"] + rule_lines, entries), "d", :backup)
}

test "a backup is found though each listed address of it passes another" {
  helpers.plant(["x/a -> ../1", "1/b -> ../2", "2/c -> ../x", "2/f~", "x/z.old -> ../2"])
  expect backups_found([], []) == ["/w/x/z.old | at /z.old/f~", "/w/2/f~ | at /a/b/f~"]
}

test "a backup in a loop is open only if something is served beyond it" {
  helpers.plant(["x/f", "x/a -> ../1", "1/z.old -> ../2", "2/home -> ../x"])
  expect backups_found([], []) == ["/w/1/z.old | at /a/z.old/home/f"]
  expect backups_found(each([" deny home"], [" deny *.old"], ["map /a/z.old x e"]), [])
    == List<Text>()
}

test "a link that's a loop by itself is no backup, and covers up none" {
  helpers.plant(["x/site.old -> .", "x/a/l.bak -> ../s", "x/s/f", "y/"])
  expect backups_found(["map /a y e"], []) == ["/w/x/a/l.bak | at /site.old/a/l.bak/f"]
}

test "a mapped backup is one finding, though a loop comes back to it by name" {
  expect backups_found(
    ["map /a y e"],
    ["x -> p/s.old", "p/s.old/f", "p/s.old/a/g~", "p/s.old/up -> ..", "y/"],
  ) == ["/w/p/s.old | at /f and 1 other address", "/w/p/s.old/a/g~ | at /up/s.old/a/g~"]
}

// The search's own answer, which is each backup's path with its address.
fn searched(site: Site, listed: [Exposure]) -> List<Text> {
  open_backups(site, listed).map(backup => "{site.disk.path(backup.node)} {backup.text()}")
}

test "the search leaves out the backups that it's given" {
  site = site_of(["listing off", "map / x d"], ["x/f~", "x/g~"])
  expect searched(site, []) == ["/w/x/f~ at /f~", "/w/x/g~ at /g~"]
  expect searched(site, open_backups(site, [])[..1]) == ["/w/x/g~ at /g~"]
}

test "a backup whose own name is taken is open without its extension, or as an index page" {
  helpers.plant(["x/f.bak", "y/"])
  (setting, expected) =
    each((" extensions .bak", "/w/x/f.bak at /f"), (" index f.bak", "/w/x/f.bak at /"))
  expect searched(site_of(["map / x d", setting, "map /f.bak y e"], []), []) == [expected]
  expect searched(site_of(["map / x d", "map /f.bak y e"], []), []).is_empty()
}
