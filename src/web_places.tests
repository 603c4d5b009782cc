import file_details
import system { FakeDisk }
import ./helpers { site_of }

with Fs, Disk, FileInfo, FileControl = FakeDisk.new()

test "a place covers all that's below it, by whole names" {
  places = WebPlaces(Survey(site_of(["map / x d"], ["x/l -> ../y/f", "x/m -> ../gone/f", "y/f"])))
  expect places.covers(each("/w/x", "/w/x/a/b", "/w/y/f", "/w/gone", "/w/gone/g"))
  expect not places.covers(each("/", "/w", "/w/xx", "/w/y", "/w/y/g"))
}

test "a folder that couldn't be surveyed is still a web folder" {
  helpers.plant(["shut/f", "x/l -> ../shut"])
  file_details.chmod("/w/shut", 0o300)
  expect WebPlaces(Survey(site_of(["map / {each("shut", "x")} d"], []))).covers("/w/shut/d.txt")
}

test "a mapping of the whole disk covers everything" {
  expect WebPlaces(Survey(site_of(["map / / d"], []))).covers("/out/d.txt")
}

// A second mount gives a folder another real path. No test can make one, so a link stands in for
// it.
test "a web folder is known by a path that the survey never saw" {
  places = WebPlaces(Survey(site_of(["map / x d"], ["x/", "mount -> x"])))
  expect places.covers("/w/mount/d.txt")
}

test "a folder is as public by a second path as by its own" {
  folder = each("x", "x/a", "x/a/b", "y", "y/linked", "y/linked/c", "y/other", "shut", ".")
  helpers.plant(["x/a/b/", "y/linked/c/", "y/other/", "shut/", "mount -> {folder}"])
  file_details.chmod("/w/shut", 0o300)
  places = WebPlaces(Survey(site_of(["map / x d"], ["x/l -> ../y/linked", "x/s -> ../shut"])))
  is_public = folder is not "y" | "y/other" | "."
  expect places.covers("/w/mount/{each("d.txt", "new/d.txt")}") == is_public
}
