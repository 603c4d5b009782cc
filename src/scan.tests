import system { FakeDisk }
import ./helpers { plant }

with Fs, Disk, FileInfo, FileControl = FakeDisk.new()

fn where_to(path: Str) -> Text {
  scanned = scan([path])
  match scanned.leads[0] {
    :reaches(node, links) => "{scanned.disk.path(node)} by {links}"
    :missing(_) | :nowhere => "nowhere"
    :too_many_links => "too many links"
    :barred(_) => "barred"
    :ring(_) | :into_ring(_) => "ring"
  }
}

test "links are followed as Linux follows them" {
  plant([
    "a/b/f", "deep -> a/b", "whole -> /w/deep/f", "up -> deep/..", "gone -> x", "bad -> a/b/f/",
  ])
  expect where_to("/w/deep") == "/w/a/b by 1"
  expect where_to("/w/whole") == "/w/a/b/f by 2"
  expect where_to("/w/up") == "/w/a by 2"
  expect where_to("/../w/./a//") == "/w/a by 0"
  expect where_to(each("/w/gone", "/w/bad", "/w/a/b/f/..", "/w/x/..")) == "nowhere"
}

test "the links of a ring, and those that lead into it, share one Id" {
  plant(["a -> b", "b -> c/x", "c -> a", "into -> b", "own -> own"])
  Scanned { disk, leads } = scan(["/w/into", "/w/a", "/w/b", "/w/c", "/w/own"])
  expect disk.nodes.filter(node => node.kind is :link(:ring(_))).map(node => node.name).sorted()
    == ["a", "b", "c", "own"]
  expect leads.all(lead => lead is :into_ring(_))
  expect leads[..4].all(lead => lead == leads[0]) and leads[4] != leads[0]
}

test "forty links may be followed, and no more" {
  plant(["0"])
  for n in 1..=41 { plant(["{n} -> {n - 1}"]) }
  expect where_to("/w/40") == "/w/0 by 40"
  expect where_to("/w/41") == "too many links"
}

test "a folder is scanned once, however many links lead to it" {
  plant(["a/f", "a/up -> ..", "b -> a"])
  disk = scan(["/w", "/w/b"]).disk
  expect disk.nodes.map(node => node.name).sorted() == ["", "a", "b", "f", "up", "w"]
}

test "a folder that can't be listed is unknown, and not empty" {
  plant(["a/f"])
  file_details.chmod("/w/a", 0o300)
  expect scan(["/w"]).disk.nodes.any(node => node.name == "a" and node.kind is :unknown(_))
}

// NTFS allows 255 characters, which may be more bytes. The fake disk can only pretend to list one.
test "a listed name isn't passed over for being long" {
  plant(["a/f"])
  name = "字".repeat(100)
  Fs.list.answer_next(:ok([name]))
  expect scan(["/w/a"]).disk.nodes.any(node => node.name == name)
}

test "a link to a name that's too long for the disk leads nowhere" {
  plant(["l -> {"n".repeat(256)}"])
  expect where_to("/w/l") == "nowhere"
  expect not scan(["/w/l"]).disk.nodes.any(node => node.kind is :unknown(_))
}
