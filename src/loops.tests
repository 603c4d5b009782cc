import file_details
import system { FakeDisk }
import ./helpers { site_of }

with Fs, Disk, FileInfo, FileControl = FakeDisk.new()

// Each loop, as the names of its links.
fn loops_in(entries: [Str]) -> List<Text> {
  disk = site_of(["map / . d"], entries).disk
  find(disk).links.map(links => links.map(id => disk.nodes[id].name).sorted().join(" ")).sorted()
}

test "links that only offer a second way to something are no loop" {
  expect loops_in(["a/f", "b -> a", "c/d -> ../a", "g -> a/f", "gone -> x"]) == []
}

test "separate loops stay separate, and a link into one isn't part of it" {
  expect loops_in(["a/here -> .", "b/c/up -> ..", "into -> a"]) == ["here", "up"]
}

test "folders that lead to each other are one loop" {
  expect loops_in(["a/ab -> ../b", "b/bc -> ../c", "c/ca -> ../a", "c/cb -> ../b"])
    == ["ab bc ca cb"]
}

test "a link that leads upward is a loop by itself, and the rest are grouped without it" {
  expect loops_in([
    "a/ab -> ../b", "b/ba -> ../a", "a/here -> .", "b/s/top -> ../..", "c/ca -> ../a",
  ]) == ["ab ba", "here", "top"]
}

test "a link up to a folder that couldn't be listed isn't known to be a loop" {
  helpers.plant(["shut/in/up -> ..", "way -> shut/in"])
  file_details.chmod("/w/shut", 0o300)
  expect loops_in([]) == []
}

test "a ring of links is one loop, however long" {
  expect loops_in(["a -> b", "b -> a", "c -> c"]) == ["a b", "c"]
  for n in 0..50 { helpers.plant(["long/{n} -> {(n + 1) % 50}"]) }
  expect loops_in([]).size == 3
}
