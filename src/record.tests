import system { FakeDisk }
import ./helpers { site_of }

with Fs, Disk, FileInfo, FileControl = FakeDisk.new()

fn record_of(rule_lines: [Str], entries: [Str]) -> Record {
  survey = Survey(site_of(rule_lines, entries))
  Record.of(survey, findings.find(survey))
}

fn Record.lines(self) -> List<Text> {
  @addresses.map(each => "{each.address.text()} {each.department} {each.path}").sorted()
}

test "a record has each address of a page, and none of a listing" {
  expect record_of(["extensions .html", "map / x d"], ["x/index.html", "x/s/l -> ../index.html"])
      .lines()
    == [
      "/ d /w/x/index.html",
      "/index d /w/x/index.html",
      "/index.html d /w/x/index.html",
      "/s/l d /w/x/index.html",
    ]
}

test "a record has no address of a backup, or of a page within one" {
  helpers.plant(["x/f", "x/f~", "x/.git/HEAD", "x/l -> .git/HEAD", "x/f.bak -> f", "s.old/f"])
  expect record_of(["map / x d", "map /a s.old e"], []).lines() == ["/f d /w/x/f"]
}

test "one department's update leaves what was recorded for the others" {
  both: [Str] = ["listing off", "map /a x art", "map /l y law"]
  earlier = record_of(both, ["x/old/f", "x/old/f~", "y/old/f", "y/old/f~"])
  today = record_of(["deny old"] + both, ["x/new", "x/new~", "y/new", "y/new~"])
  updated = earlier.updated_for("art", today)
  expect updated.lines() == ["/a/new art /w/x/new", "/l/old/f law /w/y/old/f"]
  expect updated.findings.map(key => key.subject).sorted() == ["/w/x/new~", "/w/y/old/f~"]
  expect updated.updated_for("art", today) == updated
}

test "an address that passes to another department stays recorded, whichever is told first" {
  earlier = record_of(["map / x law"], ["x/f"])
  today = record_of(["map / y art"], ["y/f", "y/g"])
  (law_first, art_first) = (earlier.updated_for("law", today), earlier.updated_for("art", today))
  expect law_first.lines() == ["/f art /w/y/f"]
  expect art_first.lines() == ["/f art /w/y/f", "/f law /w/x/f", "/g art /w/y/g"]
  expect law_first.updated_for("art", today).lines() == today.lines()
  expect art_first.updated_for("law", today).lines() == today.lines()
}

test "any file name survives in a record" {
  name = system.decode_file_name(List.filled_by(255, i => u8(i + 1)).filter(c => c != '/'))
  saved = record_of(["map / x d"], ["x/{name}", "x/{name}~"])
  expect saved.addresses.map(each => each.path) == ["/w/x/{name}"]
  expect decode(saved.encode()) == saved
}

test "a record that's cut short, damaged or added to is no record" {
  whole = record_of(["map / x d", "map /a y e"], ["x/f", "x/f~", "x/a/g", "y/"]).encode()
  for at in 0..whole.size {
    expect decode(whole[..at]) is none
    expect decode(concat([whole[..at], [whole[at] ^ 1], whole[at + 1..]])) is none
  }

  expect decode(concat([whole, "\n"])) is none
}
