import system { FakeDisk }
import ./helpers { site_of }

with Fs, Disk, FileInfo, FileControl = FakeDisk.new()

fn record_of(rule_lines: [Str], entries: [Str]) -> Record {
  survey = Survey(site_of(rule_lines, entries))
  Record.of(survey, findings.find(survey))
}

fn Record.lines(self) -> List<Text> {
  @addresses.map(each => "{each.address.text()} {each.department} {each.path}").sorted()
}

test "a record has each address of a page, and none of a listing" {
  expect record_of(["extensions .html", "map / x d"], ["x/index.html", "x/s/l -> ../index.html"])
      .lines()
    == [
      "/ d /w/x/index.html",
      "/index d /w/x/index.html",
      "/index.html d /w/x/index.html",
      "/s/l d /w/x/index.html",
    ]
}

test "a record has no address of a backup, or of a page within one" {
  helpers.plant(["x/f", "x/f~", "x/.git/HEAD", "x/l -> .git/HEAD", "x/f.bak -> f", "s.old/f"])
  expect record_of(["map / x d", "map /a s.old e"], []).lines() == ["/f d /w/x/f"]
}

test "any file name survives in a record" {
  name = system.decode_file_name(List.filled_by(255, i => u8(i + 1)).filter(c => c != '/'))
  saved = record_of(["map / x d"], ["x/{name}", "x/{name}~"])
  expect saved.addresses.map(each => each.path) == ["/w/x/{name}"]
  expect decode(saved.encode()) == saved
}

test "a record that's cut short, damaged or added to is no record" {
  whole = record_of(["map / x d", "map /a y e"], ["x/f", "x/f~", "x/a/g", "y/"]).encode()
  for at in 0..whole.size {
    expect decode(whole[..at]) is none
    expect decode(concat([whole[..at], [whole[at] ^ 1], whole[at + 1..]])) is none
  }

  expect decode(concat([whole, "\n"])) is none
}
