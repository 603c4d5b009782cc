import file_details
import io
import system { FakeDisk }
import ./helpers { plant, site_of }

with Fs, Disk, FileInfo, FileControl = FakeDisk.new()

// Surveys the disk as it is now, replaces the record, and returns a line for each change.
fn Record.advance(edit self, rule_lines: [Str], limit: Size = 1000) -> List<Text> {
  survey = Survey(site_of(rule_lines, []), limit)
  Comparison { changes, next } = compare(self, survey, findings.find(survey))
  self = next
  changes.new.map(key => "new: {key.department} {key.topic.name} {key.subject}")
    + changes.gone.map(key => "gone: {key.department} {key.topic.name} {key.subject}")
    + changes.lost.map(loss => {
      "lost: {loss.recorded.department} {loss.recorded.address.text()} {loss.answer}"
        + ", now {loss.elsewhere else "nowhere"}"
    })
}

fn recorded(rule_lines: [Str], entries: [Str]) -> Record {
  plant(entries)
  var first = Record {}
  _ = first.advance(rule_lines)
  first
}

const plain: [Str] = ["listing off", "map / x d"]

test "a renamed folder loses its addresses, and its findings are gone and new, just once" {
  var last = recorded(plain, ["x/a/f", "x/a/f~", "x/g~"])
  io.rename("/w/x/a", "/w/x/b")
  expect last.advance(plain) == [
    "new: d backup /w/x/b/f~",
    "gone: d backup /w/x/a/f~",
    "lost: d /a/f is not found, now nowhere",
  ]
  expect last.advance(plain) == []
}

test "the department that served an address is told where its page is now" {
  var last = recorded(plain, ["x/f"])
  expect last.advance(["listing off", "map /new x e"]) == ["lost: d /f is not found, now /new/f"]
}

test "any page will do, directly or by the redirect, but a listing won't" {
  var last = recorded(plain, ["x/a", "x/b", "x/c", "x/d/index.html"])
  plant(["y/a", "y/b/index.html", "y/c/", "y/d/"])
  expect last.advance(["map / y e"]).filter(line => line.starts_with("lost")) == [
    "lost: d /c redirects to the same address with a slash, now nowhere",
    "lost: d /d/ lists /w/y/d, now nowhere",
    "lost: d /d/index.html is not found, now nowhere",
  ]
}

test "a page that has become a listed folder isn't still served" {
  var last = recorded(plain, ["x/f", "x/index.html"])
  io.remove("/w/x/f")
  plant(["x/f/"])
  expect last.advance(["map / x d"]) == [
    "new: d listing /w/x/f",
    "lost: d /f redirects to the same address with a slash, now nowhere",
  ]
}

test "an address that a new loop takes off the list isn't lost" {
  var last = recorded(plain, ["x/b -> ../b", "x/c -> ../c", "b/c -> ../c", "c/f"])
  expect last.addresses.map(each => each.address.text()) == ["/c/f", "/b/c/f"]
  plant(["c/x -> ../x"])
  expect last.advance(plain) == ["new: d link_loop /w/b/c"]
  expect last.addresses.map(each => each.address.text()) == ["/c/f"]
}

test "an address that the limit takes off the list isn't lost" {
  var last = recorded(plain, ["x/a -> ../1", "1/a -> ../2", "1/b -> ../2", "2/f"])
  expect last.addresses.size == 2
  expect last.advance(plain, limit: 1) == ["new: d unsurveyed /w/2"]
  expect last.addresses.size == 1
}

test "what couldn't be seen stays recorded until a survey can tell" {
  var last = recorded(plain, ["x/s/kept", "x/s/kept~", "x/s/f", "x/s/f~", "x/g"])
  for name in ["s/f", "s/f~", "g"] { io.remove(system.any_path("/w/x/{name}")) }
  file_details.chmod("/w/x/s", 0)
  expect last.advance(plain) == ["new: d unsurveyed /w/x/s", "lost: d /g is not found, now nowhere"]
  expect last.advance(plain) == []
  file_details.chmod("/w/x/s", 0o755)
  expect last.advance(plain) == [
    "gone: d unsurveyed /w/x/s",
    "gone: d backup /w/x/s/f~",
    "lost: d /s/f is not found, now nowhere",
  ]
}

test "an address isn't lost if it redirects to what couldn't be seen" {
  var last = recorded(plain, ["x/f"])
  io.remove("/w/x/f")
  plant(["x/f/index.html -> /proc"])
  expect last.advance(plain) == ["new: d unsurveyed /proc"]
  expect last.addresses.map(each => each.path) == ["/w/x/f"]
}

test "either mapping beside a finding keeps it from going, and no other does" {
  both: [Str] = ["listing off", "map / x d", "map /a y e"]
  var last = recorded(both, ["x/a/f", "x/g~", "y/"])
  io.remove("/w/x/a/f")
  io.remove("/w/x/g~")
  plant(["y/k -> /proc"])
  expect last.advance(both) == ["new: e unsurveyed /proc", "gone: d backup /w/x/g~"]
  io.remove("/w/y/k")
  expect last.advance(both)
    == ["gone: e unsurveyed /proc", "gone: d hidden /w/x/a/f", "gone: e hiding /a/"]
}

test "a backup that a new loop takes off the list is still found, and is neither new nor gone" {
  art: [Str] = ["map /art art art"]
  plant(["art/index.html", "shared/index.html", "shared/v1/index.html"])
  var last = recorded(art, ["art/shared -> ../shared", "shared/site.old -> v1"])
  plant(["shared/v1/home -> ../../art"])
  expect last.advance(art) == ["new: art link_loop /w/art/shared"]
  expect findings.find(Survey(site_of(art, [])))
      .filter(finding => finding.topic is :backup)
      .map(finding => "{finding.subject} {finding.details.join(", ")}")
    == ["/w/shared/site.old at /art/shared/site.old/"]
}
