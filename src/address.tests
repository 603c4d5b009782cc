fn normalized(text: Str) -> Text { parse(text)?.text() else "bad request" }

test "a path is normalized as a server would" {
  expect normalized("/") == "/"
  expect normalized("//a///b") == "/a/b"
  expect normalized("/a/./b/../c/") == "/a/c/"
  expect normalized("/a/b/%2e%2E") == "/a/"
  expect normalized("/a?x=/b#c") == "/a"
  expect normalized("/%7eann/café 1%25%23%FF") == "/~ann/caf%C3%A9%201%25%23%FF"
}

test "a bad request is refused" {
  expect normalized(each("", "a", "/..", "/a/../..", "/a%2Fb", "/%00", "/%", "/%zz"))
    == "bad request"
}

test "the address of any file name reads back" (raw: List<List<u8>>, wants_folder: Bool) {
  names = raw
    .filter(bytes => not bytes.has('/') and not bytes.has(0))
    .map(bytes => system.decode_file_name(bytes))
    .filter(name => name is not "" | "." | "..")
  written = Address { names, ends_in_slash: wants_folder or names.is_empty() }
  expect parse(written.text()) == written
}

test "the longest prefix wins, and only by whole names" {
  var prefixes = Map<Names, Bool>()
  prefixes[["art", "history"]] = true
  prefixes[["art"]] = true
  expect longest_prefix(prefixes, ["art", "history", "x"]) == 2
  expect longest_prefix(prefixes, ["art", "history2"]) == 1
  expect longest_prefix(prefixes, ["arts"]) is none
  expect longest_prefix(prefixes, []) is none
}
