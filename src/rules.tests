test "a mapping starts with the settings above the first map, and may change them" {
  rules = parse("""
    # The whole site
    extensions .html .php
    deny #*#   # Emacs

    map / www central
    map /fine%20art/ "/srv/fine art" art
      index home.html
      listing off
      deny *.bak
    """)
  [central, art] = rules.mappings else panic("expected two mappings")
  expect central.prefix == [] and art.prefix == ["fine art"] and art.folder == "/srv/fine art"
  expect art.rule.text() == `line 6: map /fine%20art/ "/srv/fine art" art`
  expect central.settings.index_names == ["index.html"]
    and art.settings.index_names == ["home.html"]
  expect central.settings.listing_rule.text() == "built in: listing on"
  expect central.settings.shows_listings and not art.settings.shows_listings
  expect art.settings.extensions == [".html", ".php"]
  expect art.settings.denial("#a#")?.text() == "line 3: deny #*#"
  expect art.settings.denial("a.bak")?.line == 9
  expect central.settings.denial("a.bak") is none
}

fn mistake_in(text: Str) -> Text {
  _ = parse(text) catch e { return "{e.line}: {e.message}" }
  "no mistake"
}

test "each mistake is reported with its line" {
  expect mistake_in("") == "1: the file has no map line"
  expect mistake_in("map /a x") == "1: expected map PREFIX FOLDER DEPARTMENT"
  expect mistake_in("map {each("a", "/..", "/a?b")} x d")
    == "1: a prefix is a path such as /physics"
  expect mistake_in(`map / "" d`) == "1: the folder's name is empty"
  expect mistake_in("map / x ../d") == "1: a department's name has only letters, digits, - and _"
  expect mistake_in("map /a x d\nmap /%61/ y e") == "2: line 1 already maps this prefix"
  expect mistake_in("map / x d\nlisting off")
    == "2: indent this line under its map, or move it above the first"
  expect mistake_in("index a/b") == "1: index takes single names, with no slash"
  expect mistake_in("extensions html") == "1: an extension begins with a dot"
  expect mistake_in("listing maybe") == "1: expected listing on or listing off"
  expect mistake_in("deny") == "1: expected a pattern such as *.bak"
  expect mistake_in("user {each("33", "www www", "-1 1", "4294967296 1")}")
    == "1: expected user UID GID..., in numbers"
  expect mistake_in("map / x d\n user 1 1") == "2: user is given once, above the first map"
  expect mistake_in("alias x") == "1: there is no rule called alias"
  expect mistake_in(`map / "x d`) == "1: a quote isn't closed"
  expect mistake_in(`deny "Copy of "*`) == "1: quotes go around a whole word"
  expect mistake_in("map / x\u{0} d") == "1: the line has a control character"
}

test "damaged rules never cause a panic" (position: u8, inserted: Text) {
  valid = "index a b\nmap /a \"x y\" d # note\n  deny *~\n"
  at = Int(position) % valid.size
  _ = mistake_in(valid[..at] + inserted + valid[at..])
}

table Piece | written: Str {
  letter    | "a"
  space     | " "
  quote     | `"`
  hash      | "#"
}

test "a line's words are set apart by spaces, and a report quotes them so that they read back" (
  pieces: List<Piece>,
) {
  line = "deny " + pieces.map(piece => piece.written).join("")
  words = split_words(line, 1) catch _ { return }
  expect words.size - 1 + words.sum(word => word.count(" ")) <= line.count(" ")
  expect not words.any(word => word.has('"'))
  expect split_words(words.map(word => quoted(word)).join(" "), 1) == words
}

test "whatever follows a # at the start of a word is a comment, or else is refused" (
  pieces: List<Piece>,
) {
  rule = each("deny a", "backups a", "index a", "extensions .a", "listing on", "map /a x d")
  remark = pieces.map(piece => piece.written).join("")
  with_remark = parse("{rule}{each(" ", "\t")}#{remark}\nmap / x d") catch e {
    expect e.line == 1 and remark.get(0) is some(c) and c != ' '
    return
  }

  expect with_remark == parse("{rule}\nmap / x d")
}
