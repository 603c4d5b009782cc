// Why an address's text reads back.
part of address

spec fn can_spell(written: Address) -> Bool {
  (written.ends_in_slash or written.names.size > 0)
    and every name in written.names { proper_bytes(name) is not none }
}

spec fn escaped(name: Text) -> [u8] {
  claim every c in result { c is '!'..='~' and c is not '/' | '?' | '#' }
  claim if proper_bytes(name) is some(raw) { result.percent_decoded(false) == raw }

  bytes = proper_bytes(name) else return []
  bytes.percent_encoded(unescaped, false)
}

spec fn segments(names: [Text]) -> [u8] {
  claim every c in result { c is '!'..='~' and c is not '?' | '#' }
  claim if names.size > 0 { result.size > 0 and result[0] == '/' }

  last = names.last() else return []
  segments(names[..names.size - 1]) + ['/'] + escaped(last)
}

spec fn spelling(written: Address) -> [u8] {
  segments(written.names) + if written.ends_in_slash { ['/'] } else { [] }
}

spec fn pieces(written: Address) -> [[u8]] {
  written.names.map(name => escaped(name)) + if written.ends_in_slash { [[]] } else { [] }
}

proof fn segments_split(names: [Text]) {
  claim segments(names).parts('/') == [[]] + names.map(name => escaped(name))

  if names.last() is some(last) {
    segments_split(names[..names.size - 1])
    parts_join(segments(names[..names.size - 1]), '/', escaped(last))
  }
}

proof fn spelling_splits(written: Address) {
  require can_spell(written)

  claim spelling(written).size > 0
    and spelling(written)[0] == '/'
    and spelling(written)[1..].parts('/') == pieces(written)

  segments_split(written.names)
  prove spelling(written).parts('/') == [[]] + pieces(written)
}
