// Addresses, which are the path part of a URL, and how prefixes match them.
part proofs/address

import system

// The components of a path, with escapes decoded. Each is spelled as a folder's listing spells it.
pub type Names = List<Text>

// `/a/b/` asks for a folder's page, and `/a/b` for a file. `/` has no names, and ends in a slash.
pub data Address { names: Names, ends_in_slash: Bool }

// The bytes that RFC 3986 allows in a path segment without an escape.
const unescaped =
  ascii_set_where(c => { c.is_letter() or c.is_digit() or "-._~!$&'()*+,;=:@".has(c) })

// Whether a request can spell this address.
pub fn Address.is_proper(self) -> Bool {
  claim result == can_spell(self)

  (@ends_in_slash or not @names.is_empty()) and @names.all(name => proper_bytes(name) is not none)
}

// Returns none unless a folder's listing could have this name.
fn proper_bytes(name: Str) -> List<u8>? {
  bytes = system.raw_name_bytes(name)
  if name is "" | "." | ".." or bytes.has('/') or bytes.has(0) { return none }
  if system.decode_file_name(bytes) == name { bytes } else { none }
}

pub fn Address.text(self) -> Text {
  claim if can_spell(self) { result.bytes == spelling(self) }
  claim if can_spell(self) {
    every c in result.bytes { c is '!'..='~' }
  }

  var text = ""
  for i, name in @names {
    invariant if can_spell(self) { text.bytes == segments(@names[..i]) }

    text.push('/')
    text.add(system.raw_name_bytes(name).percent_encode(unescaped))
  }

  if @ends_in_slash { text.push('/') }
  text
}

// Reads a path as a server does: it drops the query, decodes escapes, merges slashes and applies
// `.` and `..`. Returns none for a path that a server would call a bad request.
pub fn parse(text: Str) -> Address? {
  claim every written: Address {
    if can_spell(written) and text.bytes == spelling(written) { result == written }
  }

  prove every written: Address {
    if can_spell(written) and text.bytes == spelling(written) {
      not text.has('#')
        and not text.has('?')
        and text.size > 0
        and text[0] == '/'
        and text.bytes[1..].parts('/') == pieces(written)
    }
  } by {
    spelling_splits(written)
  }

  path = try text.cut('#').0.cut('?').0.strip_prefix("/")
  var names = Names(), ends_in_slash = true
  spec var done = 0
  for segment in path.split('/') {
    invariant 0 <= done <= path.bytes.parts('/').size
      and _rest.remaining() == path.bytes.parts('/')[done..]
    invariant every written: Address {
      if can_spell(written) and text.bytes == spelling(written) {
        names == written.names[..min(done, written.names.size)]
          and (done == 0 or ends_in_slash == (done > written.names.size))
      }
    }

    prove segment.bytes == path.bytes.parts('/')[done]
    prove every written: Address {
      if can_spell(written) and text.bytes == spelling(written) {
        segment.bytes == if done < written.names.size { escaped(written.names[done]) } else { [] }
      }
    }

    spec done += 1
    name = try parse_name(segment)
    ends_in_slash = name is "" | "." | ".."
    if name == ".." { _ = try names.pop() }
    if not ends_in_slash { names.push(name) }
  }

  Address { names, ends_in_slash }
}

fn parse_name(segment: Str) -> Text? {
  claim if segment == "" { result == "" }
  claim every name: Text {
    if proper_bytes(name) is not none and segment.bytes == escaped(name) { result == name }
  }

  raw = system.raw_name_bytes(segment)
  prove if every c in segment.bytes { c < 128 } { raw == segment.bytes }
  bytes = try raw.percent_decode()
  if bytes.has('/') or bytes.has(0) { return none }
  system.decode_file_name(bytes)
}

// A server reads an address's text as that very address.
pub proof fn text_reads_back(written: Address) {
  require written.is_proper()

  claim parse(written.text()) == written
}

// Returns how many of `names` make up the longest prefix that's in the map.
pub fn longest_prefix<V: Any>(by_prefix: Map<Names, V>, names: [Text]) -> Size? {
  claim if result is some(size) { size <= names.size and by_prefix.has(names[..size]) }
  claim every size in 0..=names.size {
    if by_prefix.has(names[..size]) { result is some(chosen) and size <= chosen }
  }

  for size in reverse 0..names.size + 1 {
    if by_prefix.has(names[..size]) { return size }
  }

  none
}
