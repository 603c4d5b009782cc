// Addresses, which are the path part of a URL, and how prefixes match them.
import system

// The components of a path, with escapes decoded. Each is spelled as a folder's listing spells it.
pub type Names = List<Text>

// `/a/b/` asks for a folder's page, and `/a/b` for a file. `/` has no names, and ends in a slash.
pub data Address { names: Names, ends_in_slash: Bool }

// The bytes that RFC 3986 allows in a path segment without an escape.
const unescaped =
  ascii_set_where(c => { c.is_letter() or c.is_digit() or "-._~!$&'()*+,;=:@".has(c) })

pub fn Address.text(self) -> Text {
  var text = ""
  for name in @names {
    text.push('/')
    text.add(system.raw_name_bytes(name).percent_encode(unescaped))
  }

  if @ends_in_slash { text.push('/') }
  text
}

// Reads a path as a server does: it drops the query, decodes escapes, merges slashes and applies
// `.` and `..`. Returns none for a path that a server would call a bad request.
pub fn parse(text: Str) -> Address? {
  path = try text.cut('#').0.cut('?').0.strip_prefix("/")
  var names = Names(), ends_in_slash = true
  for segment in path.split('/') {
    bytes = try system.raw_name_bytes(segment).percent_decode()
    if bytes.has('/') or bytes.has(0) { return none }
    name = system.decode_file_name(bytes)
    ends_in_slash = name is "" | "." | ".."
    if name == ".." { _ = try names.pop() }
    if not ends_in_slash { names.push(name) }
  }

  Address { names, ends_in_slash }
}

// Returns how many of `names` make up the longest prefix that's in the map.
pub fn longest_prefix<V: Any>(by_prefix: Map<Names, V>, names: [Text]) -> Size? {
  claim if result is some(size) { size <= names.size and by_prefix.has(names[..size]) }
  claim every size in 0..=names.size {
    if by_prefix.has(names[..size]) { result is some(chosen) and size <= chosen }
  }

  for size in reverse 0..names.size + 1 {
    if by_prefix.has(names[..size]) { return size }
  }

  none
}
