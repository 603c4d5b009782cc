// The rules file, which says how the server maps addresses to folders. README.md has its format.
import glob
import unicode
import ./access { Account }
import ./address { Names }

// A line of the rules file, kept so that a report can quote it. A built-in rule has no number.
pub data Rule { line: Int? = none, words: Text }

pub fn Rule.text(self) -> Text {
  if @line is some(line) { "line {line}: {@words}" } else { "built in: {@words}" }
}

// A wildcard for one name in a path.
pub data Pattern { wildcard: Text, rule: Rule }

// What Emacs, Vim, nano, office suites, patch, people and version control leave behind.
const usual_backups: List<Text> = [
  "*~", "#*#", ".*.sw?", "*.swp", "*.save", "*.save.?", "~$*", ".~lock.*", "*.orig", "*.rej",
  "*.bak", "*.backup", "*.old", "*.tmp", ".git", ".svn", ".hg",
]

const built_in_backups: List<Pattern> =
  usual_backups.map(wildcard => Pattern { wildcard, rule: Rule { words: "backups {wildcard}" } })

pub data Settings {
  index_names: List<Text> = ["index.html"],
  index_rule: Rule = Rule { words: "index index.html" },
  extensions: List<Text> = [],
  extensions_rule: Rule = Rule { words: "extensions" },
  shows_listings: Bool = true,
  listing_rule: Rule = Rule { words: "listing on" },
  denied: List<Pattern> = [],
  backups: List<Pattern> = built_in_backups,  // folded, since they ignore case
}

// Returns the rule that makes the server refuse this name, if there is one.
pub fn Settings.denial(self, name: Str) -> read Rule? {
  @denied.first_where(pattern => glob.matches_wildcard(pattern.wildcard, name))?.rule
}

pub data Mapping { prefix: Names, folder: Text, department: Text, rule: Rule, settings: Settings }

// With no account, the server is taken to be allowed to read everything.
pub data Rules { mappings: List<Mapping>, account: Account? }

pub data Mistake { line: Int, message: Text }

pub fn parse(text: Str) -> Rules {
  var mappings = List<Mapping>(), defaults = Settings {}, mapped_at = Map<Names, Int>()
  var account: Account? = none
  for index, content in text.trim_prefix("\u{feff}").lines() {
    line = index + 1
    words = split_words(content, line)
    if words.is_empty() { continue }
    rule = Rule { line, words: words.map(word => quoted(word)).join(" ") }
    if words[0] == "map" {
      mapping = parse_mapping(words[1..], line, rule, defaults)
      if mapped_at.get(mapping.prefix) is some(earlier) {
        fail Mistake { line, message: "line {earlier} already maps this prefix" }
      }

      mapped_at[mapping.prefix] = line
      mappings.push(mapping)
    } else if words[0] == "user" {
      if account is not none or not mappings.is_empty() {
        fail Mistake { line, message: "user is given once, above the first map" }
      }

      account = parse_account(words[1..])
        else fail Mistake { line, message: "expected user UID GID..., in numbers" }
    } else if mappings.is_empty() {
      defaults.apply(words, line, rule)
    } else if content[0].is_space() {
      mappings[mappings.size - 1].settings.apply(words, line, rule)
    } else {
      fail Mistake { line, message: "indent this line under its map, or move it above the first" }
    }
  }

  if mappings.is_empty() {
    fail Mistake { line: 1, message: "the file has no map line" }
  }

  Rules { mappings, account }
}

fn parse_mapping(values: [Text], line: Int, rule: Rule, settings: Settings) -> Mapping {
  [written, folder, department] = values
    else fail Mistake { line, message: "expected map PREFIX FOLDER DEPARTMENT" }
  prefix = parse_prefix(written)
    else fail Mistake { line, message: "a prefix is a path such as /physics" }
  if folder.is_empty() { fail Mistake { line, message: "the folder's name is empty" } }
  if not is_department(department) {
    fail Mistake { line, message: "a department's name has only letters, digits, - and _" }
  }

  Mapping { prefix, folder, department, rule, settings }
}

fn parse_account(values: [Text]) -> Account? {
  var ids = List<Int>()
  for value in values { ids.push(Int(try u32.of(try value.parse_digits(10)))) }
  if ids.size < 2 { return none }
  Account { user: ids[0], groups: copy ids[1..] }
}

fn parse_prefix(text: Str) -> Names? {
  if text.has('?') or text.has('#') { return none }
  address.parse(text)?.names
}

// The name is also that of the department's report file.
fn is_department(name: Str) -> Bool {
  not name.is_empty()
    and name.bytes.all(c => c.is_letter() or c.is_digit() or c is '-' | '_' or c >= 0x80)
}

fn Settings.apply(edit self, words: [Text], line: Int, rule: Rule) {
  values = words[1..]
  if values.any(value => value is "" | "." | ".." or value.has('/')) {
    fail Mistake { line, message: "{words[0]} takes single names, with no slash" }
  }

  match words[0] {
    "index" => {
      @index_names = copy values
      @index_rule = rule
    }
    "extensions" => {
      if not values.all(value => value.starts_with(".")) {
        fail Mistake { line, message: "an extension begins with a dot" }
      }

      @extensions = copy values
      @extensions_rule = rule
    }
    "listing" => {
      if values is not ["on"] | ["off"] {
        fail Mistake { line, message: "expected listing on or listing off" }
      }

      @shows_listings = values[0] == "on"
      @listing_rule = rule
    }
    "deny" => @denied.append(parse_patterns(values, line, rule))
    "backups" =>
      @backups.append(parse_patterns(values.map(v => unicode.fold_simple(v)), line, rule))
    else => fail Mistake { line, message: "there is no rule called {quoted(words[0])}" }
  }
}

fn parse_patterns(values: [Text], line: Int, rule: Rule) -> List<Pattern> {
  if values.is_empty() {
    fail Mistake { line, message: "expected a pattern such as *.bak" }
  }

  values.map(wildcard => Pattern { wildcard, rule })
}

// Splits a line at spaces, except between double quotes. A comment is a line that begins with #, or
// follows a # that stands alone, so that the pattern #*# needs no quotes.
fn split_words(content: Str, line: Int) -> List<Text> {
  var words = List<Text>(), rest = content.trim()
  if rest.starts_with("#") { return words }
  if rest.chars.any(c => c != '\t' and c.is_unsafe_to_print()) {
    fail Mistake { line, message: "the line has a control character" }
  }

  while not rest.is_empty() {
    if rest.strip_prefix("\"") is some(inside) {
      (word, some(after)) = inside.cut('"')
        else fail Mistake { line, message: "a quote isn't closed" }
      if not after.is_empty() and not after[0].is_space() { fail stray_quote(line) }
      words.push(word)
      rest = after.trim_start()
    } else {
      end = rest.bytes.find_where(c => c.is_space()) else rest.size
      if rest[..end] == "#" { break }
      if looks_like_comment(rest[..end]) {
        advice = "put a space after the # to begin a comment, or quote the word"
        fail Mistake { line, message: "{rest[..end]}: {advice}" }
      }

      if rest[..end].has('"') { fail stray_quote(line) }
      words.push(rest[..end])
      rest = rest[end..].trim_start()
    }
  }

  words
}

fn looks_like_comment(word: Str) -> Bool { word.starts_with("#") and word != "#*#" }

fn stray_quote(line: Int) -> Mistake { Mistake { line, message: "quotes go around a whole word" } }

fn quoted(word: Str) -> Text {
  needs_quotes = word == "" or looks_like_comment(word) or word.bytes.any(c => c.is_space())
  if needs_quotes { "\"{word}\"" } else { word }
}
