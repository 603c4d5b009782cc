// How files, answers and rules are written for people.
import system
import ./address { Address }
import ./rules { Mapping, Rule, Settings }
import ./site { Answer, Site }
import ./snapshot { Id, Lead }
import ./survey { Offer, Survey, shown_by }

// Editors choose file names, so a name mustn't be able to forge a line or steer a terminal.
pub fn printable(text: Str) -> Text {
  claim every c in result.bytes { c >= ' ' }

  var shown = ""
  for c in text.chars {
    if c == '\\' or c.is_unsafe_to_print() {
      for byte in system.raw_name_bytes("{c}") { shown.add("\\x{Int(byte).hex(2)}") }
    } else {
      shown.push_char(c)
    }
  }

  shown
}

pub fn path(site: Site, node: Id) -> Text { printable(site.disk.path(node)) }

pub fn describe(site: Site, answer: Answer) -> Text {
  match answer {
    :page(page) => "serves {path(site, page.node)}"
    :listing(folder) => "lists {path(site, folder)}"
    :redirect => "redirects to the same address with a slash"
    :denied(_) => "is refused"
    :barred(node) => "is refused by the permissions of {path(site, node)}"
    :not_found => "is not found"
    :unknown(node) => "depends on {path(site, node)}, which couldn't be surveyed"
  }
}

pub fn lead(site: Site, found: Lead) -> Text {
  match found {
    :reaches(node, _) => "leads to {path(site, node)}"
    :missing(_) | :nowhere => "leads to nothing"
    :too_many_links => "takes more links than Linux follows"
    :barred(folder) => "leads through {path(site, folder)}, which the server may not enter"
    :ring(_) => "leads only to links, without end"
    :into_ring(_) => "leads into a loop of links"
  }
}

// What's left to a page that has lost an address.
pub fn remedy(other_address: Text?) -> Text {
  if other_address is some(other) { "still served at {other}" } else { "no address leads to it" }
}

// The rules that made a mapping give this answer.
pub fn reasons(mapping: Mapping, answer: Answer) -> List<Rule> {
  [mapping.rule] + settings_behind(mapping.settings, answer)
}

// Those of them that aren't the `map` line.
pub fn settings_behind(settings: Settings, answer: Answer) -> List<Rule> {
  match answer {
    :page(page) => match page.served_by {
      :name => []
      :index => [settings.index_rule]
      :extension => [settings.extensions_rule]
    }
    :listing(_) => [settings.index_rule, settings.listing_rule]
    :denied(rule) => [rule]
    :redirect | :barred(_) | :not_found | :unknown(_) => []
  }
}

pub fn explanation(site: Site, wanted: Address, answer: Answer) -> Text {
  var text = "{wanted.text()} {describe(site, answer)}"
  mount = site.mount_for(wanted.names) else return "{text}\n  no prefix matches"
  for rule in reasons(mount.mapping, answer) { text.add("\n  {rule.text()}") }
  text
}

// The lines of the full list, in order.
pub fn rows(survey: Survey) -> List<Text> {
  // A request for a line's first field is answered with the path that the line ends with.
  claim every line in result {
    if address_in(line) returns asked {
      asked is some(wanted)
        and (if survey.site.resolve(wanted) returns answer {
          ends_with_path(line, survey.site, answer)
        })
    }
  }

  // Each of the survey's addresses has its line, and there are no others.
  claim every offer in survey.served {
    any line in result { begins_with_address(line, offer.address) }
  }

  claim result.size == survey.served.size

  var lines = survey.served.map(offer => row(survey.site, offer))
  lines.sort()
  lines
}

fn address_in(line: Str) -> Address? { address.parse(line.cut('\t').0) }

spec fn begins_with_address(line: Str, written: Address) -> Bool {
  if address_in(line) returns asked { asked == written }
}

spec fn ends_with_path(line: Str, site: Site, answer: Answer) -> Bool {
  shown_by(answer) is some(node)
    and path(site, node) returns _
    and line.bytes.ends_with(['\t'] + path(site, node).bytes + ['\n'])
}

// One line of the full list: the address, how it's served, the department and the file or folder.
fn row(site: Site, offer: Offer) -> Text {
  require offer.address.is_proper()
  claim begins_with_address(result, offer.address) and ends_with_path(result, site, offer.answer)

  how = if offer.answer is :page(page) { page.served_by.name } else { "listing" }
  department = offer.mapping(site).department
  "{offer.address.text()}\t{how}\t{department}\t{path(site, offer.node())}\n"
}

expect printable("a\tb\n\\é\u{1b}" + system.decode_file_name([0xff])) == `a\x09b\x0a\x5cé\x1b\xff`
