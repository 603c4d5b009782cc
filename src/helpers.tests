import file_details
import io
import system
import ./findings { Finding, Topic }
import ./rules
import ./scan
import ./site { Site }
import ./survey { Survey }

// Fills the fake disk below /w. An entry is a file, a `folder/` or a `link -> target`.
pub fn plant(entries: [Str]) {
  io.make_folders("/w")
  for entry in entries {
    (name, target) = entry.cut_text(" -> ")
    path = "/w/{name}"
    io.make_folders(system.any_path(path.cut_last('/').0))
    if target is some(to) {
      file_details.make_symlink(system.any_path(to), system.any_path(path))
    } else if not name.ends_with("/") {
      io.save(system.any_path(path), name, durable: false)
    }
  }
}

// The rules' folders are relative to /w.
pub fn site_of(rule_lines: [Str], entries: [Str]) -> Site {
  plant(entries)
  scan.load_site(rules.parse(rule_lines.join("\n")), "/w")
}

pub fn found(rule_lines: [Str], entries: [Str]) -> List<Finding> {
  findings.find(Survey(site_of(rule_lines, entries)))
}

pub fn headline(finding: Finding) -> Text {
  "{finding.department} {finding.topic.name} {finding.subject}"
}

pub fn full_line(finding: Finding) -> Text {
  ([headline(finding)] + finding.details + finding.rules.map(rule => rule.text())).join(" | ")
}

// All that's found, for a test that compares every part of it.
pub fn in_full(rule_lines: [Str], entries: [Str]) -> List<Text> {
  found(rule_lines, entries).map(finding => full_line(finding))
}

// The subject and the details of each finding in one section of a department's report.
pub fn told(all: [Finding], department: Str, topic: Topic) -> List<Text> {
  all
    .filter(finding => finding.department == department and finding.topic == topic)
    .map(finding => "{finding.subject} | {finding.details.join(" | ")}")
}
