import file_details
import io
import system
import ./rules
import ./scan
import ./site { Site }

// Fills the fake disk below /w. An entry is a file, a `folder/` or a `link -> target`.
pub fn plant(entries: [Str]) {
  io.make_folders("/w")
  for entry in entries {
    (name, target) = entry.cut_text(" -> ")
    path = "/w/{name}"
    io.make_folders(system.any_path(path.cut_last('/').0))
    if target is some(to) {
      file_details.make_symlink(system.any_path(to), system.any_path(path))
    } else if not name.ends_with("/") {
      io.save(system.any_path(path), name, durable: false)
    }
  }
}

// The rules' folders are relative to /w.
pub fn site_of(rule_lines: [Str], entries: [Str]) -> Site {
  plant(entries)
  scan.load_site(rules.parse(rule_lines.join("\n")), "/w")
}
