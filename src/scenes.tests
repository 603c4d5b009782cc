// What the tests of the whole program share. They run the real main on a simulated machine.
import server/scenarios { CommandResult, run_command }
import ./main

pub fn with_files(files: [(Str, [u8])], scene: fn()) {
  scenarios.run(main.main, autostart: false, files: files, scene)
}

// Art has two mappings and an open backup, and hides a page of central's. Law has no findings.
const campus: [(Str, [u8])] = [
  ("rules", "map / www central\nmap /art art art\nmap /law law law\nmap /gallery gallery art\n"),
  ("www/index.html", "x\n"),
  ("www/art/old.html", "x\n"),
  ("art/index.html", "x\n"),
  ("art/index.html~", "x\n"),
  ("law/index.html", "x\n"),
  ("gallery/index.html", "x\n"),
]

pub fn on_campus(scene: fn()) { with_files(campus, scene) }

// Leaves only art and law in the campus's rules, and neither with a finding.
pub fn tidy_the_campus() {
  scenarios.write_file("rules", "map /art art art\nmap /law law law")
  scenarios.remove_file("art/index.html~")
}

pub fn refused(message: Str) -> CommandResult {
  CommandResult { exit_code: 2, stderr: "survey: {message}\n" }
}

pub fn expect_totals(rules_text: Str, paths: [Str], exit_code: u8, totals: Str, options: Str = "") {
  scenarios.write_file("rules", rules_text)
  for path in paths { scenarios.write_file(path, "x\n") }
  expect run_command("report rules --out reports {options}")
    == CommandResult { exit_code, stdout: totals }
}
