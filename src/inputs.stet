// Reads the rules file, and the site that it describes.
import cli
import io
import ./outcome { Refusal }
import ./rules
import ./scan
import ./site { Site }

pub fn read_rules(rules_file: cli.File) -> Text {
  io.read_text(rules_file.path()) catch e { fail Refusal { message: e.unquoted() } }
}

// A pipe can only be read once.
pub fn can_read_again(rules_file: cli.File) -> Bool {
  io.stat(rules_file.path())?.kind is none | some(:file)
}

pub fn load_site(rules_file: cli.File, rules_text: Str) -> Site {
  base = io.real_path("{rules_file.setting().parent_folder()}") catch e {
    fail Refusal { message: e.unquoted() }
  }

  parsed = rules.parse(rules_text) catch e {
    fail Refusal { message: "{rules_file.text()}:{e.line}: {e.message}" }
  }

  scan.load_site(parsed, base)
}
