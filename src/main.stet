// The command line. README.md describes the commands and their exit codes.
import cli
import io
import ./address
import ./findings
import ./rules
import ./scan
import ./site { Site }
import ./survey { Survey }
import ./wording

// Lists the addresses that a web server's rules expose.
data Options { command: Command }

type Command =
  | list(rules: cli.File)                    // print every address that's served, and its file
  | resolve(rules: cli.File, address: Text)  // show what one address leads to

Options is cli.Cli { command as "COMMAND" }

table Outcome     | exit_code: u8 {
  fine            | 0
  needs_attention | 1
  refused         | 2
  incomplete      | 3
}

// The command can't be carried out as it was given.
type Refusal { message: Text }

fn load(file: cli.File) -> Site {
  (text, base) = {
    (io.read_text(file.path()), io.real_path("{file.setting().parent_folder()}"))
  } catch e {
    fail Refusal { message: e.unquoted() }
  }

  parsed = rules.parse(text) catch e {
    fail Refusal { message: "{file.text()}:{e.line}: {e.message}" }
  }

  scan.load_site(parsed, base)
}

fn list(file: cli.File) -> Outcome {
  survey = Survey(load(file))
  var rows = survey.served.map(offer => wording.row(survey.site, offer))
  rows.sort()
  io.with_stdout(add => {
    for row in rows { add(row) }
  })

  unseen = findings.unsurveyed(survey)
  for finding in unseen {
    io.print_error("survey: couldn't survey {finding.subject}: {finding.details.join(", ")}")
  }

  if unseen.is_empty() { :fine } else { :incomplete }
}

fn resolve(file: cli.File, text: Str) -> Outcome {
  wanted = address.parse(text) else fail Refusal { message: "{text} isn't a path such as /a/b" }
  site = load(file)
  answer = site.resolve(wanted)
  Console.print(wording.explanation(site, wanted, answer))
  match answer {
    :page(_) | :listing(_) | :redirect => :fine
    :denied(_) | :not_found => :needs_attention
    :unknown(_) => :incomplete
  }
}

fn run(command: Command) -> Outcome {
  match command {
    :list(file) => list(file)
    :resolve(file, text) => resolve(file, text)
  }
}

fn complain(message: Str, outcome: Outcome) -> Outcome {
  io.print_error("survey: {message}")
  outcome
}

fn main() -> u8 {
  options = cli.read<Options>("survey") catch e { return cli.report(e) }
  outcome = run(options.command) catch e {
    match e {
      Refusal(refusal) => complain(refusal.message, :refused)
      io.Error(failure) => complain(failure.unquoted(), :incomplete)
    }
  }

  outcome.exit_code
}
