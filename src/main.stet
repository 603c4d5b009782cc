// The command line. README.md describes the commands and their exit codes.
import cli
import io
import ./address
import ./findings
import ./inputs { load_site, read_rules }
import ./outcome { Outcome, Refusal }
import ./output { joined, print_rows }
import ./places
import ./recording
import ./reporting { ReportOptions }
import ./survey { Survey }
import ./turns { Turn }
import ./wording

// Lists the addresses that a web server's rules expose.
data Options { command: Command }

type Command =
  | list(rules: cli.File)                    // print every address that's served, and its file
  | report(rules: cli.File, ReportOptions)   // report to each department, or to one --department
  | resolve(rules: cli.File, address: Text)  // show what one address leads to

Options is cli.Cli { command as "COMMAND" }

// Nothing is written but reports and the record, once their place has been found not to be public.
claim never uses files except [
  files.read,
  io.make_folders,
  output.save_reports,
  Turn.begin,
  Turn.wait,
  recording.save_record,
  turns.discard_draft,
]

claim before io.make_folders(_, _) { last places.would_publish returned false }
claim before output.save_reports(_, _) { last places.would_publish returned false }
claim before Turn.begin(_, _) { places.check_record_place returned _ }
claim before Turn.wait(_, _) { places.check_record_place returned _ }

fn list(rules_file: cli.File) -> Outcome {
  claim never uses files except [files.read]

  // It prints the survey's rows, and nothing else.
  claim if succeeds {
    any wording.rows(_) returned rows { io.printed() == joined(rows) }
  }

  survey = Survey(load_site(rules_file, read_rules(rules_file)))
  print_rows(wording.rows(survey))
  unseen = findings.unsurveyed(survey)
  for finding in unseen {
    io.print_error("survey: couldn't survey {finding.subject}: {finding.details.join(", ")}")
  }

  if unseen.is_empty() { :fine } else { :incomplete }
}

fn resolve(rules_file: cli.File, text: Str) -> Outcome {
  claim never uses files except [files.read]

  wanted = address.parse(text) else fail Refusal { message: "{text} isn't a path such as /a/b" }
  site = load_site(rules_file, read_rules(rules_file))
  answer = site.resolve(wanted)
  print_rows(["{wording.explanation(site, wanted, answer)}\n"])
  match answer {
    :page(_) | :listing(_) | :redirect => :fine
    :denied(_) | :barred(_) | :not_found => :needs_attention
    :unknown(_) => :incomplete
  }
}

fn run() -> Outcome {
  options = cli.read<Options>("survey", prints_help: false) catch e {
    if e.reason is not :help { fail e }
    print_rows(e.help.map(line => "{line}\n"))
    return :fine
  }

  match options.command {
    :list(rules_file) => list(rules_file)
    :report(rules_file, report_options) => reporting.report_with_retry(rules_file, report_options)
    :resolve(rules_file, text) => resolve(rules_file, text)
  }
}

fn complain(message: Str, outcome: Outcome) -> Outcome {
  io.print_error("survey: {message}")
  outcome
}

fn main() -> u8 {
  outcome = run() catch e {
    match e {
      cli.Error(mistake) => return cli.report(mistake)
      Refusal(refusal) => complain(refusal.message, :refused)
      io.Error(failure) => complain(failure.unquoted(), :incomplete)
    }
  }

  outcome.exit_code
}
