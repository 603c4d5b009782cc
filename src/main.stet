// The command line. README.md describes the commands and their exit codes.
import cli
import io
import ./address
import ./findings
import ./report { Report }
import ./rules
import ./scan
import ./site { Site }
import ./snapshot { path_in }
import ./survey { Survey }
import ./web_places { WebPlaces }
import ./wording

// Lists the addresses that a web server's rules expose.
data Options { command: Command }

type Command =
  | list(rules: cli.File)                    // print every address that's served, and its file
  | report(rules: cli.File, Saving)          // write each department's findings
  | resolve(rules: cli.File, address: Text)  // show what one address leads to

data Saving {
  out: cli.File?,  // save each report as FOLDER/DEPARTMENT.txt, and print only totals
}

Saving is cli.Cli { out as "--out FOLDER" }
Options is cli.Cli { command as "COMMAND" }

table Outcome     | exit_code: u8 {
  fine            | 0
  needs_attention | 1
  refused         | 2
  incomplete      | 3
}

// The command can't be carried out as it was given.
type Refusal { message: Text }

// Nothing is written but reports, and those only once their place has been found not to be public.
claim never uses files except [files.read, save_reports]

fn load(file: cli.File) -> Site {
  (text, base) = {
    (io.read_text(file.path()), io.real_path("{file.setting().parent_folder()}"))
  } catch e {
    fail Refusal { message: e.unquoted() }
  }

  parsed = rules.parse(text) catch e {
    fail Refusal { message: "{file.text()}:{e.line}: {e.message}" }
  }

  scan.load_site(parsed, base)
}

fn list(file: cli.File) -> Outcome {
  claim never uses files except [files.read]

  // It prints the survey's rows, and nothing else.
  claim if succeeds {
    any wording.rows(_) returned rows { io.printed() == joined(rows) }
  }

  survey = Survey(load(file))
  print_rows(wording.rows(survey))
  unseen = findings.unsurveyed(survey)
  for finding in unseen {
    io.print_error("survey: couldn't survey {finding.subject}: {finding.details.join(", ")}")
  }

  if unseen.is_empty() { :fine } else { :incomplete }
}

spec fn joined(rows: [Text]) -> [u8] { rows.flat_map(row => row.bytes) }

fn print_rows(rows: [Text]) {
  claim if succeeds { io.printed() == joined(rows) }

  io.with_stdout(add => {
    for row in rows { add(row) }
  })
}

fn write_reports(file: cli.File, out: cli.File?) -> Outcome {
  claim never uses files except [files.read, save_reports]
  claim if out is none { save_reports never called }

  survey = Survey(load(file))
  found = findings.find(survey)
  reports = report.by_department(survey, found)
  if out is some(folder) {
    save_reports(survey, reports, folder, file)
    print_rows(reports.map(each => "{each.summary()}\n"))
  } else {
    io.with_stdout(add => add(reports.map(each => each.text()).join("\n")))
  }

  if found.any(finding => finding.topic is :unsurveyed) { return :incomplete }
  if found.is_empty() { :fine } else { :needs_attention }
}

fn save_reports(survey: Survey, reports: [Report], out: cli.File, rules_file: cli.File) {
  claim never uses files except [files.read, io.make_folders, io.save]
  claim before io.make_folders(_, _) { last would_publish returned false }
  claim before io.save(_, _, _) { last would_publish returned false }

  if would_publish(survey, reports, out) {
    fail Refusal { message: "{out.text()} is in a web folder, so reports can't go there" }
  }

  folder = out.path()
  if reports.any(each => io.is_same_file("{folder}/{each.file_name()}", rules_file.path())) {
    fail Refusal { message: "a report would replace {rules_file.text()}" }
  }

  io.make_folders(folder)
  for each in reports { io.save("{folder}/{each.file_name()}", each.text()) }
}

fn would_publish(survey: Survey, reports: [Report], out: cli.File) -> Bool {
  folder = if io.exists(out.path()) {
    io.real_path(out.path())
  } else {
    (first, last) = out.text().trim_chars("/").cut_last('/')
    path_in(io.real_path("{out.setting().parent_folder()}"), last else first)
  }

  places = WebPlaces(survey)
  reports.any(each => places.covers(path_in(folder, each.file_name())))
}

fn resolve(file: cli.File, text: Str) -> Outcome {
  claim never uses files except [files.read]

  wanted = address.parse(text) else fail Refusal { message: "{text} isn't a path such as /a/b" }
  site = load(file)
  answer = site.resolve(wanted)
  print_rows(["{wording.explanation(site, wanted, answer)}\n"])
  match answer {
    :page(_) | :listing(_) | :redirect => :fine
    :denied(_) | :barred(_) | :not_found => :needs_attention
    :unknown(_) => :incomplete
  }
}

fn run() -> Outcome {
  options = cli.read<Options>("survey", prints_help: false) catch e {
    if e.reason is not :help { fail e }
    print_rows(e.help.map(line => "{line}\n"))
    return :fine
  }

  match options.command {
    :list(file) => list(file)
    :report(file, saving) => write_reports(file, saving.out)
    :resolve(file, text) => resolve(file, text)
  }
}

fn complain(message: Str, outcome: Outcome) -> Outcome {
  io.print_error("survey: {message}")
  outcome
}

fn main() -> u8 {
  outcome = run() catch e {
    match e {
      cli.Error(mistake) => return cli.report(mistake)
      Refusal(refusal) => complain(refusal.message, :refused)
      io.Error(failure) => complain(failure.unquoted(), :incomplete)
    }
  }

  outcome.exit_code
}
