// The command line. README.md describes the commands and their exit codes.
import cli
import io
import ./address
import ./changes
import ./findings { Finding }
import ./inputs { load_site, read_rules }
import ./outcome { Outcome, Refusal }
import ./output { deliver, joined, print_rows }
import ./places { check_apart, check_out_place, check_record_place }
import ./record { Record }
import ./report { Report }
import ./survey { Survey }
import ./turns { Overtaken, Turn }
import ./wording

// Lists the addresses that a web server's rules expose.
data Options { command: Command }

type Command =
  | list(rules: cli.File)                    // print every address that's served, and its file
  | report(rules: cli.File, ReportOptions)   // report to each department, or to one --department
  | resolve(rules: cli.File, address: Text)  // show what one address leads to

data ReportOptions {
  department: Text?,       // give only this department its report
  out: cli.File?,          // save each report as FOLDER/DEPARTMENT.txt, and print only totals
  record_file: cli.File?,  // tell what has changed since the record in FILE, and save today's there
  trial: Bool,             // compare with the record, but leave it alone
} where not trial or record_file is not none, "--trial needs --record"

ReportOptions is cli.Cli {
  department as "--department NAME", out as "--out FOLDER", record_file as "--record FILE"
}

Options is cli.Cli { command as "COMMAND" }

// Nothing is written but reports and the record, once their place has been found not to be public.
claim never uses files except [
  files.read,
  io.make_folders,
  output.save_reports,
  Turn.begin,
  Turn.wait,
  save_record,
  turns.discard_draft,
]

claim before io.make_folders(_, _) { last places.would_publish returned false }
claim before output.save_reports(_, _) { last places.would_publish returned false }
claim before Turn.begin(_, _) { check_record_place returned _ }
claim before Turn.wait(_, _) { check_record_place returned _ }

fn list(rules_file: cli.File) -> Outcome {
  claim never uses files except [files.read]

  // It prints the survey's rows, and nothing else.
  claim if succeeds {
    any wording.rows(_) returned rows { io.printed() == joined(rows) }
  }

  survey = Survey(load_site(rules_file, read_rules(rules_file)))
  print_rows(wording.rows(survey))
  unseen = findings.unsurveyed(survey)
  for finding in unseen {
    io.print_error("survey: couldn't survey {finding.subject}: {finding.details.join(", ")}")
  }

  if unseen.is_empty() { :fine } else { :incomplete }
}

fn write_reports(rules_file: cli.File, options: ReportOptions) -> Outcome {
  claim if options.out is none {
    io.make_folders never called and output.save_reports never called
  }

  claim if options.record_file is none or options.trial {
    Turn.begin never called and Turn.wait never called and save_record never called
  }

  var turn = Turn(options.record_file.map(each => each.path()))
  var text = read_rules(rules_file)
  loop {
    return survey_and_report(rules_file, text, options, edit turn) catch Overtaken {
      record_file = options.record_file else panic("only a run with a record takes turns")
      if not turn.has_begun() {
        io.print_error("survey: waiting for another run to finish with {record_file.text()}")
        turn.wait(record_file.path())
      }

      // A pipe can't be read again.
      if io.stat(rules_file.path())?.kind is none | some(:file) { text = read_rules(rules_file) }
      continue
    }
  }
}

fn survey_and_report(
  rules_file: cli.File,
  text: Str,
  options: ReportOptions,
  edit turn: Turn,
) -> Outcome {
  claim if fails Overtaken(_) { options.record_file is not none and not options.trial }
  claim before output.save_reports(saved, _) {
    every each in saved {
      options.department is none or options.department == each.department
    }
  }

  survey = Survey(load_site(rules_file, text))
  found = findings.find(survey)
  outcome = if options.record_file is some(record_file) {
    report_changes(
      survey,
      found,
      record_file,
      options,
      rules_file,
      edit turn,
    ) catch io.Error(failure) {
      if not options.trial or io.exists(record_file.path()) { fail failure }
      fail Refusal { message: "{record_file.text()}: no record to compare with" }
    }
  } else {
    reports = report.by_department(survey, found)
    deliver(prepare(survey, reports, options, rules_file), options.out)
  }

  unseen = found.filter(finding => finding.topic is :unsurveyed)
  for department in Set.of(unseen.map(finding => finding.department)) {
    if options.department is some(asking) and department != asking {
      io.print_error("survey: couldn't survey all the folders of {department}")
    }
  }

  if unseen.is_empty() { outcome } else { :incomplete }
}

fn report_changes(
  survey: Survey,
  found: [Finding],
  record_file: cli.File,
  options: ReportOptions,
  rules_file: cli.File,
  edit turn: Turn,
) -> Outcome {
  claim if options.trial { save_record never called }
  claim if fails Overtaken(_) { not options.trial }

  // The record is replaced last, after the reports that have this comparison's changes.
  claim before save_record(saved, next, _) {
    check_record_place(record_file: saved) returned _
      and any changes.compare(earlier, _, _) returned compared {
        is_next_record(next, earlier, options.department, compared.next)
          and any report.with_changes(_, changed) returned told {
            changed == compared.changes
              and any deliver(given, _) returned _ { is_choice(given, told, options.department) }
          }
      }
  }

  claim before prepare(_, told, _, _) {
    check_record_place returned _
      and read_record returned _
      and check_apart(reports: told) returned _
  }

  // A trial's reports come from a record that was really read.
  claim before deliver(_, _) { not options.trial or record.decode returned some(_) }

  // The turn begins when there's nothing left to refuse, and before anyone is told anything.
  claim before Turn.begin(_, _) { prepare returned _ }
  claim before deliver(_, _) {
    prepare returned _ and (options.trial or Turn.begin returned _)
  }

  plain = report.by_department(survey, found)
  check_record_place(survey, record_file, rules_file)
  check_apart(record_file, plain, options.out)
  earlier = read_record(record_file, may_be_missing: not options.trial)
  comparison = changes.compare(earlier, survey, found)
  next = record_to_save(earlier, take comparison.next, options.department)
  reports = report.with_changes(plain, take comparison.changes)
  check_apart(record_file, reports, options.out)  // Only the record knows who has left the rules.
  wanted = prepare(survey, reports, options, rules_file)
  if not options.trial { begin_turn(record_file, options.out, edit turn) }
  outcome = deliver(wanted, options.out)
  if not options.trial { save_record(record_file, next, edit turn) }
  outcome
}

spec fn is_next_record(next: Record, earlier: Record, department: Text?, today: Record) -> Bool {
  if department is some(name) {
    record.is_update(next, earlier, name, today)
  } else {
    next == today
  }
}

fn record_to_save(take earlier: Record, take today: Record, department: Text?) -> Record {
  claim is_next_record(result, old earlier, department, old today)

  if department is some(name) { earlier.updated_for(name, today) } else { today }
}

// Returns the reports that were asked for, but refuses whatever it would if they all were.
fn prepare(
  survey: Survey,
  reports: [Report],
  options: ReportOptions,
  rules_file: cli.File,
) -> [Report] {
  proved require report.are_distinct(reports)
  claim if succeeds { is_choice(result, reports, options.department) }
  claim before check_out_place(_, checked, _, _) { checked == reports }
  claim if succeeds and options.out is not none { last places.would_publish returned false }

  wanted = choose(reports, options.department)
  if options.out is some(folder) { check_out_place(survey, reports, folder, rules_file) }
  wanted
}

spec fn is_choice(chosen: [Report], reports: [Report], department: Text?) -> Bool {
  every each: Report {
    chosen.has(each)
      == (reports.has(each) and (department is none or department == each.department))
  }
}

fn choose(reports: [Report], department: Text?) -> [Report] {
  proved require report.are_distinct(reports)
  claim fails == (department is some(name) and every each in reports { each.department != name })
  claim if succeeds { is_choice(result, reports, department) }

  name = department else return reports
  at = reports.find_where(each => each.department == name)
    else fail Refusal { message: "no department named {name}" }
  reports[at..at + 1]
}

fn read_record(record_file: cli.File, may_be_missing: Bool) -> Record {
  contents = io.read(record_file.path()) catch e {
    if may_be_missing and e.reason is :missing { return Record {} }
    fail e
  }

  record.decode(contents) else fail places.not_a_record(record_file)
}

// The turn is taken in the record's folder, which may be the reports' and not exist yet.
fn begin_turn(record_file: cli.File, out: cli.File?, edit turn: Turn) {
  claim if succeeds { turn.has_begun() }

  if out is some(folder) and places.is_directly_in(record_file, folder) {
    io.make_folders(folder.path())
  }

  turn.begin(record_file.path())
}

fn save_record(record_file: cli.File, next: Record, edit turn: Turn) {
  proved require turn.has_begun()
  claim never uses files except [Turn.save]

  turn.save(record_file.path(), next.encode())
}

fn resolve(rules_file: cli.File, text: Str) -> Outcome {
  claim never uses files except [files.read]

  wanted = address.parse(text) else fail Refusal { message: "{text} isn't a path such as /a/b" }
  site = load_site(rules_file, read_rules(rules_file))
  answer = site.resolve(wanted)
  print_rows(["{wording.explanation(site, wanted, answer)}\n"])
  match answer {
    :page(_) | :listing(_) | :redirect => :fine
    :denied(_) | :barred(_) | :not_found => :needs_attention
    :unknown(_) => :incomplete
  }
}

fn run() -> Outcome {
  options = cli.read<Options>("survey", prints_help: false) catch e {
    if e.reason is not :help { fail e }
    print_rows(e.help.map(line => "{line}\n"))
    return :fine
  }

  match options.command {
    :list(rules_file) => list(rules_file)
    :report(rules_file, report_options) => write_reports(rules_file, report_options)
    :resolve(rules_file, text) => resolve(rules_file, text)
  }
}

fn complain(message: Str, outcome: Outcome) -> Outcome {
  io.print_error("survey: {message}")
  outcome
}

fn main() -> u8 {
  outcome = run() catch e {
    match e {
      cli.Error(mistake) => return cli.report(mistake)
      Refusal(refusal) => complain(refusal.message, :refused)
      io.Error(failure) => complain(failure.unquoted(), :incomplete)
    }
  }

  outcome.exit_code
}
