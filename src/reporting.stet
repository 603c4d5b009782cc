// The `report` command. One attempt at it takes these steps, and only a run with `--record` takes
// those with a star. Nothing is written until step 5, so a refusal leaves everything as it was.
//
//   1.  Survey the site, and share out the findings among the departments.
//   2*  Check the record's place, read it, and add the changes to the reports.
//   3.  Choose the reports that were asked for.
//   4.  Check the place of `--out`.
//   5*  Begin the run's turn at the record. If another run has overtaken it, wait and start again.
//   6.  Print or save the reports.
//   7*  Save the record.
//
// A trial leaves out steps 5 and 7.
import cli
import io
import ./changes
import ./findings { Finding }
import ./inputs { load_site, read_rules }
import ./outcome { Outcome, Refusal }
import ./output { print_or_save }
import ./places { check_apart, check_out_place, check_record_place }
import ./record
import ./recording {
  begin_turn, check_and_read_record, is_next_record, record_to_save, save_record,
}
import ./report { Report }
import ./survey { Survey }
import ./turns { Overtaken, Turn }

pub data ReportOptions {
  department: Text?,       // give only this department its report
  out: cli.File?,          // save each report as FOLDER/DEPARTMENT.txt, and print only totals
  record_file: cli.File?,  // tell what has changed since the record in FILE, and save today's there
  trial: Bool,             // compare with the record, but leave it alone
} where not trial or record_file is not none, "--trial needs --record"

pub ReportOptions is cli.Cli {
  department as "--department NAME", out as "--out FOLDER", record_file as "--record FILE"
}

// Only a run that another has overtaken needs a second attempt, and it has the turn by then.
pub fn report_with_retry(rules_file: cli.File, options: ReportOptions) -> Outcome {
  claim if options.out is none {
    io.make_folders never called and output.save_reports never called
  }

  claim if options.record_file is none or options.trial {
    Turn.begin never called and Turn.wait never called and save_record never called
  }

  var turn = Turn(options.record_file.map(each => each.path()))
  var rules_text = read_rules(rules_file)
  loop {
    return attempt_once(rules_file, rules_text, options, edit turn) catch Overtaken {
      record_file = options.record_file else panic("only a run with a record takes turns")
      if not turn.has_begun() {
        io.print_error("survey: waiting for another run to finish with {record_file.text()}")
        turn.wait(record_file.path())
      }

      if inputs.can_read_again(rules_file) { rules_text = read_rules(rules_file) }
      continue
    }
  }
}

fn attempt_once(
  rules_file: cli.File,
  rules_text: Str,
  options: ReportOptions,
  edit turn: Turn,
) -> Outcome {
  claim if fails Overtaken(_) { options.record_file is not none and not options.trial }
  claim before output.save_reports(saved, _) {
    every each in saved {
      options.department is none or options.department == each.department
    }
  }

  survey = Survey(load_site(rules_file, rules_text))
  found = findings.find(survey)
  outcome = if options.record_file is some(record_file) {
    report_against_record(survey, found, record_file, options, rules_file, edit turn)
  } else {
    reports = report.by_department(survey, found)
    print_or_save(choose_and_check_out(survey, reports, options, rules_file), options.out)
  }

  unseen = found.filter(finding => finding.topic is :unsurveyed)
  if options.department is some(asking) { warn_of_other_departments(unseen, asking) }
  if unseen.is_empty() { outcome } else { :incomplete }
}

// One department's report can't show why the run is incomplete, if the folders are another's.
fn warn_of_other_departments(unseen: [Finding], asking: Text) {
  for department in Set.of(unseen.map(finding => finding.department)) {
    if department != asking {
      io.print_error("survey: couldn't survey all the folders of {department}")
    }
  }
}

fn report_against_record(
  survey: Survey,
  found: [Finding],
  record_file: cli.File,
  options: ReportOptions,
  rules_file: cli.File,
  edit turn: Turn,
) -> Outcome {
  claim if options.trial { save_record never called }
  claim if fails Overtaken(_) { not options.trial }

  // The record is replaced last, after the reports that have this comparison's changes.
  claim before save_record(saved, next, _) {
    check_record_place(record_file: saved) returned _
      and any changes.compare(earlier, _, _) returned compared {
        is_next_record(next, earlier, options.department, compared.next)
          and any report.with_changes(_, changed) returned told {
            changed == compared.changes and any print_or_save(given, _) returned _ {
              is_choice(given, told, options.department)
            }
          }
      }
  }

  claim before choose_and_check_out(_, told, _, _) {
    check_record_place returned _
      and recording.read_record returned _
      and check_apart(reports: told) returned _
  }

  // A trial's reports come from a record that was really read.
  claim before print_or_save(_, _) { not options.trial or record.decode returned some(_) }

  // The turn begins when there's nothing left to refuse, and before anyone is told anything.
  claim before Turn.begin(_, _) { choose_and_check_out returned _ }
  claim before print_or_save(_, _) {
    choose_and_check_out returned _ and (options.trial or Turn.begin returned _)
  }

  plain = report.by_department(survey, found)
  earlier =
    check_and_read_record(survey, plain, record_file, options.out, rules_file, options.trial)
  comparison = changes.compare(earlier, survey, found)
  next = record_to_save(earlier, take comparison.next, options.department)
  reports = report.with_changes(plain, take comparison.changes)
  check_apart(record_file, reports, options.out)  // Only the record knows who has left the rules.
  wanted = choose_and_check_out(survey, reports, options, rules_file)
  if not options.trial { begin_turn(record_file, options.out, edit turn) }
  outcome = print_or_save(wanted, options.out)
  if not options.trial { save_record(record_file, next, edit turn) }
  outcome
}

// Returns the reports that were asked for, but refuses whatever it would if they all were.
fn choose_and_check_out(
  survey: Survey,
  reports: [Report],
  options: ReportOptions,
  rules_file: cli.File,
) -> [Report] {
  proved require report.are_distinct(reports)
  claim if succeeds { is_choice(result, reports, options.department) }
  claim before check_out_place(_, checked, _, _) { checked == reports }
  claim if succeeds and options.out is not none { last places.would_publish returned false }

  wanted = choose(reports, options.department)
  if options.out is some(folder) { check_out_place(survey, reports, folder, rules_file) }
  wanted
}

spec fn is_choice(chosen: [Report], reports: [Report], department: Text?) -> Bool {
  every each: Report {
    chosen.has(each)
      == (reports.has(each) and (department is none or department == each.department))
  }
}

fn choose(reports: [Report], department: Text?) -> [Report] {
  proved require report.are_distinct(reports)
  claim fails == (department is some(name) and every each in reports { each.department != name })
  claim if succeeds { is_choice(result, reports, department) }

  name = department else return reports
  at = reports.find_where(each => each.department == name)
    else fail Refusal { message: "no department named {name}" }
  reports[at..at + 1]
}
