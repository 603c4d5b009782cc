// Reads and replaces the file that `--record` names.
import cli
import io
import ./outcome { Refusal }
import ./places
import ./record { Record }
import ./report { Report }
import ./survey { Survey }
import ./turns { Turn }

// Returns the record to compare with. A place that's refused is told before a missing record.
pub fn check_and_read_record(
  survey: Survey,
  reports: [Report],
  record_file: cli.File,
  out: cli.File?,
  rules_file: cli.File,
  is_trial: Bool,
) -> Record {
  {
    places.check_record_place(survey, record_file, rules_file)
    places.check_apart(record_file, reports, out)
  } catch io.Error(failure) {
    // A path such as gone/../last has no place to check, and no record either.
    if is_trial { refuse_if_missing(record_file) }
    fail failure
  }

  read_record(record_file, is_trial)
}

// The first real run compares with an empty record. For a trial, that would give a false all-clear.
fn read_record(record_file: cli.File, is_trial: Bool) -> Record {
  contents = io.read(record_file.path()) catch e {
    if is_trial { refuse_if_missing(record_file) } else if e.reason is :missing { return Record {} }
    fail e
  }

  record.decode(contents) else fail places.not_a_record(record_file)
}

fn refuse_if_missing(record_file: cli.File) {
  if not io.exists(record_file.path()) {
    fail Refusal { message: "{record_file.text()}: no record to compare with" }
  }
}

pub spec fn is_next_record(
  next: Record,
  earlier: Record,
  department: Text?,
  today: Record,
) -> Bool {
  if department is some(name) {
    record.is_update(next, earlier, name, today)
  } else {
    next == today
  }
}

pub fn record_to_save(take earlier: Record, take today: Record, department: Text?) -> Record {
  claim is_next_record(result, old earlier, department, old today)

  if department is some(name) { earlier.updated_for(name, today) } else { today }
}

// The turn is taken in the record's folder, which may be the reports' and not exist yet.
pub fn begin_turn(record_file: cli.File, out: cli.File?, edit turn: Turn) {
  claim if succeeds { turn.has_begun() }

  if out is some(folder) and places.is_directly_in(record_file, folder) {
    io.make_folders(folder.path())
  }

  turn.begin(record_file.path())
}

pub fn save_record(record_file: cli.File, next: Record, edit turn: Turn) {
  proved require turn.has_begun()
  claim never uses files except [Turn.save]

  turn.save(record_file.path(), next.encode())
}
