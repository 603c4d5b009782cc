// Reads and replaces the file that `--record` names.
import cli
import io
import ./places
import ./record { Record }
import ./turns { Turn }

pub fn read_record(record_file: cli.File, may_be_missing: Bool) -> Record {
  contents = io.read(record_file.path()) catch e {
    if may_be_missing and e.reason is :missing { return Record {} }
    fail e
  }

  record.decode(contents) else fail places.not_a_record(record_file)
}

pub spec fn is_next_record(
  next: Record,
  earlier: Record,
  department: Text?,
  today: Record,
) -> Bool {
  if department is some(name) {
    record.is_update(next, earlier, name, today)
  } else {
    next == today
  }
}

pub fn record_to_save(take earlier: Record, take today: Record, department: Text?) -> Record {
  claim is_next_record(result, old earlier, department, old today)

  if department is some(name) { earlier.updated_for(name, today) } else { today }
}

// The turn is taken in the record's folder, which may be the reports' and not exist yet.
pub fn begin_turn(record_file: cli.File, out: cli.File?, edit turn: Turn) {
  claim if succeeds { turn.has_begun() }

  if out is some(folder) and places.is_directly_in(record_file, folder) {
    io.make_folders(folder.path())
  }

  turn.begin(record_file.path())
}

pub fn save_record(record_file: cli.File, next: Record, edit turn: Turn) {
  proved require turn.has_begun()
  claim never uses files except [Turn.save]

  turn.save(record_file.path(), next.encode())
}
