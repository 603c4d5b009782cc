// Runs that save the same record take turns.
//
// A turn is the draft that will replace the record, which only one process can have at a time, and
// which is free again once that process has ended. It's a file beside the record, so a run can only
// begin its turn after a survey has shown that the place isn't public. That survey still stands if
// no other run has had a turn since it began. Otherwise the run waits, and surveys again.
import clock { Timer }
import io
import system { Disk, FileId, OpenFile }

// Another run has the turn, or has saved the record since this one started.
pub data Overtaken {}

// `at_start` is the record as the run found it. It's kept open, so no later one gets its inode.
pub type Turn { at_start: io.File?, state: State = :not_begun }

type State = not_begun | held(Draft) | cannot_save(io.Error)

// The folder has to stay open for as long as the file is.
unique type Draft { folder: OpenFile, file: io.File, id: FileId } cleanup discard_draft(id)

pub fn discard_draft(id: FileId) { _ = Disk.unlink(id) }

// Call this before reading anything that the reports depend on.
pub fn Turn.new(record: Path?) -> Turn {
  path = record else return Turn { at_start: none }
  Turn { at_start: io.open(path) catch _ { none } }  // The checks of the record say what's wrong.
}

// Doesn't wait, and does nothing after `wait`.
pub fn Turn.begin(edit self, record: Path) {
  claim if succeeds { @has_begun() }

  if @has_begun() { return }
  @state = try_to_begin(record)
  stat_at_start = if @at_start is some(file) { file.stat() } else { none }
  if not @has_begun() or io.stat_no_follow(record) != stat_at_start { fail Overtaken {} }
}

pub fn Turn.has_begun(self) -> Bool { @state is not :not_begun }

pub fn Turn.wait(edit self, record: Path) {
  claim @has_begun()

  while not @has_begun() {
    _ = Timer.sleep(50ms)
    @state = try_to_begin(record)
  }
}

// Replaces the record whole, which ends the turn.
pub fn Turn.save(edit self, record: Path, contents: [u8]) {
  proved require @has_begun()

  draft = match replace(edit @state, :not_begun) {
    :held(held) => held
    :cannot_save(failure) => fail failure
    :not_begun => panic("the turn has begun")
  }

  draft.file.write_at(0, contents)
  draft.file.sync()
  if io.stat_no_follow(record)?.kind is some(:link) { fail io.error(record, :link) }
  match Disk.publish(draft.id, even_if_canceled: false, stays_open: false) {
    :done => draft.cancel_cleanup()
    :failed(reason) => fail io.error(record, reason)
    else => fail io.error(record, :other)
  }

  io.sync_parent(record)
}

// A run that can't save the record still gives its reports, as a trial does, and fails after them.
fn try_to_begin(record: Path) -> State {
  folder = match Disk.open_to_change(:path(record)) {
    :ok(opened) => opened
    :failed(reason) => return :cannot_save(io.error(record, reason))
  }

  name = record.name() else panic("a record's path ends in a name")
  match Disk.draft_in_turn(folder, name.bytes, :writable, none) {
    :ok(file) => :held(Draft { folder, id: file.id(), file: io.File.of(file, record.display()) })
    :failed(:busy) => :not_begun
    :failed(reason) => :cannot_save(io.error(record, reason))
  }
}
