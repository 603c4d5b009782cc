// Prints the answers, and saves the reports.
import cli
import io
import ./outcome { Outcome }
import ./report { Report }

pub spec fn joined(rows: [Text]) -> [u8] { rows.flat_map(row => row.bytes) }

pub fn print_rows(rows: [Text]) {
  claim if succeeds { io.printed() == joined(rows) }

  io.with_stdout(add => {
    for row in rows { add(row) }
  })
}

pub fn print_or_save(wanted: [Report], out: cli.File?) -> Outcome {
  claim if succeeds { io.save never failed and io.with_stdout returned _ }
  claim before save_reports(saved, _) { saved == wanted and out is not none }

  if out is some(folder) {
    save_reports(wanted, folder)
    print_rows(wanted.map(each => "{each.summary()}\n"))
  } else {
    io.with_stdout(add => add(wanted.map(each => each.text()).join("\n")))
  }

  if wanted.any(each => each.needs_attention()) { :needs_attention } else { :fine }
}

fn save_reports(wanted: [Report], out: cli.File) {
  claim never uses files except [io.make_folders, io.save]
  claim before io.save(_, contents, _) {
    any each in wanted { contents == each.text().bytes }
  }

  io.make_folders(out.path())
  for each in wanted { io.save("{out.path()}/{each.file_name()}", each.text()) }
}
