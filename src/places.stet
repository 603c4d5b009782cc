// Checks where reports and the record may go: never where the public could fetch them, and never
// over the rules or each other. The checks only read, and none of the places need exist yet.
import cli
import file_details
import io
import system { Setting }
import ./outcome { Refusal }
import ./report { Report }
import ./snapshot { path_in }
import ./survey { Survey }
import ./web_places { WebPlaces }

pub fn check_out_place(survey: Survey, reports: [Report], out: cli.File, rules_file: cli.File) {
  if would_publish(survey, reports, out) {
    fail Refusal { message: "{out.text()} is in a web folder, so reports can't go there" }
  }

  folder = out.path()
  if reports.any(each => io.is_same_file("{folder}/{each.file_name()}", rules_file.path())) {
    fail Refusal { message: "a report would replace {rules_file.text()}" }
  }
}

fn would_publish(survey: Survey, reports: [Report], out: cli.File) -> Bool {
  // This fails if the folder above is missing too.
  if not io.exists(out.path()) { _ = io.real_path("{by_name(out.setting()).parent_folder()}") }

  folder = real_place(out.setting())
  places = WebPlaces(survey)
  reports.any(each => places.covers(path_in(folder, each.file_name())))
}

pub fn check_record_place(survey: Survey, record_file: cli.File, rules_file: cli.File) {
  written = record_file.text()
  name = last_name(written)
  if name is "" | "." | ".." { fail not_a_record(record_file) }
  if WebPlaces(survey).covers(path_in(real_place(record_file.setting().parent_folder()), name)) {
    fail Refusal { message: "{written} is in a web folder, so the record can't go there" }
  }

  kind = file_details.metadata(record_file.path(), follow: false)?.kind else return
  if kind is :link {
    fail Refusal { message: "{written} is a link, and not a record" }
  }

  if kind is not :file { fail not_a_record(record_file) }
  if io.is_same_file(record_file.path(), rules_file.path()) {
    fail Refusal { message: "the record would replace {rules_file.text()}" }
  }
}

pub fn not_a_record(record_file: cli.File) -> Refusal {
  Refusal { message: "{record_file.text()} is not a record" }
}

// Refuses a record that would be a report, or the reports' folder.
pub fn check_apart(record_file: cli.File, reports: [Report], out: cli.File?) {
  folder = out else return
  written = record_file.text()
  if is_same_place(record_file.setting(), folder.setting()) {
    fail Refusal { message: "{written} is the reports' folder, so the record can't go there" }
  }

  if is_directly_in(record_file, folder)
      and reports.any(each => each.file_name() == last_name(written)) {
    fail Refusal { message: "the record would replace the report {written}" }
  }
}

pub fn is_directly_in(record_file: cli.File, folder: cli.File) -> Bool {
  is_same_place(record_file.setting().parent_folder(), folder.setting())
}

fn is_same_place(first: Setting, second: Setting) -> Bool {
  io.is_same_file("{first}", "{second}") or real_place(first) == real_place(second)
}

// The real path that a folder has, or would have once it was created.
fn real_place(written: Setting) -> Text {
  folder = by_name(written)
  name = last_name(folder.trim_chars("/"))
  if name is "" | "." | ".." or io.exists("{folder}") { return io.real_path("{folder}") }
  path_in(real_place(folder.parent_folder()), name)
}

// Unlike `o/.`, `o` has a name and a parent before it exists.
fn by_name(folder: Setting) -> Setting {
  if last_name(folder.trim_chars("/")) == "." { without_dots(folder) } else { folder }
}

// Drops every `.` among the path's names, and any extra slashes.
fn without_dots(folder: Setting) -> Setting {
  var plain: Setting = if folder.starts_with("/") { "/" } else { "." }
  for name in folder.split_settings("/") {
    if name != "" and name != "." { plain = plain.join_path(name) }
  }

  plain
}

fn last_name(path: Str) -> Str {
  (first, last) = path.cut_last('/')
  last else first
}
