// test/out.py tries the same checks with real links.
import server/scenarios { CommandResult, run_command }
import ./scenes { on_campus, refused, tidy_the_campus, with_files }

// The place of the reports

test "reports are never saved in a web folder" with scenarios {
  on_campus(() => {
    out = each("law", "law/new", "www/art/../new/")
    expect run_command("report rules --out {out} {each("", "--department art")}")
      == refused("{out} is in a web folder, so reports can't go there")
  })
}

test "a report never replaces the rules file" with scenarios {
  on_campus(() => {
    scenarios.write_file("law.txt", "map /art art art\nmap / law law")
    expect run_command("report law.txt --out {each(".", "art/..")} {each("", "--department art")}")
      == refused("a report would replace law.txt")
    expect scenarios.read_file("law.txt") == "map /art art art\nmap / law law"
    expect scenarios.read_file("art.txt") is none
  })
}

// The place of the record

test "a record that would be public or replace something else is refused" with scenarios {
  on_campus(() => {
    scenarios.write_file("notes.txt", "Ask about the physics pages.\n")
    scenarios.write_file("empty", "")
    (file, message) = each(
      ("www/last", "www/last is in a web folder, so the record can't go there"),
      ("rules", "the record would replace rules"),
      ("out/law.txt", "the record would replace the report out/law.txt"),
      ("out", "out is the reports' folder, so the record can't go there"),
      ("notes.txt", "notes.txt is not a record"),
      ("notes.txt/", "notes.txt/ is not a record"),
      ("empty", "empty is not a record"),
    )
    options = "{each("", "--trial")} {each("", "--department central")}"
    expect run_command("report rules --out out --record {file} {options}") == refused(message)
    expect scenarios.read_file("out/central.txt") is none
  })
}

test "the last report of a department that has left doesn't replace the record" with scenarios {
  on_campus(() => {
    expect run_command("report rules --record art.txt").exit_code == 1
    scenarios.write_file("rules", "map / law law")
    expect run_command("report rules --record art.txt --out . {each("", "--department law")}")
      == refused("the record would replace the report art.txt")
  })
}

// How a place is spelled

test "the record may be at o/./last before o exists" with scenarios {
  with_files([], () => {
    scenarios.write_file("rules", "map /art art art\n")
    scenarios.write_file("art/index.html", "x\n")
    expect run_command("report rules --out o --record o/./last") == CommandResult {
      stdout: "art: 2 addresses served, 0 findings (0 new, 0 gone), 0 addresses lost\n",
    }

    expect scenarios.read_file_bytes("o/last") is not none
  })
}

test "dots and extra slashes in --out and --record change nothing" with scenarios {
  on_campus(() => {
    tidy_the_campus()
    (out, folder, name, exit_code) = each(
      ("o", "o", "last", 0),
      ("o", "o", "art.txt", 2),
      ("art/o", "o", "last", 2),
      ("o", "art/o", "last", 2),
      ("gone/o", "o", "last", 3),
    )
    record_file = "{each("", "./")}{folder}{each("/", "//", "/./", "/././/")}{name}"
    run = run_command(
      "report rules --out {out}{each("", "/", "/.", "/.//./")} --record {record_file}"
    )
    expect run.exit_code == exit_code
    for path in ["{out}/law.txt", "{folder}/{name}"] {
      expect (scenarios.read_file_bytes(path) is not none) == (exit_code == 0)
    }
  })
}
