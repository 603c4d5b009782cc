// These tests run the real main on a simulated machine.
import sim
import server/scenarios { CommandResult, run_command }

fn refused(message: Str) -> CommandResult {
  CommandResult { exit_code: 2, stderr: "survey: {message}\n" }
}

test "bad rules and bad addresses are refused" with scenarios {
  scenarios.run(main, autostart: false, files: [("bad", "\nmap /\n")], () => {
    expect run_command("resolve bad /") == refused("bad:2: expected map PREFIX FOLDER DEPARTMENT")
    expect run_command("resolve gone /") == refused("gone: no such file or folder")
    expect run_command("resolve bad a") == refused("a isn't a path such as /a/b")
  })
}

test "resolve shows the answer and the rules behind it" with scenarios {
  files: [(Str, [u8])] = [("etc/rules", "extensions .html\nmap /a ../x d"), ("x/p.html", "")]
  scenarios.run(main, autostart: false, files: files, () => {
    expect run_command("resolve etc/rules /a/p") == CommandResult {
      stdout: "/a/p serves /here/x/p.html\n  line 2: map /a ../x d\n  line 1: extensions .html\n",
    }

    expect run_command("resolve etc/rules /b")
      == CommandResult { exit_code: 1, stdout: "/b is not found\n  no prefix matches\n" }
  })
}

test "list prints one sorted line for each address" with scenarios {
  files: [(Str, [u8])] = [
    ("rules", "extensions .html\nmap /a x art"),
    ("x/index.html", ""),
    ("x/old/a\tb", ""),
  ]
  scenarios.run(main, autostart: false, files: files, () => {
    expect run_command("list rules") == CommandResult {
      stdout: "/a/\tindex\tart\t/here/x/index.html\n"
        + "/a/index\textension\tart\t/here/x/index.html\n"
        + "/a/index.html\tname\tart\t/here/x/index.html\n"
        + "/a/old/\tlisting\tart\t/here/x/old\n"
        + "/a/old/a%09b\tname\tart\t/here/x/old/a\\x09b\n",
    }
  })
}

test "a list that couldn't see everything says so" with scenarios {
  files: [(Str, [u8])] = [("rules", "listing off\nmap / x d"), ("x/f", ""), ("x/shut/g", "")]
  scenarios.run(main, autostart: false, files: files, () => {
    scenarios.main_host().edit_disk(disk => { disk.denied = ["x/shut"] })
    expect run_command("list rules") == CommandResult {
      exit_code: 3,
      stdout: "/f\tname\td\t/here/x/f\n",
      stderr: "survey: couldn't survey /here/x/shut: access is denied\n",
    }

    expect run_command("resolve rules /shut/g").exit_code == 3
  })
}

// Art has two mappings and an open backup, and hides a page of central's. Law has no findings.
const campus: [(Str, [u8])] = [
  ("rules", "map / www central\nmap /art art art\nmap /law law law\nmap /gallery gallery art\n"),
  ("www/index.html", "x\n"),
  ("www/art/old.html", "x\n"),
  ("art/index.html", "x\n"),
  ("art/index.html~", "x\n"),
  ("law/index.html", "x\n"),
  ("gallery/index.html", "x\n"),
]

// Leaves only art and law in the campus's rules, and neither with a finding.
fn tidy_the_campus() {
  scenarios.write_file("rules", "map /art art art\nmap /law law law")
  scenarios.remove_file("art/index.html~")
}

const art_report = """
  == art: 5 addresses served, 2 findings
  line 2: map /art art art
  line 4: map /gallery gallery art

  Backups and leftovers open to the public (1)
    /here/art/index.html~
      at /art/index.html~
      rule, line 2: map /art art art
      rule, built in: backups *~

  Mappings that hide another department's pages (1)
    /art/
      hides 1 page of central
      rule, line 2: map /art art art
      rule, line 1: map / www central

  """

const central_report = """
  == central: 2 addresses served, 1 finding
  line 1: map / www central

  Pages hidden by another mapping (1)
    /here/www/art/old.html
      /art/old.html is not found
      no address leads to it
      rule, line 1: map / www central
      rule, line 2: map /art art art

  """

const law_report = "== law: 2 addresses served, 0 findings\nline 3: map /law law law\n"

test "each department gets its own report" with scenarios {
  scenarios.run(main, autostart: false, files: campus, () => {
    expect run_command("report rules")
      == CommandResult { exit_code: 1, stdout: "{central_report}\n{art_report}\n{law_report}" }
    expect run_command("report rules --out {each("www2", "www2/")}") == CommandResult {
      exit_code: 1,
      stdout: "central: 2 addresses served, 1 finding\nart: 5 addresses served, 2 findings\n"
        + "law: 2 addresses served, 0 findings\n",
    }

    expect scenarios.read_file("www2/central.txt") == central_report
    expect scenarios.read_file("www2/art.txt") == art_report
    expect scenarios.read_file("www2/law.txt") == law_report
  })
}

test "reports are never saved in a web folder" with scenarios {
  scenarios.run(main, autostart: false, files: campus, () => {
    out = each("law", "law/new", "www/art/../new/")
    expect run_command("report rules --out {out} {each("", "--department art")}")
      == refused("{out} is in a web folder, so reports can't go there")
  })
}

test "a report never replaces the rules file" with scenarios {
  scenarios.run(main, autostart: false, files: campus, () => {
    scenarios.write_file("law.txt", "map /art art art\nmap / law law")
    expect run_command("report law.txt --out {each(".", "art/..")} {each("", "--department art")}")
      == refused("a report would replace law.txt")
    expect scenarios.read_file("law.txt") == "map /art art art\nmap / law law"
    expect scenarios.read_file("art.txt") is none
  })
}

test "a report that can't be saved is a failure, and the old one stays" with scenarios {
  scenarios.run(main, autostart: false, files: campus, () => {
    scenarios.write_file("out/central.txt", "old")
    scenarios.main_host().edit_disk(disk => { disk.free_bytes = 0 })
    expect run_command("report rules --out out").exit_code == 3
    expect scenarios.read_file("out/central.txt") == "old"
  })
}

test "a site with no findings exits with 0" with scenarios {
  scenarios.run(main, autostart: false, files: campus, () => {
    scenarios.write_file("tidy", "map / law law")
    expect run_command("report tidy").exit_code == 0
  })
}

fn expect_totals(rules_text: Str, paths: [Str], exit_code: u8, totals: Str, options: Str = "") {
  scenarios.write_file("rules", rules_text)
  for path in paths { scenarios.write_file(path, "x\n") }
  expect run_command("report rules --out reports {options}")
    == CommandResult { exit_code, stdout: totals }
}

test "a mapped folder with a backup's name is reported" with scenarios {
  scenarios.run(main, autostart: false, () => {
    expect_totals(
      "listing off\ndeny .git\nmap /g repo/.git art\n",
      ["repo/.git/config", "repo/.git/HEAD"],
      1,
      "art: 2 addresses served, 1 finding\n",
    )
    expect_totals(
      "map /archive Site.OLD/ art\n",
      ["Site.OLD/index.html", "Site.OLD/index.html~"],
      1,
      "art: 3 addresses served, 2 findings\n",
    )
    expect_totals(
      "map /art fees-draft art\n  backups *-draft\nmap /law fees-draft law\n",
      ["fees-draft/index.html"],
      1,
      "art: 2 addresses served, 1 finding\nlaw: 2 addresses served, 0 findings\n",
    )
    expect_totals(
      "map / www central\nmap /archive www/site.old art\n",
      ["www/index.html", "www/site.old/fees.html"],
      1,
      "central: 4 addresses served, 2 findings\nart: 2 addresses served, 2 findings\n",
    )
  })
}

test "a mapping is no backup if it's only inside one, or serves nothing" with scenarios {
  scenarios.run(main, autostart: false, () => {
    expect_totals(
      "map /art site.old/htdocs art\n",
      ["site.old/htdocs/index.html"],
      0,
      "art: 2 addresses served, 0 findings\n",
    )
    expect_totals(
      "map /archive site.old art\n  listing off\n  deny *\n",
      ["site.old/index.html"],
      0,
      "art: 0 addresses served, 0 findings\n",
    )
  })
}

test "each survey tells what changed since the last that wasn't a trial" with scenarios {
  scenarios.run(main, autostart: false, () => {
    expect_totals(
      "extensions .html\nmap / www central\nmap /art art art\n",
      [
        "www/index.html", "www/physics/index.html", "www/physics/open-day.html", "art/index.html",
        "art/index.html~", "art/fees.html", "art/pics/a.png", "phys/index.html",
      ],
      1,
      "central: 8 addresses served, 0 findings (0 new, 0 gone), 0 addresses lost\n"
        + "art: 8 addresses served, 2 findings (2 new, 0 gone), 0 addresses lost\n",
      "--record last",
    )
    expect_totals(
      "# The campus\nextensions .html\nmap /art/ art art\nmap / www central\n",
      ["art/pics/b.png"],
      0,
      "art: 9 addresses served, 2 findings (0 new, 0 gone), 0 addresses lost\n"
        + "central: 8 addresses served, 0 findings (0 new, 0 gone), 0 addresses lost\n",
      "--record last",
    )
    expect_totals(
      "extensions .html\nmap / www central\nmap /art art art\nmap /physics phys physics\n",
      [],
      1,
      "central: 3 addresses served, 2 findings (2 new, 0 gone), 2 addresses lost\n"
        + "art: 9 addresses served, 2 findings (0 new, 0 gone), 0 addresses lost\n"
        + "physics: 3 addresses served, 1 finding (1 new, 0 gone), 0 addresses lost\n",
      "--record last --trial",
    )
    expect_totals(
      "extensions .html\nmap / www central\nmap /art art art\n  deny *~\n  listing off\n",
      [],
      0,
      "central: 8 addresses served, 0 findings (0 new, 0 gone), 0 addresses lost\n"
        + "art: 7 addresses served, 0 findings (0 new, 2 gone), 0 addresses lost\n",
      "--record last",
    )
    expect_totals(
      "extensions .html\nmap / www central\nmap /design art design\n",
      [],
      1,
      "central: 8 addresses served, 0 findings (0 new, 0 gone), 0 addresses lost\n"
        + "design: 9 addresses served, 2 findings (2 new, 0 gone), 0 addresses lost\n"
        + "art: 0 addresses served, 0 findings (0 new, 0 gone), 7 addresses lost\n",
      "--record last",
    )
    expect scenarios.read_file("reports/art.txt") is some(last_report)
      and last_report.contains("/art/fees is not found\n    still served at /design/fees.html\n")
    expect_totals(
      "map / www central\nmap /design art design\n  extensions .html\n  index home.html\n",
      ["www/physics/open-day/index.html"],
      1,
      "central: 7 addresses served, 0 findings (0 new, 0 gone), 2 addresses lost\n"
        + "design: 9 addresses served, 3 findings (1 new, 0 gone), 1 address lost\n",
      "--record last",
    )
  })
}

test "a trial needs a record, and doesn't create it" with scenarios {
  scenarios.run(main, autostart: false, files: campus, () => {
    expect run_command("report rules --trial") == refused("--trial needs --record (see --help)")
    file = each("last", "out/last", "gone/last", "gone/../last", "rules/last")
    expect run_command("report rules --record {file} --trial {each("", "--out out")}")
      == refused("{file}: no record to compare with")
    expect scenarios.read_file("out/law.txt") is none
    expect scenarios.read_file_bytes("last") is none
  })
}

test "a trial with no record is told first of a place that's refused" with scenarios {
  scenarios.run(main, autostart: false, files: campus, () => {
    expect run_command("report rules --record law/last --trial")
      == refused("law/last is in a web folder, so the record can't go there")
    expect run_command("report rules --record last --trial --out {each("law", "gone/../out")}")
      == refused("last: no record to compare with")
  })
}

test "a record that would be public or replace something else is refused" with scenarios {
  scenarios.run(main, autostart: false, files: campus, () => {
    scenarios.write_file("notes.txt", "Ask about the physics pages.\n")
    scenarios.write_file("empty", "")
    (file, message) = each(
      ("www/last", "www/last is in a web folder, so the record can't go there"),
      ("rules", "the record would replace rules"),
      ("out/law.txt", "the record would replace the report out/law.txt"),
      ("out", "out is the reports' folder, so the record can't go there"),
      ("notes.txt", "notes.txt is not a record"),
      ("notes.txt/", "notes.txt/ is not a record"),
      ("empty", "empty is not a record"),
    )
    options = "{each("", "--trial")} {each("", "--department central")}"
    expect run_command("report rules --out out --record {file} {options}") == refused(message)
    expect scenarios.read_file("out/central.txt") is none
  })
}

test "the last report of a department that has left doesn't replace the record" with scenarios {
  scenarios.run(main, autostart: false, files: campus, () => {
    expect run_command("report rules --record art.txt").exit_code == 1
    scenarios.write_file("rules", "map / law law")
    expect run_command("report rules --record art.txt --out . {each("", "--department law")}")
      == refused("the record would replace the report art.txt")
  })
}

test "a survey that couldn't see everything exits with 3, and is still recorded" with scenarios {
  scenarios.run(main, autostart: false, files: campus, () => {
    scenarios.main_host().edit_disk(disk => { disk.denied = ["www/art"] })
    for new in [1, 0] {
      totals = "d: 2 addresses served, 1 finding ({new} new, 0 gone), 0 addresses lost\n"
      expect_totals("listing off\nmap / www d", [], 3, totals, "--record last")
    }
  })
}

test "whatever stops a run, its changes are in the reports or are told next time" with scenarios {
  scenarios.run(main, autostart: false, files: campus, () => {
    expect run_command("report rules --record last").exit_code == 1
    scenarios.write_file("rules", "map /art art design")
    simulate(() => { _ = run_command("report rules --record last --out first") })
    expect run_command("report rules --record last --out second").stderr == ""
    for (name, news) in [("design", "new since the last survey"), ("law", "/law/ is not found")] {
      expect ["first", "second"].any(folder => {
        scenarios.read_file("{folder}/{name}.txt") is some(text) and text.contains(news)
      })
    }
  })
}

test "one department's report is printed alone, and decides the exit code" with scenarios {
  scenarios.run(main, autostart: false, files: campus, () => {
    expect run_command("report rules --department law") == CommandResult { stdout: law_report }
    alone = ["central", "art", "law"].map(name => run_command("report rules --department {name}"))
    expect alone.map(run => run.exit_code) == [1, 1, 0]
    expect alone.map(run => run.stdout).join("\n") == run_command("report rules").stdout
  })
}

test "saving one department's report neither creates nor changes another's" with scenarios {
  scenarios.run(main, autostart: false, files: campus, () => {
    scenarios.write_file("reports/law.txt", "old")
    expect run_command("report rules --department art --out reports")
      == CommandResult { exit_code: 1, stdout: "art: 5 addresses served, 2 findings\n" }
    expect scenarios.read_file("reports/art.txt")
      == run_command("report rules --department art").stdout
    expect scenarios.read_file("reports/law.txt") == "old"
    expect scenarios.read_file("reports/central.txt") is none
  })
}

test "a department's name has to match exactly, and only report takes one" with scenarios {
  scenarios.run(main, autostart: false, files: campus, () => {
    name = each("Art", "ar", "arts", "gallery")
    expect run_command("report rules --department {name} {each("", "--out out --record last")}")
      == refused("no department named {name}")
    expect scenarios.read_file_bytes("last") is none
    expect run_command("list rules --department art").exit_code == 2
    expect run_command("resolve rules /art/ --department art").exit_code == 2
  })
}

test "what a department was told on request isn't told again, unless in a trial" with scenarios {
  scenarios.run(main, autostart: false, files: campus, () => {
    central = "central: 2 addresses served, 1 finding"
    law = "law: 2 addresses served, 0 findings (0 new, 0 gone), 0 addresses lost\n"
    expect run_command("report rules --out reports --record last") == CommandResult {
      exit_code: 1,
      stdout: "{central} (1 new, 0 gone), 0 addresses lost\n"
        + "art: 5 addresses served, 2 findings (2 new, 0 gone), 0 addresses lost\n{law}",
    }

    tidied = "map / www central\nmap /art art art\n  deny *~\n"
    scenarios.write_file("rules", "{tidied}map /law law law\nmap /gallery gallery art\n")
    scenarios.write_file("art/pics/a.png", "x\n")
    for options in ["--out trial --trial", "--out reports"] {
      expect run_command("report rules --department art --record last {options}") == CommandResult {
        exit_code: 1,
        stdout: "art: 6 addresses served, 2 findings (1 new, 1 gone), 0 addresses lost\n",
      }
    }

    expect run_command("report rules --out reports --record last") == CommandResult {
      stdout: "{central} (0 new, 0 gone), 0 addresses lost\n"
        + "art: 6 addresses served, 2 findings (0 new, 0 gone), 0 addresses lost\n{law}",
    }

    // A department that has left the rules is due just one last report.
    scenarios.write_file("rules", "{tidied}map /gallery gallery art\n")
    expect run_command("report rules --department law") == refused("no department named law")
    last_report = "report rules --department law --out reports --record last"
    expect run_command(last_report) == CommandResult {
      exit_code: 1,
      stdout: "law: 0 addresses served, 0 findings (0 new, 0 gone), 2 addresses lost\n",
    }

    expect run_command(last_report) == refused("no department named law")
  })
}

test "one department's run leaves the others' changes to be told" with scenarios {
  scenarios.run(main, autostart: false, files: campus, () => {
    expect run_command("report rules --record last --department law").exit_code == 0
    scenarios.write_file("rules", "map / www central\nmap /art art art\nmap /gallery gallery art")
    expect run_command("report rules --record last --department art").exit_code == 1
    expect run_command("report rules --record last --out reports") == CommandResult {
      exit_code: 1,
      stdout: "central: 2 addresses served, 1 finding (1 new, 0 gone), 0 addresses lost\n"
        + "art: 5 addresses served, 2 findings (0 new, 0 gone), 0 addresses lost\n"
        + "law: 0 addresses served, 0 findings (0 new, 0 gone), 2 addresses lost\n",
    }
  })
}

test "anyone's unsurveyed folder exits with 3, and another department is named" with scenarios {
  scenarios.run(main, autostart: false, files: campus, () => {
    scenarios.write_file("www/shut/f", "")
    scenarios.main_host().edit_disk(disk => { disk.denied = ["www/art", "www/shut"] })
    expect run_command("report rules --department law") == CommandResult {
      exit_code: 3,
      stdout: law_report,
      stderr: "survey: couldn't survey all the folders of central\n",
    }

    own = run_command("report rules --department central")
    expect own.exit_code == 3 and own.stderr == ""
    expect run_command("report rules --department Law") == refused("no department named Law")
  })
}

test "runs that share a record end as if one had run wholly after the other" with scenarios {
  set_time_limit(120s)
  scenarios.run(main, autostart: false, files: campus, () => {
    tidy_the_campus()
    if each(false, true) {
      expect run_command("report rules --record o/last --out o").exit_code == 0
    }

    for path in ["art/a~", "law/a~"] { scenarios.write_file(path, "") }
    scenarios.check_concurrent(
      "report rules --out o --record o/last {each("", "--department art")}",
      "report rules --out o --record ./o/last {each("", "--department law")}",
    )
  })
}

test "a change is told once, wherever a run is when it's made and another starts" with scenarios {
  set_time_limit(120s)
  scenarios.run(main, autostart: false, files: campus, () => {
    tidy_the_campus()
    command = "report rules --record last"
    if each(false, true) { expect run_command(command).exit_code == 0 }
    operation = each(1..=80)
    (slow, meanwhile) = sim.pause_at_file_operation(
      operation,
      2s,
      () => run_command(command),
      _ => {
        scenarios.write_file("art/a~", "")
        scenarios.write_file("rules", "map /art art art\nmap /law law law\nmap /new law law")
        run_command(command)
      },
    )

    if operation == 80 { expect meanwhile is none }  // So no operation was left out.
    second = meanwhile else return
    scenarios.remove_file("law/index.html")
    runs = [slow, second, run_command(command)]
    told = runs.map(run => run.stdout).join("")
    expect told.count("/here/art/a~\n    new since") == 1 and not told.contains("are gone")
    expect told.count("/new/index.html is not found") == 1
  })
}

test "a shut folder that's handed over is told only to the department that has it" with scenarios {
  files: [(Str, [u8])] = [
    ("rules", "map / www central\nmap /art www/art art"),
    ("www/index.html", ""),
    ("www/index.html~", ""),
    ("www/art/index.html", ""),
  ]
  scenarios.run(main, autostart: false, files: files, () => {
    weekly = "report rules --out reports --record last"
    expect run_command(weekly).exit_code == 1
    scenarios.main_host().edit_disk(disk => { disk.denied = ["www/art"] })
    scenarios.remove_file("www/index.html~")
    expect run_command(weekly) == CommandResult {
      exit_code: 3,
      stdout: "central: 2 addresses served, 0 findings (0 new, 1 gone), 0 addresses lost\n"
        + "art: 0 addresses served, 1 finding (1 new, 0 gone), 0 addresses lost\n",
    }

    scenarios.write_file("www/index.html~", "")
    expect run_command("{weekly} --department central") == CommandResult {
      exit_code: 3,
      stdout: "central: 3 addresses served, 1 finding (1 new, 0 gone), 0 addresses lost\n",
      stderr: "survey: couldn't survey all the folders of art\n",
    }

    own = run_command("report rules --department art")
    expect own.exit_code == 3 and own.stderr == ""
  })
}

test "a comment with no space after its # is refused, and not read as patterns" with scenarios {
  files: [(Str, [u8])] = [
    ("rules", "deny *.inc #include files\nmap /art art art\n"),
    ("art/index.html", "x\n"),
    ("art/files/index.html", "x\n"),
    ("art/files/db.sql.bak", "x\n"),
  ]
  scenarios.run(main, autostart: false, files: files, () => {
    advice = "put a space after the # to begin a comment, or quote the word"
    expect run_command("report rules --out reports") == refused("rules:1: #include: {advice}")
    expect scenarios.read_file("reports/art.txt") is none
    expect_totals(
      "#the campus #1\ndeny *.inc # include files #later\nmap /art art art\n",
      [],
      1,
      "art: 5 addresses served, 1 finding\n",
    )
    scenarios.write_file("rules", "map /art art art\n  index index.html #main page\n")
    expect run_command("list rules") == refused("rules:2: #main: {advice}")
  })
}

test "#*# and a quoted word may begin with #" with scenarios {
  scenarios.run(main, autostart: false, () => {
    expect_totals(
      "deny #*# \"#drafts\"\nmap /art art art\n",
      ["art/index.html", "art/#index.html#", "art/#drafts/a.html"],
      0,
      "art: 2 addresses served, 0 findings\n",
    )
  })
}

test "a trial with a mistyped record is refused, and doesn't give the all-clear" with scenarios {
  scenarios.run(main, autostart: false, () => {
    expect_totals(
      "map /art art art\n",
      ["art/index.html"],
      0,
      "art: 2 addresses served, 0 findings (0 new, 0 gone), 0 addresses lost\n",
      "--record reports/last",
    )
    scenarios.write_file("plan", "map /arts art art\n")
    expect run_command("report plan --out trial --record reports/lsat --trial")
      == refused("reports/lsat: no record to compare with")
    expect run_command("report plan --department art --record nowhere/last --trial")
      == refused("nowhere/last: no record to compare with")
    expect scenarios.read_file("trial/art.txt") is none
    expect run_command("report plan --out trial --record reports/last --trial") == CommandResult {
      exit_code: 1,
      stdout: "art: 2 addresses served, 0 findings (0 new, 0 gone), 2 addresses lost\n",
    }
  })
}

test "the record may be at o/./last before o exists" with scenarios {
  scenarios.run(main, autostart: false, () => {
    scenarios.write_file("rules", "map /art art art\n")
    scenarios.write_file("art/index.html", "x\n")
    expect run_command("report rules --out o --record o/./last") == CommandResult {
      stdout: "art: 2 addresses served, 0 findings (0 new, 0 gone), 0 addresses lost\n",
    }

    expect scenarios.read_file_bytes("o/last") is not none
  })
}

test "dots and extra slashes in --out and --record change nothing" with scenarios {
  scenarios.run(main, autostart: false, files: campus, () => {
    tidy_the_campus()
    (out, folder, name, exit_code) = each(
      ("o", "o", "last", 0),
      ("o", "o", "art.txt", 2),
      ("art/o", "o", "last", 2),
      ("o", "art/o", "last", 2),
      ("gone/o", "o", "last", 3),
    )
    record_file = "{each("", "./")}{folder}{each("/", "//", "/./", "/././/")}{name}"
    run = run_command(
      "report rules --out {out}{each("", "/", "/.", "/.//./")} --record {record_file}"
    )
    expect run.exit_code == exit_code
    for path in ["{out}/law.txt", "{folder}/{name}"] {
      expect (scenarios.read_file_bytes(path) is not none) == (exit_code == 0)
    }
  })
}

test "each command gives its answer on one small site" with scenarios {
  files: [(Str, [u8])] = [
    (
      "rules",
      "deny .git\nextensions .html\nmap /art art art\nmap /art/history history history\n"
        + "map /law law law\nmap /music music music\n",
    ),
    ("art/index.html", "x\n"),
    ("art/.git/config", "x\n"),
    ("art/history/essay.html", "x\n"),
    ("history/index.html", "x\n"),
    ("law/index.html", "x\n"),
  ]
  scenarios.run(main, autostart: false, files: files, () => {
    history_rule = "line 4: map /art/history history history"
    expect run_command("resolve rules /arts/index.html") == CommandResult {
      exit_code: 1,
      stdout: "/arts/index.html is not found\n  no prefix matches\n",
    }

    expect run_command("resolve rules /art/history") == CommandResult {
      stdout: "/art/history redirects to the same address with a slash\n  {history_rule}\n",
    }

    expect run_command("resolve rules /art/history/../%2Egit/config?x=1") == CommandResult {
      exit_code: 1,
      stdout: "/art/.git/config is refused\n  line 3: map /art art art\n  line 1: deny .git\n",
    }

    expect run_command("report rules --department history") == CommandResult {
      exit_code: 1,
      stdout: "== history: 3 addresses served, 1 finding\n{history_rule}\n\n"
        + "Mappings that hide another department's pages (1)\n  /art/history/\n"
        + "    hides 1 page of art\n    rule, {history_rule}\n    rule, line 3: map /art art art\n",
    }

    expect run_command("report rules --out art/reports")
      == refused("art/reports is in a web folder, so reports can't go there")
    expect run_command("report rules --out o --record o/law.txt --department art")
      == refused("the record would replace the report o/law.txt")
    expect run_command("report rules --department law --record nowhere/last") == CommandResult {
      exit_code: 3,
      stdout: "== law: 3 addresses served, 0 findings (0 new, 0 gone), 0 addresses lost\n"
        + "line 5: map /law law law\n",
      stderr: "survey: nowhere/last: no such file or folder\n",
    }

    expect run_command("report rules --out reports") == CommandResult {
      exit_code: 1,
      stdout: "art: 3 addresses served, 1 finding\nhistory: 3 addresses served, 1 finding\n"
        + "law: 3 addresses served, 0 findings\nmusic: 0 addresses served, 1 finding\n",
    }
  })
}
