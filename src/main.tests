// These tests run the real main on a simulated machine.
import server/scenarios { CommandResult, run_command }

fn refused(message: Str) -> CommandResult {
  CommandResult { exit_code: 2, stderr: "survey: {message}\n" }
}

test "bad rules and bad addresses are refused" with scenarios {
  scenarios.run(main, autostart: false, files: [("bad", "\nmap /\n")], () => {
    expect run_command("resolve bad /") == refused("bad:2: expected map PREFIX FOLDER DEPARTMENT")
    expect run_command("resolve gone /") == refused("gone: no such file or folder")
    expect run_command("resolve bad a") == refused("a isn't a path such as /a/b")
  })
}

test "resolve shows the answer and the rules behind it" with scenarios {
  files: [(Str, [u8])] = [("etc/rules", "extensions .html\nmap /a ../x d"), ("x/p.html", "")]
  scenarios.run(main, autostart: false, files: files, () => {
    expect run_command("resolve etc/rules /a/p") == CommandResult {
      stdout: "/a/p serves /here/x/p.html\n  line 2: map /a ../x d\n  line 1: extensions .html\n",
    }

    expect run_command("resolve etc/rules /b")
      == CommandResult { exit_code: 1, stdout: "/b is not found\n  no prefix matches\n" }
  })
}

test "list prints one sorted line for each address" with scenarios {
  files: [(Str, [u8])] = [
    ("rules", "extensions .html\nmap /a x art"),
    ("x/index.html", ""),
    ("x/old/a\tb", ""),
  ]
  scenarios.run(main, autostart: false, files: files, () => {
    expect run_command("list rules") == CommandResult {
      stdout: "/a/\tindex\tart\t/here/x/index.html\n"
        + "/a/index\textension\tart\t/here/x/index.html\n"
        + "/a/index.html\tname\tart\t/here/x/index.html\n"
        + "/a/old/\tlisting\tart\t/here/x/old\n"
        + "/a/old/a%09b\tname\tart\t/here/x/old/a\\x09b\n",
    }
  })
}

test "a list that couldn't see everything says so" with scenarios {
  files: [(Str, [u8])] = [("rules", "listing off\nmap / x d"), ("x/f", ""), ("x/shut/g", "")]
  scenarios.run(main, autostart: false, files: files, () => {
    scenarios.main_host().edit_disk(disk => { disk.denied = ["x/shut"] })
    expect run_command("list rules") == CommandResult {
      exit_code: 3,
      stdout: "/f\tname\td\t/here/x/f\n",
      stderr: "survey: couldn't survey /here/x/shut: access is denied\n",
    }

    expect run_command("resolve rules /shut/g").exit_code == 3
  })
}

const campus: [(Str, [u8])] = [
  ("rules", "listing off\nmap / www central\nmap /art art art\nmap /law law law"),
  ("www/art/old.html", ""),
  ("art/index.html", ""),
  ("art/index.html~", ""),
  ("law/index.html", ""),
]

const art_report = """
  == art: 3 addresses served, 2 findings
  line 3: map /art art art

  Backups and leftovers open to the public (1)
    /here/art/index.html~
      at /art/index.html~
      rule, line 3: map /art art art
      rule, built in: backups *~

  Mappings that hide another department's pages (1)
    /art/
      hides 1 page of central
      rule, line 3: map /art art art
      rule, line 2: map / www central

  """

const central_report = """
  == central: 0 addresses served, 1 finding
  line 2: map / www central

  Pages hidden by another mapping (1)
    /here/www/art/old.html
      /art/old.html is not found
      no address leads to it
      rule, line 2: map / www central
      rule, line 3: map /art art art

  """

const law_report = "== law: 2 addresses served, 0 findings\nline 4: map /law law law\n"

test "each department gets its own report" with scenarios {
  scenarios.run(main, autostart: false, files: campus, () => {
    expect run_command("report rules")
      == CommandResult { exit_code: 1, stdout: "{central_report}\n{art_report}\n{law_report}" }
    expect run_command("report rules --out {each("www2", "www2/")}") == CommandResult {
      exit_code: 1,
      stdout: "central: 0 addresses served, 1 finding\nart: 3 addresses served, 2 findings\n"
        + "law: 2 addresses served, 0 findings\n",
    }

    expect scenarios.read_file("www2/central.txt") == central_report
    expect scenarios.read_file("www2/art.txt") == art_report
    expect scenarios.read_file("www2/law.txt") == law_report
  })
}

test "reports are never saved in a web folder" with scenarios {
  scenarios.run(main, autostart: false, files: campus, () => {
    out = each("law", "law/new", "www/art/../new/")
    expect run_command("report rules --out {out}")
      == refused("{out} is in a web folder, so reports can't go there")
  })
}

test "a report never replaces the rules file" with scenarios {
  scenarios.run(main, autostart: false, files: campus, () => {
    scenarios.write_file("law.txt", "map /art art art\nmap / law law")
    expect run_command("report law.txt --out {each(".", "art/..")}")
      == refused("a report would replace law.txt")
    expect scenarios.read_file("law.txt") == "map /art art art\nmap / law law"
    expect scenarios.read_file("art.txt") is none
  })
}

test "a report that can't be saved is a failure, and the old one stays" with scenarios {
  scenarios.run(main, autostart: false, files: campus, () => {
    scenarios.write_file("out/central.txt", "old")
    scenarios.main_host().edit_disk(disk => { disk.free_bytes = 0 })
    expect run_command("report rules --out out").exit_code == 3
    expect scenarios.read_file("out/central.txt") == "old"
  })
}

test "a site with no findings exits with 0" with scenarios {
  scenarios.run(main, autostart: false, files: campus, () => {
    scenarios.write_file("tidy", "map / law law")
    expect run_command("report tidy").exit_code == 0
  })
}

fn expect_totals(rules_text: Str, paths: [Str], exit_code: u8, totals: Str) {
  scenarios.write_file("rules", rules_text)
  for path in paths { scenarios.write_file(path, "x\n") }
  expect run_command("report rules --out reports") == CommandResult { exit_code, stdout: totals }
}

test "a mapped folder with a backup's name is reported" with scenarios {
  scenarios.run(main, autostart: false, () => {
    expect_totals(
      "listing off\ndeny .git\nmap /g repo/.git art\n",
      ["repo/.git/config", "repo/.git/HEAD"],
      1,
      "art: 2 addresses served, 1 finding\n",
    )
    expect_totals(
      "map /archive Site.OLD/ art\n",
      ["Site.OLD/index.html", "Site.OLD/index.html~"],
      1,
      "art: 3 addresses served, 2 findings\n",
    )
    expect_totals(
      "map /art fees-draft art\n  backups *-draft\nmap /law fees-draft law\n",
      ["fees-draft/index.html"],
      1,
      "art: 2 addresses served, 1 finding\nlaw: 2 addresses served, 0 findings\n",
    )
    expect_totals(
      "map / www central\nmap /archive www/site.old art\n",
      ["www/index.html", "www/site.old/fees.html"],
      1,
      "central: 4 addresses served, 2 findings\nart: 2 addresses served, 2 findings\n",
    )
  })
}

test "a mapping is no backup if it's only inside one, or serves nothing" with scenarios {
  scenarios.run(main, autostart: false, () => {
    expect_totals(
      "map /art site.old/htdocs art\n",
      ["site.old/htdocs/index.html"],
      0,
      "art: 2 addresses served, 0 findings\n",
    )
    expect_totals(
      "map /archive site.old art\n  listing off\n  deny *\n",
      ["site.old/index.html"],
      0,
      "art: 0 addresses served, 0 findings\n",
    )
  })
}
