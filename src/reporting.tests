import server/scenarios { CommandResult, run_command }
import ./scenes { expect_totals, on_campus, refused, with_files }

// Whole reports

const art_report = """
  == art: 5 addresses served, 2 findings
  line 2: map /art art art
  line 4: map /gallery gallery art

  Backups and leftovers open to the public (1)
    /here/art/index.html~
      at /art/index.html~
      rule, line 2: map /art art art
      rule, built in: backups *~

  Mappings that hide another department's pages (1)
    /art/
      hides 1 page of central
      rule, line 2: map /art art art
      rule, line 1: map / www central

  """

const central_report = """
  == central: 2 addresses served, 1 finding
  line 1: map / www central

  Pages hidden by another mapping (1)
    /here/www/art/old.html
      /art/old.html is not found
      no address leads to it
      rule, line 1: map / www central
      rule, line 2: map /art art art

  """

const law_report = "== law: 2 addresses served, 0 findings\nline 3: map /law law law\n"

test "each department gets its own report" with scenarios {
  on_campus(() => {
    expect run_command("report rules")
      == CommandResult { exit_code: 1, stdout: "{central_report}\n{art_report}\n{law_report}" }
    expect run_command("report rules --out {each("www2", "www2/")}") == CommandResult {
      exit_code: 1,
      stdout: "central: 2 addresses served, 1 finding\nart: 5 addresses served, 2 findings\n"
        + "law: 2 addresses served, 0 findings\n",
    }

    expect scenarios.read_file("www2/central.txt") == central_report
    expect scenarios.read_file("www2/art.txt") == art_report
    expect scenarios.read_file("www2/law.txt") == law_report
  })
}

test "a site with no findings exits with 0" with scenarios {
  on_campus(() => {
    scenarios.write_file("tidy", "map / law law")
    expect run_command("report tidy").exit_code == 0
  })
}

test "a report that can't be saved is a failure, and the old one stays" with scenarios {
  on_campus(() => {
    scenarios.write_file("out/central.txt", "old")
    scenarios.main_host().edit_disk(disk => { disk.free_bytes = 0 })
    expect run_command("report rules --out out").exit_code == 3
    expect scenarios.read_file("out/central.txt") == "old"
  })
}

// Mapped folders that are backups

test "a mapped folder with a backup's name is reported" with scenarios {
  with_files([], () => {
    expect_totals(
      "listing off\ndeny .git\nmap /g repo/.git art\n",
      ["repo/.git/config", "repo/.git/HEAD"],
      1,
      "art: 2 addresses served, 1 finding\n",
    )
    expect_totals(
      "map /archive Site.OLD/ art\n",
      ["Site.OLD/index.html", "Site.OLD/index.html~"],
      1,
      "art: 3 addresses served, 2 findings\n",
    )
    expect_totals(
      "map /art fees-draft art\n  backups *-draft\nmap /law fees-draft law\n",
      ["fees-draft/index.html"],
      1,
      "art: 2 addresses served, 1 finding\nlaw: 2 addresses served, 0 findings\n",
    )
    expect_totals(
      "map / www central\nmap /archive www/site.old art\n",
      ["www/index.html", "www/site.old/fees.html"],
      1,
      "central: 4 addresses served, 2 findings\nart: 2 addresses served, 2 findings\n",
    )
  })
}

test "a mapping is no backup if it's only inside one, or serves nothing" with scenarios {
  with_files([], () => {
    expect_totals(
      "map /art site.old/htdocs art\n",
      ["site.old/htdocs/index.html"],
      0,
      "art: 2 addresses served, 0 findings\n",
    )
    expect_totals(
      "map /archive site.old art\n  listing off\n  deny *\n",
      ["site.old/index.html"],
      0,
      "art: 0 addresses served, 0 findings\n",
    )
  })
}

// One department's report

test "one department's report is printed alone, and decides the exit code" with scenarios {
  on_campus(() => {
    expect run_command("report rules --department law") == CommandResult { stdout: law_report }
    alone = ["central", "art", "law"].map(name => run_command("report rules --department {name}"))
    expect alone.map(run => run.exit_code) == [1, 1, 0]
    expect alone.map(run => run.stdout).join("\n") == run_command("report rules").stdout
  })
}

test "saving one department's report neither creates nor changes another's" with scenarios {
  on_campus(() => {
    scenarios.write_file("reports/law.txt", "old")
    expect run_command("report rules --department art --out reports")
      == CommandResult { exit_code: 1, stdout: "art: 5 addresses served, 2 findings\n" }
    expect scenarios.read_file("reports/art.txt")
      == run_command("report rules --department art").stdout
    expect scenarios.read_file("reports/law.txt") == "old"
    expect scenarios.read_file("reports/central.txt") is none
  })
}

test "a department's name has to match exactly, and only report takes one" with scenarios {
  on_campus(() => {
    name = each("Art", "ar", "arts", "gallery")
    expect run_command("report rules --department {name} {each("", "--out out --record last")}")
      == refused("no department named {name}")
    expect scenarios.read_file_bytes("last") is none
    expect run_command("list rules --department art").exit_code == 2
    expect run_command("resolve rules /art/ --department art").exit_code == 2
  })
}

// Folders that couldn't be surveyed

test "a survey that couldn't see everything exits with 3, and is still recorded" with scenarios {
  on_campus(() => {
    scenarios.main_host().edit_disk(disk => { disk.denied = ["www/art"] })
    for new in [1, 0] {
      totals = "d: 2 addresses served, 1 finding ({new} new, 0 gone), 0 addresses lost\n"
      expect_totals("listing off\nmap / www d", [], 3, totals, "--record last")
    }
  })
}

test "anyone's unsurveyed folder exits with 3, and another department is named" with scenarios {
  on_campus(() => {
    scenarios.write_file("www/shut/f", "")
    scenarios.main_host().edit_disk(disk => { disk.denied = ["www/art", "www/shut"] })
    expect run_command("report rules --department law") == CommandResult {
      exit_code: 3,
      stdout: law_report,
      stderr: "survey: couldn't survey all the folders of central\n",
    }

    own = run_command("report rules --department central")
    expect own.exit_code == 3 and own.stderr == ""
    expect run_command("report rules --department Law") == refused("no department named Law")
  })
}

test "a shut folder that's handed over is told only to the department that has it" with scenarios {
  files: [(Str, [u8])] = [
    ("rules", "map / www central\nmap /art www/art art"),
    ("www/index.html", ""),
    ("www/index.html~", ""),
    ("www/art/index.html", ""),
  ]
  with_files(files, () => {
    weekly = "report rules --out reports --record last"
    expect run_command(weekly).exit_code == 1
    scenarios.main_host().edit_disk(disk => { disk.denied = ["www/art"] })
    scenarios.remove_file("www/index.html~")
    expect run_command(weekly) == CommandResult {
      exit_code: 3,
      stdout: "central: 2 addresses served, 0 findings (0 new, 1 gone), 0 addresses lost\n"
        + "art: 0 addresses served, 1 finding (1 new, 0 gone), 0 addresses lost\n",
    }

    scenarios.write_file("www/index.html~", "")
    expect run_command("{weekly} --department central") == CommandResult {
      exit_code: 3,
      stdout: "central: 3 addresses served, 1 finding (1 new, 0 gone), 0 addresses lost\n",
      stderr: "survey: couldn't survey all the folders of art\n",
    }

    own = run_command("report rules --department art")
    expect own.exit_code == 3 and own.stderr == ""
  })
}
