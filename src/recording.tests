import server/scenarios { CommandResult, run_command }
import ./scenes { expect_totals, on_campus, refused, with_files }

// Weekly runs

test "each survey tells what changed since the last that wasn't a trial" with scenarios {
  with_files([], () => {
    expect_totals(
      "extensions .html\nmap / www central\nmap /art art art\n",
      [
        "www/index.html", "www/physics/index.html", "www/physics/open-day.html", "art/index.html",
        "art/index.html~", "art/fees.html", "art/pics/a.png", "phys/index.html",
      ],
      1,
      "central: 8 addresses served, 0 findings (0 new, 0 gone), 0 addresses lost\n"
        + "art: 8 addresses served, 2 findings (2 new, 0 gone), 0 addresses lost\n",
      "--record last",
    )
    expect_totals(
      "# The campus\nextensions .html\nmap /art/ art art\nmap / www central\n",
      ["art/pics/b.png"],
      0,
      "art: 9 addresses served, 2 findings (0 new, 0 gone), 0 addresses lost\n"
        + "central: 8 addresses served, 0 findings (0 new, 0 gone), 0 addresses lost\n",
      "--record last",
    )
    expect_totals(
      "extensions .html\nmap / www central\nmap /art art art\nmap /physics phys physics\n",
      [],
      1,
      "central: 3 addresses served, 2 findings (2 new, 0 gone), 2 addresses lost\n"
        + "art: 9 addresses served, 2 findings (0 new, 0 gone), 0 addresses lost\n"
        + "physics: 3 addresses served, 1 finding (1 new, 0 gone), 0 addresses lost\n",
      "--record last --trial",
    )
    expect_totals(
      "extensions .html\nmap / www central\nmap /art art art\n  deny *~\n  listing off\n",
      [],
      0,
      "central: 8 addresses served, 0 findings (0 new, 0 gone), 0 addresses lost\n"
        + "art: 7 addresses served, 0 findings (0 new, 2 gone), 0 addresses lost\n",
      "--record last",
    )
    expect_totals(
      "extensions .html\nmap / www central\nmap /design art design\n",
      [],
      1,
      "central: 8 addresses served, 0 findings (0 new, 0 gone), 0 addresses lost\n"
        + "design: 9 addresses served, 2 findings (2 new, 0 gone), 0 addresses lost\n"
        + "art: 0 addresses served, 0 findings (0 new, 0 gone), 7 addresses lost\n",
      "--record last",
    )
    expect scenarios.read_file("reports/art.txt") is some(last_report)
      and last_report.contains("/art/fees is not found\n    still served at /design/fees.html\n")
    expect_totals(
      "map / www central\nmap /design art design\n  extensions .html\n  index home.html\n",
      ["www/physics/open-day/index.html"],
      1,
      "central: 7 addresses served, 0 findings (0 new, 0 gone), 2 addresses lost\n"
        + "design: 9 addresses served, 3 findings (1 new, 0 gone), 1 address lost\n",
      "--record last",
    )
  })
}

test "whatever stops a run, its changes are in the reports or are told next time" with scenarios {
  on_campus(() => {
    expect run_command("report rules --record last").exit_code == 1
    scenarios.write_file("rules", "map /art art design")
    simulate(() => { _ = run_command("report rules --record last --out first") })
    expect run_command("report rules --record last --out second").stderr == ""
    for (name, news) in [("design", "new since the last survey"), ("law", "/law/ is not found")] {
      expect ["first", "second"].any(folder => {
        scenarios.read_file("{folder}/{name}.txt") is some(text) and text.contains(news)
      })
    }
  })
}

// Trials

test "a trial needs a record, and doesn't create it" with scenarios {
  on_campus(() => {
    expect run_command("report rules --trial") == refused("--trial needs --record (see --help)")
    file = each("last", "out/last", "gone/last", "gone/../last", "rules/last")
    expect run_command("report rules --record {file} --trial {each("", "--out out")}")
      == refused("{file}: no record to compare with")
    expect scenarios.read_file("out/law.txt") is none
    expect scenarios.read_file_bytes("last") is none
  })
}

test "a trial with a mistyped record is refused, and doesn't give the all-clear" with scenarios {
  with_files([], () => {
    expect_totals(
      "map /art art art\n",
      ["art/index.html"],
      0,
      "art: 2 addresses served, 0 findings (0 new, 0 gone), 0 addresses lost\n",
      "--record reports/last",
    )
    scenarios.write_file("plan", "map /arts art art\n")
    expect run_command("report plan --out trial --record reports/lsat --trial")
      == refused("reports/lsat: no record to compare with")
    expect run_command("report plan --department art --record nowhere/last --trial")
      == refused("nowhere/last: no record to compare with")
    expect scenarios.read_file("trial/art.txt") is none
    expect run_command("report plan --out trial --record reports/last --trial") == CommandResult {
      exit_code: 1,
      stdout: "art: 2 addresses served, 0 findings (0 new, 0 gone), 2 addresses lost\n",
    }
  })
}

test "a trial with no record is told first of a place that's refused" with scenarios {
  on_campus(() => {
    expect run_command("report rules --record law/last --trial")
      == refused("law/last is in a web folder, so the record can't go there")
    expect run_command("report rules --record last --trial --out {each("law", "gone/../out")}")
      == refused("last: no record to compare with")
  })
}

// One department's part of the record

test "what a department was told on request isn't told again, unless in a trial" with scenarios {
  on_campus(() => {
    central = "central: 2 addresses served, 1 finding"
    law = "law: 2 addresses served, 0 findings (0 new, 0 gone), 0 addresses lost\n"
    expect run_command("report rules --out reports --record last") == CommandResult {
      exit_code: 1,
      stdout: "{central} (1 new, 0 gone), 0 addresses lost\n"
        + "art: 5 addresses served, 2 findings (2 new, 0 gone), 0 addresses lost\n{law}",
    }

    tidied = "map / www central\nmap /art art art\n  deny *~\n"
    scenarios.write_file("rules", "{tidied}map /law law law\nmap /gallery gallery art\n")
    scenarios.write_file("art/pics/a.png", "x\n")
    for options in ["--out trial --trial", "--out reports"] {
      expect run_command("report rules --department art --record last {options}") == CommandResult {
        exit_code: 1,
        stdout: "art: 6 addresses served, 2 findings (1 new, 1 gone), 0 addresses lost\n",
      }
    }

    expect run_command("report rules --out reports --record last") == CommandResult {
      stdout: "{central} (0 new, 0 gone), 0 addresses lost\n"
        + "art: 6 addresses served, 2 findings (0 new, 0 gone), 0 addresses lost\n{law}",
    }

    // A department that has left the rules is due just one last report.
    scenarios.write_file("rules", "{tidied}map /gallery gallery art\n")
    expect run_command("report rules --department law") == refused("no department named law")
    last_report = "report rules --department law --out reports --record last"
    expect run_command(last_report) == CommandResult {
      exit_code: 1,
      stdout: "law: 0 addresses served, 0 findings (0 new, 0 gone), 2 addresses lost\n",
    }

    expect run_command(last_report) == refused("no department named law")
  })
}

test "one department's run leaves the others' changes to be told" with scenarios {
  on_campus(() => {
    expect run_command("report rules --record last --department law").exit_code == 0
    scenarios.write_file("rules", "map / www central\nmap /art art art\nmap /gallery gallery art")
    expect run_command("report rules --record last --department art").exit_code == 1
    expect run_command("report rules --record last --out reports") == CommandResult {
      exit_code: 1,
      stdout: "central: 2 addresses served, 1 finding (1 new, 0 gone), 0 addresses lost\n"
        + "art: 5 addresses served, 2 findings (0 new, 0 gone), 0 addresses lost\n"
        + "law: 0 addresses served, 0 findings (0 new, 0 gone), 2 addresses lost\n",
    }
  })
}
