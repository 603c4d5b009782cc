// More tests of `report` are beside its modules: reporting, recording, places and turns.
import server/scenarios { CommandResult, run_command }
import ./scenes { expect_totals, refused, with_files }

// The commands

test "each command gives its answer on one small site" with scenarios {
  files: [(Str, [u8])] = [
    (
      "rules",
      "deny .git\nextensions .html\nmap /art art art\nmap /art/history history history\n"
        + "map /law law law\nmap /music music music\n",
    ),
    ("art/index.html", "x\n"),
    ("art/.git/config", "x\n"),
    ("art/history/essay.html", "x\n"),
    ("history/index.html", "x\n"),
    ("law/index.html", "x\n"),
  ]
  with_files(files, () => {
    history_rule = "line 4: map /art/history history history"
    expect run_command("resolve rules /arts/index.html") == CommandResult {
      exit_code: 1,
      stdout: "/arts/index.html is not found\n  no prefix matches\n",
    }

    expect run_command("resolve rules /art/history") == CommandResult {
      stdout: "/art/history redirects to the same address with a slash\n  {history_rule}\n",
    }

    expect run_command("resolve rules /art/history/../%2Egit/config?x=1") == CommandResult {
      exit_code: 1,
      stdout: "/art/.git/config is refused\n  line 3: map /art art art\n  line 1: deny .git\n",
    }

    expect run_command("report rules --department history") == CommandResult {
      exit_code: 1,
      stdout: "== history: 3 addresses served, 1 finding\n{history_rule}\n\n"
        + "Mappings that hide another department's pages (1)\n  /art/history/\n"
        + "    hides 1 page of art\n    rule, {history_rule}\n    rule, line 3: map /art art art\n",
    }

    expect run_command("report rules --out art/reports")
      == refused("art/reports is in a web folder, so reports can't go there")
    expect run_command("report rules --out o --record o/law.txt --department art")
      == refused("the record would replace the report o/law.txt")
    expect run_command("report rules --department law --record nowhere/last") == CommandResult {
      exit_code: 3,
      stdout: "== law: 3 addresses served, 0 findings (0 new, 0 gone), 0 addresses lost\n"
        + "line 5: map /law law law\n",
      stderr: "survey: nowhere/last: no such file or folder\n",
    }

    expect run_command("report rules --out reports") == CommandResult {
      exit_code: 1,
      stdout: "art: 3 addresses served, 1 finding\nhistory: 3 addresses served, 1 finding\n"
        + "law: 3 addresses served, 0 findings\nmusic: 0 addresses served, 1 finding\n",
    }
  })
}

test "resolve shows the answer and the rules behind it" with scenarios {
  files: [(Str, [u8])] = [("etc/rules", "extensions .html\nmap /a ../x d"), ("x/p.html", "")]
  with_files(files, () => {
    expect run_command("resolve etc/rules /a/p") == CommandResult {
      stdout: "/a/p serves /here/x/p.html\n  line 2: map /a ../x d\n  line 1: extensions .html\n",
    }

    expect run_command("resolve etc/rules /b")
      == CommandResult { exit_code: 1, stdout: "/b is not found\n  no prefix matches\n" }
  })
}

test "list prints one sorted line for each address" with scenarios {
  files: [(Str, [u8])] = [
    ("rules", "extensions .html\nmap /a x art"),
    ("x/index.html", ""),
    ("x/old/a\tb", ""),
  ]
  with_files(files, () => {
    expect run_command("list rules") == CommandResult {
      stdout: "/a/\tindex\tart\t/here/x/index.html\n"
        + "/a/index\textension\tart\t/here/x/index.html\n"
        + "/a/index.html\tname\tart\t/here/x/index.html\n"
        + "/a/old/\tlisting\tart\t/here/x/old\n"
        + "/a/old/a%09b\tname\tart\t/here/x/old/a\\x09b\n",
    }
  })
}

test "a list that couldn't see everything says so" with scenarios {
  files: [(Str, [u8])] = [("rules", "listing off\nmap / x d"), ("x/f", ""), ("x/shut/g", "")]
  with_files(files, () => {
    scenarios.main_host().edit_disk(disk => { disk.denied = ["x/shut"] })
    expect run_command("list rules") == CommandResult {
      exit_code: 3,
      stdout: "/f\tname\td\t/here/x/f\n",
      stderr: "survey: couldn't survey /here/x/shut: access is denied\n",
    }

    expect run_command("resolve rules /shut/g").exit_code == 3
  })
}

// The rules file

test "bad rules and bad addresses are refused" with scenarios {
  with_files([("bad", "\nmap /\n")], () => {
    expect run_command("resolve bad /") == refused("bad:2: expected map PREFIX FOLDER DEPARTMENT")
    expect run_command("resolve gone /") == refused("gone: no such file or folder")
    expect run_command("resolve bad a") == refused("a isn't a path such as /a/b")
  })
}

test "a comment with no space after its # is refused, and not read as patterns" with scenarios {
  files: [(Str, [u8])] = [
    ("rules", "deny *.inc #include files\nmap /art art art\n"),
    ("art/index.html", "x\n"),
    ("art/files/index.html", "x\n"),
    ("art/files/db.sql.bak", "x\n"),
  ]
  with_files(files, () => {
    advice = "put a space after the # to begin a comment, or quote the word"
    expect run_command("report rules --out reports") == refused("rules:1: #include: {advice}")
    expect scenarios.read_file("reports/art.txt") is none
    expect_totals(
      "#the campus #1\ndeny *.inc # include files #later\nmap /art art art\n",
      [],
      1,
      "art: 5 addresses served, 1 finding\n",
    )
    scenarios.write_file("rules", "map /art art art\n  index index.html #main page\n")
    expect run_command("list rules") == refused("rules:2: #main: {advice}")
  })
}

test "#*# and a quoted word may begin with #" with scenarios {
  with_files([], () => {
    expect_totals(
      "deny #*# \"#drafts\"\nmap /art art art\n",
      ["art/index.html", "art/#index.html#", "art/#drafts/a.html"],
      0,
      "art: 2 addresses served, 0 findings\n",
    )
  })
}
