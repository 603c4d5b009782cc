// These tests run the real main on a simulated machine.
import server/scenarios { CommandResult, run_command }

fn refused(message: Str) -> CommandResult {
  CommandResult { exit_code: 2, stderr: "survey: {message}\n" }
}

test "bad rules and bad addresses are refused" with scenarios {
  scenarios.run(main, autostart: false, files: [("bad", "\nmap /\n")], () => {
    expect run_command("resolve bad /") == refused("bad:2: expected map PREFIX FOLDER DEPARTMENT")
    expect run_command("resolve gone /") == refused("gone: no such file or folder")
    expect run_command("resolve bad a") == refused("a isn't a path such as /a/b")
  })
}

test "resolve shows the answer and the rules behind it" with scenarios {
  files: [(Str, [u8])] = [("etc/rules", "extensions .html\nmap /a ../x d"), ("x/p.html", "")]
  scenarios.run(main, autostart: false, files: files, () => {
    expect run_command("resolve etc/rules /a/p") == CommandResult {
      stdout: "/a/p serves /here/x/p.html\n  line 2: map /a ../x d\n  line 1: extensions .html\n",
    }

    expect run_command("resolve etc/rules /b")
      == CommandResult { exit_code: 1, stdout: "/b is not found\n  no prefix matches\n" }
  })
}

test "list prints one sorted line for each address" with scenarios {
  files: [(Str, [u8])] = [
    ("rules", "extensions .html\nmap /a x art"),
    ("x/index.html", ""),
    ("x/old/a\tb", ""),
  ]
  scenarios.run(main, autostart: false, files: files, () => {
    expect run_command("list rules") == CommandResult {
      stdout: "/a/\tindex\tart\t/here/x/index.html\n"
        + "/a/index\textension\tart\t/here/x/index.html\n"
        + "/a/index.html\tname\tart\t/here/x/index.html\n"
        + "/a/old/\tlisting\tart\t/here/x/old\n"
        + "/a/old/a%09b\tname\tart\t/here/x/old/a\\x09b\n",
    }
  })
}

test "a list that couldn't see everything says so" with scenarios {
  files: [(Str, [u8])] = [("rules", "listing off\nmap / x d"), ("x/f", ""), ("x/shut/g", "")]
  scenarios.run(main, autostart: false, files: files, () => {
    scenarios.main_host().edit_disk(disk => { disk.denied = ["x/shut"] })
    expect run_command("list rules") == CommandResult {
      exit_code: 3,
      stdout: "/f\tname\td\t/here/x/f\n",
      stderr: "survey: couldn't survey /here/x/shut: access is denied\n",
    }

    expect run_command("resolve rules /shut/g").exit_code == 3
  })
}
