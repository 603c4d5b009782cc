// These tests run the real main on a simulated machine.
import server/scenarios { CommandResult, run_command }

fn refused(message: Str) -> CommandResult {
  CommandResult { exit_code: 2, stderr: "survey: {message}\n" }
}

test "bad rules and bad addresses are refused" with scenarios {
  scenarios.run(main, autostart: false, files: [("bad", "\nmap /\n")], () => {
    expect run_command("resolve bad /") == refused("bad:2: expected map PREFIX FOLDER DEPARTMENT")
    expect run_command("resolve gone /") == refused("gone: no such file or folder")
    expect run_command("resolve bad a") == refused("a isn't a path such as /a/b")
  })
}
