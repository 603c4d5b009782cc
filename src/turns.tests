// test/overlap.py holds up, kills and crowds real runs.
import sim
import server/scenarios { CommandResult, run_command }
import ./scenes { on_campus, tidy_the_campus }

test "runs that share a record end as if one had run wholly after the other" with scenarios {
  set_time_limit(120s)
  on_campus(() => {
    tidy_the_campus()
    if each(false, true) {
      expect run_command("report rules --record o/last --out o").exit_code == 0
    }

    for path in ["art/a~", "law/a~"] { scenarios.write_file(path, "") }
    scenarios.check_concurrent(
      "report rules --out o --record o/last {each("", "--department art")}",
      "report rules --out o --record ./o/last {each("", "--department law")}",
    )
  })
}

test "a change is told once, wherever a run is when it's made and another starts" with scenarios {
  set_time_limit(120s)
  on_campus(() => {
    tidy_the_campus()
    command = "report rules --record last"
    if each(false, true) { expect run_command(command).exit_code == 0 }
    operation = each(1..=80)
    (slow, meanwhile) = sim.pause_at_file_operation(
      operation,
      2s,
      () => run_command(command),
      _ => {
        scenarios.write_file("art/a~", "")
        scenarios.write_file("rules", "map /art art art\nmap /law law law\nmap /new law law")
        run_command(command)
      },
    )

    if operation == 80 { expect meanwhile is none }  // So no operation was left out.
    second = meanwhile else return
    scenarios.remove_file("law/index.html")
    runs = [slow, second, run_command(command)]
    told = runs.map(run => run.stdout).join("")
    expect told.count("/here/art/a~\n    new since") == 1 and not told.contains("are gone")
    expect told.count("/new/index.html is not found") == 1
  })
}
