// The command line: its inputs, its exit codes and `generate`. What a scenario prints is tested in
// end_to_end/, which has a file for each subject.
import server/scenarios { CommandResult, run_command }
import ./end_to_end/helpers { with_scenario }

test "a scenario that can't be read exits with 2, before any of it runs" with scenarios {
  with_scenario([0xff], () => {
    expect run_command("run in")
      == CommandResult { exit_code: 2, stderr: "listings: the scenario isn't UTF-8\n" }
    expect run_command("run x")
      == CommandResult { exit_code: 2, stderr: "listings: \"x\": no such file or folder\n" }
    expect run_command("run -", input: "show\nwait\n")
      == CommandResult { exit_code: 2, stderr: "listings: line 2: expected: wait SPAN\n" }
  })
}

test "a setting after the first step makes the scenario unreadable" with scenarios {
  with_scenario("nodes shelter\npost shelter Rex\nshow\nlifetime 7d\n", () => {
    stderr = "listings: line 4: lifetime has to come before the first step\n"
    expect run_command("run in") == CommandResult { exit_code: 2, stderr }
  })
}

test "a generated scenario depends on its seed, and runs" with scenarios {
  with_scenario("", () => {
    text = run_command("generate --seed 7 --days 5").stdout
    expect run_command("generate --seed 7 --days 5").stdout == text
    expect run_command("generate --seed 8 --days 5").stdout != text
    expect run_command("run -", input: text).stdout.ends_with("No withdrawn listing reappeared.\n")
    expect run_command("generate --nodes 1").exit_code == 2
  })
}

test "a seed gives the same scenario in every release" with scenarios {
  expected = """
    lifetime 14d
    renewals 3
    clock-error 1h
    nodes site1 site2
    link site1 site2
    post site2 Biscuit-1 5d
    adopt site2 Biscuit-1
    wait 3h
    link site1 site2 29d
    wait 3h
    restart site1
    wait 3h
    link site2 site1 43m
    wait 3h
    renew site2 Biscuit-1
    wait 3h
    clock site2 -1h
    wait 3h
    link site1 site2 17d
    wait 3h
    replay site1 Biscuit-1 listings
    wait 3h

    """
  with_scenario("", () => {
    expect run_command("generate --seed 2 --nodes 2 --days 1") == CommandResult { stdout: expected }
  })
}
