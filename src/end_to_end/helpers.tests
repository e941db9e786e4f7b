// The tests in this folder run the real main on a simulated machine. Each file has one subject.
import server/scenarios { CommandResult, run_command, write_file }
import ../main

// Runs a test's commands on a machine whose file "in" holds the scenario.
pub fn with_scenario(text: [u8], scene: fn()) {
  scenarios.run(main.main, autostart: false, () => {
    write_file("in", text)
    scene()
  })
}

// Expects a run of the scenario to print just this report, and nothing on standard error.
pub fn expect_report(scenario: [u8], report: Str, options: Str = "", exit_code: u8 = 0) {
  with_scenario(scenario, () => {
    expect run_command("run in {options}") == CommandResult { exit_code, stdout: report }
  })
}
