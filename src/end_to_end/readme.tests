// README.md's examples run as shown.
import server/scenarios { CommandResult, run_command, write_file }
import ./helpers { with_scenario }

const adoption: [u8] = embed "../../scenarios/adoption.txt"
const broken_clock: [u8] = embed "../../scenarios/broken-clock.txt"
const first: [u8] = embed "../../scenarios/first.txt"
const late_messages: [u8] = embed "../../scenarios/late-messages.txt"
const readme: [u8] = embed "../../README.md"

// The lines of README.md that run the program.
fn readme_examples() -> List<Text> {
  text = readme.utf8() else panic("README.md isn't UTF-8")
  var examples = List<Text>()
  for line in text.lines() {
    if line.starts_with("    tmp/main ") { examples.push(line) }
  }

  examples
}

// Runs such a line as a shell would, and returns what its last command did.
fn run_example(line: Str) -> CommandResult {
  var output = CommandResult {}
  for command in line.cut('#').0.split('|') {
    output = run_command(command.trim().trim_prefix("tmp/main "), input: output.stdout)
  }

  output
}

// Whether README.md has this text as a whole indented block.
fn readme_shows(text: Str) -> Bool {
  block = text.lines().map(line => if line.is_empty() { "" } else { "    {line}" }).join("\n")
  readme.contains(":\n\n{block}\n\n")
}

test "README.md shows its first scenario and that scenario's report in full" with scenarios {
  expect readme_shows(first.utf8_lossy())
  with_scenario(first, () => { expect readme_shows(run_command("run in").stdout) })
}

test "README.md's example of broken clocks shows a reappearance" with scenarios {
  examples = readme_examples().filter(line => line.contains("--broken-clocks"))
  with_scenario("", () => {
    expect run_example(examples[0]).stdout.contains("AGAIN, AFTER ITS WITHDRAWAL")
  })
}

test "each of README.md's examples runs, and has a reappearance exactly if it says so"
    with scenarios {
  example = each(readme_examples())
  with_scenario("", () => {
    write_file("scenarios/adoption.txt", adoption)
    write_file("scenarios/broken-clock.txt", broken_clock)
    write_file("scenarios/first.txt", first)
    write_file("scenarios/late-messages.txt", late_messages)
    expect run_example(example).exit_code == if example.contains("reappears") { 1 } else { 0 }
  })
}
