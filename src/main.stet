// listings run FILE
// listings generate
//
// Exits with 1 if a withdrawn listing reappeared, and with 2 if the scenario can't be read.
import cli
import io
import system
import ./generator
import ./parser
import ./report

// Simulates adoption listings on mirrors with skewed clocks, crashes and replayed messages.
type Command =
  | run(file: cli.FileOrDash, RunOptions)  // run a scenario, or - for standard input
  | generate(generator.Options)            // print a random scenario

data RunOptions {
  quiet: Bool,  // print only what the nodes hold, and any reappearances
}

Command is cli.Cli
RunOptions is cli.Cli { quiet as "-q --quiet" }

fn main() -> u8 {
  command = cli.read<Command>("listings") catch e { return cli.report(e) }
  match command {
    :run(file, options) => run(file, options)
    :generate(options) => {
      Console.print(generator.generate(options))
      0
    }
  }
}

fn run(file: cli.FileOrDash, options: RunOptions) -> u8 {
  bytes = io.reader_or_stdin(file.path()).read_all() catch e {
    return io.report(2, "listings: {e}")
  }

  text = bytes.utf8() else return io.report(2, "listings: the scenario isn't UTF-8")
  scenario = parser.parse(text) catch e {
    return io.report(2, "listings: line {e.number}: {system.unquoted_line(e.problem)}")
  }

  if report.run(scenario, options.quiet, line => Console.print(line)) { 0 } else { 1 }
}
