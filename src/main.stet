// shift-swaps SCENARIO [--seed N]
import cli
import io
import system
import ./reader
import ./report
import ./simulation

// Simulates staff phones that trade shifts in circles and chains, and prints the new roster.
data Options {
  file: cli.FileOrDash,  // the scenario, as JSON, or - for standard input
  seed: Int?,            // use this seed in place of the scenario's
}

Options is cli.Cli { file as "SCENARIO" }

fn main() -> u8 {
  // Lost output exits with 3. Only write_stdout says when it's lost, so nothing else may print.
  claim if io.write_stdout failed { result == 3 }
  claim never uses Stdout except [io.write_stdout, cli.read, cli.report]
  claim before cli.read<Options>(prints_help: prints) { not prints }
  claim before cli.report(problem) { problem.reason is not :help }

  options = cli.read<Options>("shift-swaps", prints_help: false) catch e {
    if e.reason is not :help { return cli.report(e) }
    return print(e.help.map(line => "{line}\n").join(""))
  }

  source = io.reader_or_stdin(options.file.path()).read_all() catch e {
    return io.report(2, "shift-swaps: {e}")
  }

  var shop = reader.parse(source) catch e {
    return io.report(2, "shift-swaps: {system.unquoted_line(e.message)}")
  }

  if options.seed is some(seed) { shop.seed = seed }
  print(report.render(shop, simulation.run(shop)))
}

// Returns the exit code.
fn print(text: Str) -> u8 {
  io.write_stdout(text) catch e {
    return io.report(3, "shift-swaps: the output is incomplete: {e}")
  }

  0
}
