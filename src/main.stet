// odds [FILE]
import cli
import io
import system
import ./pools
import ./report

// Bounds the chance of duplicates among pools of random identifiers. FILE, or else standard input,
// has a line for each pool, such as:
// users count=4e9 prefix=usr_ alphabet=hex length=16 duplicates=prevented
data Options { file: cli.FileOrDash? }

Options is cli.Cli { file as "FILE" }

const bad_input = 2
const output_lost = 3

fn main() -> u8 {
  options = cli.read<Options>("odds") catch e { return cli.report(e) }
  input = io.reader_or_stdin(options.file?.path()).read_all() catch e {
    return stop(bad_input, "{e}")
  }

  text = input.utf8() else return stop(bad_input, "the input isn't UTF-8")
  described = pools.parse(text) catch mistake {
    return stop(bad_input, "line {mistake.line_number}: {mistake.problem}")
  }

  // An empty pipe mustn't pass for a risk of 0.
  if described.is_empty() { return stop(bad_input, "no pools are described") }
  io.write_stdout(report.of_pools(described)) catch e {
    return stop(output_lost, "the output is incomplete: {e}")
  }

  0
}

fn stop(exit_code: u8, message: Str) -> u8 {
  io.report(exit_code, "odds: {system.unquoted_line(message)}")
}
