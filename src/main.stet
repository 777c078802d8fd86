// tabulate FILE [--function NAME]
import cli
import io
import system
import ./definitions
import ./planner
import ./purity
import ./reader { Reader, Unreadable }
import ./refusal { Refusal }
import ./writer

// Turns a recursive Python function into loops that fill a table.
data Options {
  file: cli.File,
  function: Text?,  // the function to convert, if several call themselves
}

Options is cli.Cli { file as "FILE", function as "-f --function NAME" }

fn run(options: Options) {
  source = io.read_text(options.file.path())
  module = Reader.parse(source)
  function = definitions.recursive_function(module, options.function)
  _ = purity.check(module, function)
  io.write_stdout(writer.convert(source, module, function, planner.plan_for(function)).file)
}

fn report(exit_code: u8, file: cli.File, line: Int?, message: Str) -> u8 {
  place = if line is some(number) { "{file}:{number}" } else { "{file}" }
  io.report(exit_code, "tabulate: {system.unquoted_line("{place}: {message}")}")
}

fn main() -> u8 {
  options = cli.read<Options>("tabulate") catch e { return cli.report(e) }
  run(options) catch e {
    return match e {
      Refusal(refusal) => report(1, options.file, refusal.line, "refused: {refusal.reason}")
      Unreadable(problem) => report(2, options.file, problem.line, problem.message)
      io.Error(problem) => io.report(2, "tabulate: {problem}")
    }
  }

  0
}
