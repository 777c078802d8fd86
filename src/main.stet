// tabulate FILE [--function NAME] [--with NAME=VALUE]... [--out FILE]
import cli
import io
import system
import ./comparison { Agreement, NothingCompared, Version }
import ./definitions
import ./inputs { Given }
import ./locals
import ./planner
import ./purity
import ./reader { Reader, Unreadable }
import ./refusal { Refusal }
import ./runner { Runner }
import ./source_file { SourceFile }
import ./summary
import ./syntax { Function, Module }
import ./writer { Conversion }

// No code is run until it has passed the check for side effects.
claim before Runner.run(_) { purity.check returned _ }

// No looping version is given out until the comparison has passed.
claim before io.save_or_print(_, _) { comparison.compare returned _ }
claim never uses files except [io.read_text, io.is_same_file, io.save_or_print]

// Turns a recursive Python function into loops that fill a table.
data Options {
  file: cli.File,
  function: Text?,     // the function to convert, if several call themselves
  values: List<Text>,  // a parameter's value to compare the versions on, such as 'cuts=[3, 5]'
  out: cli.File?,      // where to save the converted file, in place of printing it
}

Options is cli.Cli {
  file as "FILE",
  function as "-f --function NAME",
  values as "-w --with NAME=VALUE",
  out as "-o --out FILE"
}

data BadOption { message: Text }

fn read_given(text: Str, function: Function) -> Given {
  bad = BadOption {
    message: "--with {text}: expected a parameter's name, `=` and a Python literal",
  }

  module = Reader.parse(text) catch _ { fail bad }
  [definition] = module.definitions[..] else fail bad
  ([name], :constant(value)) = (definition.names[..], definition.meaning) else fail bad
  (_, some(source)) = definition.source.cut_text(" = ") else fail bad
  if not value.is_literal() or not function.parameters.any(each => each.name == name) { fail bad }
  if locals.changing_parameters(function).has(name) and value.as_whole() is none {
    fail BadOption {
      message: "--with {text}: `{name}` changes between calls, so it takes a whole number",
    }
  }

  Given { name, source, value }
}

// The looping version is read back from the very text that will be given out.
fn compare_versions(
  module: Module,
  function: Function,
  needs: [Text],
  conversion: Conversion,
  given: [Given],
) -> Agreement {
  used = definitions.named(module, needs)
  original = Version { program: definitions.program(used), watched: function.name }
  written = definitions.named(Reader.parse(conversion.file), needs + [conversion.cell])
  looping = Version { program: definitions.program(written), watched: conversion.reader }
  calls = inputs.choose(function, used, given, probes => {
    comparison.run_original(original, probes)
      .map(run => run.ending is :returned(_) and run.calls > 1)
  })

  comparison.compare(original, looping, calls)
}

fn run(options: Options) {
  source = SourceFile.new(io.read_text(options.file.path()))
  if options.out is some(out) and io.is_same_file(out.path(), options.file.path()) {
    fail BadOption { message: "--out would overwrite the file that's being converted" }
  }

  module = Reader.parse(source.text)
  function = definitions.recursive_function(module, options.function)
  given = options.values.map(text => read_given(text, function))
  needs = purity.check(module, function)
  safe = planner.plan_for(function)
  conversion = writer.convert(source.text, module, function, safe)
  agreement = compare_versions(
    module, function, needs, conversion, given,
  ) catch NothingCompared(nothing) {
    fail Refusal { reason: summary.why_nothing_was_compared(safe, nothing.example) }
  }

  io.save_or_print(options.out?.path(), add => add(source.in_same_style(conversion.file)))
  io.print_error((["converted: {function.name}"] + summary.lines(safe, agreement)).join("\n"))
}

fn report(exit_code: u8, file: cli.File, line: Int?, message: Str) -> u8 {
  place = if line is some(number) { "{file}:{number}" } else { "{file}" }
  io.report(exit_code, "tabulate: {system.unquoted_line("{place}: {message}")}")
}

fn main() -> u8 {
  options = cli.read<Options>("tabulate") catch e { return cli.report(e) }
  run(options) catch e {
    return match e {
      Refusal(refusal) => report(1, options.file, refusal.line, "refused: {refusal.reason}")
      Unreadable(problem) => report(2, options.file, problem.line, problem.message)
      BadOption(bad) => io.report(2, "tabulate: {system.unquoted_line(bad.message)}")
      io.Error(problem) => io.report(2, "tabulate: {problem}")
    }
  }

  0
}
