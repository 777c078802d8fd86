// tabulate FILE [--function NAME] [--with NAME=VALUE]... [--out FILE]
import cli
import io
import system
import ./calls
import ./comparison { Agreement, NothingCompared, Version }
import ./definitions
import ./inputs { Given }
import ./planner
import ./purity
import ./reader { Reader, Unreadable }
import ./refusal { Refusal, stand_in_advice }
import ./runner { BadProgram, Runner }
import ./source_file { SourceFile }
import ./summary
import ./syntax { Function, Module }
import ./values { BadOption, Values }
import ./writer { Conversion }

// The only definitions that are run are those that passed the check for side effects, and the
// looping version of the function that passed it.
claim before Runner.run(job) {
  any purity.check(module, function, _) returned needs {
    job.program == definitions.program(definitions.named(module, needs))
      or is_looping_program(job.program, function, needs)
  }
}

// What's checked, and so what's run, is a file in which the stand-ins have replaced their lines.
claim before purity.check(module, _, _) {
  any Reader.parse(_) returned file { has_stand_ins(module, file) }
}

// The text that's given out is worked out from the file and the function's name, and no `--with`.
claim before give_out(_, text) {
  any io.read_text(_, _) returned contents {
    any writer.convert(source, module, function, _) returned conversion {
      text == SourceFile.new(contents).in_same_style(conversion.file)
        and source == SourceFile.new(contents).text
        and (any Reader.parse(parsed) returned found { parsed == source and found == module })
        and any definitions.recursive_function(searched, _) returned chosen {
          searched == module and chosen == function
        }
    }
  }
}

// The loops that are written follow a plan that was proved for each call in that very function.
// It's made from the same module as they are, which the claim above says has no stand-ins.
claim before writer.convert(_, module, function, safe) {
  calls.has_every_call(safe.recursion, function)
    and any planner.plan_for(planned, file) returned found {
      planned == function and file == module.definitions and found == safe
    }
}

// Nothing is saved over the file that was read.
claim before give_out(out, _) {
  if out is some(saved) {
    any io.read_text(input, _) returned _ { io.is_same_file(saved, input) returned false }
  }
}

// The only text that's given out is one whose code passed the comparison with the user's file's.
claim before give_out(_, text) {
  any comparison.compare(original, looping, _) returned _ {
    is_read_from(looping, text)
      and any io.read_text(_, _) returned contents { is_read_from(original, contents) }
  }
}

// The comparison never runs a cache, so it couldn't tell if one were left on the looping version.
claim before comparison.compare(_, looping, _) {
  every each in looping.definitions() {
    if each.meaning is :function(function) { not function.is_cached() }
  }
}

// No input that was chosen is dropped on the way to the comparison.
claim before comparison.compare(_, _, compared) {
  any inputs.choose returned chosen { chosen.map(input => input.source) == compared }
}

claim never uses files except [io.read_text, io.is_same_file, give_out]
claim never uses Stdout except [cli.read, cli.report, give_out]

// Whether the version's code is just what Python reads in a file that has these contents, with the
// stand-ins that were given.
spec fn is_read_from(version: Version, contents: Str) -> Bool {
  any Reader.parse(text) returned file {
    text == SourceFile.new(contents).text and has_stand_ins(version.module, file)
  }
}

spec fn has_stand_ins(module: Module, file: Module) -> Bool {
  any values.read returned given {
    module == definitions.with_stand_ins(file, given.definitions)
  }
}

spec fn is_looping_program(program: Str, function: Function, needs: [Text]) -> Bool {
  any writer.convert(_, _, converted, _) returned conversion {
    converted == function and any looping_version returned looping {
      program == looping.program()
        and looping.names == needs + conversion.added
        and any Reader.parse(_) returned written { has_stand_ins(looping.module, written) }
    }
  }
}

// Turns a recursive Python function into loops that fill a table.
data Options {
  file: cli.File,
  function: Text?,     // the function to convert, if several call themselves
  values: List<Text>,  // a value to compare on, for a parameter or the file's data: 'cuts=[3, 5]'
  out: cli.File?,      // where to save the converted file, in place of printing it
}

Options is cli.Cli {
  file as "FILE",
  function as "-f --function NAME",
  values as "-w --with NAME=VALUE",
  out as "-o --out FILE"
}

// It's read back from the very text that will be given out.
fn looping_version(output: Str, conversion: Conversion, needs: [Text], given: Values) -> Version {
  Version {
    module: definitions.with_stand_ins(
      Reader.parse(SourceFile.new(output).text),
      given.definitions,
    ),
    names: needs + conversion.added,
    watched: conversion.reader,
  }
}

// This also returns the given values on which the versions weren't compared.
fn compare_versions(
  original: Version,
  function: Function,
  conversion: Conversion,
  output: Str,
  given: Values,
) -> (Agreement, List<Given>) {
  looping = looping_version(output, conversion, original.names, given)
  if looping.definitions().any(each => each.meaning is :function(it) and it.is_cached()) {
    fail Refusal { reason: "the looping version still has a cache, which is a bug in tabulate" }
  }

  chosen = inputs.choose(function, original.definitions(), given.arguments, probes => {
    comparison.run_original(original, probes)
      .map(run => run.ending is :returned(_) and run.calls > 1)
  })

  agreement = comparison.compare(original, looping, chosen.map(input => input.source))
  compared = chosen.filter(input => agreement.has_compared(input.source))
  (agreement, inputs.left_out(given.arguments, compared))
}

// The cause may be data that isn't filled, or else the constant whose line raised an error.
fn not_compared(reason: Str, original: Version, raising_line: Text?) -> Refusal {
  if definitions.first_unfilled(original.module, original.names) is some(name) {
    return Refusal {
      reason: "{reason}. No line that fills `{name}` is run, so {stand_in_advice(name)}",
    }
  }

  raisers = original.definitions()
    .filter(each => each.meaning is :constant(_) and each.source == raising_line)
  name = raisers.flat_map(each => each.names).first() else return Refusal { reason }
  Refusal { reason: "{reason}, so {stand_in_advice(name)}" }
}

fn give_out(out: Path?, text: Str) { io.save_or_print(out, add => add(text)) }

fn run(options: Options) {
  claim if fails Refusal(_) { give_out never called }
  claim before definitions.recursive_function(_, name) { name == options.function }

  source = SourceFile.new(io.read_text(options.file.path()))
  if options.out is some(out) and io.is_same_file(out.path(), options.file.path()) {
    fail BadOption { message: "--out would overwrite the file that's being converted" }
  }

  module = Reader.parse(source.text)
  function = definitions.recursive_function(module, options.function)
  given = values.read(options.values, module, function)
  stood_in = definitions.with_stand_ins(module, given.definitions)
  needs = purity.check(stood_in, function, values.rows_in(given.arguments, module))
  given.require_needed(needs)

  safe = planner.plan_for(function, module.definitions)
  conversion = writer.convert(source.text, module, function, safe)
  output = source.in_same_style(conversion.file)

  original = Version { module: stood_in, names: needs, watched: function.name }
  (agreement, left_out) = {
    given.try_out(original)
    compare_versions(original, function, conversion, output, given)
  } catch e {
    match e {
      NothingCompared(nothing) => {
        fail not_compared(summary.why_nothing_was_compared(safe, nothing.example), original, none)
      }
      BadProgram(bad) => {
        fail not_compared("the versions can't be compared: {bad.message}", original, bad.raised?.0)
      }
      else => fail e
    }
  }

  give_out(options.out?.path(), output)
  stand_ins = given.stand_ins.map(each => each.name)
  lines = summary.lines(safe, agreement, left_out, stand_ins, function.is_cached())
  io.print_error((["converted: {function.name}"] + lines).join("\n"))
}

fn report(exit_code: u8, file: cli.File, line: Int?, message: Str) -> u8 {
  place = if line is some(number) { "{file}:{number}" } else { "{file}" }
  io.report(exit_code, "tabulate: {system.unquoted_line("{place}: {message}")}")
}

fn main() -> u8 {
  options = cli.read<Options>("tabulate") catch e { return cli.report(e) }
  run(options) catch e {
    return match e {
      Refusal(refusal) => report(1, options.file, refusal.line, "refused: {refusal.reason}")
      Unreadable(problem) => report(2, options.file, problem.line, problem.message)
      BadOption(bad) => io.report(2, "tabulate: {system.unquoted_line(bad.message)}")
      io.Error(problem) => io.report(2, "tabulate: {problem}")
    }
  }

  0
}
