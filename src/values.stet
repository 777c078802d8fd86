// Reads the values that are given by `--with`. One may only call Decimal, Fraction and row types.
import ./comparison { Version }
import ./inputs { Given }
import ./locals
import ./reader { Reader }
import ./syntax { Expr, Function, Module }

pub data BadOption { message: Text }

// The runner provides these, so the file needn't import them.
const exact_numbers = [("Decimal", "decimal.Decimal"), ("Fraction", "fractions.Fraction")]

fn bad_value(given: Given, problem: Str) -> BadOption {
  BadOption { message: "--with {given.name}={given.source}: {problem}" }
}

pub fn read(text: Str, module: Module, function: Function) -> Given {
  bad = BadOption {
    message: "--with {text}: expected a parameter's name, `=` and a Python literal, which may hold Decimal, Fraction and the file's row types",
  }

  parsed = Reader.parse(text) catch _ { fail bad }
  [definition] = parsed.definitions[..] else fail bad
  ([name], :constant(value)) = (definition.names[..], definition.meaning) else fail bad
  source = definition.source.strip_prefix("{name} = ") else fail bad
  if not function.parameters.any(each => each.name == name) { fail bad }

  if not value.is_literal(exact_numbers.map(each => copy each.0) + row_types(module)) {
    for called in called_names(value) {
      if module.class_named(called)?.problem is some(problem) {
        fail BadOption { message: "--with {text}: `{called}` {problem}, so it isn't a row type" }
      }
    }

    fail bad
  }

  if locals.changing_parameters(function).has(name) and value.as_whole() is none {
    fail BadOption {
      message: "--with {text}: `{name}` changes between calls, so it takes a whole number",
    }
  }

  // A changing argument is spelled from its number, so `-0` has to match `0`.
  Given { name, source: if value.as_whole() is some(number) { "{number}" } else { source }, value }
}

fn row_types(module: Module) -> List<Text> {
  module.definitions.flat_map(each => {
    if each.meaning is :class(class) and class.problem is none { each.names } else { [] }
  })
}

fn called_names(value: Expr) -> List<Text> {
  inner = value.children().flat_map(part => called_names(part))
  if value is :call(call) and call.callee.as_name() is some(name) { [name] + inner } else { inner }
}

// The row types that the values use.
pub fn rows_in(given: [Given], module: Module) -> List<Text> {
  used = Set.of(given.flat_map(each => called_names(each.value)))
  row_types(module).filter(name => used.has(name))
}

// Makes each value that calls anything, since a call such as `Decimal('x')` can be wrong.
pub fn try_out(given: [Given], original: Version) {
  made = given.filter(each => not each.value.is_literal())
  if made.is_empty() { return }
  for definition in original.definitions() {
    for (name, path) in exact_numbers {
      is_other = definition.names.has(name)
        and definition.meaning is not :class(_)
        and definition.meaning != :imported(path)
      if is_other and made.first_where(each => called_names(each.value).has(name)) is some(each) {
        fail bad_value(each, "the file uses the name `{name}` for something else")
      }
    }
  }

  for at, run in comparison.run_original(original, made.map(each => each.source)) {
    if run.ending is :raised(_) { fail bad_value(made[at], "it {comparison.told(run.ending)}") }
  }
}
