// Reads the values that are given by `--with`. One may only call Decimal, Fraction and row types.
import ./comparison { Version }
import ./definitions
import ./inputs { Given }
import ./locals
import ./purity
import ./reader { Reader }
import ./runner { BadProgram }
import ./syntax { Definition, Expr, Function, Module }

pub data BadOption { message: Text }

// The runner provides these, so the file needn't import them. Each has its name and its path.
const provided_types = [("Decimal", "decimal.Decimal"), ("Fraction", "fractions.Fraction")]

fn bad_value(given: Given, problem: Str) -> BadOption {
  BadOption { message: "--with {given.name}={given.source}: {problem}" }
}

// Each list is in the order of the command line.
pub type Values {
  pub readonly arguments: List<Given>,
  pub readonly stand_ins: List<Given>,
  pub readonly definitions: List<Definition>,  // the statements that set the stand-ins
}
  claim @definitions.size == @stand_ins.size
  claim every at, each in @definitions { each.names.has(@stand_ins[at].name) }

pub fn read(texts: [Text], module: Module, function: Function) -> Values {
  var arguments = List<Given>(), stand_ins = List<Given>()
  for text in texts {
    given = read_one(text, module, function)
    if function.parameters.any(each => each.name == given.name) {
      arguments.push(given)
    } else if not purity.is_data(module, given.name) {
      fail bad_value(
        given,
        "only data can have a stand-in, and not a function, a class or a module",
      )
    } else if stand_ins.any(each => each.name == given.name) {
      fail bad_value(given, "`{given.name}` already has a stand-in")
    } else {
      stand_ins.push(given)
    }
  }

  values = Values {
    arguments,
    definitions: stand_ins.map(each => definition_of(each, module)),
    stand_ins,
  }

  // What's needed is only known once the function has passed, but a wrong name comes before that.
  stood_in = definitions.with_stand_ins(module, values.definitions)
  values.require_needed(
    definitions.mentioned(stood_in, rows_in(values.arguments, module) + [function.name])
  )
  values
}

pub fn Values.require_needed(self, needs: [Text]) {
  if @stand_ins.first_where(each => not needs.has(each.name)) is some(extra) {
    fail bad_value(extra, "`{extra.name}` isn't a parameter, or data that the function needs")
  }
}

fn definition_of(stand_in: Given, module: Module) -> Definition {
  Definition {
    names: [stand_in.name],
    meaning: :stand_in(stand_in.value),
    line: 1,
    source: "{stand_in.name} = {stand_in.source}",
    mentions: rows_in([stand_in], module),
  }
}

fn read_one(text: Str, module: Module, function: Function) -> Given {
  bad = BadOption {
    message: "--with {text}: expected a name, `=` and a Python literal, which may hold Decimal, Fraction and the file's row types",
  }

  parsed = Reader.parse(text) catch _ { fail bad }
  [definition] = parsed.definitions[..] else fail bad
  ([name], :constant(value)) = (definition.names[..], definition.meaning) else fail bad
  source = definition.source.strip_prefix("{name} = ") else fail bad
  if not value.is_literal(provided_types.map(each => copy each.0) + row_types(module)) {
    for called in called_names(value) {
      if module.class_named(called)?.problem is some(problem) {
        fail BadOption { message: "--with {text}: `{called}` {problem}, so it isn't a row type" }
      }
    }

    fail bad
  }

  if locals.changing_parameters(function).has(name) and value.as_whole() is none {
    fail BadOption {
      message: "--with {text}: `{name}` changes between calls, so it takes a whole number",
    }
  }

  // A changing argument is spelled from its number, so `-0` has to match `0`.
  Given { name, source: if value.as_whole() is some(number) { "{number}" } else { source }, value }
}

fn row_types(module: Module) -> List<Text> {
  module.definitions.flat_map(each => {
    if each.meaning is :class(class) and class.problem is none { each.names } else { [] }
  })
}

fn called_names(value: Expr) -> List<Text> {
  inner = value.children().flat_map(part => called_names(part))
  if value is :call(call) and call.callee.as_name() is some(name) { [name] + inner } else { inner }
}

// The row types that the values use.
pub fn rows_in(given: [Given], module: Module) -> List<Text> {
  used = Set.of(given.flat_map(each => called_names(each.value)))
  row_types(module).filter(name => used.has(name))
}

// Makes each value, since even a literal can fail, as `{[1]}` does.
pub fn Values.try_out(self, original: Version) {
  tried = @arguments + @stand_ins
  if tried.is_empty() { return }
  for definition in original.definitions() {
    for (name, path) in provided_types {
      is_other = definition.names.has(name)
        and definition.meaning is not :class(_)
        and definition.meaning != :imported(path)
      if is_other and tried.first_where(each => called_names(each.value).has(name)) is some(each) {
        fail bad_value(each, "the file uses the name `{name}` for something else")
      }
    }
  }

  sources = @arguments.map(each => each.source)
  runs = comparison.run_original(
    original, sources, comparison.max_original_lines,
  ) catch BadProgram(bad) {
    (line, error) = bad.raised else fail bad
    at = @definitions.find_where(each => each.source == line) else fail bad
    fail bad_value(@stand_ins[at], "it {comparison.told(:raised(error))}")
  }

  for at, run in runs {
    if run.ending is :raised(_) {
      fail bad_value(@arguments[at], "it {comparison.told(run.ending)}")
    }
  }
}
