// Writes the looping version. The original body is kept word for word, as a function that works
// out one cell. It's given a first parameter with the original's name, so its recursive calls go
// to whatever is passed there: a function that reads the table.
//
// Each part returns its Python as text, and `convert` puts them in this order:
// - entry_test: the helpers for testing whether a call's data can use the table
// - this file: the function that works out a cell
// - loops: the function that makes that test, and fills the table
// - fallback: the function that has the original's name, and recurses if the table can't be used
//
// They get the user's own text from the part named original.
part writer/entry_test, writer/fallback, writer/loops, writer/original

import ./formula { Formula }
import ./limits
import ./locals
import ./plan { Loop, SafePlan }
import ./prover
import ./refusal { Refusal }
import ./spelling { Names, Spelling }
import ./syntax { Function, Module }
import ./variables { Container, Place }

pub data Conversion {
  file: Text,
  added: List<Text>,  // the names of the new top-level definitions
  reader: Text,       // the name of the inner function that reads the table
}

// Returns the whole file, with the function replaced. Its lines have to end in LF.
pub fn convert(source: Str, module: Module, function: Function, safe: SafePlan) -> Conversion {
  check_builtins(module, function)
  var writer = Writer.new(source, module, function, safe)
  test = writer.entry_test()
  by_table = writer.by_table_helpers(test.code)
  outer = writer.outer_function()

  helpers = test.helpers + [writer.cell_function()] + by_table + outer.helpers
  replacement = (helpers.map(each => each.source) + [outer.code]).join("\n\n\n")
  Conversion {
    file: (writer.original.above() + [replacement] + writer.original.below()).join("\n"),
    added: helpers.map(each => each.name),
    reader: writer.reader,
  }
}

fn check_builtins(module: Module, function: Function) {
  for name in "Exception all dict int isinstance len max min range type".words() {
    line = if function.parameters.any(each => each.name == name) {
      function.first_line
    } else {
      module.definitions.first_where(each => each.names.has(name))?.line else continue
    }

    fail Refusal {
      line,
      reason: "the loops need Python's own `{name}`, so give this `{name}` another name",
    }
  }
}

// A new top-level definition.
data Helper { name: Text, source: Text }

// Some Python, and the helpers that it needs above it.
data Piece { helpers: List<Helper> = [], code: Text }

// Moves the lines one level in. They're written with four spaces to a level, and come out with
// `indent`. It's not for the user's own code, in which it would change a string that has several
// lines.
fn indented(code: Str, indent: Str = "    ") -> Text {
  code.split('\n')
    .map(line => {
      text = line.trim_start()
      if text.is_empty() { "" } else { indent.repeat(1 + (line.size - text.size) / 4) + text }
    })
    .join("\n")
}

type Writer {
  function: read Function,
  safe: read SafePlan,
  original: Original,
  names: Names,
  spelling: Spelling = Spelling {},

  // The functions that are named outside their own part. Each part chooses its other names itself.
  cell: Text,
  by_table: Text,
  reader: Text,
}

fn Writer.new(source: Str, module: Module, function: Function, safe: SafePlan) -> Writer {
  var names = Names.new(module.identifiers)
  Writer {
    function,
    safe,
    original: Original.new(source, function),
    cell: names.fresh(prefixed(function, "cell")),
    by_table: names.fresh(prefixed(function, "by_table")),
    reader: names.fresh("read"),
    names,
  }
}

fn prefixed(function: Function, name: Str) -> Text { "_{function.name.trim_chars("_")}_{name}" }

fn Writer.top_level_name(edit self, name: Str) -> Text { @names.fresh(prefixed(@function, name)) }

// The parameters for a new function that stands in for the original. Working out a default could
// use up data, so only the original may. A recursive call can only leave out a whole number.
fn parameter_list(function: Function) -> Text {
  var parameters = List<Text>()
  for each in function.parameters {
    if each.is_keyword_only { parameters.push_unique("*") }
    parameters.push(match each.default_source {
      none => each.name
      some(source) => "{each.name}={if each.whole_default() is none { "None" } else { source }}"
    })
  }

  parameters.join(", ")
}

// It's the original as it was written, header and all, unless that has defaults. Then a copy of the
// header would work them out a second time, so it gets a new one.
fn Writer.cell_function(self) -> Helper {
  rest = if @function.parameters.any(each => each.default is not none) {
    "{parameter_list(@function)}):\n{@original.body()}"
  } else {
    @original.after_name()
  }

  source = """
    # Works out one cell. The first parameter answers the recursive calls.
    def {@cell}({@function.name},{if rest.starts_with("\n") { "" } else { " " }}{rest}
    """

  Helper { name: @cell, source }
}

fn Writer.changing_arguments(self) -> List<Text> {
  variables = @safe.recursion.variables
  List.filled_by(variables.dimensions, at => variables.argument_name(Size(at)))
}

// The source for passing each parameter on as it is.
fn Writer.arguments(self) -> Text {
  @function.parameters.map(each => each.passing(each.name)).join(", ")
}

fn Writer.by_table_call(self) -> Text {
  "{@by_table}({@function.parameters.map(each => each.name).join(", ")})"
}
