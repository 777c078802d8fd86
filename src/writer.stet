// Writes the looping version. The original body is kept word for word, as a function that works
// out one cell. It's given a first parameter with the original's name, so its recursive calls go
// to whatever is passed there: a function that reads the table. The original function tries the
// table first, and still has its own body for when that can't be used. If it had a cache, that body
// moves to a function that has one for the length of a call.
part writer/recursion

import ./formula { Formula }
import ./limits
import ./locals
import ./plan { SafePlan }
import ./prover
import ./refusal { Refusal }
import ./spelling { Names, Spelling }
import ./syntax { Function, Module }
import ./variables { Container, Place }

pub data Conversion {
  file: Text,
  added: List<Text>,  // the names of the new top-level definitions
  reader: Text,       // the name of the inner function that reads the table
}

// Returns the whole file, with the function replaced. Its lines have to end in LF.
pub fn convert(source: Str, module: Module, function: Function, safe: SafePlan) -> Conversion {
  check_builtins(module, function)
  var writer = Writer.new(module, function, safe)
  lines = source.split('\n').list()
  if writer.containers.any(each => not each.is_row) { writer.plain_data_functions() }
  if writer.containers.any(each => each.is_row) { writer.plain_rows_functions() }
  writer.cell_function(lines[..function.last_line])
  writer.looping_function()
  if function.is_cached() {
    writer.remembering_functions(lines[..function.last_line])
  } else {
    writer.outer_function(lines[..function.last_line])
  }

  before = without_cache(lines[..function.first_line - 1], function)
  after = lines[function.last_line..].map(line => copy line)
  Conversion {
    file: (before + writer.lines + after).join("\n"),
    added: writer.added,
    reader: writer.reader,
  }
}

// `lines` are those above the `def`. Brackets can put a decorator's ends on lines of their own.
fn without_cache(lines: [Str], function: Function) -> List<Text> {
  var kept = lines.map(line => copy line)
  (first, last) = function.cache_lines else return kept
  start = lines[..first].find_last_where(line => line.trim().starts_with("@"))
    else panic("a decorator has an `@`")
  closing = lines[last..].find_last_where(line => line.trim().starts_with(")"))
  kept.remove_range(start, if closing is some(at) { last + at + 1 } else { last })
  kept
}

fn check_builtins(module: Module, function: Function) {
  for name in "Exception all dict int isinstance len max min range type".words() {
    line = if function.parameters.any(each => each.name == name) {
      function.first_line
    } else {
      module.definitions.first_where(each => each.names.has(name))?.line else continue
    }

    fail Refusal {
      line,
      reason: "the loops need Python's own `{name}`, so give this `{name}` another name",
    }
  }
}

type Writer {
  function: read Function,
  safe: read SafePlan,
  containers: List<Container>,
  names: Names,
  spelling: Spelling = Spelling {},
  lines: List<Text> = [],
  added: List<Text> = [],
  plain_types: Text,
  are_plain: Text,
  stored_types: Text,
  are_rows: Text,
  cell: Text,
  looping: Text,
  stopped: Text,
  make_key: Text,
  recursing: Text,
  reader: Text,
  table: Text,
  error: Text,
  is_answered: Text,
  answer: Text,
}

fn Writer.new(module: Module, function: Function, safe: SafePlan) -> Writer {
  var names = Names.new(module.identifiers)
  prefix = "_{function.name.trim_chars("_")}"
  Writer {
    function,
    safe,
    containers: containers_to_test(safe),
    plain_types: names.fresh("{prefix}_plain_types"),
    are_plain: names.fresh("{prefix}_are_plain"),
    stored_types: names.fresh("{prefix}_stored_types"),
    are_rows: names.fresh("{prefix}_are_rows"),
    cell: names.fresh("{prefix}_cell"),
    looping: names.fresh("{prefix}_by_table"),
    stopped: names.fresh("{prefix}_Stopped"),
    make_key: names.fresh("{prefix}_key"),
    recursing: names.fresh("{prefix}_by_recursion"),
    reader: names.fresh("read"),
    table: names.fresh("table"),
    error: names.fresh("error"),
    is_answered: names.fresh("is_answered"),
    answer: names.fresh("answer"),
    names,
  }
}

fn Writer.line(edit self, depth: Int, text: Str) { @lines.push("    ".repeat(depth) + text) }

// These import the builtins that `check_builtins` lets the file hide.
fn Writer.plain_data_functions(edit self) {
  @added.append([@plain_types, @are_plain])
  @lines.push("""
    # The types of data that only give what a loop over them finds, and don't change when they're read.
    def {@plain_types}():
        from builtins import bytearray, bytes, frozenset, list, set, str, tuple
        from collections import OrderedDict, deque

        views = \{type(view) for each in [\{}, OrderedDict()] for view in [each.keys(), each.values(), each.items()]}
        return views | \{list, tuple, set, frozenset, range, deque, dict, OrderedDict, str, bytes, bytearray}


    # Whether each is of one of those types, or is read just as a tuple is, like a named tuple.
    def {@are_plain}(containers, plain_types={@plain_types}()):
        for kind in \{type(each) for each in containers} - plain_types:
            from builtins import callable, filter, getattr, tuple

            names = ["__iter__", "__getitem__", "__contains__", "__len__", "__reversed__", "keys", "values", "items"]
            methods = [*filter(callable, [getattr(kind, name, None) for name in names])]
            if methods != [tuple.__iter__, tuple.__getitem__, tuple.__contains__, tuple.__len__]:
                return False
        return True
    """)
  @lines.append(["", ""])
}

// It looks only at their classes, since reading a computed field could change something.
fn Writer.plain_rows_functions(edit self) {
  @added.append([@stored_types, @are_rows])
  @lines.push("""
    # The types of a class's members that don't work anything out when they're read.
    def {@stored_types}():
        from collections import namedtuple
        from types import FunctionType, MemberDescriptorType

        return \{FunctionType, MemberDescriptorType, type(namedtuple("Row", "field").field)}


    # Whether each is a row that stores its fields, and has no property or the like to compute one.
    def {@are_rows}(rows, stored_types={@stored_types}()):
        from builtins import classmethod, hasattr, object, staticmethod, tuple, vars
        from types import SimpleNamespace

        bases = \{base for kind in \{type(each) for each in rows} for base in kind.__mro__}
        for base in bases - \{object, tuple, SimpleNamespace}:
            for name, member in vars(base).items():
                if name in ("__getattr__", "__getattribute__"):
                    return False
                if not name.startswith("__"):
                    kind = type(member.__func__ if type(member) in (classmethod, staticmethod) else member)
                    if hasattr(kind, "__get__") and kind not in stored_types:
                        return False
        return True
    """)
  @lines.append(["", ""])
}

// A function's statements, without its docstring. Each line of the text has its indentation.
data Body { indent: Text, text: Text }

// `lines` are the file's, as far as the function's end.
fn body_of(function: Function, lines: [Str]) -> Body {
  // The body keeps its own indentation, unless it's on the line of the `def`.
  (first_line, first_column) = function.body_starts[0]
  margin = lines[first_line - 1][..first_column]
  indent = if margin.is_blank() and not margin.is_empty() { margin } else { "    " }
  (line, column) = function.body_starts[if function.docstring is none { 0 } else { 1 }]
  Body { indent, text: indent + lines[line - 1..].join("\n")[column..] }
}

// The parameters for a new function that stands in for the original. Working out a default could
// use up data, so only the original may. A recursive call can only leave out a whole number.
fn parameter_list(function: Function) -> Text {
  var parameters = List<Text>()
  for each in function.parameters {
    if each.is_keyword_only { parameters.push_unique("*") }
    parameters.push(match each.default_source {
      none => each.name
      some(source) => "{each.name}={if each.whole_default() is none { "None" } else { source }}"
    })
  }

  parameters.join(", ")
}

// `lines` are the file's, as far as the function's end.
fn Writer.cell_function(edit self, lines: [Str]) {
  @added.push(@cell)
  @line(0, "# Works out one cell. The first parameter answers the recursive calls.")
  if @function.parameters.any(each => each.default is not none) {
    @line(0, "def {@cell}({@function.name}, {parameter_list(@function)}):")
    @line(0, body_of(@function, lines).text)
  } else {
    original = lines[@function.first_line - 1..].join("\n")
    (_, some(rest)) = original.cut('(') else panic("a def has parentheses")
    @line(0, "def {@cell}({@function.name},{if rest.starts_with("\n") { "" } else { " " }}{rest}")
  }

  @lines.append(["", ""])
}

// The source for passing each parameter on as it is.
fn Writer.arguments(self) -> Text {
  @function.parameters.map(each => each.passing(each.name)).join(", ")
}

fn Writer.looping_call(self) -> Text {
  "{@looping}({@function.parameters.map(each => each.name).join(", ")})"
}

// The start of the function that has the original's name.
fn Writer.try_table(edit self, indent: Str) {
  @line(0, @function.header)
  if @function.docstring is some(docstring) { @line(0, indent + docstring) }
  @line(0, "{indent}{@is_answered}, {@answer} = {@looping_call()}")
  @line(0, "{indent}if {@is_answered}:")
  @line(0, "{indent}{indent}return {@answer}")
  @lines.push("")
}

// The body has to be in this very function, or each level of a recursion would take two frames.
// `lines` are the file's, as far as the function's end.
fn Writer.outer_function(edit self, lines: [Str]) {
  Body { indent, text } = body_of(@function, lines)
  @try_table(indent)
  @line(0, "{indent}# Otherwise take one step of the recursion. Keep this the same as {@cell}.")
  @line(0, text)
}

fn Writer.looping_function(edit self) {
  has_limit = not limits.found_in(@function).is_empty()
  if has_limit { @stopped_class() }
  @added.push(@looping)
  @line(0, "# Returns whether the table is proved for this call, and if so, the answer.")
  @line(0, "def {@looping_call()}:")
  @entry_test()
  @lines.push("")
  if has_limit { @try_without_table() }
  @line(1, "{@table} = \{}")
  @lines.push("")
  @reader_function()
  @lines.push("")
  @loops()
  @lines.append(["", ""])
}

fn Writer.stopped_class(edit self) {
  @added.push(@stopped)
  @line(0, "class {@stopped}(Exception):")
  @line(1, "\"\"\"A cell was stopped at its first recursive call.\"\"\"")
  @lines.append(["", ""])
}

fn Writer.try_without_table(edit self) {
  stop = @names.fresh("stop")
  @line(1, "def {stop}(*arguments, **keywords):")
  @line(2, "raise {@stopped}")
  @lines.push("")
  @line(1, "try:  # A call that's over a limit raises its error here, with no wait for a table.")
  @line(2, "return True, {@cell}({stop}, {@arguments()})")
  @line(1, "except {@stopped}:")
  @line(2, "pass")
  @lines.push("")
}

// The data that the proof takes to be whole numbers, and any other that the plan is worked out
// from.
fn data_to_test(safe: SafePlan) -> List<Place> {
  claim every column in safe.recursion.variables.trusted() { result.has(column) }

  variables = safe.recursion.variables
  var places = variables.trusted()
  for at in safe.plan.variables() {
    if variables.role(at).column() is some(column) { places.push_unique(column) }
  }

  places
}

// The data that has to be plain: whatever the steps come from, and whatever the entry test lists,
// reads a field of or takes for a pair. Each comes after those that it's inside, so nothing is read
// before it has passed.
fn containers_to_test(safe: SafePlan) -> List<Container> {
  listed = data_to_test(safe).filter(place => place.varies() or place.has_field())
  unpacked = safe.recursion.variables.sequences().map(place => place.then(:at("0")))
  Set.of((safe.recursion.step_data() + listed + unpacked).flat_map(place => place.containers()))
    .keys()
}

// The proof is about whole numbers that meet the plan's assumptions, so this tests for those.
fn Writer.entry_test(edit self) {
  variables = @safe.recursion.variables
  var numbers = List<Text>(), setup = List<Text>()
  for argument in 0..variables.dimensions {
    @spelling.words[argument] = variables.argument_name(argument)
    numbers.push(variables.argument_name(argument))
  }

  item = @names.fresh("item")
  places = data_to_test(@safe)
  for place in places { numbers.push(@introduce(place, item, edit setup)) }
  are_whole = if numbers is [only] {
    "type({only}) is int"
  } else {
    "all(type({item}) is int for {item} in [{numbers.join(", ")}])"
  }

  sequences = variables.sequences().map(place => spelling.is_never_dict(place, item))
  assumptions = @safe.plan.assumptions.map(each => @spelling.comparison(each))
  test = ([are_whole] + sequences + assumptions).join(" and ")
  fits = @names.fresh("fits_table")
  if places.is_empty() and @containers.is_empty() {
    @line(1, "{fits} = {test}")
  } else {
    @line(1, "try:")
    if not @containers.is_empty() {
      // The arguments go first, so that a recursion on floats doesn't read the data at each step.
      quick_tests = numbers[..variables.dimensions].map(name => "type({name}) is int")
      are_plain = @containers.map(each => {
        "{if each.is_row { @are_rows } else { @are_plain }}([{spelling.place(each.place, item)}])"
      })

      @line(2, "{fits} = {(quick_tests + are_plain).join(" and ")}")
      @line(2, "if {fits}:")
    }

    for each in setup + ["{fits} = {test}"] {
      @line(if @containers.is_empty() { 2 } else { 3 }, each)
    }

    @line(1, "except Exception:")
    @line(2, "{fits} = False")
  }

  @line(1, "if not {fits}:")
  @line(2, "return False, None")
}

// Gives a spelling to the plan's variables that come from this data, with any lines that set them
// up. Returns the data's numbers, as they'd be written inside a list.
fn Writer.introduce(edit self, place: Place, item: Str, edit setup: List<Text>) -> Text {
  variables = @safe.recursion.variables
  source = spelling.place(place, item)
  name = if place.varies() {
    @named("{stem(place)}_numbers", "[{source}]", edit setup)
  } else {
    source
  }

  for at in @safe.plan.variables().filter(each => variables.role(each).column() == place) {
    @spelling.words[at] = match variables.role(at) {
      :least(_) => @named("{stem(place)}_least", "min({name}, default=1)", edit setup)
      :most(_) => @named("{stem(place)}_most", "max({name}, default=1)", edit setup)
      else => copy name
    }
  }

  if place.varies() { "*{name}" } else { name }
}

fn Writer.named(edit self, wanted: Str, value: Str, edit setup: List<Text>) -> Text {
  name = @names.fresh(wanted)
  setup.push("{name} = {value}")
  name
}

fn stem(place: Place) -> Text {
  if place.root.starts_with("\{") { "literal" } else { place.root.lower_ascii() }
}

// Each row is a dict, so a read of a cell that isn't there raises KeyError.
fn Writer.current_cell(self) -> Text {
  names = @safe.plan.loops.map(each => copy @spelling.words[each.argument])
  if names.size == 1 {
    "{@table}[{names[0]}]"
  } else {
    "{@table}[{names[0]}][{names[1..].join(", ")}]"
  }
}

// runner.py counts on the table being read in this function's first statement.
fn Writer.reader_function(edit self) {
  value = @names.fresh("value")
  @line(1, "def {@reader}({parameter_list(@function)}):")
  @line(2, "{value}, {@error} = {@current_cell()}")
  @line(2, "if {@error} is not None:")
  @line(3, "raise {@error}")
  @line(2, "return {value}")
}

fn Writer.loops(edit self) {
  plan = @safe.plan
  variables = @safe.recursion.variables
  var answer = Map.of(@function.parameters, each => (each.name, each.name))
  for argument in 0..variables.dimensions {
    name = variables.argument_name(argument)
    start = @names.fresh("start_{name}")
    @spelling.words[variables.dimensions + argument] = start
    answer[name] = start
    @line(1, "{start} = {name}")
  }

  rows_kept = @names.fresh("rows_kept")
  if plan.reach is some(reach) {
    @line(1, "{rows_kept} = {@spelling.extreme("max", reach, 1)}")
  }

  for depth, each in plan.loops {
    name = variables.argument_name(each.argument)
    @line(depth + 1, "for {name} in {@spelling.range(each)}:")
    if depth > 0 { continue }
    if plan.reach is not none {
      @line(2, "{@table}.pop({name} {if each.is_rising { "-" } else { "+" }} {rows_kept}, None)")
    }

    if plan.loops.size > 1 { @line(2, "{@table}[{name}] = \{}") }
  }

  @fill(plan.loops.size + 1)
  arguments = @function.parameters.map(each => each.passing(answer[each.name]))
  @line(1, "return True, {@reader}({arguments.join(", ")})")
}

fn Writer.fill(edit self, depth: Int) {
  plan = @safe.plan
  visited: Formula = :all(plan.loops.map(each => each.cells()))
  for assumption in plan.assumptions {
    is_about_cell = assumption.variables().any(at => at < plan.loops.size)
    if is_about_cell and not prover.implies(visited, assumption) {
      @line(depth, "if not {@spelling.comparison(assumption)}:")
      @line(depth + 1, "continue")
    }
  }

  @line(depth, "try:")
  @line(depth + 1, "{@current_cell()} = {@cell}({@reader}, {@arguments()}), None")
  @line(depth, "except Exception as {@error}:  # It only matters if this cell is ever read.")
  @line(depth + 1, "{@current_cell()} = None, {@error}.with_traceback(None)")
}
