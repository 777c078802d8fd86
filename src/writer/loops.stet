// Writes the function that fills the table, in the plan's order, and answers a call from it.
part of writer

fn Writer.looping_function(edit self, entry_test: Str) {
  has_limit = not limits.found_in(@function).is_empty()
  if has_limit { @stopped_class() }
  @added.push(@by_table)
  @line(0, "# Returns whether the table is proved for this call, and if so, the answer.")
  @line(0, "def {@by_table_call()}:")
  @lines.push(indented(entry_test))
  @lines.push("")
  if has_limit { @try_without_table() }
  @line(1, "{@table} = \{}")
  @lines.push("")
  @reader_function()
  @lines.push("")
  @loops()
  @lines.append(["", ""])
}

fn Writer.stopped_class(edit self) {
  @added.push(@stopped)
  @line(0, "class {@stopped}(Exception):")
  @line(1, "\"\"\"A cell was stopped at its first recursive call.\"\"\"")
  @lines.append(["", ""])
}

fn Writer.try_without_table(edit self) {
  stop = @names.fresh("stop")
  @line(1, "def {stop}(*arguments, **keywords):")
  @line(2, "raise {@stopped}")
  @lines.push("")
  @line(1, "try:  # A call that's over a limit raises its error here, with no wait for a table.")
  @line(2, "return True, {@cell}({stop}, {@arguments()})")
  @line(1, "except {@stopped}:")
  @line(2, "pass")
  @lines.push("")
}

// Each row is a dict, so a read of a cell that isn't there raises KeyError.
fn Writer.current_cell(self) -> Text {
  names = @safe.plan.loops.map(each => copy @spelling.words[each.argument])
  if names.size == 1 {
    "{@table}[{names[0]}]"
  } else {
    "{@table}[{names[0]}][{names[1..].join(", ")}]"
  }
}

// runner.py counts on the table being read in this function's first statement.
fn Writer.reader_function(edit self) {
  value = @names.fresh("value")
  @line(1, "def {@reader}({parameter_list(@function)}):")
  @line(2, "{value}, {@error} = {@current_cell()}")
  @line(2, "if {@error} is not None:")
  @line(3, "raise {@error}")
  @line(2, "return {value}")
}

fn Writer.loops(edit self) {
  plan = @safe.plan
  variables = @safe.recursion.variables
  var answer = Map.of(@function.parameters, each => (each.name, each.name))
  for argument in 0..variables.dimensions {
    name = variables.argument_name(argument)
    start = @names.fresh("start_{name}")
    @spelling.words[variables.dimensions + argument] = start
    answer[name] = start
    @line(1, "{start} = {name}")
  }

  rows_kept = @names.fresh("rows_kept")
  if plan.reach is some(reach) {
    @line(1, "{rows_kept} = {@spelling.extreme("max", reach, 1)}")
  }

  for depth, each in plan.loops {
    name = variables.argument_name(each.argument)
    @line(depth + 1, "for {name} in {@spelling.range(each)}:")
    if depth > 0 { continue }
    if plan.reach is not none {
      @line(2, "{@table}.pop({name} {if each.is_rising { "-" } else { "+" }} {rows_kept}, None)")
    }

    if plan.loops.size > 1 { @line(2, "{@table}[{name}] = \{}") }
  }

  @fill(plan.loops.size + 1)
  arguments = @function.parameters.map(each => each.passing(answer[each.name]))
  @line(1, "return True, {@reader}({arguments.join(", ")})")
}

fn Writer.fill(edit self, depth: Int) {
  plan = @safe.plan
  visited: Formula = :all(plan.loops.map(each => each.cells()))
  for assumption in plan.assumptions {
    is_about_cell = assumption.variables().any(at => at < plan.loops.size)
    if is_about_cell and not prover.implies(visited, assumption) {
      @line(depth, "if not {@spelling.comparison(assumption)}:")
      @line(depth + 1, "continue")
    }
  }

  @line(depth, "try:")
  @line(depth + 1, "{@current_cell()} = {@cell}({@reader}, {@arguments()}), None")
  @line(depth, "except Exception as {@error}:  # It only matters if this cell is ever read.")
  @line(depth + 1, "{@current_cell()} = None, {@error}.with_traceback(None)")
}
