// Writes the function that fills the table, in the plan's order, and answers a call from it.
part of writer

// The entry test has to be written first, since it spells the variables that the loops use.
fn Writer.by_table_helpers(edit self, entry_test: Str) -> List<Helper> {
  var helpers = List<Helper>(), sections: List<Text> = [entry_test]
  if not limits.found_in(@function).is_empty() {
    shortcut = @limit_shortcut()
    helpers.append(shortcut.helpers)
    sections.push(shortcut.code)
  }

  table = @new_table()
  sections.append(["{table.name} = \{}", @reader_function(table), @fill_and_answer(table)])
  source = """
    # Returns whether the table is proved for this call, and if so, the answer.
    def {@by_table_call()}:
    {indented(sections.join("\n\n"))}
    """

  helpers + [Helper { name: @by_table, source }]
}

// Runs the call's own cell as far as its first recursive call. The plan may take no notice of a
// limit, so a call that's far over one would otherwise wait for a huge table. See limits.stet.
fn Writer.limit_shortcut(edit self) -> Piece {
  (stopped, stop) = (@top_level_name("Stopped"), @names.fresh("stop"))
  source = """
    class {stopped}(Exception):
        \"\"\"A cell was stopped at its first recursive call.\"\"\"
    """

  code = """
    def {stop}(*arguments, **keywords):
        raise {stopped}

    try:  # A call that's over a limit raises its error here, with no wait for a table.
        return True, {@cell}({stop}, {@arguments()})
    except {stopped}:
        pass
    """

  Piece { helpers: [Helper { name: stopped, source }], code }
}

data Table {
  name: Text,
  entry: Text,  // where the current cell is kept, as a pair of its value and its error
  error: Text,  // the variable for that error
}

// Each row is a dict, so a read of a cell that isn't there raises KeyError.
fn Writer.new_table(edit self) -> Table {
  name = @names.fresh("table")
  keys = @safe.plan.loops.map(each => copy @spelling.words[each.argument])
  in_row = if keys.size == 1 { "" } else { "[{keys[1..].join(", ")}]" }
  Table { entry: "{name}[{keys[0]}]{in_row}", name, error: @names.fresh("error") }
}

// runner.py counts on the table being read in this function's first statement.
fn Writer.reader_function(edit self, table: Table) -> Text {
  value = @names.fresh("value")
  """
    def {@reader}({parameter_list(@function)}):
        {value}, {table.error} = {table.entry}
        if {table.error} is not None:
            raise {table.error}
        return {value}
    """
}

// The loops take over the changing arguments' names, so their first values are saved.
fn Writer.fill_and_answer(edit self, table: Table) -> Text {
  var lines = List<Text>(), answer = Map.of(@function.parameters, each => (each.name, each.name))
  changing = @changing_arguments()
  for at, name in changing {
    start = @names.fresh("start_{name}")
    @spelling.words[changing.size + at] = start
    answer[name] = start
    lines.push("{start} = {name}")
  }

  arguments = @function.parameters.map(each => each.passing(answer[each.name]))
  (lines + [@loops(table), "return True, {@reader}({arguments.join(", ")})"]).join("\n")
}

fn Writer.loops(edit self, table: Table) -> Text {
  plan = @safe.plan
  rows = plan.loops[0]
  row = copy @spelling.words[rows.argument]
  var before = List<Text>(), each_turn = List<Text>()
  if plan.reach is some(reach) {
    rows_kept = @names.fresh("rows_kept")
    before.push("{rows_kept} = {@spelling.extreme("max", reach, 1)}")
    stale_row = "{row} {if rows.is_rising { "-" } else { "+" }} {rows_kept}"
    each_turn.push("{table.name}.pop({stale_row}, None)")
  }

  if plan.loops.size > 1 { each_turn.push("{table.name}[{row}] = \{}") }
  var fill_row = @fill_cell(table)
  for each in reverse plan.loops[1..] { fill_row = @for_statement(each, [fill_row]) }
  (before + [@for_statement(rows, each_turn + [fill_row])]).join("\n")
}

fn Writer.for_statement(self, each: Loop, body: [Text]) -> Text {
  "for {@spelling.words[each.argument]} in {@spelling.range(each)}:\n{indented(body.join("\n"))}"
}

// A cell that breaks an assumption isn't in the table, so it's skipped.
fn Writer.fill_cell(self, table: Table) -> Text {
  plan = @safe.plan
  visited: Formula = :all(plan.loops.map(each => each.cells()))
  skips = plan.assumptions
    .filter(each => each.variables().any(at => at < plan.loops.size))
    .filter(each => not prover.implies(visited, each))
    .map(each => "if not {@spelling.comparison(each)}:\n    continue")

  fill = """
    try:
        {table.entry} = {@cell}({@reader}, {@arguments()}), None
    except Exception as {table.error}:  # It only matters if this cell is ever read.
        {table.entry} = None, {table.error}.with_traceback(None)
    """

  (skips + [fill]).join("\n")
}
