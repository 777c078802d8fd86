// Cuts the user's file into the pieces that the result keeps word for word.
part of writer

// The lines are the whole file's.
type Original { function: read Function, lines: List<Text> }

fn Original.new(source: Str, function: Function) -> Original {
  Original { function, lines: source.split('\n').map(line => copy line) }
}

// The lines above the `def`, less any cache's. Brackets can put its ends on lines of their own.
fn Original.above(self) -> List<Text> {
  var kept = copy @lines[..@function.first_line - 1]
  (first, last) = @function.cache_lines else return kept
  start = kept[..first].find_last_where(line => line.trim().starts_with("@"))
    else panic("a decorator has an `@`")
  closing = kept[last..].find_last_where(line => line.trim().starts_with(")"))
  kept.remove_range(start, if closing is some(at) { last + at + 1 } else { last })
  kept
}

fn Original.below(self) -> List<Text> { copy @lines[@function.last_line..] }

// From the start of this line to the function's end.
fn Original.starting_at(self, line: Int) -> Text {
  @lines[line - 1..@function.last_line].join("\n")
}

// All of the function that follows the `(` of its `def`.
fn Original.after_name(self) -> Text {
  whole = @starting_at(@function.first_line)
  (_, some(rest)) = whole.cut('(') else panic("a def has parentheses")
  rest
}

// The body keeps its own indentation, unless it's on the line of the `def`.
fn Original.indent(self) -> Text {
  (line, column) = @function.body_starts[0]
  margin = @lines[line - 1][..column]
  if margin.is_blank() and not margin.is_empty() { margin } else { "    " }
}

// The statements, indented, without the docstring.
fn Original.body(self) -> Text {
  (line, column) = @function.body_starts[if @function.docstring is none { 0 } else { 1 }]
  @indent() + @starting_at(line)[column..]
}

// The body, with each `return x` turned into `saved = x; return saved`.
fn Original.body_saving_answers(self, saved: Str) -> Text {
  var lines = copy @lines[..@function.last_line]
  for ((line, start), (last_line, end)) in reverse @function.returns {
    value = start + "return".size
    missing = if (last_line, end) == (line, value) { " None" } else { "" }
    lines[last_line - 1].insert(end, "{missing}; return {saved}")
    lines[line - 1] = "{lines[line - 1][..start]}{saved} ={lines[line - 1][value..]}"
  }

  Original { function: @function, lines }.body()
}
