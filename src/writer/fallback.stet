// Writes the function that has the original's name. It tries the table, and falls back on
// recursion.
//
// A function that had no cache keeps its own body for that. One that had a cache recurses with one
// that's made for that call. Only the changing arguments are in a key, since the others are the
// same throughout, and so those may be lists.
part of writer

// The start of the function that has the original's name.
fn Writer.try_table(edit self, indent: Str) {
  @line(0, @function.header)
  if @function.docstring is some(docstring) { @line(0, indent + docstring) }
  @line(0, "{indent}{@is_answered}, {@answer} = {@looping_call()}")
  @line(0, "{indent}if {@is_answered}:")
  @line(0, "{indent}{indent}return {@answer}")
  @lines.push("")
}

// The body has to be in this very function, or each level of a recursion would take two frames.
// `lines` are the file's, as far as the function's end.
fn Writer.outer_function(edit self, lines: [Str]) {
  Body { indent, text } = body_of(@function, lines)
  @try_table(indent)
  @line(0, "{indent}# Otherwise take one step of the recursion. Keep this the same as {@cell}.")
  @line(0, text)
}

// `lines` are the file's, as far as the function's end.
fn Writer.remembering_functions(edit self, lines: [Str]) {
  tabled = @names.fresh("tabled")
  @key_function()
  @recursing_function(lines, tabled)

  // A table for each of its own calls could be far more work than the original did, so that's a
  // last resort.
  indent = body_of(@function, lines).indent
  @try_table(indent)
  @lines.push(indented(indent, """
    try:
    \treturn {@recursing}((\{}, None), {@arguments()})
    except RecursionError:  # Try again, and let its own calls use the table.
    \t{tabled} = []
    \t{@answer} = {@recursing}((\{}, {tabled}), {@arguments()})
    \tif not {tabled}:  # Then it only got further because the first try used up some data.
    \t\traise
    \treturn {@answer}
    """))
}

// Each tab stands for one more level.
fn indented(indent: Str, text: Str) -> Text {
  text.lines().map(line => indent + line.replace("\t", indent)).join("\n")
}

fn Writer.key_function(edit self) {
  @added.push(@make_key)
  @lines.push("""
    # What tells one call from another, or None if there's an argument such as a list. Equal numbers
    # can have different answers, as 1 and 1.0 can, or 0.0 and -0.0, or the decimals 1.2 and 1.20.
    def {@make_key}(*arguments):
        key = ()
        try:
            for each in arguments:
                kind = type(each)
                key += kind, each, (kind.__name__ == "Decimal" or each == 0) and f"\{each}"
            key.__hash__()
        except Exception:
            return None
        return key
    """)
  @lines.append(["", ""])
}

// Each `return` saves its own answer, and the calls go through a bound method. A wrapper would take
// a second frame for each level, and so halve the depth.
fn Writer.recursing_function(edit self, lines: [Str], tabled: Str) {
  @added.push(@recursing)
  (memory, answers, key) = (@names.fresh("memory"), @names.fresh("answers"), @names.fresh("key"))
  saved = "{answers}[{key}]"
  saving = with_answers_saved(lines, @function, saved)
  Body { indent, text } = body_of(@function, saving.map(line => line[..]))

  @line(0, "# Answers a call that can't use the table, with a cache that lasts for just that call.")
  @line(0, "def {@recursing}({memory}, {parameter_list(@function)}):")
  @lines.push(indented(indent, """
    {answers}, {tabled} = {memory}
    {key} = {@make_key}({locals.changing_parameters(@function).join(", ")})
    if {key} is not None and {key} in {answers}:
    \treturn {saved}
    if {tabled} is not None:
    \t{@is_answered}, {@answer} = {@looping_call()}
    \tif {@is_answered}:
    \t\t{tabled}.append({key})
    \t\t{saved} = {@answer}; return {saved}
    {@function.name} = {@recursing}.__get__({memory})  # This passes `{memory}` to each of its own calls.
    """))

  @lines.push("")
  @line(0, "{indent}# Keep this the same as {@cell}, except that it saves each answer.")
  @line(0, text)
  if @function.body.last()?.action is not some(:give_back(_) | :stop(_)) {
    @line(0, "{indent}{saved} = None")
  }

  @lines.append(["", ""])
}

// Turns each `return x` into `saved = x; return saved`.
fn with_answers_saved(lines: [Str], function: Function, saved: Str) -> List<Text> {
  var edited = lines.map(line => copy line)
  for ((line, start), (last_line, end)) in reverse function.returns {
    value = start + "return".size
    missing = if (last_line, end) == (line, value) { " None" } else { "" }
    edited[last_line - 1].insert(end, "{missing}; return {saved}")
    edited[line - 1] = "{edited[line - 1][..start]}{saved} ={edited[line - 1][value..]}"
  }

  edited
}
