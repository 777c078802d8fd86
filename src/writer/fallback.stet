// Writes the function that has the original's name. It tries the table, and falls back on
// recursion.
//
// A function that had no cache keeps its own body for that. One that had a cache recurses with one
// that's made for that call. Only the changing arguments are in a key, since the others are the
// same throughout, and so those may be lists.
part of writer

// The start of the function that has the original's name.
fn Writer.try_table(edit self, indent: Str) {
  @line(0, @function.header)
  if @function.docstring is some(docstring) { @line(0, indent + docstring) }
  @line(0, "{indent}{@is_answered}, {@answer} = {@looping_call()}")
  @line(0, "{indent}if {@is_answered}:")
  @line(0, "{indent}{indent}return {@answer}")
  @lines.push("")
}

// The body has to be in this very function, or each level of a recursion would take two frames.
fn Writer.outer_function(edit self) {
  (indent, text) = (@original.indent(), @original.body())
  @try_table(indent)
  @line(0, "{indent}# Otherwise take one step of the recursion. Keep this the same as {@cell}.")
  @line(0, text)
}

fn Writer.remembering_functions(edit self) {
  tabled = @names.fresh("tabled")
  @key_function()
  @recursing_function(tabled)

  // A table for each of its own calls could be far more work than the original did, so that's a
  // last resort.
  indent = @original.indent()
  @try_table(indent)
  @lines.push(indented(indent, """
    try:
    \treturn {@recursing}((\{}, None), {@arguments()})
    except RecursionError:  # Try again, and let its own calls use the table.
    \t{tabled} = []
    \t{@answer} = {@recursing}((\{}, {tabled}), {@arguments()})
    \tif not {tabled}:  # Then it only got further because the first try used up some data.
    \t\traise
    \treturn {@answer}
    """))
}

// Each tab stands for one more level.
fn indented(indent: Str, text: Str) -> Text {
  text.lines().map(line => indent + line.replace("\t", indent)).join("\n")
}

fn Writer.key_function(edit self) {
  @added.push(@make_key)
  @lines.push("""
    # What tells one call from another, or None if there's an argument such as a list. Equal numbers
    # can have different answers, as 1 and 1.0 can, or 0.0 and -0.0, or the decimals 1.2 and 1.20.
    def {@make_key}(*arguments):
        key = ()
        try:
            for each in arguments:
                kind = type(each)
                key += kind, each, (kind.__name__ == "Decimal" or each == 0) and f"\{each}"
            key.__hash__()
        except Exception:
            return None
        return key
    """)
  @lines.append(["", ""])
}

// Each `return` saves its own answer, and the calls go through a bound method. A wrapper would take
// a second frame for each level, and so halve the depth.
fn Writer.recursing_function(edit self, tabled: Str) {
  @added.push(@recursing)
  (memory, answers, key) = (@names.fresh("memory"), @names.fresh("answers"), @names.fresh("key"))
  saved = "{answers}[{key}]"
  (indent, text) = (@original.indent(), @original.body_saving_answers(saved))

  @line(0, "# Answers a call that can't use the table, with a cache that lasts for just that call.")
  @line(0, "def {@recursing}({memory}, {parameter_list(@function)}):")
  @lines.push(indented(indent, """
    {answers}, {tabled} = {memory}
    {key} = {@make_key}({locals.changing_parameters(@function).join(", ")})
    if {key} is not None and {key} in {answers}:
    \treturn {saved}
    if {tabled} is not None:
    \t{@is_answered}, {@answer} = {@looping_call()}
    \tif {@is_answered}:
    \t\t{tabled}.append({key})
    \t\t{saved} = {@answer}; return {saved}
    {@function.name} = {@recursing}.__get__({memory})  # This passes `{memory}` to each of its own calls.
    """))

  @lines.push("")
  @line(0, "{indent}# Keep this the same as {@cell}, except that it saves each answer.")
  @line(0, text)
  if @function.body.last()?.action is not some(:give_back(_) | :stop(_)) {
    @line(0, "{indent}{saved} = None")
  }

  @lines.append(["", ""])
}
