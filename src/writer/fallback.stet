// Writes the function that has the original's name. It tries the table, and falls back on recursion
// in one of two ways, depending on whether the original had a cache.
part of writer

fn Writer.outer_function(edit self) -> Piece {
  attempt = Attempt { is_answered: @names.fresh("is_answered"), answer: @names.fresh("answer") }
  fallback = if @function.is_cached() { @cached_fallback(attempt) } else { @plain_fallback() }

  indent = @original.indent()
  docstring = if @function.docstring is some(written) { "\n{indent}{written}" } else { "" }
  try_table = indented(
    """
      {attempt.is_answered}, {attempt.answer} = {@by_table_call()}
      if {attempt.is_answered}:
          return {attempt.answer}
      """,
    indent,
  )

  Piece { ..fallback, code: "{@function.header}{docstring}\n{try_table}\n\n{fallback.code}" }
}

// The variables that hold the outcome of trying the table.
data Attempt { is_answered: Text, answer: Text }

// The body has to be in the outer function itself, or each level of a recursion would take two
// frames.
fn Writer.plain_fallback(self) -> Piece {
  note = "# Otherwise take one step of the recursion. Keep this the same as {@cell}."
  Piece { code: "{indented(note, @original.indent())}\n{@original.body()}" }
}

// It recurses with a cache that's made for that one call. A table for each of its own calls could
// be far more work than the original did, so that's a last resort.
fn Writer.cached_fallback(edit self, attempt: Attempt) -> Piece {
  tabled = @names.fresh("tabled")
  make_key = key_function(@top_level_name("key"))
  recursing = @recursing_function(make_key.name, tabled, attempt)
  code = indented(
    """
      try:
          return {recursing.name}((\{}, None), {@arguments()})
      except RecursionError:  # Try again, and let its own calls use the table.
          {tabled} = []
          {attempt.answer} = {recursing.name}((\{}, {tabled}), {@arguments()})
          if not {tabled}:  # Then it only got further because the first try used up some data.
              raise
          return {attempt.answer}
      """,
    @original.indent(),
  )

  Piece { helpers: [make_key, recursing], code }
}

// It's only given the changing arguments, since the others are the same throughout, and so those
// may be lists.
fn key_function(name: Str) -> Helper {
  source = """
    # What tells one call from another, or None if there's an argument such as a list. Equal numbers
    # can have different answers, as 1 and 1.0 can, or 0.0 and -0.0, or the decimals 1.2 and 1.20.
    def {name}(*arguments):
        key = ()
        try:
            for each in arguments:
                kind = type(each)
                key += kind, each, (kind.__name__ == "Decimal" or each == 0) and f"\{each}"
            key.__hash__()
        except Exception:
            return None
        return key
    """

  Helper { name, source }
}

// Each `return` saves its own answer, and the calls go through a bound method. A wrapper would take
// a second frame for each level, and so halve the depth.
fn Writer.recursing_function(edit self, make_key: Str, tabled: Str, attempt: Attempt) -> Helper {
  name = @top_level_name("by_recursion")
  (memory, answers, key) = (@names.fresh("memory"), @names.fresh("answers"), @names.fresh("key"))
  saved = "{answers}[{key}]"

  indent = @original.indent()
  look_up = indented(
    """
      {answers}, {tabled} = {memory}
      {key} = {make_key}({locals.changing_parameters(@function).join(", ")})
      if {key} is not None and {key} in {answers}:
          return {saved}
      if {tabled} is not None:
          {attempt.is_answered}, {attempt.answer} = {@by_table_call()}
          if {attempt.is_answered}:
              {tabled}.append({key})
              {saved} = {attempt.answer}; return {saved}
      {@function.name} = {name}.__get__({memory})  # This passes `{memory}` to each of its own calls.

      # Keep this the same as {@cell}, except that it saves each answer.
      """,
    indent,
  )

  may_reach_end = @function.body.last()?.action is not some(:give_back(_) | :stop(_))
  ending = if may_reach_end { "\n{indent}{saved} = None" } else { "" }
  source = """
    # Answers a call that can't use the table, with a cache that lasts for just that call.
    def {name}({memory}, {parameter_list(@function)}):
    {look_up}
    {@original.body_saving_answers(saved)}{ending}
    """

  Helper { name, source }
}
