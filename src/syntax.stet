// The part of Python's syntax tree that this program understands. Anything else arrives as
// `unsupported`, with a few words that describe it.
import ./library

pub type Operator = add | subtract | multiply | floor_divide | modulo | shift_right | other
pub type Relation = equal | unequal | less | at_most | greater | at_least | member | not_member
pub type CollectionKind = tuple | list | set | dict | generator

pub type Expr =
  | whole(Int)
  | other_number                  // a float, a bool, or a whole number that doesn't fit in an Int
  | other_constant(source: Text)  // a string, bytes or None
  | variable(Text)
  | negative(Expr)
  | binary(Operator, Expr, Expr)
  | compare(Relation, Expr, Expr)  // A chain such as `a < b < c` arrives as `a < b and b < c`.
  | opposite(Expr)                 // `not x`
  | all_of(List<Expr>)             // `and`
  | any_of(List<Expr>)             // `or`
  | choice(test: Expr, if_true: Expr, if_false: Expr)
  | call(Call)
  | attribute(Expr, Text)
  | index(Expr, position: Expr)
  | slice(Expr, start: Expr?, stop: Expr?, step: Expr?)
  // A dict's items are its keys and its values.
  | display(CollectionKind, List<Expr>, source: Text)
  | comprehension(CollectionKind, results: List<Expr>, List<Clause>)
  | key_function(parameter: Text, Expr)  // a lambda with one parameter
  | starred(Expr)
  | formatted(List<Expr>)
  | is_constant(Expr)  // a test such as `x is None` or `x is not True`
  | unsupported(Text)

pub data Call {
  callee: Expr,
  arguments: List<Expr>,
  keywords: List<(Text, Expr)>,
  line: Int,
  column: Int,
  source: Text,
}

pub data Clause { target: Expr, source: Expr, tests: List<Expr> }
pub data Statement { line: Int, action: Action }

pub type Action =
  | assign(targets: List<Expr>, Expr)
  | update(target: Expr, Operator, Expr)  // such as `x += 1`
  | evaluate(Expr)
  | branch(test: Expr, if_true: List<Statement>, if_false: List<Statement>)
  | for_each(target: Expr, source: Expr, body: List<Statement>, afterward: List<Statement>)
  | give_back(Expr)
  | stop(List<Expr>)  // `raise`, `break` or `continue`
  | unsupported(Text)

pub data Parameter { name: Text, is_keyword_only: Bool, default: Expr?, default_source: Text? }

// Its default, if that's a whole number that's written out.
pub fn Parameter.whole_default(self) -> Int? { (try @default).as_whole() }

// The source for passing it this value in a call.
pub fn Parameter.passing(self, value: Str) -> Text {
  if @is_keyword_only { "{@name}={value}" } else { value }
}

pub data Function {
  name: Text,
  parameters: List<Parameter>,
  body: List<Statement>,
  header: Text,      // such as `def f(n: int) -> int:`
  docstring: Text?,  // as it's written, with its quotes
  first_line: Int,
  last_line: Int,
  // the line and byte where each statement starts, docstring and all
  body_starts: List<(Int, Int)>,

  // the line and byte where each `return` statement starts, and where it ends, in order
  returns: List<((Int, Int), (Int, Int))>,

  // The line and column of each call of itself, but for those after a `return` or the like. Python
  // finds these without the types here, so they're a check on the code that walks `body`.
  reachable_calls: List<(Int, Int)>,

  // The name and path of each of the file's imports that a parameter doesn't hide.
  imports: List<(Text, Text)>,

  // The first and last lines of what follows the `@`, if it's decorated with a cache. All else,
  // even its definition's source, is as it would be without that.
  cache_lines: (Int, Int)?,
}

pub fn Function.is_cached(self) -> Bool { @cache_lines is not none }

// Its ways to write `Decimal` and `Fraction`, such as `decimal.Decimal`.
pub fn Function.exact_number_spellings(self) -> List<Text> {
  @imports.flat_map(((name, path)) => library.exact_number_paths.filter_map(wanted => {
    if wanted == path or wanted.starts_with("{path}.") { name + wanted[path.size..] } else { none }
  }))
}

// It's a row type if it has no problem, and its defaults are harmless.
pub data Class {
  members: List<Text>,           // Those of a row type are its fields.
  defaults: List<(Text, Expr)>,  // in order, each with any name that the later ones know it by
  makers: List<Text>,            // the imports that make it, such as `dataclass`
  problem: Text?,                // such as "has the base `Cut`"
}

pub type Meaning =
  | function(Function)
  | class(Class)
  | constant(Expr)
  | imported(Text)  // such as `math` or `math.inf`
  | stand_in(Expr)  // It's from the command line, and not from the file.
  | unsupported(Text)

// A top-level statement, and the names that it sets. `from x import *` sets the name `*`.
pub data Definition {
  names: List<Text>,
  meaning: Meaning,
  line: Int,
  source: Text,
  mentions: List<Text>,  // every name and attribute that it reads, even in what's unsupported
}

// Code such as `best.cache_clear`, which only works on a function that has a cache.
pub data CacheUse {
  functions: List<Text>,  // the top-level names whose cache it may be
  source: Text,
  line: Int,
}

pub data Module {
  definitions: List<Definition>,
  identifiers: List<Text>,

  // the names that `def`, `class` or a plain `import` sets, even under an `if`
  declared: List<Text>,
  filled: List<Text>,  // those that some line seems to change in place, as `PRICES[3] = 4` does
  cache_uses: List<CacheUse>,
}

pub fn Module.class_named(self, name: Str) -> Class? {
  :class(class) =
    (try @definitions.first_where(each => each.names.has(name))).meaning else return none
  class
}

pub fn Expr.children(self) -> List<Expr> {
  match self {
    :whole(_) | :other_number | :other_constant(_) | :variable(_) | :unsupported(_) => []
    :negative(inner) | :opposite(inner) | :starred(inner) | :is_constant(inner) => [inner]
    :attribute(inner, _) | :key_function(_, inner) => [inner]
    :binary(_, left, right) | :compare(_, left, right) | :index(left, right) => [left, right]
    :all_of(parts) | :any_of(parts) | :formatted(parts) | :display(_, parts, _) => parts
    :choice(test, if_true, if_false) => [test, if_true, if_false]
    :call(call) => [call.callee] + call.arguments + call.keywords.map(((_, value)) => value)
    :slice(inner, start, stop, step) => [inner] + [start, stop, step].filter_map(part => part)
    :comprehension(_, results, clauses) => {
      clauses.flat_map(clause => [clause.target, clause.source] + clause.tests) + results
    }
  }
}

pub fn Expr.as_whole(self) -> Int? {
  match self {
    :whole(number) => number
    :negative(:whole(number)) => -number
    else => none
  }
}

// Its source, if it's a name such as `Decimal` or `decimal.Decimal`.
pub fn Expr.as_name(self) -> Text? {
  match self {
    :variable(name) => name
    :attribute(:variable(owner), name) => "{owner}.{name}"
    else => none
  }
}

// Whether it's written out, with nothing to run but calls of these types.
pub fn Expr.is_literal(self, types: [Text] = []) -> Bool {
  match self {
    :whole(_) | :other_number | :other_constant(_) => true
    :negative(_) | :display(_, _, _) => @children().all(part => part.is_literal(types))
    :call(call) => call.callee.as_name() is some(name)
      and types.has(name)
      and @children()[1..].all(part => part.is_literal(types))
    else => false
  }
}

// Whether it's worked out from any of these variables. A subscript only chooses a value.
pub fn Expr.depends_on(self, names: [Text]) -> Bool {
  match self {
    :variable(name) => names.has(name)
    :index(container, _) => container.depends_on(names)
    else => @children().any(part => part.depends_on(names))
  }
}

// The calls inside it of the function that has this name.
fn Expr.calls_of(self, name: Str) -> List<Call> {
  inner = @children().flat_map(child => child.calls_of(name))
  if self is :call(call) and call.callee == :variable(name) { [call] + inner } else { inner }
}

// Its own expressions, without those of the statements inside it.
pub fn Statement.expressions(self) -> List<Expr> {
  match @action {
    :assign(targets, value) => targets + [value]
    :update(target, _, value) | :for_each(target, value, _, _) => [target, value]
    :evaluate(value) | :give_back(value) | :branch(value, _, _) => [value]
    :stop(values) => values
    :unsupported(_) => []
  }
}

// The statements and all that are nested in them, in the order of the file.
pub fn flattened(statements: [Statement]) -> List<Statement> {
  statements.flat_map(statement => match statement.action {
    :branch(_, first, second) | :for_each(_, _, first, second) => {
      [statement] + flattened(first) + flattened(second)
    }
    else => [statement]
  })
}

pub fn Function.expressions(self) -> List<Expr> {
  flattened(@body).flat_map(statement => statement.expressions())
}

pub fn Function.recursive_calls(self) -> List<Call> {
  @expressions().flat_map(expression => expression.calls_of(@name))
}
