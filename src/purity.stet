// Refuses a function unless it, and all that it uses, is known to have no side effects. Whatever
// isn't listed here is refused, since a table makes each call once and shares the result.
import ./definitions
import ./library
import ./locals
import ./refusal { Refusal, stand_in_advice }
import ./syntax { Call, Class, Expr, Function, Module, Statement }

fn set_of(words: Str) -> Set<Text> { Set.of(words.words().map(word => copy word)) }

const plain_builtins =
  set_of("abs bin bool chr divmod float int isinstance len ord pow range round str type")

const errors =
  set_of("Exception IndexError KeyError OverflowError RuntimeError TypeError ValueError")

// Reading an iterator uses it up, so one may only be made where it's read at once.
const iterator_makers = set_of("enumerate reversed zip")
const iterator_readers = set_of("all any dict frozenset list max min set sorted sum tuple")
const iterator_reading_methods = set_of("extend fsum join prod update")

const reading_methods = set_of("""
  bit_count bit_length copy count difference endswith find get index intersection isalpha isdigit
  items join keys lower quantize replace split startswith strip union upper values
  """)

const other_changing_methods = set_of("""
  appendleft difference_update extendleft intersection_update move_to_end popitem popleft rotate
  symmetric_difference_update
  """)

fn is_builtin(name: Str) -> Bool {
  plain_builtins.has(name)
    or errors.has(name)
    or iterator_makers.has(name)
    or iterator_readers.has(name)
}

// Whether it's anything but a builtin, or one of the file's functions, classes or modules.
pub fn is_data(module: Module, name: Str) -> Bool {
  not is_builtin(name)
    and not module.declared.has(name)
    and not module.definitions.any(
      each => each.names.has(name) and match each.meaning {
        :class(_) | :constant(:key_function(_, _)) => true
        :imported(path) => library.is_code(path)
        else => false
      }
    )
}

// Returns the names of the top-level definitions that the function needs, including its own. Each
// comes after those that it uses. `rows` are the row types that its arguments need.
pub fn check(module: Module, function: Function, rows: [Text]) -> List<Text> {
  // A cache may come from `from functools import *`, whose names the reader lists.
  if module.definitions.first_where(
    each => each.names.has("*")
      and not (function.is_cached() and each.meaning == :imported("functools.*"))
  ) is some(star) {
    fail Refusal { line: star.line, reason: "`import *` hides where names come from" }
  }

  var checker = Checker { module, target: function.name }
  for name in rows + [function.name] {
    checker.global(name, function.first_line) catch Refusal(refused) {
      fail checker.explained(refused, function)
    }
  }

  checker.require_no_field_is_called()
  checker.needed
}

type Checker {
  module: read Module,
  target: Text,
  checking: List<Text> = [],  // Each of these definitions uses the next.
  checked: List<Text> = [],
  needed: List<Text> = [],  // These include what makes a row type, which no other code may use.
  used_as_code: List<Text> = [],  // A stand-in would be no use for these.

  held: List<Held> = [],
  methods: List<(Text, Refusal)> = [],  // those that are called, and what to say if one's a field
}

// Code that's kept as a value, and so could end up in a field.
type Held =
  | named(Text)           // a builtin, or one of the file's functions or classes
  | imported(path: Text)  // a module, or a function or a class from one
  | method(Text)          // what `x.get` gives, say, if `x` isn't a row
  | some_class            // what `type(x)` gives

// Adds to a refusal from what was being checked at the time.
fn Checker.explained(self, take refusal: Refusal, function: Function) -> Refusal {
  if @checking.last_where(
    each => @module.class_named(each) is some(class) and class.problem is none
  ) is some(row) {
    refusal.reason = "in the class `{row}`, {refusal.reason}"
  }

  name = @checking.last_where(each => is_data(@module, each) and not @used_as_code.has(each))
    else return refusal
  if @module.definitions.any(each => each.names.has(name) and each.meaning is :stand_in(_)) {
    return refusal
  }

  is_hidden = function.parameters.any(each => each.name == name)
  first = if is_hidden { "rename the parameter `{name}` and " } else { "" }
  Refusal { ..refusal, reason: "{refusal.reason}, so {first}{stand_in_advice(name)}" }
}

// A method is known by its name alone, so `row.get(1)` could call a function that's in a field.
fn Checker.require_no_field_is_called(self) {
  fields = @needed.filter_map(name => @module.class_named(name)).flat_map(class => class.members)
  for (name, refusal) in @methods {
    // Any read of the field counts as holding the method, which this call has been checked as. A
    // helper of that name is let off too, and has passed the check itself.
    could_be_other_code = @held.any(each => each != :method(name) and each != :named(name))
    if fields.has(name) and could_be_other_code { fail refusal }
  }

  // A helper or a class that's only named `sys` is taken for the module.
  if @held.any(each => each is :imported("sys") | :named("sys")) and not fields.is_empty() {
    fail Refusal { reason: "`sys` is held in a value, so reading a field could have side effects" }
  }
}

// Where an expression stands. Outside a function, there's no `function`.
type Scope { line: Int, function: read Function? = none, locals: List<Text> = [] }

fn Scope.refuse(self, what: Str) -> Refusal {
  subject = if @function is some(function) { "`{function.name}`" } else { "this definition" }
  Refusal { line: @line, reason: "{subject} {what}" }
}

// Whether the replaced parameters really are whole numbers is checked later, in calls.stet.
fn Checker.numbers(self, function: Function) -> Set<Text> {
  locals.numbers(
    function,
    if function.name == @target { locals.replaced_parameters(function) } else { [] },
  )
}

fn Checker.global(edit self, name: Str, line: Int) {
  if @checked.has(name) { return }
  is_circular = @checking.has(name)
  @checking.push(name)
  definition = definitions.find(@module, name) else {
    _ = @checking.pop()
    if is_builtin(name) { return }
    fail Refusal { line, reason: "`{name}` isn't known to be free of side effects" }
  }

  if is_circular {
    fail Refusal {
      line,
      reason: "`{name}` depends on itself, and only `{@target}`'s own calls can be put in a table",
    }
  }

  scope = Scope { line: definition.line }
  if is_builtin(name) { fail scope.refuse("hides Python's own `{name}`") }
  match definition.meaning {
    :function(function) if function.is_cached() and name != @target => fail Refusal {
      line: definition.line,
      reason: "`{name}` has a decorator",
    }
    :function(function) => @function(function)
    :class(class) => @class(name, class, scope)
    :constant(value) => @expression(value, scope)
    :stand_in(_) => for row in definition.mentions { @global(row, line) }
    :imported(path) => if not library.is_harmless(path) {
      fail Refusal { line, reason: "`{path}` isn't known to be free of side effects" }
    }
    :unsupported(what) => fail Refusal { line: definition.line, reason: "`{name}` {what}" }
  }

  _ = @checking.pop()
  @checked.push(name)
  @needed.push_unique(name)
}

fn Checker.class(edit self, name: Str, class: Class, take scope: Scope) {
  if class.problem is some(problem) {
    fail Refusal {
      line: scope.line,
      reason: "`{name}` {problem}, and only a row type with nothing but fields is known to be free of side effects",
    }
  }

  for maker in class.makers {
    _ = definitions.find(@module, maker)  // It's only what it seems if it's set just once.
    @needed.push_unique(maker)
  }

  for (field, value) in class.defaults {
    @expression(value, scope)
    scope.locals.push(field)
  }
}

fn classes_with(module: Module, member: Str) -> List<Text> {
  module.definitions
    .filter(each => each.meaning is :class(class) and class.members.has(member))
    .flat_map(each => each.names)
}

// Any field of any row type can be read. If no class that has it is a row type, the first is named.
fn Checker.field(edit self, name: Str, scope: Scope) {
  classes = classes_with(@module, name)
  first = classes.first() else fail unknown_attribute(name, scope)

  // On anything but a row, such a name gives a method.
  if name == "get" or locals.is_changing_method(name) or other_changing_methods.has(name) {
    @held.push(:method(name))
  }

  if classes.any(each => @checked.has(each) or @checking.has(each)) { return }
  @global(classes.first_where(each => @would_pass(each)) else first, scope.line)
}

fn Checker.would_pass(self, name: Str) -> Bool {
  var trial = copy self
  trial.global(name, 0) catch _ { return false }
  true
}

fn unknown_attribute(name: Str, scope: Scope) -> Refusal {
  scope.refuse("uses `.{name}`, which isn't known to be free of side effects")
}

fn Checker.function(edit self, function: Function) {
  for parameter in function.parameters {
    if parameter.default is some(value) { @expression(value, Scope { line: function.first_line }) }
  }

  names = function.parameters.map(parameter => parameter.name) + locals.set_by(function.body)
  for statement in syntax.flattened(function.body) {
    @statement(statement, function, Scope { line: statement.line, function, locals: copy names })
  }
}

fn Checker.statement(edit self, statement: Statement, function: Function, scope: Scope) {
  match statement.action {
    :unsupported(what) => fail scope.refuse("uses {what}")
    :assign(targets, value) => {
      for target in targets { @target(target, scope) }
      @expression(value, scope)
    }
    :update(target, operator, value) => {
      @target(target, scope)
      @expression(value, scope)

      // On a list or a set, `+=` and its like change the value that's there.
      numbers = @numbers(function)
      is_harmless = locals.is_number(target, numbers)
        or (target is :variable(name) and locals.is_own(function, name))
        or (operator is not :multiply and locals.is_number(value, numbers))
      if not is_harmless {
        fail scope.refuse("may change a shared value in place: for `x += y`, write `x = x + y`")
      }
    }
    :for_each(target, source, _, _) => {
      @target(target, scope)
      @iterable(source, scope)
    }
    :evaluate(_) | :branch(_, _, _) | :give_back(_) | :stop(_) => {
      for expression in statement.expressions() { @expression(expression, scope) }
    }
  }
}

fn Checker.target(edit self, target: Expr, scope: Scope) {
  match target {
    :variable(_) => {}
    :display(_, _, _) | :starred(_) => for part in target.children() { @target(part, scope) }
    :index(container, _) | :slice(container, _, _, _) => {
      require_own(container, scope)
      @expression(target, scope)
    }
    else => fail scope.refuse("has a side effect: it sets an attribute")
  }
}

fn require_own(container: Expr, scope: Scope) {
  :variable(name) = container
    else fail scope.refuse("may have a side effect: it changes a value that could be shared")
  if not (scope.function is some(function) and locals.is_own(function, name)) {
    fail scope.refuse("has a side effect: it changes `{name}`, which it didn't make")
  }
}

// The module's path, if the expression is the name of one that the file imports.
fn Checker.module_named(self, expression: Expr, scope: Scope) -> Text? {
  :variable(name) = expression else return none
  if scope.locals.has(name) { return none }
  :imported(path) =
    (try @module.definitions.first_where(each => each.names.has(name))).meaning else return none
  path
}

fn Checker.expression(edit self, expression: Expr, scope: Scope) {
  match expression {
    :unsupported(what) => fail scope.refuse("uses {what}")
    :variable(name) => if not scope.locals.has(name) {
      @global(name, scope.line)
      if not is_data(@module, name) {
        @held.push(
          if @module_named(expression, scope) is some(path) {
            :imported(path)
          } else {
            :named(name)
          }
        )
      }
    }
    :attribute(owner, name) => if @module_named(owner, scope) is none {
      @expression(owner, scope)
      @field(name, scope)
    } else {
      path = @module_member(owner, name, scope)
      if library.is_code(path) { @held.push(:imported(path)) }
    }
    :call(Call { callee: :variable(name), .. }) if iterator_makers.has(name) =>
      fail stored_iterator(scope)
    :comprehension(:generator, _, _) => fail stored_iterator(scope)
    :call(_) | :comprehension(_, _, _) => @iterable(expression, scope)
    :key_function(_, _) => fail scope.refuse("uses a lambda that isn't a simple key")
    :starred(items) => @iterable(items, scope)
    else => for child in expression.children() { @expression(child, scope) }
  }
}

// Checks something such as `math.inf`, and returns its path.
fn Checker.module_member(edit self, owner: Expr, name: Str, scope: Scope) -> Text {
  (:variable(module), some(path)) =
    (owner, @module_named(owner, scope)) else panic("the caller has found a module")

  if not reading_methods.has(name) and classes_with(@module, name).is_empty() {
    @used_as_code.push(module)
  }

  @global(module, scope.line)
  if not library.is_module(path)
      or not library.is_harmless("{path}.{name}")
      or name.starts_with("_") {
    fail unknown_attribute(name, scope)
  }

  "{path}.{name}"
}

fn stored_iterator(scope: Scope) -> Refusal {
  scope.refuse("may keep an iterator, which can only be read once: make it a list")
}

// Checks an expression that's read at once, and so may be an iterator.
fn Checker.iterable(edit self, expression: Expr, scope: Scope) {
  match expression {
    :call(call) => @call(call, Scope { ..copy scope, line: call.line })
    :comprehension(_, results, clauses) => {
      var inner = copy scope
      inner.locals.append(locals.set_by_clauses(clauses))
      for at, clause in clauses {
        if at == 0 { @iterable(clause.source, scope) } else { @iterable(clause.source, inner) }
        @target(clause.target, inner)
        for test in clause.tests { @expression(test, inner) }
      }

      for each in results { @expression(each, inner) }
    }
    else => @expression(expression, scope)
  }
}

fn Checker.call(edit self, call: Call, scope: Scope) {
  @callee(call.callee, scope)
  for position, argument in call.arguments {
    is_read_at_once = match call.callee {
      :variable("min" | "max") => call.arguments.size == 1  // Of several, one is given back.
      :variable(name) => name == "zip"
        or (position == 0 and (iterator_readers.has(name) or iterator_makers.has(name)))
      :attribute(_, name) => iterator_reading_methods.has(name)
      else => false
    }

    if is_read_at_once { @iterable(argument, scope) } else { @expression(argument, scope) }
  }

  takes_key = call.callee is :variable("min" | "max" | "sorted") | :attribute(_, "sort")
  for (name, value) in call.keywords {
    if not (takes_key and name == "key") {
      @expression(value, scope)
    } else if value is :key_function(parameter, body) {
      @expression(body, Scope { ..scope, locals: (copy scope.locals) + [parameter] })
    } else {
      @function_named(value, scope)
    }
  }
}

fn Checker.callee(edit self, callee: Expr, scope: Scope) {
  if callee is :attribute(owner, name) and @module_named(owner, scope) is none {
    if locals.is_changing_method(name) {
      require_own(owner, scope)
    } else if not reading_methods.has(name) {
      @field(name, scope)  // This names any class that has such a method.
      fail unknown_attribute(name, scope)
    }

    @methods.push(
      (name, scope.refuse("may call the field `.{name}`, which could have side effects"))
    )
    return @expression(owner, scope)
  }

  is_recursive = callee == :variable(@target)
    and scope.function?.name == @target
    and not scope.locals.has(@target)
  if not is_recursive { @function_named(callee, scope) }
}

// Checks an expression whose value will be called.
fn Checker.function_named(edit self, callee: Expr, scope: Scope) {
  match callee {
    :variable(name)
        if not scope.locals.has(name)
          and definitions.find(@module, name)?.meaning is not some(:constant(_) | :stand_in(_)) => {
      @used_as_code.push(name)
      @global(name, scope.line)
      if name == "type" { @held.push(:some_class) }
    }
    :attribute(owner, name) if @module_named(owner, scope) is not none => {
      _ = @module_member(owner, name, scope)
    }
    else => {
      if callee is :attribute(_, _) { @expression(callee, scope) }
      fail scope.refuse("calls a function that's held in a value, and could have side effects")
    }
  }
}
