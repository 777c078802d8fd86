// What a function's own variables can hold, judged from every place that sets them.
import ./syntax { Call, Clause, Expr, Function, Parameter, Statement }

// One place where a name is set. The value is none if it isn't written there, as in a `for`.
data Binding { name: Text, value: Expr? }

// The names that an assignment's target sets.
pub fn names_in(target: Expr) -> List<Text> {
  match target {
    :variable(name) => [name]
    :display(_, _, _) | :starred(_) => target.children().flat_map(part => names_in(part))
    else => []
  }
}

// The names that a comprehension's `for`s set. Python gives these their own scope, which is all of
// the comprehension but its first source.
pub fn set_by_clauses(clauses: [Clause]) -> List<Text> {
  clauses.flat_map(clause => names_in(clause.target))
}

fn unknown_bindings(target: Expr) -> List<Binding> {
  names_in(target).map(name => Binding { name, value: none })
}

fn statement_bindings(statements: [Statement]) -> List<Binding> {
  syntax.flattened(statements).flat_map(statement => match statement.action {
    :assign(targets, value) => targets.flat_map(target => {
      if target is :variable(name) { [Binding { name, value }] } else { unknown_bindings(target) }
    })
    :update(:variable(name), operator, value) => {
      [Binding { name, value: :binary(operator, :variable(name), value) }]
    }
    :for_each(target, _, _, _) => unknown_bindings(target)
    else => []
  })
}

fn expression_bindings(expression: Expr) -> List<Binding> {
  own: List<Binding> = match expression {
    :comprehension(_, _, clauses) => clauses.flat_map(clause => unknown_bindings(clause.target))
    :key_function(name, _) => [Binding { name, value: none }]
    else => []
  }

  own + expression.children().flat_map(child => expression_bindings(child))
}

// A comprehension's variable counts as the function's variable of that name, which is cautious.
fn bindings(function: Function) -> List<Binding> {
  statement_bindings(function.body)
    + function.expressions().flat_map(each => expression_bindings(each))
}

pub fn set_by(statements: [Statement]) -> List<Text> {
  statement_bindings(statements).map(binding => binding.name)
}

// The variables that are set to something that's worked out from one of these.
pub fn worked_out_from(function: Function, names: [Text]) -> List<Text> {
  statement_bindings(function.body)
    .filter(binding => binding.value is some(value) and value.depends_on(names))
    .map(binding => binding.name)
}

// What a call passes for the parameter at this position. It's none if the call leaves it out.
pub fn argument(call: Call, position: Size, parameter: Parameter) -> Expr? {
  if not parameter.is_keyword_only and position < call.arguments.size {
    return call.arguments[position]
  }

  call.keywords.first_where(((name, _)) => name == parameter.name)?.1
}

// The parameters for which some recursive call passes anything but their own names.
pub fn replaced_parameters(function: Function) -> List<Text> {
  calls = function.recursive_calls()
  var replaced = List<Text>()
  for position, parameter in function.parameters {
    if calls.any(call => argument(call, position, parameter) != :variable(parameter.name)) {
      replaced.push(parameter.name)
    }
  }

  replaced
}

// The parameters that may have different values in different calls of one recursion.
pub fn changing_parameters(function: Function) -> List<Text> {
  changed = replaced_parameters(function) + bindings(function).map(binding => binding.name)
  function.parameters.map(parameter => parameter.name).filter(name => changed.has(name))
}

// Whether the variable only ever holds values that this call made, so that nobody else can see
// a change to them.
pub fn is_own(function: Function, name: Str) -> Bool {
  values = bindings(function).filter(binding => binding.name == name)
  not function.parameters.any(parameter => parameter.name == name)
    and not values.is_empty()
    and values.all(binding => binding.value is some(value) and is_new(value, function))
}

pub fn is_changing_method(name: Str) -> Bool {
  "add append clear discard extend insert pop remove reverse setdefault sort update".words()
    .has(name)
}

// Whether the function may change the list, set or dict that's in this variable.
pub fn is_changed_in_place(function: Function, name: Str) -> Bool {
  is_changed = syntax.flattened(function.body).any(statement => match statement.action {
    :update(target, _, _) => target == :variable(name) or sets_part(target, name)
    :assign(targets, _) => targets.any(target => sets_part(target, name))
    :for_each(target, _, _, _) => sets_part(target, name)
    else => false
  })

  is_own(function, name) and (is_changed or function.expressions().any(each => changes(each, name)))
}

fn sets_part(target: Expr, name: Str) -> Bool {
  match target {
    :index(container, _) | :slice(container, _, _, _) => container == :variable(name)
    else => target.children().any(part => sets_part(part, name))
  }
}

fn changes(expression: Expr, name: Str) -> Bool {
  is_change = match expression {
    :attribute(owner, method) => owner == :variable(name) and is_changing_method(method)
    :comprehension(_, _, clauses) => clauses.any(clause => sets_part(clause.target, name))
    else => false
  }

  is_change or expression.children().any(part => changes(part, name))
}

fn is_new(value: Expr, function: Function) -> Bool {
  match value {
    :whole(_) | :other_number | :other_constant(_) | :formatted(_) | :negative(_) => true
    :binary(_, _, _) | :slice(_, _, _, _) | :display(_, _, _) | :comprehension(_, _, _) => true
    :choice(_, if_true, if_false) => is_new(if_true, function) and is_new(if_false, function)
    :call(Call { callee: :attribute(_, "copy" | "quantize"), .. }) => true
    :call(call) => call.callee.as_name() is some(name)
      and (name is "list" | "set" | "dict" | "sorted"
        or function.exact_number_spellings().has(name))
    else => false
  }
}

// The variables that only ever hold numbers, given parameters that do. It has the function's own
// name too if that only returns numbers, and its names for `math`, `sys` and the exact numbers. It
// starts from all of them, and drops any that's set to something else, until none is.
pub fn numbers(function: Function, whole_parameters: [Text]) -> Set<Text> {
  var settings = bindings(function)
  for statement in syntax.flattened(function.body) {
    if statement.action is :give_back(value) {
      settings.push(Binding { name: function.name, value })
    }
  }

  for parameter in function.parameters {
    value: Expr? = if whole_parameters.has(parameter.name) { :whole(0) } else { none }
    settings.push(Binding { name: parameter.name, value })
  }

  modules = function.imports.filter(((_, path)) => path is "math" | "sys").map(((name, _)) => name)
  var names =
    Set.of(settings.map(binding => binding.name) + modules + function.exact_number_spellings())
  while settings.first_where(binding => {
    names.has(binding.name) and not (binding.value is some(value) and is_number(value, names))
  }) is some(other) {
    _ = names.swap_remove(other.name)
  }

  names
}

pub fn is_number(value: Expr, numbers: Set<Text>) -> Bool {
  match value {
    :whole(_) | :other_number | :negative(_) | :compare(_, _, _) | :opposite(_) => true
    :variable(name) => numbers.has(name)

    // A number can only be added to another, but a list can be multiplied by one.
    :binary(:add | :subtract, left, right) => is_number(left, numbers) or is_number(right, numbers)
    :binary(:multiply, _, _) | :all_of(_) | :any_of(_) =>
      value.children().all(part => is_number(part, numbers))
    :binary(_, left, _) => is_number(left, numbers)
    :choice(_, if_true, if_false) => is_number(if_true, numbers) and is_number(if_false, numbers)
    :attribute(:variable(owner), _) => numbers.has(owner)
    :call(call) => gives_number(call, numbers)
    else => false
  }
}

fn gives_number(call: Call, numbers: Set<Text>) -> Bool {
  if call.callee is :attribute(_, "quantize") { return true }
  name = call.callee.as_name() else return false
  if name is "len" | "int" | "float" | "abs" | "round" | "ord" | "any" | "all" { return true }

  // A sum of nothing is its starting value, which a `*` could pass too.
  if name == "sum" {
    return call.arguments is [items] and items is not :starred(_) and call.keywords.is_empty()
  }

  if name is not "min" | "max" { return numbers.has(name) }

  candidates = if call.arguments is [:comprehension(_, results, _)] {
    results
  } else {
    call.arguments
  }

  candidates.all(each => is_number(each, numbers))
    and call.keywords.all(((_, value)) => is_number(value, numbers))
}
