// Finds each recursive call, the cell that it asks for, and what must be true for it to be made.
// What's recorded may be less than the whole truth, but must never be more.
part calls/expressions, calls/loops

import ./formula { Formula, anything }
import ./library
import ./linear { Linear, constant }
import ./locals
import ./refusal { Refusal }
import ./syntax { Call, Expr, Function, Operator, Relation, Statement }
import ./variables { Place, Variables }

// Whenever a cell makes this call, the condition holds and the call asks for the cell `target`.
pub data Site { line: Int, column: Int, source: Text, condition: Formula, target: List<Linear> }

pub data Recursion { variables: Variables, sites: List<Site> }

// The columns that the steps come from: those in a call's target, and those that limit something
// in it, as `len(p)` limits `k` in `for k in range(len(p))`. One that only limits the cell isn't.
pub fn Recursion.step_data(self) -> List<Place> {
  columns = @sites.flat_map(site => {
    var linked = Set.of(site.target.flat_map(sum => sum.variables()))
    linked.retain(at => at >= @variables.dimensions)
    links = site.condition.comparisons()
      .map(each => Set.of(each.variables().filter(at => at >= @variables.dimensions)))
    while links.first_where(link => linked.has_any(link) and not linked.has_all(link))
        is some(link) {
      linked.add_all(link)
    }

    linked.keys().filter_map(at => @variables.role(at).column())
  })

  @variables.with_keys(columns)
}

// Whether a call passes a number that's got by dividing a changing argument.
pub fn Recursion.divides_argument(self) -> Bool {
  @sites.any(site => @variables.origin(site.target) is :divided_argument)
}

// Whether each call of itself that the function can reach is among the sites.
pub spec fn has_every_call(recursion: Recursion, function: Function) -> Bool {
  every start in function.reachable_calls {
    any site in recursion.sites { site.line == start.0 and site.column == start.1 }
  }
}

// The variables may be those of an earlier run, whose fixed ones then keep their positions.
pub fn analyze(function: Function, take variables: Variables) -> Recursion {
  claim if succeeds { has_every_call(result, function) }

  recursion = follow(function, variables)
  for (line, column) in function.reachable_calls {
    if not recursion.sites.any(site => site.line == line and site.column == column) {
      fail Refusal { line, reason: "a recursive call was overlooked, which is a bug in tabulate" }
    }
  }

  recursion
}

fn follow(function: Function, take variables: Variables) -> Recursion {
  var trail = Trail {}, dimension: Size = 0
  for name in locals.set_by(function.body) { trail.values[name] = :unknown }
  for (name, path) in function.imports {
    if library.is_module(path) { trail.values[name] = :unknown }  // `math.inf` isn't a field.
  }

  changing = locals.changing_parameters(function)
  for name in changing {
    trail.values[name] = :number(linear.variable(dimension))
    dimension += 1
  }

  var walker = Walker { function, changing, variables }
  _ = walker.block(function.body, trail)
  Recursion { variables: walker.variables, sites: walker.sites }
}

type Value = number(Linear) | fixed(Place) | items(List<Value>) | unknown

// What's known at one point in the function. A name that has no value here is fixed data.
type Trail { values: Map<Text, Value> = Map(), facts: List<Formula> = [] }

fn Trail.given(self, fact: Formula) -> Trail { Trail { values: @values, facts: @facts + [fact] } }

fn Trail.value(self, name: Str) -> Value { @values.get(name) else :fixed(Place { root: name }) }

fn Trail.forget(edit self, names: [Text]) {
  for name in names { @values[name] = :unknown }
}

fn Value.part(self, position: Int) -> Value {
  match self {
    :items(items) => items.get(position) else :unknown
    :fixed(place) => :fixed(place.then(:at("{position}")))
    :number(_) | :unknown => :unknown
  }
}

type Walker {
  function: read Function,
  changing: List<Text>,
  variables: Variables,
  sites: List<Site> = [],
}

fn Walker.bind(edit self, target: Expr, value: Value, edit trail: Trail) {
  match target {
    :variable(name) => trail.values[name] = value
    :display(_, parts, _) if not parts.any(part => part is :starred(_)) => {
      if value is :fixed(place) { @variables.note_unpacked(place) }
      for position, part in parts { @bind(part, value.part(position), edit trail) }
    }
    else => trail.forget(locals.names_in(target))
  }
}

// Returns what's known after the statements, or none if their end can't be reached.
fn Walker.block(edit self, statements: [Statement], take trail: Trail) -> Trail? {
  for statement in statements { trail = try @statement(statement, trail) }
  trail
}

fn Walker.statement(edit self, statement: Statement, take trail: Trail) -> Trail? {
  match statement.action {
    :assign(targets, source) => {
      var value = @value(source, trail)

      // A list that's changed later won't keep its items, under any of its names.
      will_change = targets.any(target => {
        target is :variable(name) and locals.is_changed_in_place(@function, name)
      })

      if will_change and value is not :number(_) { value = :unknown }
      for target in targets {
        @visit_target(target, trail)
        @bind(target, value, edit trail)
      }
    }
    :update(target, operator, change) =>
      @bind(target, @value(:binary(operator, target, change), trail), edit trail)
    :branch(test, if_true, if_false) => {
      outcomes = @test(test, trail)
      ends = [
        @block(if_true, trail.given(outcomes.if_true)),
        @block(if_false, trail.given(outcomes.if_false)),
      ]
      return match ends {
        [some(first), some(second)] => @rejoin(trail, [first, second])
        [first, second] => first else second
      }
    }
    :for_each(_, _, _, _) => @for_statement(statement, edit trail)
    :evaluate(expression) => _ = @value(expression, trail)
    :give_back(_) | :stop(_) => {
      for expression in statement.expressions() { _ = @value(expression, trail) }
      return none
    }
    :unsupported(_) => panic("the check for side effects comes first, and refuses this")
  }

  trail
}

// A target such as `row[f(n - 1)]` can hold calls too. Its other parts may be set before them.
fn Walker.visit_target(edit self, target: Expr, trail: Trail) {
  var unsure = copy trail
  unsure.forget(locals.names_in(target))
  _ = @value(target, unsure)
}

// What's known where the branches of an `if` meet again.
fn Walker.rejoin(edit self, before: Trail, branches: [Trail]) -> Trail {
  var after = copy before
  var cases = branches.map(branch => copy branch.facts[before.facts.size..])
  for name, _ in before.values {
    after.values[name] = @joined(branches.map(branch => branch.value(name)), edit cases)
  }

  after.given(any_case(cases))
}

fn any_case(cases: [List<Formula>]) -> Formula { :any(cases.map(facts => :all(facts))) }

// One value that stands for `values[i]` in case i, whose facts are added to `cases[i]`.
fn Walker.joined(edit self, values: [Value], edit cases: [List<Formula>]) -> Value {
  first = values.first() else return :unknown
  if values.all(value => value == first) { return first }
  if first is :items(items)
      and values.all(value => value is :items(others) and others.size == items.size) {
    var parts = List<Value>()
    for at in 0..items.size {
      parts.push(@joined(values.map(value => value.part(at)), edit cases))
    }

    return :items(parts)
  }

  numbers = @numbers(values) else return :unknown
  chosen = @variables.any_number(@variables.origin(numbers))
  for at, number in numbers { cases[at].push(formula.equal(chosen, number)) }
  :number(chosen)
}

fn Walker.record_call(edit self, call: Call, trail: Trail) {
  for part in Expr.call(call).children() { _ = @value(part, trail) }

  var target = List<Linear>()
  for position, parameter in @function.parameters {
    if not @changing.has(parameter.name) { continue }
    argument = locals.argument(call, position, parameter)
      else parameter.whole_default().map(number => Expr.whole(number))
    value = if argument is some(given) { @value(given, trail) } else { :unknown }
    number = @number(value) else fail Refusal {
      line: call.line,
      reason: "no provable filling order: `{call.source}` changes `{parameter.name}` to something that isn't known to be a whole number",
    }

    target.push(number)
  }

  mentioned = Formula.all(trail.facts).variables() + target.flat_map(sum => sum.variables())
  condition: Formula = :all(@variables.definitions(mentioned) + trail.facts)
  @sites.push(Site { line: call.line, column: call.column, source: call.source, condition, target })
}
