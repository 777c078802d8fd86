// Tells whether the numbers that are written out in the file rule out a plan, so that the planner
// should keep a limit that the plan does without. Nothing rests on the answer being right, since
// the looping version tests the real data at each call.
import ../formula
import ../linear
import ../plan { SafePlan }
import ../prover
import ../syntax { Definition, Expr, Function }
import ../variables { Place, Step }

// Whether the file's constants plainly fail the plan's "used when", so that its table would never
// be used.
pub fn by_file(safe: SafePlan, function: Function, file: [Definition]) -> Bool {
  constants = Constants { function, file }
  variables = safe.recursion.variables
  variables.trusted().any(column => constants.values_at(column).any(value => is_never_whole(value)))
    or safe.plan.assumptions.any(assumption => {
      [at] = assumption.variables()[..] else return false
      column = variables.role(at).column() else return false
      least =
        constants.values_at(column).filter_map(value => value.as_whole()).min() else return false
      is_least = formula.equal(linear.variable(at), linear.constant(least))
      prover.is_impossible(:all([assumption, is_least]))
    })
}

type Constants { function: read Function, file: [Definition] }

// Those that can be seen, if the place is in a constant that's set just once.
fn Constants.values_at(self, place: Place) -> List<Expr> {
  if @function.parameters.any(each => each.name == place.root) { return [] }
  [definition] = @file.filter(each => each.names.has(place.root))[..] else return []
  var values: List<Expr> = match definition.meaning {
    :constant(value) => [value]
    :imported("math.inf") => [:other_number]
    else => []
  }

  for step in place.steps { values = values.flat_map(value => @parts(value, step)) }
  values
}

fn Constants.parts(self, value: Expr, step: Step) -> List<Expr> {
  match (value, step) {
    (:display(:dict, items, _), :each(_)) => copy items[..items.size / 2]
    (:display(:dict, items, _), :indexed(_)) => copy items[items.size / 2..]
    (:display(:dict, items, _), :at(key)) => {
      item_at(
        items[items.size / 2..],
        items[..items.size / 2].find_where(each => is_spelled(each, key)),
      )
    }
    (:display(_, items, _), :each(_) | :indexed(_)) => items
    (:display(_, items, _), :at(position)) => item_at(items, position.to_int())
    (:call(call), :field(name)) => {
      if call.keywords.first_where(((keyword, _)) => keyword == name) is some((_, given)) {
        return [given]
      }

      row_type = call.callee.as_name() else return []
      some(:class(class)) =
        @file.first_where(each => each.names.has(row_type))?.meaning else return []
      item_at(call.arguments, class.members.find(name))
    }
    else => []
  }
}

fn item_at(items: [Expr], position: Int?) -> List<Expr> {
  if position is some(at) and items.get(at) is some(item) { [item] } else { [] }
}

fn is_spelled(key: Expr, source: Str) -> Bool {
  key == :other_constant(source) or (key.as_whole() is some(number) and "{number}" == source)
}

fn is_never_whole(value: Expr) -> Bool {
  match value {
    :other_number | :other_constant("None") | :attribute(_, "inf") => true
    :negative(_) | :binary(_, _, _) => value.children().any(part => is_never_whole(part))
    :call(call) => call.callee is :variable("float" | "Decimal" | "Fraction")
    else => false
  }
}
