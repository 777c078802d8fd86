// Finds a safe plan that assumes as little as it can about the arguments and the data.
//
// Many recursions only end for some inputs: `if n == 0` needs n >= 0, and `f(n - cut)` needs each
// cut to be at least 1. So this assumes all that might help, and then drops what wasn't needed.
import ./calls { Recursion, has_every_call }
import ./formula { Formula }
import ./layout
import ./limits { Limit }
import ./limits/ruled_out
import ./linear { Linear, constant }
import ./locals
import ./plan { Plan, SafePlan }
import ./prover
import ./refusal { Refusal }
import ./syntax { Definition, Function }
import ./variables { Variables }

// An upper limit on an argument is only used if there's no plan without it, or none that suits the
// file's constants. limits.stet says why. `file` has to be the user's own, with no stand-ins.
pub fn plan_for(function: Function, file: [Definition]) -> SafePlan {
  claim if succeeds { has_every_call(result.recursion, function) }

  found = limits.found_in(function)
  if not found.is_empty()
      and plan_without(function, found) is some(safe)
      and not ruled_out.by_file(safe, function, file) {
    return safe
  }

  plan_with_fewest_limits(function, found, file)
}

// Starts with all of the limits, and does without each in turn, unless that makes the plan useless.
fn plan_with_fewest_limits(function: Function, found: [Limit], file: [Definition]) -> SafePlan {
  claim if succeeds { has_every_call(result.recursion, function) }

  var safe = plan_as_written(function), ignored = List<Limit>()
  for limit in found {
    ignored.push(limit)
    if plan_without(function, ignored) is some(leaner)
        and (not ruled_out.by_file(leaner, function, file)
          or ruled_out.by_file(safe, function, file)) {
      safe = leaner
    } else {
      _ = ignored.pop()
    }
  }

  safe
}

fn plan_without(function: Function, ignored: [Limit]) -> SafePlan? {
  claim if result is some(safe) { has_every_call(safe.recursion, function) }

  plan_as_written(limits.without(function, ignored)) catch Refusal(_) { return none }
}

fn plan_as_written(function: Function) -> SafePlan {
  claim if succeeds { has_every_call(result.recursion, function) }

  changing = locals.changing_parameters(function)
  if changing.is_empty() {
    fail Refusal {
      line: function.first_line,
      reason: "no provable filling order: no argument changes between calls",
    }
  }

  recursion = calls.analyze(function, Variables.new(changing))
  generous = safe_plan(recursion, plausible_assumptions(recursion))
  with_least_trust(function, with_fewest_assumptions(generous))
}

fn safe_plan(recursion: Recursion, assumptions: [Formula]) -> SafePlan {
  SafePlan.of(layout.propose(recursion, assumptions), recursion) else fail Refusal {
    reason: "no provable filling order: the likeliest one couldn't be proved safe",
  }
}

fn at_least(sum: Linear, least: Int) -> Formula { :at_least(sum, constant(least)) }

// The guesses that stay true from call to call, with the first to give up at the end.
fn plausible_assumptions(recursion: Recursion) -> List<Formula> {
  variables = recursion.variables
  mentioned = Set.of(
    recursion.sites.flat_map(
      site => site.condition.variables() + site.target.flat_map(sum => sum.variables())
    )
  )
  amounts =
    mentioned.keys().filter(at => variables.is_fixed(at) and variables.role(at) is not :most(_))
  arguments = List.filled_by(variables.dimensions, at => Size(at))

  about_data = extended(recursion, [], signs(amounts))
  with_base_cases = extended(recursion, about_data, base_cases(recursion, about_data))
  all = extended(recursion, with_base_cases, signs(arguments))
  with_base_cases[about_data.size..] + about_data + all[with_base_cases.size..]
}

fn signs(positions: [Size]) -> List<Formula> {
  positions.flat_map(at => [at_least(linear.variable(at), 0), at_least(linear.variable(at), 1)])
}

// For each test such as `n == 0`, the guess that the calls come at it from one side.
fn base_cases(recursion: Recursion, assumed: [Formula]) -> List<Formula> {
  variables = recursion.variables
  gaps = recursion.sites.flat_map(site => nonzero_sums(site.condition)).filter(gap => {
    gap.variables().all(at => at < variables.dimensions or variables.is_fixed(at))
      and recursion.sites.any(site => {
        gap.substituted(site.target) is some(next)
          and not prover.implies(:all(assumed + [site.condition]), :at_least(next, copy gap))
      })
  })

  gaps.sorted_by(gap => gap.constant).reversed().map(gap => at_least(gap, 0))
}

// For each `a != b` inside the formula, both `a - b` and `b - a`.
fn nonzero_sums(formula: Formula) -> List<Linear> {
  match formula {
    :any([:above(a, b), :above(c, d)]) if a == d and b == c =>
      [a.minus(b), b.minus(a)].filter_map(sum => sum)
    :all(parts) | :any(parts) => parts.flat_map(part => nonzero_sums(part))
    :at_least(_, _) | :above(_, _) => []
  }
}

// Adds each guess that every call keeps true, unless it would rule out one of the calls.
fn extended(recursion: Recursion, assumed: [Formula], guesses: [Formula]) -> List<Formula> {
  var kept = copy assumed
  while guesses.first_where(guess => not kept.has(guess) and can_assume(recursion, kept, guess))
      is some(guess) {
    kept.push(guess)
  }

  kept
}

fn can_assume(recursion: Recursion, assumed: [Formula], guess: Formula) -> Bool {
  recursion.sites.all(site => {
    before: Formula = :all(assumed + [site.condition])
    given: Formula = :all([before, copy guess])
    guess.substituted(site.target) is some(next)
      and prover.implies(given, next)
      and (not prover.is_impossible(given) or prover.is_impossible(before))
  })
}

// Smaller is better. A loop whose bounds depend on an outer one's widens as it goes.
fn cost(plan: Plan) -> ((Int, Int), Int) {
  bounds = plan.loops.flat_map(each => each.lows + each.highs)
  (
    layout.reach_cost(plan.reach),
    bounds.count(sum => sum.variables().any(at => at < plan.loops.size)),
  )
}

fn with_fewest_assumptions(take safe: SafePlan) -> SafePlan {
  for assumption in reverse copy safe.plan.assumptions {
    others = safe.plan.assumptions.filter(other => other != assumption)
    leaner = safe_plan(safe.recursion, others) catch Refusal(_) { continue }
    if cost(leaner.plan) <= cost(safe.plan) { safe = leaner }
  }

  safe
}

// Data that the proof doesn't need, such as the prices, can then be floats or anything else.
fn with_least_trust(function: Function, take safe: SafePlan) -> SafePlan {
  for column in safe.recursion.variables.trusted() {
    var variables = copy safe.recursion.variables
    variables.distrust(column)
    recursion = calls.analyze(function, variables) catch Refusal(_) { continue }
    if SafePlan.of(safe.plan, recursion) is some(wider) { safe = wider }
  }

  safe
}
