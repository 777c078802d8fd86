// Proves formulas for all whole numbers, by splitting cases and eliminating variables (the
// Fourier-Motzkin method). It may miss a proof, but it never finds a wrong one. A *fact* is a sum
// that's known to be at least 0.
import ./formula { Formula, holds }
import ./linear { Linear, Point, value }

// Both searches can grow exponentially. Past these sizes, the answer is "not proved".
const max_facts = 400
const max_cases = 5_000

spec fn all_hold(facts: [Linear], point: Point) -> Bool {
  every fact in facts { value(fact, point) >= 0 }
}

pub fn implies(given: Formula, goal: Formula) -> Bool {
  claim if result {
    every point: Point {
      if holds(given, point) { holds(goal, point) }
    }
  }

  is_impossible(:all([given, goal.negated()]))
}

pub fn is_impossible(formula: Formula) -> Bool {
  claim if result {
    every point: Point { not holds(formula, point) }
  }

  var cases_left: Size = max_cases
  refutes(Case {}, formula, edit cases_left)
}

// What's assumed so far: some facts, and some "or"s that haven't been split yet.
type Case { facts: List<Linear> = [], choices: List<Formula> = [] }

spec fn Case.fits(self, point: Point) -> Bool {
  all_hold(@facts, point) and every choice in @choices { holds(choice, point) }
}

fn Case.assume(edit self, formula: Formula) {
  claim every point: Point {
    if (old self).fits(point) and holds(formula, point) { @fits(point) }
  }

  match formula {
    :all(parts) => for part in parts { @assume(part) }
    :any(_) => @choices.push(formula)
    :at_least(_, _) | :above(_, _) => if formula.as_fact() is some(fact) { @facts.push(fact) }
  }
}

fn refutes(take case: Case, formula: Formula, edit cases_left: Size) -> Bool {
  claim if result {
    every point: Point { not ((old case).fits(point) and holds(formula, point)) }
  }

  if cases_left == 0 { return false }
  cases_left -= 1
  case.assume(formula)
  if is_contradictory(case.facts) { return true }

  // The latest choice comes from the goal, or else from the test that's nearest to it.
  some(:any(options)) = case.choices.pop() else return false
  for at, option in options {
    invariant every point: Point {
      if case.fits(point) {
        every before in 0..at { not holds(options[before], point) }
      }
    }

    if not refutes(copy case, option, edit cases_left) { return false }
  }

  true
}

pub fn is_contradictory(facts: [Linear]) -> Bool {
  claim if result {
    every point: Point { not all_hold(facts, point) }
  }

  var left = copy facts
  loop {
    // Eliminating a variable never loses a solution, so if none is left, there never was one.
    invariant every point: Point {
      if all_hold(facts, point) { all_hold(left, point) }
    }

    if left.any(fact => fact.coefficients.is_empty() and fact.constant < 0) { return true }
    variable = easiest_variable(left, _ => true) else return false
    left = eliminated(left, variable)
  }
}

// What follows from the facts about just the variables that `is_kept` accepts.
pub fn projected(facts: [Linear], is_kept: fn(Size) -> Bool) -> List<Linear> {
  var left = copy facts
  while easiest_variable(left, each => not is_kept(each)) is some(variable) {
    left = eliminated(left, variable)
  }

  left
}

// The variable whose elimination adds the fewest facts. One with large coefficients on both sides
// goes last, since eliminating it forgets that it's a whole number.
fn easiest_variable(facts: [Linear], is_allowed: fn(Size) -> Bool) -> Size? {
  mentioned = Set.of(facts.flat_map(fact => fact.variables())).keys().filter(is_allowed)
  mentioned.min_by(variable => {
    below = facts.count(fact => fact.coefficient(variable) > 0)
    above = facts.count(fact => fact.coefficient(variable) < 0)
    is_lossy = facts.any(fact => fact.coefficient(variable) > 1)
      and facts.any(fact => fact.coefficient(variable) < -1)
    (is_lossy, below * above - below - above)
  })
}

// Keeps the facts that don't mention the variable, and cancels it from each pair of the others.
fn eliminated(facts: [Linear], variable: Size) -> List<Linear> {
  claim every point: Point {
    if all_hold(facts, point) { all_hold(result, point) }
  }

  var kept = facts.filter(fact => fact.coefficient(variable) == 0)
  for below in facts {
    if below.coefficient(variable) <= 0 { continue }
    for above in facts {
      if kept.size >= max_facts { return kept }
      fact = canceled(below, above, variable) else continue
      if not kept.any(
        known => known.coefficients == fact.coefficients and known.constant <= fact.constant
      ) {
        kept.push(fact)
      }
    }
  }

  kept
}

fn canceled(below: Linear, above: Linear, variable: Size) -> Linear? {
  claim if result is some(fact) {
    every point: Point {
      if value(below, point) >= 0 and value(above, point) >= 0 { value(fact, point) >= 0 }
    }
  }

  below_times = try above.coefficient(variable).checked_mul(-1)
  above_times = below.coefficient(variable)
  if below_times <= 0 or above_times <= 0 { return none }
  (try linear.combine(below, below_times, above, above_times)).tightened()
}

const max_listed_cases = 256

// Lists of facts, one of which holds whenever the formula does. If there would be too many, some
// "or"s are ignored.
pub fn cases(formula: Formula) -> List<List<Linear>> {
  var whole = Case {}, found = List<List<Linear>>()
  whole.assume(formula)
  var pending: List<Case> = [whole]
  while pending.pop() is some(next) {
    var case = next
    if is_contradictory(case.facts) { continue }
    if case.choices.pop() is some(:any(options)) and found.size + pending.size < max_listed_cases {
      for option in options {
        var narrower = copy case
        narrower.assume(option)
        pending.push(narrower)
      }
    } else {
      found.push(case.facts)
    }
  }

  found
}
