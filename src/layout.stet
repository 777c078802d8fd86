// Proposes the loops for a recursion: their order, their directions, their bounds and the rows to
// keep. Nothing here has to be trusted, since plan.stet checks the proposal.
import ./calls { Recursion, Site }
import ./formula { Formula }
import ./linear { Linear, constant }
import ./plan { Loop, Plan }
import ./prover
import ./refusal { Refusal }
import ./variables { Variables }

pub fn propose(recursion: Recursion, assumptions: [Formula]) -> Plan {
  layout = Layout { recursion, assumptions: copy assumptions }
  var first_refusal: Refusal? = none
  for (rows, reach) in layout.outer_loops() {
    loops = layout.bounded(layout.ordered(rows)) catch Refusal(refusal) {
      first_refusal = first_refusal else refusal
      continue
    }

    return Plan { assumptions: copy assumptions, loops, reach }
  }

  fail first_refusal else no_order(recursion.sites)
}

// Smaller is better: a few rows, then a number that depends on the data, then all of them.
pub fn reach_cost(reach: List<Linear>?) -> (Int, Int) {
  options = reach else return (2, 0)
  if options is [only] and only.as_constant() is some(rows) { (0, rows) } else { (1, 0) }
}

type Layout { recursion: read Recursion, assumptions: List<Formula> }

const zero = constant(0)

fn no_order(sites: [Site]) -> Refusal {
  calls = Set.of(sites.map(site => "`{site.source}`")).keys().join(", ")
  Refusal {
    line: sites.first()?.line,
    reason: "no provable filling order: no argument is sure to keep moving one way in {calls}",
  }
}

fn Layout.given(self, site: Site) -> Formula { :all([:all(@assumptions), site.condition]) }

// Whether the loop would never reach the site's target after the cell that reads it.
fn Layout.never_leads(self, each: Loop, site: Site) -> Bool {
  each.lag(site.target) is some(lag) and prover.implies(@given(site), :at_least(lag, zero))
}

// The loops that could go outside these calls, which don't have their bounds yet.
fn Layout.possible_loops(self, sites: [Site], outer: [Loop]) -> List<Loop> {
  var found = List<Loop>()
  for argument in 0..@recursion.variables.dimensions {
    if outer.any(each => each.argument == argument) { continue }
    for is_rising in [true, false] {
      each = Loop { argument, is_rising, lows: [], highs: [] }
      if sites.all(site => @never_leads(each, site)) { found.push(each) }
    }
  }

  found
}

// The possible outermost loops with the rows that each has to keep, best first.
fn Layout.outer_loops(self) -> List<(Loop, List<Linear>?)> {
  sites = @recursion.sites
  loops = @possible_loops(sites, [])

  // An argument that could go either way never moves, so its one row would be the whole table.
  moving = loops.filter(each => loops.count(other => other.argument == each.argument) == 1)
  moving
    .map(each => (each, @reach_by_steps(each) else @reach(each)))
    .sorted_by(((_, reach)) => reach_cost(reach))
}

// The reach, if the data's longest step gives it with no help from a limit on the argument. Such a
// limit bounds the step too, but only by the table's own height. See limits.stet.
fn Layout.reach_by_steps(self, rows: Loop) -> List<Linear>? {
  variables = @recursion.variables
  sites = @recursion.sites.map(site => Site {
    ..site,
    condition: without_bounds(site.condition, rows.argument, variables),
  })

  recursion = Recursion { variables, sites }
  reach = try Layout { recursion, assumptions: @assumptions }.reach(rows)

  // Any other data would then have to be whole numbers too.
  steps = sites
    .flat_map(site => site.target[rows.argument].variables())
    .filter_map(at => variables.role(at).column())
  used = reach.flat_map(sum => sum.variables()).map(at => variables.role(at))
  is_by_steps = used.any(role => role is :most(_))
    and used.all(role => role.column() is some(column) and steps.has(column))
  if is_by_steps { reach } else { none }
}

// Leaves out each comparison of this argument with numbers that are fixed.
fn without_bounds(condition: Formula, argument: Size, variables: Variables) -> Formula {
  match condition {
    :all(parts) => :all(parts.map(part => without_bounds(part, argument, variables)))
    :any(parts) => :any(parts.map(part => without_bounds(part, argument, variables)))
    :at_least(_, _) | :above(_, _) => {
      unknown = condition.variables().filter(at => not variables.is_fixed(at))
      if unknown == [argument] { formula.anything } else { condition }
    }
  }
}

fn Layout.reach(self, rows: Loop) -> List<Linear>? {
  // What's assumed of the cell is left out, or the table's own height could pass for a reach.
  about_data =
    @assumptions.filter(each => each.variables().all(at => @recursion.variables.is_fixed(at)))
  var options = List<Linear>()
  for site in @recursion.sites {
    options.append(
      try @ceilings(:all([:all(copy about_data), site.condition]), try rows.lag(site.target))
    )
  }

  if options.is_empty() { none } else { @greatest(options) }
}

// Adds the inner loops. Each only has to suit the calls that the outer ones may leave in place.
fn Layout.ordered(self, rows: Loop) -> List<Loop> {
  var loops: List<Loop> = [rows], level = @level_calls(@recursion.sites, rows)
  while loops.size < @recursion.variables.dimensions {
    next = @possible_loops(level, loops).first() else fail no_order(level)
    level = @level_calls(level, next)
    loops.push(next)
  }

  if level.first() is some(site) {
    fail Refusal {
      line: site.line,
      reason: "no provable filling order: `{site.source}` may ask for the cell that's being filled",
    }
  }

  loops
}

// The calls that may leave this loop's argument as it is, narrowed to when they do.
fn Layout.level_calls(self, sites: [Site], each: Loop) -> List<Site> {
  narrowed = sites.map(site => {
    is_level = formula.equal(site.target[each.argument], linear.variable(each.argument))
    Site { ..site, condition: :all([site.condition, is_level]) }
  })

  narrowed.filter(site => not prover.is_impossible(@given(site)))
}

// One end of a loop. To treat both ends alike, a low end is the high end of the argument's
// negative.
data End { depth: Size, sign: Int }

// One end's bound may rest on another's, so this keeps going while any is found.
fn Layout.bounded(self, take loops: List<Loop>) -> List<Loop> {
  var open = List.filled_by(2 * loops.size, at => End {
    depth: Size(at / 2),
    sign: if at % 2 == 0 { 1 } else { -1 },
  })

  var known = List<Formula>()
  while open.first() is some(stuck) {
    (end, options) = first_found(open, each => @straight_bound(loops, each, known))
      else first_found(open, each => @slanted_bound(loops, each))
      else fail @no_bound(loops[stuck.depth], stuck.sign)

    edit each = loops[end.depth]
    bounds = options.filter_map(option => option.times(end.sign))
    if end.sign > 0 { each.highs = bounds } else { each.lows = bounds }
    here = Linear { coefficients: List.filled(each.argument, 0) + [end.sign] }
    known.push(:any(options.map(option => Formula.at_least(option, here))))
    open.retain(other => other != end)
  }

  loops
}

fn first_found(ends: [End], find: fn(End) -> List<Linear>?) -> (End, List<Linear>)? {
  for end in ends {
    if find(end) is some(options) { return (end, options) }
  }

  none
}

fn Layout.no_bound(self, each: Loop, sign: Int) -> Refusal {
  name = @recursion.variables.argument_name(each.argument)
  mover = @recursion.sites.first_where(site => {
    not @never_leads(
      Loop { argument: each.argument, is_rising: sign > 0, lows: [], highs: [] },
      site,
    )
  })

  Refusal {
    line: mover?.line,
    reason: "no provable filling order: nothing shows how {if sign > 0 { "high" } else { "low" }} `{name}` can go, so the table has no edge",
  }
}

// The start's own value, or a base case that's assumed, or the furthest that a call can go.
fn Layout.straight_bound(self, loops: [Loop], end: End, known: [Formula]) -> List<Linear>? {
  argument = loops[end.depth].argument
  here = try linear.variable(argument).times(end.sign)
  start = try @recursion.variables.start(argument).times(end.sign)

  var outward = List<(Formula, Linear)>()
  for site in @recursion.sites {
    there = try site.target[argument].times(end.sign)
    given: Formula = :all([:all(copy known), @given(site), :above(there, here)])
    if not prover.is_impossible(given) { outward.push((given, there)) }
  }

  if outward.is_empty() { return [start] }
  if @ceilings(:all(@assumptions + known), here) is some(assumed) { return @greatest(assumed) }

  var options: List<Linear> = [start]
  for (given, there) in outward { options.append(try @ceilings(given, there)) }
  @greatest(options)
}

// A bound that widens by a fixed step with each turn of an outer loop, as in Pascal's triangle.
fn Layout.slanted_bound(self, loops: [Loop], end: End) -> List<Linear>? {
  argument = loops[end.depth].argument
  outward = Loop { argument, is_rising: end.sign < 0, lows: [], highs: [] }
  [longest] = (try @reach(outward))[..] else return none
  step = try longest.as_constant()
  outer = try loops[..end.depth].first_where(each => @recursion.sites.all(site => {
    each.lag(site.target)?.times(step) is some(allowed)
      and outward.lag(site.target) is some(taken)
      and prover.implies(@given(site), :at_least(allowed, taken))
  }))

  rise = try @recursion.variables.start(outer.argument).minus(linear.variable(outer.argument))
  turns = try rise.times(if outer.is_rising { 1 } else { -1 })
  [try linear.combine(@recursion.variables.start(argument), end.sign, turns, step)]
}

// Sums of fixed variables, one of which is at least `sum` whenever `given` holds.
fn Layout.ceilings(self, given: Formula, sum: Linear) -> List<Linear>? {
  variables = @recursion.variables
  spare = variables.count()
  var options = List<Linear>()
  for facts in prover.cases(:all([given, :at_least(sum, linear.variable(spare))])) {
    limits = prover
      .projected(facts, at => at == spare or variables.is_fixed(at))
      .filter(fact => fact.coefficient(spare) == -1)
      .filter_map(fact => fact.plus(linear.variable(spare)))
    options.push_unique(try limits.min_by(limit => (limit.variables().size, limit.constant)))
  }

  options
}

// Drops each option that's never above another.
fn Layout.greatest(self, options: [Linear]) -> List<Linear> {
  given: Formula = :all(@assumptions)
  var kept = List<Linear>()
  for option in options {
    if kept.any(other => prover.implies(given, :at_least(other, copy option))) { continue }
    kept.retain(other => not prover.implies(given, :at_least(copy option, other)))
    kept.push(option)
  }

  kept
}
