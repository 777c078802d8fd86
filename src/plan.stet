// How a table is filled, and the check that every read of it is safe. A plan may come from
// anywhere, but only a SafePlan can be written out as Python.
import ./calls { Recursion, Site }
import ./formula { Formula, holds }
import ./linear { Linear, Point, moved, value }
import ./prover
import ./variables { Variables }

// Runs one changing argument over every number from the least of `lows` to the most of `highs`.
pub data Loop { argument: Size, is_rising: Bool, lows: List<Linear>, highs: List<Linear> }

pub data Plan {
  // Comparisons that the start must meet for a table to be used. Cells that don't are skipped.
  assumptions: List<Formula>,

  // The first loop is the outermost, and each of its turns fills one row.
  loops: List<Loop>,

  // A row is discarded once it's further behind than the most of these. With none, it never is.
  reach: List<Linear>?,
}

// The variables that it mentions, once each.
pub fn Plan.variables(self) -> List<Size> {
  Set.of(@cells().variables() + (@reach else []).flat_map(sum => sum.variables())).keys()
}

// In these definitions, a point stands for the cell that its first variables name.
spec fn is_in_table(plan: Plan, cell: Point) -> Bool {
  meets_assumptions(plan, cell) and every each in plan.loops { is_visited(each, cell) }
}

spec fn meets_assumptions(plan: Plan, cell: Point) -> Bool {
  every assumption in plan.assumptions { holds(assumption, cell) }
}

spec fn is_visited(each: Loop, cell: Point) -> Bool {
  (any low in each.lows { value(low, cell) <= cell.at(each.argument) })
    and any high in each.highs { cell.at(each.argument) <= value(high, cell) }
}

// How many turns of this loop it takes to get from one cell to the other.
spec fn turns(each: Loop, from: Point, to: Point) -> Int {
  rise = to.at(each.argument) - from.at(each.argument)
  if each.is_rising { rise } else { -rise }
}

spec fn is_filled_before(loops: [Loop], earlier: Point, later: Point) -> Bool {
  if loops.size == 0 { return false }
  gap = turns(loops[0], earlier, later)
  gap > 0 or (gap == 0 and is_filled_before(loops[1..], earlier, later))
}

spec fn is_still_kept(plan: Plan, earlier: Point, later: Point) -> Bool {
  rows = plan.reach else return true
  plan.loops.size > 0
    and any most in rows { turns(plan.loops[0], earlier, later) <= value(most, later) }
}

// Whenever a cell of the table makes this call, the cell that it reads is in the table, has been
// filled, and hasn't been discarded.
spec fn reads_safely(plan: Plan, site: Site) -> Bool {
  every cell: Point {
    if is_in_table(plan, cell) and holds(site.condition, cell) {
      is_in_table(plan, moved(cell, site.target))
        and is_filled_before(plan.loops, moved(cell, site.target), cell)
        and is_still_kept(plan, moved(cell, site.target), cell)
    }
  }
}

// The start's own cell is in the table, and in the last row, which is never discarded.
spec fn keeps_answer(plan: Plan) -> Bool {
  count = plan.loops.size
  if count == 0 { return false }
  rows = plan.loops[0]
  ends = if rows.is_rising { rows.highs } else { rows.lows }
  every cell: Point {
    is_start = every at in 0..count { cell.at(at) == cell.at(count + at) }
    if is_start and meets_assumptions(plan, cell) {
      is_in_table(plan, cell) and every end in ends { value(end, cell) == cell.at(rows.argument) }
    }
  }
}

// Otherwise two cells could share a place in the table, or one could be filled twice.
spec fn has_one_loop_each(plan: Plan, dimensions: Int) -> Bool {
  plan.loops.size == dimensions and every argument in 0..dimensions {
    any each in plan.loops { each.argument == argument }
  }
}

pub type SafePlan { pub readonly plan: Plan, pub readonly recursion: Recursion }
  claim every site in @recursion.sites { reads_safely(@plan, site) }
  claim keeps_answer(@plan)
  claim has_one_loop_each(@plan, @recursion.variables.dimensions)

// It's none if the plan can't be proved safe.
pub fn SafePlan.of(plan: Plan, recursion: Recursion) -> SafePlan? {
  claim if result is some(safe) {
    safe.plan == plan and safe.recursion.sites == recursion.sites
  }

  if not can_be_run(plan, recursion.variables) or not proves_answer_kept(plan) { return none }
  for site in recursion.sites {
    if not proves_safe_read(plan, site) { return none }
  }

  SafePlan { plan, recursion }
}

// Each argument has one loop, and no value is used before it's known.
fn can_be_run(plan: Plan, variables: Variables) -> Bool {
  claim if result { has_one_loop_each(plan, variables.dimensions) }

  arguments = plan.loops.map(each => each.argument)
  if arguments.sorted() != List.filled_by(variables.dimensions, at => Size(at)) { return false }

  for depth, each in plan.loops {
    used = (each.lows + each.highs).flat_map(sum => sum.variables())
    if not are_known(used, variables, arguments[..depth]) { return false }
  }

  are_known(Formula.all(plan.assumptions).variables(), variables, arguments)
    and are_known((plan.reach else []).flat_map(sum => sum.variables()), variables, [])
}

fn are_known(used: [Size], variables: Variables, outer: [Size]) -> Bool {
  used.all(each => variables.is_fixed(each) or outer.has(each))
}

fn proves_safe_read(plan: Plan, site: Site) -> Bool {
  claim if result { reads_safely(plan, site) }

  table = plan.cells()
  given: Formula = :all([table, site.condition])
  target_in_table = table.substituted(site.target) else return false
  earlier = filled_before(plan.loops, site.target) else return false
  kept = still_kept(plan, site.target) else return false
  prover.implies(given, target_in_table)
    and prover.implies(given, earlier)
    and prover.implies(given, kept)
}

fn proves_answer_kept(plan: Plan) -> Bool {
  claim if result { keeps_answer(plan) }

  rows = plan.loops.first() else return false
  count = plan.loops.size
  is_start =
    List.filled_by(count, at => formula.equal(linear.variable(at), linear.variable(count + at)))
  ends = if rows.is_rising { rows.highs } else { rows.lows }
  is_last = ends.map(end => formula.equal(end, linear.variable(rows.argument)))
  prover.implies(
    :all([:all(is_start), :all(plan.assumptions)]),
    :all([plan.cells(), :all(is_last)]),
  )
}

// True of the cells that the table has.
pub fn Plan.cells(self) -> Formula {
  claim every cell: Point { holds(result, cell) == is_in_table(self, cell) }

  :all([:all(@assumptions), :all(@loops.map(each => each.cells()))])
}

pub fn Loop.cells(self) -> Formula {
  claim every cell: Point { holds(result, cell) == is_visited(self, cell) }

  argument = linear.variable(@argument)
  :all([
    :any(@lows.map(low => Formula.at_least(argument, low))),
    :any(@highs.map(high => Formula.at_least(high, argument))),
  ])
}

// How many turns of the loop the target is behind the cell that reads it.
pub fn Loop.lag(self, target: [Linear]) -> Linear? {
  claim if result is some(lag) {
    every cell: Point { value(lag, cell) == turns(self, moved(cell, target), cell) }
  }

  here = linear.variable(@argument)
  there = try here.substituted(target)
  if @is_rising { here.minus(there) } else { there.minus(here) }
}

fn filled_before(loops: [Loop], target: [Linear]) -> Formula? {
  claim if result is some(earlier) {
    every cell: Point {
      holds(earlier, cell) == is_filled_before(loops, moved(cell, target), cell)
    }
  }

  if loops.is_empty() { return :any([]) }
  lag = try loops[0].lag(target)
  inner = try filled_before(loops[1..], target)
  zero = linear.constant(0)
  :any([:above(lag, zero), :all([formula.equal(lag, zero), inner])])
}

fn still_kept(plan: Plan, target: [Linear]) -> Formula? {
  claim if result is some(kept) {
    every cell: Point {
      holds(kept, cell) == is_still_kept(plan, moved(cell, target), cell)
    }
  }

  rows = plan.reach else return formula.anything
  lag = try (try plan.loops.first()).lag(target)
  :any(rows.map(most => Formula.at_least(most, lag)))
}
