// Upper limits: the checks that reject an argument for being too large, as
// `if n > LIMIT: raise ...` does.
//
// A limit would do for a table's edge or its rows, but is usually far beyond what's needed. So it's
// kept out of the plan where it can be, though the body that's written out still checks it:
// 1. `found_in` finds the limits, and `without` hides some from the planner.
// 2. `planner.plan_for` plans with as many of them hidden as it can. It leaves one in if there's no
//    plan without it, or if `ruled_out.by_file` says that the file's own data could never use that
//    plan.
// 3. `Layout.reach_by_steps` stops one that's left in from setting the rows to keep. It does the
//    same for a test that returns, which is a base case and is never hidden.
// 4. `Writer.limit_shortcut` has a call that's over a limit raise its error before any table is
//    made.
import ./locals
import ./syntax { Expr, Function, Statement }

// A comparison in the test of an `if`, and the side of it that isn't the argument.
pub data Limit { comparison: Expr, bound: Expr }

// The one that's likeliest to be the largest comes first.
pub fn found_in(function: Function) -> List<Limit> {
  changing = locals.changing_parameters(function)
  search = Search { function, arguments: changing + locals.worked_out_from(function, changing) }
  search.block(function.body).sorted_by(limit => {
    is_size = limit.bound is :call(_)
    (is_size, -(limit.bound.as_whole() else 0))
  })
}

// The function as the planner should see it, in which nothing is learned from these limits.
pub fn without(function: Function, limits: [Limit]) -> Function {
  Function { ..function, body: block_without(function.body, limits) }
}

fn block_without(statements: [Statement], limits: [Limit]) -> List<Statement> {
  statements.map(statement => Statement {
    line: statement.line,
    action: match statement.action {
      :branch(test, first, second) => :branch(
        test_without(test, limits),
        block_without(first, limits),
        block_without(second, limits),
      )
      :for_each(target, source, body, afterward) =>
        :for_each(target, source, block_without(body, limits), block_without(afterward, limits))
      else => statement.action
    },
  })
}

// A hidden comparison could go either way. The planner knows nothing of such a number, not even
// whether it's 0, so it follows both branches and learns nothing in either.
const unknown_outcome: Expr = :other_number

fn test_without(test: Expr, limits: [Limit]) -> Expr {
  match test {
    :opposite(inner) => :opposite(test_without(inner, limits))
    :all_of(parts) => :all_of(parts.map(part => test_without(part, limits)))
    :any_of(parts) => :any_of(parts.map(part => test_without(part, limits)))
    else => if limits.any(limit => limit.comparison == test) { unknown_outcome } else { test }
  }
}

// The arguments are the changing ones, and the variables that are worked out from them.
type Search { function: read Function, arguments: List<Text> }

fn Search.block(self, statements: [Statement]) -> List<Limit> {
  var found = List<Limit>()
  for at, statement in statements {
    match statement.action {
      :branch(test, if_true, if_false) => {
        rest = statements[at + 1..]
        ends_in_error = if_false.is_empty() and rest.last() is some(last) and raises(last)
        if @rejects(if_true) { found.append(@test(test, true)) }
        if @rejects(if ends_in_error { rest } else { if_false }) {
          found.append(@test(test, false))
        }

        found.append(@block(if_true) + @block(if_false))
      }
      :for_each(_, _, body, afterward) => found.append(@block(body) + @block(afterward))
      else => {}
    }
  }

  found
}

fn raises(statement: Statement) -> Bool { statement.action is :stop([_, ..]) }

// Whether they're there to raise an error, and not to give an answer.
fn Search.rejects(self, statements: [Statement]) -> Bool {
  all = syntax.flattened(statements)
  all.any(each => raises(each))
    and not all.any(each => each.action is :give_back(_))
    and Function { ..@function, body: copy statements }.recursive_calls().is_empty()
}

// The limits in a test that rejects the call when it has this outcome.
fn Search.test(self, test: Expr, outcome: Bool) -> List<Limit> {
  match test {
    :opposite(inner) => @test(inner, not outcome)
    :all_of(parts) | :any_of(parts) => parts.flat_map(part => @test(part, outcome))
    :compare(relation, left, right) => {
      is_left = left.depends_on(@arguments)
      if is_left == right.depends_on(@arguments) { return [] }
      argument = if is_left { left } else { right }
      bound = if is_left { right } else { left }
      rejects_large = match relation {
        :greater | :at_least => outcome == is_left
        :less | :at_most => outcome != is_left
        :equal | :unequal => outcome == (relation is :equal) and @rises(argument)
        :member | :not_member => outcome == (relation is :not_member)
          and bound is :call(call)
          and call.callee == :variable("range")
      }

      if rejects_large { [Limit { comparison: test, bound }] } else { [] }
    }
    else => []
  }
}

// Whether a recursive call adds to it, and so would come at a number from below.
fn Search.rises(self, argument: Expr) -> Bool {
  @function.recursive_calls().flat_map(call => Expr.call(call).children()).any(passed => {
    passed is :binary(:add, left, right) and (left == argument or right == argument)
  })
}
