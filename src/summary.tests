import ./runner { Run }
import ./samples { listed, plan_in }

const answered = Run { ending: :returned("1"), calls: 2, missed_reads: 0 }
pub const agreed = Trial { input: "f(1)", original: answered, looping: answered }

// The summary for a function that has no cache, and was given no `--with`.
pub fn report_on(safe: SafePlan, trials: [Trial]) -> List<Text> {
  lines(safe, Agreement.of(copy trials), left_out: [], stand_ins: [], had_cache: false)
}

// How many times the summary says that cells are skipped. `«x»` is a call that asks for x,
// kept within bounds so that any whole number has a plan.
fn skip_warnings(body: Str) -> Int {
  calls = body.replace("«", "f(max(0, min(n - 1, ").replace("»", ")), p)")
  safe = plan_in("def f(n, p):| if n < 1: return 1| {calls}")
  report_on(safe, [agreed]).count(line => line.contains("skips cells"))
}

const divisions = listed("""
  n // 2;  n % 3;  n >> 1;  n // K;  n % K;  n >> K;  n // -2;  (n - p[0]) // 2;  n * n % 7
  abs(n) // 2;  (n if p else 4) // 2;  n // 2 // K;  9 // (n // 2)
  """)

// Ways for the number `$` to become an argument.
const routes = listed("""
  «$»;  «n - 2 * ($) + 1»;  «-($) * n»;  «int(abs($))»;  «$ if p else 0»
  «(0, $)[n % 2]»;  «$» + «1 + ($)»;  «0» + «$»;  f(p=p, n=max(0, min(n - 1, $)))
  a = $| b = a| «b»;  a, b = 0, $| «b»;  a = 1| a += $| «a»;  a = 0| if p: a = $| «a»
  for a in (0, $): «a»;  [«a» for a in [k + ($) for k in range(3)]]
  """)

// Ways for it to be used without becoming one.
const detours = listed("""
  if $: «n»;  if ($) != 1: return 0| «n»;  «1 if $ else 2»;  ($) + «n»;  «n - p[$]»
  for k in range(1, ($) + 1): «n - k»;  a = $| [«k» for k in range(a, n, 2)]
  [«k» for k in range(n) if k == ($)];  [«k» for k, _ in enumerate(p[:$])]
  a = $| a = n - 2| «a»;  return «n»| «$»
  """)

test "an argument that's got by dividing one is warned of once, however it gets there" {
  expect skip_warnings(each(routes).replace("$", each(divisions))) == 1
}

test "an argument that's divided in place, or got by dividing another, is warned of" {
  expect skip_warnings(each("m = n| m //= 2| «m»", "m = n - 1| «m % 4»")) == 1
  expect skip_warnings("p = p % 2| f(n - 1, p)") == 1
  expect skip_warnings("f(n - 1, n % 2)") == 1
}

test "dividing only in a test, a loop's bounds, a subscript or the answer isn't warned of" {
  expect skip_warnings(each(detours).replace("$", each("n // 2", "n % K", "n >> 1"))) == 0
}

test "dividing something other than a changing argument isn't warned of" {
  expect skip_warnings(
    each(routes).replace("$", each("K // 2", "p[n] % 3", "len(p) >> 1", "9 % n"))
  ) == 0
}

type Looping = agrees | agrees_without_table | raises_alike | never_ends

test "the summary counts just the inputs that both finished, and names the first that wasn't" (
  outcomes: List<Looping>,
) {
  raised = Run { ..answered, ending: :raised("ValueError") }
  trials = List.filled_by(outcomes.size, at => {
    trial = Trial { ..agreed, input: "g({at})" }
    match outcomes[at] {
      :agrees => trial
      :agrees_without_table => Trial { ..trial, looping: Run { ..answered, calls: 0 } }
      :raises_alike => Trial { ..trial, original: raised, looping: raised }
      :never_ends => Trial { ..trial, looping: Run { ..answered, ending: :unfinished } }
    }
  })

  safe = plan_in("def f(n): return n < 1 or f(n - 1)")
  report = report_on(safe, trials + [agreed])
  finished = 1 + outcomes.count(outcome => outcome is not :never_ends)
  telling = 1 + outcomes.count(outcome => outcome is :agrees)
  expect report[3].ends_with("all {finished} inputs, of which {telling} put the table to work")
  if outcomes.find(:never_ends) is some(at) {
    expect report[4..] is [warning] and warning.contains("too slow to compare on g({at}),")
  } else {
    expect report.size == 4
  }
}
