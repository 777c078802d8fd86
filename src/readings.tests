// The proofs take calls.stet's reading of a function as given. This runs one cell of a made-up
// function in Python, and checks that the reading allows each call that the cell really makes.
import random
import ./calls { Recursion }
import ./definitions
import ./formula { Formula }
import ./linear { constant, variable }
import ./prover
import ./purity
import ./refusal { Refusal }
import ./samples { listed, runs_of, unfolded }
import ./spelling
import ./variables { Variables }

// `<test>` stands for any form of that kind. Nesting is ended by taking one of the first `leaves`.
table Kind | leaves: Int | forms: Str {
  number   | 9           | number_forms
  test     | 5           | test_forms
  items    | 6           | items_forms
  clause   | 3           | clause_forms
  step     | 2           | step_forms
}

const number_forms = """
  n;  n;  j;  k;  0;  1;  3;  -2;  K;  len(p);  len(d);  p[0];  p[-1];  q[1][0];  len(q[0])
  (<number> + <number>);  (<number> - <number>);  (<number> * <number>);  (<number> * -2);  -<number>
  (<number> // 2);  (<number> // -2);  (<number> // <number>);  (<number> >> 1);  (<number> << 1)
  (<number> % 3);  (<number> % -3);  (<number> % <number>);  abs(<number>);  int(<number>)
  min(<number>, <number>);  max(<number>, <number>, 1);  (<number> if <test> else <number>)
  p[<number> % len(p)];  d[<number>];  q[<number> % 2][1];  (1, 4, <number>)[<number> % 3]
  (<number>, 5)[1];  (<number>, 5)[-1];  \{0: 4, 1: 2}[<number> % 2];  len([1, <number>]);  len(p[<number>:])
  r[0].a;  r[<number> % 2].b;  len(r[1].c);  r[<number> % 2].c[0]
  len([1, *p]);  len(\{1, <number>});  max(<items>);  max(1, <number>, key=lambda k: -k)
  """

const test_forms = """
  <number> < <number>;  <number> <= <number>;  <number> > <number>;  <number> >= <number>
  <number> == <number>;  <number> != <number>;  <number> < <number> <= <number>;  <number>;  p
  (not <test>);  (<test> and <test>);  (<test> or <test>);  <number> / 2 > 1
  <number> in <items>;  <number> not in <items>;  <number> in (<number>, 0.5);  d.get(<number>) is None
  """

const items_forms = """
  p;  d;  (1, <number>);  range(<number>);  range(<number>, <number>);  range(<number>, <number>, -1)
  range(<number>, <number>, <number>);  range(<number>, 6, 2);  d.keys();  d.values();  p[<number>:]
  r[<number> % 2].c;  [x.a for x in r if x.b < <number>]
  sorted(<items>);  [<number>, *p];  [<number> for <clause> if <test>];  \{<number>: 7 for <clause>}
  """

const clause_forms = """
  k in <items>;  j in <items>;  j, k in q;  j, k in d.items();  k, *j in q;  k in reversed(p)
  j, k in enumerate(<items>);  j, k in enumerate(p, <number>);  j, k in enumerate(p[:<number>], start=1)
  j, k in enumerate(p[:<number>:-1]);  j, k in zip(<items>, <items>);  j, k in ((1, n), (<number>, 2))
  k in (<number> for <clause>);  *_, k in ((1, 2, 3), (4, 5, n))
  """

const step_forms = """
  <call>;  k = <number>;  n = n - <number>;  n -= 2;  j, k = <number>, <number>;  j, k = k, j;  j, k = q[<number> % 2]
  j, k = (1, n) if <test> else (<number>, 0);  if <test>: return 0;  assert <test> or 1
  if <test>:<block>;  if <test>:<block>|else:<block>;  <call> if <test> else <call>
  <test> and <call>;  <test> or <call>;  for <clause>:<block>|  <call>;  for <clause>:<block>|else:<block>
  for <clause>:|  if <test>: break|  <call>;  for <clause>:|  if <test>: continue|  <call>|  j = <number>
  [<call> for <clause> if <test>];  [0 for <clause> if [<call>] for <clause> if [<call>]]
  max(<items>, key=lambda k: <call>);  sorted(<items>, key=lambda k: <call>, reverse=True)
  a = [1, n]|if <test>: a[0] = 5|f(a[0], 0);  a = b = [1]|a += [n]|f(len(b), 0)
  """

// The last has what a plan's assumptions would rule out, since a reading has to hold without them.
const data_sets = [
  "K = 2|p = [2, 1, 3]|d = \{1: 2, 3: 5, 2: 1}|q = [(1, 5), (3, 2)]|r = [R(2, 1, [3]), R(1, 4, [1, 2])]",
  "K = 3|p = [4]|d = \{2: 2.5, 1: 1}|q = [(2, 0.5), (2, 7)]|r = [R(3, 0.5, [2.5]), R(1, 2, [1])]",
  "K = -1|p = [0, -2, 5, 0]|d = \{0: -1, -1: 3}|q = [(0, 1), (-3, 0)]|r = [R(0, -1, []), R(-2, 3, [0, -4])]",
]

type Maker { rng: random.Rng, calls: Int = 0 }

// Each call passes a `tag` of its own, which tells the sites apart.
fn Maker.filled(edit self, form: Str, depth: Int) -> Text {
  var text = copy form
  for kind in Kind.all.reversed() {
    text = replaced(text, "<{kind.name}>", () => @made(kind, depth))
  }

  text = replaced(text, "<block>", () => "|{@made(:step, depth)}".replace("|", "|  "))
  replaced(text, "<call>", () => {
    @calls += 1
    tag = @calls
    "f({@made(:number, @rng.between(0, 2))}, {tag})"
  })
}

fn replaced(text: Str, hole: Str, fill: fn() -> Text) -> Text {
  (before, some(after)) = text.cut_text(hole) else return text
  filling = fill()
  before + filling + replaced(after, hole, fill)
}

fn Maker.made(edit self, kind: Kind, depth: Int) -> Text {
  forms = listed(kind.forms)
  @filled(forms[@rng.below(if depth > 0 { forms.size } else { kind.leaves })], depth - 1)
}

fn made_up_file(seed: u64) -> Text {
  var maker = Maker { rng: random.new(seed) }

  // Setting `n` makes it a changing argument, even if every call passes it along.
  body = maker.filled("|n, j, k = n, 1, 2|<step>|<call>", 2).replace("|", "|  ")
  "from collections import namedtuple|R = namedtuple('R', 'a b c')|{data_sets[Int(seed % 3)]}|def f(n, tag):{body}"
}

// `asked(n)` runs one cell, and gives `tag:n` for each call that it made, up to any error.
const recorder = """
  cell = f
  def f(n, tag):
    made[f'\{tag}:\{n}'] = None
    return 0
  def asked(n):
    global made
    made = \{}
    try: cell(n, 0)
    except Exception: pass
    return ' '.join(made)
  """

// What each expression gives, or "" if it raises an error.
fn evaluated(file: Str, inputs: [Text]) -> List<Text> {
  program = "{unfolded(file)}\n{recorder}"
  runs = runs_of(samples.job(program, inputs, max_lines_each: 10_000, max_frames: 50))
  runs.map(run => if run.ending is :returned(text) { copy text.trim_chars("'") } else { "" })
}

// The reading that trusts just the data that's whole numbers. It's none if that's refused.
fn reading_of(file: Str) -> Recursion? {
  module = samples.parse(file)
  function = definitions.recursive_function(module, none)
  _ = purity.check(module, function, rows: [])
  var variables = (calls.analyze(function, Variables.new(["n", "tag"])) catch Refusal(refusal) {
    expect refusal.reason.ends_with("isn't known to be a whole number")
    return none
  }).variables

  columns = variables.trusted()
  tests = columns.map(column => "all(type(x) is int for x in [{spelling.place(column, "x")}])")
  for at, is_whole in evaluated(file, tests) {
    if is_whole != "True" { variables.distrust(columns[at]) }
  }

  calls.analyze(function, variables) catch Refusal(_) { return none }
}

// Gives each variable that's fixed by the data its real value.
fn facts_about_data(file: Str, variables: Variables) -> List<Formula> {
  sources = List.filled_by(variables.count(), at => match variables.role(Size(at)) {
    _ if not variables.is_fixed(Size(at)) => "None"
    :read(place) => spelling.place(place, "x")
    :least(column) => "min([{spelling.place(column, "x")}], default=1)"
    :most(column) => "max([{spelling.place(column, "x")}], default=1)"
    else => "None"
  })

  var facts = List<Formula>()
  for at, text in evaluated(file, sources) {
    if text.to_int() is some(number) { facts.push(formula.equal(variable(at), constant(number))) }
  }

  facts
}

// Returns how many real calls were checked.
fn check_reading(file: Str) -> Int {
  recursion = reading_of(file) else return 0
  about_data = facts_about_data(file, recursion.variables)
  cells = [-3, -1, 0, 1, 2, 3, 6]
  var checked = 0
  for at, asked in evaluated(file, cells.map(n => "asked({n})")) {
    for call in asked.words() {
      if not is_allowed(recursion, about_data, cells[at], call) {
        panic("the reading rules out the call {call} at n = {cells[at]}, in {file}")
      }

      checked += 1
    }
  }

  checked
}

fn is_allowed(recursion: Recursion, about_data: [Formula], n: Int, call: Str) -> Bool {
  [tag, target] = call.split(':').filter_map(part => part.to_int())[..] else return false
  recursion.sites.any(
    site => site.target[1] == constant(tag)
      and not prover.is_impossible(
        :all(
          about_data + [
            formula.equal(variable(0), constant(n)),
            formula.equal(site.target[0], constant(target)),
            site.condition,
          ]
        )
      )
  )
}

test "the reading allows every call that Python makes, in most of 4,000 functions" {
  set_time_limit(300s)
  var with_calls = 0
  for seed in 0..4_000 {
    if check_reading(made_up_file(u64(seed))) > 0 { with_calls += 1 }
  }

  expect with_calls > 2_000
}

// `stet test src/readings.tests --for 5m` tries more.
test "the reading allows every call that Python makes, for any seed" (seed: u64) {
  _ = check_reading(made_up_file(seed))
}
