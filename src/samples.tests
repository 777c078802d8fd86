// Helpers for tests that start from Python source.
import ./calls
import ./definitions
import ./locals
import ./plan { SafePlan }
import ./planner
import ./reader { Reader }
import ./runner { Job, Run, Runner }
import ./syntax { Function, Module }
import ./variables

// In a test's source, `|` stands for a line break, so that a small case fits on one line.
pub fn unfolded(source: Str) -> Text { source.replace("|", "\n") }

pub fn parse(source: Str) -> Module { Reader.parse(unfolded(source)) }

// The ways to declare a row type `Cut`, whose fields are `length` and `price`.
pub const row_types = [
  "from typing import NamedTuple|class Cut(NamedTuple):| 'Doc'| length: int| price: float = 1",
  "import typing as t|class Cut(t.NamedTuple): length: print('never'); price: 'float' = 1",
  "from typing import NamedTuple|Cut = NamedTuple('Cut', [('length', int), ('price', print())])",
  "from collections import namedtuple|Cut = namedtuple('Cut', 'length, price', defaults=[1])",
  "import collections|Cut = collections.namedtuple('Row', field_names=['length', 'price'])",
  "from dataclasses import dataclass|@dataclass|class Cut:| length: int| price: float = 1| pass",
  "import dataclasses as d|@d.dataclass(frozen=True, slots=True)|class Cut: length: int; price: int",
  "from dataclasses import dataclass as row, field|@row()|class Cut:| length: int| price: int = field(default_factory=int, repr=False)",
]

// Splits a block of text at each `;` and line break.
pub fn listed(text: Str) -> List<Text> {
  text.lines().flat_map(line => line.split(';').map(each => copy each.trim()))
}

pub fn function_in(source: Str) -> Function { definitions.recursive_function(parse(source), none) }

pub fn plan_in(source: Str) -> SafePlan {
  module = parse(source)
  planner.plan_for(definitions.recursive_function(module, none), module.definitions)
}

pub fn recursion_in(source: Str) -> calls.Recursion {
  function = function_in(source)
  calls.analyze(function, variables.Variables.new(locals.changing_parameters(function)))
}

// The program isn't unfolded, since a looping version can have a `|` of its own.
pub fn job(
  program: Str,
  inputs: [Text] = [],
  watched: Str = "",
  max_lines_each: Int = 1_000_000,
  max_lines_in_all: Int = 1_000_000,
  max_frames: Int = 200,
) -> Job {
  Job { program, inputs: copy inputs, watched, max_lines_each, max_lines_in_all, max_frames }
}

pub fn runs_of(job: Job) -> List<Run> {
  :ok(runs) = Runner.run(job) else panic("the program loads")
  runs
}

pub fn run_of(program: Str, input: Str, watched: Str = "") -> Run {
  runs_of(job(program, [input], watched))[0]
}
