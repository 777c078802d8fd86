// Helpers for tests that start from Python source.
import ./calls
import ./definitions
import ./locals
import ./reader { Reader }
import ./syntax { Function, Module }
import ./variables

// Reads source in which `|` stands for a line break, so that a small case fits on one line.
pub fn parse(source: Str) -> Module { Reader.parse(source.replace("|", "\n")) }

// The ways to declare a row type `Cut`, whose fields are `length` and `price`.
pub const row_types = [
  "from typing import NamedTuple|class Cut(NamedTuple):| 'Doc'| length: int| price: float = 1",
  "import typing as t|class Cut(t.NamedTuple): length: print('never'); price: 'float' = 1",
  "from typing import NamedTuple|Cut = NamedTuple('Cut', [('length', int), ('price', print())])",
  "from collections import namedtuple|Cut = namedtuple('Cut', 'length, price', defaults=[1])",
  "import collections|Cut = collections.namedtuple('Row', field_names=['length', 'price'])",
  "from dataclasses import dataclass|@dataclass|class Cut:| length: int| price: float = 1| pass",
  "import dataclasses as d|@d.dataclass(frozen=True, slots=True)|class Cut: length: int; price: int",
  "from dataclasses import dataclass as row, field|@row()|class Cut:| length: int| price: int = field(default_factory=int, repr=False)",
]

// Splits a block of text at each `;` and line break.
pub fn listed(text: Str) -> List<Text> {
  text.lines().flat_map(line => line.split(';').map(each => copy each.trim()))
}

pub fn function_in(source: Str) -> Function { definitions.recursive_function(parse(source), none) }

pub fn recursion_in(source: Str) -> calls.Recursion {
  function = function_in(source)
  calls.analyze(function, variables.Variables.new(locals.changing_parameters(function)))
}
