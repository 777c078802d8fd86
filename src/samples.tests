// Helpers for tests that start from Python source.
import ./calls
import ./definitions
import ./locals
import ./reader { Reader }
import ./syntax { Function, Module }
import ./variables

// Reads source in which `|` stands for a line break, so that a small case fits on one line.
pub fn parse(source: Str) -> Module { Reader.parse(source.replace("|", "\n")) }

// Splits a block of text at each `;` and line break.
pub fn listed(text: Str) -> List<Text> {
  text.lines().flat_map(line => line.split(';').map(each => copy each.trim()))
}

pub fn function_in(source: Str) -> Function { definitions.recursive_function(parse(source), none) }

pub fn recursion_in(source: Str) -> calls.Recursion {
  function = function_in(source)
  calls.analyze(function, variables.Variables.new(locals.changing_parameters(function)))
}
