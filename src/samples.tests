// Helpers for tests that start from Python source.
import ./definitions
import ./reader { Reader }
import ./syntax { Function, Module }

// Reads source in which `|` stands for a line break, so that a small case fits on one line.
pub fn parse(source: Str) -> Module { Reader.parse(source.replace("|", "\n")) }

pub fn function_in(source: Str) -> Function { definitions.recursive_function(parse(source), none) }
