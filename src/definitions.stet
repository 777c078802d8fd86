// Finds things among a file's top-level definitions.
import ./refusal { Refusal }
import ./syntax { Definition, Function, Module }

// The one statement that sets this name, or none if the file doesn't set it.
pub fn find(module: Module, name: Str) -> Definition? {
  matches = module.definitions.filter(each => each.names.has(name))
  if matches.get(1) is some(second) {
    fail Refusal { line: second.line, reason: "`{name}` is set more than once in the file" }
  }

  matches.first()
}

// The function to convert: the one that's named, or else the only one that calls itself.
pub fn recursive_function(module: Module, name: Str?) -> Function {
  chosen: Text = if name is some(given) { given } else { only_recursive_name(module) }
  definition = find(module, chosen)
    else fail Refusal { reason: "there's no top-level function named `{chosen}`" }

  problem: Text = match definition.meaning {
    :function(function) if not function.recursive_calls().is_empty() => return function
    :function(_) => "doesn't call itself"
    :class(_) | :constant(_) | :imported(_) => "isn't a function that this file defines"
    :unsupported(what) => what
  }

  fail Refusal { line: definition.line, reason: "`{chosen}` {problem}" }
}

fn only_recursive_name(module: Module) -> Text {
  var names = List<Text>()
  for definition in module.definitions {
    if definition.meaning is :function(function) and not function.recursive_calls().is_empty() {
      names.push_unique(function.name)
    }
  }

  match names {
    [name] => name
    [] => fail Refusal {
      reason: "no plain top-level function calls itself (name one by --function to see why it isn't plain)",
    }
    else => fail Refusal {
      reason: "several functions call themselves, so choose with --function: {names.join(", ")}",
    }
  }
}

pub fn named(module: Module, names: [Text]) -> List<Definition> {
  module.definitions.filter(each => each.names.any(name => names.has(name)))
}

// A program that has only these definitions, and none of the file's other code.
pub fn program(definitions: [Definition]) -> Text {
  definitions.map(each => each.source).join("\n")
}
