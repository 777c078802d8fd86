// Finds things among a file's top-level definitions.
import ./refusal { Refusal }
import ./syntax { Definition, Function, Module }

// The one statement that sets this name, or none if the file doesn't set it.
pub fn find(module: Module, name: Str) -> Definition? {
  matches = module.definitions.filter(each => each.names.has(name))
  if matches.get(1) is some(second) {
    fail Refusal { line: second.line, reason: "`{name}` is set more than once in the file" }
  }

  matches.first()
}

// The function to convert: the one that's named, or else the only one that calls itself. One
// with a cache only counts if no plain one does.
pub fn recursive_function(module: Module, name: Str?) -> Function {
  // No line that was found to use a cache is left without it.
  claim if succeeds and result.is_cached() {
    every use in module.cache_uses { not use.functions.has(result.name) }
  }

  chosen: Text = if name is some(given) { given } else { only_recursive_name(module) }
  definition = find(module, chosen)
    else fail Refusal { reason: "there's no top-level function named `{chosen}`" }

  problem: Text = match definition.meaning {
    :function(function) if not function.recursive_calls().is_empty() => {
      if function.is_cached()
          and module.cache_uses.first_where(each => each.functions.has(function.name))
            is some(use) {
        fail Refusal {
          line: use.line,
          reason: "`{use.source}` would stop working once `{chosen}` has no cache, so take it out first",
        }
      }

      return function
    }
    :function(_) => "doesn't call itself"
    :class(_) | :constant(_) | :imported(_) | :stand_in(_) =>
      "isn't a function that this file defines"
    :unsupported(what) => what
  }

  fail Refusal { line: definition.line, reason: "`{chosen}` {problem}" }
}

fn only_recursive_name(module: Module) -> Text {
  var plain = List<Text>(), cached = List<Text>()
  for definition in module.definitions {
    if definition.meaning is :function(function) and not function.recursive_calls().is_empty() {
      edit kind = if function.is_cached() { cached } else { plain }
      kind.push_unique(function.name)
    }
  }

  names = if plain.is_empty() { cached } else { plain }
  match names {
    [name] => name
    [] => fail Refusal {
      reason: "no plain top-level function calls itself (name one by --function to see why it isn't plain)",
    }
    else => fail Refusal {
      reason: "several functions call themselves, so choose with --function: {names.join(", ")}",
    }
  }
}

// They're in the file's order. But a stand-in has no place there, so the names as far as the last
// stand-in come first, in their own order, in which each has to follow those that it uses.
pub fn named(module: Module, names: [Text]) -> List<Definition> {
  claim every each in result { module.definitions.has(each) }

  found = module.definitions.filter(each => each.names.any(name => names.has(name)))
  stand_ins = found.filter(each => each.meaning is :stand_in(_)).flat_map(each => each.names)
  last = names.find_last_where(name => stand_ins.has(name)) else return found
  found.sorted_by(
    each => names[..last + 1].find_where(name => each.names.has(name)) else names.size
  )
}

// The file as the comparison sees it. A statement that sets a stand-in's name has no source left to
// run, so any other name that it sets needs a stand-in too.
pub fn with_stand_ins(module: Module, stand_ins: [Definition]) -> Module {
  // All that's left to run is the stand-ins, and statements that set none of their names.
  claim every each in result.definitions {
    stand_ins.has(each)
      or each.source == ""
      or (module.definitions.has(each) and every stand_in in stand_ins {
        every name in stand_in.names { not each.names.has(name) }
      })
  }

  claim every stand_in in stand_ins { result.definitions.has(stand_in) }

  replaced = stand_ins.flat_map(each => each.names)
  rest = module.definitions.map(each => {
    name = each.names.first_where(own => replaced.has(own)) else return each
    Definition {
      ..each,
      names: each.names.filter(other => not replaced.has(other)),
      meaning: :unsupported("is set along with `{name}`, by a statement that isn't run"),
      source: "",
    }
  })

  Module { ..module, definitions: stand_ins + rest }
}

// These names, those that their definitions mention, and so on. It has all that they need, and
// can be found even for code that will be refused.
pub fn mentioned(module: Module, names: [Text]) -> List<Text> {
  var found = copy names, done: Size = 0
  while done < found.size {
    for each in module.definitions {
      has_field = each.meaning is :class(class) and class.members.has(found[done])
      if not (has_field or each.names.has(found[done])) { continue }
      for name in each.mentions { found.push_unique(name) }
    }

    done += 1
  }

  found
}

// The first of these constants that probably lacks what other lines put in it.
pub fn first_unfilled(module: Module, names: [Text]) -> Text? {
  for each in named(module, names) {
    :constant(value) = each.meaning else continue
    is_empty = value is :display(:list | :dict, [], _)
      or (value is :call(call) and call.source is "dict()" | "list()" | "set()")
    if each.names.first_where(name => is_empty or module.filled.has(name)) is some(name) {
      return name
    }
  }

  none
}

// A program that has only these definitions, and none of the file's other code.
pub fn program(definitions: [Definition]) -> Text {
  definitions.map(each => each.source).join("\n")
}
