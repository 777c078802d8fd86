// Spells sums, comparisons and places as Python.
import ./formula { Formula }
import ./linear { Linear }
import ./plan { Loop }
import ./variables { Place }

// Hands out names that nothing in the file uses.
pub type Names { taken: Set<Text> }

pub fn Names.new(identifiers: [Text]) -> Names { Names { taken: Set.of(identifiers) } }

pub fn Names.fresh(edit self, wanted: Str) -> Text {
  var name = copy wanted
  while @taken.has(name) { name.add("_") }
  @taken.add(name)
  name
}

// The Python for each variable that's in use.
pub data Spelling { words: Map<Size, Text> = Map() }

pub fn Spelling.sum(self, sum: Linear) -> Text {
  terms = sum.variables().map(at => (sum.coefficient(at), copy @words[at]))
  var text = ""
  for (factor, word) in terms.sorted_by(((factor, _)) => factor < 0) + [(sum.constant, "")] {
    if factor == 0 { continue }
    size = "{factor}".trim_prefix("-")
    sign = if text.is_empty() {
      if factor < 0 { "-" } else { "" }
    } else if factor < 0 {
      " - "
    } else {
      " + "
    }

    text.add(
      sign
        + if word.is_empty() { copy size } else if size == "1" { word } else { "{size} * {word}" }
    )
  }

  if text.is_empty() { "0" } else { text }
}

// The `min` or `max` of some sums, with a small offset added.
pub fn Spelling.extreme(self, which: Str, sums: [Linear], offset: Int = 0) -> Text {
  if sums is [only] and only.shifted(offset) is some(sum) { return @sum(sum) }
  parts = sums.map(sum => @sum(sum)).join(", ")
  whole = if sums.size == 1 { parts } else { "{which}({parts})" }
  if offset == 0 {
    whole
  } else if offset > 0 {
    "{whole} + {offset}"
  } else {
    "{whole} - {-offset}"
  }
}

pub fn Spelling.range(self, each: Loop) -> Text {
  if each.is_rising {
    "range({@extreme("min", each.lows)}, {@extreme("max", each.highs, 1)})"
  } else {
    "range({@extreme("max", each.highs)}, {@extreme("min", each.lows, -1)}, -1)"
  }
}

// An assumption, with its first variable alone on the left where that can be done.
pub fn Spelling.comparison(self, assumption: Formula) -> Text {
  :at_least(left, right) = assumption else panic("the planner only assumes `>=`")
  if left.variables().first() is some(at) {
    first = linear.variable(at)
    if left.coefficient(at) == 1 and right.minus(left)?.plus(first) is some(least) {
      return "{@sum(first)} >= {@sum(least)}"
    }

    if left.coefficient(at) == -1 and left.minus(right)?.plus(first) is some(most) {
      return "{@sum(first)} <= {@sum(most)}"
    }
  }

  "{@sum(left)} >= {@sum(right)}"
}

// The value at a place, or for a column, the inside of a comprehension that lists its values.
pub fn place(place: Place, item: Str) -> Text {
  var value = copy place.root, loops = "", depth = 0
  for step in place.steps {
    source = match step {
      :at(position) => {
        value = "{value}[{position}]"
        continue
      }
      :field(name) => {
        value = "{value}.{name}"
        continue
      }
      :size => {
        value = "len({value})"
        continue
      }
      :each(_) => value
      :indexed(_) => "({value}.values() if isinstance({value}, dict) else {value})"
    }

    value = item + "_".repeat(depth)
    loops.add(" for {value} in {source}")
    depth += 1
  }

  value + loops
}

pub fn is_never_dict(column: Place, item: Str) -> Text {
  "all(not isinstance({item}, dict) for {item} in [{place(column, item)}])"
}
