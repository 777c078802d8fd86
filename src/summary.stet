// Tells the user, in words, what the looping version does and how it was compared.
import ./comparison { Agreement, Trial }
import ./inputs { Given }
import ./plan { SafePlan }
import ./spelling { Spelling }
import ./variables { Place }

// Shorter than the Python: `CUTS[*][0]` is the first part of each item.
fn label(place: Place) -> Text {
  var text = copy place.root
  for at, step in place.steps {
    text = match step {
      :at(position) => "{text}[{position}]"
      :field(name) => "{text}.{name}"
      :size => "len({text})"
      :each(_) if at == 0 and place.steps.size == 1 => text
      :each(_) | :indexed(_) => "{text}[*]"
    }
  }

  text
}

fn spelling_for(safe: SafePlan) -> Spelling {
  var words = Map<Size, Text>()
  for at in safe.plan.variables() {
    words[at] = match safe.recursion.variables.role(at) {
      :cell(name) => name
      :start(name) => "start_{name}"
      :read(place) => label(place)
      :least(column) => "min({label(column)})"
      :most(column) => "max({label(column)})"
      :product(_, _) | :temporary => panic("a safe plan only uses values that are known")
    }
  }

  Spelling { words }
}

// When the looping version uses a table.
pub fn conditions(safe: SafePlan) -> Text {
  variables = safe.recursion.variables
  arguments = List.filled_by(variables.dimensions, at => variables.argument_name(Size(at)))
  numbers = arguments + variables.trusted()
    .map(place => if place.varies() { "all of {label(place)}" } else { label(place) })
  words = spelling_for(safe)
  are_whole = "{numbers.join(" and ")} {if numbers.size == 1 { "is an int" } else { "are ints" }}"
  ([are_whole] + safe.plan.assumptions.map(each => words.comparison(each))).join(", ")
}

pub fn lines(
  safe: SafePlan,
  agreement: Agreement,
  left_out: [Given],
  stand_ins: [Text],
  had_cache: Bool,
) -> List<Text> {
  words = spelling_for(safe)
  order = safe.plan.loops.map(each => {
    name = safe.recursion.variables.argument_name(each.argument)
    (low, high) = (words.extreme("min", each.lows), words.extreme("max", each.highs))
    if each.is_rising {
      "{name} from {low} up to {high}"
    } else {
      "{name} from {high} down to {low}"
    }
  })

  kept = if safe.plan.reach is some(reach) { words.extreme("max", reach, 1) } else { "all" }

  compared = agreement.trials.count(trial => trial.is_compared())
  telling = agreement.trials.count(trial => trial.is_telling())
  var report: List<Text> = [
    "order:     {order.join(", and in each turn ")}",
    "rows kept: {kept}",
    "used when: {conditions(safe)}",
  ]

  if not stand_ins.is_empty() { report.push("stand-ins: {stand_ins.join(", ")}") }
  if had_cache { report.push("cache:     removed") }
  report.push(
    "compared:  the same on all {compared} inputs, of which {telling} put the table to work"
  )

  if safe.recursion.divides_argument() {
    report.push(
      "warning:   this recursion skips cells, so the loops may be far slower than the original"
    )
  }

  if agreement.trials.first_where(trial => not trial.is_compared()) is some(slow) {
    report.push(
      "warning:   the loops were too slow to compare on {slow.input}, which the recursion finishes"
    )
  }

  report + left_out.map(each => {
    "warning:   {each.name}={each.source} wasn't compared, as every call with it took too much work"
  })
}

pub fn why_nothing_was_compared(safe: SafePlan, example: Trial?) -> Text {
  instance = if example is some(trial) {
    " (with loops, {trial.input} {comparison.told(trial.looping.ending)})"
  } else {
    ""
  }

  "the versions can't be compared, as no small input put the table to work{instance}. "
    + "The table is used when {conditions(safe)}. Give values to try by --with NAME=VALUE"
}
