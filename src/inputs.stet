// Chooses the small inputs on which the two versions are compared, as Python calls.
import ./locals
import ./syntax { Definition, Expr, Function }

// A value from the command line.
pub data Given { name: Text, source: Text, value: Expr }

// A call's source, and that of the value that it passes for each parameter.
pub data Input { source: Text, arguments: List<(Text, Text)> }

// A row has Python source for each parameter. It's "" for a changing one, until that's filled in.
type Row = List<Text>

const max_guesses = 200
const max_small_cells = 300
const landmarks_at_each_end = 6
const small_numbers = [0, 1, 2, 3, -1, 4, 5, 6, 7, 8, 9, 10, 11, 12, 13, 14, 15, 16, 18, 20]

// Neighboring parameters take different columns, so that two strings or lists aren't equal.
table Shape | first: Str                          | second: Str {
  numbers   | "[1, 5, 8, 9, 10, 17, 17, 20]"      | "[2, 3, 1, 5, 4, 9, 6, 8]"
  number    | "6"                                 | "4"
  text      | "'abcabdab'"                        | "'bacbcaab'"
  pairs     | "[(1, 2), (2, 5), (3, 8), (5, 11)]" | "[(2, 3), (3, 4), (4, 9), (1, 1)]"
  dict      | "\{1: 2, 2: 5, 3: 8, 5: 11}"        | "\{2: 3, 3: 4, 4: 9, 1: 1}"
  grid      | "[[1, 3, 1, 2], [2, 5, 1, 4], [4, 2, 6, 1], [3, 1, 2, 7]]" | "[[2, 1, 4], [3, 2, 1], [1, 5, 2]]"
  words     | "['a', 'ab', 'bc', 'cab', 'd']"     | "['b', 'ac', 'ab', 'ca', 'c']"
}

// Nothing says what a fixed parameter holds, so some shapes of data are tried on the original.
// `is_usable` says, for each call, whether the function recursed and returned a value.
pub fn choose<E>(
  function: Function,
  used: [Definition],
  given: [Given],
  is_usable: fn([Text]) -> List<Bool> fails E,
) -> List<Input> {
  changing = locals.changing_parameters(function)
  rows_of_fields = used.flat_map(each => row_shapes(each))
  options = List.filled_by(
    function.parameters.size,
    at => options_for(function, Size(at), given, rows_of_fields),
  )
  guesses: List<Row> = combinations(options, max_guesses)
  probes = probe_cells(changing.size) + given_cells(changing, given)
  usable = is_usable(guesses.flat_map(row => probes.map(cell => call(function, row, cell).source)))
  scores = usable.chunks(probes.size).map(answers => answers.count(answer => answer))
  ranked = List.filled_by(guesses.size, at => at).sorted_by(at => -scores[at])

  // The best few may leave out data that was given, so each of those values gets a row too.
  count = max(3, given.count(each => not changing.has(each.name)))
  best = ranked.first_items(count).map(at => copy guesses[at])
  given_or_best = List.filled_by(options.size, at => {
    is_given = given.any(each => each.name == function.parameters[at].name)
    if is_given { copy options[at] } else { [copy best[0][at]] }
  })

  rows = best + in_step(given_or_best)
  cells = given_cells(changing, given)
    + probe_cells(changing.size)
    + landmark_cells(changing.size, landmarks(used, given))
    + combinations(List.filled(changing.size, copy small_numbers[..]), max_small_cells)
  Set.of(cells.flat_map(cell => rows.map(row => call(function, row, cell)))).keys()
}

// The given values that none of these inputs passes.
pub fn left_out(given: [Given], inputs: [Input]) -> List<Given> {
  given.filter(each => not inputs.any(input => input.arguments.has((each.name, each.source))))
}

fn options_for(
  function: Function,
  position: Size,
  given: [Given],
  rows_of_fields: [Text],
) -> List<Text> {
  parameter = function.parameters[position]
  if locals.changing_parameters(function).has(parameter.name) { return [""] }
  values = given.filter(each => each.name == parameter.name).map(each => each.source)
  if not values.is_empty() { return values }

  is_number = function.expressions().any(each => is_operand(each, parameter.name))
  shapes = Shape.all.sorted_by(shape => not (is_number and shape is :number))
  plain = shapes.map(shape => copy if position % 2 == 0 { shape.first } else { shape.second })
  guesses = if is_number { plain + rows_of_fields } else { rows_of_fields + plain }
  if parameter.default_source is some(default) { [default] + guesses } else { guesses }
}

// For a row type, a list of its rows and a single one, with a small number in each field.
fn row_shapes(definition: Definition) -> List<Text> {
  :class(class) = definition.meaning else return []
  rows = [2, 3, 5].map(number => {
    fields = List.filled_by(class.members.size, at => "{class.members[at]}={number + at}")
    "{definition.names[0]}({fields.join(", ")})"
  })

  ["[{rows.join(", ")}]", rows[0]]
}

fn is_operand(expression: Expr, name: Str) -> Bool {
  is_arithmetic = expression is :binary(_, _, _)
    | :compare(:equal | :less | :at_most | :greater | :at_least, _, _)
  expression.children()
    .any(part => (is_arithmetic and part == :variable(name)) or is_operand(part, name))
}

// Ways to pick one item from each list, starting with those that stay nearest the lists' fronts.
fn combinations<T: Copy>(lists: [List<T>], limit: Size) -> List<List<T>> {
  var picks: List<List<Size>> = [List.filled(lists.size, Size(0))], done: Size = 0
  while done < picks.size and picks.size < limit {
    for at, list in lists {
      var next = copy picks[done]
      next[at] += 1
      if next[at] < list.size { picks.push_unique(next) }
    }

    done += 1
  }

  picks.first_items(limit).map(pick => List.filled_by(lists.size, at => copy lists[at][pick[at]]))
}

// The first item of each list, then the second of each, and so on. A shorter list starts again.
fn in_step<T: Copy>(lists: [List<T>]) -> List<List<T>> {
  longest = lists.map(list => list.size).max() else 0
  List.filled_by(longest, at => lists.map(list => copy list[at % list.size]))
}

// A few cells, of which one is likely to recurse whichever way the arguments move.
fn probe_cells(dimensions: Size) -> List<List<Int>> {
  [(0, 0), (1, 1), (2, 2), (3, 3), (5, 5), (0, 3), (1, 5), (3, 1)].map(((even, odd)) => {
    List.filled_by(dimensions, at => if at % 2 == 0 { even } else { odd })
  })
}

// Combinations of all the values given for changing parameters, with small ones for the others.
fn given_cells(changing: [Text], given: [Given]) -> List<List<Int>> {
  values = changing.map(
    name => given.filter(each => each.name == name).filter_map(each => each.value.as_whole())
  )
  if values.all(each => each.is_empty()) { return [] }
  options: List<List<Int>> = values.map(each => if each.is_empty() { [0, 2] } else { each })
  Set.of(combinations(options, max_small_cells) + in_step(options)).keys()
}

// What's small depends on the code: if the shortest cut is 600, nothing happens below that. So
// these are the least and the most of the numbers in the code and the data that small inputs miss.
fn landmarks(used: [Definition], given: [Given]) -> List<Int> {
  expressions = given.map(each => each.value) + used.flat_map(each => match each.meaning {
    :function(function) => function.expressions() + function.parameters.filter_map(it => it.default)
    :class(class) => class.defaults.map(((_, value)) => value)
    :constant(value) | :stand_in(value) => [value]
    :imported(_) | :unsupported(_) => []
  })

  numbers = Set.of(expressions.flat_map(each => literals(each)))
    .keys()
    .filter(number => 8 < number <= 100_000)
  sorted = numbers.sorted()
  Set.of(sorted.first_items(landmarks_at_each_end) + sorted.last_items(landmarks_at_each_end))
    .keys()
}

fn literals(expression: Expr) -> List<Int> {
  if expression is :whole(number) {
    [number]
  } else {
    expression.children().flat_map(part => literals(part))
  }
}

fn landmark_cells(dimensions: Size, landmarks: [Int]) -> List<List<Int>> {
  var cells = List<List<Int>>()
  for large in landmarks.flat_map(number => [number - 1, number, 2 * number + 1]).sorted() {
    for chosen in 0..dimensions {
      for small in [0, 2] {
        cells.push_unique(List.filled_by(dimensions, at => if at == chosen {
          large
        } else {
          small
        }))
      }
    }
  }

  cells
}

fn call(function: Function, row: Row, cell: [Int]) -> Input {
  var arguments = List<(Text, Text)>(), passed = List<Text>(), next: Size = 0
  for position, parameter in function.parameters {
    value = if row[position].is_empty() { "{cell[next]}" } else { row[position] }
    if row[position].is_empty() { next += 1 }
    passed.push(parameter.passing(value))
    arguments.push((parameter.name, value))
  }

  Input { source: "{function.name}({passed.join(", ")})", arguments }
}
