import ./linear { constant }

const words = Spelling { words: Map.of_pairs([(0, "n"), (1, "len(a)")]) }

test "a sum starts with what's added, and leaves out ones and zeros" {
  expect words.sum(Linear { coefficients: [-1, 2], constant: -3 }) == "2 * len(a) - n - 3"
  expect words.sum(Linear { coefficients: [-1] }) == "-n" and words.sum(constant(0)) == "0"
  expect words.sum(constant(Int.min_value())) == "-9223372036854775808"
}

test "a range includes both ends, either way" {
  each = Loop {
    argument: 0,
    is_rising: true,
    lows: [constant(0), linear.variable(0)],
    highs: [linear.variable(1)],
  }

  expect words.range(each) == "range(min(0, n), len(a) + 1)"
  expect words.range(Loop { ..each, is_rising: false }) == "range(len(a), min(0, n) - 1, -1)"
}

test "a comparison has its first variable on the left" {
  expect words.comparison(:at_least(Linear { coefficients: [-1, 1] }, constant(0))) == "n <= len(a)"
  expect words.comparison(:at_least(Linear { coefficients: [1], constant: -2 }, constant(0)))
    == "n >= 2"
}

test "a column is listed by a comprehension" {
  expect place(Place { root: "grid", steps: [:at("0"), :size] }, "x") == "len(grid[0])"
  expect place(Place { root: "p", steps: [:each(Linear {}), :at("1"), :indexed(Linear {})] }, "x")
    == "x_ for x in p for x_ in (x[1].values() if isinstance(x[1], dict) else x[1])"
}

test "a fresh name clashes with nothing" {
  var names = Names.new(["table", "table_"])
  expect names.fresh("table") == "table__" and names.fresh("table") == "table___"
}
