import ./prover

fn price_at(position: Int) -> Place {
  Place { root: "prices", steps: [:indexed(linear.constant(position))] }
}

fn Variables.number(edit self, place: Place) -> Linear {
  @number_at(place) else panic("it's trusted")
}

test "the same place is the same variable" {
  var variables = Variables.new(["n"])
  first = variables.number(price_at(1))
  expect variables.number(price_at(1)) == first and variables.number(price_at(2)) != first
  expect variables.trusted() == [price_at(1).column()]
}

test "an item lies between its column's least and most, which are fixed" {
  var variables = Variables.new(["n"])
  item = variables.number(price_at(1))
  most = variables.position_of(:most(price_at(1).column()))
  known: Formula = :all(variables.definitions(item.variables()))
  expect prover.implies(known, :at_least(linear.variable(most), item))
  expect variables.is_fixed(most) and not variables.is_fixed(item.variables()[0])
}

test "distrusted data can't be used in a loop's bounds" {
  var variables = Variables.new(["n"])
  place = each(price_at(1), Place { root: "K" })
  _ = variables.number(place)
  variables.distrust(place.column())
  expect not variables.is_fixed(each(2..variables.count()))
}

test "a distrusted column gives no numbers" {
  var variables = Variables.new(["n"])
  _ = variables.number(price_at(1))
  variables.distrust(price_at(1).column())
  expect variables.number_at(price_at(2)) is none and variables.trusted().is_empty()
}
