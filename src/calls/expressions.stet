// Works out what's known of an expression's value, and records the recursive calls inside it.
part of calls

fn Walker.number(edit self, value: Value) -> Linear? {
  match value {
    :number(sum) => sum
    :fixed(place) => @variables.number_at(place)
    :items(_) | :unknown => none
  }
}

fn Walker.numbers(edit self, values: [Value]) -> List<Linear>? {
  if values.any(value => value is :items(_) | :unknown) { return none }
  var sums = List<Linear>()
  for value in values { sums.push(try @number(value)) }
  sums
}

fn Walker.values(edit self, expressions: [Expr], trail: Trail) -> List<Value> {
  expressions.map(expression => @value(expression, trail))
}

fn Walker.value(edit self, expression: Expr, trail: Trail) -> Value {
  match expression {
    :whole(number) => :number(constant(number))
    :variable(name) => trail.value(name)
    :negative(inner) => @value(:binary(:subtract, :whole(0), copy inner), trail)
    :binary(operator, left, right) => {
      some([a, b]) = @numbers([@value(left, trail), @value(right, trail)]) else return :unknown
      @arithmetic(operator, a, b)
    }
    :all_of(_) | :any_of(_) => {
      _ = @test(expression, trail)
      :unknown
    }
    :choice(test, if_true, if_false) => {
      outcomes = @test(test, trail)
      values = [
        @value(if_true, trail.given(outcomes.if_true)),
        @value(if_false, trail.given(outcomes.if_false)),
      ]
      @one_of(values, [[outcomes.if_true], [outcomes.if_false]])
    }
    :call(call) => @call(call, trail)
    :attribute(owner, name) => {
      :fixed(place) = @value(owner, trail) else return :unknown
      :fixed(place.then(:field(name)))
    }
    :index(container, position) => @subscript(@value(container, trail), position, trail)
    :display(:tuple | :list, parts, _) if not parts.any(part => part is :starred(_)) => {
      :items(@values(parts, trail))
    }
    :display(:dict | :set, _, source)
      if expression.is_literal(@function.exact_number_spellings()) => :fixed(Place { root: source })
    :comprehension(_, _, _) => {
      _ = @item(expression, trail)
      :unknown
    }
    :key_function(parameter, body) => {
      var inner = copy trail
      inner.forget([parameter])
      _ = @value(body, inner)
      :unknown
    }
    else => {
      _ = @values(expression.children(), trail)
      :unknown
    }
  }
}

// The value of a choice among `values`, where one of the cases always holds.
fn Walker.one_of(edit self, values: [Value], take cases: List<List<Formula>>) -> Value {
  value = @joined(values, edit cases)
  @define(value, values, any_case(cases))
  value
}

// Gives the definition to each variable that `joined` made for this value.
fn Walker.define(edit self, value: Value, options: [Value], definition: Formula) {
  if options.has(value) { return }
  match value {
    :number(sum) => for position in sum.variables() { @variables.define(position, definition) }
    :items(parts) => for at, part in parts {
      @define(part, options.map(option => option.part(at)), definition)
    }
    :fixed(_) | :unknown => {}
  }
}

fn Walker.arithmetic(edit self, operator: Operator, left: Linear, right: Linear) -> Value {
  known = right.as_constant()
  sum: Linear? = match operator {
    :add => left.plus(right)
    :subtract => left.minus(right)
    :multiply if known is some(factor) => left.times(factor)
    :multiply if left.as_constant() is some(factor) => right.times(factor)
    :multiply => @variables.product(left, right)
    :floor_divide => if known is some(divisor) { @quotient(left, divisor) } else { none }
    :shift_right => if known is some(bits) and 0 <= bits < 63 {
      @quotient(left, 1 << bits)
    } else {
      none
    }
    :modulo => @remainder(left, right)
    :other => return :unknown
  }

  origin = if operator is :floor_divide | :shift_right | :modulo {
    @variables.origin_of_division(left, right)
  } else {
    @variables.origin([left, right])
  }

  // Even when nothing more can be said, the answer is a whole number.
  :number(sum else @variables.any_number(origin))
}

fn Walker.quotient(edit self, dividend: Linear, divisor: Int) -> Linear? {
  if divisor < 1 { return none }
  quotient = @variables.any_number(@variables.origin_of_division(dividend, constant(divisor)))
  rest = try linear.combine(dividend, 1, quotient, -divisor)
  definition: Formula = :all([:at_least(rest, constant(0)), :above(constant(divisor), rest)])
  for position in quotient.variables() { @variables.define(position, definition) }
  quotient
}

fn Walker.remainder(edit self, dividend: Linear, divisor: Linear) -> Linear? {
  if divisor.as_constant() is some(known) and known >= 1 {
    return linear.combine(dividend, 1, try @quotient(dividend, known), -known)
  }

  origin = @variables.origin_of_division(dividend, divisor)
  @variables.temporary(
    rest => :any([
      :at_least(constant(0), divisor),
      :all([:at_least(rest, constant(0)), :above(divisor, rest)]),
    ]),
    origin,
  )
}

fn Walker.subscript(edit self, container: Value, position: Expr, trail: Trail) -> Value {
  index = @value(position, trail)
  known = if index is :number(sum) { sum.as_constant() } else { none }
  match container {
    :fixed(_) | :items(_) if known is some(at) => container.part(at)
    :fixed(place) if position is :other_constant(source) => :fixed(place.then(:at(source)))
    :fixed(place) => :fixed(place.then(:indexed(@number(index) else @variables.any_number())))
    :items(items) => @one_of(items, items.map(_ => []))
    :number(_) | :unknown => :unknown
  }
}

// purity.stet has made sure that these names mean what Python means by them.
fn Walker.call(edit self, call: Call, trail: Trail) -> Value {
  if call.callee == :variable(@function.name) {
    @record_call(call, trail)
    return :unknown
  }

  // A key function is only called with the items of what's being searched or sorted.
  if (call.callee, call.arguments[..], call.keywords[..])
      is (:variable(_), [source], [("key", :key_function(name, body))]) {
    var inner = copy trail
    @enter_loop(:variable(name), @item(source, trail), edit inner)
    _ = @value(body, inner)
    return :unknown
  }

  _ = @value(call.callee, trail)
  for (_, keyword) in call.keywords { _ = @value(keyword, trail) }
  arguments = @values(call.arguments, trail)
  :variable(name) = call.callee else return :unknown
  if not call.keywords.is_empty() { return :unknown }
  if name == "len" and arguments is [container] { return :number(@size(container)) }
  if name is not "int" | "abs" | "min" | "max" { return :unknown }

  numbers = @numbers(arguments) else return :unknown
  match (name[..], numbers[..]) {
    ("int", [number]) => :number(number)
    ("abs", [number]) if number.times(-1) is some(opposite) =>
      @extreme([number, opposite], is_most: true)
    ("min" | "max", [_, _, ..]) => @extreme(numbers, is_most: name == "max")
    else => :unknown
  }
}

fn Walker.size(edit self, container: Value) -> Linear {
  match container {
    :fixed(place) => @variables.number_at(place.then(:size)) else panic("a size is always trusted")
    :items(items) => constant(items.size)
    :number(_) | :unknown => @variables.temporary(size => :at_least(size, constant(0)))
  }
}

fn Walker.extreme(edit self, numbers: [Linear], is_most: Bool) -> Value {
  origin = @variables.origin(numbers)
  :number(
    @variables.temporary(chosen => {
      beyond = numbers.map(each => if is_most {
        Formula.at_least(chosen, each)
      } else {
        :at_least(each, chosen)
      })

      :all(beyond + [:any(numbers.map(each => formula.equal(chosen, each)))])
    }, origin)
  )
}

// What's known when a test passes, and when it fails. One or the other always holds.
data Outcomes { if_true: Formula = anything, if_false: Formula = anything }

fn exactly(formula: Formula) -> Outcomes {
  Outcomes { if_true: formula, if_false: formula.negated() }
}

fn Outcomes.flipped(self) -> Outcomes { Outcomes { if_true: @if_false, if_false: @if_true } }

fn all_true(parts: [Outcomes]) -> Outcomes {
  Outcomes {
    if_true: :all(parts.map(part => part.if_true)),
    if_false: :any(parts.map(part => part.if_false)),
  }
}

fn Walker.test(edit self, expression: Expr, trail: Trail) -> Outcomes {
  match expression {
    :opposite(inner) => @test(inner, trail).flipped()
    :any_of(parts) => @test(:all_of(parts.map(part => :opposite(copy part))), trail).flipped()
    :all_of(parts) => {
      // Each part only runs if those before it passed.
      var inner = copy trail
      all_true(parts.map(part => {
        outcomes = @test(part, inner)
        inner.facts.push(outcomes.if_true)
        outcomes
      }))
    }
    :compare(relation, left, right) => @compare(relation, left, right, trail)
    else => {
      number = @number(@value(expression, trail)) else return Outcomes {}
      exactly(formula.unequal(number, constant(0)))
    }
  }
}

fn Walker.compare(
  edit self,
  relation: Relation,
  left: Expr,
  right: Expr,
  trail: Trail,
) -> Outcomes {
  match relation {
    :equal => @equality(@value(left, trail), @value(right, trail))
    :at_least => {
      some([a, b]) = @numbers([@value(left, trail), @value(right, trail)]) else return Outcomes {}
      exactly(:at_least(a, b))
    }
    :member => @membership(left, right, trail)
    :unequal => @compare(:equal, left, right, trail).flipped()
    :less => @compare(:at_least, left, right, trail).flipped()
    :at_most => @compare(:at_least, right, left, trail)
    :greater => @compare(:less, right, left, trail)
    :not_member => @compare(:member, left, right, trail).flipped()
  }
}

fn Walker.equality(edit self, left: Value, right: Value) -> Outcomes {
  some([a, b]) = @numbers([left, right]) else return Outcomes {}
  exactly(formula.equal(a, b))
}
