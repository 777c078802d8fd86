// Works out what a loop's variable can be. The body is then followed once, for any one item.
part of calls

// Any one item of a collection, and what's true if there is one.
data Item { value: Value, fact: Formula = anything }

// Sets the target to any one item of the source.
fn Walker.enter_loop(edit self, target: Expr, item: Item, edit trail: Trail) {
  @visit_target(target, trail)
  @bind(target, item.value, edit trail)
  trail.facts.push(item.fact)
}

fn Walker.for_statement(edit self, statement: Statement, edit trail: Trail) {
  :for_each(target, source, body, afterward) = statement.action else panic("it's a `for`")

  // A generator runs between turns of the loop, and so sees what the body changes.
  changed = locals.set_by([statement])
  if has_generator(source) { trail.forget(changed) }
  item = @item(source, trail)
  trail.forget(changed)

  var inside = copy trail
  @enter_loop(target, item, edit inside)
  _ = @block(body, inside)
  _ = @block(afterward, trail)
}

fn has_generator(expression: Expr) -> Bool {
  expression is :comprehension(:generator, _, _)
    or expression.children().any(part => has_generator(part))
}

fn Walker.item(edit self, source: Expr, trail: Trail) -> Item {
  match source {
    :call(call) if @item_of_call(call, trail) is some(item) => item
    :slice(whole, _, _, _) => {
      _ = @values(source.children()[1..], trail)
      @item(whole, trail)
    }
    :comprehension(_, results, clauses) => {
      var inner = copy trail
      inner.forget(locals.set_by_clauses(clauses))
      for at, clause in clauses {
        item = if at == 0 { @item(clause.source, trail) } else { @item(clause.source, inner) }
        @enter_loop(clause.target, item, edit inner)

        // From its second turn on, this loop sees what the later ones have set.
        inner.forget(locals.set_by_clauses(clauses[at + 1..]))
        for test in clause.tests { inner.facts.push(@test(test, inner).if_true) }
      }

      // A dict's first result is its key, which is what a loop over it gives.
      Item { value: @values(results, inner)[0], fact: :all(copy inner.facts[trail.facts.size..]) }
    }
    else => @item_of(@value(source, trail))
  }
}

fn Walker.item_of(edit self, collection: Value) -> Item {
  match collection {
    :fixed(place) => Item { value: :fixed(place.then(:each(@variables.any_number()))) }
    :items(items) => {
      var cases = items.map(_ => List<Formula>())
      value = @joined(items, edit cases)
      Item { value, fact: any_case(cases) }
    }
    :number(_) | :unknown => Item { value: :unknown }
  }
}

// It's none unless this is one of the calls that are understood.
fn Walker.item_of_call(edit self, call: Call, trail: Trail) -> Item? {
  if call.arguments.any(argument => argument is :starred(_)) { return none }
  match (call.callee, call.arguments[..], call.keywords[..]) {
    (:variable("range"), [stop], []) => @range_item([:whole(0), stop, :whole(1)], trail)
    (:variable("range"), [start, stop], []) => @range_item([start, stop, :whole(1)], trail)
    (:variable("range"), [start, stop, step], []) => @range_item([start, stop, step], trail)
    (:variable("enumerate"), [source], []) => @counted_item(source, :whole(0), trail)
    (:variable("enumerate"), [source, first], [])
        | (:variable("enumerate"), [source], [("start", first)]) => {
      @counted_item(source, first, trail)
    }
    (:variable("zip"), sources, []) => {
      items = sources.map(source => @item(source, trail))
      Item {
        value: :items(items.map(item => item.value)),
        fact: :all(items.map(item => item.fact)),
      }
    }
    (:variable("reversed" | "sorted" | "list" | "tuple"), [source], keywords) => {
      for (_, keyword) in keywords { _ = @value(keyword, trail) }
      @item(source, trail)
    }
    (:attribute(owner, method), [], []) if method is "keys" | "values" | "items" => {
      :fixed(place) = @value(owner, trail) else return Item { value: :unknown }
      key = @item_of(:fixed(place)).value
      value = Value.fixed(place.then(:indexed(@variables.any_number())))
      Item {
        value: match method {
          "keys" => key
          "values" => value
          else => :items([key, value])
        },
      }
    }
    else => none
  }
}

// Python only takes a whole number here, even if nothing else is known of it.
fn Walker.whole_number(edit self, expression: Expr, trail: Trail) -> Linear {
  @number(@value(expression, trail)) else @variables.any_number()
}

fn Walker.range_item(edit self, arguments: [Expr; 3], trail: Trail) -> Item {
  start = @whole_number(arguments[0], trail)
  stop = @whole_number(arguments[1], trail)
  step = @whole_number(arguments[2], trail)
  item = @variables.any_number()
  rising: Formula = :all([:above(step, constant(0)), :at_least(item, start), :above(stop, item)])
  falling: Formula = :all([:above(constant(0), step), :at_least(start, item), :above(item, stop)])
  fact = match step.as_constant() {
    some(known) => if known > 0 { rising } else { falling }
    none => :any([rising, falling])
  }

  Item { value: :number(item), fact }
}

fn Walker.counted_item(edit self, source: Expr, first: Expr, trail: Trail) -> Item {
  item = @item(source, trail)
  passed = @variables.any_number()
  count = @arithmetic(:add, @whole_number(first, trail), passed)
  limits = @size_limits(source, trail).map(limit => Formula.above(limit, passed))
  Item {
    value: :items([count, item.value]),
    fact: :all([item.fact, :at_least(passed, constant(0))] + limits),
  }
}

// Numbers that a collection's size can't exceed.
fn Walker.size_limits(edit self, source: Expr, trail: Trail) -> List<Linear> {
  match source {
    :variable(name) => [@size(trail.value(name))]
    :slice(whole, _, some(stop), none) => {
      end = @whole_number(stop, trail)
      limit = @variables.temporary(size => :any([:above(constant(0), end), :at_least(end, size)]))
      @size_limits(whole, trail) + [limit]
    }
    :slice(whole, _, _, _) => @size_limits(whole, trail)
    else => []
  }
}

// A number that's in a collection equals one of its items.
fn Walker.membership(edit self, element: Expr, collection: Expr, trail: Trail) -> Outcomes {
  value = @value(element, trail)
  if collection is :display(:tuple | :list, _, _) and @value(collection, trail) is :items(items) {
    return all_true(items.map(item => @equality(value, item).flipped())).flipped()
  }

  item = @item(collection, trail)
  Outcomes { if_true: :all([item.fact, @equality(value, item.value).if_true]) }
}
