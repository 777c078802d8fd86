// Writes the test that a call has to pass to use the table: the "used when" line, and that its data
// is plain.
part of writer

// The data that the proof takes to be whole numbers, and any other that the plan is worked out
// from.
fn data_to_test(safe: SafePlan) -> List<Place> {
  claim every column in safe.recursion.variables.trusted() { result.has(column) }

  variables = safe.recursion.variables
  var places = variables.trusted()
  for at in safe.plan.variables() {
    if variables.role(at).column() is some(column) { places.push_unique(column) }
  }

  places
}

// The data that has to be plain: whatever the steps come from, and whatever the entry test lists,
// reads a field of or takes for a pair. Each comes after those that it's inside, so nothing is read
// before it has passed.
fn containers_to_test(safe: SafePlan) -> List<Container> {
  listed = data_to_test(safe).filter(place => place.varies() or place.has_field())
  unpacked = safe.recursion.variables.sequences().map(place => place.then(:at("0")))
  Set.of((safe.recursion.step_data() + listed + unpacked).flat_map(place => place.containers()))
    .keys()
}

// The proof is about whole numbers that meet the plan's assumptions, so this tests for those.
fn Writer.entry_test(edit self) {
  variables = @safe.recursion.variables
  var numbers = List<Text>(), setup = List<Text>()
  for argument in 0..variables.dimensions {
    @spelling.words[argument] = variables.argument_name(argument)
    numbers.push(variables.argument_name(argument))
  }

  item = @names.fresh("item")
  places = data_to_test(@safe)
  for place in places { numbers.push(@introduce(place, item, edit setup)) }
  are_whole = if numbers is [only] {
    "type({only}) is int"
  } else {
    "all(type({item}) is int for {item} in [{numbers.join(", ")}])"
  }

  sequences = variables.sequences().map(place => spelling.is_never_dict(place, item))
  assumptions = @safe.plan.assumptions.map(each => @spelling.comparison(each))
  test = ([are_whole] + sequences + assumptions).join(" and ")
  fits = @names.fresh("fits_table")
  if places.is_empty() and @containers.is_empty() {
    @line(1, "{fits} = {test}")
  } else {
    @line(1, "try:")
    if not @containers.is_empty() {
      // The arguments go first, so that a recursion on floats doesn't read the data at each step.
      quick_tests = numbers[..variables.dimensions].map(name => "type({name}) is int")
      are_plain = @containers.map(each => {
        "{if each.is_row { @are_rows } else { @are_plain }}([{spelling.place(each.place, item)}])"
      })

      @line(2, "{fits} = {(quick_tests + are_plain).join(" and ")}")
      @line(2, "if {fits}:")
    }

    for each in setup + ["{fits} = {test}"] {
      @line(if @containers.is_empty() { 2 } else { 3 }, each)
    }

    @line(1, "except Exception:")
    @line(2, "{fits} = False")
  }

  @line(1, "if not {fits}:")
  @line(2, "return False, None")
}

// Gives a spelling to the plan's variables that come from this data, with any lines that set them
// up. Returns the data's numbers, as they'd be written inside a list.
fn Writer.introduce(edit self, place: Place, item: Str, edit setup: List<Text>) -> Text {
  variables = @safe.recursion.variables
  source = spelling.place(place, item)
  name = if place.varies() {
    @named("{stem(place)}_numbers", "[{source}]", edit setup)
  } else {
    source
  }

  for at in @safe.plan.variables().filter(each => variables.role(each).column() == place) {
    @spelling.words[at] = match variables.role(at) {
      :least(_) => @named("{stem(place)}_least", "min({name}, default=1)", edit setup)
      :most(_) => @named("{stem(place)}_most", "max({name}, default=1)", edit setup)
      else => copy name
    }
  }

  if place.varies() { "*{name}" } else { name }
}

fn Writer.named(edit self, wanted: Str, value: Str, edit setup: List<Text>) -> Text {
  name = @names.fresh(wanted)
  setup.push("{name} = {value}")
  name
}

fn stem(place: Place) -> Text {
  if place.root.starts_with("\{") { "literal" } else { place.root.lower_ascii() }
}

// These import the builtins that `check_builtins` lets the file hide.
fn Writer.plain_data_functions(edit self) {
  @added.append([@plain_types, @are_plain])
  @lines.push("""
    # The types of data that only give what a loop over them finds, and don't change when they're read.
    def {@plain_types}():
        from builtins import bytearray, bytes, frozenset, list, set, str, tuple
        from collections import OrderedDict, deque

        views = \{type(view) for each in [\{}, OrderedDict()] for view in [each.keys(), each.values(), each.items()]}
        return views | \{list, tuple, set, frozenset, range, deque, dict, OrderedDict, str, bytes, bytearray}


    # Whether each is of one of those types, or is read just as a tuple is, like a named tuple.
    def {@are_plain}(containers, plain_types={@plain_types}()):
        for kind in \{type(each) for each in containers} - plain_types:
            from builtins import callable, filter, getattr, tuple

            names = ["__iter__", "__getitem__", "__contains__", "__len__", "__reversed__", "keys", "values", "items"]
            methods = [*filter(callable, [getattr(kind, name, None) for name in names])]
            if methods != [tuple.__iter__, tuple.__getitem__, tuple.__contains__, tuple.__len__]:
                return False
        return True
    """)
  @lines.append(["", ""])
}

// It looks only at their classes, since reading a computed field could change something.
fn Writer.plain_rows_functions(edit self) {
  @added.append([@stored_types, @are_rows])
  @lines.push("""
    # The types of a class's members that don't work anything out when they're read.
    def {@stored_types}():
        from collections import namedtuple
        from types import FunctionType, MemberDescriptorType

        return \{FunctionType, MemberDescriptorType, type(namedtuple("Row", "field").field)}


    # Whether each is a row that stores its fields, and has no property or the like to compute one.
    def {@are_rows}(rows, stored_types={@stored_types}()):
        from builtins import classmethod, hasattr, object, staticmethod, tuple, vars
        from types import SimpleNamespace

        bases = \{base for kind in \{type(each) for each in rows} for base in kind.__mro__}
        for base in bases - \{object, tuple, SimpleNamespace}:
            for name, member in vars(base).items():
                if name in ("__getattr__", "__getattribute__"):
                    return False
                if not name.startswith("__"):
                    kind = type(member.__func__ if type(member) in (classmethod, staticmethod) else member)
                    if hasattr(kind, "__get__") and kind not in stored_types:
                        return False
        return True
    """)
  @lines.append(["", ""])
}
