// Writes the test that a call has to pass to use the table: the "used when" line, and that its data
// is plain.
part of writer

// The data that the proof takes to be whole numbers, and any other that the plan is worked out
// from.
fn data_to_test(safe: SafePlan) -> List<Place> {
  claim every column in safe.recursion.variables.trusted() { result.has(column) }

  variables = safe.recursion.variables
  var places = variables.trusted()
  for at in safe.plan.variables() {
    if variables.role(at).column() is some(column) { places.push_unique(column) }
  }

  places
}

// The data that has to be plain: whatever the steps come from, and whatever the entry test lists,
// reads a field of or takes for a pair. Each comes after those that it's inside, so nothing is read
// before it has passed.
fn containers_to_test(safe: SafePlan) -> List<Container> {
  listed = data_to_test(safe).filter(place => place.varies() or place.has_field())
  unpacked = safe.recursion.variables.sequences().map(place => place.then(:at("0")))
  Set.of((safe.recursion.step_data() + listed + unpacked).flat_map(place => place.containers()))
    .keys()
}

// The code returns from the function that it's in, unless the call passes.
fn Writer.entry_test(edit self) -> Piece {
  (fits, item) = (@names.fresh("fits_table"), @names.fresh("item"))
  containers = containers_to_test(@safe)
  var test = Piece { code: @numbers_test(fits, item) }
  if not containers.is_empty() {
    plain = @containers_test(containers, item)
    test = Piece { ..plain, code: "{fits} = {plain.code}\nif {fits}:\n{indented(test.code)}" }
  }

  // Reading the data can raise an error, which is left for the recursion to meet.
  if not (containers.is_empty() and data_to_test(@safe).is_empty()) {
    test.code = "try:\n{indented(test.code)}\nexcept Exception:\n    {fits} = False"
  }

  Piece { ..test, code: "{test.code}\nif not {fits}:\n    return False, None" }
}

// The proof is about whole numbers that meet the plan's assumptions, so these lines test for those.
fn Writer.numbers_test(edit self, fits: Str, item: Str) -> Text {
  var numbers = @changing_arguments(), setup = List<Text>()
  for at, name in numbers { @spelling.words[at] = name }
  for place in data_to_test(@safe) { numbers.push(@introduce(place, item, edit setup)) }
  are_whole = if numbers is [only] {
    "type({only}) is int"
  } else {
    "all(type({item}) is int for {item} in [{numbers.join(", ")}])"
  }

  sequences =
    @safe.recursion.variables.sequences().map(place => spelling.is_never_dict(place, item))
  assumptions = @safe.plan.assumptions.map(each => @spelling.comparison(each))
  (setup + ["{fits} = {([are_whole] + sequences + assumptions).join(" and ")}"]).join("\n")
}

// Gives a spelling to the plan's variables that come from this data, with any lines that set them
// up. Returns the data's numbers, as they'd be written inside a list.
fn Writer.introduce(edit self, place: Place, item: Str, edit setup: List<Text>) -> Text {
  variables = @safe.recursion.variables
  source = spelling.place(place, item)
  name = if place.varies() {
    @named("{stem(place)}_numbers", "[{source}]", edit setup)
  } else {
    source
  }

  for at in @safe.plan.variables().filter(each => variables.role(each).column() == place) {
    @spelling.words[at] = match variables.role(at) {
      :least(_) => @named("{stem(place)}_least", "min({name}, default=1)", edit setup)
      :most(_) => @named("{stem(place)}_most", "max({name}, default=1)", edit setup)
      else => copy name
    }
  }

  if place.varies() { "*{name}" } else { name }
}

fn Writer.named(edit self, wanted: Str, value: Str, edit setup: List<Text>) -> Text {
  name = @names.fresh(wanted)
  setup.push("{name} = {value}")
  name
}

fn stem(place: Place) -> Text {
  if place.root.starts_with("\{") { "literal" } else { place.root.lower_ascii() }
}

// An expression that's true if all of these are plain.
fn Writer.containers_test(edit self, containers: [Container], item: Str) -> Piece {
  (are_plain, are_rows) = (@top_level_name("are_plain"), @top_level_name("are_rows"))
  var helpers = List<Helper>()
  if containers.any(each => not each.is_row) {
    helpers.append(plain_data_helpers(are_plain, @top_level_name("plain_types")))
  }

  if containers.any(each => each.is_row) {
    helpers.append(plain_rows_helpers(are_rows, @top_level_name("stored_types")))
  }

  // The arguments go first, so that a recursion on floats doesn't read the data at each step.
  quick_tests = @changing_arguments().map(name => "type({name}) is int")
  tests = containers.map(each => {
    "{if each.is_row { are_rows } else { are_plain }}([{spelling.place(each.place, item)}])"
  })

  Piece { helpers, code: (quick_tests + tests).join(" and ") }
}

// These import the builtins that `check_builtins` lets the file hide.
fn plain_data_helpers(name: Str, types: Str) -> List<Helper> {
  types_source = """
    # The types of data that only give what a loop over them finds, and don't change when they're read.
    def {types}():
        from builtins import bytearray, bytes, frozenset, list, set, str, tuple
        from collections import OrderedDict, deque

        views = \{type(view) for each in [\{}, OrderedDict()] for view in [each.keys(), each.values(), each.items()]}
        return views | \{list, tuple, set, frozenset, range, deque, dict, OrderedDict, str, bytes, bytearray}
    """

  source = """
    # Whether each is of one of those types, or is read just as a tuple is, like a named tuple.
    def {name}(containers, plain_types={types}()):
        for kind in \{type(each) for each in containers} - plain_types:
            from builtins import callable, filter, getattr, tuple

            names = ["__iter__", "__getitem__", "__contains__", "__len__", "__reversed__", "keys", "values", "items"]
            methods = [*filter(callable, [getattr(kind, name, None) for name in names])]
            if methods != [tuple.__iter__, tuple.__getitem__, tuple.__contains__, tuple.__len__]:
                return False
        return True
    """

  [Helper { name: types, source: types_source }, Helper { name, source }]
}

// These look only at the rows' classes, since reading a computed field could change something.
fn plain_rows_helpers(name: Str, types: Str) -> List<Helper> {
  types_source = """
    # The types of a class's members that don't work anything out when they're read.
    def {types}():
        from collections import namedtuple
        from types import FunctionType, MemberDescriptorType

        return \{FunctionType, MemberDescriptorType, type(namedtuple("Row", "field").field)}
    """

  source = """
    # Whether each is a row that stores its fields, and has no property or the like to compute one.
    def {name}(rows, stored_types={types}()):
        from builtins import classmethod, hasattr, object, staticmethod, tuple, vars
        from types import SimpleNamespace

        bases = \{base for kind in \{type(each) for each in rows} for base in kind.__mro__}
        for base in bases - \{object, tuple, SimpleNamespace}:
            for name, member in vars(base).items():
                if name in ("__getattr__", "__getattribute__"):
                    return False
                if not name.startswith("__"):
                    kind = type(member.__func__ if type(member) in (classmethod, staticmethod) else member)
                    if hasattr(kind, "__get__") and kind not in stored_types:
                        return False
        return True
    """

  [Helper { name: types, source: types_source }, Helper { name, source }]
}
