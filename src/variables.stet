// The whole-number variables that describe one call of the recursive function. With d changing
// arguments, the first d variables are that call's (the *cell*), and the next d are those of the
// call that began the recursion (the *start*).
import ./formula { Formula }
import ./linear { Linear }

// A way to reach a value inside the data that stays fixed, such as `prices[i][0]`. The root is
// Python source: a parameter, a constant or a literal.
pub data Place { root: Text, steps: List<Step> = [] }

pub type Step =
  | at(source: Text)  // a subscript that's a literal
  | indexed(Linear)   // any other subscript
  | each(Linear)      // an item that a loop gives. The sum only tells one loop from another.
  | field(name: Text)
  | size  // `len`

pub fn Place.then(self, step: Step) -> Place { Place { root: @root, steps: @steps + [step] } }

// Whether it's a different value in different calls.
pub fn Place.varies(self) -> Bool { @steps.any(step => step is :indexed(_) | :each(_)) }

pub fn Place.has_field(self) -> Bool { @steps.any(step => step is :field(_)) }

// A value that another is read from, by a field if it's a row.
pub data Container { place: Place, is_row: Bool }

// The values that are read on the way to it, outermost first.
pub fn Place.containers(self) -> List<Container> {
  List.filled_by(@steps.size, count => Container {
    place: Place { root: @root, steps: copy @steps[..count] },
    is_row: @steps[count] is :field(_),
  })
}

fn Place.is_inside(self, outer: Place) -> Bool {
  @root == outer.root
    and @steps.size > outer.steps.size
    and @steps[..outer.steps.size] == outer.steps
}

// All the values that it could be: `prices[i][0]` and `prices[j][0]` are in the same column.
pub fn Place.column(self) -> Place {
  steps = @steps.map(step => match step {
    :indexed(_) => Step.indexed(Linear {})
    :each(_) => Step.each(Linear {})
    :at(_) | :field(_) | :size => step
  })

  Place { root: @root, steps }
}

pub type Role =
  | cell(Text)
  | start(Text)
  | read(Place)
  | least(column: Place)  // An empty column's least and most are both 1.
  | most(column: Place)
  | product(Linear, Linear)
  | temporary

// The data that it comes from.
pub fn Role.column(self) -> Place? {
  match self {
    :read(place) | :least(place) | :most(place) => place.column()
    :cell(_) | :start(_) | :product(_, _) | :temporary => none
  }
}

// What a number is worked out from, which is the first of these that applies. A test, a subscript
// or a loop's bounds only choose a number, and don't count.
pub type Origin = divided_argument | argument | elsewhere

// A definition never rules out values of the variables that it's defined from, so it can be
// assumed even on a path that doesn't work the variable out.
type Variable { role: Role, definition: Formula = formula.anything, origin: Origin = :elsewhere }

pub type Variables {
  pub readonly dimensions: Size,
  all: List<Variable>,
  distrusted: List<Place> = [],
  unpacked: List<Place> = [],
}

pub fn Variables.new(changing: [Text]) -> Variables {
  cells = changing.map(name => Variable { role: :cell(name), origin: :argument })
  starts = changing.map(name => Variable { role: :start(name) })
  Variables { dimensions: changing.size, all: cells + starts }
}

pub fn Variables.count(self) -> Size { @all.size }
pub fn Variables.start(self, argument: Size) -> Linear { linear.variable(@dimensions + argument) }

pub fn Variables.argument_name(self, argument: Size) -> Text {
  :cell(name) = @role(argument) else panic("the first variables are the cell's")
  name
}

pub fn Variables.role(self, position: Size) -> Role { @all[position].role }

// Whether it's known before the table is made, and so can be used in a loop's bounds.
pub fn Variables.is_fixed(self, position: Size) -> Bool {
  match @role(position) {
    :start(_) => true
    :least(column) | :most(column) => not @distrusted.has(column)
    :read(place) => not place.varies() and not @distrusted.has(place)
    :cell(_) | :product(_, _) | :temporary => false
  }
}

// The origin of a number that's worked out from these.
pub fn Variables.origin(self, sums: [Linear]) -> Origin {
  origins = sums.flat_map(sum => sum.variables()).map(at => @all[at].origin)
  Origin.all.first_where(origin => origins.has(origin)) else :elsewhere
}

pub fn Variables.origin_of_division(self, dividend: Linear, divisor: Linear) -> Origin {
  if @origin([dividend]) is :elsewhere { @origin([divisor]) } else { :divided_argument }
}

// A new variable, of which `define` says what's known.
pub fn Variables.temporary(
  edit self,
  define: fn(Linear) -> Formula,
  origin: Origin = :elsewhere,
) -> Linear {
  sum = linear.variable(@all.size)
  @all.push(Variable { role: :temporary, definition: define(sum), origin })
  sum
}

pub fn Variables.any_number(edit self, origin: Origin = :elsewhere) -> Linear {
  @temporary(_ => formula.anything, origin)
}

pub fn Variables.define(edit self, position: Size, definition: Formula) {
  @all[position].definition = definition
}

fn Variables.position_of(edit self, role: Role) -> Size {
  if @all.find_where(each => each.role == role) is some(position) { return position }
  @all.push(Variable { role })
  @all.size - 1
}

// A product isn't a sum, so all that's known is that it's at least each factor, where that's so.
pub fn Variables.product(edit self, a: Linear, b: Linear) -> Linear {
  position = @position_of(:product(a, b))
  @all[position].origin = @origin([a, b])
  product = linear.variable(position)
  (zero, one) = (linear.constant(0), linear.constant(1))
  @define(position, :any([
    :above(zero, a),
    :above(zero, b),
    :all([:any([formula.equal(a, zero), formula.equal(b, zero)]), formula.equal(product, zero)]),
    :all([:at_least(a, one), :at_least(b, one), :at_least(product, a), :at_least(product, b)]),
  ]))

  product
}

// The number at a place. Data is trusted to hold whole numbers until `distrust` says otherwise,
// and the looping version tests whatever is still trusted before it makes a table.
pub fn Variables.number_at(edit self, place: Place) -> Linear? {
  if @distrusted.has(place.column()) { return none }
  position = @position_of(:read(place))
  sum = linear.variable(position)

  var known = List<Formula>()
  if place.steps.last() == :size { known.push(:at_least(sum, linear.constant(0))) }
  if place.varies() {
    known.push(:at_least(sum, linear.variable(@position_of(:least(place.column())))))
    known.push(:at_least(linear.variable(@position_of(:most(place.column()))), sum))
  }

  @define(position, :all(known))
  sum
}

pub fn Variables.distrust(edit self, column: Place) { @distrusted.push(column) }

// The columns that are taken to be whole numbers. A size needs no trust.
pub fn Variables.trusted(self) -> List<Place> {
  claim every each in @all {
    if each.role is :read(place) and place.steps.last() != :size {
      result.has(place.column()) or @distrusted.has(place.column())
    }
  }

  var columns = List<Place>()
  for each in @all {
    if each.role is :read(place) and place.steps.last() != :size {
      if not @distrusted.has(place.column()) { columns.push_unique(place.column()) }
    }
  }

  columns
}

pub fn Variables.note_unpacked(edit self, place: Place) { @unpacked.push_unique(place.column()) }

// `a, b = x` is read as `x[0]` and `x[1]`, but a dict would give its keys. These are the columns
// that a number is read from in that way, so the looping version tests that they hold no dict.
pub fn Variables.sequences(self) -> List<Place> {
  @unpacked.filter(outer => @all.any(each => {
    each.role is :read(place)
      and place.column().is_inside(outer)
      and not @distrusted.has(place.column())
  }))
}

// These columns, and those that any subscript into them is worked out from, trusted or not.
pub fn Variables.with_keys(self, columns: [Place]) -> List<Place> {
  var found = Set.of(columns).keys(), done: Size = 0
  while done < found.size {
    for each in @all {
      :read(place) = each.role else continue
      if place.column() != found[done] { continue }
      keys = place.steps.flat_map(step => if step is :indexed(key) { key.variables() } else { [] })
      for at in keys + Formula.all(@definitions(keys)).variables() {
        if @role(at).column() is some(column) { found.push_unique(column) }
      }
    }

    done += 1
  }

  found
}

// The definitions of these variables, and of those that the definitions mention.
pub fn Variables.definitions(self, positions: [Size]) -> List<Formula> {
  var needed = Set.of(positions).keys(), found = List<Formula>()
  while found.size < needed.size {
    definition = @all[needed[found.size]].definition
    for other in definition.variables() { needed.push_unique(other) }
    found.push(definition)
  }

  found
}
