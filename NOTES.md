# Notes

## Rules that must always hold
1. No table cell is read before it's filled or after it's discarded, whatever the real data turns out
   to be.
2. I'm only given a looping version that returned exactly what my function did on the comparison
   inputs, and the summary never counts an input as compared when it wasn't.
3. A function with side effects is refused with a reason, and is never run.
4. A function with no provable filling order is refused with a reason.
5. My own file is never changed, and a refusal writes nothing.
6. A call that can't use the table gives the original's answer. If the function had a cache, it takes a
   like time and goes as deep as the original did.
7. The converted file is the same whatever stand-ins or other `--with` values I give.
8. The lines that a stand-in stands in for are never run.
9. The converted function reads the constants at each call of mine, and remembers nothing from one to
   the next, even after a call that fails. So an edited price counts at once.
10. Each default is worked out just once, as it is in my own file, and has the same value.

## Other rules
These are the ones that neither SPEC.md nor README.md gives.

### What's refused
- Anything that isn't known to be harmless counts as a side effect. src/purity.stet and
  src/library.stet have the lists. Setting a field counts, and so does calling the file's data, with or
  without a stand-in. The flags that decimal arithmetic raises don't.
- These are refused too: `while`, `try`, `with`, `match`, `:=`, inner functions, `*args`, `import *`,
  type parameters as in `def f[T]`, `is` on anything but None, True or False, an iterator that's kept,
  and a helper that recurses.
- `.sqrt()`, `.numerator` and `._replace()` are refused, though they're harmless.
- A function may change a list, set or dict only through a variable that never holds anyone else's.
  But `trail += [n]` on a changing argument is accepted, and only ever run on numbers.
- Each name that the function uses must be set just once, at the file's top level, unless it has a
  stand-in. Setting it through `global` in another function counts as a second time.
- A file or a parameter that hides a builtin that the loops need, such as `max`, is refused.
- A definition can be nested up to 120 levels deep, and each `elif` or `+` in a chain is a level.
- The order has to be nested loops, one for each changing argument, each running one way.
- A bool isn't a whole number here, so pass a changing flag as 0 or 1. Nor is a decimal or a
  fraction, whatever its value.

### The file
- It must be UTF-8. A `coding:` comment may only name another encoding if that makes no difference to
  the file or the result.
- A byte-order mark is kept, and if any line ends in CR LF, all of them will.

### Caches
- A cache is `cache` or `lru_cache` from `functools`, under any name that nothing else in the file sets.
  The import may be under an `if` or a `try`, and a fallback for when it fails is ignored. For a cached
  function, it may be `from functools import *`. One that's kept in a variable, as in
  `remember = lru_cache(None)`, counts as another decorator.
- Any comment on the decorator's lines goes with them. Its arguments are never run, so their data needs
  no stand-in. If they set a name by `:=`, it counts as another decorator.
- If several plain functions call themselves, the refusal lists just those, and no cached one.
- A use of a cache is its `cache_clear`, `cache_info`, `cache_parameters` or `__wrapped__`, even if that's
  written out in `getattr`, `hasattr`, `attrgetter` or `methodcaller`. The first such line is named.
- A string's code is held to the same rule as the file's, so `"self.solve.cache_clear()"` counts if the
  function is passed around, in the file or in such a string.
- A top-level function counts as any other value if its name is also set by an assignment outside a
  function, or by a comprehension.

### Stand-ins and other `--with` values
- A parameter of the same name wins. So with `def f(n, CUTS=CUTS)`, a loaded `CUTS` can't have a
  stand-in, and the refusal says to rename the parameter.
- Data that the file never sets by name, as with `globals().update(...)`, can have a stand-in too.
- If one line sets two names that are needed, as `A, B = 1, 2` does, both need a stand-in or neither.
- The summary names the stand-ins in the order given, straight after "used when".
- A refusal for the way that data is set ends with `give a stand-in by --with NAME=VALUE`. If one
  constant is worked out from another that's loaded, it names the loaded one.
- Each of these is a bad option, and is named:
  - a second stand-in for one name, or one for a function, a class or a module
  - a stand-in that isn't needed, even if its name is used to work out another stand-in's data
  - a value that can't be made, such as `{[2, 5]}`, `Decimal('x')` or a row with a field missing
  - a value with a class that has more than fields, or with `Decimal` or `Fraction` if the function uses
    that name for something else.

### Row types
- One is a `NamedTuple` class, a `@dataclass`, or a call of `namedtuple` or `NamedTuple` whose fields
  are written out. Any other class that's needed is refused with its name.
- A default may be a `field` with a `default_factory`. But `ClassVar`, `InitVar`, `KW_ONLY`, a field whose
  name starts with `__`, and turning off a data class's `init`, `repr` or `eq` all make it another class.
- A field can't be called. So if one has a method's name, such as `get`, and the code keeps a function
  in a value, calling that method is refused.
- A field of a row that the function makes for itself can't be a step.

### The table
- It keeps only recent rows if a constant or the data limits how far back a call reaches. Of the
  possible orders, it takes the one that keeps the fewest. The count includes the row being filled.
- An error in a cell is raised only if the recursion would have reached that cell. It keeps its
  type and message, but not its traceback.
- A step also comes from the keys that it's looked up by, and from a length that limits it, as in
  `for k in range(len(p))`. A length or a single number that only says where the recursion ends, as in
  `i == len(a)`, can be in any data, and so can a number that the plan doesn't need.
- Data has to be plain too if the plan needs all of its numbers or lengths, or unpacks one from it.
- A subclass of `tuple` is plain unless it has its own way to be looped over, indexed, searched or
  measured. No other subclass is.
- An object has computed fields if its class has any property or the like, or its own `__getattr__` or
  `__getattribute__`. The table isn't used if the plan needs any number from one.
- Nor is it used if numbers are unpacked from a dict as if it were a pair, as in `cut, price = item`.
  The "used when" line doesn't mention this, or that data has to be plain.

### A call that can't use the table
- It prints nothing, and gives no warning.
- If the function had no cache, each call that it makes tries the table again. So that function still
  calls itself, and converting another one in the result takes `--function`.
- If it had one, the call's own cache has no limit on its size. It tells equal numbers apart, such as 1
  and 1.0 or the decimals 1.2 and 1.20, so the answer is the one with no cache. A call whose changing
  argument can't be hashed, such as a list, isn't cached. The calls that it makes don't try the table,
  unless it runs out of stack. Then it starts again, and each of them does.

### An upper limit on an argument
- One is a test of a changing argument that leads to `raise` when the argument is large. A test that
  leads to `return` is a base case, and stays the table's edge, even if the data ends sooner. Neither
  sets the rows kept if the data's longest step does.
- However small a limit is, it's only used if there's no plan without it, or if the numbers that are
  written out in the file's constants fail that plan's "used when", as `END = math.inf` or a negative
  step can. A limit that only a `--with` value needs isn't used.
- If any one of several would do, it keeps a length before a named constant, and that before the lowest
  number that's written out.
- A call that raises the error before it recurses does so at once, with no table.

### The warning that a recursion skips cells
- It's given once, straight after the "compared" line.
- The division can be in the call, or reach it through variables. There's no warning for one that's
  only in a test, a loop's bounds or a subscript, or that divides something else, as `n - K // 2` does.

### The comparison
- Without a stand-in, a constant has the value that it's first given, since lines that add to it, such
  as `PRICES[30] = 1.2`, aren't run. So a file that starts from `PRICES = {}` needs one.
- It uses the default decimal context, whatever the file's other lines set.
- The decimals 1.2 and 1.20 are different results, and so are rows of different types.
- Changing arguments run from -1 to 20, and near the numbers up to 100,000 in the code and the data.
- An input is left out if the original takes over 50,000 lines or 200 frames, returns a huge value,
  or on Linux needs over 1 GB. Any other is compared if the loops finish it in 3,000,000 lines and
  600 frames. If they don't, it's left out, and a warning names just the first such input.
  The lines that Python runs for fractions and rows count too.
- Each version also has a limit of lines for all of its inputs, and of two minutes. Half of those
  lines are shared out equally, so a large input can't take a small one's.
- Each value from `--with` is tried, though not in every combination. The first values of all the
  parameters go together, and so on. A value that's in no compared input is named in a warning.
- A function is refused if no input both returns a value and uses the table.
