# Notes

## Open questions
- **If the loops are too slow for several inputs, should the summary name them all?** It names the
  first, and any value from `--with` that was never compared, and counts none of them. A function with
  two changing arguments and a few large numbers in it can have over a hundred.

## Rules that must always hold
1. No table cell is read before it's filled, whatever kind of data the steps come from.
2. No table cell is read after it's discarded, whatever kind of data the steps come from.
3. I'm only given a looping version that returned exactly what my function did on the comparison
   inputs.
4. A function with side effects is refused with a reason, and is never run.
5. A function with no provable filling order is refused with a reason.
6. My own file is never changed, and a refusal writes nothing.
7. A call that can't use the table gives the original's answer.
8. The summary never counts an input as compared when it wasn't.

## Other rules
What's refused:
- Anything that isn't known to be harmless counts as a side effect. src/purity.stet has the lists.
- These are refused too: `while`, `try`, `with`, `match`, `:=`, inner functions, decorators, `*args`,
  `import *`, type parameters as in `def f[T]`, `is` on anything but None, True or False, an iterator
  that's kept, and a helper that recurses.
- A cache or a memo dict is refused, so take it out first.
- A function may change a list, set or dict only through a variable that never holds anyone else's.
  But `trail += [n]` on a changing argument is accepted, and only ever run on numbers.
- Each name that the function uses must be set just once, at the file's top level. Setting it
  through `global` in another function counts as a second time.
- A file or a parameter that hides a builtin that the loops need, such as `max`, is refused.
- A definition can be nested up to 120 levels deep, and each `elif` or `+` in a chain is a level.
- The order has to be nested loops, one for each changing argument, each running one way.
- A bool isn't a whole number here, so pass a changing flag as 0 or 1.

The looping version:
- A call that can't use the table takes one step of the recursion, and prints nothing. Each call that
  it makes tries the table again.
- It still calls itself, so converting another function in the result takes `--function`.
- A step also comes from the keys that it's looked up by, and from a length that limits it, as in
  `for k in range(len(p))`. A length or a single number that only says where the recursion ends, as in
  `i == len(a)`, can be in any data, and so can a number that the plan doesn't need.
- Data has to be plain too if the plan needs all of its numbers or lengths, or unpacks one from it.
- A subclass of `tuple` is plain unless it has its own way to be looped over, indexed, searched or
  measured. No other subclass is.
- If numbers are unpacked from a dict as if it were a pair, as in `cut, price = item`, the call is
  worked out by recursion. The "used when" line doesn't mention this, or that data has to be plain.
- The parts of a result may be shared.
- It reads the constants at each call, so the prices can be edited without converting again.
- It keeps only recent rows if a constant or the data limits how far back a call reaches. Of the
  possible orders, it takes the one that keeps the fewest. The count includes the row being filled.
- An error in a cell is raised only if the recursion would have reached that cell. It keeps its
  type and message, but not its traceback.
- The file must be UTF-8. A `coding:` comment may only name another encoding if that makes no
  difference to the file or the result.
- A byte-order mark is kept, and if any line ends in CR LF, all of them will.

The warning that a recursion skips cells:
- It's given once, straight after the "compared" line, and the function is still converted.
- The division can be in the call, or reach it through variables. There's no warning for one that's
  only in a test, a loop's bounds or a subscript, or that divides something else, as `n - K // 2` does.

The comparison:
- Only the function, and the constants, helpers and imports that it uses, are run. A constant has
  the value that it's first given, since lines that add to it, such as `PRICES[30] = 1.2`, aren't run.
  So a file that starts from `PRICES = {}` is refused.
- Changing arguments run from -1 to 20, and near the numbers up to 100,000 in the code and the data.
- An input is left out if the original takes over 50,000 lines or 200 frames, returns a huge value,
  or on Linux needs over 1 GB. Any other is compared if the loops finish it in 3,000,000 lines and
  600 frames. If they don't, it's left out, and a warning names the first such input.
- Each value from `--with` is tried, though not in every combination. The first values of all the
  parameters go together, and so on. A value that's in no compared input is named in a warning.
- Each version also has a limit of lines for all of its inputs, and of two minutes. Half of those
  lines are shared out equally, so a large input can't take a small one's.
- A function is refused if no input both returns a value and uses the table.
