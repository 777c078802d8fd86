// Every position in a convertible function that can hold code, marked by `$`. Whatever walks the
// syntax tree has to reach them all, so add a line here when the reader learns a new form.
//
// The code may use the parameters `n` and `p`, its own list `a`, a helper `g`, `math` and `Row`.
import ./samples { listed }

const in_expressions = listed("""
  $;  -$;  ~$;  not $;  $ + 1;  1 - $;  $ * p;  p // $;  $ / 2;  2 ** $
  $ < 1;  1 <= $;  $ > 1;  1 >= $;  $ == 1;  1 != $;  0 < $ < 9;  0 < n < $;  $ is None
  $ in p;  1 in $;  1 not in $;  $ in (1, 2);  1 in (2, $);  1 in [*$];  1 in range($)
  $ and n;  n and $;  $ or n;  n or $;  1 if $ else 2;  $ if n else 2;  1 if n else $
  len($);  max(1, $);  max(*$);  max(p, default=$);  math.sqrt($);  g($);  g(x=$);  f(len($), p)
  $.count(1);  p.count($);  p.join($);  a.append($);  a.sort(key=lambda x: $)
  max(p, key=lambda x: $);  max($, key=lambda x: x);  max(1, 2, key=lambda x: $)
  max(p, key=lambda x: x, default=$);  max(p, default=0, key=lambda x: $);  max($, key=g)
  $.size;  Row($);  Row(size=$)
  $[0];  p[$];  (1, 2)[$];  n[$];  $[1:];  p[$:];  p[:$];  p[::$]
  (1, $);  [$];  [*p, $];  \{$};  \{$: 1};  \{1: $};  \{**$}
  [$ for x in p];  \{$ for x in p};  \{$: 1 for x in p};  \{1: $ for x in p};  sum($ for x in p)
  [x for x in p if $];  [x for x in p if x if $];  [x for x in p for y in p if $]
  [x for x in $];  [x for x in p for y in $];  [0 for a[$] in p];  [x for x in ($ for y in p)]
  [x for x in range($)];  [x for x in range($, 9)];  [x for x in range(0, 9, $)]
  [x for x in range(*$)];  [x for x in (1, $)];  [x for x in $[1:]];  [x for x in p[::$]]
  [x for x in enumerate($)];  [x for x in enumerate(p, $)];  [x for x in enumerate(p, start=$)]
  [x for x in zip(p, $)];  [x for x in zip(p, strict=$)];  [x for x in reversed($)]
  [x for x in sorted(p, reverse=$)];  [x for x in sorted(p, key=lambda y: $)];  [x for x in $.items()]
  """)

// Each of these takes a statement.
pub const in_blocks = listed("""
  $;  if n: $;  if n: pass| else: $;  if n: return 0| elif p: $;  if n:|  if p: $
  for x in p: $;  for x in p: pass| else: $;  for x in p: break| else: $;  for x in p:|  if x: $
  """)

// Each of these is a statement, and takes an expression.
const in_statements = in_blocks + listed("""
  x = $;  x: int = $;  x = y = $;  x, y = $;  a += $;  a[$] += 1
  a[$] = 1;  a[$:] = [];  x = a[$] = 1;  x, a[$] = p;  x, *a[$] = p
  if $: pass;  if n: pass| elif $: pass;  for x in $: pass;  for a[$] in p: pass
  return $;  raise ValueError($);  raise ValueError from $;  assert $;  assert n, $
  f'\{$}';  f'\{n:\{$}}'
  """)

pub const all = in_statements + in_expressions

// Tries every expression inside every position.
pub fn each_nested() -> Text { each(all).replace("$", "({each(in_expressions)})") }

// A file whose function `f` has this code at that position, on its third line or soon after.
pub fn file_with(position: Str, code: Str) -> Text {
  "def f(n, p):| a = []| {position.replace("$", code)}| return f(n - 1, p)|import math|def g(x): return x"
    + "|from collections import namedtuple|Row = namedtuple('Row', 'size')"
}
