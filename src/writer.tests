import ./definitions
import ./planner
import ./samples

fn converted(source: Str) -> Text {
  module = samples.parse(source)
  function = definitions.recursive_function(module, none)
  convert(source.replace("|", "\n"), module, function, planner.plan_for(function)).file
}

test "the body and the rest of the file are kept word for word" {
  source =
    "# Top|def c(n, k):|\tif k in (0, n): return 1  # Edge|\treturn c(n-1, k-1) + c(n-1, k)|x = 1|"
  expect converted(source) == """
    # Top
    # Works out one cell. The first parameter answers the recursive calls.
    def _c_cell(c, n, k):
    \tif k in (0, n): return 1  # Edge
    \treturn c(n-1, k-1) + c(n-1, k)


    def c(n, k):
        fits_table = all(type(item) is int for item in [n, k]) and n >= k and k >= 0
        if not fits_table:  # The table isn't proved for this call, so take one step of the recursion.
            return _c_cell(c, n, k)

        table = \{}

        def read(n, k):
            value, error = table[n][k]
            if error is not None:
                raise error
            return value

        start_n = n
        start_k = k
        rows_kept = 2
        for n in range(0, start_n + 1):
            table.pop(n - rows_kept, None)
            table[n] = \{}
            for k in range(0, start_k + 1):
                if not n >= k:
                    continue
                try:
                    table[n][k] = _c_cell(read, n, k), None
                except Exception as error:  # It only matters if this cell is ever read.
                    table[n][k] = None, error.with_traceback(None)
        return read(start_n, start_k)
    x = 1

    """
}

test "the rows to keep are worked out from the data" {
  file = converted("def f(n, p): return max([0] + [b + f(n - a, p) for a, b in p if a <= n])")
  expect file.contains("p_numbers = [item[0] for item in p]")
  expect file.contains("and p_least >= 1") and file.contains("rows_kept = p_most + 1")
}

test "new names keep clear of the file's" {
  file = converted("def f(table, read): return read if table < 1 else f(table - 1, read)")
  expect file.contains("table_[table] = _f_cell(read_, table, read), None")
}

test "a file that hides a name that the loops need is refused" {
  expect converted("def f(n, max): return max if n < 1 else f(n - 1, max)") fails Refusal {
    line: 1,
    ..,
  }

  expect converted("def f(n): return 0 if n < 1 else f(n - 1)|range = 3") fails Refusal {
    line: 2,
    ..,
  }
}
