// What's known about Python's standard library. A path is a name as it's imported, such as `math`
// or `math.inf`.

pub const exact_number_paths = ["decimal.Decimal", "fractions.Fraction"]

const roundings = ["05UP", "CEILING", "DOWN", "FLOOR", "HALF_DOWN", "HALF_EVEN", "HALF_UP", "UP"]

// Whether it's one of the modules that code may take something from.
pub fn is_module(path: Str) -> Bool { path is "math" | "sys" | "decimal" | "fractions" }

// The decimal context isn't among these, since reading it or changing it would tie cells together.
pub fn is_harmless(path: Str) -> Bool {
  is_module(path)
    or path.starts_with("math.")
    or path == "sys.maxsize"
    or exact_number_paths.has(path)
    or is_rounding(path)
}

// Whether it's surely a module, a class or a function. What comes from elsewhere may be data.
pub fn is_code(path: Str) -> Bool {
  (module, name) = path.cut('.')
  is_module(path)
    or (module == "math" and name is not some("e" | "inf" | "nan" | "pi" | "tau"))
    or (module is "collections" | "dataclasses" | "decimal" | "fractions" | "typing"
      and not is_rounding(path))
}

fn is_rounding(path: Str) -> Bool {
  path.strip_prefix("decimal.ROUND_") is some(way) and roundings.has(way)
}
