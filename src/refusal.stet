// Why a function won't be converted, and the line of its file that's at fault, if one is.
pub data Refusal { line: Int? = none, reason: Text }

// The ending of a reason that's about the way that this data is set.
pub fn stand_in_advice(name: Str) -> Text { "give a stand-in by --with {name}=VALUE" }
