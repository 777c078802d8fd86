// Why a function won't be converted, and the line of its file that's at fault, if one is.
pub data Refusal { line: Int? = none, reason: Text }
