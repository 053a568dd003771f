// The codes in a print's condition, and those that keep it from being a last sale.

// One that was blank or held a space could never match.
pub type Code = Text
  where not it.is_empty() and not it.bytes.any(c => c.is_space()), "can't be blank or hold a space"

pub fn is_excluded(condition: Str, excluded_codes: [Code]) -> Bool {
  condition.words().any(code => excluded_codes.any(excluded => excluded == code))
}
