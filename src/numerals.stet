// Reads the Roman numerals that parts are numbered with.

const roman_units = ["", "i", "ii", "iii", "iv", "v", "vi", "vii", "viii", "ix"]

// Reads a Roman numeral from I to XXXIX, in any case.
pub fn roman_value(word: Str) -> Int? {
  lower = word.lower_ascii()
  rest = lower.trim_start_chars("x")
  tens = lower.size - rest.size
  if lower.is_empty() or tens > 3 { return none }
  10 * tens + (try roman_units.find_where(units => units == rest))
}
