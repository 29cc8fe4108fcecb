// Reads a number as a person types it.

// It may have a decimal point or a decimal comma, and be followed by `ending`, in capitals or not.
// Give `ending` in lowercase.
pub fn number(text: Str, ending: Str) -> F64 {
  plain = text.trim().lower_ascii().replace(",", ".")
  (plain.strip_suffix(ending) else plain).trim().parse_float()
}

expect number(" 7,5 CM ", "cm") == 7.5 and number("97%", "%") == 97.0 and number("2", "in") == 2.0
expect number("7 mm", "cm") fails :malformed
expect number("1e999", "cm") fails :too_large
