// Reads support values, such as 95%, 1e-05 or 0.9/87.
const exponent_marks = ascii_set("eE")

// `written` is the whole label, as --tree gives it back.
pub data Support { value: F64, written: Text }

// Returns the support that an ancestor's label gives its branch. Of several numbers, the last
// counts.
pub fn of_label(label: Str) -> F64? {
  var last: F64? = none
  for part in label.split('/') { last = try number(part) }
  last
}

// A percent sign doesn't scale the number. One that's too large for a float is above all others.
pub fn number(text: Str) -> F64? {
  if not is_number(text) { return none }
  text.trim_suffix("%").to_float() else F64.infinity()
}

// Whether `support` is one, and `other` is a higher one or none.
pub fn is_lower(support: Support?, other: Support?) -> Bool {
  value = support?.value else return false
  other_value = other?.value else return true
  value < other_value
}

// A number may have an exponent, and then a percent sign.
pub fn is_number(text: Str) -> Bool {
  (decimal, exponent) = text.trim_suffix("%").cut_in(exponent_marks)
  (whole, fraction) = decimal.cut('.')
  if decimal is "" | "." or not has_only_digits(whole) or not has_only_digits(fraction else "") {
    return false
  }

  power = exponent else return true
  digits = power.strip_prefix("+") else power.trim_prefix("-")
  not digits.is_empty() and has_only_digits(digits)
}

fn has_only_digits(text: Str) -> Bool { text.bytes.all(byte => byte.is_digit()) }
