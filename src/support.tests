test "the last number of a label is its support, unscaled" {
  expect of_label(each("95", "95%", "80/95%", "99/1/95.", "9.5e1", "950E-1%", ".95e+2")) == 95.0
  expect of_label("0") == 0.0
  expect of_label("1e999") == F64.infinity()
}

test "any other label gives no support" {
  expect of_label(each("", "?", "n1", "-1", "+1", "95/", "/95", "x/95", "1.2.3", "inf")) is none
}

fn labeled(written: Str) -> Support? { Support { value: try of_label(written), written } }

test "a label with no support is never the lower one" {
  expect is_lower(labeled("99/9"), labeled("10")) and is_lower(labeled("100"), labeled("name"))
  expect not is_lower(labeled("10"), labeled("10.0"))
  expect not is_lower(labeled(""), labeled(each("10", "")))
}
