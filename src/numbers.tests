test written {
  3.0    => "3"
  -0.0   => "0"
  -0.125 => "-0.125"
  1e-7   => "1e-7"
}

test "a written number reads back the same" (number: F64) {
  if is_in_range(number) { expect written(number).to_float() == number }
}

test "a number that SVG can't hold is refused" {
  expect check_number("x", each(F64.nan(), F64.infinity(), -1e39)) fails :bad_number("x")
  expect check_length("width", -1) fails :bad_number("width")
  expect check_length("width", each(0, -0.0, largest)) succeeds
}
