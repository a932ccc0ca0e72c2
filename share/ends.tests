test "an end comes back from the address as it was typed" (given: Text, has_decimal_comma: Bool) {
  end = End.typed(given, has_decimal_comma)
  expect End.read("{end}") == end
}

test "a marker reads as itself, however it's written" (marker: Marker) {
  (whole, tenth) = (marker.units / 10, marker.units % 10)
  expect End.read("{whole}.{tenth}") == End.at(marker)
  expect End.typed("{whole.with_commas()}.{tenth}", false) == :at(marker)
  expect End.typed("{whole}{each(",", ".")}{tenth}", true) == :at(marker)
}

test "the first and last markers are read, and spaces alone are an empty box" {
  expect End.typed("0", false) == :at(0.0) and End.typed("99,999", false) == :at(99_999.0)
  expect End.typed(each("", " ", "\u{a0}"), false) == :empty
}

test "what isn't a marker is kept as it was given" {
  given =
    each("99999.1", "-0.1", "80.20", "1,0000", "1,00", "1,000.,5", "8 0 ", "½", "9".repeat(40))
  expect End.typed(given, each(false, true)) == :unreadable(given)
}
