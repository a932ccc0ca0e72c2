test "a number comes back from the address as it was typed" (given: Text, has_decimal_comma: Bool) {
  typed = GivenNumber.typed(given, has_decimal_comma)
  expect GivenNumber.read("{typed}") == typed
}

test "a number reads as itself, however it's written" (number: PlainNumber) {
  (whole, tenth) = (number.units / 10, number.units % 10)
  expect GivenNumber.read("{whole}.{tenth}") == GivenNumber.number(number)
  expect GivenNumber.typed("{whole.with_commas()}.{tenth}", false) == :number(number)
  expect GivenNumber.typed("{whole}{each(",", ".")}{tenth}", true) == :number(number)
}

test "the first and last numbers are read, and spaces alone are an empty box" {
  expect GivenNumber.typed("0", false) == :number(0.0)
    and GivenNumber.typed("99,999", false) == :number(99_999.0)
  expect GivenNumber.typed(each("", " ", "\u{a0}"), false) == :empty
}

test "what isn't a number is kept as it was given" {
  given =
    each("99999.1", "-0.1", "80.20", "1,0000", "1,00", "1,000.,5", "8 0 ", "½", "9".repeat(40))
  expect GivenNumber.typed(given, each(false, true)) == :unreadable(given)
}
