// A number that a hiker gives in a box or in a link, for their stretch or their trip.
import unicode

// It has to be converted before it can be used as a place, a distance or liters.
pub type Unitless = Decimal(1)
pub type PlainNumber = Unitless where 0 <= it <= 99_999

// Unitless.read alone would take "1.000", which is a thousand to many people, for 1.
pub fn read_plain(text: Str) -> PlainNumber? {
  if text.cut('.').1 is some(decimals) and decimals.size > 1 { return none }
  PlainNumber.of(try Unitless.read(text))
}

// This isn't an optional, so that what can't be read is never taken for an empty box.
pub type GivenNumber = empty | number(PlainNumber) | unreadable(Text)

// Every text is some GivenNumber, so an address never falls back on its default.
pub GivenNumber is Shown, FromText {
  fn text(self) -> Text {
    match self {
      :empty => ""
      :number(number) => "{number}"
      :unreadable(given) => given
    }
  }

  fn read(text: Str) -> GivenNumber? { GivenNumber.linked(text) }
}

// A link means the same in every language, so it has a decimal point and no commas.
fn GivenNumber.linked(given: Str) -> GivenNumber {
  number = unicode.trim(given)
  if number.is_empty() { return :empty }
  :number(read_plain(number) else return :unreadable(given))
}

// What's typed may also have any script's digits, and commas as the hiker's language uses them.
pub fn GivenNumber.typed(given: Str, has_decimal_comma: Bool) -> GivenNumber {
  number = in_ascii(unicode.trim(given))
  plain = if has_decimal_comma { number.replace(",", ".") } else { ungrouped(number) }
  :number(read_plain(plain) else return GivenNumber.linked(given))
}

fn in_ascii(number: Str) -> Text {
  var ascii = ""
  for c in number.chars {
    if unicode.digit_value(c) is some(digit) {
      ascii.add("{digit}")
    } else {
      // These are the Arabic decimal mark and the full-width one.
      ascii.push_char(if c is '\u{66b}' | '\u{ff0e}' { '.' } else { c })
    }
  }

  ascii
}

// Takes the comma out of a number such as "12,345.6". A comma anywhere else is left, to be refused.
fn ungrouped(number: Str) -> Text {
  whole = number.cut('.').0
  joined = whole.replace(",", "")
  if joined.parse_digits(10) is some(count) and count.with_commas() == whole {
    number.replace(whole, joined)
  } else {
    number
  }
}
