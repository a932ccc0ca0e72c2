// What a hiker gives as one end of their stretch, in a box or in a link. A trip's numbers are given
// in the same way.
import unicode
import ./markers { Marker, read_marker }

// This isn't an optional Marker, so that what can't be read is never taken for an empty box.
pub type End = empty | at(Marker) | unreadable(Text)

// Every text is some End, so an address never falls back on its default.
pub End is Shown, FromText {
  fn text(self) -> Text {
    match self {
      :empty => ""
      :at(marker) => "{marker}"
      :unreadable(given) => given
    }
  }

  fn read(text: Str) -> End? { End.linked(text) }
}

// This is none if the end can't be read.
pub fn End.marker_or(self, if_empty: Marker) -> Marker? {
  match self {
    :empty => if_empty
    :at(marker) => marker
    :unreadable(_) => none
  }
}

// A link means the same in every language, so it has a decimal point and no commas.
fn End.linked(given: Str) -> End {
  number = unicode.trim(given)
  if number.is_empty() { return :empty }
  :at(read_marker(number) else return :unreadable(given))
}

// What's typed may also have any script's digits, and commas as the hiker's language uses them.
pub fn End.typed(given: Str, has_decimal_comma: Bool) -> End {
  number = in_ascii(unicode.trim(given))
  plain = if has_decimal_comma { number.replace(",", ".") } else { ungrouped(number) }
  :at(read_marker(plain) else return End.linked(given))
}

fn in_ascii(number: Str) -> Text {
  var ascii = ""
  for c in number.chars {
    if unicode.digit_value(c) is some(digit) {
      ascii.add("{digit}")
    } else {
      // These are the Arabic decimal mark and the full-width one.
      ascii.push_char(if c is '\u{66b}' | '\u{ff0e}' { '.' } else { c })
    }
  }

  ascii
}

// Takes the comma out of a number such as "12,345.6". A comma anywhere else is left, to be refused.
fn ungrouped(number: Str) -> Text {
  whole = number.cut('.').0
  joined = whole.replace(",", "")
  if joined.parse_digits(10) is some(count) and count.with_commas() == whole {
    number.replace(whole, joined)
  } else {
    number
  }
}
