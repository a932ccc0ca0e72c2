fn summary(text: Str) -> List<Text> {
  parse(text, 100.0).map(it => "{it.marker}|{it.name}|{it.kind.name}|{it.description}")
}

test "a list can be typed with commas, or copied from a spreadsheet" {
  expect summary("2.5, Elk Seep, Spring\n\n10,Oak Tank,tank,Left, then up\n")
    == ["2.5|Elk Seep|spring|", "10.0|Oak Tank|tank|Left, then up"]
  expect summary("100\tMill Creek, east fork\tcreek\t\r\n\t\t\t\r\n")
    == ["100.0|Mill Creek, east fork|creek|"]
}

fn refusal(text: Str) -> Text {
  _ = parse(text, 100.0) catch e { return e.message }
  "accepted"
}

test "a mistake is explained, with its line" {
  expect refusal("1,Elk,tap\n\nOak") == "Line 3: it needs a marker, a name and a kind."
  expect refusal(each("mile,name,kind", "-1,Elk,tap", "1.25,Elk,tap"))
    == "Line 1: begin it with a marker, such as 12.5."
  expect refusal("100.1,Elk,tap") == "Line 1: the trail ends at 100.0."
  expect refusal("1, ,tap") == "Line 1: give it a name of up to 80 characters."
  expect refusal("1,Elk,well")
    == "Line 1: its kind has to be one of spring, creek, lake, tank, tap."
  expect refusal("1,Elk,tap,{"a".repeat(501)}") == "Line 1: keep its description to 500 characters."
  expect refusal("1,\"Elk,tap") == "Line 1: check its quotation marks."
  expect refusal(" \n") == "Enter at least one source."
}

test "any text is either read or explained" (text: Text) { _ = refusal(text) }

test "a number in a typed description keeps its comma" {
  expect summary("8, Elk, spring, A pipe 1,200 feet down, on the left")
    == ["8.0|Elk|spring|A pipe 1,200 feet down, on the left"]
}

type Piece = word | count(u16) | decimal(u8)

test "a description of words and numbers is saved as it was typed" (pieces: [(Piece, Bool); 5]) {
  var typed = "Go"
  for (piece, follows_comma) in pieces {
    typed.add(if follows_comma { ", " } else { " " })
    typed.add(match piece {
      :word => "left"
      :count(n) => Int(n).with_commas()
      :decimal(n) => "{n / 10},{n % 10}"
    })
  }

  expect summary(each("8, Elk, tap, {typed}", "8\tElk\ttap\t{typed}")) == ["8.0|Elk|tap|{typed}"]
}

test "numbers in two of a spreadsheet's columns aren't run together" {
  expect summary("8\tElk\ttap\tSite 1\t200 feet down") == ["8.0|Elk|tap|Site 1, 200 feet down"]
}

test "a marker of 1,200 or 8,3 isn't taken for 1.2, 1 or 8" {
  expect refusal("1.200\tElk\tspring") == "Line 1: begin it with a marker, such as 12.5."
  expect refusal(each("1,200, Spring, spring", "1,200.5, Creek, creek", "8,3, Elk, tap"))
    == "Line 1: write its marker without a comma, such as 1200.5."
}

// How people group a marker's thousands, and what they put before its tenths.
const number_styles: [(Str, Str)] = [("", "."), (",", "."), ("", ","), (".", ","), (" ", ",")]

test "a source is put at the marker that was meant, or its line is refused" (
  marker: markers.Marker,
) {
  ((grouping, point), gap) = (each(number_styles), each(",", ", ", "\t"))
  name = each("Elk", "Spring", "3 Mile Creek")
  for units in [marker.units, marker.units - marker.units % 1_000] {
    whole = (units / 10).with_commas().replace(",", grouping)
    written = if units % 10 == 0 { whole } else { "{whole}{point}{units % 10}" }
    [source] = parse("{written}{gap}{name}{gap}spring", 99_999.0) catch _ {
      expect (grouping, point) != ("", ".")
      continue
    } else panic("one line is one source")

    expect (source.marker.units, Text(source.name)) == (units, Text(name))
  }
}

fn four_lines(second: Str, third: Str, gap: Str) -> Text {
  lines = [
    "10→Ash→spring→Pipe below the trail",
    "35→Bay→spring→{second}",
    "50→Fir→spring→{third}",
    "70→Yew→spring→Trough",
  ]
  lines.join("\n").replace("→", gap)
}

test "a quotation that isn't closed on its own line has the list refused for that line" {
  (second, third) = each((`"`, `"`), (`"Best water`, `Pipe is 2"`))
  expect refusal(four_lines(second, third, each("\t", ","))) == "Line 2: check its quotation marks."
}

test "a quotation can't run past a line that ends in CR alone" {
  expect refusal("35,Bay,spring,\"\r50,Fir,spring,\"") == "Line 1: check its quotation marks."
}

test "a quotation that's closed on its line may hold commas and quotation marks" {
  expect summary(`10,"Ash, upper",spring,"A 2"" pipe, left"`)
    == [`10.0|Ash, upper|spring|A 2" pipe, left`]
}

table Scrap | text: Str {
  word      | "Pipe"
  quote     | `"`
  comma     | ","
  line_end  | "\n"
}

// Each line has the same answer as it would by itself, so no line can change another.
test "a list has one source for each line, or is refused for its first bad line" (
  descriptions: [(Scrap, Scrap?); 4],
) {
  (gap, ending) = (each(",", "\t"), each("\n", "\r\n", "\r\r\n"))
  var text = ""
  for i, (first, second) in descriptions {
    text.add("{i}{gap}Elk{gap}tap{gap}{first.text}{second?.text else ""}\n")
  }

  pasted = text.replace("\n", ending)
  var expected = List<Text>()
  for i, line in text.lines() {
    if line.replace(gap, "").is_blank() { continue }

    // The blank line keeps the separator the same.
    alone = "{"\n".repeat(i)}{line}\n{gap}"
    if refusal(alone) != "accepted" {
      expect refusal(pasted) == refusal(alone)
      return
    }

    expected.append(summary(alone))
  }

  expect summary(pasted) == expected
}
