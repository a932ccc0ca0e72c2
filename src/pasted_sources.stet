// Reads a list of sources that a steward has typed, or copied from a spreadsheet. Each line has a
// marker, a name and a kind, and may have a description.
import calls
import csv
import ../share/markers { Distance, read_marker }
import ../share/water { Note, SourceKind }
import ./sources { SourceDetails }
import ./state { PlaceName }

// Refuses the whole list at its first mistake, and says which line that's on.
pub fn parse(text: Str, trail_length: Distance) -> List<SourceDetails> {
  is_typed = not text.has('\t')
  var parsed = List<SourceDetails>()
  for i, written in text.lines() {
    line = i + 1
    as_given = cells_in(written, is_typed) else fail mistake(line, "check its quotation marks.")
    cells = as_given.map(cell => Text(cell.trim()))
    if cells.all(cell => cell.is_empty()) { continue }
    if is_typed and has_split_marker(as_given) {
      fail mistake(line, "write its marker without a comma, such as 1200.5.")
    }

    parsed.push(parse_row(cells, description_in(as_given, is_typed), line, trail_length))
  }

  if parsed.is_empty() {
    fail calls.invalid("Enter at least one source.", field: "text")
  }

  parsed
}

// In CSV, a quotation may run on into the next line, and take that source with it. So each line is
// read by itself, and nor may a cell have the lone CR with which some programs end one.
fn cells_in(line: Str, is_typed: Bool) -> List<Text>? {
  var reader = csv.reader("{line}\n", if is_typed { ',' } else { '\t' })
  has_row = reader.next() catch _ { return none }
  if not has_row { return [] }
  if reader.row.any(cell => cell.has('\r')) { none } else { copy reader.row }
}

// Whether the first comma is inside a number, as in "1,200.5" or "8,3".
fn has_split_marker(row: [Text]) -> Bool {
  [first, second, ..] = row else return false
  first.trim().bytes.all(c => c.is_digit())
    and second.bytes.first()?.is_digit() == true
    and second.trim().bytes.all(c => c.is_digit() or c == '.')
}

// A description that's typed may have commas of its own, and one between digits is in a number.
fn description_in(row: [Text], is_typed: Bool) -> Text {
  var description = ""
  for i, cell in row {
    if i < 3 or cell.is_blank() { continue }
    if description.bytes.last() is some(previous) {
      is_in_number = is_typed and previous.is_digit() and cell[0].is_digit()
      description.add(if is_in_number { "," } else { ", " })
    }

    description.add(cell.trim())
  }

  description
}

fn parse_row(cells: [Text], description: Str, line: Int, trail_length: Distance) -> SourceDetails {
  if cells.size < 3 { fail mistake(line, "it needs a marker, a name and a kind.") }
  marker = read_marker(cells[0]) else fail mistake(line, "begin it with a marker, such as 12.5.")
  if marker > trail_length { fail mistake(line, "the trail ends at {trail_length}.") }

  SourceDetails {
    marker,
    name: PlaceName.of(cells[1]) else fail mistake(line, "give it a name of up to 80 characters."),
    kind: SourceKind.from_name(cells[2].lower_ascii())
      else fail mistake(line, "its kind has to be one of {kind_names()}."),
    description: Note.of(description)
      else fail mistake(line, "keep its description to 500 characters."),
  }
}

fn kind_names() -> Text { SourceKind.all.map(kind => Text(kind.name)).join(", ") }

fn mistake(line: Int, advice: Str) -> calls.CallError {
  calls.invalid("Line {line}: {advice}", field: "text")
}
