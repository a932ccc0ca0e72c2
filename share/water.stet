// The words that the server and the page both use for water.

pub table SourceKind | label: Str {
  spring             | "Spring"
  creek              | "Creek"
  lake               | "Lake or pond"
  tank               | "Tank or trough"
  tap                | "Tap"
}
