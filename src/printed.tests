// Reads tables and numbers back from a printed report.

// Returns the cells in each row of the table whose heading has this text.
pub fn rows_under(heading: Str, text: Str) -> List<List<Text>> {
  (_, some(rest)) = text.cut_text(heading) else panic("the report has that table")
  (table_text, _) = rest.cut_text("\n\n")
  table_text.lines()[1..].map(line => line.words().map(word => "{word}"))
}

pub fn number(cell: Str) -> F64 {
  cell.replace(",", "").to_float() else panic("that's a number")
}
