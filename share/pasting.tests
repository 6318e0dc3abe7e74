fn described(text: Str) -> Text {
  match read(text) {
    :pairs(pairs) => pairs.map(pair => "{pair.source}={pair.target}").join("|")
    :problem(problem) => problem
  }
}

expect described("Stop.\t Halt. \r\n\r\nGo, now.\tLos.\r\n") == "Stop.=Halt.|Go, now.=Los."

// A spreadsheet quotes a cell that has a line break. If a sentence begins with a quotation as well,
// the quotes are ambiguous, and the paste is refused rather than guessed at.
expect described("\"Go,\" I said.\tLos.") == "\"Go,\" I said.=Los."
expect described("\"Two\nlines\"\tZwei") == "Two\nlines=Zwei"
expect described("\"Go,\" I said.\tLos.\n\"Two\nlines\"\tZwei").starts_with("Row 2 should have")

expect described(each("", "\t\n")) == "Paste at least one row."
expect described("Stop.\tHalt.\n\nGo.\t ") == "Row 3 has no translation."
expect described("\tLos.") == "Row 1 has no sentence."
expect described(each("Stop.", "1\tStop.\tHalt.")).starts_with("Row 1 should have two columns")
expect described("{"é".repeat(1_001)}\tLos.").starts_with("Row 1 has a sentence of over")
expect described("Go.\t{"é".repeat(3_001)}").starts_with("Row 1 has a translation of over")
expect described("Go.\tLos.\n".repeat(5_001)) == "Paste up to 5,000 rows at a time."

test "a quotation that runs over two rows doesn't make them one pair" {
  expect described("\"Close it.\t„Zu.\nThen wait.\"\tDann warten.“")
    == "\"Close it.=„Zu.|Then wait.\"=Dann warten.“"
}

// A cell's quotation marks needn't balance, since a quotation may run over several sentences.
data Cell { opens_quotation: Bool, closes_quotation: Bool, has_line_break: Bool }
type Cells = List<(Cell, Cell)> where 1 <= it.size <= 4

// A spreadsheet only puts its own quotes around a cell that has a line break.
fn Cell.as_copied(self, name: Str) -> Text {
  said = "{"\"".repeat(Int(@opens_quotation))}{@words(name)}{"\"".repeat(Int(@closes_quotation))}"
  if @has_line_break { "\"{said.replace("\"", "\"\"")}\"" } else { said }
}

fn Cell.words(self, name: Str) -> Text {
  if @has_line_break { "{name}\nand more" } else { Text(name) }
}

test "each row is one pair with its own words, whatever its quotation marks" (rows: Cells) {
  var copied = "", expected = List<Text>()
  for i, (source, target) in rows {
    copied.add("{source.as_copied("source {i}")}\t{target.as_copied("target {i}")}\n")
    expected.push("{source.words("source {i}")}={target.words("target {i}")}")
  }

  // Only a line break can make a paste ambiguous.
  if read(copied) is :problem(_) {
    expect rows.any(((source, target)) => source.has_line_break or target.has_line_break)
  } else {
    expect described(copied).replace("\"", "") == expected.join("|")
  }
}
