fn described(text: Str) -> Text {
  match read(text) {
    :pairs(pairs) => pairs.map(pair => "{pair.source}={pair.target}").join("|")
    :problem(problem) => problem
  }
}

expect described("Stop.\t Halt. \r\n\r\nGo, now.\tLos.\r\n") == "Stop.=Halt.|Go, now.=Los."

// A spreadsheet quotes a cell that has a line break. If a sentence begins with a quotation as well,
// the quotes are ambiguous, and the paste is refused rather than guessed at.
expect described("\"Go,\" I said.\tLos.") == "\"Go,\" I said.=Los."
expect described("\"Two\nlines\"\tZwei") == "Two\nlines=Zwei"
expect described("\"Go,\" I said.\tLos.\n\"Two\nlines\"\tZwei").starts_with("Row 2 should have")

expect described(each("", "\t\n")) == "Paste at least one row."
expect described("Stop.\tHalt.\n\nGo.\t ") == "Row 3 has no translation."
expect described("\tLos.") == "Row 1 has no sentence."
expect described(each("Stop.", "1\tStop.\tHalt.")).starts_with("Row 1 should have two columns")
expect described("{"é".repeat(1_001)}\tLos.").starts_with("Row 1 has a sentence of over")
expect described("Go.\t{"é".repeat(3_001)}").starts_with("Row 1 has a translation of over")
expect described("Go.\tLos.\n".repeat(5_001)) == "Paste up to 5,000 rows at a time."

test "a quotation that runs over two rows doesn't make them one pair" {
  expect described("\"Close it.\t„Zu.\nThen wait.\"\tDann warten.“")
    == "\"Close it.=„Zu.|Then wait.\"=Dann warten.“"
}

// A cell's quotation marks needn't balance, since a quotation may run over several sentences.
data Cell { opens_quotation: Bool, closes_quotation: Bool, has_line_break: Bool }
type Cells = List<(Cell, Cell)> where 1 <= it.size <= 4

// A spreadsheet only puts its own quotes around a cell that has a line break.
fn Cell.as_copied(self, name: Str) -> Text {
  said = "{"\"".repeat(Int(@opens_quotation))}{@words(name)}{"\"".repeat(Int(@closes_quotation))}"
  if @has_line_break { "\"{said.replace("\"", "\"\"")}\"" } else { said }
}

fn Cell.words(self, name: Str) -> Text {
  if @has_line_break { "{name}\nand more" } else { Text(name) }
}

test "each row is one pair with its own words, whatever its quotation marks" (rows: Cells) {
  var copied = "", expected = List<Text>()
  for i, (source, target) in rows {
    copied.add("{source.as_copied("source {i}")}\t{target.as_copied("target {i}")}\n")
    expected.push("{source.words("source {i}")}={target.words("target {i}")}")
  }

  // Only a line break can make a paste ambiguous.
  if read(copied) is :problem(_) {
    expect rows.any(((source, target)) => source.has_line_break or target.has_line_break)
  } else {
    expect described(copied).replace("\"", "") == expected.join("|")
  }
}

// Every character that a spreadsheet or a reader of one might give a meaning to.
const marks: List<Text> = [
  "'",
  "+",
  "-",
  "=",
  "@",
  "\"",
  " ",
  "\\",
  ",",
  ";",
  "#",
  "’",
  "~",
  "0",
  "1",
  "a",
  "\u{1c}",
]

type Mark = Int where 0 <= it < marks.size
type Marks = List<Mark> where it.size <= 4

// What's in a cell, around a word. A spreadsheet has to quote one with a line break, and may any.
data Content { before: Marks, after: Marks, has_line_break: Bool, is_quoted: Bool }
type Contents = List<(Content, Content)> where 1 <= it.size <= 3

fn Content.text(self) -> Text {
  word = if @has_line_break { "two\n'+lines" } else { "word" }
  "{@before.map(i => copy marks[i]).join("")}{word}{@after.map(i => copy marks[i]).join("")}"
}

// Without the spreadsheet's quotes, a cell's own opening one would be ambiguous.
fn Content.has_quotes_added(self) -> Bool {
  @is_quoted or @has_line_break or @text().starts_with("\"")
}

fn Content.as_copied(self) -> Text {
  if @has_quotes_added() { in_quotes(@text()) } else { @text() }
}

fn in_quotes(cell: Str) -> Text { "\"{cell.replace("\"", "\"\"")}\"" }

test "a cell is read as it was copied, but for spaces at its ends" (rows: Contents) {
  copied = rows.map(((source, target)) => "{source.as_copied()}\t{target.as_copied()}").join("\n")
  cells = rows.flat_map(((source, target)) => [source, target])
  has_bare_quote = cells.any(cell => cell.text().has('"') and not cell.has_quotes_added())

  // README.md lists this refusal among the limits.
  if has_bare_quote and cells.any(cell => cell.has_line_break) {
    expect described(copied).ends_with("should have two columns, a sentence and its translation.")
    return
  }

  expect read(copied) == :pairs(rows.map(((source, target)) => PastedPair {
    source: source.text().trim(),
    target: target.text().trim(),
  }))
}

test "so is a cell that begins with any three marks, however the paste is read" {
  count = marks.size
  for i in 0..count.pow(3) {
    cell = "{marks[i % count]}{marks[i / count % count]}{marks[i / count / count]}word"
    for last_row in ["Go.\tLos.", "\"Two\nlines\"\tZwei"] {
      copied = if cell.has('"') { in_quotes(cell) } else { copy cell }
      :pairs(pairs) = read("{copied}\t{copied}\n{last_row}") else panic("it was refused")
      expect pairs[0] == PastedPair { source: cell.trim(), target: cell.trim() }
    }
  }
}
