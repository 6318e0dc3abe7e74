// Reads pairs that were copied from two columns of a spreadsheet. The page shows the result as a
// preview, and the server reads the text again when it's saved.
import unicode
import extra/data_table/clipboard_text
import ./blanks { is_blank }
import ./limits {
  max_pasted_pairs, max_source_length, max_text_length, max_translation_length, paste_too_long,
}

pub data PastedPair { source: Text, target: Text }

// One bad row stops them all, so that nobody has to work out which were added.
pub type Pasted = pairs(List<PastedPair>) | problem(Text)

pub fn read(text: Str) -> Pasted {
  if text.char_count() > max_text_length { return :problem(paste_too_long) }

  var pairs = List<PastedPair>()
  for i, row in rows_of(text) {
    cells = row.map(cell => Text(unicode.trim(cell)))
    if cells.all(cell => is_blank(cell)) { continue }
    if problem_with(cells) is some(problem) { return :problem("Row {i + 1} {problem}.") }
    pairs.push(PastedPair { source: cells[0], target: cells[1] })
  }

  if pairs.is_empty() { return :problem("Paste at least one row.") }
  if pairs.size > max_pasted_pairs { return :problem("Paste up to 5,000 rows at a time.") }
  :pairs(pairs)
}

// A spreadsheet puts quotes around a cell that has a line break, and a quotation that runs on into
// another cell looks just like that. So if each line is a whole row, its cells are read one by one.
fn rows_of(text: Str) -> List<List<Text>> {
  lines = text.lines()
  if not lines.all(line => is_blank(line) or line.bytes.count(byte => byte == '\t') == 1) {
    return read_cells(text)
  }

  lines.map(line => line.split('\t').list().map(cell => unquoted(cell)))
}

fn unquoted(cell: Str) -> Text { read_cells(cell).first()?.first() else "" }

// The library drops an apostrophe before whatever a spreadsheet might not take for text, as in '+'.
// So it's never shown one: they're written as ~1 while it reads, and a real ~ as ~0.
fn read_cells(text: Str) -> List<List<Text>> {
  rows = clipboard_text.read(text.replace("~", "~0").replace("'", "~1"))
  rows.map(row => row.map(cell => cell.replace("~1", "'").replace("~0", "~")))
}

fn problem_with(cells: [Text]) -> Str? {
  if cells.size != 2 {
    return "should have two columns, a sentence and its translation"
  }

  if cells.any(cell => cell.has('\t') and cell.has('\n')) {
    return "has a quotation that runs on into another row"
  }

  (source, target) = (cells[0], cells[1])
  if is_blank(source) { return "has no sentence" }
  if is_blank(target) { return "has no translation" }
  if source.char_count() > max_source_length { return "has a sentence of over 1,000 characters" }
  if target.char_count() > max_translation_length {
    return "has a translation of over 3,000 characters"
  }

  none
}
