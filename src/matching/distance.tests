fn changes_between(past: Str, wanted: Str) -> Int { changes(words.keys(past), words.keys(wanted)) }

expect changes_between("Close the lid.", "close the LID") == 0
expect changes_between("Close the lid.", "Close the door.") == 1
expect changes_between("Close the lid.", "Close the lid firmly.") == 1
expect changes_between("Always close the lid.", "Close the lid.") == 1
expect changes_between("Dogs chase cats.", "Cats chase dogs.") == 2
expect changes_between("", "Close the lid.") == 3

fn marked(past: Str, wanted: Str) -> Text {
  mark_changes(past, wanted)
    .map(piece => match piece.mark {
      :kept => "{piece.text}"
      :removed => "[{piece.text}]"
      :added => "<{piece.text}>"
    })
    .join("")
}

expect marked("It lasts two long years.", "It lasts six short years")
  == "It lasts [two long ]<six short >years."

expect marked("Always close the lid", "Close the lid firmly") == "[Always ]close the lid<firmly>"

// With so few words, generated sentences have many in common.
type FewWords = red | green | blue

test "the marks turn the past sentence into the wanted one, by as many changes as were counted" (
  past: List<FewWords>,
  wanted: List<FewWords>,
) {
  (past_text, wanted_text) = (sentence_of(past), sentence_of(wanted))
  pieces = mark_changes(past_text, wanted_text)
  expect text_without(pieces, :added) == past_text and text_without(pieces, :removed) == wanted_text

  // Words that are added straight after others were removed replace them, one for one.
  var counted = 0, just_removed = 0
  for piece in pieces {
    size = words.count(piece.text)
    if piece.mark is :removed { counted += size }
    if piece.mark is :added { counted += max(0, size - just_removed) }
    just_removed = if piece.mark is :removed { size } else { 0 }
  }

  expect counted == changes_between(past_text, wanted_text)
}

fn sentence_of(chosen: [FewWords]) -> Text { chosen.map(word => "{word.name} ").join("") }

fn text_without(pieces: [Piece], mark: Mark) -> Text {
  pieces.filter(piece => piece.mark != mark).map(piece => piece.text).join("")
}
