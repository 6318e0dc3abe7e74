// What a translation becomes when an edit arrives, even late, twice or over a fill.
import calls { SavedText, TextEdit }

// `filled` is the text of the sentence's fill, if it has one.
pub fn merged(saved: SavedText, filled: Text?, typed: TextEdit) -> SavedText {
  claim if succeeds { result.text == typed.text or result == saved }
  claim if succeeds and filled is none { result == applied(saved, typed) }

  if filled is some(text) { applied_over_fill(saved, text, typed) } else { applied(saved, typed) }
}

fn applied(saved: SavedText, typed: TextEdit) -> SavedText {
  var text = copy saved
  text.apply(typed)
  text
}

// The same for a sentence that has been filled, where there's nobody's typing to conflict with.
fn applied_over_fill(blank: SavedText, filled: Str, typed: TextEdit) -> SavedText {
  // An edit that changes no text would be ignored, so it's made to whichever text it differs from.
  before = SavedText { ..blank, text: if typed.text == filled { blank.text } else { filled } }
  var winner = copy typed
  if before.conflicts_with(typed) {
    winner.revision = blank.revision
    if blank.last_edit is some(id) { winner.typed_over.push(id) }
  }

  after = applied(before, winner)
  if after == before { blank } else { after }
}
