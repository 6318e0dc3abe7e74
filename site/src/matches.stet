// The matches beside one sentence.
import ../../share/languages { Languages }
import ../../src/matching/distance { Piece }
import ../../src/suggestions { Suggestion, Suggestions }

// Gives none for a sentence whose page hasn't come.
pub fn suggestions_for(position: Int, on_page: [Suggestions]) -> Suggestions? {
  copy on_page.first_where(it => it.position == position)
}

// With `can_use`, each has a button that sends its translation to `on.use`.
pub view MatchList(
  position: Int,
  suggestions: Suggestions?,
  languages: Languages,
  can_use: Bool = false,
  on.use: Text,
) {
  <aside class="matches" aria-label="Matches for sentence {position + 1}">
    for i, suggestion in suggestions?.closest else [] key i {
      <div class="match">
        <div class="row">
          <Closeness suggestion={suggestion}/>
          <small class="muted origin">
            if suggestion.is_own { "This client" } else { "Lent by another client" }
          </small>
          if can_use {
            <button
              class="small end"
              tabindex="-1"
              aria-label="Use match {i + 1} for sentence {position + 1}"
              on.click={on.use(suggestion.target)}
            >
              "Use"
            </button>
          }
        </div>
        <p class="past" dir="auto" lang={languages.source.code}>
          for j, piece in suggestion.past key j { <MarkedWords piece={piece}/> }
        </p>
        <p class="target" dir="auto" lang={languages.target.code}>{suggestion.target}</p>
      </div>
    }
    if count_line(suggestions) is some(line) { <small class="muted match-count">{line}</small> }
  </aside>
}

// Gives none if all the matches are shown.
fn count_line(suggestions: Suggestions?) -> Text? {
  match suggestions {
    some(it) if not it.is_waiting => {
      if it.count == 0 { return "No matches" }
      if it.count > it.closest.size {
        "The closest {it.closest.size} of {it.count} matches"
      } else {
        none
      }
    }
    else => "Getting matches…"
  }
}

view Closeness(suggestion: Suggestion) {
  if suggestion.is_exact {
    <span class="badge success">"Exact match"</span>
  } else if suggestion.changes == 0 {
    <span class="badge primary">"Same words, not exact"</span>
  } else {
    <span class="badge warning">"{suggestion.changes.with_noun("word", "words")} to change"</span>
  }
}

view MarkedWords(piece: Piece) {
  match piece.mark {
    :kept => "{piece.text}"
    :removed => " " <del>{piece.text.trim()}</del> " "
    :added => " " <ins>{piece.text.trim()}</ins> " "
  }
}
