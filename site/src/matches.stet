// The matches beside one sentence.
import ../../share/languages { Languages }
import ../../src/matching/distance { Piece }
import ../../src/suggestions { Suggestion, Suggestions }
import ../../src/work { Row }

// With `can_use`, each has a button that sends its translation to `on.use`.
pub view MatchList(
  row: Row,
  suggestions: [Suggestions],
  languages: Languages,
  can_use: Bool = false,
  on.use: Text,
) {
  // There are none yet for a page that's drawn before it has come.
  found = suggestions.first_where(it => it.position == row.position)
    else Suggestions { position: row.position, count: 0, closest: [], is_waiting: true }

  <aside class="matches" aria-label="Matches for sentence {row.position + 1}">
    for i, suggestion in found.closest key i {
      <div class="match">
        <div class="row">
          <Closeness suggestion={suggestion}/>
          <small class="muted origin">
            if suggestion.is_own { "This client" } else { "Lent by another client" }
          </small>
          if can_use {
            <button
              class="small end"
              tabindex="-1"
              aria-label="Use match {i + 1} for sentence {row.position + 1}"
              on.click={on.use(suggestion.target)}
            >
              "Use"
            </button>
          }
        </div>
        <p class="past" dir="auto" lang={languages.source.code}>
          for j, piece in suggestion.past key j { <MarkedWords piece={piece}/> }
        </p>
        <p class="target" dir="auto" lang={languages.target.code}>{suggestion.target}</p>
      </div>
    }
    if found.is_waiting {
      <small class="muted match-count">"Getting matches…"</small>
    } else if found.count == 0 {
      <small class="muted match-count">"No matches"</small>
    } else if found.count > found.closest.size {
      <small class="muted match-count">
        "The closest {found.closest.size} of {found.count} matches"
      </small>
    }
  </aside>
}

view Closeness(suggestion: Suggestion) {
  if suggestion.is_exact {
    <span class="badge success">"Exact match"</span>
  } else if suggestion.changes == 0 {
    <span class="badge primary">"Same words, not exact"</span>
  } else {
    <span class="badge warning">"{suggestion.changes.with_noun("word", "words")} to change"</span>
  }
}

view MarkedWords(piece: Piece) {
  match piece.mark {
    :kept => "{piece.text}"
    :removed => " " <del>{piece.text.trim()}</del> " "
    :added => " " <ins>{piece.text.trim()}</ins> " "
  }
}
