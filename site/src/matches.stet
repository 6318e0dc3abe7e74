// The matches beside a job's sentences.
import tab
import ../../share/languages { Languages }
import ../../src/matching/distance { Piece }
import ../../src/suggestions { Suggestion, Suggestions }
import ../../src/work

// The server holds a match back until it has recorded that this freelancer is being shown it. This
// draws nothing, and asks it to do that.
pub view MatchOpener(number: Int, page: Int, suggestions: List<Suggestions>) {
  task open_matches {
    run while tab.visible and suggestions.any(it => it.is_waiting)
    restart on suggestions

    loop {
      // The page already says when the server can't be reached, or the job has been taken away.
      _ = await Server.work.open_matches(number, page) catch _ {}
      await sleep(5s)
    }
  }
}

// Gives none for a sentence whose page hasn't come.
pub fn suggestions_for(position: Int, on_page: [Suggestions]) -> Suggestions? {
  copy on_page.first_where(it => it.position == position)
}

// With `can_use`, each has a button that sends its translation to `on.use`.
pub view MatchList(
  position: Int,
  suggestions: Suggestions?,
  languages: Languages,
  can_use: Bool = false,
  on.use: Text,
) {
  <aside class="matches" aria-label="Matches for sentence {position + 1}">
    for i, suggestion in suggestions?.closest else [] key i {
      <div class="match">
        <div class="row">
          <Closeness suggestion={suggestion}/>
          <small class="muted origin">
            if suggestion.is_own { "This client" } else { "Lent by another client" }
          </small>
          if can_use {
            <button
              class="small end"
              tabindex="-1"
              aria-label="Use match {i + 1} for sentence {position + 1}"
              on.click={on.use(suggestion.target)}
            >
              "Use"
            </button>
          }
        </div>
        <p class="past" dir="auto" lang={languages.source.code}>
          for j, piece in suggestion.past key j { <MarkedWords piece={piece}/> }
        </p>
        <p class="target" dir="auto" lang={languages.target.code}>{suggestion.target}</p>
      </div>
    }
    if suggestions is some(found) and not found.is_waiting {
      <MatchCount shown={found.closest.size} total={found.count}/>
    } else {
      <small class="muted match-count">"Getting matches…"</small>
    }
  </aside>
}

view MatchCount(shown: Int, total: Int) {
  if total == 0 {
    <small class="muted match-count">"No matches"</small>
  } else if total > shown {
    <small class="muted match-count">"The closest {shown} of {total} matches"</small>
  }
}

view Closeness(suggestion: Suggestion) {
  if suggestion.is_exact {
    <span class="badge success">"Exact match"</span>
  } else if suggestion.changes == 0 {
    <span class="badge primary">"Same words, not exact"</span>
  } else {
    <span class="badge warning">"{suggestion.changes.with_noun("word", "words")} to change"</span>
  }
}

view MarkedWords(piece: Piece) {
  match piece.mark {
    :kept => "{piece.text}"
    :removed => " " <del>{piece.text.trim()}</del> " "
    :added => " " <ins>{piece.text.trim()}</ins> " "
  }
}
