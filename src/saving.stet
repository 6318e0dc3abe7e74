// Storing a translation that was typed, on the terms of the matches that it was written beside.
import calls { SavedText }
import server/private_rows { Private }
import ./access { JobPass }
import ./lending
import ./matching/words
import ./shown_matches
import ./state { Fills, Sentence, Sentences, Showings, ShownMatch }

// `current` are the sentence's closest matches now, whether or not they've been shown.
pub fn save(
  edit sentences: Sentences,
  edit fills: Fills,
  showings: Showings,
  pass: JobPass,
  freelancer_id: Str,
  position: Int,
  translation: SavedText,
  current: [ShownMatch],
) {
  spec at = (pass.number, position)
  claim (old sentences).row(at) is some(was)
    and sentences.row(at) is some(saved)
    and (saved.source, saved.starts_paragraph) == (was.source, was.starts_paragraph)
    and saved.translation == Private(state.owner_for_job(pass.number), translation)
    and lending.was_written_beside(
      was,
      saved,
      current
        + shown_matches.beside(showings, pass.number, freelancer_id, position)
        + shown_matches.with_same_words(showings, pass.number, freelancer_id, translation.text),
    )
  claim sentences.row(at) is some(saved)
    and credits_all_shown(saved, showings, pass.number, freelancer_id, position)
  claim every other: (Int, Int) {
    other == at
      or (sentences.row(other) == (old sentences).row(other)
        and fills.row(other) == (old fills).row(other))
  }

  key = (pass.number, position)
  var sentence = sentences.get(key) else panic("it has just been found")

  // A fill stays only if this is an edit from before it that has come twice, or been overtaken.
  if not fills.has(key) or translation != pass.read(sentence.translation) {
    fills.remove(key)
    sentence.is_from_memory = false
  }

  sentence.translation = Private(state.owner_for_job(pass.number), translation)
  shown = shown_matches.beside(showings, pass.number, freelancer_id, position)
  copied = shown_matches.with_same_words(showings, pass.number, freelancer_id, translation.text)
  spec (seen_here, seen_anywhere) = (shown, copied)
  beside = current + shown + copied
  prove (every it in seen_here { beside.has(it) }) and every it in seen_anywhere { beside.has(it) }
  lending.write_beside(edit sentence, beside)
  prove every it in beside {
    sentence.pair_ids.has(it.pair_id) and every id in it.lender_ids { sentence.lender_ids.has(id) }
  }

  prove state.inside(sentence.translation).text == translation.text
  prove credits_all_shown(sentence, showings, pass.number, freelancer_id, position)
  sentences.put(key, sentence)
}

// Whether a sentence is on the terms of each match that was shown beside it, or was shown anywhere
// in the job and has its translation's words.
pub spec fn credits_all_shown(
  saved: Sentence,
  showings: Showings,
  number: Int,
  freelancer_id: Str,
  position: Int,
) -> Bool {
  opaque

  fingerprint = words.fingerprint(state.inside(saved.translation).text)
  every at: Int {
    if showings.row((number, freelancer_id, at)) is some(showing) {
      every shown in showing.matches {
        if at == position or (fingerprint is not none and shown.fingerprint == fingerprint) {
          saved.pair_ids.has(shown.pair_id)
            and every id in shown.lender_ids { saved.lender_ids.has(id) }
        }
      }
    }
  }
}
