// The exact match that a sentence would be filled from. A fill and a quote both go by this.
import ./access
import ./access { JobPass }
import ./matching/ranking { Candidate }
import ./matching/words
import ./state { State }

// It's `disputed` if the matches that count have different translations.
pub type Exact = missing | disputed | agreed(Candidate)

// Gives one for each sentence.
pub fn find_all(db: State, pass: JobPass, sentences: [Text]) -> List<Exact> {
  // A text is only looked up once, since a job may repeat one that the whole memory has.
  var known = Map<Text, Exact>()
  for sentence in sentences {
    if not known.has(sentence) { known[sentence] = find(db, pass, sentence) }
  }

  sentences.map(sentence => copy known[sentence])
}

fn find(db: State, pass: JobPass, sentence: Str) -> Exact {
  if words.count(sentence) == 0 { return :missing }  // Nothing is a match for such a sentence.
  own = find_among(db, pass, sentence, is_own: true)
  if own is :missing { find_among(db, pass, sentence, is_own: false) } else { own }
}

// Looks at the pairs of the job's own client, or else at the others.
fn find_among(db: State, pass: JobPass, sentence: Str, is_own: Bool) -> Exact {
  var found = Exact.missing
  for row in db.pairs.all_with_key(it => it.source, state.source_checksum(sentence)) {
    candidate = access.borrow(db, pass, row.value()) else continue
    if candidate.source != sentence or candidate.is_own != is_own { continue }
    if found is :agreed(best) {
      if candidate.target != best.target { return :disputed }
      if not lends_before(candidate, best) { continue }
    }

    found = :agreed(candidate)
  }

  found
}

// Of two copies of a pair, it's the one that would be shown as the match.
fn lends_before(a: Candidate, b: Candidate) -> Bool {
  (a.lender_ids.size, a.lender_ids[..]) < (b.lender_ids.size, b.lender_ids[..])
}
