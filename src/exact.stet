// The exact match that a sentence would be filled from. A fill and a quote both go by this.
import ./access
import ./access { JobPass }
import ./consent
import ./matching/ranking { Candidate, have_same_members }
import ./matching/words
import ./state { Job, Pair, State }
import ./suggestions { candidates }

// It's `disputed` if the matches that count have different translations.
pub type Exact = missing | disputed | agreed(Candidate)

// Gives one for each sentence.
pub fn find_all(db: State, pass: JobPass, sentences: [Text]) -> List<Exact> {
  claim result.size == sentences.size
  claim every at, it in result { it.is_right_for(sentences[at], candidates(db, pass.job)) }

  // A text is only looked up once, since a job may repeat one that the whole memory has.
  var known = Map<Text, Exact>()
  for at, sentence in sentences {
    invariant every done in sentences[..at] { known.has(done) }
    invariant every text, it in known { it.is_right_for(text, candidates(db, pass.job)) }

    if not known.has(sentence) { known[sentence] = find(db, pass, sentence) }
  }

  sentences.map(sentence => copy known[sentence])
}

fn find(db: State, pass: JobPass, sentence: Str) -> Exact {
  claim result.is_right_for(sentence, candidates(db, pass.job))

  proof candidates_are_usable_pairs(db, pass.job)
  if words.count(sentence) == 0 { return :missing }  // Nothing is a match for such a sentence.
  own = find_among(db, pass, sentence, is_own: true)
  if own is :missing { find_among(db, pass, sentence, is_own: false) } else { own }
}

// Looks at the pairs of the job's own client, or else at the others.
fn find_among(db: State, pass: JobPass, sentence: Str, is_own: Bool) -> Exact {
  claim match result {
    :missing => every _, pair in db.pairs.contents() {
      not is_among(db, pass.job, pair, sentence, is_own)
    }
    :disputed => any _, a in db.pairs.contents() {
      any _, b in db.pairs.contents() {
        is_among(db, pass.job, a, sentence, is_own)
          and is_among(db, pass.job, b, sentence, is_own)
          and access.as_candidate(a, pass.job).target != access.as_candidate(b, pass.job).target
      }
    }
    :agreed(best) => stands_for_one(best, db, pass.job, sentence, is_own)
      and every _, pair in db.pairs.contents() {
        if is_among(db, pass.job, pair, sentence, is_own) {
          speaks_for(best, access.as_candidate(pair, pass.job))
        }
      }
  }

  var found = Exact.missing
  for row in db.pairs.all_with_key(it => it.source, state.source_checksum(sentence)) {
    invariant found is not :disputed
    invariant if found is :agreed(best) { stands_for_one(best, db, pass.job, sentence, is_own) }
    invariant every id, pair in db.pairs.contents() {
      if is_among(db, pass.job, pair, sentence, is_own) and not _rest.rows_left().has(id) {
        found is :agreed(best) and speaks_for(best, access.as_candidate(pair, pass.job))
      }
    }

    prove db.pairs.row(row.key()) == row.value()
    candidate = access.borrow(db, pass, row.value()) else continue
    if candidate.source != sentence or candidate.is_own != is_own { continue }
    if found is :agreed(best) {
      if candidate.target != best.target { return :disputed }
      if not lends_before(candidate, best) { continue }
    }

    found = :agreed(candidate)
  }

  found
}

// Of two copies of a pair, it's the one that would be shown as the match.
fn lends_before(a: Candidate, b: Candidate) -> Bool {
  (a.lender_ids.size, a.lender_ids[..]) < (b.lender_ids.size, b.lender_ids[..])
}

// ## What the claims mean

pub spec fn Exact.is_right_for(self, sentence: Str, all: [Candidate]) -> Bool {
  opaque

  match self {
    :missing => every it in all { not counts(it, sentence, all) }
    :disputed => any a in all {
      any b in all {
        counts(a, sentence, all) and counts(b, sentence, all) and a.target != b.target
      }
    }
    :agreed(best) => all.has(best) and counts(best, sentence, all) and every it in all {
      if counts(it, sentence, all) { speaks_for(best, it) }
    }
  }
}

// If the job's own client has exact matches, only those count.
spec fn counts(candidate: Candidate, sentence: Str, all: [Candidate]) -> Bool {
  candidate.source == sentence
    and words.count(sentence) > 0
    and (candidate.is_own or every it in all { it.source != sentence or not it.is_own })
}

// They have the same translation, and the first is the copy that lends it.
spec fn speaks_for(best: Candidate, other: Candidate) -> Bool {
  best.target == other.target
    and if best.lender_ids.size == other.lender_ids.size {
      best.lender_ids <= other.lender_ids
    } else {
      best.lender_ids.size < other.lender_ids.size
    }
}

spec fn is_among(db: State, job: Job, pair: Pair, sentence: Str, is_own: Bool) -> Bool {
  candidate = access.as_candidate(pair, job)
  consent.is_usable(db, pair, job) and candidate.source == sentence and candidate.is_own == is_own
}

spec fn stands_for_one(best: Candidate, db: State, job: Job, sentence: Str, is_own: Bool) -> Bool {
  any _, pair in db.pairs.contents() {
    is_among(db, job, pair, sentence, is_own) and access.as_candidate(pair, job) == best
  }
}

pub proof fn candidates_are_usable_pairs(db: State, job: Job) {
  claim every it in candidates(db, job) {
    any _, pair in db.pairs.contents() {
      consent.is_usable(db, pair, job) and access.as_candidate(pair, job) == it
    }
  }

  claim every _, pair in db.pairs.contents() {
    if consent.is_usable(db, pair, job) { candidates(db, job).has(access.as_candidate(pair, job)) }
  }
}

// The answer depends only on which candidates there are, and not on their order or their repeats.
pub proof fn answers_agree(
  sentence: Str,
  these: [Candidate],
  those: [Candidate],
  a: Exact,
  b: Exact,
) {
  require have_same_members(these, those)
  require a.is_right_for(sentence, these) and b.is_right_for(sentence, those)
  claim identical(a, b)

  prove every it in these { counts(it, sentence, these) == counts(it, sentence, those) }
}
