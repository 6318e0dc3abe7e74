// The matches that are shown beside a sentence.
import ./access
import ./access { JobPass }
import ./consent
import ./lending
import ./matching/distance
import ./matching/distance { Piece }
import ./matching/ranking { Candidate, Match, Ranker, Shortlist, has_wording, most_shown }
import ./state { Job, Pair, State }

// `past` is the past sentence with its changes marked. Nothing here says whose pair it is, beyond
// whether it's the job's own client's.
pub data Suggestion { changes: Int, is_exact: Bool, is_own: Bool, past: List<Piece>, target: Text }

// `count` is how many permitted matches there are, of which only the closest are shown. Some of
// those are held back if `is_waiting`, until the freelancer's page calls `work.open_matches`.
pub data Suggestions { key position: Int, count: Int, closest: List<Suggestion>, is_waiting: Bool }

// There's one for each pair that the job may use, and no other.
pub spec fn candidates(db: State, job: Job) -> [Candidate] {
  consent.usable_pairs(db, job).map(pair => access.as_candidate(pair, job))
}

// Gives each sentence its matches, among all that the job may use.
pub fn shortlists(db: State, pass: JobPass, sentences: [Text]) -> List<Shortlist> {
  claim result.size == sentences.size
  claim every at, it in result { it.is_right_for(sentences[at], candidates(db, pass.job)) }

  // No pair is kept but the closest, or a large memory would use up the request's.
  var ranker = Ranker(sentences)
  spec rows = db.pairs.entries()
  spec var done = 0
  for row in db.pairs.all() {
    // The walk has given the first `done` rows, and the usable ones among those have been offered.
    invariant 0 <= done <= rows.size and ranker.comparer.sentences == sentences
    invariant every i in 0..rows.size { _rest.rows_left().has(rows[i].0) == (i >= done) }
    invariant identical(ranker.offered[..], candidates_in(db, pass.job, rows[..done]))

    prove every i in 0..rows.size { db.pairs.row(rows[i].0) == rows[i].1 }
    prove db.pairs.row(row.key()) == row.value()
    prove rows.has((row.key(), row.value()))
    prove done < rows.size and rows.size == db.pairs.size()
    prove rows[done].0 == row.key()

    // A forbidden pair isn't even copied, so that it takes as little time as it can.
    if row.read(pair => lending.permits(db, pass.job, pair)) {
      offer(edit ranker, db, pass, row.key(), row.value(), proof_only(done))
    }

    spec done += 1
  }

  prove done == rows.size
  prove identical(ranker.offered[..], candidates(db, pass.job))
  copy ranker.shortlists
}

fn offer(edit ranker: Ranker, db: State, pass: JobPass, id: Str, pair: Pair, at: ProofOnly<Int>) {
  spec rows = db.pairs.entries()
  proved require 0 <= at < rows.size and rows[at].0 == id and rows[at].1 == pair
  proved require identical(ranker.offered[..], candidates_in(db, pass.job, rows[..at]))
  claim identical(ranker.offered[..], candidates_in(db, pass.job, rows[..at + 1]))
  claim ranker.comparer.sentences == old ranker.comparer.sentences

  candidate = access.borrow(db, pass, pair) else return
  answers = ranker.comparer.changes_from(candidate.source)
  is_match = answers.any(answer => answer is not none)
  is_repeat = is_match and has_earlier_copy(db, pass, id, candidate)
  proof earlier_rows_have_lower_ids(db, pass.job, at, candidate)
  ranker.offer(candidate, answers, is_repeat)
}

spec fn candidates_in(db: State, job: Job, rows: [(Text, Pair)]) -> [Candidate] {
  opaque

  rows.filter(row => consent.is_usable(db, row.1, job)).map(row => access.as_candidate(row.1, job))
}

spec fn is_copy(db: State, job: Job, pair: Pair, candidate: Candidate) -> Bool {
  consent.is_usable(db, pair, job) and access.as_candidate(pair, job).has_wording_of(candidate)
}

proof fn earlier_rows_have_lower_ids(db: State, job: Job, at: Int, candidate: Candidate) {
  spec rows = db.pairs.entries()

  require 0 <= at < rows.size

  claim has_wording(candidates_in(db, job, rows[..at]), candidate)
    == any id, pair in db.pairs.contents() { id < rows[at].0 and is_copy(db, job, pair, candidate) }
}

// Whether the job may use a pair that has the same wording and a lower id.
fn has_earlier_copy(db: State, pass: JobPass, id: Str, candidate: Candidate) -> Bool {
  claim result == any other_id, pair in db.pairs.contents() {
    other_id < id and is_copy(db, pass.job, pair, candidate)
  }

  checksum = state.checksum(candidate.source, candidate.target)
  for row in db.pairs.all_with_key(it => it.checksum, checksum) {
    invariant every other_id, pair in db.pairs.contents() {
      if other_id < id and is_copy(db, pass.job, pair, candidate) {
        _rest.rows_left().has(other_id)
      }
    }

    if row.key() >= id { continue }
    other = access.borrow(db, pass, row.value()) else continue
    if other.has_wording_of(candidate) { return true }
  }

  false
}

pub fn Suggestions.new(position: Int, sentence: Str, shortlist: Shortlist) -> Suggestions {
  claim result.position == position and result.count == shortlist.count
  claim result.closest.size == shortlist.closest.size
  claim result.is_waiting == (shortlist.closest.size < min(3, shortlist.count))
  claim every i, suggestion in result.closest { suggestion.shows(shortlist.closest[i], sentence) }

  closest = shortlist.closest.map(found => Suggestion {
    changes: found.changes,
    is_exact: found.candidate.source == sentence,
    is_own: found.candidate.is_own,
    past: distance.mark_changes(found.candidate.source, sentence),
    target: found.candidate.target,
  })

  is_waiting = closest.size < min(most_shown, shortlist.count)
  Suggestions { position, count: shortlist.count, closest, is_waiting }
}

pub spec fn Suggestion.shows(self, found: Match, sentence: Str) -> Bool {
  Candidate { source, target, is_own, .. } = found.candidate
  (@changes, @target, @is_own) == (found.changes, target, is_own)
    and @is_exact == (source == sentence)
    and @past == distance.mark_changes(source, sentence)
}

pub fn shortlist(db: State, pass: JobPass, sentence: Text) -> Shortlist {
  claim result.is_right_for(sentence, candidates(db, pass.job))

  copy shortlists(db, pass, [sentence])[0]
}
