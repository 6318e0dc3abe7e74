// The matches that are shown beside a sentence.
import ./access
import ./access { JobPass }
import ./consent
import ./matching/distance
import ./matching/distance { Piece }
import ./matching/ranking
import ./matching/ranking { Candidate, Match }
import ./matching/words
import ./state { Job, Pair, State, Wording }

const most_shown = 3

// `past` is the past sentence with its changes marked. Nothing here says whose pair it is, beyond
// whether it's the job's own client's.
pub data Suggestion { changes: Int, is_exact: Bool, is_own: Bool, past: List<Piece>, target: Text }

// `count` is how many permitted matches there are, of which only the closest are shown.
pub data Suggestions { key position: Int, count: Int, closest: List<Suggestion> }

pub fn candidates(db: State, pass: JobPass) -> List<Candidate> {
  // There's one for each pair that the job may use, and no other.
  claim stand_for(result, consent.usable_pairs(db, pass.job), pass.job)

  access.borrow(db, pass)
    .map(loan => Candidate(loan.wording.source, loan.wording.target, loan.is_own, loan.lender_ids))
}

pub spec fn stand_for(candidates: [Candidate], pairs: [Pair], job: Job) -> Bool {
  candidates.size == pairs.size and every i, it in candidates { stands_for(it, pairs[i], job) }
}

spec fn stands_for(candidate: Candidate, pair: Pair, job: Job) -> Bool {
  Wording { source, target } = state.inside(pair.wording)
  (candidate.source, candidate.target) == (source, target)
    and candidate.is_own == (pair.wording.owner == job.client_id)
    and candidate.lender_ids == consent.contributors(pair).filter(id => id != job.client_id)
}

pub fn Suggestions.new(position: Int, sentence: Str, permitted: [Candidate]) -> Suggestions {
  // It counts all of the matches, and shows the first three.
  spec ranked = ranking.rank(sentence, permitted)
  claim result.position == position and result.count == ranked.size
  claim result.closest.size == min(3, ranked.size)
  claim every i, suggestion in result.closest { suggestion.shows(ranked[i], sentence) }

  // A match is only left out if three are shown, and none of those needs more changes.
  spec wanted = words.keys(sentence)
  claim every candidate in permitted {
    if ranking.resembles(candidate, wanted) {
      changes = ranking.changes_needed(candidate, wanted)
      (any it in result.closest { it.target == candidate.target and it.changes == changes })
        or (result.closest.size == 3 and every it in result.closest { it.changes <= changes })
    }
  }

  matches = ranking.rank(sentence, permitted)
  closest = shown(matches).map(found => Suggestion {
    changes: found.changes,
    is_exact: found.candidate.source == sentence,
    is_own: found.candidate.is_own,
    past: distance.mark_changes(found.candidate.source, sentence),
    target: found.candidate.target,
  })

  Suggestions { position, count: matches.size, closest }
}

pub spec fn Suggestion.shows(self, found: Match, sentence: Str) -> Bool {
  Candidate { source, target, is_own, .. } = found.candidate
  (@changes, @target, @is_own) == (found.changes, target, is_own)
    and @is_exact == (source == sentence)
    and @past == distance.mark_changes(source, sentence)
}

// The other clients whose words are in the matches that are shown beside a sentence.
pub fn lenders_beside(db: State, pass: JobPass, sentence: Str) -> List<Text> {
  spec permitted = candidates(db, pass)
  spec ranked = ranking.rank(sentence, permitted)
  claim result == ranked[..min(3, ranked.size)].flat_map(found => found.candidate.lender_ids)

  // Nobody's words are shown without their being named here.
  spec usable = consent.usable_pairs(db, pass.job)
  claim if Suggestions(0, sentence, permitted) returns beside {
    every suggestion in beside.closest {
      any pair in usable { is_credited(pair, suggestion.target, pass.job, result) }
    }
  }

  // Nor is a client named who forbids this job its words.
  claim every id in result {
    id != pass.job.client_id and not consent.forbids(db, id, pass.job)
  }

  matches = ranking.rank(sentence, candidates(db, pass))
  lender_ids = shown(matches).flat_map(found => found.candidate.lender_ids)

  // Each match stands for a usable pair, and none of such a pair's contributors forbids the job.
  prove every found in matches {
    any pair in usable { stands_for(found.candidate, pair, pass.job) }
  }

  prove every pair in usable { not consent.is_forbidden(db, pair, pass.job) }
  prove every found in matches {
    every id in found.candidate.lender_ids {
      id != pass.job.client_id and not consent.forbids(db, id, pass.job)
    }
  }

  prove every i in 0..min(3, matches.size) {
    every id in matches[i].candidate.lender_ids { lender_ids.has(id) }
  }

  lender_ids
}

// Whether the pair has this translation, and all its contributors but the job's client are listed.
spec fn is_credited(pair: Pair, target: Str, job: Job, lender_ids: [Text]) -> Bool {
  state.inside(pair.wording).target == target
    and every id in consent.contributors(pair) { id == job.client_id or lender_ids.has(id) }
}

fn shown(matches: [Match]) -> [Match] { matches[..min(most_shown, matches.size)] }
