// The matches that are shown beside a sentence.
import ./access
import ./access { JobPass }
import ./matching/distance
import ./matching/distance { Piece }
import ./matching/ranking
import ./matching/ranking { Candidate, Match }
import ./state { State }

const most_shown = 3

// `past` is the past sentence with its changes marked. Nothing here says whose pair it is, beyond
// whether it's the job's own client's.
pub data Suggestion { changes: Int, is_exact: Bool, is_own: Bool, past: List<Piece>, target: Text }

// `count` is how many permitted matches there are, of which only the closest are shown.
pub data Suggestions { key position: Int, count: Int, closest: List<Suggestion> }

pub fn candidates(db: State, pass: JobPass) -> List<Candidate> {
  access.borrow(db, pass)
    .map(loan => Candidate(loan.wording.source, loan.wording.target, loan.is_own, loan.lender_ids))
}

pub fn Suggestions.new(position: Int, sentence: Str, permitted: [Candidate]) -> Suggestions {
  matches = ranking.rank(sentence, permitted)
  closest = shown(matches).map(found => Suggestion {
    changes: found.changes,
    is_exact: found.candidate.source == sentence,
    is_own: found.candidate.is_own,
    past: distance.mark_changes(found.candidate.source, sentence),
    target: found.candidate.target,
  })

  Suggestions { position, count: matches.size, closest }
}

// The other clients whose words are in the matches that are shown beside a sentence.
pub fn lenders_beside(db: State, pass: JobPass, sentence: Str) -> List<Text> {
  shown(ranking.rank(sentence, candidates(db, pass))).flat_map(found => found.candidate.lender_ids)
}

fn shown(matches: [Match]) -> [Match] { matches[..min(most_shown, matches.size)] }
