// Picks out the past sentences that resemble those of a job, and keeps the closest. It's given them
// one at a time, so it needs no more room for a large memory than for a small one. Nothing here
// knows about terms, so it must only be given what's permitted.
part ranking_rules

import ./comparing { Comparer, changes_needed, is_answer, resembles }

pub const most_shown = 3

// A pair that the job may borrow. `is_own` says that it was translated for the job's own client,
// and `lender_ids` are the other clients that have a say in it.
pub data Candidate { source: Text, target: Text, is_own: Bool, lender_ids: List<Text> = [] }

pub fn Candidate.has_wording_of(self, other: Candidate) -> Bool {
  @source == other.source and @target == other.target
}

pub data Match { candidate: Candidate, changes: Int }

// One sentence's closest matches, and how many it has in all. Each wording counts once.
pub data Shortlist { closest: List<Match> = [], count: Int = 0 }

pub type Ranker {
  pub readonly comparer: Comparer,
  pub readonly shortlists: List<Shortlist>,  // one for each sentence
  pub readonly offered: ProofOnly<List<Candidate>>,
}
  claim @shortlists.size == @comparer.sentences.size
  claim every at, shortlist in @shortlists {
    shortlist.is_right_for(@comparer.sentences[at], @offered)
  }

pub fn Ranker.new(sentences: [Text]) -> Ranker {
  claim result.comparer.sentences == sentences and result.offered.is_empty()

  shortlists = List.filled(sentences.size, Shortlist {})
  Ranker { comparer: Comparer(sentences), shortlists, offered: proof_only([]) }
}

// `answers` are the comparer's. The caller says whether a matching wording has been offered before,
// since they can't all be kept here.
pub fn Ranker.offer(edit self, candidate: Candidate, answers: [Int?], is_repeat: Bool) {
  proved require answers.size == @comparer.sentences.size and every at, answer in answers {
    is_answer(answer, candidate.source, @comparer.sentences[at])
      and (answer is none or is_repeat == has_wording(@offered, candidate))
  }

  claim identical(@comparer, old @comparer) and @offered == old @offered + [candidate]

  for at, answer in answers {
    invariant @shortlists.size == answers.size and every i, shortlist in @shortlists {
      if i < at {
        shortlist.is_right_for(@comparer.sentences[i], @offered + [candidate])
      } else {
        shortlist.is_right_for(@comparer.sentences[i], @offered)
      }
    }

    @shortlists[at].consider(@comparer.sentences[at], candidate, answer, is_repeat, @offered)
  }

  @offered = proof_only(@offered + [candidate])
}

inline fn Shortlist.consider(
  edit self,
  sentence: Str,
  candidate: Candidate,
  answer: Int?,
  is_repeat: Bool,
  earlier: ProofOnly<List<Candidate>>,
) {
  proved require @is_right_for(sentence, earlier) and is_answer(answer, candidate.source, sentence)
  proved require answer is none or is_repeat == has_wording(earlier, candidate)
  claim @is_right_for(sentence, earlier + [candidate])

  proof count_follows(sentence, earlier, candidate)
  changes = answer else return
  if not is_repeat { @count += 1 }
  keep_if_closer(edit @closest, sentence, candidate, changes, earlier)
}

fn keep_if_closer(
  edit closest: List<Match>,
  sentence: Str,
  candidate: Candidate,
  changes: Int,
  earlier: ProofOnly<List<Candidate>>,
) {
  proved require are_closest(closest, sentence, earlier)
  proved require Match { candidate, changes }.is_right_for(sentence)
  claim are_closest(closest, sentence, earlier + [candidate])
  claim closest.size
    == min(3, (old closest).size + if has_wording(earlier, candidate) { 0 } else { 1 })

  // Several clients may have the same pair, which would crowd out the other matches.
  if closest.find_where(it => it.candidate.has_wording_of(candidate)) is some(twin) {
    if not candidate.beats(closest[twin], changes, sentence) { return }
    closest.remove(twin)
  }

  var at = closest.size
  while at > 0 and candidate.beats(closest[at - 1], changes, sentence) { at -= 1 }
  if at == most_shown { return }
  closest.insert(at, Match { candidate, changes })
  closest.truncate(most_shown)
}

fn Candidate.beats(self, rival: Match, changes: Int, sentence: Str) -> Bool {
  proved require changes == changes_needed(@source, sentence) and rival.is_right_for(sentence)
  claim result == @goes_before(rival.candidate, sentence)

  @place(changes, sentence) < rival.candidate.place(rival.changes, sentence)
}

// Ties go to the very same text, then to the client's own pair, and then by the wording. No id or
// date has a say, so the order doesn't depend on when a pair was entered, or on what else was.
// The lenders decide which copy of a repeated wording is kept, and so whose terms a translation
// takes on. That's the copy with the fewest, and their ids settle a tie.
type Place = (Int, Bool, Bool, Str, Str, Size, [Text])

fn Candidate.place(self, changes: Int, sentence: Str) -> Place {
  from self

  (changes, @source != sentence, not @is_own, @source, @target, @lender_ids.size, @lender_ids)
}
