// Picks out the past sentences that resemble one in a job, and puts them in order. Nothing here
// knows about terms, so it must only be given what's permitted.
part ranking_rules

import ./distance
import ./overlap
import ./sketch
import ./words

// A pair that the job may borrow. `is_own` says that it was translated for the job's own client,
// and `lender_ids` are the other clients that have a say in it.
pub type Candidate {
  pub readonly source: Text,
  pub readonly target: Text,
  pub readonly is_own: Bool,
  pub readonly lender_ids: List<Text>,
  words: List<Text>,
  sketch: u64,
}
  claim sketch.is_sketch_of(@sketch, @words)
  claim @words == words.keys(@source) and @sketch == sketch.of(@words)

pub fn Candidate.new(
  source: Str,
  target: Str,
  is_own: Bool,
  take lender_ids: List<Text> = [],
) -> Candidate {
  keys = words.keys(source)
  Candidate { source, target, is_own, lender_ids, sketch: sketch.of(keys), words: keys }
}

pub data Match { candidate: Candidate, changes: Int }

// Returns every match for a sentence, the closest first, and each wording only once.
pub fn rank(sentence: Str, candidates: [Candidate]) -> List<Match> {
  spec wanted = words.keys(sentence)

  // Each match is a candidate that resembles the sentence, with the right number of changes.
  claim every found in result {
    candidates.has(found.candidate) and found.is_right_for(wanted)
  }

  // No wording that resembles it is left out.
  claim every candidate in candidates {
    if resembles(candidate, wanted) { has_wording(result, candidate.wording()) }
  }

  claim is_closest_first(result)

  // Each wording comes once, and ties are broken by the rule. That leaves only one right answer.
  claim is_ranking(result, sentence, candidates)

  var matches = resembling(words.keys(sentence), candidates)
  proof places_are_ordered(matches, sentence)
  matches.sort_by(found => found.place(sentence))
  firsts = without_repeats(matches, proof_only(sentence))
  prove every kept in firsts {
    every found in matches {
      if found.candidate.wording() == kept.candidate.wording() {
        not found.goes_before(kept, sentence)
      }
    }
  }

  prove every kept in firsts {
    every candidate in candidates {
      if candidate.wording() == kept.candidate.wording() {
        resembles(candidate, wanted) and matches.has(Match { candidate, changes: kept.changes })
      }
    }
  }

  firsts
}

fn resembling(wanted: [Text], candidates: [Candidate]) -> List<Match> {
  claim every found in result {
    candidates.has(found.candidate) and found.is_right_for(wanted)
  }

  claim every candidate in candidates {
    if resembles(candidate, wanted) {
      any found in result { found.candidate == candidate }
    }
  }

  var matches = List<Match>()
  if wanted.is_empty() { return matches }
  (limit, wanted_bits) = (wanted.size / 2, wanted.map(word => sketch.bit_of(word)))
  vocabulary = Set.of(wanted)
  for candidate in candidates {
    proof sketch.missing_words_must_change(
      candidate.sketch, candidate.words, wanted, candidate.words.size, wanted.size,
    )
    surplus = max(0, candidate.words.size - wanted.size)
    if sketch.missing(candidate.sketch, wanted_bits) + surplus > limit { continue }
    if overlap.least_changes(candidate.words, wanted, vocabulary) > limit { continue }

    changes = distance.changes(candidate.words, wanted)
    if changes <= limit { matches.push(Match { candidate, changes }) }
  }

  matches
}

// Ties go to the very same text, then to the client's own pair, and then by the wording. No id or
// date has a say, so the order doesn't depend on when a pair was entered, or on what else was.
// The lenders decide which copy of a repeated wording is kept, and so whose terms a translation
// takes on. That's the copy with the fewest, and their ids settle a tie.
fn Match.place(self, sentence: Str) -> (Int, Bool, Bool, Text, Text, Size, List<Text>) {
  Candidate { source, target, is_own, lender_ids, .. } = @candidate
  (@changes, source != sentence, not is_own, source, target, lender_ids.size, lender_ids)
}

// Several clients may have the same pair, which would crowd out the other matches.
fn without_repeats(matches: [Match], sentence: ProofOnly<Str>) -> List<Match> {
  proved require is_in_order(matches, sentence)
  claim is_in_order(result, sentence) and has_no_repeats(result)
  claim every found in result { matches.has(found) }
  claim every found in matches { has_first_copy(result, found, sentence) }

  var firsts = List<Match>(), wordings = Set<(Text, Text)>()
  for at, found in matches {
    invariant every wording in wordings { has_wording(firsts, wording) }
    invariant every kept in firsts { wordings.has(kept.candidate.wording()) }
    invariant is_in_order(firsts, sentence) and has_no_repeats(firsts)
    invariant every kept in firsts {
      every later in matches[at..] { not later.goes_before(kept, sentence) }
    }

    invariant every earlier in matches[..at] { has_first_copy(firsts, earlier, sentence) }

    if wordings.add(found.candidate.wording()) { firsts.push(found) }
  }

  firsts
}

fn Candidate.wording(self) -> (Text, Text) { (@source, @target) }
