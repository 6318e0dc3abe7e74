// Picks out the past sentences that resemble one in a job, and puts them in order. Nothing here
// knows about terms, so it must only be given what's permitted.
import ./distance
import ./sketch
import ./words

// A pair that the job may borrow. `is_own` says that it was translated for the job's own client,
// and `lender_ids` are the other clients that have a say in it.
pub type Candidate {
  pub readonly source: Text,
  pub readonly target: Text,
  pub readonly is_own: Bool,
  pub readonly lender_ids: List<Text>,
  words: List<Text>,
  sketch: u64,
}
  claim sketch.is_sketch_of(@sketch, @words)

pub fn Candidate.new(
  source: Str,
  target: Str,
  is_own: Bool,
  take lender_ids: List<Text> = [],
) -> Candidate {
  keys = words.keys(source)
  Candidate { source, target, is_own, lender_ids, sketch: sketch.of(keys), words: keys }
}

pub data Match { candidate: Candidate, changes: Int }

spec fn changes_needed(candidate: Candidate, wanted: [Text]) -> Int {
  distance.fewest_changes(candidate.words, wanted, candidate.words.size, wanted.size)
}

// At most half as many words have to change as the job's sentence has.
spec fn resembles(candidate: Candidate, wanted: [Text]) -> Bool {
  wanted.size > 0 and 2 * changes_needed(candidate, wanted) <= wanted.size
}

spec fn Match.is_right_for(self, wanted: [Text]) -> Bool {
  resembles(@candidate, wanted) and @changes == changes_needed(@candidate, wanted)
}

// Returns every match for a sentence, the closest first, and each wording only once.
pub fn rank(sentence: Str, candidates: [Candidate]) -> List<Match> {
  spec wanted = words.keys(sentence)

  // Each match is a candidate that resembles the sentence, with the right number of changes.
  claim every found in result {
    candidates.has(found.candidate) and found.is_right_for(wanted)
  }

  // No wording that resembles it is left out.
  claim every candidate in candidates {
    if resembles(candidate, wanted) { has_wording(result, candidate.wording()) }
  }

  claim is_closest_first(result)

  var matches = resembling(words.keys(sentence), candidates)
  proof places_are_ordered(matches, sentence)
  matches.sort_by(found => found.place(sentence))
  without_repeats(matches)
}

fn resembling(wanted: [Text], candidates: [Candidate]) -> List<Match> {
  claim every found in result {
    candidates.has(found.candidate) and found.is_right_for(wanted)
  }

  claim every candidate in candidates {
    if resembles(candidate, wanted) { has_wording(result, candidate.wording()) }
  }

  var matches = List<Match>()
  if wanted.is_empty() { return matches }
  (limit, wanted_bits) = (wanted.size / 2, wanted.map(word => sketch.bit_of(word)))
  for candidate in candidates {
    proof sketch.missing_words_must_change(
      candidate.sketch, candidate.words, wanted, candidate.words.size, wanted.size,
    )
    surplus = max(0, candidate.words.size - wanted.size)
    if sketch.missing(candidate.sketch, wanted_bits) + surplus > limit { continue }

    changes = distance.changes(candidate.words, wanted)
    if changes <= limit { matches.push(Match { candidate, changes }) }
  }

  matches
}

// Ties go to the very same text, then to the client's own pair, and then by the wording. No id or
// date has a say, so the order doesn't depend on when a pair was entered, or on what else was.
// The lenders decide which copy of a repeated wording is kept, and so whose terms a translation
// takes on. That's the copy with the fewest.
fn Match.place(self, sentence: Str) -> (Int, Bool, Bool, Text, Text, Size, List<Text>) {
  Candidate { source, target, is_own, lender_ids, .. } = @candidate
  (@changes, source != sentence, not is_own, source, target, lender_ids.size, lender_ids)
}

// Sorting needs this, and the prover doesn't see it by itself for a key that has a list.
proof fn places_are_ordered(matches: [Match], sentence: Str) {
  claim is_strict_weak_order(matches, (a, b) => a.place(sentence) < b.place(sentence))
}

// Several clients may have the same pair, which would crowd out the other matches.
fn without_repeats(matches: [Match]) -> List<Match> {
  proved require is_closest_first(matches)
  claim is_closest_first(result)
  claim every found in result { matches.has(found) }
  claim every found in matches { has_wording(result, found.candidate.wording()) }

  var firsts = List<Match>(), wordings = Set<(Text, Text)>()
  for found in matches {
    invariant every wording in wordings { has_wording(firsts, wording) }

    if wordings.add(found.candidate.wording()) { firsts.push(found) }
  }

  firsts
}

fn Candidate.wording(self) -> (Text, Text) { (@source, @target) }

spec fn has_wording(matches: [Match], wording: (Text, Text)) -> Bool {
  any found in matches { found.candidate.wording() == wording }
}

spec fn is_closest_first(matches: [Match]) -> Bool {
  every j in 0..matches.size {
    every i in 0..j { matches[i].changes <= matches[j].changes }
  }
}
