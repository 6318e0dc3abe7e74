// What the claims in ranking.stet mean, and the proof that they leave only one right answer.
part of ranking

pub spec fn changes_needed(candidate: Candidate, wanted: [Text]) -> Int {
  distance.fewest_changes(candidate.words, wanted, candidate.words.size, wanted.size)
}

// At most half as many words have to change as the job's sentence has.
pub spec fn resembles(candidate: Candidate, wanted: [Text]) -> Bool {
  wanted.size > 0 and 2 * changes_needed(candidate, wanted) <= wanted.size
}

spec fn Match.is_right_for(self, wanted: [Text]) -> Bool {
  resembles(@candidate, wanted) and @changes == changes_needed(@candidate, wanted)
}

spec fn has_wording(matches: [Match], wording: (Text, Text)) -> Bool {
  any found in matches { found.candidate.wording() == wording }
}

spec fn has_no_repeats(matches: [Match]) -> Bool {
  matches.all_distinct(found => found.candidate.wording())
}

// ## The order

spec fn is_closest_first(matches: [Match]) -> Bool {
  every j in 0..matches.size {
    every i in 0..j { matches[i].changes <= matches[j].changes }
  }
}

// The order that NOTES.md gives. Between two copies of a wording, it says which is kept.
spec fn Match.goes_before(self, other: Match, sentence: Str) -> Bool {
  opaque

  (a, b) = (@candidate, other.candidate)
  if @changes != other.changes { return @changes < other.changes }
  if (a.source == sentence) != (b.source == sentence) { return a.source == sentence }
  if a.is_own != b.is_own { return a.is_own }
  if a.wording() != b.wording() { return a.wording() < b.wording() }
  if a.lender_ids.size != b.lender_ids.size { return a.lender_ids.size < b.lender_ids.size }
  a.lender_ids < b.lender_ids
}

spec fn is_in_order(matches: [Match], sentence: Str) -> Bool {
  matches.sorted((a, b) => a.goes_before(b, sentence))
}

spec fn has_first_copy(matches: [Match], found: Match, sentence: Str) -> Bool {
  any kept in matches {
    kept.candidate.wording() == found.candidate.wording() and not found.goes_before(kept, sentence)
  }
}

spec fn is_first_copy(kept: Match, candidates: [Candidate], sentence: Str) -> Bool {
  every candidate in candidates {
    if candidate.wording() == kept.candidate.wording() {
      not Match { candidate, changes: kept.changes }.goes_before(kept, sentence)
    }
  }
}

// Sorting needs this, and the prover doesn't see it by itself for a key that has a list.
proof fn places_are_ordered(matches: [Match], sentence: Str) {
  claim is_strict_weak_order(matches, (a, b) => a.place(sentence) < b.place(sentence))
}

// ## Only one right answer

// Whether these are the first copy of each wording that resembles the sentence, in order.
pub spec fn is_ranking(matches: [Match], sentence: Str, candidates: [Candidate]) -> Bool {
  opaque

  wanted = words.keys(sentence)
  is_in_order(matches, sentence)
    and has_no_repeats(matches)
    and (every found in matches {
      candidates.has(found.candidate)
        and found.is_right_for(wanted)
        and is_first_copy(found, candidates, sentence)
    })
    and every candidate in candidates {
      if resembles(candidate, wanted) { has_wording(matches, candidate.wording()) }
    }
}

// The matches depend only on which candidates there are, and not on their order or their repeats.
pub proof fn rankings_agree(
  sentence: Str,
  these: [Candidate],
  those: [Candidate],
  from_these: [Match],
  from_those: [Match],
) {
  require have_same_members(these, those)
  require is_ranking(from_these, sentence, these) and is_ranking(from_those, sentence, those)
  claim identical(from_these, from_those)

  loses_no_match(sentence, these, those, from_these, from_those)
  loses_no_match(sentence, those, these, from_those, from_these)
  has_no_ties(from_these, sentence)
  has_no_ties(from_those, sentence)
  same_members_sorted(from_these, from_those, (a, b) => a.goes_before(b, sentence))
}

pub spec fn have_same_members<T: Equal>(these: [T], those: [T]) -> Bool {
  (every item in these { those.has(item) }) and every item in those { these.has(item) }
}

proof fn loses_no_match(
  sentence: Str,
  these: [Candidate],
  those: [Candidate],
  from_these: [Match],
  from_those: [Match],
) {
  require have_same_members(these, those)
  require is_ranking(from_these, sentence, these) and is_ranking(from_those, sentence, those)
  claim every found in from_these { from_those.has(found) }

  // The other ranking has the same wording. Neither copy goes before the other, so they're the
  // same.
  prove every found in from_these { from_those.has(found) } by {
    prove those.has(found.candidate) and has_wording(from_those, found.candidate.wording())
    prove every twin in from_those {
      if twin.candidate.wording() == found.candidate.wording() { twin == found }
    } by {
      prove these.has(twin.candidate) and twin.changes == found.changes
      prove not twin.goes_before(found, sentence) and not found.goes_before(twin, sentence)
      one_goes_first(found, twin, sentence)
    }
  }
}

proof fn has_no_ties(matches: [Match], sentence: Str) {
  require is_in_order(matches, sentence) and has_no_repeats(matches)
  claim matches.strictly_sorted((a, b) => a.goes_before(b, sentence))
}

proof fn one_goes_first(a: Match, b: Match, sentence: Str) {
  claim a == b or a.goes_before(b, sentence) or b.goes_before(a, sentence)
}
