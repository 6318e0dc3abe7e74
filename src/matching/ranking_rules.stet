// What the claims in ranking.stet mean, and the proof that they leave only one right answer.
part of ranking

pub spec fn Shortlist.is_right_for(self, sentence: Str, candidates: [Candidate]) -> Bool {
  opaque

  are_closest(@closest, sentence, candidates)
    and @count == matching_wordings(sentence, candidates).size()
    and @closest.size == min(3, @count)
}

spec fn matching_wordings(sentence: Str, candidates: [Candidate]) -> SpecSet<(Text, Text)> {
  opaque

  claim every wording: (Text, Text) {
    result.has(wording) == any it in candidates {
      (it.source, it.target) == wording and resembles(it.source, sentence)
    }
  }

  last = candidates.last() else return SpecSet<(Text, Text)>()
  earlier = matching_wordings(sentence, candidates[..candidates.size - 1])
  if resembles(last.source, sentence) {
    earlier.with_key((last.source, last.target))
  } else {
    earlier
  }
}

pub spec fn has_wording(candidates: [Candidate], candidate: Candidate) -> Bool {
  any other in candidates { other.has_wording_of(candidate) }
}

proof fn count_follows(sentence: Str, earlier: [Candidate], candidate: Candidate) {
  spec is_new = resembles(candidate.source, sentence) and not has_wording(earlier, candidate)
  claim matching_wordings(sentence, earlier + [candidate]).size()
    == matching_wordings(sentence, earlier).size() + if is_new { 1 } else { 0 }

  spec all = earlier + [candidate]
  prove identical(all[..all.size - 1], earlier) and all.last() == candidate
  prove matching_wordings(sentence, earlier).has((candidate.source, candidate.target))
    == (resembles(candidate.source, sentence) and has_wording(earlier, candidate))
}

pub spec fn are_closest(closest: [Match], sentence: Str, candidates: [Candidate]) -> Bool {
  closest.size <= 3
    and is_in_order(closest, sentence)
    and (every found in closest {
      candidates.has(found.candidate) and found.is_right_for(sentence)
    })
    and every candidate in candidates {
      if resembles(candidate.source, sentence) { is_shown_or_beaten(candidate, closest, sentence) }
    }
}

// It resembles the sentence, and has the right number of changes.
pub spec fn Match.is_right_for(self, sentence: Str) -> Bool {
  resembles(@candidate.source, sentence) and @changes == changes_needed(@candidate.source, sentence)
}

// A candidate is only left out for a copy of it that goes first, or for three others that do.
spec fn is_shown_or_beaten(candidate: Candidate, closest: [Match], sentence: Str) -> Bool {
  (any kept in closest {
    kept.candidate.has_wording_of(candidate) and not candidate.goes_before(kept.candidate, sentence)
  }) or (closest.size == 3 and closest[2].candidate.goes_before(candidate, sentence))
}

// ## The order

// The order that NOTES.md gives. Between two copies of a wording, it says which is kept.
spec fn Candidate.goes_before(self, other: Candidate, sentence: Str) -> Bool {
  opaque

  (changes, other_changes) =
    (changes_needed(@source, sentence), changes_needed(other.source, sentence))
  if changes != other_changes { return changes < other_changes }
  if (@source == sentence) != (other.source == sentence) { return @source == sentence }
  if @is_own != other.is_own { return @is_own }
  if @source != other.source { return @source < other.source }
  if @target != other.target { return @target < other.target }
  if @lender_ids.size != other.lender_ids.size { return @lender_ids.size < other.lender_ids.size }
  @lender_ids < other.lender_ids
}

proof fn one_goes_first(a: Candidate, b: Candidate, sentence: Str) {
  about a.goes_before(b, sentence)
  claim (a == b) == (not a.goes_before(b, sentence) and not b.goes_before(a, sentence))
  claim not (a.goes_before(b, sentence) and b.goes_before(a, sentence))
}

proof fn order_carries_over(a: Candidate, b: Candidate, c: Candidate, sentence: Str) {
  about a.goes_before(b, sentence), b.goes_before(c, sentence)
  claim if a.goes_before(b, sentence) and b.goes_before(c, sentence) { a.goes_before(c, sentence) }
}

// Each wording comes only once.
spec fn is_in_order(matches: [Match], sentence: Str) -> Bool {
  every j in 0..matches.size {
    every i in 0..j {
      matches[i].candidate.goes_before(matches[j].candidate, sentence)
        and not matches[i].candidate.has_wording_of(matches[j].candidate)
    }
  }
}

// ## Only one right answer

// The matches depend only on which candidates there are, and not on their order or their repeats.
pub proof fn shortlists_agree(
  sentence: Str,
  these: [Candidate],
  those: [Candidate],
  from_these: Shortlist,
  from_those: Shortlist,
) {
  require have_same_members(these, those)
  require from_these.is_right_for(sentence, these) and from_those.is_right_for(sentence, those)
  claim from_these == from_those

  prove matching_wordings(sentence, these) == matching_wordings(sentence, those)
  prove from_these.count == from_those.count

  spec (a, b) = (from_these.closest, from_those.closest)
  prove are_closest(a, sentence, these) and are_closest(b, sentence, those) and a.size == b.size
  prove every at in 0..a.size { a[at] == b[at] } by {
    prove every i in 0..at { a[i] == b[i] }
    is_no_better(sentence, those, a, b, at)
    is_no_better(sentence, these, b, a, at)
    one_goes_first(a[at].candidate, b[at].candidate, sentence)
  }
}

// If two lists agree up to `at`, the first can't have a better match there than a right one has.
proof fn is_no_better(sentence: Str, candidates: [Candidate], a: [Match], b: [Match], at: Int) {
  require are_closest(b, sentence, candidates) and is_in_order(a, sentence)
  require 0 <= at < min(a.size, b.size) and every i in 0..at { a[i] == b[i] }
  require candidates.has(a[at].candidate) and a[at].is_right_for(sentence)
  claim not a[at].candidate.goes_before(b[at].candidate, sentence)

  prove is_shown_or_beaten(a[at].candidate, b, sentence)
}

pub spec fn have_same_members<T: Equal>(these: [T], those: [T]) -> Bool {
  (every item in these { those.has(item) }) and every item in those { these.has(item) }
}
