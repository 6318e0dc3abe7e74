// What the claims in autofill.stet mean, and the proof that its rules keep to the clients' terms.
part of autofill

pub spec fn Offer.is_right_for(self, db: State, number: Int, job: Job) -> Bool {
  opaque

  db.sentences.row((number, @position)) is some(sentence)
    and @exact.is_right_for(state.inside(sentence.source), suggestions.candidates(db, job))
    and match @exact {
      :agreed(it) => identical(
        @to_record[..],
        shown_matches.of_candidate_among(consent.usable_rows(db, job), job, it),
      )
        and every shown in @to_record {
          db.pairs.row(shown.pair_id) is some(pair)
            and shown_matches.lends(db, job, pair, it)
            and shown_matches.describes(shown, pair)
        }
      else => @to_record.is_empty()
    }
}

spec fn are_in_order(offered: [Offer]) -> Bool {
  every j in 0..offered.size {
    every i in 0..j { offered[i].position < offered[j].position }
  }
}

// Whether a sentence got the first of what NOTES.md says that it may be filled with.
pub spec fn follows(
  offer: Offer,
  number: Int,
  earlier: Sentences,
  earlier_fills: Fills,
  sentences: Sentences,
  fills: Fills,
) -> Bool {
  key = (number, offer.position)
  (some(was), some(sentence)) = (earlier.row(key), sentences.row(key)) else return false
  source = state.inside(was.source)
  if was.is_translated() { return fills.row(key) == earlier_fills.row(key) }
  if any at: Int { is_translation(earlier, number, at, source) } {
    return any at: Int {
      is_first_translation(earlier, number, at, source)
        and earlier.row((number, at)) is some(original)
        and fills.row(key) is some(fill)
        and is_repeat_of(original, sentence, fill)
    }
  }

  :agreed(it) = offer.exact else return fills.row(key) == earlier_fills.row(key)
  fills.row(key) is some(fill) and is_taken_from(it.target, offer.to_record, was, sentence, fill)
}

pub spec fn is_translation(sentences: Sentences, number: Int, at: Int, source: Str) -> Bool {
  sentences.row((number, at)) is some(it)
    and it.is_translated()
    and state.inside(it.source) == source
}

spec fn is_first_translation(sentences: Sentences, number: Int, at: Int, source: Str) -> Bool {
  is_translation(sentences, number, at, source) and every other: Int {
    other >= at or not is_translation(sentences, number, other, source)
  }
}

pub spec fn is_repeat_of(original: Sentence, sentence: Sentence, fill: Fill) -> Bool {
  fill.pair_id is none
    and state.inside(fill.text) == state.inside(original.translation).text
    and (every id in original.lender_ids { sentence.lender_ids.has(id) })
    and every id in original.pair_ids { sentence.pair_ids.has(id) }
}

spec fn is_taken_from(
  target: Str,
  matches: [ShownMatch],
  was: Sentence,
  sentence: Sentence,
  fill: Fill,
) -> Bool {
  state.inside(fill.text) == target
    and (any it in matches { fill.pair_id == it.pair_id })
    and sentence.is_from_memory
    and lending.was_written_beside(was, sentence, matches)
}

// Whether a sentence is as it was, or else has only had a fill that was seen made its translation.
pub spec fn is_accepted_or_left(
  key: (Int, Int),
  number: Int,
  seen: [SeenFill],
  earlier: Sentences,
  earlier_fills: Fills,
  sentences: Sentences,
  fills: Fills,
) -> Bool {
  if sentences.row(key) == earlier.row(key) and fills.row(key) == earlier_fills.row(key) {
    return true
  }

  (some(was), some(fill), some(sentence)) =
    (earlier.row(key), earlier_fills.row(key), sentences.row(key)) else return false
  text = state.inside(fill.text)
  key.0 == number
    and seen.has(SeenFill { position: key.1, text })
    and fills.row(key) is none
    and state.inside(sentence.translation).text == text
    and sentence == Sentence { ..was, translation: sentence.translation }
}

// Whether a fill stands in a gap, and is a usable pair's translation or else a repeat's, with all
// of its lenders.
pub spec fn is_accounted_for(before: State, after: State, key: (Int, Int)) -> Bool {
  opaque

  (some(job), some(sentence), some(fill)) =
    (before.jobs.row(key.0), after.sentences.row(key), after.fills.row(key)) else return false
  source = state.inside(sentence.source)
  not sentence.is_translated() and match fill.pair_id {
    some(id) => before.pairs.row(id) is some(pair)
      and consent.is_usable(before, pair, job)
      and state.inside(pair.wording).source == source
      and state.inside(pair.wording).target == state.inside(fill.text)
      and sentence.pair_ids.has(id)
      and every client_id in consent.contributors(pair) { sentence.lender_ids.has(client_id) }
    none => any at: Int {
      is_translation(before.sentences, key.0, at, source)
        and before.sentences.row((key.0, at)) is some(original)
        and is_repeat_of(original, sentence, fill)
    }
  }
}

pub proof fn rules_keep_terms(before: State, after: State, number: Int, job: Job, offer: Offer) {
  spec key = (number, offer.position)

  require before.jobs.row(number) == job and offer.is_right_for(before, number, job)
  require shown_matches.only_gain_lenders(before.sentences, after.sentences, number)
  require follows(offer, number, before.sentences, before.fills, after.sentences, after.fills)

  claim after.fills.row(key) == before.fills.row(key) or is_accounted_for(before, after, key)
}
