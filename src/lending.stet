// Whose sentences may be used for whose jobs.
import ./consent
import ./state { Job, Pair, Sentence, ShownMatch, State }

// Whether one client's sentences may be shown beside another's job.
pub fn may_lend(db: State, lender_id: Str, borrower_id: Str) -> Bool {
  spec lender = db.clients.row(lender_id)

  // A client always has the use of its own sentences. Another has it on the lender's terms.
  claim if lender_id == borrower_id { result }
  claim if lender is some(client) and client.terms.allows_reuse {
    result or client.terms.competitor_ids.has(borrower_id)
  }

  // Nobody else benefits without the lender's consent, and a competitor never does.
  claim if result and lender_id != borrower_id { lender?.terms.allows_reuse == true }
  claim if lender is some(client) and client.terms.competitor_ids.has(borrower_id) {
    not result or lender_id == borrower_id
  }

  if lender_id == borrower_id { return true }
  db.clients.read(lender_id, it => {
    it.terms.allows_reuse and not it.terms.competitor_ids.has(borrower_id)
  }) else false
}

// Whether a pair may be shown beside a job. Everyone whose words may be in it has to agree.
pub fn permits(db: State, job: Job, pair: Pair) -> Bool {
  claim result == consent.is_usable(db, pair, job)

  pair.languages == job.languages
    and may_lend(db, pair.client_id(), job.client_id)
    and pair.lender_ids.all(id => may_lend(db, id, job.client_id))
}

// Whether a sentence may keep its fill, if it has one. A filled repeat always may.
pub fn permits_fill(db: State, key: (Int, Int)) -> Bool {
  claim result == consent.allows_fill(db, key)

  some(some(pair_id)) = db.fills.read(key, fill => copy fill.pair_id) else return true
  db.jobs.get(key.0) is some(job) and db.pairs.read(pair_id, pair => permits(db, job, pair)) == true
}

// Puts a sentence on the terms of these matches.
pub fn write_beside(edit sentence: Sentence, matches: [ShownMatch]) {
  claim was_written_beside(old sentence, sentence, matches)
  claim sentence
    == Sentence { ..old sentence, lender_ids: sentence.lender_ids, pair_ids: sentence.pair_ids }

  add_ids(edit sentence.lender_ids, matches.flat_map(it => it.lender_ids))
  add_ids(edit sentence.pair_ids, matches.map(it => it.pair_id))
}

// Whether a sentence has gained these matches' pairs and lenders, and no others.
pub spec fn was_written_beside(was: Sentence, sentence: Sentence, matches: [ShownMatch]) -> Bool {
  every id: Text {
    sentence.lender_ids.has(id)
        == (was.lender_ids.has(id) or any it in matches { it.lender_ids.has(id) })
      and sentence.pair_ids.has(id)
        == (was.pair_ids.has(id) or any it in matches { it.pair_id == id })
  }
}

// Adds those that aren't listed yet.
pub fn add_ids(edit ids: List<Text>, more: [Text]) {
  claim every id: Text { ids.has(id) == ((old ids).has(id) or more.has(id)) }

  for id in more {
    if not ids.has(id) { ids.push(id) }
  }
}
