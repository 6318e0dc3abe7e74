// What the claims in shown_matches.stet mean.
part of shown_matches

// Whether the record is as it was, but for more that this freelancer has been shown in this job.
pub spec fn only_adds_for(
  number: Int,
  freelancer_id: Str,
  before: Showings,
  after: Showings,
) -> Bool {
  every key: ShowingKey {
    after.row(key) == before.row(key)
      or (key.0 == number
        and key.1 == freelancer_id
        and after.row(key) is some(it)
        and if before.row(key) is some(was) { it.covers(was) })
  }
}

// Whether no translation has changed, nothing has lost a lender, and other jobs are as they were.
pub spec fn only_gain_lenders(before: Sentences, after: Sentences, number: Int) -> Bool {
  every key: (Int, Int) {
    after.row(key) == before.row(key)
      or (key.0 == number
        and before.row(key) is some(was)
        and after.row(key) is some(it)
        and it.keeps_all_of(was))
  }
}

// Whether the job may use the pair, and the candidate stands for it.
pub spec fn lends(db: State, job: Job, pair: Pair, candidate: Candidate) -> Bool {
  opaque

  consent.is_usable(db, pair, job) and access.as_candidate(pair, job) == candidate
}

pub spec fn describes(shown: ShownMatch, pair: Pair) -> Bool {
  opaque

  shown.lender_ids == consent.contributors(pair)
    and shown.fingerprint == words.fingerprint(state.inside(pair.wording).target)
}

// Whether the list has one for each pair behind the closest matches, and no other.
pub spec fn stand_for(list: [ShownMatch], db: State, job: Job, shortlist: Shortlist) -> Bool {
  (every shown in list {
    db.pairs.row(shown.pair_id) is some(pair)
      and describes(shown, pair)
      and any found in shortlist.closest { lends(db, job, pair, found.candidate) }
  })
    and every found in shortlist.closest {
      every id, pair in db.pairs.contents() {
        if lends(db, job, pair, found.candidate) {
          any shown in list { shown.pair_id == id }
        }
      }
    }
}

// Those of the matches that are on record.
pub spec fn recorded_matches(
  db: State,
  job: Job,
  matches: [Match],
  recorded: [ShownMatch],
) -> [Match] {
  matches.filter(found => is_on_record(db, job, found.candidate, recorded))
}

// Whether the record has the pair behind a match, with its words and all who have a say in it.
pub spec fn is_on_record(
  db: State,
  job: Job,
  candidate: Candidate,
  recorded: [ShownMatch],
) -> Bool {
  opaque

  every id, pair in db.pairs.contents() {
    if lends(db, job, pair, candidate) {
      any shown in recorded { shown.pair_id == id and credits(shown, pair) }
    }
  }
}

spec fn credits(shown: ShownMatch, pair: Pair) -> Bool {
  shown.fingerprint == words.fingerprint(state.inside(pair.wording).target)
    and every id in consent.contributors(pair) { shown.lender_ids.has(id) }
}

// ## What's put on record depends only on the rows that the job may use

pub spec fn of_candidate_among(
  rows: [(Text, Pair)],
  job: Job,
  candidate: Candidate,
) -> [ShownMatch] {
  opaque

  rows.filter(row => access.as_candidate(row.1, job) == candidate).map(row => of_pair(row.0, row.1))
}

spec fn of_pair(pair_id: Text, pair: Pair) -> ShownMatch {
  opaque

  claim result.pair_id == pair_id

  owners = consent.contributors(pair)
  ShownMatch {
    pair_id,
    fingerprint: words.fingerprint(state.inside(pair.wording).target),
    lender_ids: owners[..min(owners.size, Size.max_items())],  // No real list is longer.
  }
}

pub spec fn of_shortlist_among(
  rows: [(Text, Pair)],
  job: Job,
  shortlist: Shortlist,
) -> [ShownMatch] {
  shortlist.closest.flat_map(found => of_candidate_among(rows, job, found.candidate))
}

spec fn is_in_id_order(list: [ShownMatch]) -> Bool {
  every j in 0..list.size {
    every i in 0..j { list[i].pair_id < list[j].pair_id }
  }
}

proof fn depend_on_usable_rows_alone(
  db: State,
  job: Job,
  candidate: Candidate,
  found: [ShownMatch],
) {
  require is_in_id_order(found)
  require every shown in found {
    db.pairs.row(shown.pair_id) is some(pair)
      and lends(db, job, pair, candidate)
      and describes(shown, pair)
  }

  require every id, pair in db.pairs.contents() {
    if lends(db, job, pair, candidate) {
      any shown in found { shown.pair_id == id }
    }
  }

  claim identical(found, of_candidate_among(consent.usable_rows(db, job), job, candidate))

  spec fixed = of_candidate_among(consent.usable_rows(db, job), job, candidate)
  spec rows = consent.usable_rows(db, job)
  spec lent = rows.filter(row => access.as_candidate(row.1, job) == candidate)
  prove identical(fixed, lent.map(row => of_pair(row.0, row.1)))
  prove every j in 0..rows.size {
    every i in 0..j { rows[i].0 < rows[j].0 }
  }

  prove every j in 0..lent.size {
    every i in 0..j { lent[i].0 < lent[j].0 }
  }

  prove is_in_id_order(fixed)
  prove every row in lent {
    db.pairs.row(row.0) == row.1 and lends(db, job, row.1, candidate)
  }

  prove every shown in found {
    db.pairs.row(shown.pair_id) is some(pair)
      and lent.has((shown.pair_id, pair))
      and identical(shown, of_pair(shown.pair_id, pair))
  }

  prove every shown in found { fixed.has(shown) }
  prove every row in lent { found.has(of_pair(row.0, row.1)) }
  prove every shown in fixed { found.has(shown) }
  same_members_sorted(found, fixed, (a, b) => a.pair_id < b.pair_id)
}
