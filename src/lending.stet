// Whose sentences may be used for whose jobs.
import ./state { Job, Pair, State }

// Whether one client's sentences may be shown beside another's job.
pub fn may_lend(db: State, lender_id: Str, borrower_id: Str) -> Bool {
  spec lender = db.clients.row(lender_id)

  // A client always has the use of its own sentences. Another has it on the lender's terms.
  claim if lender_id == borrower_id { result }
  claim if lender is some(client) and client.terms.allows_reuse {
    result or client.terms.competitor_ids.has(borrower_id)
  }

  // Nobody else benefits without the lender's consent, and a competitor never does.
  claim if result and lender_id != borrower_id { lender?.terms.allows_reuse == true }
  claim if lender is some(client) and client.terms.competitor_ids.has(borrower_id) {
    not result or lender_id == borrower_id
  }

  if lender_id == borrower_id { return true }
  terms = db.clients.get(lender_id)?.terms else return false
  terms.allows_reuse and not terms.competitor_ids.has(borrower_id)
}

// Whether a pair may be shown beside a job. Everyone whose words may be in it has to agree.
pub fn permits(db: State, job: Job, pair: Pair) -> Bool {
  pair.languages == job.languages
    and may_lend(db, pair.client_id(), job.client_id)
    and pair.lender_ids.all(id => may_lend(db, id, job.client_id))
}

// All of the memory that a job may draw on. Matching starts from this list and never sees the rest,
// so a forbidden pair has no way to affect a count or an order.
pub fn permitted_pairs(db: State, job: Job) -> List<Pair> {
  claim result == db.pairs.entries().filter(row => permits(db, job, row.1)).map(row => row.1)

  db.pairs.all().values().filter(pair => permits(db, job, pair))
}

// Nothing calls this. It's here to be proved: adding a pair that a job may not use makes no
// difference to what the job draws on.
pub fn forbidden_pair_changes_nothing(edit db: State, job: Job, id: Str, pair: Pair) -> Bool
    fails nothing {
  claim result

  if db.pairs.has(id) or permits(db, job, pair) { return true }
  before = permitted_pairs(db, job)
  spec earlier = db
  db.pairs.put(id, pair)
  spec (old_rows, rows) = (earlier.pairs.entries(), db.pairs.entries())
  prove identical(
    rows.filter(row => permits(earlier, job, row.1)),
    old_rows.filter(row => permits(earlier, job, row.1)),
  )
  prove every other: Pair { permits(db, job, other) == permits(earlier, job, other) }
  proof filter_same(rows, row => permits(earlier, job, row.1), row => permits(db, job, row.1))
  permitted_pairs(db, job) == before
}
