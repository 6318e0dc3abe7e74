// What the clients have agreed to, for claims to judge the code by. It's worded from the client's
// side, and shares no code with lending.stet, so that one slip can't change both.
import ./state { Job, Pair, State }

pub spec fn forbids(db: State, client_id: Str, job: Job) -> Bool {
  if client_id == job.client_id { return false }
  client = db.clients.row(client_id) else return true
  not client.terms.allows_reuse or any id in client.terms.competitor_ids { id == job.client_id }
}

// The clients whose words may be in a pair, with its own client once and last.
pub spec fn contributors(pair: Pair) -> [Text] {
  pair.lender_ids.filter(id => id != pair.wording.owner) + [pair.wording.owner]
}

pub spec fn is_forbidden(db: State, pair: Pair, job: Job) -> Bool {
  forbids(db, pair.wording.owner, job) or any id in pair.lender_ids { forbids(db, id, job) }
}

pub spec fn is_usable(db: State, pair: Pair, job: Job) -> Bool {
  pair.languages == job.languages and not is_forbidden(db, pair, job)
}

// All of the memory that a job may draw on, in the order of its ids.
pub spec fn usable_rows(db: State, job: Job) -> [(Text, Pair)] {
  db.pairs.entries().filter(row => is_usable(db, row.1, job))
}

pub spec fn usable_pairs(db: State, job: Job) -> [Pair] { usable_rows(db, job).map(row => row.1) }

// Whether a sentence is free of any filled match that's gone from the memory, or is forbidden.
pub spec fn allows_fill(db: State, key: (Int, Int)) -> Bool {
  pair_id = db.fills.row(key)?.pair_id else return true
  db.jobs.row(key.0) is some(job)
    and db.pairs.row(pair_id) is some(pair)
    and is_usable(db, pair, job)
}
