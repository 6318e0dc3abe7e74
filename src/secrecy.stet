// Nothing calls this. It's here to be proved.
import server/backend { User }
import ./lending
import ./state { Pair, State }
import ./suggestions { Suggestions }
import ./work

// Adding a pair that a job may not use makes no difference to anyone's matches for it.
pub fn forbidden_pair_leaves_no_trace(
  edit db: State,
  user: User,
  number: Int,
  page: Int,
  id: Str,
  pair: Pair,
) -> ProofOnly<Bool> fails nothing {
  claim result

  job = db.jobs.get(number) else return proof_only(true)
  if db.pairs.has(id) or lending.permits(db, job, pair) { return proof_only(true) }
  before = reply_to(() => work.matches(user, db, number, page))
  spec earlier = db
  db.pairs.put(id, pair)

  // The same rows are permitted as before, since the new one isn't and no terms have changed.
  spec rows = db.pairs.entries()
  prove identical(
    rows.filter(row => lending.permits(earlier, job, row.1)),
    earlier.pairs.entries().filter(row => lending.permits(earlier, job, row.1)),
  )

  proof filter_same(
    rows,
    row => lending.permits(earlier, job, row.1),
    row => lending.permits(db, job, row.1),
  )
  after = reply_to(() => work.matches(user, db, number, page))
  proof_only(identical(before, after))
}

// A refusal could give a secret away too, so it's compared like an answer.
type Reply<T, E> = answered(T) | refused(E)

fn reply_to<T, E>(ask: fn() -> T fails E) -> Reply<T, E> {
  :answered(ask() catch refusal { return :refused(refusal) })
}
