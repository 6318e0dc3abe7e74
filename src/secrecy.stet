// Nothing calls these. They're here to be proved.
import calls { TextEdit }
import server/backend { User }
import ./consent
import ./matching/ranking
import ./matching/ranking { Shortlist, have_same_members }
import ./state { Job, Pair, State }
import ./suggestions { candidates }
import ./work

// Two stores have the same jobs, and this job may use the same pairs in both. Anything else may
// differ: the pairs that it may not use, anyone's terms, and the pairs' ids, order and repeats.
spec fn are_alike_for(number: Int, one: State, other: State) -> Bool {
  identical(one.jobs, other.jobs)
    and identical(one.sentences, other.sentences)
    and identical(one.showings, other.showings)
    and if one.jobs.row(number) is some(job) {
      have_same_members(consent.usable_pairs(one, job), consent.usable_pairs(other, job))
    }
}

// Adding, correcting or deleting a pair that a job may not use leaves the store alike for that job.
// So by the next two proofs, it leaves no trace.
pub fn change_unusable_pair(edit db: State, number: Int, id: Str, pair: Pair?) {
  proved require db.jobs.row(number) is some(job)
    and (if db.pairs.row(id) is some(was) { not consent.is_usable(db, was, job) })
    and if pair is some(it) { not consent.is_usable(db, it, job) }
  claim are_alike_for(number, old db, db)

  spec earlier = db
  if pair is some(it) { db.pairs.put(id, it) } else { db.pairs.remove(id) }
  if db.jobs.get(number) is some(job) {
    proof keeps_usable_pairs(job, id, earlier, db)
    proof keeps_usable_pairs(job, id, db, earlier)
  }
}

// A job's matches, with their counts and their order, are the same in two stores that are alike.
pub fn matches_agree(
  one: State,
  other: State,
  user: User,
  number: Int,
  page: Int,
) -> ProofOnly<Bool> fails nothing {
  proved require are_alike_for(number, one, other)
  claim result

  from_one = reply_to(() => work.matches(user, one, number, page))
  from_other = reply_to(() => work.matches(user, other, number, page))
  if from_one is :answered(a) and from_other is :answered(b) {
    prove a.size == b.size and every i in 0..a.size { a[i].position == b[i].position }
    prove every i in 0..a.size { identical(a[i], b[i]) } by {
      shortlists_agree(one, other, number, source_at(one, number, a[i].position))
    }

    prove identical(a, b)
  }

  proof_only(identical(from_one, from_other))
}

// So are the answer to a save and what it saves, including the lenders that it records.
pub fn saves_agree(
  edit one: State,
  edit other: State,
  user: User,
  number: Int,
  position: Int,
  typed: TextEdit,
) -> ProofOnly<Bool> fails nothing {
  proved require are_alike_for(number, one, other)
  claim result

  spec (one_before, other_before) = (one, other)
  from_one = reply_to(() => work.write(user, edit one, number, position, typed))
  from_other = reply_to(() => work.write(user, edit other, number, position, typed))
  if from_one is :answered(_) and from_other is :answered(_) {
    proof shortlists_agree(
      one_before,
      other_before,
      number,
      source_at(one_before, number, position),
    )
  }

  proof_only(
    identical(from_one, from_other) and one.sentences.contents() == other.sentences.contents()
  )
}

// A refusal could give a secret away too, so it's compared like an answer.
type Reply<T, E> = answered(T) | refused(E)

fn reply_to<T, E>(ask: fn() -> T fails E) -> Reply<T, E> {
  :answered(ask() catch refusal { return :refused(refusal) })
}

// ## Steps for those proofs

proof fn keeps_usable_pairs(job: Job, id: Str, one: State, other: State) {
  require identical(one.clients, other.clients)
  require every key, pair in one.pairs.contents() { key == id or other.pairs.row(key) == pair }
  require if one.pairs.row(id) is some(pair) { not consent.is_usable(one, pair, job) }
  claim every pair in consent.usable_pairs(one, job) { consent.usable_pairs(other, job).has(pair) }

  prove every row in one.pairs.entries() {
    if consent.is_usable(one, row.1, job) {
      other.pairs.entries().has(row) and consent.is_usable(other, row.1, job)
    }
  }
}

spec fn source_at(db: State, number: Int, position: Int) -> Text {
  sentence = db.sentences.row((number, position)) else return ""
  state.inside(sentence.source)
}

proof fn shortlists_agree(one: State, other: State, number: Int, sentence: Str) {
  require are_alike_for(number, one, other)
  claim if one.jobs.row(number) is some(job) {
    every a: Shortlist, b: Shortlist {
      if a.is_right_for(sentence, candidates(one, job))
          and b.is_right_for(sentence, candidates(other, job)) {
        a == b
      }
    }
  }

  if one.jobs.row(number) is some(job) {
    spec (these, those) = (candidates(one, job), candidates(other, job))
    prove have_same_members(these, those)
    prove every a: Shortlist, b: Shortlist {
      if a.is_right_for(sentence, these) and b.is_right_for(sentence, those) { a == b }
    } by {
      ranking.shortlists_agree(sentence, these, those, a, b)
    }
  }
}
