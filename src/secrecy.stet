// Nothing calls these. They're here to be proved.
import calls { TextEdit }
import server/backend { User }
import ./access
import ./consent
import ./matching/ranking
import ./matching/ranking { Match, Shortlist, have_same_members }
import ./showings
import ./state { Job, Pair, Sentence, ShownMatch, State }
import ./suggestions { Suggestions, candidates }
import ./work

// Two stores have the same jobs, and this job may use the same pairs in both. Anything else may
// differ: the pairs that it may not use, anyone's terms, and the pairs' ids, order and repeats.
spec fn are_alike_for(number: Int, one: State, other: State) -> Bool {
  identical(one.jobs, other.jobs)
    and identical(one.sentences, other.sentences)
    and identical(one.showings, other.showings)
    and if one.jobs.row(number) is some(job) {
      have_same_members(consent.usable_pairs(one, job), consent.usable_pairs(other, job))
    }
}

// Those pairs have the same ids too, by which the record knows what a freelancer has been shown.
spec fn have_same_ids(number: Int, one: State, other: State) -> Bool {
  if one.jobs.row(number) is some(job) {
    every id: Text { usable_row(one, job, id) == usable_row(other, job, id) }
  }
}

spec fn usable_row(db: State, job: Job, id: Text) -> Pair? {
  pair = try db.pairs.row(id)
  if consent.is_usable(db, pair, job) { pair } else { none }
}

// Adding, correcting or deleting a pair that a job may not use leaves the store alike for that job.
// So by the next two proofs, it leaves no trace.
pub fn change_unusable_pair(edit db: State, number: Int, id: Str, pair: Pair?) {
  proved require db.jobs.row(number) is some(job)
    and (if db.pairs.row(id) is some(was) { not consent.is_usable(db, was, job) })
    and if pair is some(it) { not consent.is_usable(db, it, job) }
  claim are_alike_for(number, old db, db) and have_same_ids(number, old db, db)

  spec earlier = db
  if pair is some(it) { db.pairs.put(id, it) } else { db.pairs.remove(id) }
  if db.jobs.get(number) is some(job) {
    proof keeps_usable_pairs(job, id, earlier, db)
    proof keeps_usable_pairs(job, id, db, earlier)
  }
}

// A job's matches, with their counts and their order, are the same in two stores that are alike.
// The ids only have a say in whether one is held back from a freelancer until it's on record.
pub fn matches_agree(
  one: State,
  other: State,
  user: User,
  number: Int,
  page: Int,
) -> ProofOnly<Bool> fails nothing {
  proved require are_alike_for(number, one, other)
  proved require access.is_manager(user) or have_same_ids(number, one, other)
  claim result

  from_one = reply_to(() => work.matches(user, one, number, page))
  from_other = reply_to(() => work.matches(user, other, number, page))
  if from_one is :answered(a) and from_other is :answered(b) {
    prove a.size == b.size and every i in 0..a.size { a[i].position == b[i].position }
    prove every i in 0..a.size { identical(a[i], b[i]) } by {
      prove a.has(a[i]) and b.has(b[i])
      suggestions_agree(one, other, user, number, a[i], b[i])
    }

    prove identical(a, b)
  }

  proof_only(identical(from_one, from_other))
}

// So are the answer to a save and what it saves, including the lenders that it records.
pub fn saves_agree(
  edit one: State,
  edit other: State,
  user: User,
  number: Int,
  position: Int,
  typed: TextEdit,
) -> ProofOnly<Bool> fails nothing {
  proved require are_alike_for(number, one, other) and have_same_ids(number, one, other)
  claim result

  spec (one_before, other_before) = (one, other)
  from_one = reply_to(() => work.write(user, edit one, number, position, typed))
  from_other = reply_to(() => work.write(user, edit other, number, position, typed))
  if from_one is :answered(_) and from_other is :answered(_) {
    spec (pass, other_pass) =
      (access.open_job(one_before, user, number), access.open_job(other_before, user, number))
    spec source = source_at(one_before, number, position)
    spec shortlist = suggestions.shortlist(one_before, pass, source)
    proof shortlists_agree(one_before, other_before, number, source)
    prove suggestions.shortlist(other_before, other_pass, source) == shortlist
    proof entries_agree(
      one_before,
      other_before,
      number,
      pass.job,
      shortlist,
      showings.entries(one_before, pass, shortlist),
      showings.entries(other_before, other_pass, shortlist),
    )
    prove have_same_members(
      showings.in_job(one_before, number, user.id),
      showings.in_job(other_before, number, user.id),
    )
    prove one.sentences.row((number, position)) is some(a)
      and other.sentences.row((number, position)) is some(b)
      and a.translation == b.translation
    prove are_alike(one.sentences.row((number, position)), other.sentences.row((number, position)))
  }

  prove identical(from_one, from_other)
  prove are_alike(one.sentences.row((number, position)), other.sentences.row((number, position)))
  prove every key: (Int, Int) {
    key == (number, position) or one.sentences.row(key) == other.sentences.row(key)
  }

  proof_only(
    identical(from_one, from_other)
      and every key: (Int, Int) { are_alike(one.sentences.row(key), other.sentences.row(key)) }
  )
}

// They're the same, but for the order of their lists.
spec fn are_alike(one: Sentence?, other: Sentence?) -> Bool {
  (some(a), some(b)) = (one, other) else return one == other
  a == Sentence { ..b, lender_ids: a.lender_ids, pair_ids: a.pair_ids } and every id: Text {
    a.lender_ids.has(id) == b.lender_ids.has(id) and a.pair_ids.has(id) == b.pair_ids.has(id)
  }
}

// A refusal could give a secret away too, so it's compared like an answer.
type Reply<T, E> = answered(T) | refused(E)

fn reply_to<T, E>(ask: fn() -> T fails E) -> Reply<T, E> {
  :answered(ask() catch refusal { return :refused(refusal) })
}

// ## Steps for those proofs

proof fn keeps_usable_pairs(job: Job, id: Str, one: State, other: State) {
  require identical(one.clients, other.clients)
  require every key, pair in one.pairs.contents() { key == id or other.pairs.row(key) == pair }
  require if one.pairs.row(id) is some(pair) { not consent.is_usable(one, pair, job) }
  claim every pair in consent.usable_pairs(one, job) { consent.usable_pairs(other, job).has(pair) }

  prove every row in one.pairs.entries() {
    if consent.is_usable(one, row.1, job) {
      other.pairs.entries().has(row) and consent.is_usable(other, row.1, job)
    }
  }
}

spec fn source_at(db: State, number: Int, position: Int) -> Text {
  sentence = db.sentences.row((number, position)) else return ""
  state.inside(sentence.source)
}

proof fn shortlists_agree(one: State, other: State, number: Int, sentence: Str) {
  require are_alike_for(number, one, other)
  claim if one.jobs.row(number) is some(job) {
    every a: Shortlist, b: Shortlist {
      if a.is_right_for(sentence, candidates(one, job))
          and b.is_right_for(sentence, candidates(other, job)) {
        a == b
      }
    }
  }

  if one.jobs.row(number) is some(job) {
    spec (these, those) = (candidates(one, job), candidates(other, job))
    prove have_same_members(these, those)
    prove every a: Shortlist, b: Shortlist {
      if a.is_right_for(sentence, these) and b.is_right_for(sentence, those) { a == b }
    } by {
      ranking.shortlists_agree(sentence, these, those, a, b)
    }
  }
}

proof fn records_agree(
  one: State,
  other: State,
  number: Int,
  job: Job,
  matches: [Match],
  shown: [ShownMatch],
) {
  require one.jobs.row(number) == job and have_same_ids(number, one, other)
  claim showings.with_entries(one, job, matches, shown)
    == showings.with_entries(other, job, matches, shown)

  last = matches.last() else return
  prove showings.has_entries(one, job, last.candidate, shown)
    == showings.has_entries(other, job, last.candidate, shown)
  records_agree(one, other, number, job, matches[..matches.size - 1], shown)
}

proof fn suggestions_agree(
  one: State,
  other: State,
  user: User,
  number: Int,
  a: Suggestions,
  b: Suggestions,
) {
  require are_alike_for(number, one, other)
  require access.is_manager(user) or have_same_ids(number, one, other)
  require work.is_right(one, user, number, a) and work.is_right(other, user, number, b)
  require a.position == b.position
  claim identical(a, b)

  shortlists_agree(one, other, number, source_at(one, number, a.position))
  if one.jobs.row(number) is some(job) {
    prove every all: Shortlist, here: Shortlist, there: Shortlist {
      if work.is_visible_part(one, user, number, job, a.position, all, here)
          and work.is_visible_part(other, user, number, job, a.position, all, there) {
        here == there
      }
    } by {
      spec shown = one.showings.row((number, user.id, a.position))?.matches else []
      if not access.is_manager(user) { records_agree(one, other, number, job, all.closest, shown) }
    }
  }
}

proof fn entries_agree(
  one: State,
  other: State,
  number: Int,
  job: Job,
  shortlist: Shortlist,
  these: [ShownMatch],
  those: [ShownMatch],
) {
  require one.jobs.row(number) == job and have_same_ids(number, one, other)
  require showings.are_entries(these, one, job, shortlist)
    and showings.are_entries(those, other, job, shortlist)
  claim have_same_members(these, those)

  prove every id: Text { usable_row(one, job, id) == usable_row(other, job, id) }
  prove every entry in these {
    any twin in those { twin.pair_id == entry.pair_id }
  }

  prove every entry in those {
    any twin in these { twin.pair_id == entry.pair_id }
  }

  prove every entry in these {
    every twin in those {
      if twin.pair_id == entry.pair_id { twin == entry }
    }
  }
}
