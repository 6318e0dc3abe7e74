// Nothing calls these. They're here to be proved.
import calls { TextEdit }
import server/backend { Staff, User }
import ./access
import ./autofill { Offer, SeenFill }
import ./consent
import ./exact
import ./matching/ranking
import ./matching/ranking { Match, Shortlist, have_same_members }
import ./page_matches
import ./quotes
import ./shown_matches { Display }
import ./state { Job, Pair, Sentence, ShownMatch, State }
import ./suggestions { Suggestions, candidates }
import ./work

// Two stores have the same jobs, and this job may use the same pairs in both. Anything else may
// differ: the pairs that it may not use, anyone's terms, and the pairs' ids, order and repeats.
spec fn are_alike_for(number: Int, one: State, other: State) -> Bool {
  have_same_jobs(one, other)
    and if one.jobs.row(number) is some(job) {
      have_same_members(consent.usable_pairs(one, job), consent.usable_pairs(other, job))
    }
}

spec fn have_same_jobs(one: State, other: State) -> Bool {
  identical(one.jobs, other.jobs)
    and identical(one.sentences, other.sentences)
    and identical(one.fills, other.fills)
    and identical(one.showings, other.showings)
}

// Those pairs have the same ids too, by which the record knows what a freelancer has been shown.
spec fn have_same_ids(number: Int, one: State, other: State) -> Bool {
  if one.jobs.row(number) is some(job) {
    every id: Text { usable_row(one, job, id) == usable_row(other, job, id) }
  }
}

// Twins differ only in what the job may not use.
spec fn are_twins_for(number: Int, one: State, other: State) -> Bool {
  are_alike_for(number, one, other) and have_same_ids(number, one, other)
}

spec fn usable_row(db: State, job: Job, id: Text) -> Pair? {
  pair = try db.pairs.row(id)
  if consent.is_usable(db, pair, job) { pair } else { none }
}

// Adding, correcting or deleting a pair that a job may not use leaves a twin of the store. So by
// the proofs that follow, it leaves no trace.
pub fn change_unusable_pair(edit db: State, number: Int, id: Str, pair: Pair?) {
  proved require db.jobs.row(number) is some(job)
    and (if db.pairs.row(id) is some(was) { not consent.is_usable(db, was, job) })
    and if pair is some(it) { not consent.is_usable(db, it, job) }
  claim are_twins_for(number, old db, db)

  spec earlier = db
  if pair is some(it) { db.pairs.put(id, it) } else { db.pairs.remove(id) }
  if db.jobs.get(number) is some(job) {
    proof keeps_usable_pairs(job, id, earlier, db)
    proof keeps_usable_pairs(job, id, db, earlier)
  }
}

// A job's matches, with their counts and their order, are the same in two stores that are alike.
// The ids only have a say in whether one is held back from a freelancer until it's on record.
pub fn matches_agree(
  one: State,
  other: State,
  user: User,
  number: Int,
  page: Int,
) -> ProofOnly<Bool> fails nothing {
  proved require are_alike_for(number, one, other)
  proved require access.is_manager(user) or have_same_ids(number, one, other)
  claim result

  from_one = reply_to(() => work.matches(user, one, number, page))
  from_other = reply_to(() => work.matches(user, other, number, page))
  if from_one is :answered(a) and from_other is :answered(b) {
    prove a.size == b.size and every i in 0..a.size { a[i].position == b[i].position }
    prove every i in 0..a.size { identical(a[i], b[i]) } by {
      prove a.has(a[i]) and b.has(b[i])
      suggestions_agree(one, other, user, number, a[i], b[i])
    }

    prove identical(a, b)
  }

  proof_only(identical(from_one, from_other))
}

// Opening a page gets the same answer, and records the same. So the stores are still twins, and
// these proofs cover whatever the freelancer does next.
pub fn openings_agree(
  edit one: State,
  edit other: State,
  user: User,
  number: Int,
  page: Int,
) -> ProofOnly<Bool> fails nothing {
  proved require are_twins_for(number, one, other)
  claim result and are_twins_for(number, one, other)

  spec (one_before, other_before) = (one, other)
  from_one = reply_to(() => work.open_matches(user, edit one, number, page))
  from_other = reply_to(() => work.open_matches(user, edit other, number, page))
  if from_one is :answered(_) and from_other is :answered(_) {
    spec pass = access.job_to_translate(one_before, user, number)
    prove identical(pass, access.job_to_translate(other_before, user, number))
    spec (a, b) = (
      page_matches.displays_on(one_before, pass, page),
      page_matches.displays_on(other_before, pass, page),
    )
    prove a.size == b.size and every i in 0..a.size { a[i].position == b[i].position }
    prove every i in 0..a.size { identical(a[i], b[i]) } by {
      prove a.has(a[i]) and b.has(b[i])
      displays_agree(one_before, other_before, number, pass.job, a[i], b[i])
    }

    prove identical(a, b)
    prove identical(one.showings, other.showings) and identical(one.sentences, other.sentences)
  }

  proof stay_twins(number, one_before, other_before, one, other)
  proof_only(identical(from_one, from_other))
}

// So does a save, including the lenders that it records.
pub fn saves_agree(
  edit one: State,
  edit other: State,
  user: User,
  number: Int,
  position: Int,
  typed: TextEdit,
) -> ProofOnly<Bool> fails nothing {
  proved require are_twins_for(number, one, other)
  claim result and are_twins_for(number, one, other)

  spec (one_before, other_before) = (one, other)
  from_one = reply_to(() => work.write(user, edit one, number, position, typed))
  from_other = reply_to(() => work.write(user, edit other, number, position, typed))
  if from_one is :answered(_) and from_other is :answered(_) {
    spec pass = access.job_to_translate(one_before, user, number)
    prove identical(pass, access.job_to_translate(other_before, user, number))
    spec source = source_at(one_before, number, position)
    spec shortlist = suggestions.shortlist(one_before, pass, source)
    proof shortlists_agree(one_before, other_before, number, source)
    prove identical(suggestions.shortlist(other_before, pass, source), shortlist)
    proof rows_agree(one_before, other_before, pass.job)
    prove identical(
      shown_matches.of_shortlist(one_before, pass, shortlist),
      shown_matches.of_shortlist(other_before, pass, shortlist),
    )
    prove identical(one.sentences, other.sentences) and identical(one.fills, other.fills)
  }

  proof stay_twins(number, one_before, other_before, one, other)
  proof_only(identical(from_one, from_other))
}

// So does a fill, with its numbers and all that it puts in.
pub fn fills_agree(edit one: State, edit other: State, user: User, number: Int) -> ProofOnly<Bool>
    fails nothing {
  proved require are_twins_for(number, one, other)
  claim result and are_twins_for(number, one, other)

  spec (one_before, other_before) = (one, other)
  from_one = reply_to(() => work.fill_known(user, edit one, number))
  from_other = reply_to(() => work.fill_known(user, edit other, number))
  if from_one is :answered(_) and from_other is :answered(_) {
    spec pass = access.job_to_translate(one_before, user, number)
    prove identical(pass, access.job_to_translate(other_before, user, number))
    spec (a, b) = (autofill.offers(one_before, pass), autofill.offers(other_before, pass))
    prove a.size == b.size and every i in 0..a.size { a[i].position == b[i].position }
    prove every i in 0..a.size { identical(a[i], b[i]) } by {
      prove a.has(a[i]) and b.has(b[i])
      offers_agree(one_before, other_before, number, pass.job, a[i], b[i])
    }

    prove identical(a, b)
  }

  proof stay_twins(number, one_before, other_before, one, other)
  proof_only(identical(from_one, from_other))
}

// So does accepting.
pub fn acceptances_agree(
  edit one: State,
  edit other: State,
  user: User,
  number: Int,
  seen: List<SeenFill>,
) -> ProofOnly<Bool> fails nothing {
  proved require are_twins_for(number, one, other)
  claim result and are_twins_for(number, one, other)

  spec (one_before, other_before) = (one, other)
  from_one = reply_to(() => work.accept(user, edit one, number, seen))
  from_other = reply_to(() => work.accept(user, edit other, number, seen))
  proof stay_twins(number, one_before, other_before, one, other)
  proof_only(identical(from_one, from_other))
}

// A page's sentences, fills and progress are the same too, as long as the names that it shows are.
pub fn sheets_agree(one: State, other: State, user: User, number: Int, page: Int) -> ProofOnly<Bool>
    fails nothing {
  proved require have_same_jobs(one, other) and identical(one.names, other.names)
  proved require every id: Text { one.clients.row(id)?.name == other.clients.row(id)?.name }
  claim result

  from_one = reply_to(() => work.sheet(user, one, number, page))
  from_other = reply_to(() => work.sheet(user, other, number, page))
  proof_only(identical(from_one, from_other))
}

// A job's count for a quote is the same in two stores that are alike.
pub fn counts_agree(one: State, other: State, manager: Staff, number: Int) -> ProofOnly<Bool>
    fails nothing {
  proved require are_alike_for(number, one, other)
  claim result

  from_one = reply_to(() => quotes.count(manager, one, number))
  from_other = reply_to(() => quotes.count(manager, other, number))
  if from_one is :answered(some(_)) and from_other is :answered(some(_)) {
    spec pass = access.open_job(one, User.of_staff(manager), number)
    prove identical(pass, access.open_job(other, User.of_staff(manager), number))
    spec sources = quotes.sources_of(one.sentences, pass)
    spec (a, b) = (exact.find_all(one, pass, sources), exact.find_all(other, pass, sources))
    prove have_same_members(candidates(one, pass.job), candidates(other, pass.job))
    prove every i in 0..a.size { identical(a[i], b[i]) } by {
      exact.answers_agree(
        sources[i],
        candidates(one, pass.job),
        candidates(other, pass.job),
        a[i],
        b[i],
      )
    }

    prove identical(a, b)
  }

  proof_only(identical(from_one, from_other))
}

// A refusal could give a secret away too, so it's compared like an answer.
type Reply<T, E> = answered(T) | refused(E)

fn reply_to<T, E>(ask: fn() -> T fails E) -> Reply<T, E> {
  :answered(ask() catch refusal { return :refused(refusal) })
}

// ## Steps for those proofs

proof fn keeps_usable_pairs(job: Job, id: Str, one: State, other: State) {
  require identical(one.clients, other.clients)
  require every key, pair in one.pairs.contents() { key == id or other.pairs.row(key) == pair }
  require if one.pairs.row(id) is some(pair) { not consent.is_usable(one, pair, job) }
  claim every pair in consent.usable_pairs(one, job) { consent.usable_pairs(other, job).has(pair) }

  prove every row in one.pairs.entries() {
    if consent.is_usable(one, row.1, job) {
      other.pairs.entries().has(row) and consent.is_usable(other, row.1, job)
    }
  }
}

spec fn source_at(db: State, number: Int, position: Int) -> Text {
  sentence = db.sentences.row((number, position)) else return ""
  state.inside(sentence.source)
}

proof fn shortlists_agree(one: State, other: State, number: Int, sentence: Str) {
  require are_alike_for(number, one, other)
  claim if one.jobs.row(number) is some(job) {
    every a: Shortlist, b: Shortlist {
      if a.is_right_for(sentence, candidates(one, job))
          and b.is_right_for(sentence, candidates(other, job)) {
        a == b
      }
    }
  }

  if one.jobs.row(number) is some(job) {
    spec (these, those) = (candidates(one, job), candidates(other, job))
    prove have_same_members(these, those)
    prove every a: Shortlist, b: Shortlist {
      if a.is_right_for(sentence, these) and b.is_right_for(sentence, those) { a == b }
    } by {
      ranking.shortlists_agree(sentence, these, those, a, b)
    }
  }
}

proof fn records_agree(
  one: State,
  other: State,
  number: Int,
  job: Job,
  matches: [Match],
  shown: [ShownMatch],
) {
  require one.jobs.row(number) == job and have_same_ids(number, one, other)
  claim shown_matches.recorded_matches(one, job, matches, shown)
    == shown_matches.recorded_matches(other, job, matches, shown)

  last = matches.last() else return
  prove shown_matches.is_on_record(one, job, last.candidate, shown)
    == shown_matches.is_on_record(other, job, last.candidate, shown)
  records_agree(one, other, number, job, matches[..matches.size - 1], shown)
}

proof fn suggestions_agree(
  one: State,
  other: State,
  user: User,
  number: Int,
  a: Suggestions,
  b: Suggestions,
) {
  require are_alike_for(number, one, other)
  require access.is_manager(user) or have_same_ids(number, one, other)
  require page_matches.are_right_suggestions(one, user, number, a)
    and page_matches.are_right_suggestions(other, user, number, b)
  require a.position == b.position
  claim identical(a, b)

  shortlists_agree(one, other, number, source_at(one, number, a.position))
  if one.jobs.row(number) is some(job) {
    prove every all: Shortlist, here: Shortlist, there: Shortlist {
      if page_matches.is_visible_part(one, user, number, job, a.position, all, here)
          and page_matches.is_visible_part(other, user, number, job, a.position, all, there) {
        here == there
      }
    } by {
      spec shown = one.showings.row((number, user.id, a.position))?.matches else []
      if not access.is_manager(user) { records_agree(one, other, number, job, all.closest, shown) }
    }
  }
}

proof fn stay_twins(number: Int, one_before: State, other_before: State, one: State, other: State) {
  require are_twins_for(number, one_before, other_before)
  require has_same_memory(one_before, one) and has_same_memory(other_before, other)
  require have_same_jobs(one, other) and identical(one.jobs, one_before.jobs)
  claim are_twins_for(number, one, other)

  if one.jobs.row(number) is some(job) {
    rows_agree(one, one_before, job)
    rows_agree(other, other_before, job)
  }
}

spec fn has_same_memory(before: State, after: State) -> Bool {
  identical(before.pairs, after.pairs) and identical(before.clients, after.clients)
}

proof fn rows_agree(one: State, other: State, job: Job) {
  require every id: Text { usable_row(one, job, id) == usable_row(other, job, id) }
  claim identical(consent.usable_rows(one, job), consent.usable_rows(other, job))

  spec (these, those) = (consent.usable_rows(one, job), consent.usable_rows(other, job))
  prove every row in these { usable_row(one, job, row.0) == row.1 and those.has(row) }
  prove every row in those { usable_row(other, job, row.0) == row.1 and these.has(row) }
  same_members_sorted(these, those, (a, b) => a.0 < b.0)
}

proof fn displays_agree(one: State, other: State, number: Int, job: Job, a: Display, b: Display) {
  require one.jobs.row(number) == job
  require are_twins_for(number, one, other)
  require page_matches.is_right_display(one, number, job, a)
    and page_matches.is_right_display(other, number, job, b)
  require a.position == b.position
  claim identical(a, b)

  shortlists_agree(one, other, number, source_at(one, number, a.position))
  rows_agree(one, other, job)
}

proof fn offers_agree(one: State, other: State, number: Int, job: Job, a: Offer, b: Offer) {
  require one.jobs.row(number) == job and are_twins_for(number, one, other)
  require a.is_right_for(one, number, job) and b.is_right_for(other, number, job)
  require a.position == b.position
  claim identical(a, b)

  rows_agree(one, other, job)
  spec source = source_at(one, number, a.position)
  exact.answers_agree(source, candidates(one, job), candidates(other, job), a.exact, b.exact)
}
