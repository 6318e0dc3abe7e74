// The record of the matches that each freelancer has been shown. A freelancer is only sent a match
// that's on record, so a save can tell what it was written beside, whatever has changed since.
import ./access
import ./access { JobPass }
import ./consent
import ./lending
import ./matching/ranking { Candidate, Match, Shortlist }
import ./matching/words
import ./state { Fills, Job, Pair, Sentences, Showing, ShowingKey, Showings, ShownMatch, State }

// All that a freelancer has been shown beside one sentence.
pub fn beside(
  showings: Showings,
  number: Int,
  freelancer_id: Str,
  position: Int,
) -> List<ShownMatch> {
  showings.get((number, freelancer_id, position))?.matches else []
}

// All that they've been shown anywhere in the job with this translation's words. A fill may have
// put the whole job on record, so the rest isn't read.
pub fn with_words(
  showings: Showings,
  number: Int,
  freelancer_id: Str,
  translation: Str,
) -> List<ShownMatch> {
  spec wanted = words.fingerprint(translation)
  claim every shown in result {
    wanted is not none and shown.fingerprint == wanted and any position: Int {
      showings.row((number, freelancer_id, position)) is some(showing)
        and showing.matches.has(shown)
    }
  }

  claim every position: Int {
    if wanted is not none and showings.row((number, freelancer_id, position)) is some(showing) {
      every shown in showing.matches { shown.fingerprint != wanted or result.has(shown) }
    }
  }

  fingerprint = words.fingerprint(translation) else return []
  rows = showings.all_with_key(it => it.fingerprint, (number, freelancer_id, fingerprint)).to_list()
  prove every row in rows { showings.row((number, freelancer_id, row.0.2)) == row.1 }
  prove every position: Int {
    if showings.row((number, freelancer_id, position)) is some(showing)
        and any shown in showing.matches { shown.fingerprint == fingerprint } {
      any row in rows { row.1 == showing }
    }
  }

  all = rows.flat_map(row => row.1.matches)
  prove every row in rows {
    every shown in row.1.matches { all.has(shown) }
  }

  all.filter(shown => shown.fingerprint == fingerprint)
}

// ## Putting matches on record

// What the record has to say of a match. Its pair is found by its wording, since a candidate has no
// id for a freelancer to learn anything from.
pub fn entries_for(db: State, pass: JobPass, candidate: Candidate) -> List<ShownMatch> {
  // There's an entry for each pair that the job may use and that the match stands for, and no
  // other.
  claim every entry in result {
    db.pairs.row(entry.pair_id) is some(pair)
      and lends(db, pass.job, pair, candidate)
      and describes(entry, pair)
  }

  claim every id, pair in db.pairs.contents() {
    if lends(db, pass.job, pair, candidate) {
      any entry in result { entry.pair_id == id }
    }
  }

  // Nothing else has a say in them, or in their order.
  claim identical(result[..], entries_among(consent.usable_rows(db, pass.job), pass.job, candidate))

  checksum = state.checksum(candidate.source, candidate.target)
  fingerprint = words.fingerprint(candidate.target)
  var found = List<ShownMatch>()
  for row in db.pairs.all_with_key(it => it.checksum, checksum) {
    invariant every entry in found {
      db.pairs.row(entry.pair_id) is some(pair)
        and lends(db, pass.job, pair, candidate)
        and describes(entry, pair)
    }

    invariant every id, pair in db.pairs.contents() {
      if lends(db, pass.job, pair, candidate) {
        _rest.rows_left().has(id) or any entry in found { entry.pair_id == id }
      }
    }

    invariant is_in_id_order(found)
    invariant every entry in found {
      every id: Text {
        if _rest.rows_left().has(id) { entry.pair_id < id }
      }
    }

    pair = row.value()
    if access.borrow(db, pass, pair) != candidate { continue }
    found.push(ShownMatch { pair_id: row.key(), fingerprint, lender_ids: pair.owner_ids() })
  }

  proof entries_are_fixed(db, pass.job, candidate, found)
  found
}

pub fn entries(db: State, pass: JobPass, shortlist: Shortlist) -> List<ShownMatch> {
  claim are_entries(result, db, pass.job, shortlist)
  claim identical(
    result[..],
    all_entries_among(consent.usable_rows(db, pass.job), pass.job, shortlist),
  )

  shortlist.closest.flat_map(found => entries_for(db, pass, found.candidate))
}

// Leaves out the matches that aren't on record yet.
pub fn recorded_part(
  db: State,
  pass: JobPass,
  shortlist: Shortlist,
  shown: [ShownMatch],
) -> Shortlist {
  claim result.count == shortlist.count
  claim result.closest == with_entries(db, pass.job, shortlist.closest, shown)

  var closest = List<Match>()
  for at, found in shortlist.closest {
    invariant closest == with_entries(db, pass.job, shortlist.closest[..at], shown)

    if is_recorded(db, pass, found.candidate, shown) { closest.push(found) }
  }

  Shortlist { ..shortlist, closest }
}

fn is_recorded(db: State, pass: JobPass, candidate: Candidate, shown: [ShownMatch]) -> Bool {
  claim result == has_entries(db, pass.job, candidate, shown)

  entries_for(db, pass, candidate).all(entry => is_on_record(entry, shown))
}

fn is_on_record(entry: ShownMatch, shown: [ShownMatch]) -> Bool {
  shown.any(it => it.covers(entry))
}

fn add_beside(edit showings: Showings, key: ShowingKey, matches: [ShownMatch]) {
  shown = showings.get(key)?.matches else []
  unrecorded = matches.filter(entry => not is_on_record(entry, shown))
  if unrecorded.is_empty() { return }
  showings.put(key, Showing { matches: shown + unrecorded })
}

// The matches that are about to be shown beside one sentence.
pub data Display { position: Int, matches: List<ShownMatch> }

// Puts these on record. A translation counts as a copy whether it's saved before its original is
// shown, or after.
pub fn show(
  edit showings: Showings,
  edit sentences: Sentences,
  fills: Fills,
  pass: JobPass,
  freelancer_id: Str,
  displays: [Display],
) {
  claim only_adds_for(pass.number, freelancer_id, old showings, showings)
  claim only_gain_lenders(old sentences, sentences, pass.number)
  claim every key: (Int, Int) {
    (old sentences).row(key)?.is_from_memory != true
      or sentences.row(key) == (old sentences).row(key)
  }

  var shown = List<ShownMatch>()
  for Display { position, matches } in displays {
    invariant only_adds_for(pass.number, freelancer_id, old showings, showings)

    add_beside(edit showings, (pass.number, freelancer_id, position), matches)
    shown += beside(showings, pass.number, freelancer_id, position)
  }

  trace_copies(edit sentences, fills, pass, shown)
}

// For a job in which nothing more can be written.
pub fn forget(edit db: State, number: Int) {
  for key in db.showings.all().under(number).keys() { db.showings.remove(key) }
}

// ## Copies

// Those of the matches that have this translation's words.
fn originals(translation: Str, shown: [ShownMatch]) -> List<ShownMatch> {
  fingerprint = words.fingerprint(translation) else return []
  shown.filter(it => it.fingerprint == fingerprint)
}

// Counts each of the job's translations as written beside any of these matches that has its words.
fn trace_copies(edit sentences: Sentences, fills: Fills, pass: JobPass, shown: [ShownMatch]) {
  claim only_gain_lenders(old sentences, sentences, pass.number)
  claim every key: (Int, Int) {
    (old sentences).row(key)?.is_from_memory != true
      or sentences.row(key) == (old sentences).row(key)
  }

  for key in sentences.all().under(pass.number).keys() {
    invariant only_gain_lenders(old sentences, sentences, pass.number)
    invariant every it: (Int, Int) {
      (old sentences).row(it)?.is_from_memory != true
        or sentences.row(it) == (old sentences).row(it)
    }

    var sentence = sentences.get(key) else panic("it has just been found")
    if sentence.is_from_memory { continue }  // It's known where those words came from.
    copied = originals(pass.shown_text(sentence, fills.get(key)).text, shown)
    if copied.is_empty() { continue }
    lending.write_beside(edit sentence, copied)
    sentences.put(key, sentence)
  }
}

// ## What the claims mean

// Whether the record is as it was, but for more that this freelancer has been shown in this job.
pub spec fn only_adds_for(
  number: Int,
  freelancer_id: Str,
  before: Showings,
  after: Showings,
) -> Bool {
  every key: ShowingKey {
    after.row(key) == before.row(key)
      or (key.0 == number
        and key.1 == freelancer_id
        and after.row(key) is some(it)
        and if before.row(key) is some(was) { it.covers(was) })
  }
}

// Whether no translation has changed, nothing has lost a lender, and other jobs are as they were.
pub spec fn only_gain_lenders(before: Sentences, after: Sentences, number: Int) -> Bool {
  every key: (Int, Int) {
    after.row(key) == before.row(key)
      or (key.0 == number
        and before.row(key) is some(was)
        and after.row(key) is some(it)
        and it.keeps_all_of(was))
  }
}

// Whether the job may use the pair, and the candidate stands for it.
pub spec fn lends(db: State, job: Job, pair: Pair, candidate: Candidate) -> Bool {
  opaque

  consent.is_usable(db, pair, job) and access.as_candidate(pair, job) == candidate
}

pub spec fn describes(entry: ShownMatch, pair: Pair) -> Bool {
  opaque

  entry.lender_ids == consent.contributors(pair)
    and entry.fingerprint == words.fingerprint(state.inside(pair.wording).target)
}

// Whether there's an entry for each pair behind the closest matches, and no other.
pub spec fn are_entries(list: [ShownMatch], db: State, job: Job, shortlist: Shortlist) -> Bool {
  (every entry in list {
    db.pairs.row(entry.pair_id) is some(pair)
      and describes(entry, pair)
      and any found in shortlist.closest { lends(db, job, pair, found.candidate) }
  })
    and every found in shortlist.closest {
      every id, pair in db.pairs.contents() {
        if lends(db, job, pair, found.candidate) {
          any entry in list { entry.pair_id == id }
        }
      }
    }
}

pub spec fn with_entries(db: State, job: Job, matches: [Match], shown: [ShownMatch]) -> [Match] {
  matches.filter(found => has_entries(db, job, found.candidate, shown))
}

// Whether the record has the pair behind a match, with its words and all who have a say in it.
pub spec fn has_entries(db: State, job: Job, candidate: Candidate, shown: [ShownMatch]) -> Bool {
  opaque

  every id, pair in db.pairs.contents() {
    if lends(db, job, pair, candidate) {
      any entry in shown { entry.pair_id == id and credits(entry, pair) }
    }
  }
}

spec fn credits(entry: ShownMatch, pair: Pair) -> Bool {
  entry.fingerprint == words.fingerprint(state.inside(pair.wording).target)
    and every id in consent.contributors(pair) { entry.lender_ids.has(id) }
}

// ## The entries depend only on the rows that the job may use

pub spec fn entries_among(rows: [(Text, Pair)], job: Job, candidate: Candidate) -> [ShownMatch] {
  opaque

  rows
    .filter(row => access.as_candidate(row.1, job) == candidate)
    .map(row => entry_for(row.0, row.1))
}

spec fn entry_for(pair_id: Text, pair: Pair) -> ShownMatch {
  opaque

  claim result.pair_id == pair_id

  owners = consent.contributors(pair)
  ShownMatch {
    pair_id,
    fingerprint: words.fingerprint(state.inside(pair.wording).target),
    lender_ids: owners[..min(owners.size, Size.max_items())],  // No real list is longer.
  }
}

pub spec fn all_entries_among(
  rows: [(Text, Pair)],
  job: Job,
  shortlist: Shortlist,
) -> [ShownMatch] {
  shortlist.closest.flat_map(found => entries_among(rows, job, found.candidate))
}

spec fn is_in_id_order(list: [ShownMatch]) -> Bool {
  every j in 0..list.size {
    every i in 0..j { list[i].pair_id < list[j].pair_id }
  }
}

proof fn entries_are_fixed(db: State, job: Job, candidate: Candidate, found: [ShownMatch]) {
  require is_in_id_order(found)
  require every entry in found {
    db.pairs.row(entry.pair_id) is some(pair)
      and lends(db, job, pair, candidate)
      and describes(entry, pair)
  }

  require every id, pair in db.pairs.contents() {
    if lends(db, job, pair, candidate) {
      any entry in found { entry.pair_id == id }
    }
  }

  claim identical(found, entries_among(consent.usable_rows(db, job), job, candidate))

  spec fixed = entries_among(consent.usable_rows(db, job), job, candidate)
  spec rows = consent.usable_rows(db, job)
  spec lent = rows.filter(row => access.as_candidate(row.1, job) == candidate)
  prove identical(fixed, lent.map(row => entry_for(row.0, row.1)))
  prove every j in 0..rows.size {
    every i in 0..j { rows[i].0 < rows[j].0 }
  }

  prove every j in 0..lent.size {
    every i in 0..j { lent[i].0 < lent[j].0 }
  }

  prove is_in_id_order(fixed)
  prove every row in lent {
    db.pairs.row(row.0) == row.1 and lends(db, job, row.1, candidate)
  }

  prove every entry in found {
    db.pairs.row(entry.pair_id) is some(pair)
      and lent.has((entry.pair_id, pair))
      and identical(entry, entry_for(entry.pair_id, pair))
  }

  prove every entry in found { fixed.has(entry) }
  prove every row in lent { found.has(entry_for(row.0, row.1)) }
  prove every entry in fixed { found.has(entry) }
  same_members_sorted(found, fixed, (a, b) => a.pair_id < b.pair_id)
}
