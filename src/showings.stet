// The record of the matches that each freelancer has been shown. A freelancer is only sent a match
// that's on record, so a save can tell what it was written beside, whatever has changed since.
import ./access
import ./access { JobPass }
import ./consent
import ./lending
import ./matching/ranking { Candidate, Match, Shortlist }
import ./matching/words
import ./state { Job, Pair, Showing, ShownMatch, State }

// All that a freelancer has been shown beside one sentence.
pub fn beside(db: State, number: Int, freelancer_id: Str, position: Int) -> List<ShownMatch> {
  db.showings.get((number, freelancer_id, position))?.matches else []
}

// All that they've been shown anywhere in the job.
pub fn in_job(db: State, number: Int, freelancer_id: Str) -> List<ShownMatch> {
  claim every shown: ShownMatch {
    result.has(shown) == any position: Int {
      db.showings.row((number, freelancer_id, position)) is some(showing)
        and showing.matches.has(shown)
    }
  }

  rows = db.showings.all().under((number, freelancer_id)).to_list()
  prove every row in rows { db.showings.row((number, freelancer_id, row.0.2)) == row.1 }
  prove every position: Int {
    if db.showings.row((number, freelancer_id, position)) is some(showing) {
      any row in rows { row.1 == showing }
    }
  }

  rows.flat_map(row => row.1.matches)
}

// ## Putting matches on record

// What the record has to say of a match. Its pair is found by its wording, since a candidate has no
// id for a freelancer to learn anything from.
fn entries_for(db: State, pass: JobPass, candidate: Candidate) -> List<ShownMatch> {
  // There's an entry for each pair that the job may use and that the match stands for, and no
  // other.
  claim every entry in result {
    db.pairs.row(entry.pair_id) is some(pair)
      and lends(db, pass.job, pair, candidate)
      and describes(entry, pair)
  }

  claim every id, pair in db.pairs.contents() {
    if lends(db, pass.job, pair, candidate) {
      any entry in result { entry.pair_id == id }
    }
  }

  checksum = state.checksum(candidate.source, candidate.target)
  fingerprint = words.fingerprint(candidate.target)
  var found = List<ShownMatch>()
  for row in db.pairs.all_with_key(it => it.checksum, checksum) {
    invariant every entry in found {
      db.pairs.row(entry.pair_id) is some(pair)
        and lends(db, pass.job, pair, candidate)
        and describes(entry, pair)
    }

    invariant every id, pair in db.pairs.contents() {
      if lends(db, pass.job, pair, candidate) {
        _rest.rows_left().has(id) or any entry in found { entry.pair_id == id }
      }
    }

    pair = row.value()
    if access.borrow(db, pass, pair) != candidate { continue }
    found.push(ShownMatch { pair_id: row.key(), fingerprint, lender_ids: pair.owner_ids() })
  }

  found
}

pub fn entries(db: State, pass: JobPass, shortlist: Shortlist) -> List<ShownMatch> {
  claim are_entries(result, db, pass.job, shortlist)

  shortlist.closest.flat_map(found => entries_for(db, pass, found.candidate))
}

// Leaves out the matches that aren't on record yet.
pub fn recorded_part(
  db: State,
  pass: JobPass,
  shortlist: Shortlist,
  shown: [ShownMatch],
) -> Shortlist {
  claim result.count == shortlist.count
  claim result.closest == with_entries(db, pass.job, shortlist.closest, shown)

  var closest = List<Match>()
  for at, found in shortlist.closest {
    invariant closest == with_entries(db, pass.job, shortlist.closest[..at], shown)

    if is_recorded(db, pass, found.candidate, shown) { closest.push(found) }
  }

  Shortlist { ..shortlist, closest }
}

fn is_recorded(db: State, pass: JobPass, candidate: Candidate, shown: [ShownMatch]) -> Bool {
  claim result == has_entries(db, pass.job, candidate, shown)

  entries_for(db, pass, candidate).all(entry => is_on_record(entry, shown))
}

fn is_on_record(entry: ShownMatch, shown: [ShownMatch]) -> Bool {
  shown.any(it => it.covers(entry))
}

pub fn record(
  edit db: State,
  pass: JobPass,
  freelancer_id: Str,
  position: Int,
  shortlist: Shortlist,
) {
  shown = beside(db, pass.number, freelancer_id, position)
  unrecorded = entries(db, pass, shortlist).filter(entry => not is_on_record(entry, shown))
  if unrecorded.is_empty() { return }
  db.showings.put((pass.number, freelancer_id, position), Showing { matches: shown + unrecorded })
}

// For a job in which nothing more can be written.
pub fn forget(edit db: State, number: Int) {
  for key in db.showings.all().under(number).keys() { db.showings.remove(key) }
}

// ## Copies

// Those of the matches that have this translation's words.
pub fn originals(translation: Str, shown: [ShownMatch]) -> List<ShownMatch> {
  fingerprint = words.fingerprint(translation) else return []
  shown.filter(it => it.fingerprint == fingerprint)
}

// Counts each of the job's translations as written beside any of these matches that has its words.
pub fn trace_copies(edit db: State, pass: JobPass, shown: [ShownMatch]) {
  claim every key: (Int, Int) {
    key.0 == pass.number or db.sentences.row(key) == (old db).sentences.row(key)
  }

  for key in db.sentences.all().under(pass.number).keys() {
    var sentence = db.sentences.get(key) else panic("it has just been found")
    copied = originals(pass.read(sentence.translation).text, shown)
    if copied.is_empty() { continue }
    lending.write_beside(edit sentence, copied)
    db.sentences.put(key, sentence)
  }
}

// ## What the claims mean

// Whether the job may use the pair, and the candidate stands for it.
pub spec fn lends(db: State, job: Job, pair: Pair, candidate: Candidate) -> Bool {
  opaque

  consent.is_usable(db, pair, job) and access.as_candidate(pair, job) == candidate
}

pub spec fn describes(entry: ShownMatch, pair: Pair) -> Bool {
  opaque

  entry.lender_ids == consent.contributors(pair)
    and entry.fingerprint == words.fingerprint(state.inside(pair.wording).target)
}

// Whether there's an entry for each pair behind the closest matches, and no other.
pub spec fn are_entries(list: [ShownMatch], db: State, job: Job, shortlist: Shortlist) -> Bool {
  (every entry in list {
    db.pairs.row(entry.pair_id) is some(pair)
      and describes(entry, pair)
      and any found in shortlist.closest { lends(db, job, pair, found.candidate) }
  })
    and every found in shortlist.closest {
      every id, pair in db.pairs.contents() {
        if lends(db, job, pair, found.candidate) {
          any entry in list { entry.pair_id == id }
        }
      }
    }
}

pub spec fn with_entries(db: State, job: Job, matches: [Match], shown: [ShownMatch]) -> [Match] {
  matches.filter(found => has_entries(db, job, found.candidate, shown))
}

// Whether the record has the pair behind a match, with its words and all who have a say in it.
pub spec fn has_entries(db: State, job: Job, candidate: Candidate, shown: [ShownMatch]) -> Bool {
  opaque

  every id, pair in db.pairs.contents() {
    if lends(db, job, pair, candidate) {
      any entry in shown { entry.pair_id == id and credits(entry, pair) }
    }
  }
}

spec fn credits(entry: ShownMatch, pair: Pair) -> Bool {
  entry.fingerprint == words.fingerprint(state.inside(pair.wording).target)
    and every id in consent.contributors(pair) { entry.lender_ids.has(id) }
}
