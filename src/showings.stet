// The record of the matches that each freelancer has been shown. A freelancer is only sent a match
// that's on record, so a save can tell what it was written beside, whatever has changed since.
import ./access
import ./access { JobPass }
import ./lending
import ./matching/ranking { Candidate, Shortlist }
import ./matching/words
import ./state { Showing, ShownMatch, State }

// All that a freelancer has been shown beside one sentence.
pub fn beside(db: State, number: Int, freelancer_id: Str, position: Int) -> List<ShownMatch> {
  db.showings.get((number, freelancer_id, position))?.matches else []
}

// All that they've been shown anywhere in the job.
pub fn in_job(db: State, number: Int, freelancer_id: Str) -> List<ShownMatch> {
  db.showings.all().under((number, freelancer_id)).values().flat_map(showing => showing.matches)
}

// Those of the matches that have this translation's words.
pub fn originals(translation: Str, shown: [ShownMatch]) -> List<ShownMatch> {
  fingerprint = words.fingerprint(translation) else return []
  shown.filter(it => it.fingerprint == fingerprint)
}

// Counts each of the job's translations as written beside any of these matches that has its words.
pub fn trace_copies(edit db: State, pass: JobPass, shown: [ShownMatch]) {
  for key in db.sentences.all().under(pass.number).keys() {
    var sentence = db.sentences.get(key) else panic("it has just been found")
    copied = originals(pass.read(sentence.translation).text, shown)
    if copied.is_empty() { continue }
    lending.write_beside(edit sentence, copied)
    db.sentences.put(key, sentence)
  }
}

// What the record has to say of a match. Its pair is found by its wording, since a candidate has no
// id for a freelancer to learn anything from.
fn entries_for(db: State, pass: JobPass, candidate: Candidate) -> List<ShownMatch> {
  checksum = state.checksum(candidate.source, candidate.target)
  fingerprint = words.fingerprint(candidate.target)
  var found = List<ShownMatch>()
  for row in db.pairs.all_with_key(it => it.checksum, checksum) {
    pair = row.value()
    if access.borrow(db, pass, pair) != candidate { continue }
    found.push(ShownMatch { pair_id: row.key(), fingerprint, lender_ids: pair.owner_ids() })
  }

  found
}

pub fn entries(db: State, pass: JobPass, shortlist: Shortlist) -> List<ShownMatch> {
  shortlist.closest.flat_map(found => entries_for(db, pass, found.candidate))
}

// Leaves out the matches that aren't on record yet.
pub fn recorded_part(
  db: State,
  pass: JobPass,
  shortlist: Shortlist,
  shown: [ShownMatch],
) -> Shortlist {
  closest = shortlist.closest.filter(found => {
    entries_for(db, pass, found.candidate).all(entry => is_on_record(entry, shown))
  })

  Shortlist { ..shortlist, closest }
}

fn is_on_record(entry: ShownMatch, shown: [ShownMatch]) -> Bool {
  shown.any(it => it.covers(entry))
}

pub fn record(
  edit db: State,
  pass: JobPass,
  freelancer_id: Str,
  position: Int,
  shortlist: Shortlist,
) {
  shown = beside(db, pass.number, freelancer_id, position)
  unrecorded = entries(db, pass, shortlist).filter(entry => not is_on_record(entry, shown))
  if unrecorded.is_empty() { return }
  db.showings.put((pass.number, freelancer_id, position), Showing { matches: shown + unrecorded })
}

// For a job in which nothing more can be written.
pub fn forget(edit db: State, number: Int) {
  for key in db.showings.all().under(number).keys() { db.showings.remove(key) }
}
