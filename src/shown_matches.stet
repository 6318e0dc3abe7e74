// The record of the matches that each freelancer has been shown, which is the table `db.showings`.
// A freelancer is only sent a match that's on record, so a save can tell what it was written
// beside, whatever has changed since.
part shown_matches_rules

import ./access
import ./access { JobPass }
import ./consent
import ./lending
import ./matching/ranking { Candidate, Match, Shortlist }
import ./matching/words
import ./state { Fills, Job, Pair, Sentences, Showing, ShowingKey, Showings, ShownMatch, State }

// ## What the record keeps of a match

// A match's pair is found by its wording, since a candidate has no id for a freelancer to learn
// anything from.
pub fn of_candidate(db: State, pass: JobPass, candidate: Candidate) -> List<ShownMatch> {
  // There's one for each pair that the job may use and that the match stands for, and no other.
  claim every shown in result {
    db.pairs.row(shown.pair_id) is some(pair)
      and lends(db, pass.job, pair, candidate)
      and describes(shown, pair)
  }

  claim every id, pair in db.pairs.contents() {
    if lends(db, pass.job, pair, candidate) {
      any shown in result { shown.pair_id == id }
    }
  }

  // Nothing else has a say in them, or in their order.
  claim identical(
    result[..],
    of_candidate_among(consent.usable_rows(db, pass.job), pass.job, candidate),
  )

  checksum = state.checksum(candidate.source, candidate.target)
  fingerprint = words.fingerprint(candidate.target)
  var found = List<ShownMatch>()
  for row in db.pairs.all_with_key(it => it.checksum, checksum) {
    invariant every shown in found {
      db.pairs.row(shown.pair_id) is some(pair)
        and lends(db, pass.job, pair, candidate)
        and describes(shown, pair)
    }

    invariant every id, pair in db.pairs.contents() {
      if lends(db, pass.job, pair, candidate) {
        _rest.rows_left().has(id) or any shown in found { shown.pair_id == id }
      }
    }

    invariant is_in_id_order(found)
    invariant every shown in found {
      every id: Text {
        if _rest.rows_left().has(id) { shown.pair_id < id }
      }
    }

    pair = row.value()
    if access.borrow(db, pass, pair) != candidate { continue }
    found.push(ShownMatch { pair_id: row.key(), fingerprint, lender_ids: pair.owner_ids() })
  }

  proof depend_on_usable_rows_alone(db, pass.job, candidate, found)
  found
}

// The same for each of a sentence's closest matches.
pub fn of_shortlist(db: State, pass: JobPass, shortlist: Shortlist) -> List<ShownMatch> {
  claim stand_for(result, db, pass.job, shortlist)
  claim identical(
    result[..],
    of_shortlist_among(consent.usable_rows(db, pass.job), pass.job, shortlist),
  )

  shortlist.closest.flat_map(found => of_candidate(db, pass, found.candidate))
}

// ## Reading the record

// All that a freelancer has been shown beside one sentence.
pub fn beside(
  showings: Showings,
  number: Int,
  freelancer_id: Str,
  position: Int,
) -> List<ShownMatch> {
  showings.get((number, freelancer_id, position))?.matches else []
}

// Leaves out the matches that aren't on record yet.
pub fn recorded_part(
  db: State,
  pass: JobPass,
  shortlist: Shortlist,
  recorded: [ShownMatch],
) -> Shortlist {
  claim result.count == shortlist.count
  claim result.closest == recorded_matches(db, pass.job, shortlist.closest, recorded)

  var closest = List<Match>()
  for at, found in shortlist.closest {
    invariant closest == recorded_matches(db, pass.job, shortlist.closest[..at], recorded)

    if is_recorded(db, pass, found.candidate, recorded) { closest.push(found) }
  }

  Shortlist { ..shortlist, closest }
}

fn is_recorded(db: State, pass: JobPass, candidate: Candidate, recorded: [ShownMatch]) -> Bool {
  claim result == is_on_record(db, pass.job, candidate, recorded)

  of_candidate(db, pass, candidate).all(shown => is_covered(shown, recorded))
}

fn is_covered(shown: ShownMatch, recorded: [ShownMatch]) -> Bool {
  recorded.any(it => it.covers(shown))
}

// ## Changing the record

// The matches that are about to be shown beside one sentence.
pub data Display { position: Int, matches: List<ShownMatch> }

// Puts these on record. A translation counts as a copy whether it's saved before its original is
// shown, or after.
pub fn show(
  edit showings: Showings,
  edit sentences: Sentences,
  fills: Fills,
  pass: JobPass,
  freelancer_id: Str,
  displays: [Display],
) {
  claim only_adds_for(pass.number, freelancer_id, old showings, showings)
  claim only_gain_lenders(old sentences, sentences, pass.number)
  claim every key: (Int, Int) {
    (old sentences).row(key)?.is_from_memory != true
      or sentences.row(key) == (old sentences).row(key)
  }

  var shown = List<ShownMatch>()
  for Display { position, matches } in displays {
    invariant only_adds_for(pass.number, freelancer_id, old showings, showings)

    add_beside(edit showings, (pass.number, freelancer_id, position), matches)
    shown += beside(showings, pass.number, freelancer_id, position)
  }

  trace_copies(edit sentences, fills, pass, shown)
}

fn add_beside(edit showings: Showings, key: ShowingKey, matches: [ShownMatch]) {
  recorded = showings.get(key)?.matches else []
  unrecorded = matches.filter(shown => not is_covered(shown, recorded))
  if unrecorded.is_empty() { return }
  showings.put(key, Showing { matches: recorded + unrecorded })
}

// For a job in which nothing more can be written.
pub fn forget(edit db: State, number: Int) {
  for key in db.showings.all().under(number).keys() { db.showings.remove(key) }
}

// ## Copies, which have a match's words but for case and punctuation

// All that a freelancer has been shown anywhere in the job with this translation's words. A fill
// may have put the whole job on record, so the rest isn't read.
pub fn with_same_words(
  showings: Showings,
  number: Int,
  freelancer_id: Str,
  translation: Str,
) -> List<ShownMatch> {
  spec wanted = words.fingerprint(translation)
  claim every shown in result {
    wanted is not none and shown.fingerprint == wanted and any position: Int {
      showings.row((number, freelancer_id, position)) is some(showing)
        and showing.matches.has(shown)
    }
  }

  claim every position: Int {
    if wanted is not none and showings.row((number, freelancer_id, position)) is some(showing) {
      every shown in showing.matches { shown.fingerprint != wanted or result.has(shown) }
    }
  }

  fingerprint = words.fingerprint(translation) else return []
  rows = showings.all_with_key(it => it.fingerprint, (number, freelancer_id, fingerprint)).to_list()
  prove every row in rows { showings.row((number, freelancer_id, row.0.2)) == row.1 }
  prove every position: Int {
    if showings.row((number, freelancer_id, position)) is some(showing)
        and any shown in showing.matches { shown.fingerprint == fingerprint } {
      any row in rows { row.1 == showing }
    }
  }

  all = rows.flat_map(row => row.1.matches)
  prove every row in rows {
    every shown in row.1.matches { all.has(shown) }
  }

  all.filter(shown => shown.fingerprint == fingerprint)
}

// Those of the matches that have this translation's words.
fn originals(translation: Str, shown: [ShownMatch]) -> List<ShownMatch> {
  fingerprint = words.fingerprint(translation) else return []
  shown.filter(it => it.fingerprint == fingerprint)
}

// Counts each of the job's translations as written beside any of these matches that has its words.
fn trace_copies(edit sentences: Sentences, fills: Fills, pass: JobPass, shown: [ShownMatch]) {
  claim only_gain_lenders(old sentences, sentences, pass.number)
  claim every key: (Int, Int) {
    (old sentences).row(key)?.is_from_memory != true
      or sentences.row(key) == (old sentences).row(key)
  }

  for key in sentences.all().under(pass.number).keys() {
    invariant only_gain_lenders(old sentences, sentences, pass.number)
    invariant every it: (Int, Int) {
      (old sentences).row(it)?.is_from_memory != true
        or sentences.row(it) == (old sentences).row(it)
    }

    var sentence = sentences.get(key) else panic("it has just been found")
    if sentence.is_from_memory { continue }  // It's known where those words came from.
    copied = originals(pass.shown_text(sentence, fills.get(key)).text, shown)
    if copied.is_empty() { continue }
    lending.write_beside(edit sentence, copied)
    sentences.put(key, sentence)
  }
}
