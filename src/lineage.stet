// Which translations came of which pairs, so that a pair's new client can be given a say in them.
import ./lending
import ./state { Descent, Showing, ShowingKey, State }

// Records the pairs that a new one was written beside.
pub fn add_parents(edit db: State, id: Str, parent_ids: [Text]) {
  claim every key: (Text, Text) {
    (db.descents.row(key) is not none)
      == ((old db).descents.row(key) is not none or (key.1 == id and parent_ids.has(key.0)))
  }

  for parent_id in parent_ids { db.descents.put((parent_id, id), Descent {}) }
}

// Makes a pair's new client a lender of all that was written beside it, or beside those, and so on.
// That takes in the matches on record, since a translation of one may yet be saved.
pub fn follow_move(edit db: State, moved_id: Text, client_id: Text) {
  // The pair's descendants gain that lender, and no other pair changes.
  claim every id: Text {
    if id != moved_id
        and family_of(old db, moved_id).has(id)
        and (old db).pairs.row(id) is not none {
      db.pairs.row(id) is some(pair) and pair.lender_ids.has(client_id)
    } else {
      db.pairs.row(id) == (old db).pairs.row(id)
    }
  }

  claim only_adds_to_showings(old db, db)

  family = family_of(db, moved_id)
  for id in family {
    invariant every other: Text {
      if other != moved_id
          and family.has(other)
          and not _rest.has(other)
          and (old db).pairs.row(other) is not none {
        db.pairs.row(other) is some(pair) and pair.lender_ids.has(client_id)
      } else {
        db.pairs.row(other) == (old db).pairs.row(other)
      }
    }

    if id == moved_id { continue }
    _ = db.pairs.update(id, pair => lending.add_ids(edit pair.lender_ids, [client_id]))
  }

  for id in family {
    for key in db.sentences.all_with_key(it => it.pair, id).keys() {
      _ = db.sentences.update(key, it => lending.add_ids(edit it.lender_ids, [client_id]))
    }
  }

  for id in family {
    invariant only_adds_to_showings(old db, db)

    for key in db.showings.all_with_key(it => it.pair, id).keys() {
      invariant only_adds_to_showings(old db, db)

      _ = db.showings.update(key, showing => add_lender(edit showing, id, client_id))
    }
  }
}

spec fn only_adds_to_showings(before: State, after: State) -> Bool {
  every key: ShowingKey {
    match (before.showings.row(key), after.showings.row(key)) {
      (some(was), some(showing)) => showing.covers(was) and showing.matches.size == was.matches.size
      (was, showing) => was is none and showing is none
    }
  }
}

fn add_lender(edit showing: Showing, pair_id: Str, client_id: Text) {
  claim showing.covers(old showing) and showing.matches.size == old showing.matches.size

  for at in 0..showing.matches.size {
    invariant showing.covers(old showing) and showing.matches.size == old showing.matches.size

    edit shown = showing.matches[at]
    if shown.pair_id == pair_id { lending.add_ids(edit shown.lender_ids, [client_id]) }
  }
}

// A pair's id and those of all its descendants, including any that have been deleted.
fn family_of(db: State, id: Text) -> Set<Text> {
  claim result.has(id)
  claim every parent_id: Text, child_id: Text {
    if result.has(parent_id) and db.descents.row((parent_id, child_id)) is not none {
      result.has(child_id)
    }
  }

  // Nobody else is in it.
  claim every member in result {
    member == id or any parent_id in result { db.descents.row((parent_id, member)) is not none }
  }

  var family = Set.of([id]), done: Size = 0
  while done < family.size {
    invariant family.has(id) and done <= family.size
    invariant every at in 0..done {
      every child_id: Text {
        if db.descents.row((family.key_at(at), child_id)) is not none { family.has(child_id) }
      }
    }

    invariant every member in family {
      member == id or any parent_id in family { db.descents.row((parent_id, member)) is not none }
    }

    family.extend(children_of(db, family.key_at(done)))
    done += 1
  }

  family
}

fn children_of(db: State, id: Str) -> List<Text> {
  claim every child_id: Text {
    result.has(child_id) == (db.descents.row((id, child_id)) is not none)
  }

  db.descents.all().under(id).keys().map(key => key.1)
}
