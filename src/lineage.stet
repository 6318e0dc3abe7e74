// Which translations came of which pairs, so that a pair's new client can be given a say in them.
import ./lending
import ./state { Descent, State }

// Records the pairs that a new one was written beside.
pub fn record(edit db: State, id: Str, parent_ids: [Text]) {
  for parent_id in parent_ids { db.descents.put((parent_id, id), Descent {}) }
}

// Makes a pair's new client a lender of all that was written beside it, or beside those, and so on.
// That takes in the matches on record, since a translation of one may yet be saved.
pub fn follow_move(edit db: State, moved_id: Text, client_id: Text) {
  family = family_of(db, moved_id)
  for id in family {
    if id != moved_id {
      _ = db.pairs.update(id, pair => lending.add_ids(edit pair.lender_ids, [client_id]))
    }

    for key in db.sentences.all_with_key(it => it.pair, id).keys() {
      _ = db.sentences.update(key, it => lending.add_ids(edit it.lender_ids, [client_id]))
    }

    for key in db.showings.all_with_key(it => it.pair, id).keys() {
      _ = db.showings.update(key, showing => {
        for edit shown in showing.matches {
          if shown.pair_id == id { lending.add_ids(edit shown.lender_ids, [client_id]) }
        }
      })
    }
  }
}

// A pair's id and those of all its descendants, including any that have been deleted.
fn family_of(db: State, id: Text) -> Set<Text> {
  var family = Set.of([id]), done: Size = 0
  while done < family.size {
    parent_id = copy family.key_at(done)
    for (_, child_id) in db.descents.all().under(parent_id).keys() { family.add(child_id) }
    done += 1
  }

  family
}
