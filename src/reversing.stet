// Gives a client its own pairs the other way round, for its jobs in the other direction.
import server/backend { Staff, Tx }
import server/private_rows { Private }
import ../share/languages { Languages }
import ../share/limits { max_reversed_pairs }
import ./access
import ./clients
import ./consent
import ./lineage
import ./memory { are_same_pair }
import ./state { Job, Pair, SourceText, State, Wording }

// Each of the client's pairs in the chosen direction is in one of these. Another press would add
// those that are `left`.
pub data Outcome { added: Int = 0, already_there: Int = 0, too_long: Int = 0, left: Int = 0 }

// `languages` are those of the pairs that the client has. The oldest are reversed first.
export mutation add(
  manager: Staff,
  edit db: State,
  edit tx: Tx,
  client_id: Text,
  languages: Languages,
) -> Outcome {
  // No pair that was there changes, and the client gets none that it has already.
  claim only_adds_missing(old db, db)

  // Each new pair is the reverse of one that was chosen, and is on record as coming of it.
  claim only_adds_reverses(old db, db, client_id, languages)
  claim keeps_descents(old db, db)

  // A job that's barred from a client's words doesn't get them by way of a new pair.
  claim every id, pair in db.pairs.contents() {
    (old db).pairs.row(id) is not none or any _, original in (old db).pairs.contents() {
      has_wording_reversed(pair, original) and every job: Job {
        consent.is_forbidden(db, pair, job) == consent.is_forbidden(db, original, job)
      }
    }
  }

  // Only a full press leaves any. Once none is left, each that fits has its reverse.
  claim if succeeds {
    result.added <= 5_000 and (result.left == 0 or result.added == 5_000)
  }

  claim if succeeds and result.left == 0 {
    every _, original in (old db).pairs.contents() {
      if is_chosen(original, client_id, languages) { is_dealt_with(db, original) }
    }
  }

  _ = clients.find(db, client_id)
  var outcome = Outcome {}
  ids = db.pairs.all_with_key(it => it.client, client_id).keys()
  prove every id in ids { db.pairs.row(id)?.wording.owner == client_id }
  prove every id, pair in db.pairs.contents() { pair.wording.owner != client_id or ids.has(id) }
  for at, id in ids {
    invariant only_adds_missing(old db, db) and keeps_descents(old db, db)
    invariant only_adds_reverses(old db, db, client_id, languages)
    invariant outcome.left >= 0 and every done in ids[..at] {
      if outcome.left == 0 and (old db).pairs.row(done) is some(it) and it.languages == languages {
        is_dealt_with(db, it)
      }
    }

    original = db.pairs.get(id) else panic("it has just been found")
    prove (old db).pairs.row(id) == original
    if original.languages != languages { continue }
    reversed = reverse_of(manager, original) else {
      outcome.too_long += 1
      continue
    }

    if memory.has_pair(manager, db, reversed) {
      outcome.already_there += 1
    } else if outcome.added == max_reversed_pairs {
      outcome.left += 1
    } else {
      new_id = tx.new_id()
      spec earlier = db
      db.pairs.insert(new_id, reversed)
      lineage.add_parents(edit db, new_id, [id])
      proof stay_dealt_with(earlier, db, new_id)
      proof one_more_reverse(old db, earlier, db, id, new_id, client_id, languages)
      outcome.added += 1
    }
  }

  proof reverses_have_same_terms(db)
  outcome
}

// Gives none if the translation is too long for a sentence. As with any pair that came of another,
// the original's own client is a lender too, in case the new pair is moved.
fn reverse_of(manager: Staff, original: Pair) -> Pair? {
  claim (result is none) == is_too_long(original)
  claim if result is some(pair) { is_reverse(pair, original) }

  Wording { source, target } = access.read_as_manager(manager, original.wording)
  wording = Wording { source: try SourceText.of(target), target: source }
  Pair {
    languages: Languages { source: original.languages.target, target: original.languages.source },
    wording: Private(original.client_id(), wording),
    lender_ids: original.owner_ids(),
  }
}

// ## What the claims mean

spec fn is_chosen(pair: Pair, client_id: Str, languages: Languages) -> Bool {
  pair.wording.owner == client_id and pair.languages == languages
}

spec fn is_too_long(pair: Pair) -> Bool { state.inside(pair.wording).target.char_count() > 1_000 }

spec fn has_wording_reversed(pair: Pair, original: Pair) -> Bool {
  (said, was) = (state.inside(pair.wording), state.inside(original.wording))
  pair.wording.owner == original.wording.owner
    and pair.languages.source == original.languages.target
    and pair.languages.target == original.languages.source
    and said.source == was.target
    and said.target == was.source
}

spec fn is_reverse(pair: Pair, original: Pair) -> Bool {
  has_wording_reversed(pair, original) and pair.lender_ids == consent.contributors(original)
}

spec fn is_dealt_with(db: State, original: Pair) -> Bool {
  is_too_long(original)
    or any _, pair in db.pairs.contents() { has_wording_reversed(pair, original) }
}

spec fn only_adds_missing(before: State, after: State) -> Bool {
  every id: Text {
    after.pairs.row(id) == before.pairs.row(id)
      or (before.pairs.row(id) is none
        and after.pairs.row(id) is some(added)
        and every other_id, other in after.pairs.contents() {
          other_id == id or not are_same_pair(other, added)
        })
  }
}

spec fn keeps_descents(before: State, after: State) -> Bool {
  every key: (Text, Text) {
    before.descents.row(key) is none or after.descents.row(key) is not none
  }
}

spec fn only_adds_reverses(
  before: State,
  after: State,
  client_id: Str,
  languages: Languages,
) -> Bool {
  every id, _ in after.pairs.contents() {
    before.pairs.row(id) is not none or is_new_reverse(before, after, id, client_id, languages)
  }
}

spec fn is_new_reverse(
  before: State,
  after: State,
  id: Text,
  client_id: Str,
  languages: Languages,
) -> Bool {
  after.pairs.row(id) is some(pair) and any original_id, original in before.pairs.contents() {
    is_chosen(original, client_id, languages)
      and is_reverse(pair, original)
      and after.descents.row((original_id, id)) is not none
  }
}

proof fn stay_dealt_with(earlier: State, db: State, new_id: Str) {
  require earlier.pairs.row(new_id) is none and db.pairs.differs_only_at(earlier.pairs, new_id)
  claim every pair: Pair {
    if is_dealt_with(earlier, pair) { is_dealt_with(db, pair) }
  }
}

proof fn one_more_reverse(
  before: State,
  earlier: State,
  db: State,
  id: Text,
  new_id: Text,
  client_id: Str,
  languages: Languages,
) {
  require only_adds_reverses(before, earlier, client_id, languages)
  require earlier.pairs.row(new_id) is none and db.pairs.differs_only_at(earlier.pairs, new_id)
  require before.pairs.row(id) is some(original)
    and is_chosen(original, client_id, languages)
    and db.pairs.row(new_id) is some(added)
    and is_reverse(added, original)
  require every key: (Text, Text) {
    if key == (id, new_id) or earlier.descents.row(key) is not none {
      db.descents.row(key) is not none
    }
  }

  claim only_adds_reverses(before, db, client_id, languages)
  claim before.pairs.row(id) is some(original) and is_dealt_with(db, original)

  prove is_new_reverse(before, db, new_id, client_id, languages)
  prove every other: Text {
    if is_new_reverse(before, earlier, other, client_id, languages) {
      is_new_reverse(before, db, other, client_id, languages)
    }
  }
}

proof fn reverses_have_same_terms(db: State) {
  claim every pair: Pair, original: Pair, job: Job {
    if is_reverse(pair, original) {
      consent.is_forbidden(db, pair, job) == consent.is_forbidden(db, original, job)
    }
  }
}
