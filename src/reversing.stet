// Gives a client its own pairs the other way round, for its jobs in the other direction.
import server/backend { Staff, Tx }
import server/private_rows { Private }
import ../share/languages { Languages }
import ../share/limits { max_reversed_pairs }
import ./access
import ./clients
import ./lineage
import ./state { Pair, SourceText, State, Wording }

// Each of the client's pairs in the chosen direction is in one of these. Another press would add
// those that are `left`.
pub data Outcome { added: Int = 0, already_there: Int = 0, too_long: Int = 0, left: Int = 0 }

// `languages` are those of the pairs that the client has. The oldest are reversed first.
export mutation add(
  manager: Staff,
  edit db: State,
  edit tx: Tx,
  client_id: Text,
  languages: Languages,
) -> Outcome {
  _ = clients.find(db, client_id)
  var outcome = Outcome {}
  for id in db.pairs.all_with_key(it => it.client, client_id).keys() {
    original = db.pairs.get(id) else panic("it has just been found")
    if original.languages != languages { continue }
    reversed = reverse_of(manager, original) else {
      outcome.too_long += 1
      continue
    }

    if is_in_memory(manager, db, reversed) {
      outcome.already_there += 1
    } else if outcome.added == max_reversed_pairs {
      outcome.left += 1
    } else {
      new_id = tx.new_id()
      db.pairs.insert(new_id, reversed)
      lineage.record(edit db, new_id, [id])
      outcome.added += 1
    }
  }

  outcome
}

// Gives none if the translation is too long for a sentence. As with any pair that came of another,
// the original's own client is a lender too, in case the new pair is moved.
fn reverse_of(manager: Staff, original: Pair) -> Pair? {
  Wording { source, target } = access.read_as_manager(manager, original.wording)
  wording = Wording { source: try SourceText.of(target), target: source }
  Pair {
    languages: Languages { source: original.languages.target, target: original.languages.source },
    wording: Private(original.client_id(), wording),
    lender_ids: original.owner_ids(),
  }
}

// Whether the pair's client has those words in those languages.
fn is_in_memory(manager: Staff, db: State, pair: Pair) -> Bool {
  Wording { source, target } = access.read_as_manager(manager, pair.wording)
  for row in db.pairs.all_with_key(it => it.checksum, state.checksum(source, target)) {
    saved = row.value()
    if saved.languages == pair.languages and saved.wording == pair.wording { return true }
  }

  false
}
