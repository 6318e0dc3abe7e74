// The managers' view of the memory: every pair, to search, add, correct or delete.
import calls { Edit, Seen }
import fields
import text_search
import unicode
import extra/data_table { Query, ServerPage }
import server/backend { Staff, Tx }
import server/private_rows { Private }
import ../share/languages { Languages }
import ../share/limits { PastedRows }
import ../share/pasting
import ./access
import ./clients
import ./autofill
import ./lineage
import ./state { Pair, SourceText, State, TargetText, Wording }

// What a manager enters for a pair.
pub data Entry { client_id: Text, languages: Languages, source: SourceText, target: TargetText }

fn Entry.new(manager: Staff, pair: Pair) -> Entry {
  Wording { source, target } = access.read_as_manager(manager, pair.wording)
  Entry { client_id: pair.client_id(), languages: pair.languages, source, target }
}

// A stray space would keep a pair from being an exact match, and hide that it's a repeat.
fn Entry.trimmed(self) -> Entry {
  Entry { ..self, source: unicode.trim(@source), target: unicode.trim(@target) }
}

pub fn Entry.to_pair(self, take lender_ids: List<Text> = []) -> Pair {
  wording = Wording { source: @source, target: @target }
  Pair { languages: @languages, wording: Private(@client_id, wording), lender_ids }
}

pub data ShownPair { key id: Text, entry: Entry }
pub data ListedPair { pair: ShownPair, client_name: Text, lender_names: List<Text> }
pub ListedPair is fields.Fields

// Gives one page of the pairs that fit a search, newest first.
export query list(manager: Staff, db: State, query: Query) -> ServerPage<ListedPair> {
  (search_words, client_ids) = (query.search_words(), query.filter_values("client"))

  // Only the page's own pairs are copied, since all that fit may be more than a request can hold.
  var found_ids = List<Text>()
  for row in db.pairs.all().reversed() {
    entry = Entry(manager, row.value())
    if not client_ids.is_empty() and not client_ids.has(entry.client_id) { continue }
    if search_words.all(word => entry.mentions(word)) { found_ids.push(row.key()) }
  }

  page = query.page_of(found_ids)
  rows = page.rows.map(id => ListedPair(manager, db, id))
  ServerPage { rows, total: page.total, query: page.query }
}

fn ListedPair.new(manager: Staff, db: State, id: Str) -> ListedPair {
  pair = db.pairs.get(id) else panic("it has just been found")
  ListedPair {
    pair: ShownPair { id, entry: Entry(manager, pair) },
    client_name: clients.name_of(db, pair.client_id()),
    lender_names: clients.names_of(db, pair.other_lender_ids()),
  }
}

fn Entry.mentions(self, word: Str) -> Bool {
  text_search.contains(@source, word) or text_search.contains(@target, word)
}

// Gives none once the pair has been deleted.
export query entry(manager: Staff, db: State, id: Text) -> Entry? {
  db.pairs.get(id).map(pair => Entry(manager, pair))
}

export mutation add(manager: Staff, edit db: State, edit tx: Tx, typed: Entry) {
  claim adds_only_for(typed.client_id, old db, db)

  entry = typed.trimmed()
  check_can_add(manager, db, entry)
  db.pairs.insert(tx.new_id(), entry.to_pair())
}

// `rows` are two columns from a spreadsheet.
pub data Batch { client_id: Text, languages: Languages, rows: PastedRows }

// Pairs are skipped if the client already has them.
pub data BatchOutcome { added: Int, skipped: Int }

export mutation add_batch(
  manager: Staff,
  edit db: State,
  edit tx: Tx,
  batch: Batch,
) -> BatchOutcome {
  claim adds_only_for(batch.client_id, old db, db)

  Batch { client_id, languages, rows } = batch
  _ = clients.find(db, client_id)
  pasted = match pasting.read(rows) {
    :pairs(found) => found
    :problem(problem) => fail calls.invalid("{problem}", field: "rows")
  }

  pairs =
    pasted.map(it => Entry { client_id, languages, source: it.source, target: it.target }.to_pair())
  added = add_missing(manager, edit db, edit tx, client_id, pairs).size
  BatchOutcome { added, skipped: pairs.size - added }
}

// Whether each new pair is on this client's terms, and each old one is as it was.
spec fn adds_only_for(client_id: Str, before: State, after: State) -> Bool {
  every id: Text {
    after.pairs.row(id) == before.pairs.row(id)
      or (before.pairs.row(id) is none
        and after.pairs.row(id) is some(added)
        and added.wording.owner == client_id)
  }
}

export mutation update(manager: Staff, edit db: State, id: Text, change: Edit<Entry>) -> Entry {
  pair = db.pairs.get(id) else fail calls.not_found("That pair has been deleted.")
  saved = Entry(manager, pair)
  entry = change.over(saved).trimmed()
  if entry != saved {
    check_can_add(manager, db, entry)
    db.pairs.put(id, entry.to_pair(pair.lender_ids))
    autofill.withdraw(edit db.fills, id)
    if entry.client_id != saved.client_id {
      lineage.follow_move(edit db, id, entry.client_id)
      autofill.withdraw_forbidden(edit db)
    }
  }

  entry
}

fn check_can_add(manager: Staff, db: State, entry: Entry) {
  state.refuse_blank_texts(entry.source, entry.target)
  client = clients.find(db, entry.client_id)
  if has_pair(manager, db, entry.to_pair()) {
    fail calls.invalid("{client.name} already has that pair.")
  }
}

// Pairs that someone else has already deleted are skipped.
export mutation delete(manager: Staff, edit db: State, seen: Seen<List<ShownPair>>) {
  seen.check_unchanged(seen.value.map(shown => match db.pairs.get(shown.id) {
    some(pair) => ShownPair { id: shown.id, entry: Entry(manager, pair) }
    none => copy shown
  }))

  for shown in seen.value {
    db.pairs.remove(shown.id)
    autofill.withdraw(edit db.fills, shown.id)
  }
}

// ## A client never has the same pair twice

// Whether the pair's client has it already, in those languages and with the very same text.
pub fn has_pair(manager: Staff, db: State, pair: Pair) -> Bool {
  claim result == is_in_memory(db, pair)

  Wording { source, target } = access.read_as_manager(manager, pair.wording)
  for row in db.pairs.all_with_key(it => it.checksum, state.checksum(source, target)) {
    if row.read(it => it.languages == pair.languages and it.wording == pair.wording) { return true }
  }

  false
}

// The same question for a whole paste or job, which gives those that the client lacks. Asking
// `has_pair` of each would read every other client's copies, which can take several times as long.
fn missing_entries(manager: Staff, db: State, client_id: Str, pairs: [Pair]) -> Set<Entry> {
  claim every pair in pairs {
    if pair.wording.owner == client_id {
      result.has(Entry(manager, pair)) == not is_in_memory(db, pair)
    }
  }

  // The client's pairs are read one at a time, since a copy of them all may not fit in a request.
  var missing = Set.of(pairs.map(pair => Entry(manager, pair)))
  for row in db.pairs.all_with_key(it => it.client, client_id) {
    invariant every pair in pairs { missing.has(Entry(manager, pair)) or is_in_memory(db, pair) }
    invariant every id, saved in db.pairs.contents() {
      if saved.wording.owner == client_id and missing.has(Entry(manager, saved)) {
        _rest.rows_left().has(id)
      }
    }

    prove db.pairs.row(row.key()) == row.value()
    _ = missing.swap_remove(Entry(manager, row.value()))
  }

  missing
}

// Adds those of a client's pairs that it doesn't have yet, and returns their new ids.
pub fn add_missing(
  manager: Staff,
  edit db: State,
  edit tx: Tx,
  client_id: Str,
  pairs: [Pair],
) -> List<Text> {
  proved require every pair in pairs { pair.wording.owner == client_id }

  // Nothing else is added, and nothing that was there is changed.
  claim every id: Text {
    db.pairs.row(id) == (old db).pairs.row(id)
      or ((old db).pairs.row(id) is none and db.pairs.row(id) is some(added) and pairs.has(added))
  }

  // The memory then has each of them.
  claim every pair in pairs { is_in_memory(db, pair) }

  var missing = missing_entries(manager, db, client_id, pairs), new_ids = List<Text>()
  for at, pair in pairs {
    invariant every it in pairs { missing.has(Entry(manager, it)) or is_in_memory(db, it) }
    invariant every done in pairs[..at] { not missing.has(Entry(manager, done)) }

    if not missing.swap_remove(Entry(manager, pair)) { continue }
    id = tx.new_id()
    spec earlier = db
    db.pairs.insert(id, pair)
    proof stay_in_memory(earlier, db, id, pair, pairs)
    prove every it in pairs {
      if Entry(manager, it) == Entry(manager, pair) { are_same_pair(it, pair) }
    }

    new_ids.push(id)
  }

  new_ids
}

pub spec fn is_in_memory(db: State, pair: Pair) -> Bool {
  any _, saved in db.pairs.contents() { are_same_pair(saved, pair) }
}

// A wording has its client and both texts, so only their lenders may differ.
pub spec fn are_same_pair(a: Pair, b: Pair) -> Bool {
  a.languages == b.languages and a.wording == b.wording
}

proof fn stay_in_memory(earlier: State, db: State, id: Str, added: Pair, pairs: [Pair]) {
  require earlier.pairs.row(id) is none and db.pairs.row(id) == added
  require db.pairs.differs_only_at(earlier.pairs, id)
  claim every pair in pairs {
    if is_in_memory(earlier, pair) or are_same_pair(pair, added) { is_in_memory(db, pair) }
  }
}
