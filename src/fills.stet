// Filling in the sentences that have been translated before. A fill is kept apart from its
// sentence's translation, which only ever holds what a freelancer has typed or checked.
import server/private_rows { Private }
import ./access
import ./access { JobPass }
import ./exact
import ./exact { Exact }
import ./lending
import ./showings { Display }
import ./state { Fill, Fills, Sentence, Sentences, Showings, ShownMatch, State }

// What the memory has for one sentence. `entries` are for the record, if there's a match to take.
pub data Offer { position: Int, exact: Exact, entries: List<ShownMatch> }

pub fn offers(db: State, pass: JobPass) -> List<Offer> {
  rows = db.sentences.all().under(pass.number).to_list()
  found = exact.find_all(db, pass, rows.map(row => pass.read(row.1.source)))
  List.filled_by(rows.size, i => Offer {
    position: rows[i].0.1,
    exact: found[i],
    entries: if found[i] is :agreed(it) { showings.entries_for(db, pass, it) } else { [] },
  })
}

// How many sentences got a new text, and how many were left because their matches disagree.
pub data Outcome { changed: Int = 0, disputed: Int = 0 }

pub fn fill_job(
  edit sentences: Sentences,
  edit fills: Fills,
  edit record: Showings,
  pass: JobPass,
  freelancer_id: Str,
  offered: [Offer],
) -> Outcome {
  originals = first_translations(sentences, pass)
  owner = state.owner_for_job(pass.number)
  var outcome = Outcome {}, displays = List<Display>()
  for Offer { position, exact: found, entries } in offered {
    key = (pass.number, position)
    var sentence = sentences.get(key) else panic("it has just been found")
    if pass.is_translated(sentence) { continue }
    fill = if originals.get(pass.read(sentence.source)) is some(original) {
      lending.write_as_repeat(edit sentence, original)
      sentence.is_from_memory = original.is_from_memory
      Fill { text: Private(owner, pass.read(original.translation).text), pair_id: none }
    } else if found is :agreed(candidate) {
      lending.write_beside(edit sentence, entries)
      sentence.is_from_memory = true
      displays.push(Display { position, matches: entries })
      Fill { text: Private(owner, candidate.target), pair_id: entries[0].pair_id }
    } else {
      if found is :disputed { outcome.disputed += 1 }
      continue
    }

    if fills.get(key)?.text != fill.text { outcome.changed += 1 }
    sentences.put(key, sentence)
    fills.put(key, fill)
  }

  showings.show(edit record, edit sentences, fills, pass, freelancer_id, displays)
  outcome
}

// For each text, the lowest-numbered sentence with it that has been typed or checked.
fn first_translations(sentences: Sentences, pass: JobPass) -> Map<Text, Sentence> {
  var firsts = Map<Text, Sentence>()
  for sentence in sentences.all().under(pass.number).values() {
    source = pass.read(sentence.source)
    if pass.is_translated(sentence) and not firsts.has(source) { firsts[source] = sentence }
  }

  firsts
}

// ## Checking

// What a freelancer's screen showed for a sentence that was still to check.
pub data SeenFill { position: Int, text: Text }

pub fn accept(
  edit sentences: Sentences,
  edit fills: Fills,
  pass: JobPass,
  seen: [SeenFill],
) -> Int {
  var count = 0
  for SeenFill { position, text } in seen {
    key = (pass.number, position)
    fill = fills.get(key) else continue
    if pass.read(fill.text) != text { continue }
    var sentence = sentences.get(key) else panic("a fill has a sentence")
    sentence.translation =
      Private(state.owner_for_job(pass.number), pass.shown_text(sentence, fill))
    sentences.put(key, sentence)
    fills.remove(key)
    count += 1
  }

  count
}

// ## Taking a filled match back

// Blanks the sentences that are filled from a pair, and still to check. They keep their lenders.
pub fn withdraw(edit fills: Fills, pair_id: Str) {
  for key in fills.all_with_key(it => it.pair, pair_id).keys() { fills.remove(key) }
}

// The same, for each whose job may no longer use its pair.
pub fn withdraw_forbidden(edit db: State) {
  for key in db.fills.all().keys() {
    if not lending.permits_fill(db, key) { db.fills.remove(key) }
  }
}
