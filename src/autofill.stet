// Filling in the sentences that have been translated before. A fill is kept apart from its
// sentence's translation, which only ever holds what a freelancer has typed or checked.
part autofill_rules

import server/private_rows { Private }
import ./access { JobPass }
import ./consent
import ./exact { Exact }
import ./lending
import ./shown_matches { Display }
import ./suggestions
import ./state { Fill, Fills, Job, Sentence, Sentences, Showings, ShownMatch, State }

// What the memory has for one sentence. `to_record` is empty unless there's a match to take.
pub data Offer { position: Int, exact: Exact, to_record: List<ShownMatch> }

pub fn offers(db: State, pass: JobPass) -> List<Offer> {
  spec listed = positions_of(db.sentences, pass.number)
  claim result.size == listed.size and every i, it in result { it.position == listed[i] }
  claim every it in result { it.is_right_for(db, pass.number, pass.job) }

  positions = positions_of(db.sentences, pass.number)
  sources = positions.map(position => source_at(db, pass, position))
  found = exact.find_all(db, pass, sources)
  List.filled_by(positions.size, i => Offer(db, pass, positions[i], found[i]))
}

fn Offer.new(db: State, pass: JobPass, position: Int, found: Exact) -> Offer {
  proved require db.sentences.row((pass.number, position)) is some(sentence)
    and found.is_right_for(state.inside(sentence.source), suggestions.candidates(db, pass.job))
  claim result.position == position and result.is_right_for(db, pass.number, pass.job)

  :agreed(candidate) = found else return Offer { position, exact: found, to_record: [] }
  Offer { position, exact: found, to_record: shown_matches.of_candidate(db, pass, candidate) }
}

pub fn positions_of(sentences: Sentences, number: Int) -> List<Int> {
  claim every at: Int { result.has(at) == (sentences.row((number, at)) is not none) }
  claim every j in 0..result.size {
    every i in 0..j { result[i] < result[j] }
  }

  sentences.all().under(number).keys().map(key => key.1)
}

fn source_at(db: State, pass: JobPass, position: Int) -> Text {
  claim db.sentences.row((pass.number, position)) is some(it) and result == state.inside(it.source)

  sentence = db.sentences.get((pass.number, position)) else panic("it has just been found")
  pass.read(sentence.source)
}

// How many sentences got a new text, and how many were left because their matches disagree.
pub data Outcome { changed: Int = 0, disputed: Int = 0 }

pub fn fill_job(
  edit sentences: Sentences,
  edit fills: Fills,
  edit showings: Showings,
  pass: JobPass,
  freelancer_id: Str,
  offered: [Offer],
) -> Outcome {
  proved require are_in_order(offered)
  claim shown_matches.only_adds_for(pass.number, freelancer_id, old showings, showings)
  claim shown_matches.only_gain_lenders(old sentences, sentences, pass.number)
  claim every offer in offered {
    follows(offer, pass.number, old sentences, old fills, sentences, fills)
  }

  claim every key: (Int, Int) {
    fills.row(key) == (old fills).row(key)
      or (key.0 == pass.number and any it in offered { it.position == key.1 })
  }

  originals = first_translations(sentences, pass)
  var outcome = Outcome {}, displays = List<Display>()
  for at, offer in offered {
    invariant shown_matches.only_gain_lenders(old sentences, sentences, pass.number)
    invariant every done in offered[..at] {
      follows(done, pass.number, old sentences, old fills, sentences, fills)
    }

    invariant every key: (Int, Int) {
      (fills.row(key) == (old fills).row(key) and sentences.row(key) == (old sentences).row(key))
        or (key.0 == pass.number and any it in offered[..at] { it.position == key.1 })
    }

    key = (pass.number, offer.position)
    var sentence = sentences.get(key) else panic("it has just been found")
    if pass.is_translated(sentence) { continue }
    fill = if originals.get(pass.read(sentence.source)) is some(original) {
      fill_as_repeat(edit sentence, pass, original)
    } else if offer.exact is :agreed(candidate) {
      displays.push(Display { position: offer.position, matches: offer.to_record })
      fill_from_match(edit sentence, pass, candidate.target, offer.to_record)
    } else {
      if offer.exact is :disputed { outcome.disputed += 1 }
      continue
    }

    if fills.get(key)?.text != fill.text { outcome.changed += 1 }
    sentences.put(key, sentence)
    fills.put(key, fill)
  }

  shown_matches.show(edit showings, edit sentences, fills, pass, freelancer_id, displays)
  outcome
}

fn fill_as_repeat(edit sentence: Sentence, pass: JobPass, original: Sentence) -> Fill {
  claim sentence.keeps_all_of(old sentence) and is_repeat_of(original, sentence, result)

  lending.add_ids(edit sentence.lender_ids, original.lender_ids)
  lending.add_ids(edit sentence.pair_ids, original.pair_ids)
  sentence.is_from_memory = original.is_from_memory
  text = pass.read(original.translation).text
  Fill { text: Private(state.owner_for_job(pass.number), text), pair_id: none }
}

fn fill_from_match(
  edit sentence: Sentence,
  pass: JobPass,
  target: Text,
  matches: [ShownMatch],
) -> Fill {
  claim sentence.keeps_all_of(old sentence)
    and is_taken_from(target, matches, old sentence, sentence, result)

  lending.write_beside(edit sentence, matches)
  sentence.is_from_memory = true
  Fill { text: Private(state.owner_for_job(pass.number), target), pair_id: matches[0].pair_id }
}

// For each text, the lowest-numbered sentence with it that has been typed or checked.
fn first_translations(sentences: Sentences, pass: JobPass) -> Map<Text, Sentence> {
  claim every source: Text {
    match result.get(source) {
      some(first) => any at: Int {
        is_first_translation(sentences, pass.number, at, source)
          and sentences.row((pass.number, at)) == first
      }
      none => every at: Int { not is_translation(sentences, pass.number, at, source) }
    }
  }

  var firsts = Map<Text, Sentence>()
  rows = sentences.all().under(pass.number).to_list()
  prove every row in rows { row.0.0 == pass.number and sentences.row(row.0) == row.1 }
  prove every at: Int {
    if sentences.row((pass.number, at)) is some(sentence) {
      rows.has(((pass.number, at), sentence))
    }
  }

  prove every j in 0..rows.size {
    every i in 0..j { rows[i].0.1 < rows[j].0.1 }
  }

  for done, (_, sentence) in rows {
    invariant every source, first in firsts {
      any at: Int {
        is_first_translation(sentences, pass.number, at, source)
          and sentences.row((pass.number, at)) == first
      }
    }

    invariant every row in rows[..done] {
      not row.1.is_translated() or firsts.has(state.inside(row.1.source))
    }

    source = pass.read(sentence.source)
    if pass.is_translated(sentence) and not firsts.has(source) { firsts[source] = sentence }
  }

  firsts
}

// ## Checking

// What a freelancer's screen showed for a sentence that was still to check.
pub data SeenFill { position: Int, text: Text }

pub fn accept(
  edit sentences: Sentences,
  edit fills: Fills,
  pass: JobPass,
  seen: [SeenFill],
) -> Int {
  claim every key: (Int, Int) {
    is_accepted_or_left(key, pass.number, seen, old sentences, old fills, sentences, fills)
  }

  var count = 0
  for SeenFill { position, text } in seen {
    invariant every key: (Int, Int) {
      is_accepted_or_left(key, pass.number, seen, old sentences, old fills, sentences, fills)
    }

    key = (pass.number, position)
    fill = fills.get(key) else continue
    if pass.read(fill.text) != text { continue }
    var sentence = sentences.get(key) else panic("a fill has a sentence")
    sentence.translation =
      Private(state.owner_for_job(pass.number), pass.shown_text(sentence, fill))
    sentences.put(key, sentence)
    fills.remove(key)
    count += 1
  }

  count
}

// ## Taking a filled match back

// Blanks the sentences that are filled from a pair, and still to check. They keep their lenders.
pub fn withdraw(edit fills: Fills, pair_id: Str) {
  claim every key: (Int, Int) {
    fills.row(key)
      == if (old fills).row(key)?.pair_id == pair_id { none } else { (old fills).row(key) }
  }

  keys = fills.all_with_key(it => it.pair, pair_id).keys()
  for at, key in keys {
    invariant every it: (Int, Int) {
      fills.row(it) == if keys[..at].has(it) { none } else { (old fills).row(it) }
    }

    fills.remove(key)
  }
}

// The same, for each whose job may no longer use its pair.
pub fn withdraw_forbidden(edit db: State) {
  claim every key: (Int, Int) {
    db.fills.row(key)
      == if consent.allows_fill(old db, key) { (old db).fills.row(key) } else { none }
  }

  keys = db.fills.all().keys().filter(key => not lending.permits_fill(db, key))
  for at, key in keys {
    invariant every it: (Int, Int) {
      db.fills.row(it) == if keys[..at].has(it) { none } else { (old db).fills.row(it) }
    }

    db.fills.remove(key)
  }
}
