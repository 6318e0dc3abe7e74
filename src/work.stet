// What a freelancer sees of their jobs, and does with them. A manager can look over their shoulder.
import calls { SavedText, TextEdit }
import server/backend { User }
import server/private_rows { Private }
import ../share/limits { max_translation_length, page_size }
import ./access
import ./access { JobPass }
import ./consent
import ./autofill { Offer, Outcome, SeenFill }
import ./jobs { Summary }
import ./lending
import ./matching/ranking { Shortlist }
import ./matching/words
import ./shown_matches { Display }
import ./suggestions { Suggestions }
import ./state { Fills, Job, Sentence, Sentences, Showings, ShownMatch, State }

// Gives the newest first.
export query list(user: User, db: State) -> List<Summary> {
  access.listed_jobs(db, user).reversed().map(((number, job)) => Summary(db, number, job))
}

pub data Row {
  key position: Int,
  source: Text,
  starts_paragraph: Bool,
  translation: SavedText,
  is_to_check: Bool,
}

// A sentence that's blank or still to check.
pub data Gap { position: Int, page: Int, description: Text }

// One page of a job's sentences. Pages are numbered from 1. `next_rows` are the next page's, so
// that a freelancer can type straight on into it.
pub data Sheet {
  job: Summary,
  rows: List<Row>,
  next_rows: List<Row>,
  page: Size,
  page_count: Size,
  first_gap: Gap?,
}

export query sheet(user: User, db: State, number: Int, page: Int) -> Sheet {
  // A freelancer sees the text only of their own unfinished jobs.
  claim if succeeds and not access.is_manager(user) {
    db.jobs.row(number) is some(job) and job.freelancer_id == user.id and job.stage == :open
  }

  pass = access.open_job(db, user, number)
  (shown, last) = (nearest_page(db, number, page), page_count(db, number))
  Sheet {
    job: Summary(db, number, pass.job),
    rows: rows_on(db, pass, page),
    next_rows: if shown < last { rows_on(db, pass, shown + 1) } else { [] },
    page: shown,
    page_count: last,
    first_gap: db.first_untranslated(number).map(position => Gap {
      position,
      page: position / page_size + 1,
      description: db.describe_gap(number, position),
    }),
  }
}

// The matches for that page. They're a query of their own, since they change much less often.
export query matches(user: User, db: State, number: Int, page: Int) -> List<Suggestions> {
  // A freelancer sees matches only for their own unfinished jobs.
  claim if succeeds and not access.is_manager(user) {
    db.jobs.row(number) is some(job) and job.freelancer_id == user.id and job.stage == :open
  }

  // And those are never refused.
  claim if db.jobs.row(number) is some(job)
      and job.freelancer_id == user.id
      and job.stage == :open {
    succeeds
  }

  // What's sent for each position is that sentence's matches, among all that the job may use. A
  // freelancer gets just those that are on record.
  claim every found: Suggestions {
    if succeeds and result.has(found) { is_right(db, user, number, found) }
  }

  pass = access.open_job(db, user, number)
  rows = rows_on(db, pass, page)
  shortlists = suggestions.shortlists(db, pass, rows.map(row => row.source))
  List.filled_by(rows.size, i => {
    visible = visible_part(db, user, pass, rows[i].position, shortlists[i])
    Suggestions(rows[i].position, rows[i].source, visible)
  })
}

pub spec fn is_right(db: State, user: User, number: Int, found: Suggestions) -> Bool {
  db.jobs.row(number) is some(job)
    and db.sentences.row((number, found.position)) is some(sentence)
    and any all: Shortlist, visible: Shortlist {
      all.is_right_for(state.inside(sentence.source), suggestions.candidates(db, job))
        and is_visible_part(db, user, number, job, found.position, all, visible)
        and found == Suggestions(found.position, state.inside(sentence.source), visible)
    }
}

pub spec fn is_visible_part(
  db: State,
  user: User,
  number: Int,
  job: Job,
  position: Int,
  all: Shortlist,
  visible: Shortlist,
) -> Bool {
  opaque

  if access.is_manager(user) { return visible == all }
  shown = db.showings.row((number, user.id, position))?.matches else []
  visible.count == all.count
    and visible.closest == shown_matches.recorded_matches(db, job, all.closest, shown)
}

fn visible_part(db: State, user: User, pass: JobPass, position: Int, all: Shortlist) -> Shortlist {
  claim is_visible_part(db, user, pass.number, pass.job, position, all, result)

  if access.is_manager(user) { return copy all }
  shown_matches.recorded_part(
    db,
    pass,
    all,
    shown_matches.beside(db.showings, pass.number, user.id, position),
  )
}

// Puts a page's matches on record as shown to the freelancer, after which `matches` gives them.
export mutation open_matches(user: User, edit db: State, number: Int, page: Int) {
  run in background

  pass = access.job_to_translate(db, user, number)
  displays = displays_on(db, pass, page)
  shown_matches.show(edit db.showings, edit db.sentences, db.fills, pass, user.id, displays)
}

pub fn displays_on(db: State, pass: JobPass, page: Int) -> List<Display> {
  claim every display: Display {
    if result.has(display) { is_right_display(db, pass.number, pass.job, display) }
  }

  rows = rows_on(db, pass, page)
  shortlists = suggestions.shortlists(db, pass, rows.map(row => row.source))
  List.filled_by(rows.size, i => Display {
    position: rows[i].position,
    matches: shown_matches.of_shortlist(db, pass, shortlists[i]),
  })
}

// Whether it has what's to be recorded of its sentence's closest matches, and no others.
pub spec fn is_right_display(db: State, number: Int, job: Job, display: Display) -> Bool {
  db.sentences.row((number, display.position)) is some(sentence) and any all: Shortlist {
    all.is_right_for(state.inside(sentence.source), suggestions.candidates(db, job))
      and identical(
        display.matches[..],
        shown_matches.of_shortlist_among(consent.usable_rows(db, job), job, all),
      )
  }
}

// Fills in each sentence that's blank or still to check, and whose translation is known.
export mutation fill_known(user: User, edit db: State, number: Int) -> Outcome {
  // It changes no translation that was typed or checked.
  claim shown_matches.only_gain_lenders(old db.sentences, db.sentences, number)

  // Each sentence is filled by the rules, from all that the job may use.
  claim every position: Int {
    if succeeds
        and db.jobs.row(number) is some(job)
        and (old db).sentences.row((number, position)) is not none {
      any offer: Offer {
        offer.position == position
          and offer.is_right_for(old db, number, job)
          and autofill.follows(
            offer,
            number,
            old db.sentences,
            old db.fills,
            db.sentences,
            db.fills,
          )
      }
    }
  }

  // Whatever it puts in is on the terms of every client whose words those are.
  claim every key: (Int, Int) {
    db.fills.row(key) == (old db).fills.row(key)
      or (key.0 == number and autofill.is_accounted_for(old db, db, key))
  }

  pass = access.job_to_translate(db, user, number)
  offers = autofill.offers(db, pass)
  prove every position: Int {
    db.sentences.row((number, position)) is none or any it in offers { it.position == position }
  }

  outcome =
    autofill.fill_job(edit db.sentences, edit db.fills, edit db.showings, pass, user.id, offers)
  prove every it in offers {
    db.fills.row((number, it.position)) == (old db).fills.row((number, it.position))
      or autofill.is_accounted_for(old db, db, (number, it.position))
  } by {
    autofill.rules_keep_terms(old db, db, number, pass.job, it)
  }

  outcome
}

// Checks those of these fills that still have the text that was seen, and returns how many did.
export mutation accept(user: User, edit db: State, number: Int, seen: List<SeenFill>) -> Int {
  claim every key: (Int, Int) {
    autofill.is_accepted_or_left(
      key,
      number,
      seen,
      old db.sentences,
      old db.fills,
      db.sentences,
      db.fills,
    )
  }

  pass = access.job_to_translate(db, user, number)
  autofill.accept(edit db.sentences, edit db.fills, pass, seen)
}

// The page calls this as a translation is typed, so the text may be half written, or blank.
export mutation write(user: User, edit db: State, number: Int, position: Int, typed: TextEdit) {
  run in background

  // The sentence is then written beside the matches that it has now, and all that the freelancer
  // has been shown beside it or with its words. It gains no other lender.
  claim if succeeds {
    opened = access.open_job(old db, user, number)
    (old db).sentences.row((number, position)) is some(was)
      and db.sentences.row((number, position)) is some(saved)
      and lending.was_written_beside(
        was,
        saved,
        shown_matches.of_shortlist(
          old db,
          opened,
          suggestions.shortlist(old db, opened, state.inside(was.source)),
        )
          + shown_matches.beside(old db.showings, number, user.id, position)
          + shown_matches.with_same_words(
            old db.showings,
            number,
            user.id,
            state.inside(saved.translation).text,
          ),
      )
  }

  // However late the save comes, no client is left out whose match was shown.
  claim if succeeds {
    db.sentences.row((number, position)) is some(saved)
      and credits_all_shown(saved, old db.showings, number, user.id, position)
  }

  // What was typed is saved, and nothing else about the sentence changes.
  claim if succeeds {
    (old db).sentences.row((number, position)) is some(was)
      and db.sentences.row((number, position)) is some(saved)
      and (saved.source, saved.starts_paragraph) == (was.source, was.starts_paragraph)
      and saved.translation == Private(
        state.owner_for_job(number),
        typed_into(
          state.inside(was.translation),
          (old db).fills.row((number, position)).map(fill => state.inside(fill.text)),
          typed,
        ),
      )
  }

  // No other sentence changes, and a refusal changes none.
  claim if fails { identical(db.sentences, old db.sentences) }
  claim every key: (Int, Int) {
    key == (number, position) or db.sentences.row(key) == (old db).sentences.row(key)
  }

  pass = access.job_to_translate(db, user, number)
  sentence = db.sentences.get((number, position)) else fail calls.not_found()
  if typed.text.char_count() > max_translation_length {
    fail calls.invalid("A translation can have up to 3,000 characters.")
  }

  filled = db.fills.get((number, position)).map(fill => pass.read(fill.text))
  translation = typed_into(pass.read(sentence.translation), filled, typed)
  current = shown_matches.of_shortlist(
    db,
    pass,
    suggestions.shortlist(db, pass, pass.read(sentence.source)),
  )
  save(edit db.sentences, edit db.fills, db.showings, pass, user.id, position, translation, current)
}

fn save(
  edit sentences: Sentences,
  edit fills: Fills,
  showings: Showings,
  pass: JobPass,
  freelancer_id: Str,
  position: Int,
  translation: SavedText,
  current: [ShownMatch],
) {
  spec at = (pass.number, position)
  claim (old sentences).row(at) is some(was)
    and sentences.row(at) is some(saved)
    and (saved.source, saved.starts_paragraph) == (was.source, was.starts_paragraph)
    and saved.translation == Private(state.owner_for_job(pass.number), translation)
    and lending.was_written_beside(
      was,
      saved,
      current
        + shown_matches.beside(showings, pass.number, freelancer_id, position)
        + shown_matches.with_same_words(showings, pass.number, freelancer_id, translation.text),
    )
  claim sentences.row(at) is some(saved)
    and credits_all_shown(saved, showings, pass.number, freelancer_id, position)
  claim every other: (Int, Int) {
    other == at
      or (sentences.row(other) == (old sentences).row(other)
        and fills.row(other) == (old fills).row(other))
  }

  key = (pass.number, position)
  var sentence = sentences.get(key) else panic("it has just been found")

  // A fill stays only if this is an edit from before it that has come twice, or been overtaken.
  if not fills.has(key) or translation != pass.read(sentence.translation) {
    fills.remove(key)
    sentence.is_from_memory = false
  }

  sentence.translation = Private(state.owner_for_job(pass.number), translation)
  shown = shown_matches.beside(showings, pass.number, freelancer_id, position)
  copied = shown_matches.with_same_words(showings, pass.number, freelancer_id, translation.text)
  spec (seen_here, seen_anywhere) = (shown, copied)
  beside = current + shown + copied
  prove (every it in seen_here { beside.has(it) }) and every it in seen_anywhere { beside.has(it) }
  lending.write_beside(edit sentence, beside)
  prove every it in beside {
    sentence.pair_ids.has(it.pair_id) and every id in it.lender_ids { sentence.lender_ids.has(id) }
  }

  prove state.inside(sentence.translation).text == translation.text
  prove credits_all_shown(sentence, showings, pass.number, freelancer_id, position)
  sentences.put(key, sentence)
}

// Whether a sentence is on the terms of each match that was shown beside it, or was shown anywhere
// in the job and has its translation's words.
spec fn credits_all_shown(
  saved: Sentence,
  showings: Showings,
  number: Int,
  freelancer_id: Str,
  position: Int,
) -> Bool {
  opaque

  fingerprint = words.fingerprint(state.inside(saved.translation).text)
  every at: Int {
    if showings.row((number, freelancer_id, at)) is some(showing) {
      every shown in showing.matches {
        if at == position or (fingerprint is not none and shown.fingerprint == fingerprint) {
          saved.pair_ids.has(shown.pair_id)
            and every id in shown.lender_ids { saved.lender_ids.has(id) }
        }
      }
    }
  }
}

fn typed_into(saved: SavedText, filled: Text?, typed: TextEdit) -> SavedText {
  claim if succeeds { result.text == typed.text or result == saved }
  claim if succeeds and filled is none { result == edited(saved, typed) }

  if filled is some(text) { edited_fill(saved, text, typed) } else { edited(saved, typed) }
}

fn edited(saved: SavedText, typed: TextEdit) -> SavedText {
  var text = copy saved
  text.apply(typed)
  text
}

// The same for a sentence that has been filled, where there's nobody's typing to conflict with.
fn edited_fill(blank: SavedText, filled: Str, typed: TextEdit) -> SavedText {
  // An edit that changes no text would be ignored, so it's made to whichever text it differs from.
  before = SavedText { ..blank, text: if typed.text == filled { blank.text } else { filled } }
  var winner = copy typed
  if before.conflicts_with(typed) {
    winner.revision = blank.revision
    if blank.last_edit is some(id) { winner.typed_over.push(id) }
  }

  after = edited(before, winner)
  if after == before { blank } else { after }
}

fn page_count(db: State, number: Int) -> Size {
  max(1, db.sentences.count_under(number).ceil_div(page_size))
}

fn nearest_page(db: State, number: Int, page: Int) -> Size { page.clamp(1, page_count(db, number)) }

fn rows_on(db: State, pass: JobPass, page: Int) -> List<Row> {
  claim every row in result {
    db.sentences.row((pass.number, row.position)) is some(sentence)
      and row.source == state.inside(sentence.source)
  }

  first = (nearest_page(db, pass.number, page) - 1) * page_size
  db.sentences.all().under(pass.number).from((pass.number, first)).limit(page_size).map(row => {
    (sentence, fill) = (row.value(), db.fills.get(row.key()))
    Row {
      position: row.key().1,
      source: pass.read(sentence.source),
      starts_paragraph: sentence.starts_paragraph,
      translation: pass.shown_text(sentence, fill),
      is_to_check: fill is not none,
    }
  })
}
