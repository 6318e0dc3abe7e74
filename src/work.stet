// What a freelancer sees of their jobs, and does with them. A manager can look over their shoulder.
import calls { SavedText, TextEdit }
import server/backend { User }
import server/private_rows { Private }
import ../share/limits { max_translation_length }
import ./access
import ./access { JobPass }
import ./consent
import ./fills { Outcome, SeenFill }
import ./jobs { Summary }
import ./lending
import ./matching/ranking { Shortlist }
import ./matching/words
import ./showings { Display }
import ./suggestions { Suggestions }
import ./state { Job, Sentence, State }

// Gives the newest first.
export query list(user: User, db: State) -> List<Summary> {
  access.listed_jobs(db, user).reversed().map(((number, job)) => Summary(db, number, job))
}

const page_size = 20

pub data Row {
  key position: Int,
  source: Text,
  starts_paragraph: Bool,
  translation: SavedText,
  is_to_check: Bool,
}

// A sentence that's blank or still to check.
pub data Gap { position: Int, page: Int, description: Text }

// One page of a job's sentences. Pages are numbered from 1.
pub data Sheet { job: Summary, rows: List<Row>, page: Size, page_count: Size, first_gap: Gap? }

export query sheet(user: User, db: State, number: Int, page: Int) -> Sheet {
  // A freelancer sees the text only of their own unfinished jobs.
  claim if succeeds and not access.is_manager(user) {
    db.jobs.row(number) is some(job) and job.freelancer_id == user.id and job.stage == :open
  }

  pass = access.open_job(db, user, number)
  Sheet {
    job: Summary(db, number, pass.job),
    rows: rows_on(db, pass, page),
    page: nearest_page(db, number, page),
    page_count: page_count(db, number),
    first_gap: db.first_untranslated(number).map(position => Gap {
      position,
      page: position / page_size + 1,
      description: db.describe_gap(number, position),
    }),
  }
}

// The matches for that page. They're a query of their own, since they change much less often.
export query matches(user: User, db: State, number: Int, page: Int) -> List<Suggestions> {
  // A freelancer sees matches only for their own unfinished jobs.
  claim if succeeds and not access.is_manager(user) {
    db.jobs.row(number) is some(job) and job.freelancer_id == user.id and job.stage == :open
  }

  // And those are never refused.
  claim if db.jobs.row(number) is some(job)
      and job.freelancer_id == user.id
      and job.stage == :open {
    succeeds
  }

  // What's sent for each position is that sentence's matches, among all that the job may use. A
  // freelancer gets just those that are on record.
  claim every found: Suggestions {
    if succeeds and result.has(found) { is_right(db, user, number, found) }
  }

  pass = access.open_job(db, user, number)
  rows = rows_on(db, pass, page)
  shortlists = suggestions.shortlists(db, pass, rows.map(row => row.source))
  List.filled_by(rows.size, i => {
    visible = visible_part(db, user, pass, rows[i].position, shortlists[i])
    Suggestions(rows[i].position, rows[i].source, visible)
  })
}

pub spec fn is_right(db: State, user: User, number: Int, found: Suggestions) -> Bool {
  db.jobs.row(number) is some(job)
    and db.sentences.row((number, found.position)) is some(sentence)
    and any all: Shortlist, visible: Shortlist {
      all.is_right_for(state.inside(sentence.source), suggestions.candidates(db, job))
        and is_visible_part(db, user, number, job, found.position, all, visible)
        and found == Suggestions(found.position, state.inside(sentence.source), visible)
    }
}

pub spec fn is_visible_part(
  db: State,
  user: User,
  number: Int,
  job: Job,
  position: Int,
  all: Shortlist,
  visible: Shortlist,
) -> Bool {
  opaque

  if access.is_manager(user) { return visible == all }
  shown = db.showings.row((number, user.id, position))?.matches else []
  visible.count == all.count
    and visible.closest == showings.with_entries(db, job, all.closest, shown)
}

fn visible_part(db: State, user: User, pass: JobPass, position: Int, all: Shortlist) -> Shortlist {
  claim is_visible_part(db, user, pass.number, pass.job, position, all, result)

  if access.is_manager(user) { return copy all }
  showings.recorded_part(
    db,
    pass,
    all,
    showings.beside(db.showings, pass.number, user.id, position),
  )
}

// Puts a page's matches on record as shown to the freelancer, after which `matches` gives them.
export mutation open_matches(user: User, edit db: State, number: Int, page: Int) {
  run in background

  pass = access.job_to_translate(db, user, number)
  displays = displays_on(db, pass, page)
  showings.show(edit db.showings, edit db.sentences, db.fills, pass, user.id, displays)
}

pub fn displays_on(db: State, pass: JobPass, page: Int) -> List<Display> {
  claim every display: Display {
    if result.has(display) { is_right_display(db, pass.number, pass.job, display) }
  }

  rows = rows_on(db, pass, page)
  shortlists = suggestions.shortlists(db, pass, rows.map(row => row.source))
  List.filled_by(rows.size, i => Display {
    position: rows[i].position,
    matches: showings.entries(db, pass, shortlists[i]),
  })
}

// Whether it has the entries of its sentence's closest matches, and no others.
pub spec fn is_right_display(db: State, number: Int, job: Job, display: Display) -> Bool {
  db.sentences.row((number, display.position)) is some(sentence) and any all: Shortlist {
    all.is_right_for(state.inside(sentence.source), suggestions.candidates(db, job))
      and identical(
        display.matches[..],
        showings.all_entries_among(consent.usable_rows(db, job), job, all),
      )
  }
}

// Fills in each sentence that's blank or still to check, and whose translation is known.
export mutation fill_known(user: User, edit db: State, number: Int) -> Outcome {
  pass = access.job_to_translate(db, user, number)
  offers = fills.offers(db, pass)
  fills.fill_job(edit db.sentences, edit db.fills, edit db.showings, pass, user.id, offers)
}

// Checks those of these fills that still have the text that was seen, and returns how many did.
export mutation accept(user: User, edit db: State, number: Int, seen: List<SeenFill>) -> Int {
  pass = access.job_to_translate(db, user, number)
  fills.accept(edit db.sentences, edit db.fills, pass, seen)
}

// The page calls this as a translation is typed, so the text may be half written, or blank.
export mutation write(user: User, edit db: State, number: Int, position: Int, typed: TextEdit) {
  run in background

  // The sentence is then written beside the matches that it has now, and all that the freelancer
  // has been shown beside it or with its words. It gains no other lender.
  claim if succeeds {
    opened = access.open_job(old db, user, number)
    (old db).sentences.row((number, position)) is some(was)
      and db.sentences.row((number, position)) is some(saved)
      and lending.was_written_beside(
        was,
        saved,
        showings.entries(
          old db,
          opened,
          suggestions.shortlist(old db, opened, state.inside(was.source)),
        )
          + showings.beside(old db.showings, number, user.id, position)
          + showings.with_words(
            old db.showings,
            number,
            user.id,
            state.inside(saved.translation).text,
          ),
      )
  }

  // However late the save comes, no client is left out whose match was shown beside the sentence,
  // or was shown anywhere in the job and has the translation's words.
  claim every at: Int {
    if succeeds
        and db.sentences.row((number, position)) is some(saved)
        and (old db).showings.row((number, user.id, at)) is some(showing) {
      fingerprint = words.fingerprint(state.inside(saved.translation).text)
      every shown in showing.matches {
        if at == position or (fingerprint is not none and shown.fingerprint == fingerprint) {
          saved.pair_ids.has(shown.pair_id)
            and every id in shown.lender_ids { saved.lender_ids.has(id) }
        }
      }
    }
  }

  // What was typed is saved, and nothing else about the sentence changes.
  claim if succeeds {
    (old db).sentences.row((number, position)) is some(was)
      and db.sentences.row((number, position)) is some(saved)
      and (saved.source, saved.starts_paragraph) == (was.source, was.starts_paragraph)
      and saved.translation.owner == state.owner_for_job(number)
      and state.inside(saved.translation) == match (old db).fills.row((number, position)) {
        some(fill) => edited_fill(state.inside(was.translation), state.inside(fill.text), typed)
        none => edited(state.inside(was.translation), typed)
      }
  }

  // No other sentence changes, and a refusal changes none.
  claim if fails { identical(db.sentences, old db.sentences) }
  claim every key: (Int, Int) {
    key == (number, position) or db.sentences.row(key) == (old db).sentences.row(key)
  }

  pass = access.job_to_translate(db, user, number)
  var sentence = db.sentences.get((number, position)) else fail calls.not_found()
  if typed.text.char_count() > max_translation_length {
    fail calls.invalid("A translation can have up to 3,000 characters.")
  }

  (earlier, fill) = (pass.read(sentence.translation), db.fills.get((number, position)))
  translation = match fill {
    some(it) => edited_fill(earlier, pass.read(it.text), typed)
    none => edited(earlier, typed)
  }

  // A fill stays only if this is an edit from before it that has come twice, or been overtaken.
  if fill is none or translation != earlier {
    db.fills.remove((number, position))
    sentence.is_from_memory = false
  }

  sentence.translation = Private(state.owner_for_job(number), translation)
  current = showings.entries(db, pass, suggestions.shortlist(db, pass, pass.read(sentence.source)))
  shown = showings.beside(db.showings, number, user.id, position)
  copied = showings.with_words(db.showings, number, user.id, translation.text)
  lending.write_beside(edit sentence, current + shown + copied)
  db.sentences.put((number, position), sentence)
}

fn edited(saved: SavedText, typed: TextEdit) -> SavedText {
  var text = copy saved
  text.apply(typed)
  text
}

// The same for a sentence that has been filled, where there's nobody's typing to conflict with.
fn edited_fill(blank: SavedText, filled: Str, typed: TextEdit) -> SavedText {
  // An edit that changes no text would be ignored, so it's made to whichever text it differs from.
  before = SavedText { ..blank, text: if typed.text == filled { blank.text } else { filled } }
  var winner = copy typed
  if before.conflicts_with(typed) {
    winner.revision = blank.revision
    if blank.last_edit is some(id) { winner.typed_over.push(id) }
  }

  after = edited(before, winner)
  if after == before { blank } else { after }
}

fn page_count(db: State, number: Int) -> Size {
  max(1, db.sentences.count_under(number).ceil_div(page_size))
}

fn nearest_page(db: State, number: Int, page: Int) -> Size { page.clamp(1, page_count(db, number)) }

fn rows_on(db: State, pass: JobPass, page: Int) -> List<Row> {
  claim every row in result {
    db.sentences.row((pass.number, row.position)) is some(sentence)
      and row.source == state.inside(sentence.source)
  }

  first = (nearest_page(db, pass.number, page) - 1) * page_size
  db.sentences.all().under(pass.number).from((pass.number, first)).limit(page_size).map(row => {
    (sentence, fill) = (row.value(), db.fills.get(row.key()))
    Row {
      position: row.key().1,
      source: pass.read(sentence.source),
      starts_paragraph: sentence.starts_paragraph,
      translation: pass.shown_text(sentence, fill),
      is_to_check: fill is not none,
    }
  })
}
