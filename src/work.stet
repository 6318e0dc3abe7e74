// What a freelancer sees of their jobs, and does with them. A manager can look over their shoulder.
import calls { SavedText, TextEdit }
import server/backend { User }
import server/private_rows { Private }
import ../share/limits { max_translation_length }
import ./access
import ./access { JobPass }
import ./jobs { Summary }
import ./lending
import ./matching/ranking { Shortlist }
import ./showings
import ./suggestions { Suggestions }
import ./state { Sentence, State }

// Gives the newest first.
export query list(user: User, db: State) -> List<Summary> {
  access.listed_jobs(db, user).reversed().map(((number, job)) => Summary(db, number, job))
}

const page_size = 20

pub data Row { key position: Int, source: Text, starts_paragraph: Bool, translation: SavedText }

// A sentence that has no translation yet.
pub data Gap { position: Int, page: Int }

// One page of a job's sentences. Pages are numbered from 1.
pub data Sheet { job: Summary, rows: List<Row>, page: Size, page_count: Size, first_gap: Gap? }

export query sheet(user: User, db: State, number: Int, page: Int) -> Sheet {
  // A freelancer sees the text only of their own unfinished jobs.
  claim if succeeds and not access.is_manager(user) {
    db.jobs.row(number) is some(job) and job.freelancer_id == user.id and job.stage == :open
  }

  pass = access.open_job(db, user, number)
  Sheet {
    job: Summary(db, number, pass.job),
    rows: rows_on(db, pass, page),
    page: nearest_page(db, number, page),
    page_count: page_count(db, number),
    first_gap: db.first_untranslated(number)
      .map(position => Gap { position, page: position / page_size + 1 }),
  }
}

// The matches for that page. They're a query of their own, since they change much less often.
export query matches(user: User, db: State, number: Int, page: Int) -> List<Suggestions> {
  // A freelancer sees matches only for their own unfinished jobs.
  claim if succeeds and not access.is_manager(user) {
    db.jobs.row(number) is some(job) and job.freelancer_id == user.id and job.stage == :open
  }

  // And those are never refused.
  claim if db.jobs.row(number) is some(job)
      and job.freelancer_id == user.id
      and job.stage == :open {
    succeeds
  }

  // What's sent for each position is that sentence's matches, among all that the job may use. A
  // freelancer gets just those that are on record.
  claim if succeeds and db.jobs.row(number) is some(job) {
    every found in result {
      db.sentences.row((number, found.position)) is some(sentence) and any shortlist: Shortlist {
        shortlist.is_right_for(state.inside(sentence.source), suggestions.candidates(db, job))
          and found == Suggestions(
            found.position,
            state.inside(sentence.source),
            visible_part(db, user, access.open_job(db, user, number), found.position, shortlist),
          )
      }
    }
  }

  pass = access.open_job(db, user, number)
  rows = rows_on(db, pass, page)
  shortlists = suggestions.shortlists(db, pass, rows.map(row => row.source))
  List.filled_by(rows.size, i => {
    visible = visible_part(db, user, pass, rows[i].position, shortlists[i])
    Suggestions(rows[i].position, rows[i].source, visible)
  })
}

fn visible_part(db: State, user: User, pass: JobPass, position: Int, all: Shortlist) -> Shortlist {
  if access.is_manager(user) { return copy all }
  showings.recorded_part(db, pass, all, showings.beside(db, pass.number, user.id, position))
}

// Puts a page's matches on record as shown to the freelancer, after which `matches` gives them.
export mutation open_matches(user: User, edit db: State, number: Int, page: Int) {
  run in background

  pass = access.job_to_translate(db, user, number)
  rows = rows_on(db, pass, page)
  for i, shortlist in suggestions.shortlists(db, pass, rows.map(row => row.source)) {
    showings.record(edit db, pass, user.id, rows[i].position, shortlist)
  }

  // A translation counts as a copy whether it's saved before its original is shown, or after.
  shown = rows.flat_map(row => showings.beside(db, number, user.id, row.position))
  showings.trace_copies(edit db, pass, shown)
}

// The page calls this as a translation is typed, so the text may be half written, or blank.
export mutation write(user: User, edit db: State, number: Int, position: Int, typed: TextEdit) {
  run in background

  // The sentence is then written beside the matches that it has now, and all that the freelancer
  // has been shown beside it or with its words. It gains no other lender.
  claim if succeeds {
    opened = access.open_job(old db, user, number)
    (old db).sentences.row((number, position)) is some(was)
      and db.sentences.row((number, position)) is some(saved)
      and lending.was_written_beside(
        was,
        saved,
        showings.entries(
          old db,
          opened,
          suggestions.shortlist(old db, opened, state.inside(was.source)),
        )
          + showings.beside(old db, number, user.id, position)
          + showings.originals(
            state.inside(saved.translation).text,
            showings.in_job(old db, number, user.id),
          ),
      )
  }

  // No other sentence changes.
  claim every key: (Int, Int) {
    key == (number, position) or db.sentences.row(key) == (old db).sentences.row(key)
  }

  pass = access.job_to_translate(db, user, number)
  var sentence = db.sentences.get((number, position)) else fail calls.not_found()
  if typed.text.char_count() > max_translation_length {
    fail calls.invalid("A translation can have up to 3,000 characters.")
  }

  var translation = pass.read(sentence.translation)
  translation.apply(typed)
  sentence.translation = Private(state.owner_for_job(number), copy translation)
  current = showings.entries(db, pass, suggestions.shortlist(db, pass, pass.read(sentence.source)))
  shown = showings.beside(db, number, user.id, position)
  copied = showings.originals(translation.text, showings.in_job(db, number, user.id))
  lending.write_beside(edit sentence, current + shown + copied)
  db.sentences.put((number, position), sentence)
}

fn page_count(db: State, number: Int) -> Size {
  max(1, db.sentences.count_under(number).ceil_div(page_size))
}

fn nearest_page(db: State, number: Int, page: Int) -> Size { page.clamp(1, page_count(db, number)) }

fn rows_on(db: State, pass: JobPass, page: Int) -> List<Row> {
  claim every row in result {
    db.sentences.row((pass.number, row.position)) is some(sentence)
      and row.source == state.inside(sentence.source)
  }

  first = (nearest_page(db, pass.number, page) - 1) * page_size
  db.sentences.all().under(pass.number).from((pass.number, first)).limit(page_size).map(row => {
    Sentence { source, starts_paragraph, translation, .. } = row.value()
    Row {
      position: row.key().1,
      source: pass.read(source),
      starts_paragraph,
      translation: pass.read(translation),
    }
  })
}
