// The matches for one page of a job: what may be sent, and what has to go on record before that.
import server/backend { User }
import ./access { JobPass }
import ./consent
import ./job_sheet
import ./matching/ranking { Shortlist }
import ./shown_matches { Display }
import ./state { Job, State }
import ./suggestions { Suggestions }

pub fn suggestions_on(db: State, user: User, pass: JobPass, page: Int) -> List<Suggestions> {
  rows = job_sheet.rows_on(db, pass, page)
  shortlists = suggestions.shortlists(db, pass, rows.map(row => row.source))
  List.filled_by(rows.size, i => {
    visible = visible_part(db, user, pass, rows[i].position, shortlists[i])
    Suggestions(rows[i].position, rows[i].source, visible)
  })
}

// A freelancer only gets the matches that are on record as shown to them.
fn visible_part(db: State, user: User, pass: JobPass, position: Int, all: Shortlist) -> Shortlist {
  claim is_visible_part(db, user, pass.number, pass.job, position, all, result)

  if access.is_manager(user) { return copy all }
  recorded = shown_matches.beside(db.showings, pass.number, user.id, position)
  shown_matches.recorded_part(db, pass, all, recorded)
}

// What has to go on record before a freelancer is sent all of the page's matches.
pub fn displays_on(db: State, pass: JobPass, page: Int) -> List<Display> {
  claim every display: Display {
    if result.has(display) { is_right_display(db, pass.number, pass.job, display) }
  }

  rows = job_sheet.rows_on(db, pass, page)
  shortlists = suggestions.shortlists(db, pass, rows.map(row => row.source))
  List.filled_by(rows.size, i => Display {
    position: rows[i].position,
    matches: shown_matches.of_shortlist(db, pass, shortlists[i]),
  })
}

// ## What the claims mean

// Whether these are their sentence's matches, as far as this user may be sent them.
pub spec fn are_right_suggestions(db: State, user: User, number: Int, found: Suggestions) -> Bool {
  db.jobs.row(number) is some(job)
    and db.sentences.row((number, found.position)) is some(sentence)
    and any all: Shortlist, visible: Shortlist {
      all.is_right_for(state.inside(sentence.source), suggestions.candidates(db, job))
        and is_visible_part(db, user, number, job, found.position, all, visible)
        and found == Suggestions(found.position, state.inside(sentence.source), visible)
    }
}

pub spec fn is_visible_part(
  db: State,
  user: User,
  number: Int,
  job: Job,
  position: Int,
  all: Shortlist,
  visible: Shortlist,
) -> Bool {
  opaque

  if access.is_manager(user) { return visible == all }
  shown = db.showings.row((number, user.id, position))?.matches else []
  visible.count == all.count
    and visible.closest == shown_matches.recorded_matches(db, job, all.closest, shown)
}

// Whether it has what's to be recorded of its sentence's closest matches, and no others.
pub spec fn is_right_display(db: State, number: Int, job: Job, display: Display) -> Bool {
  db.sentences.row((number, display.position)) is some(sentence) and any all: Shortlist {
    all.is_right_for(state.inside(sentence.source), suggestions.candidates(db, job))
      and identical(
        display.matches[..],
        shown_matches.of_shortlist_among(consent.usable_rows(db, job), job, all),
      )
  }
}
