// The calls by which a freelancer sees their jobs and works on them, and what's claimed of each. A
// manager can look over their shoulder.
import calls { TextEdit }
import server/backend { User }
import server/private_rows { Private }
import ../share/limits { max_translation_length, translation_too_long }
import ./access
import ./autofill { Offer, Outcome, SeenFill }
import ./job_sheet { Sheet }
import ./jobs { Summary }
import ./lending
import ./page_matches
import ./saving
import ./shown_matches
import ./state { State }
import ./suggestions { Suggestions }
import ./typed_edits

// ## Seeing jobs

// Gives the newest first.
export query list(user: User, db: State) -> List<Summary> {
  access.listed_jobs(db, user).reversed().map(((number, job)) => Summary(db, number, job))
}

export query sheet(user: User, db: State, number: Int, page: Int) -> Sheet {
  // A freelancer sees the text only of their own unfinished jobs.
  claim if succeeds and not access.is_manager(user) {
    db.jobs.row(number) is some(job) and job.freelancer_id == user.id and job.stage == :open
  }

  Sheet(db, access.open_job(db, user, number), page)
}

// ## Matches

// The matches for a sheet's page. They're a query of their own, since they change much less often.
export query matches(user: User, db: State, number: Int, page: Int) -> List<Suggestions> {
  // A freelancer sees matches only for their own unfinished jobs.
  claim if succeeds and not access.is_manager(user) {
    db.jobs.row(number) is some(job) and job.freelancer_id == user.id and job.stage == :open
  }

  // And those are never refused.
  claim if db.jobs.row(number) is some(job)
      and job.freelancer_id == user.id
      and job.stage == :open {
    succeeds
  }

  // What's sent for each position is that sentence's matches, among all that the job may use. A
  // freelancer gets just those that are on record.
  claim every found: Suggestions {
    if succeeds and result.has(found) {
      page_matches.are_right_suggestions(db, user, number, found)
    }
  }

  page_matches.suggestions_on(db, user, access.open_job(db, user, number), page)
}

// Puts a page's matches on record as shown to the freelancer, after which `matches` gives them.
export mutation open_matches(user: User, edit db: State, number: Int, page: Int) {
  run in background

  pass = access.job_to_translate(db, user, number)
  displays = page_matches.displays_on(db, pass, page)
  shown_matches.show(edit db.showings, edit db.sentences, db.fills, pass, user.id, displays)
}

// ## Filling

// Fills in each sentence that's blank or still to check, and whose translation is known.
export mutation fill_known(user: User, edit db: State, number: Int) -> Outcome {
  // It changes no translation that was typed or checked.
  claim shown_matches.only_gain_lenders(old db.sentences, db.sentences, number)

  // Each sentence is filled by the rules, from all that the job may use.
  claim every position: Int {
    if succeeds
        and db.jobs.row(number) is some(job)
        and (old db).sentences.row((number, position)) is not none {
      any offer: Offer {
        offer.position == position
          and offer.is_right_for(old db, number, job)
          and autofill.follows(
            offer,
            number,
            old db.sentences,
            old db.fills,
            db.sentences,
            db.fills,
          )
      }
    }
  }

  // Whatever it puts in is on the terms of every client whose words those are.
  claim every key: (Int, Int) {
    db.fills.row(key) == (old db).fills.row(key)
      or (key.0 == number and autofill.is_accounted_for(old db, db, key))
  }

  pass = access.job_to_translate(db, user, number)
  offers = autofill.offers(db, pass)
  prove every position: Int {
    db.sentences.row((number, position)) is none or any it in offers { it.position == position }
  }

  outcome =
    autofill.fill_job(edit db.sentences, edit db.fills, edit db.showings, pass, user.id, offers)
  prove every it in offers {
    db.fills.row((number, it.position)) == (old db).fills.row((number, it.position))
      or autofill.is_accounted_for(old db, db, (number, it.position))
  } by {
    autofill.rules_keep_terms(old db, db, number, pass.job, it)
  }

  outcome
}

// Checks those of these fills that still have the text that was seen, and returns how many did.
export mutation accept(user: User, edit db: State, number: Int, seen: List<SeenFill>) -> Int {
  claim every key: (Int, Int) {
    autofill.is_accepted_or_left(
      key,
      number,
      seen,
      old db.sentences,
      old db.fills,
      db.sentences,
      db.fills,
    )
  }

  pass = access.job_to_translate(db, user, number)
  autofill.accept(edit db.sentences, edit db.fills, pass, seen)
}

// ## Typing

// The page calls this as a translation is typed, so the text may be half written, or blank.
export mutation write(user: User, edit db: State, number: Int, position: Int, typed: TextEdit) {
  run in background

  // The sentence is then written beside the matches that it has now, and all that the freelancer
  // has been shown beside it or with its words. It gains no other lender.
  claim if succeeds {
    opened = access.open_job(old db, user, number)
    (old db).sentences.row((number, position)) is some(was)
      and db.sentences.row((number, position)) is some(saved)
      and lending.was_written_beside(
        was,
        saved,
        shown_matches.of_shortlist(
          old db,
          opened,
          suggestions.shortlist(old db, opened, state.inside(was.source)),
        )
          + shown_matches.beside(old db.showings, number, user.id, position)
          + shown_matches.with_same_words(
            old db.showings,
            number,
            user.id,
            state.inside(saved.translation).text,
          ),
      )
  }

  // However late the save comes, no client is left out whose match was shown.
  claim if succeeds {
    db.sentences.row((number, position)) is some(saved)
      and saving.credits_all_shown(saved, old db.showings, number, user.id, position)
  }

  // What was typed is saved, and nothing else about the sentence changes.
  claim if succeeds {
    (old db).sentences.row((number, position)) is some(was)
      and db.sentences.row((number, position)) is some(saved)
      and (saved.source, saved.starts_paragraph) == (was.source, was.starts_paragraph)
      and saved.translation == Private(
        state.owner_for_job(number),
        typed_edits.merged(
          state.inside(was.translation),
          (old db).fills.row((number, position)).map(fill => state.inside(fill.text)),
          typed,
        ),
      )
  }

  // No other sentence changes, and a refusal changes none.
  claim if fails { identical(db.sentences, old db.sentences) }
  claim every key: (Int, Int) {
    key == (number, position) or db.sentences.row(key) == (old db).sentences.row(key)
  }

  pass = access.job_to_translate(db, user, number)
  sentence = db.sentences.get((number, position)) else fail calls.not_found()
  if typed.text.char_count() > max_translation_length { fail calls.invalid(translation_too_long) }

  filled = db.fills.get((number, position)).map(fill => pass.read(fill.text))
  translation = typed_edits.merged(pass.read(sentence.translation), filled, typed)
  shortlist = suggestions.shortlist(db, pass, pass.read(sentence.source))
  current = shown_matches.of_shortlist(db, pass, shortlist)
  saving.save(
    edit db.sentences,
    edit db.fills,
    db.showings,
    pass,
    user.id,
    position,
    translation,
    current,
  )
}
