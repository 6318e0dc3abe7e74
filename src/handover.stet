// The end of a job. Its freelancer marks it finished, and a manager sends it back, or downloads and
// files it.
import calls { Seen }
import server/backend { Staff, Tx, User }
import ./access
import ./assignments
import ./filing
import ./filing { Translated }
import ./jobs { Standing }
import ./lineage
import ./memory
import ./shown_matches
import ./state { Job, Pair, State }

pub type Feedback = state.Note

export mutation finish(user: User, edit db: State, edit tx: Tx, seen: Seen<Standing>) {
  claim every position: Int {
    if succeeds and db.sentences.row((seen.value.number, position)) is some(sentence) {
      sentence.is_translated()
    }
  }

  number = seen.value.number
  job = copy access.job_to_translate(db, user, number).job
  seen.check_unchanged(Standing { number, revision: job.revision })
  if db.untranslated_count(number) > 0 {
    first = db.first_untranslated(number) else panic("one has just been counted")
    fail calls.invalid("{db.describe_gap(number, first)}")
  }

  db.jobs.put(number, Job {
    ..job,
    stage: :finished,
    finished_at: tx.now,
    revision: job.revision + 1,
  })
}

// The freelancer gets the job again, with its matches. If they've left, it's unassigned.
export mutation send_back(
  _: Staff,
  edit db: State,
  edit tx: Tx,
  seen: Seen<Standing>,
  feedback: Feedback,
) {
  job = jobs.find_as_seen(db, seen)
  if job.stage != :finished { fail calls.invalid("Only a finished job can be sent back.") }
  freelancer_id: Text? = if job.freelancer_id is some(id) and assignments.is_available(tx, id) {
    id
  } else {
    none
  }

  reopened = Job {
    ..job,
    freelancer_id,
    stage: :open,
    finished_at: none,
    feedback,
    revision: job.revision + 1,
  }

  db.jobs.put(seen.value.number, reopened)
}

// Puts a finished job's translations in the memory, and returns how many pairs were new.
export mutation file(manager: Staff, edit db: State, edit tx: Tx, seen: Seen<Standing>) -> Int {
  // Nothing but an out-of-date screen stops a finished job from being filed.
  claim succeeds
    == ((old db).jobs.row(seen.value.number) is some(saved)
      and saved.stage == :finished
      and saved.revision == seen.value.revision)

  // Each of its sentences is then in the memory.
  claim every position: Int {
    if succeeds
        and db.jobs.row(seen.value.number) is some(filed)
        and db.sentences.row((seen.value.number, position)) is some(sentence) {
      filing.opened(sentence).wording() is none or any _, pair in db.pairs.contents() {
        filing.has_wording_of(pair, filed, filing.opened(sentence))
      }
    }
  }

  // A pair that it adds is one of those, and has every lender of every sentence with its wording.
  claim every id: Text {
    if succeeds and db.pairs.row(id) != (old db).pairs.row(id) {
      db.pairs.row(id) is some(pair)
        and db.jobs.row(seen.value.number) is some(filed)
        and is_filed_from(db, seen.value.number, filed, pair)
    }
  }

  (number, job) = (seen.value.number, jobs.find_as_seen(db, seen))
  if job.stage != :finished {
    fail calls.invalid("Only a finished job can be added to the memory.")
  }

  rows = db.sentences.all().under(number).to_list()
  sentences = rows.map(((_, sentence)) => Translated {
    source: access.read_as_manager(manager, sentence.source),
    translation: access.read_as_manager(manager, sentence.translation).text,
    lender_ids: sentence.lender_ids,
    pair_ids: sentence.pair_ids,
  })

  prove every i, row in rows {
    row.0.0 == number
      and db.sentences.row((number, row.0.1)) == row.1
      and sentences[i] == filing.opened(row.1)
  }

  prove every position: Int {
    if db.sentences.row((number, position)) is some(sentence) {
      sentences.has(filing.opened(sentence))
    }
  }

  pairs = filing.pairs_from(job, sentences)
  prove every pair in pairs { is_filed_from(db, number, job, pair) }
  db.jobs.put(number, Job { ..job, stage: :filed, revision: job.revision + 1 })
  shown_matches.forget(edit db, number)
  new_ids = memory.add_missing(manager, edit db, edit tx, job.client_id, pairs)
  record_parents(manager, edit db, new_ids, sentences)
  new_ids.size
}

fn record_parents(manager: Staff, edit db: State, new_ids: [Text], sentences: [Translated]) {
  parent_ids = filing.parent_ids(sentences)
  for id in new_ids {
    pair = db.pairs.get(id) else panic("it has just been added")
    wording = access.read_as_manager(manager, pair.wording)
    lineage.add_parents(
      edit db,
      id,
      parent_ids.get(wording) else panic("it's one of the sentences"),
    )
  }
}

spec fn is_filed_from(db: State, number: Int, job: Job, pair: Pair) -> Bool {
  (any position: Int {
    db.sentences.row((number, position)) is some(sentence)
      and filing.has_wording_of(pair, job, filing.opened(sentence))
  })
    and every position: Int {
      if db.sentences.row((number, position)) is some(sentence) {
        filing.keeps_lenders_of(pair, filing.opened(sentence))
      }
    }
}

// A finished job's translation as one text, with the paragraphs of its source.
export query translated_text(manager: Staff, db: State, number: Int) -> Text {
  job = jobs.find(db, number)
  if job.stage == :open { fail calls.invalid("This job isn't finished yet.") }
  space = if job.languages.target is :chinese | :japanese { "" } else { " " }
  var text = ""
  for sentence in db.sentences.all().under(number).values() {
    if not text.is_empty() {
      text.add(if sentence.starts_paragraph { "\n\n" } else { space })
    }

    // An earlier release may have let the job be finished with a blank one.
    text.add(state.as_target(access.read_as_manager(manager, sentence.translation).text) else "")
  }

  "{text}\n"
}
