// What managers do with jobs: type them in, follow them, and correct or delete them.
import calls { Edit, SavedText, Seen }
import fields
import time
import server/backend { Staff }
import server/private_rows { Private }
import ../share/blanks
import ../share/languages { Languages }
import ../share/limits { JobText, max_sentences, max_source_length }
import ../share/splitting
import ./account
import ./clients
import ./matching/words
import ./shown_matches
import ./state { Job, Sentence, SourceText, Stage, State }

pub type Brief = state.Brief

// What a manager types in for a new job. `by_lines` is as for `splitting.split`.
pub data Order {
  client_id: Text,
  languages: Languages,
  brief: Brief,
  text: JobText,
  by_lines: Bool,
}

// Returns the job's number.
export mutation create(_: Staff, edit db: State, order: Order) -> Int {
  // Each of its sentences is one that the memory could keep.
  claim every key: (Int, Int) {
    if succeeds and (old db).sentences.row(key) is none and db.sentences.row(key) is some(added) {
      blanks.has_text(state.inside(added.source))
        and SourceText.of(state.inside(added.source)) is not none
    }
  }

  Order { client_id, languages, brief, text, by_lines } = order
  _ = clients.find(db, client_id)
  state.refuse_blank_title(brief.title, field: "brief.title")
  sentences = splitting.split(text, by_lines)
  check_sentences(sentences)

  db.last_job_number += 1
  number = db.last_job_number
  word_count = sentences.sum(sentence => words.count(sentence.text))
  db.jobs.insert(number, Job { client_id, languages, brief, word_count })
  owner = state.owner_for_job(number)
  for position, sentence in sentences {
    db.sentences.insert((number, position), Sentence {
      source: Private(owner, sentence.text),
      starts_paragraph: sentence.starts_paragraph,
      translation: Private(owner, SavedText {}),
    })
  }

  number
}

fn check_sentences(sentences: [splitting.Sentence]) {
  if sentences.is_empty() {
    fail calls.invalid("Enter the text to translate.", field: "text")
  }

  if sentences.size > max_sentences {
    fail calls.invalid("A job can have up to 2,000 sentences. Split this one.", field: "text")
  }

  if sentences.find_where(it => it.text.char_count() > max_source_length) is some(at) {
    fail calls.invalid(
      "Sentence {at + 1} has over 1,000 characters. Put a line break in it.",
      field: "text",
    )
  }
}

// A job as it stood when someone decided about it.
pub data Standing { number: Int, revision: Int }

pub type Status = unassigned | in_progress | finished | filed

table status_of(stage: Stage, has_freelancer: Bool) -> Status {
  :open     | false => :unassigned
  :open     | true  => :in_progress
  :finished | _     => :finished
  :filed    | _     => :filed
}

// What's shown of a job in a list, or above its sentences.
pub data Summary {
  key number: Int,
  revision: Int,
  brief: Brief,
  client_name: Text,
  languages: Languages,
  word_count: Int,
  sentence_count: Int,
  untranslated_count: Int,  // including those that are to check
  to_check_count: Int,
  freelancer_id: Text?,
  freelancer_name: Text,
  status: Status,
  is_open: Bool,
  finished_at: Moment?,
  feedback: Text,
}

pub Summary is fields.Fields

pub fn Summary.new(db: State, number: Int, job: Job) -> Summary {
  Summary {
    number,
    revision: job.revision,
    brief: job.brief,
    client_name: clients.name_of(db, job.client_id),
    languages: job.languages,
    word_count: db.word_count(number),
    sentence_count: db.sentences.count_under(number),
    untranslated_count: db.untranslated_count(number),
    to_check_count: db.fills.count_under(number),
    freelancer_id: job.freelancer_id,
    freelancer_name: account.name_of(db, job.freelancer_id else ""),
    status: status_of(job.stage, has_freelancer: job.freelancer_id is not none),
    is_open: job.stage == :open,
    finished_at: job.finished_at,
    feedback: job.feedback,
  }
}

export mutation update_brief(_: Staff, edit db: State, number: Int, change: Edit<Brief>) -> Brief {
  job = find(db, number)
  brief = change.over(job.brief)
  state.refuse_blank_title(brief.title, field: "title")
  db.jobs.put(number, Job { ..job, brief })
  brief
}

export mutation delete(_: Staff, edit db: State, seen: Seen<Standing>) {
  number = seen.value.number
  _ = find_as_seen(db, seen)
  db.jobs.remove(number)
  for key in db.sentences.all().under(number).keys() { db.sentences.remove(key) }
  for key in db.fills.all().under(number).keys() { db.fills.remove(key) }
  shown_matches.forget(edit db, number)
}

pub fn find(db: State, number: Int) -> Job {
  db.jobs.get(number)
    else fail calls.not_found("There's no job {number}. It may have been deleted.")
}

// Refuses a decision that was made from a screen that's out of date.
pub fn find_as_seen(db: State, seen: Seen<Standing>) -> Job {
  number = seen.value.number
  job = find(db, number)
  seen.check_unchanged(Standing { number, revision: job.revision })
  job
}
