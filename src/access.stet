// Who may see what. main.stet claims that nothing else can look inside a private row.
import calls { SavedText }
import server/backend { Staff, User }
import server/private_rows { Private, Reader }
import ./consent
import ./lending
import ./matching/ranking { Candidate }
import ./roles { Role }
import ./state { Fill, Job, Pair, Sentence, State, Wording }

pub fn is_manager(user: User) -> Bool {
  // It agrees with the role that the People screen shows.
  claim result == (roles.with_rank(user.role) is :manager | :admin)

  // Accounts are saved with these ranks: a freelancer's, a manager's and an admin's.
  claim if user.role == 0 { not result }
  claim if user.role == 1 or user.role == 5 { result }

  user.role >= Role.manager.rank()
}

// A manager may read everything. Only the server can make a `Staff`, and only for a manager.
pub fn read_as_manager<T: Copy + Owned>(_: Staff, stored: Private<T>) -> T {
  copy (stored.read(private_rows.read_as(stored.owner)) else never)
}

// The jobs that someone may know of, by number.
pub fn listed_jobs(db: State, user: User) -> List<(Int, Job)> {
  claim is_manager(user) or every listed in result { listed.1.freelancer_id == user.id }

  if is_manager(user) { return db.jobs.all().to_list() }
  db.jobs.all_with_key(it => it.freelancer, user.id).to_list()
}

// Permission to read one job's text and its matches. Only this module can make one.
pub check JobPass { pub readonly number: Int, pub readonly job: Job, reader: Reader }

// Someone else's job gets the same answer as one that doesn't exist.
pub fn open_job(db: State, user: User, number: Int) -> JobPass {
  claim succeeds
    == (db.jobs.row(number) is some(saved) and (is_manager(user) or is_working_on(user, saved)))
  claim if succeeds {
    result.number == number and db.jobs.row(number) == result.job
  }

  job = db.jobs.get(number) else fail no_such_job()
  if not is_manager(user) {
    if job.freelancer_id != user.id { fail no_such_job() }
    if job.stage != :open { fail job_is_closed() }
  }

  JobPass { number, job, reader: private_rows.read_as(state.owner_for_job(number)) }
}

// The same, for a change that only the job's freelancer may make.
pub fn job_to_translate(db: State, user: User, number: Int) -> JobPass {
  claim if succeeds {
    result.number == number and db.jobs.row(number) == result.job
  }

  claim if succeeds { is_working_on(user, result.job) }

  pass = open_job(db, user, number)
  if pass.job.freelancer_id != user.id {
    fail calls.forbidden("Only the job's freelancer can do that.")
  }

  if pass.job.stage != :open { fail job_is_closed() }
  pass
}

spec fn is_working_on(user: User, job: Job) -> Bool {
  job.freelancer_id == user.id and job.stage == :open
}

fn job_is_closed() -> calls.CallError {
  calls.forbidden("You've finished this job, so its text and its matches are closed.")
}

fn no_such_job() -> calls.CallError {
  calls.not_found("You have no such job. It may have been deleted or reassigned.")
}

pub fn JobPass.read<T: Copy + Owned>(self, stored: Private<T>) -> T {
  copy (stored.read(@reader) else panic("that text is from another job"))
}

pub fn JobPass.is_translated(self, sentence: Sentence) -> Bool {
  claim result == sentence.is_translated()

  state.as_target(@read(sentence.translation).text) is not none
}

// A sentence's translation as it's shown, which may be a fill. That leaves its revision alone, so
// that typing from before the fill isn't taken for a conflict.
pub fn JobPass.shown_text(self, sentence: Sentence, fill: Fill?) -> SavedText {
  saved = @read(sentence.translation)
  if fill is some(it) { SavedText { ..saved, text: @read(it.text) } } else { saved }
}

// This is the only way from the memory to a freelancer.
pub fn borrow(db: State, pass: JobPass, pair: Pair) -> Candidate? {
  // Every pair that the job may use is lent, and no other.
  claim (result is not none) == consent.is_usable(db, pair, pass.job)
  claim if result is some(candidate) { candidate == as_candidate(pair, pass.job) }

  if not lending.permits(db, pass.job, pair) { return none }
  wording = pair.wording.read(private_rows.read_as(pair.client_id())) else never
  Candidate {
    source: wording.source,
    target: wording.target,
    is_own: pair.client_id() == pass.job.client_id,
    lender_ids: pair.owner_ids().filter(id => id != pass.job.client_id),
  }
}

pub spec fn as_candidate(pair: Pair, job: Job) -> Candidate {
  Wording { source, target } = state.inside(pair.wording)
  others = consent.contributors(pair).filter(id => id != job.client_id)
  lender_ids = others[..min(others.size, Size.max_items())]  // No real list is longer.
  Candidate { source, target, is_own: pair.wording.owner == job.client_id, lender_ids }
}
