// Who may see what. main.stet claims that nothing else can look inside a private row.
import calls
import server/backend { Staff, User }
import server/private_rows { Private, Reader }
import ./consent
import ./lending
import ./roles { Role }
import ./state { Job, Pair, State, Wording }

pub fn is_manager(user: User) -> Bool {
  // It agrees with the role that the People screen shows.
  claim result == (roles.with_rank(user.role) is :manager | :admin)

  // Accounts are saved with these ranks: a freelancer's, a manager's and an admin's.
  claim if user.role == 0 { not result }
  claim if user.role == 1 or user.role == 5 { result }

  user.role >= Role.manager.rank()
}

// A manager may read everything. Only the server can make a `Staff`, and only for a manager.
pub fn read_as_manager<T: Copy + Owned>(_: Staff, stored: Private<T>) -> T {
  copy (stored.read(private_rows.read_as(stored.owner)) else never)
}

// The jobs that someone may know of, by number.
pub fn listed_jobs(db: State, user: User) -> List<(Int, Job)> {
  claim is_manager(user) or every listed in result { listed.1.freelancer_id == user.id }

  if is_manager(user) { return db.jobs.all().to_list() }
  db.jobs.all_with_key(it => it.freelancer, user.id).to_list()
}

// Permission to read one job's text and its matches. Only this module can make one.
pub check JobPass { pub readonly number: Int, pub readonly job: Job, reader: Reader }

// Someone else's job gets the same answer as one that doesn't exist.
pub fn open_job(db: State, user: User, number: Int) -> JobPass {
  claim succeeds
    == (db.jobs.row(number) is some(saved) and (is_manager(user) or is_working_on(user, saved)))
  claim if succeeds {
    result.number == number and db.jobs.row(number) == result.job
  }

  job = db.jobs.get(number) else fail no_such_job()
  if not is_manager(user) {
    if job.freelancer_id != user.id { fail no_such_job() }
    if job.stage != :open { fail job_is_closed() }
  }

  JobPass { number, job, reader: private_rows.read_as(state.owner_for_job(number)) }
}

// The same, for a change that only the job's freelancer may make.
pub fn job_to_translate(db: State, user: User, number: Int) -> JobPass {
  claim if succeeds {
    result.number == number and db.jobs.row(number) == result.job
  }

  claim if succeeds { is_working_on(user, result.job) }

  pass = open_job(db, user, number)
  if pass.job.freelancer_id != user.id {
    fail calls.forbidden("Only the job's freelancer can do that.")
  }

  if pass.job.stage != :open { fail job_is_closed() }
  pass
}

spec fn is_working_on(user: User, job: Job) -> Bool {
  job.freelancer_id == user.id and job.stage == :open
}

fn job_is_closed() -> calls.CallError {
  calls.forbidden("You've finished this job, so its text and its matches are closed.")
}

fn no_such_job() -> calls.CallError {
  calls.not_found("You have no such job. It may have been deleted or reassigned.")
}

pub fn JobPass.read<T: Copy + Owned>(self, stored: Private<T>) -> T {
  copy (stored.read(@reader) else panic("that text is from another job"))
}

// A pair that has been opened for one job. `lender_ids` are the other clients who allowed that.
pub data Loan { wording: Wording, is_own: Bool, lender_ids: List<Text> }

// This is the only way from the memory to a freelancer.
pub fn borrow(db: State, pass: JobPass) -> List<Loan> {
  // Whatever is lent is a saved pair, and none of those whose words are in it has forbidden that.
  claim every loan in result {
    any row in db.pairs.entries() {
      loan.is_of(row.1, pass.job) and not consent.is_forbidden(db, row.1, pass.job)
    }
  }

  // Every pair that the job may use is lent, and no other.
  spec usable = consent.usable_pairs(db, pass.job)
  claim result.size == usable.size and every i, loan in result { loan.is_of(usable[i], pass.job) }

  pairs = lending.permitted_pairs(db, pass.job)
  prove every pair in pairs { not consent.is_forbidden(db, pair, pass.job) }

  loans = pairs.map(pair => Loan {
    wording: copy (pair.wording.read(private_rows.read_as(pair.client_id())) else never),
    is_own: pair.client_id() == pass.job.client_id,
    lender_ids: pair.owner_ids().filter(id => id != pass.job.client_id),
  })

  prove every i in 0..loans.size { loans[i].is_of(pairs[i], pass.job) }
  loans
}

pub spec fn Loan.is_of(self, pair: Pair, job: Job) -> Bool {
  pair.wording == Private(pair.wording.owner, @wording)
    and @is_own == (pair.wording.owner == job.client_id)
    and @lender_ids == consent.contributors(pair).filter(id => id != job.client_id)
}
