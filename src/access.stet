// Who may see what. main.stet claims that nothing else can look inside a private row.
import server/backend { Staff, User }
import server/private_rows { Private }
import ./roles { Role }
import ./state { Job, State }

pub fn is_manager(user: User) -> Bool { user.role >= Role.manager.rank() }

// A manager may read everything. Only the server can make a `Staff`, and only for a manager.
pub fn read_as_manager<T: Copy + Owned>(_: Staff, stored: Private<T>) -> T {
  copy (stored.read(private_rows.read_as(stored.owner)) else never)
}

// The jobs that someone may know of, by number.
pub fn listed_jobs(db: State, user: User) -> List<(Int, Job)> {
  claim is_manager(user) or every listed in result { listed.1.freelancer_id == user.id }

  if is_manager(user) { return db.jobs.all().to_list() }
  db.jobs.all_with_key(it => it.freelancer, user.id).to_list()
}
