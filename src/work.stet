// What a freelancer sees of their jobs. A manager can look over their shoulder.
import server/backend { User }
import ./access
import ./jobs { Summary }
import ./state { State }

// Gives the newest first.
export query list(user: User, db: State) -> List<Summary> {
  access.listed_jobs(db, user).reversed().map(((number, job)) => Summary(db, number, job))
}
