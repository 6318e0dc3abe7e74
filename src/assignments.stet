// Choosing a job's freelancer.
import calls { Seen }
import unicode
import server/backend { Staff, Tx }
import server/members { Member }
import ./account
import ./clients
import ./jobs { Standing }
import ./roles { Role }
import ./state { database, Job, State }

// `rival_names` are the competitors of the job's client that this freelancer is also working for.
// Each job only shows what's permitted, but one person could carry a sentence between the two.
pub data Freelancer { key id: Text, name: Text, job_count: Int, rival_names: List<Text> }

// Gives those who could take a job, in the order of their names.
export query freelancers(_: Staff, number: Int) -> List<Freelancer> {
  available = database.members().list().items.filter(member => can_take_jobs(member))
  job = jobs.find(database.state(), number)
  available
    .map(member => describe(database.state(), member.id, job.client_id))
    .sorted_by(freelancer => unicode.name_key(freelancer.name))
}

fn can_take_jobs(member: Member) -> Bool {
  member.role == Role.freelancer.rank() and not member.disabled
}

pub fn is_available(tx: Tx, id: Str) -> Bool {
  tx.members.get(id) is some(member) and can_take_jobs(member)
}

fn describe(db: State, id: Str, client_id: Str) -> Freelancer {
  in_hand = db.jobs.all_with_key(it => it.freelancer, id).values().filter(job => job.stage == :open)
  var rival_ids = List<Text>()
  for job in in_hand {
    is_rival = names_as_competitor(db, client_id, job.client_id)
      or names_as_competitor(db, job.client_id, client_id)
    if is_rival and not rival_ids.has(job.client_id) { rival_ids.push(job.client_id) }
  }

  Freelancer {
    id,
    name: account.name_of(db, id),
    job_count: in_hand.size,
    rival_names: clients.names_of(db, rival_ids),
  }
}

fn names_as_competitor(db: State, client_id: Str, other_id: Str) -> Bool {
  db.clients.get(client_id) is some(client) and client.terms.competitor_ids.has(other_id)
}

// With none, the job is taken away from whoever has it. Its translations stay for the next person.
export mutation assign(
  _: Staff,
  edit db: State,
  edit tx: Tx,
  seen: Seen<Standing>,
  freelancer_id: Text?,
) {
  job = jobs.find_as_seen(db, seen)
  if job.stage != :open {
    fail calls.invalid("This job is finished. Send it back first.")
  }

  if freelancer_id is some(id) and not is_available(tx, id) {
    fail calls.invalid("That person is no longer one of the agency's freelancers.")
  }

  db.jobs.put(seen.value.number, Job { ..job, freelancer_id, revision: job.revision + 1 })
}

// Frees the unfinished jobs of someone who is no longer a freelancer, so that they aren't
// forgotten.
pub fn unassign_all(edit db: State, freelancer_id: Str) {
  for number in db.jobs.all_with_key(it => it.freelancer, freelancer_id).keys() {
    job = jobs.find(db, number)
    if job.stage != :open { continue }
    db.jobs.put(number, Job { ..job, freelancer_id: none, revision: job.revision + 1 })
  }
}
