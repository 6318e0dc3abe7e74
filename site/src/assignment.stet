// The dialog in which a manager chooses a job's freelancer.
import calls
import locale
import widgets/dialog
import ../../src/assignments { Freelancer }
import ../../src/jobs { Standing, Summary }

pub view AssignDialog(job: Summary, on.close) {
  live freelancers = Server.assignments.freelancers(job.number)
  live decision = calls.deciding_on(Standing { number: job.number, revision: job.revision })

  action assign(freelancer_id: Text?) {
    skip if running

    await Server.assignments.assign(@decision.seen, freelancer_id)
    await on.close()
  }

  <dialog.Dialog class="roomy" aria-label="Choose a freelancer" on.close={on.close()}>
    <div class="stack">
      <h2>"Choose a freelancer"</h2>
      if @freelancers is some(loaded) {
        if loaded.is_empty() {
          <p class="empty">"There are no freelancers yet." <a href="/people">"Invite one"</a></p>
        }
        <ul class="list">
          for freelancer in loaded {
            <FreelancerRow freelancer={freelancer} job={job} on.choose={assign(value)}/>
          }
        </ul>
      }
      <div class="row"><button class="end" on.click={on.close()}>"Cancel"</button></div>
    </div>
  </dialog.Dialog>
}

view FreelancerRow(freelancer: Freelancer, job: Summary, on.choose: Text?) {
  <li>
    <div>
      {freelancer.name}
      <small>"{freelancer.job_count.with_noun("job", "jobs")} in hand"</small>
      if not freelancer.rival_names.is_empty() {
        <small class="rival-warning">
          "Also working for {locale.list(freelancer.rival_names)}, in competition with {job.client_name}"
        </small>
      }
    </div>
    if job.freelancer_id == freelancer.id {
      <button aria-label="Unassign {freelancer.name}" on.click={on.choose(none)}>"Unassign"</button>
    } else {
      <button aria-label="Assign to {freelancer.name}" on.click={on.choose(freelancer.id)}>
        "Assign"
      </button>
    }
  </li>
}
