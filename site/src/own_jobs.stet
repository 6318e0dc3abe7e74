// A freelancer's list of their jobs.
import locale
import ../../share/blanks { is_blank }
import ../../src/jobs { Summary }
import ./job_parts { JobFacts, Progress }

pub view OwnJobs(jobs: List<Summary>) {
  live in_hand = jobs
    .filter(job => job.is_open)
    .sorted_by(job => (job.brief.due is none, job.brief.due?.text() else "", job.number))
  live finished = jobs.filter(job => not job.is_open)

  <title>"Your jobs"</title>
  <header><hgroup><h1>"Your jobs"</h1><p>"What's due soonest comes first."</p></hgroup></header>
  if @in_hand.is_empty() {
    <p class="empty">
      "You have nothing to translate. A job appears here once it's assigned to you."
    </p>
  } else {
    <ul class="job-cards">
      for job in @in_hand { <JobCard job={job}/> }
    </ul>
  }
  if not @finished.is_empty() {
    <section id="finished">
      <h2>"Finished"</h2>
      <ul class="list">
        for job in @finished { <FinishedRow job={job}/> }
      </ul>
    </section>
  }
}

view JobCard(job: Summary) {
  <li class="card stack">
    <h2><a href="/jobs/{job.number}">{job.brief.title}</a></h2>
    <JobFacts job={job}/>
    <div class="row">
      <Progress job={job}/>
      if not is_blank(job.feedback) { <span class="badge warning end">"Sent back"</span> }
    </div>
  </li>
}

view FinishedRow(job: Summary) {
  <li>
    <div>{job.brief.title} <JobFacts job={job}/></div>
    if job.finished_at is some(at) {
      <span class="muted">"Finished {locale.moment_date(at)}"</span>
    }
  </li>
}
