// A freelancer's list of their jobs.
import ../../src/jobs { Summary }
import ./job_parts { JobFacts, Progress }

pub view OwnJobs(jobs: List<Summary>) {
  <title>"Your jobs"</title>
  <h1>"Your jobs"</h1>
  if jobs.is_empty() {
    <p class="empty">
      "You have nothing to translate. A job appears here once it's assigned to you."
    </p>
  }
  <ul class="job-cards">
    for job in jobs {
      <li class="card stack">
        <h2><a href="/work/{job.number}">{job.brief.title}</a></h2>
        <JobFacts job={job}/>
        <Progress job={job}/>
      </li>
    }
  </ul>
}
