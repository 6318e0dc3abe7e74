// What several screens show of a job.
import editing { Draft }
import locale
import ../../share/blanks { is_blank }
import ../../src/jobs { Brief, Status, Summary }
import ./layout { Field }

pub view JobHeading(job: Summary) {
  <title>{job.brief.title}</title>
  <hgroup>
    <h1>{job.brief.title}</h1>
    <JobFacts job={job}/>
  </hgroup>
}

pub view JobFacts(job: Summary) {
  <p class="facts">
    <span>"Job {job.number}"</span>
    <span>{job.client_name}</span>
    <span>{job.languages.label()}</span>
    <span>{job.word_count.with_noun("word", "words")}</span>
    if job.brief.due is not none { <span>"Due " <DueDate job={job}/></span> }
  </p>
}

// The person's own date, which is kept up to date in a tab that's left open.
var today = locale.local_date(Clock.now())

task follow_the_date {
  loop {
    await sleep(1m)
    @today = locale.local_date(Clock.now())
  }
}

pub fn is_overdue(job: Summary) -> Bool {
  job.is_open and job.brief.due is some(due) and @today is some(date) and due < date
}

pub view DueDate(job: Summary) {
  due = job.brief.due else return

  if is_overdue(job) {
    <span class="overdue danger">"{locale.date(due)}, overdue"</span>
  } else {
    "{locale.date(due)}"
  }
}

pub table status_label(status: Status) -> Str {
  :unassigned  => "Unassigned"
  :in_progress => "In progress"
  :finished    => "Finished"
  :filed       => "In memory"
}

pub view StatusBadge(job: Summary) {
  <span
    class="badge job-status"
    class.warning={job.status is :unassigned}
    class.primary={job.status is :in_progress}
    class.success={job.status is :finished}
  >
    {status_label(job.status)}
  </span>
}

pub view Progress(job: Summary) {
  live done = job.sentence_count - job.untranslated_count

  <span class="progress">
    <progress aria-label="Sentences translated" value={@done} max={job.sentence_count}></progress>
    <span>"{@done} of {job.sentence_count}"</span>
    if job.to_check_count > 0 {
      <span class="badge warning">"{job.to_check_count} to check"</span>
    }
  </span>
}

pub view Instructions(job: Summary) {
  if not is_blank(job.brief.instructions) {
    <p class="instructions"><strong>"Instructions: "</strong> {job.brief.instructions}</p>
  }
  if not is_blank(job.feedback) {
    <p class="instructions feedback"><strong>"Sent back: "</strong> {job.feedback}</p>
  }
}

pub view BriefFields(edit brief: Draft<Brief>) {
  <div class="field-row title-and-date">
    <Field label="Title" value={edit @brief.title} required autocomplete="off"/>
    <Field label="Due (optional)" type="date" value={edit @brief.due}/>
  </div>
  <div>
    <label>
      "Instructions (optional)" <textarea value={edit @brief.instructions}></textarea>
    </label>
  </div>
}
