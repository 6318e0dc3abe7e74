// What several screens show of a job.
import editing { Draft }
import locale
import ../../src/jobs { Brief, Summary }
import ./layout { Field }

pub view JobHeading(job: Summary) {
  <title>{job.brief.title}</title>
  <hgroup>
    <h1>{job.brief.title}</h1>
    <JobFacts job={job}/>
  </hgroup>
}

pub view JobFacts(job: Summary) {
  <p class="facts">
    <span>"Job {job.number}"</span>
    <span>{job.client_name}</span>
    <span>{job.languages.label()}</span>
    <span>{job.word_count.with_noun("word", "words")}</span>
    if job.brief.due is not none { <span>"Due " <DueDate job={job}/></span> }
  </p>
}

pub view DueDate(job: Summary) {
  due = job.brief.due else return

  {locale.date(due)}
}

pub view Progress(job: Summary) {
  live done = job.sentence_count - job.untranslated_count

  <span class="progress">
    <progress aria-label="Sentences translated" value={@done} max={job.sentence_count}></progress>
    <span>"{@done} of {job.sentence_count}"</span>
  </span>
}

pub view Instructions(job: Summary) {
  if not job.brief.instructions.is_blank() {
    <p class="instructions"><strong>"Instructions: "</strong> {job.brief.instructions}</p>
  }
}

pub view BriefFields(edit brief: Draft<Brief>) {
  <div class="field-row title-and-date">
    <Field label="Title" value={edit @brief.title} required autocomplete="off"/>
    <Field label="Due (optional)" type="date" value={edit @brief.due}/>
  </div>
  <div>
    <label>
      "Instructions (optional)" <textarea value={edit @brief.instructions}></textarea>
    </label>
  </div>
}
