// Says where a job stands, and offers what a manager can do about that.
import browser
import calls
import icons { Icon }
import locale
import widgets/dialog
import widgets/toasts
import ../../src/handover
import ../../src/jobs { Standing, Summary }
import ./assignment { AssignDialog }
import ./job_parts { Progress, StatusBadge }

pub view NextStep(job: Summary) {
  var is_assigning = false
  var is_sending_back = false

  <div class="card row next-step">
    <StatusBadge job={job}/>
    match job.status {
      :unassigned => {
        <p>"Nobody has this job yet."</p>
        <button class="primary end" on.click={@is_assigning = true}>"Assign"</button>
      }
      :in_progress => {
        <p>"{job.freelancer_name} is translating this."</p>
        <Progress job={job}/>
        <button class="end" on.click={@is_assigning = true}>"Reassign"</button>
      }
      :finished => {
        <FinishedBy job={job}/>
        <DownloadButton job={job}/>
        <button on.click={@is_sending_back = true}>"Send back"</button>
        <FileButton job={job}/>
      }
      :filed => {
        <FinishedBy job={job}/>
        <DownloadButton job={job}/>
      }
    }
  </div>
  if @is_assigning {
    <AssignDialog job={job} on.close={@is_assigning = false}/>
  }
  if @is_sending_back {
    <SendBackDialog job={job} on.close={@is_sending_back = false}/>
  }
}

view FinishedBy(job: Summary) {
  at = job.finished_at else return

  <p>"{job.freelancer_name} finished this on {locale.moment_date(at)}."</p>
}

view DownloadButton(job: Summary) {
  <button
    class="end"
    on.click={
      text = await Server.handover.translated_text(job.number)
      Files.download(File([text], "{job.brief.title} ({job.languages.target.label}).txt"))
    }
  >
    <Icon name={icons.download}/>"Download"
  </button>
}

view FileButton(job: Summary) {
  live decision = calls.deciding_on(Standing { number: job.number, revision: job.revision })

  <button
    class="primary"
    on.click={
      detail = "They'll be kept on {job.client_name}'s terms. Any that was written beside another client's match stays on that client's terms too. The job can't be sent back afterward."
      if await dialog.confirm("Add these translations to the memory?", detail, accept: "Add them") {
        added = await Server.handover.file(@decision.seen)
        toasts.show("{added.with_noun("new pair", "new pairs")} added.", kind: :success)
      }
    }
  >
    "Add to memory"
  </button>
}

view SendBackDialog(job: Summary, on.close) {
  live decision = calls.deciding_on(Standing { number: job.number, revision: job.revision })

  <dialog.Dialog aria-label="Send the job back" on.close={on.close()}>
    <form
      on.submit={
        await Server.handover.send_back(@decision.seen, form)
        await on.close()
      }
    >
      <h2>"Send the job back"</h2>
      <p class="muted">
        "{job.freelancer_name} will be able to see its text and its matches again."
      </p>
      <div>
        <label>
          "What needs another look?" <textarea name="feedback" required autofocus></textarea>
        </label>
      </div>
      <footer>
        <button type="button" on.click={on.close()}>"Cancel"</button>
        <button class="primary">"Send it back"</button>
      </footer>
    </form>
  </dialog.Dialog>
}
