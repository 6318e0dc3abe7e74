// The form for a new job, beside the sentences that its text will be cut into.
import editing { Draft }
import router
import ../../share/languages { usual_languages }
import ../../share/splitting
import ../../src/clients
import ../../src/jobs { Order }
import ./fields { ClientSelect, LanguageSelects }
import ./job_parts { BriefFields }
import ./layout { Shell }

view NewJobScreen() at "/new-job" in Shell {
  live everyone = await Server.clients.list()
  var draft = Draft<Order>.blank().preset((edit new) => new.languages.set(usual_languages))

  <title>"New job"</title>
  <h1>"New job"</h1>
  if @everyone.is_empty() {
    <p class="alert">
      <span>"A job needs a client, so " <a href="/clients">"add one"</a> " first."</span>
    </p>
  }
  <div class="columns top-aligned">
    <form
      class="card"
      edits={edit @draft}
      key={1}
      on.submit={
        number = await Server.jobs.create(form)
        router.push("/jobs/{number}")
      }
    >
      <div class="field-row">
        <ClientSelect clients={@everyone} id={edit @draft.client_id}/>
        <LanguageSelects languages={edit @draft.languages}/>
      </div>
      <BriefFields brief={edit @draft.brief}/>
      <div>
        <label>
          "Text to translate"
          <textarea class="job-text" dir="auto" value={edit @draft.text} required></textarea>
        </label>
      </div>
      <label>
        <input type="checkbox" checked={edit @draft.by_lines}/> "Each line is one sentence"
      </label>
      <footer>
        <button type="button" on.click={router.push("/")}>"Cancel"</button>
        <button class="primary">"Create job"</button>
      </footer>
    </form>
    <Preview text={@draft.text.text()} by_lines={@draft.by_lines.value() else false}/>
  </div>
}

view Preview(text: Text, by_lines: Bool) {
  live sentences = splitting.split(text, by_lines)

  <div class="stack preview">
    <h2>{@sentences.size.with_noun("sentence", "sentences")}</h2>
    <p class="muted">
      "Each gets its own matches. Check them now, since a job's client, languages and sentences can't be changed later."
    </p>
    <ol>
      for i, sentence in @sentences key i { <li dir="auto">{sentence.text}</li> }
    </ol>
  </div>
}
