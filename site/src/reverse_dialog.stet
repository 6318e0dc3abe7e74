// The dialog that gives a client its own pairs the other way round.
import editing { Draft }
import widgets/dialog
import ../../share/languages { Languages, usual_languages }
import ../../src/reversing { Outcome }
import ./fields { LanguageSelects }

// This stays open after a press, since some pairs may be left for the next.
pub view ReverseDialog(client_id: Text, client_name: Text, on.close) {
  var draft = Draft.of(usual_languages)
  var last_press: (Languages, Outcome)? = none

  fn add_reversed(languages: Languages) {
    @last_press = none
    outcome = await Server.reversing.add(client_id, languages)
    @last_press = (languages, outcome)
  }

  <dialog.Dialog aria-label="Reverse pairs" on.close={on.close()}>
    <form edits={edit @draft} key={client_id} on.submit={await add_reversed(form)}>
      <h2>"Reverse pairs"</h2>
      <p class="muted">
        "Choose the direction of the pairs that {client_name} has now. Each is added the other way round, on the same terms, up to 5,000 at a time."
      </p>
      <div class="field-row"><LanguageSelects languages={edit @draft}/></div>
      <div role="status">
        if @last_press is some((languages, outcome)) {
          <Report languages={languages} outcome={outcome}/>
        }
      </div>
      <footer>
        <button type="button" on.click={on.close()}>"Close"</button>
        <button class="primary">"Add to memory"</button>
      </footer>
    </form>
  </dialog.Dialog>
}

view Report(languages: Languages, outcome: Outcome) {
  <p>"Of its pairs from {languages.source.label} into {languages.target.label}:"</p>
  <ul>
    <li>"{outcome.added.with_commas()} added in reverse"</li>
    <li>"{outcome.already_there.with_commas()} there already"</li>
    <li>"{outcome.too_long.with_commas()} too long for a sentence"</li>
    <li>"{outcome.left.with_commas()} left for another press"</li>
  </ul>
}
