// The dialogs that add a pair to the memory and correct one.
import editing { Draft }
import widgets/dialog
import ../../share/languages { usual_languages }
import ../../src/clients { ListedClient }
import ../../src/memory { Entry, ShownPair }
import ./fields { ClientSelect, LanguageSelects }

// This stays open after each pair, with the same client and languages, since pairs come in runs.
pub view NewPairDialog(clients: List<ListedClient>, on.close) {
  var client_id = "", languages = usual_languages
  var draft = Draft<Entry>.blank().preset((edit new) => {
    new.client_id.set(@client_id)
    new.languages.set(@languages)
  })

  var added_count = 0

  <dialog.Dialog class="roomy" aria-label="New pair" on.close={on.close()}>
    <form
      edits={edit @draft}
      key={1}
      on.submit={
        await Server.memory.add(form)
        @client_id = @draft.client_id.text()
        @languages = @draft.languages.value() else usual_languages
        @added_count += 1
        form.reset()
        Window.focus("pair-source")
      }
    >
      <h2>"New pair"</h2>
      <PairFields clients={clients} entry={edit @draft}/>
      <footer>
        <p role="status" class="success footer-note">
          if @added_count > 0 { "{@added_count.with_noun("pair", "pairs")} added" }
        </p>
        <button type="button" on.click={on.close()}>"Close"</button>
        <button class="primary">"Add to memory"</button>
      </footer>
    </form>
  </dialog.Dialog>
}

// This asks for the pair itself, since someone else's change may take it off the table's page.
pub view PairEditor(id: Text, clients: List<ListedClient>, on.close) {
  live saved = Server.memory.entry(id)

  if @saved is some(some(entry)) {
    <CorrectionDialog pair={ShownPair { id, entry }} clients={clients} on.close={on.close()}/>
  }
}

view CorrectionDialog(pair: ShownPair, clients: List<ListedClient>, on.close) {
  var draft = Draft.of(pair.entry)

  <dialog.Dialog class="roomy" aria-label="Correct a pair" on.close={on.close()}>
    <form
      edits={edit @draft}
      key={pair.id}
      on.submit={
        await Server.memory.update(pair.id, form)
        await on.close()
      }
    >
      <h2>"Correct a pair"</h2>
      <PairFields clients={clients} entry={edit @draft}/>
      <footer>
        <button type="button" on.click={on.close()}>"Cancel"</button>
        <button class="primary">"Save"</button>
      </footer>
    </form>
  </dialog.Dialog>
}

view PairFields(clients: List<ListedClient>, edit entry: Draft<Entry>) {
  <div class="field-row">
    <ClientSelect clients={clients} id={edit @entry.client_id}/>
    <LanguageSelects languages={edit @entry.languages}/>
  </div>
  <div>
    <label>
      "Sentence"
      <textarea id="pair-source" dir="auto" value={edit @entry.source} required></textarea>
    </label>
  </div>
  <div>
    <label>
      "Translation" <textarea dir="auto" value={edit @entry.target} required></textarea>
    </label>
  </div>
}
