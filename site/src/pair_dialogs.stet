// The dialogs that add a pair to the memory and correct one.
import editing { Draft }
import widgets/dialog
import ../../share/languages { usual_languages }
import ../../src/clients { ListedClient }
import ../../src/memory { Entry, ShownPair }
import ./fields { ClientSelect, LanguageSelects }

// A pair that wasn't added, and why.
data Refusal { entry: Entry, message: Text }

// This stays open after each pair, with the same client and languages, since pairs come in runs.
// The form doesn't wait for a save, since one that's waiting doesn't take what's typed.
pub view NewPairDialog(clients: List<ListedClient>, on.close) {
  var draft = Draft<Entry>.blank().preset((edit new) => new.languages.set(usual_languages))
  var added_count = 0
  var latest: Entry? = none

  // Why the pair in the form was refused, and those that were refused after she had gone on.
  var problem: Text? = none
  var set_aside: List<Refusal> = []

  fn show_texts(source: Str, target: Str) {
    editing.enter(edit @draft.source, source)
    editing.enter(edit @draft.target, target)
  }

  fn add(entry: Entry) {
    @latest = copy entry
    @problem = none
    show_texts("", "")
    Window.focus("pair-source")
    save(entry)
  }

  fn has_gone_on_from(entry: Entry) -> Bool {
    @latest != entry
      or not (@draft.source.text().is_empty() and @draft.target.text().is_empty())
      or @draft.client_id.text() != entry.client_id
      or @draft.languages.value() != entry.languages
  }

  action save(entry: Entry) {
    overlap if running

    @set_aside.retain(refusal => refusal.entry != entry)
    await Server.memory.add(entry) catch e {
      if has_gone_on_from(entry) {
        @set_aside.push(Refusal { entry, message: "{e.message}" })
      } else {
        show_texts(entry.source, entry.target)
        @problem = "{e.message}"
      }

      return
    }

    @added_count += 1
  }

  // A pair that's refused would have nowhere to come back to.
  fn close() {
    if not save.running { on.close() }
  }

  <dialog.Dialog class="roomy" aria-label="New pair" on.close={close()}>
    <form edits={edit @draft} key={1} on.submit={add(form)}>
      <h2>"New pair"</h2>
      <PairFields clients={clients} entry={edit @draft}/>
      if @problem is some(message) { <p role="alert" class="form-error">{message}</p> }
      for i, refusal in @set_aside key i {
        <RefusedPair refusal={refusal} clients={clients} on.retry={save(refusal.entry)}/>
      }
      <footer>
        <p role="status" class="success footer-note">
          if save.running {
            "Saving…"
          } else if @added_count > 0 {
            "{@added_count.with_noun("pair", "pairs")} added"
          }
        </p>
        <button type="button" disabled={save.running} on.click={close()}>"Close"</button>
        <button class="primary">"Add to memory"</button>
      </footer>
    </form>
  </dialog.Dialog>
}

view RefusedPair(refusal: Refusal, clients: List<ListedClient>, on.retry) {
  Entry { client_id, languages, source, target } = refusal.entry
  name = clients.first_where(client => client.id == client_id)?.name else "a deleted client"

  <div role="alert" class="form-error refused-pair">
    <p>"This wasn't added for {name}, {languages.label()}. {refusal.message}"</p>
    <p dir="auto" lang={languages.source.code}>{source}</p>
    <p dir="auto" lang={languages.target.code}>{target}</p>
    <button type="button" class="small" on.click={on.retry()}>"Try again"</button>
  </div>
}

// This asks for the pair itself, since someone else's change may take it off the table's page.
pub view PairEditor(id: Text, clients: List<ListedClient>, on.close) {
  live saved = Server.memory.entry(id)

  if @saved is some(some(entry)) {
    <CorrectionDialog pair={ShownPair { id, entry }} clients={clients} on.close={on.close()}/>
  }
}

view CorrectionDialog(pair: ShownPair, clients: List<ListedClient>, on.close) {
  var draft = Draft.of(pair.entry)

  <dialog.Dialog class="roomy" aria-label="Correct a pair" on.close={on.close()}>
    <form
      edits={edit @draft}
      key={pair.id}
      on.submit={
        await Server.memory.update(pair.id, form)
        await on.close()
      }
    >
      <h2>"Correct a pair"</h2>
      <PairFields clients={clients} entry={edit @draft}/>
      <footer>
        <button type="button" on.click={on.close()}>"Cancel"</button>
        <button class="primary">"Save"</button>
      </footer>
    </form>
  </dialog.Dialog>
}

view PairFields(clients: List<ListedClient>, edit entry: Draft<Entry>) {
  <div class="field-row">
    <ClientSelect clients={clients} id={edit @entry.client_id}/>
    <LanguageSelects languages={edit @entry.languages}/>
  </div>
  <div>
    <label>
      "Sentence"
      <textarea id="pair-source" dir="auto" value={edit @entry.source} required></textarea>
    </label>
  </div>
  <div>
    <label>
      "Translation" <textarea dir="auto" value={edit @entry.target} required></textarea>
    </label>
  </div>
}
