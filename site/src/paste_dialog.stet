// The dialog that adds many pairs at once, from a spreadsheet.
import editing { Draft }
import widgets/dialog
import widgets/toasts
import ../../share/blanks { is_blank }
import ../../share/languages { usual_languages }
import ../../share/pasting
import ../../src/clients { ListedClient }
import ../../src/memory { Batch }
import ./fields { ClientSelect, LanguageSelects }

pub view PasteDialog(clients: List<ListedClient>, on.close) {
  var draft = Draft<Batch>.blank().preset((edit new) => new.languages.set(usual_languages))

  <dialog.Dialog class="roomy" aria-label="Paste pairs" on.close={on.close()}>
    <form
      edits={edit @draft}
      key={1}
      on.submit={
        outcome = await Server.memory.add_batch(form)
        added = outcome.added.with_noun("pair", "pairs")
        repeats = if outcome.skipped > 0 { ", and {outcome.skipped} already there" } else { "" }
        toasts.show("{added} added{repeats}.", kind: :success)
        await on.close()
      }
    >
      <h2>"Paste from a spreadsheet"</h2>
      <div class="field-row">
        <ClientSelect clients={clients} id={edit @draft.client_id}/>
        <LanguageSelects languages={edit @draft.languages}/>
      </div>
      <div>
        <label>
          "Rows"
          <textarea class="pasted-rows" value={edit @draft.rows} required></textarea>
          <small>
            "Copy two columns, without their headings: each sentence, and its translation."
          </small>
        </label>
      </div>
      if not is_blank(@draft.rows.text()) { <Preview rows={@draft.rows.text()}/> }
      <footer>
        <button type="button" on.click={on.close()}>"Cancel"</button>
        <button class="primary">"Add to memory"</button>
      </footer>
    </form>
  </dialog.Dialog>
}

// The first pair is enough to show that the columns are the wrong way round.
view Preview(rows: Text) {
  match pasting.read(rows) {
    :problem(problem) => <p class="paste-preview alert warning">{problem}</p>
    :pairs(pairs) => {
      first = pairs.first() else return
      <p class="paste-preview alert">
        "{pairs.size.with_noun("pair", "pairs")}. In the first, “{first.source}” is translated as “{first.target}”"
      </p>
    }
  }
}
