// One client: the form for its terms, and who lends to whom as a result.
import calls
import editing { Draft }
import icons { Icon }
import locale
import router
import text_search
import widgets/combobox { MultiSelect, Option }
import widgets/dialog
import widgets/toasts
import ../../share/blanks { is_blank }
import ../../src/clients { Competitor, Details, ListedClient, ShownClient }
import ./layout { Field, Shell }
import ./reverse_dialog { ReverseDialog }

view ClientScreen(id: Text) at "/clients/{id}" in Shell {
  live overview = await Server.clients.overview(id)
  live everyone = await Server.clients.list()
  live name = @overview.client.details.name
  var is_reversing = false

  <title>{@name}</title>
  <header>
    <hgroup>
      <h1>{@name}</h1>
      <p>"A change of terms applies at once, even to jobs that are under way."</p>
    </hgroup>
    <a class="button ghost" href="/memory?filter=client:{id}">
      <Icon name={icons.library}/>"Its pairs"
    </a>
    <button class="ghost" on.click={@is_reversing = true}>
      <Icon name={icons.arrow_left_right}/>"Add reversed pairs"
    </button>
    if @overview.may_delete { <DeleteButton client={@overview.client}/> }
  </header>
  <div class="columns top-aligned">
    <TermsForm client={@overview.client} others={@everyone.filter(other => other.id != id)}/>
    <div class="stack">
      <NameList id="lends-to" title="Its sentences are lent to" names={@overview.lends_to}/>
      <NameList id="borrows-from" title="Its jobs borrow from" names={@overview.borrows_from}/>
    </div>
  </div>
  if @is_reversing {
    <ReverseDialog client_id={id} client_name={@name} on.close={@is_reversing = false}/>
  }
}

view TermsForm(client: ShownClient, others: List<ListedClient>) {
  var draft = Draft.of(client.details)

  // The draft has only the competitors who were picked, and not what's still in their field.
  var search = ""
  var was_refused = false

  // Another manager's competitors join the draft by themselves, where they'd be easy to miss.
  var known = copy client.details.competitors
  live newly_named = client.details.competitors.filter(it => not @known.has(it))

  <form
    class="card"
    edits={edit @draft}
    key={client.id}
    on.submit={
      @was_refused = not is_blank(@search)
      if @was_refused { return Window.focus("competitors") }
      await Server.clients.update(client.id, form)
      @known = @draft.competitors.value() else []
      toasts.show("The terms are saved.", kind: :success)
    }
  >
    <h2>"Terms for sharing"</h2>
    <Field label="Name" value={edit @draft.name} required autocomplete="off"/>
    <label>
      <input type="checkbox" role="switch" checked={edit @draft.allows_reuse}/>
      "Allows reuse for other clients"
    </label>
    <CompetitorPicker
      competitors={edit @draft.competitors}
      others={others}
      search={@search}
      was_refused={@was_refused}
      on.search={
        @search = value
        @was_refused = false
      }
    />
    if not @newly_named.is_empty() {
      <p class="alert warning" role="status">
        "Named since you opened this: {locale.list(@newly_named.map(it => name_of(it, others)))}."
      </p>
    }
    <footer><button class="primary">"Save terms"</button></footer>
  </form>
}

view CompetitorPicker(
  edit competitors: Draft<List<Competitor>>,
  others: List<ListedClient>,
  search: Text,
  was_refused: Bool,
  on.search: Text,
) {
  live options = others.map(other => Option { value: other.id, label: other.name })
  live chosen =
    (@competitors.value() else []).map(it => Option { value: it.id, label: name_of(it, others) })

  <div class="stack tight" form-part={edit @competitors}>
    <label for="competitors">"Competitors who must never benefit"</label>
    <MultiSelect
      id="competitors"
      chosen={@chosen}
      options={@options.filter(option => text_search.contains(option.label, search))}
      no_options="No client has that name."
      aria-invalid={was_refused}
      aria-describedby={if was_refused { "unpicked" }}
      on.search={on.search(value)}
      on.change={@competitors.set(value.map(option => Competitor { id: option.value }))}
    />
    if was_refused {
      <small id="unpicked" class="field-error" role="alert">
        "Pick this name from the list, or clear it."
      </small>
    }
    <small class="muted">"To name one that isn't a client yet, add it under Clients first."</small>
  </div>
}

fn name_of(competitor: Competitor, clients: [ListedClient]) -> Text {
  clients.first_where(client => client.id == competitor.id)?.name else "A deleted client"
}

view NameList(id: HtmlName, title: Str, names: List<Text>) {
  <div id={id} class="card stack">
    <h2>{title}</h2>
    if names.is_empty() {
      <p class="muted">"No other client."</p>
    } else {
      <ul class="names">
        for name in names { <li class="badge">{name}</li> }
      </ul>
    }
  </div>
}

view DeleteButton(client: ShownClient) {
  live decision = calls.deciding_on(client)

  <button
    class="ghost"
    on.click={
      if await dialog.confirm(
        "Delete {client.details.name}?",
        accept: "Delete",
        is_destructive: true,
      ) {
        await Server.clients.delete(@decision.seen)
        router.replace("/clients")
      }
    }
  >
    <Icon name={icons.trash}/>"Delete client"
  </button>
}
