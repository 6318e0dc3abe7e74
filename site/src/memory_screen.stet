// The whole memory, which only managers can browse.
import calls
import icons { Icon }
import locale
import extra/data_table { FilterOption, Query }
import widgets/dialog
import ../../src/memory { ListedPair, ShownPair }
import ./layout { Shell }
import ./pair_dialogs { NewPairDialog, PairEditor }
import ./paste_dialog { PasteDialog }
import ../../src/clients

view MemoryScreen(
  edit search: Text = "",
  edit filter: Text = "",
  edit sort: Text = "",
  edit page: Int = 1,
  edit page_size: Int = 25,
) at "/memory" in Shell {
  live clients = await Server.clients.list()
  live found = await Server.memory.list(Query {
    search: @search,
    filter: @filter,
    sort: @sort,
    page: @page,
    page_size: @page_size,
  })

  live query = Query {
    search: @search,
    filter: @filter,
    sort: @sort,
    page: @page,
    page_size: @page_size,
  }

  live table = data_table.table(
    @found.rows,
    listed => listed.pair.id,
    columns(@clients.map(client => FilterOption { value: client.id, label: client.name })),
    @query,
    selectable: true,
    server_total: @found.total,
    is_loading: @found.query != @query,
    on.query: (@search, @filter, @sort, @page, @page_size) = value.parts(),
  )
  var is_adding = false
  var is_pasting = false
  var edited_id: Text? = none

  <title>"Memory"</title>
  <header>
    <hgroup>
      <h1>"Memory"</h1>
      <p>"Freelancers can't browse this. They see a pair only as a permitted match."</p>
    </hgroup>
    <button disabled={@clients.is_empty()} on.click={@is_pasting = true}>
      <Icon name={icons.clipboard_paste}/>"Paste many"
    </button>
    <button class="primary" disabled={@clients.is_empty()} on.click={@is_adding = true}>
      <Icon name={icons.plus}/>"Add a pair"
    </button>
  </header>
  <data_table.DataTable
    table={@table}
    label="Pairs"
    empty={
      if @clients.is_empty() {
        "Add a client first, and then its past translations."
      } else {
        "The memory is empty. Add a client's past translations."
      }
    }
  >
    view cell(listed, field) {
      <PairCell listed={listed} field={field} on.edit={@edited_id = listed.pair.id}/>
    }
    view buttons() {
      <DeleteButton
        pairs={@table.rows_when_selected().map(listed => listed.pair)}
        on.delete={@table.clear_selection()}
      />
    }
  </data_table.DataTable>

  if @is_adding {
    <NewPairDialog clients={@clients} on.close={@is_adding = false}/>
  }
  if @is_pasting {
    <PasteDialog clients={@clients} on.close={@is_pasting = false}/>
  }
  if @edited_id is some(id) {
    <PairEditor id={id} clients={@clients} on.close={@edited_id = none}/>
  }
}

fn columns(clients: [FilterOption]) -> List<data_table.Column> {
  [
    data_table.column("pair.entry.source", "Sentence", sortable: false, cell_class: "wrap"),
    data_table.column("target", "Translation", sortable: false, cell_class: "wrap"),
    data_table.column("client", "Client", sortable: false, options: clients),
    data_table.column("languages", "Languages", sortable: false),
    data_table.actions_column("Correct"),
  ]
}

view PairCell(listed: ListedPair, field: Text, on.edit) {
  live entry = listed.pair.entry

  match field {
    "pair.entry.source" => <span dir="auto" lang={@entry.languages.source.code}>
      {@entry.source}
    </span>
    "target" => <span class="pair-target" dir="auto" lang={@entry.languages.target.code}>
      {@entry.target}
    </span>
    "client" => <div>
      {listed.client_name}
      if not listed.lender_names.is_empty() {
        <small class="lenders muted">
          "Also on the terms of {locale.list(listed.lender_names)}"
        </small>
      }
    </div>
    "languages" => "{@entry.languages.short_label()}"
    else => <button
      class="ghost icon small"
      aria-label="Correct {@entry.source}"
      on.click={on.edit()}
    >
      <Icon name={icons.pencil}/>
    </button>
  }
}

view DeleteButton(pairs: List<ShownPair>, on.delete) {
  live decision = calls.deciding_on(pairs)
  live count = pairs.size.with_noun("pair", "pairs")

  if not pairs.is_empty() {
    <button
      on.click={
        if await dialog.confirm("Delete {@count}?", accept: "Delete", is_destructive: true) {
          await Server.memory.delete(@decision.seen)
          await on.delete()
        }
      }
    >
      <Icon name={icons.trash}/>"Delete {@count}"
    </button>
  }
}
