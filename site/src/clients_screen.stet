// Every client, with its terms for sharing.
import icons { Icon }
import locale
import router
import extra/data_table
import widgets/dialog
import ../../src/clients { ListedClient }
import ./layout { Field, Shell }

view ClientsScreen() at "/clients" in Shell {
  live everyone = await Server.clients.list()
  live columns = [
    data_table.column("name", "Client"),
    data_table.column("allows_reuse", "Its sentences are for"),
    data_table.column("competitors", "Never for", cell_class: "wrap", has_data: false),
    data_table.column("pair_count", "Pairs"),
  ]
  live table = data_table.table(@everyone, client => client.id, @columns)
  var is_adding = false

  <title>"Clients"</title>
  <header>
    <hgroup>
      <h1>"Clients"</h1>
      <p>"Each client decides who else may benefit from its sentences."</p>
    </hgroup>
    <button class="primary" on.click={@is_adding = true}>
      <Icon name={icons.plus}/>"Add a client"
    </button>
  </header>
  <data_table.Search table={@table}/>
  <data_table.Table table={@table} label="Clients" empty="No clients yet. Add your first one.">
    view cell(client, field) {
      match field {
        "name" => <a class="row-link" href="/clients/{client.id}">{client.name}</a>
        "allows_reuse" => <ReuseBadge client={client}/>
        "competitors" => "{locale.list(client.competitor_names)}"
        else => "{@table.cell_text(client, field)}"
      }
    }
  </data_table.Table>
  <data_table.Footer table={@table}/>
  if @is_adding { <NewClientDialog on.close={@is_adding = false}/> }
}

view ReuseBadge(client: ListedClient) {
  if client.allows_reuse {
    <span class="badge success">"Other clients too"</span>
  } else {
    <span class="badge"><Icon name={icons.lock}/>"Own jobs only"</span>
  }
}

view NewClientDialog(on.close) {
  <dialog.Dialog aria-label="New client" on.close={on.close()}>
    <form
      on.submit={
        id = await Server.clients.add(form)
        router.push("/clients/{id}")
      }
    >
      <h2>"New client"</h2>
      <Field label="Name" name="name" required autofocus autocomplete="off"/>
      <p class="muted">"Its sentences are kept for its own jobs until you record other terms."</p>
      <footer>
        <button type="button" on.click={on.close()}>"Cancel"</button>
        <button class="primary">"Add"</button>
      </footer>
    </form>
  </dialog.Dialog>
}
