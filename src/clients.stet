// The agency's clients and their terms for sharing. All of this is for managers.
import calls
import fields
import unicode
import server/backend { Staff, Tx }
import ./state { Client, State, Terms }

pub type ClientName = state.ClientName

pub data ListedClient { key id: Text, name: Text, allows_reuse: Bool }
pub ListedClient is fields.Fields

// Gives the clients in the order of their names.
export query list(_: Staff, db: State) -> List<ListedClient> {
  db.clients.all_by(it => it.name).map(row => {
    client = row.value()
    ListedClient { id: row.key(), name: client.name, allows_reuse: client.terms.allows_reuse }
  })
}

// A new client shares nothing until a manager has recorded its terms.
export mutation add(_: Staff, edit db: State, edit tx: Tx, name: ClientName) -> Text {
  id = tx.new_id()
  check_name_is_free(db, id, name)
  db.clients.insert(id, Client { name, terms: Terms { allows_reuse: false } })
  id
}

fn check_name_is_free(db: State, id: Str, name: Str) {
  (holder_id, holder) = db.clients.find(it => it.name, unicode.name_key(name)) else return
  if holder_id != id {
    fail calls.invalid("{holder.name} is already a client.", field: "name")
  }
}
