// The agency's clients and their terms for sharing. All of this is for managers.
import calls { Edit, Seen }
import fields
import unicode
import server/backend { Staff, Tx }
import ./consent
import ./autofill
import ./lending
import ./state { Client, State, Terms }

pub type ClientName = state.ClientName

pub data ListedClient {
  key id: Text,
  name: Text,
  allows_reuse: Bool,
  competitor_names: List<Text>,
  pair_count: Int,
}

pub ListedClient is fields.Fields

// Gives the clients in the order of their names.
export query list(_: Staff, db: State) -> List<ListedClient> {
  db.clients.all_by(it => it.name).map(row => {
    Client { name, terms } = row.value()
    ListedClient {
      id: row.key(),
      name,
      allows_reuse: terms.allows_reuse,
      competitor_names: names_of(db, terms.competitor_ids),
      pair_count: db.pairs.count_by(it => it.client, row.key()),
    }
  })
}

// With a key, a form combines two managers' changes one competitor at a time. A list of plain ids
// would be a single part, of which "Keep mine" drops all that the other manager named.
pub data Competitor { key id: Text }

// What a manager can change about a client.
pub data Details { name: ClientName, allows_reuse: Bool, competitors: List<Competitor> }

fn Details.new(client: Client) -> Details {
  Terms { allows_reuse, competitor_ids } = client.terms
  competitors = competitor_ids.map(id => Competitor { id })
  Details { name: client.name, allows_reuse, competitors }
}

pub data ShownClient { id: Text, details: Details }

// A client, and what everyone's terms add up to for it. The two lists have other clients' names.
pub data Overview {
  client: ShownClient,
  lends_to: List<Text>,
  borrows_from: List<Text>,
  may_delete: Bool,
}

export query overview(_: Staff, db: State, id: Text) -> Overview {
  others = db.clients.all().keys().filter(other => other != id)
  Overview {
    client: ShownClient { id, details: Details(find(db, id)) },
    lends_to: names_of(db, others.filter(other => lending.may_lend(db, id, other))),
    borrows_from: names_of(db, others.filter(other => lending.may_lend(db, other, id))),
    may_delete: not db.refers_to_client(id),
  }
}

// A new client shares nothing until a manager has recorded its terms.
export mutation add(_: Staff, edit db: State, edit tx: Tx, name: ClientName) -> Text {
  claim if succeeds {
    db.clients.row(result) is some(added) and not added.terms.allows_reuse
  }

  id = tx.new_id()
  check_name(db, id, name)
  db.clients.insert(id, Client { name, terms: state.no_sharing })
  id
}

// This takes an Edit so that an old form can't undo a restriction that was added meanwhile.
export mutation update(_: Staff, edit db: State, id: Text, change: Edit<Details>) -> Details {
  // The terms that are saved are those that the manager gave, and no other client's change.
  claim if succeeds {
    (old db).clients.row(id) is some(was)
      and change.over(Details(was)) returns given
      and db.clients.row(id) is some(saved)
      and saved.terms.allows_reuse == given.allows_reuse
      and saved.terms.competitor_ids == given.competitors.map(it => it.id)
  }

  claim every other: Text {
    other == id or db.clients.row(other) == (old db).clients.row(other)
  }

  // No sentence is left filled from a pair that its job may not use.
  claim if succeeds {
    every key: (Int, Int) { consent.allows_fill(db, key) }
  }

  details = change.over(Details(find(db, id)))
  Details { name, allows_reuse, competitors } = details
  competitor_ids = competitors.map(it => it.id)
  check_name(db, id, name)
  check_competitors(db, id, competitor_ids)
  db.clients.put(id, Client { name, terms: Terms { allows_reuse, competitor_ids } })
  autofill.withdraw_forbidden(edit db)
  details
}

export mutation delete(_: Staff, edit db: State, seen: Seen<ShownClient>) {
  id = seen.value.id
  client = find(db, id)
  seen.check_unchanged(ShownClient { id, details: Details(client) })
  if db.refers_to_client(id) {
    fail calls.invalid(
      "{client.name} has pairs or jobs, has lent to a job, or is named as a competitor."
    )
  }

  db.clients.remove(id)
}

pub fn find(db: State, id: Str) -> Client {
  db.clients.get(id) else fail calls.not_found("That client has been deleted.")
}

pub fn name_of(db: State, id: Str) -> Text {
  db.clients.get(id)?.name else panic("nothing refers to a deleted client")
}

pub fn names_of(db: State, ids: [Text]) -> List<Text> {
  ids.map(id => name_of(db, id)).sorted_by(name => unicode.name_key(name))
}

fn check_name(db: State, id: Str, name: Str) {
  state.refuse_blank_name(name)
  (holder_id, holder) = db.clients.find(it => it.name, unicode.name_key(name)) else return
  if holder_id != id {
    fail calls.invalid("{holder.name} is already a client.", field: "name")
  }
}

fn check_competitors(db: State, id: Str, competitor_ids: [Text]) {
  if competitor_ids.has(id) { fail calls.invalid("A client can't be its own competitor.") }
  if Set.of(competitor_ids).size < competitor_ids.size {
    fail calls.invalid("Name each competitor only once.")
  }

  if not competitor_ids.all(competitor => db.clients.has(competitor)) {
    fail calls.invalid("One of those competitors has been deleted.")
  }
}
