// What the server saves. Rows are held in memory, and each change is synced to a log on disk before
// the reply is sent. rules.stet has the rules that every change has to follow.
part rules

import unicode
import server/members
import server/saved_state
import server/store
import ./roles { Role }

// A form shows the message that follows each `where`.
pub type UserName = Text
  where not it.is_blank() and it.char_count() <= 100, "Enter a name of up to 100 characters."

// ## Clients

pub type ClientName = Text
  where not it.is_blank() and it.char_count() <= 100, "Enter a name of up to 100 characters."

// What a client lets the agency do with its sentences, beyond its own jobs. The competitors
// are kept while reuse is off, so that turning it on again can't let one of them in.
pub data Terms { allows_reuse: Bool, competitor_ids: List<Text> }

pub const no_sharing = Terms { allows_reuse: false, competitor_ids: [] }

pub data Client { name: ClientName, terms: Terms }

pub data ClientIndexes { name: store.Index<Text>, competitor: store.Index<Text> }

pub ClientIndexes is store.Indexes<Text, Client> {
  fn add_keys(edit self, _id: Text, client: Client) {
    // Two clients with one name could be mixed up when competitors are chosen.
    @name.add_unique(unicode.name_key(client.name))
    for id in client.terms.competitor_ids { @competitor.add(id) }
  }
}

// ## The whole store

pub type State {
  pub names: store.Table<Text, UserName> = store.Table(),  // by user id
  pub clients: store.Table<Text, Client, store.InMemory, ClientIndexes> = store.Table(),
}

pub State is store.Tables

pub const database = saved_state.Database<State>.new()

// Users sign in with an email address that they've shown is theirs. Their session is in a cookie.
pub const store_options: saved_state.Options = saved_state.Options {
  members: members.Options {
    token_transport: :cookie,
    names: :confirmed_emails,
    top_role: Role.admin.rank(),  // so that an admin who leaves can be removed by another
  },
}
