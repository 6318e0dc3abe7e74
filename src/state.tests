// These tests break each rule in rules.stet on purpose. The mutations never do, so nothing else
// would notice if a rule were weakened or removed.
import ../share/languages { usual_languages }

fn sample_state() -> State {
  var sample = State {}
  sample.clients.insert("alder", client_named("Alder", competitor_ids: ["birch"]))
  sample.clients.insert("birch", client_named("Birch"))
  sample.clients.insert("cedar", client_named("Cedar"))
  sample.pairs.insert("stop", pair_of("cedar"))
  sample
}

fn pair_of(client_id: Str) -> Pair {
  wording = Wording { source: "Stop.", target: "Halt." }
  Pair { languages: usual_languages, wording: Private(client_id, wording) }
}

fn client_named(name: ClientName, competitor_ids: List<Text> = []) -> Client {
  Client { name, terms: Terms { allows_reuse: true, competitor_ids } }
}

// Whether the rules let someone make this edit. Mia is the manager, and the rest are freelancers.
fn is_allowed(user_id: Str, make_edit: fn(edit State)) -> Bool {
  before = sample_state()
  role: Role = if user_id == "mia" { :manager } else { :freelancer }
  var after = copy before, tx = saved_state.fake_tx(user_id, Moment.epoch(), role.rank())
  make_edit(edit after)
  saved_state.run_rules(before, after, edit tx)
  tx.broken_rule is none
}

fn only_a_manager_may(make_edit: fn(edit State)) -> Bool {
  is_allowed("mia", make_edit) and not is_allowed("jonas", make_edit)
}

test "only a manager sets someone else's name" {
  expect is_allowed("jonas", db => db.names.put("jonas", "Jonas"))
  expect only_a_manager_may(db => db.names.put("lena", "Lena"))
}

test "only a manager changes a client" {
  expect only_a_manager_may(db => db.clients.put(each("alder", "new"), client_named("Dogwood")))
}

test "a competitor is a client, and stays one" {
  expect is_allowed("mia", db => db.clients.put("new", client_named("Dogwood", ["birch"])))
  expect not is_allowed("mia", db => db.clients.put("new", client_named("Dogwood", ["nobody"])))
  expect not is_allowed("mia", db => db.clients.remove("birch"))
}

test "only a manager changes the memory" {
  expect only_a_manager_may(db => db.pairs.put(each("stop", "new"), pair_of("alder")))
  expect only_a_manager_may(db => db.pairs.remove("stop"))
}

test "a pair's client exists, and stays" {
  expect not is_allowed("mia", db => db.pairs.put("new", pair_of("nobody")))
  expect not is_allowed("mia", db => db.clients.remove("cedar"))
}
