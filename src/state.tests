// These tests break each rule in rules.stet on purpose. The mutations never do, so nothing else
// would notice if a rule were weakened or removed.
import ../share/languages { usual_languages }

fn sample_state() -> State {
  var sample = State {}
  sample.clients.insert("alder", client_named("Alder", competitor_ids: ["birch"]))
  sample.clients.insert("birch", client_named("Birch"))
  sample.clients.insert("cedar", client_named("Cedar"))
  sample.pairs.insert("stop", pair_of("cedar"))
  sample.clients.insert("elm", client_named("Elm"))
  sample.jobs.insert(1, Job { ..job_for("elm"), freelancer_id: "jonas" })
  sample.sentences.insert((1, 0), sentence_saying("Stop."))
  sample
}

fn job_for(client_id: Str) -> Job {
  brief = Brief { title: "Manual", due: none, instructions: "" }
  Job { client_id, languages: usual_languages, word_count: 1, brief }
}

fn sentence_saying(source: Text, translation: Text = "") -> Sentence {
  owner = owner_for_job(1)
  Sentence {
    source: Private(owner, source),
    starts_paragraph: true,
    translation: Private(owner, SavedText { text: translation }),
  }
}

fn edit_job(edit db: State, number: Int, change: fn(edit Job)) {
  _ = db.jobs.update(number, change)
}

fn pair_of(client_id: Str) -> Pair {
  wording = Wording { source: "Stop.", target: "Halt." }
  Pair { languages: usual_languages, wording: Private(client_id, wording) }
}

fn client_named(name: ClientName, competitor_ids: List<Text> = []) -> Client {
  Client { name, terms: Terms { allows_reuse: true, competitor_ids } }
}

// Whether the rules let someone make this edit. Mia is the manager, and the rest are freelancers.
fn is_allowed(user_id: Str, make_edit: fn(edit State)) -> Bool {
  is_allowed_from(sample_state(), user_id, make_edit)
}

fn sample_after(first: fn(edit State)) -> State {
  var sample = sample_state()
  first(edit sample)
  sample
}

fn is_allowed_from(before: State, user_id: Str, make_edit: fn(edit State)) -> Bool {
  role: Role = if user_id == "mia" { :manager } else { :freelancer }
  var after = copy before, tx = saved_state.fake_tx(user_id, Moment.epoch(), role.rank())
  make_edit(edit after)
  saved_state.run_rules(before, after, edit tx)
  tx.broken_rule is none
}

fn only_a_manager_may(make_edit: fn(edit State)) -> Bool {
  is_allowed("mia", make_edit) and not is_allowed("jonas", make_edit)
}

test "only a manager sets someone else's name" {
  expect is_allowed("jonas", db => db.names.put("jonas", "Jonas"))
  expect only_a_manager_may(db => db.names.put("lena", "Lena"))
}

test "only a manager changes a client" {
  expect only_a_manager_may(db => db.clients.put(each("alder", "new"), client_named("Dogwood")))
}

test "a competitor is a client, and stays one" {
  expect is_allowed("mia", db => db.clients.put("new", client_named("Dogwood", ["birch"])))
  expect not is_allowed("mia", db => db.clients.put("new", client_named("Dogwood", ["nobody"])))
  expect not is_allowed("mia", db => db.clients.remove("birch"))
}

test "only a manager changes the memory" {
  expect only_a_manager_may(db => db.pairs.put(each("stop", "new"), pair_of("alder")))
  expect only_a_manager_may(db => db.pairs.remove("stop"))
}

test "a pair's client exists, and stays" {
  expect not is_allowed("mia", db => db.pairs.put("new", pair_of("nobody")))
  expect not is_allowed("mia", db => db.clients.remove("cedar"))
}

test "only a manager adds, edits or removes a job" {
  expect only_a_manager_may(db => db.jobs.put(2, job_for("elm")))
  expect only_a_manager_may(db => edit_job(edit db, 1, job => { job.brief.title = "Guide" }))
  expect only_a_manager_may(db => db.jobs.remove(1))
}

test "a job's client exists, and stays" {
  expect not is_allowed("mia", db => db.jobs.put(2, job_for("nobody")))
  expect not is_allowed("mia", db => db.clients.remove("elm"))
}

test "a job's client, languages and sentences never change" {
  who = each("mia", "jonas")
  expect not is_allowed(who, db => edit_job(edit db, 1, job => { job.client_id = "alder" }))
  expect not is_allowed(who, db => edit_job(edit db, 1, job => {
    job.languages = Languages { source: :english, target: :french }
  }))

  expect not is_allowed(who, db => db.sentences.put((1, each(0, 1)), sentence_saying("Fish.")))
  expect not is_allowed(who, db => db.sentences.remove((1, 0)))
}

fn translate(edit db: State) { db.sentences.put((1, 0), sentence_saying("Stop.", "Halt.")) }

test "only a job's freelancer writes its translations" {
  expect is_allowed("jonas", db => translate(edit db))
  expect not is_allowed(each("lena", "mia"), db => translate(edit db))
}

fn finish(edit db: State) {
  edit_job(edit db, 1, job => { job.stage = :finished })
}

test "only a job's freelancer finishes it, and only once it's all translated" {
  expect is_allowed_from(sample_after(translate), "jonas", db => finish(edit db))
  expect not is_allowed_from(sample_after(translate), each("lena", "mia"), db => finish(edit db))
  expect not is_allowed("jonas", db => finish(edit db))
  invisible = sample_after(db => db.sentences.put((1, 0), sentence_saying("Stop.", "\u{200b}")))
  expect not is_allowed_from(invisible, "jonas", db => finish(edit db))
  expect not is_allowed("mia", db => db.jobs.put(2, Job { ..job_for("elm"), stage: :finished }))
}

test "a freelancer can't change or reopen a finished job" {
  expect not is_allowed_from(sample_after(finish), "jonas", db => translate(edit db))
  expect not is_allowed_from(sample_after(finish), "jonas", db => edit_job(edit db, 1, job => {
    job.stage = :open
  }))
}

test "a pair keeps its lenders, who can't be deleted" {
  borrowed = Pair { ..pair_of("cedar"), lender_ids: ["alder"] }
  before = sample_after(db => db.pairs.put("stop", borrowed))
  expect is_allowed_from(before, "mia", db => db.pairs.remove("stop"))
  expect not is_allowed_from(before, "mia", db => db.pairs.put("stop", pair_of("cedar")))
  expect not is_allowed_from(before, "mia", db => db.clients.remove("alder"))
}

fn set_lenders(edit db: State, lender_ids: List<Text>) {
  db.sentences.put((1, 0), Sentence { ..sentence_saying("Stop.", "Halt."), lender_ids })
}

test "a sentence may gain lenders, but never loses one" {
  before = sample_after(db => set_lenders(edit db, ["alder"]))
  expect is_allowed_from(before, "jonas", db => set_lenders(edit db, ["cedar", "alder"]))
  expect not is_allowed_from(before, "jonas", db => set_lenders(edit db, []))
  expect not is_allowed_from(before, "jonas", db => set_lenders(edit db, ["cedar"]))
  expect not is_allowed_from(before, "mia", db => db.clients.remove("alder"))
}

test "a lender is a client" {
  lender_ids: List<Text> = ["alder", each("birch", "nobody")]
  exist = lender_ids[1] == "birch"
  expect is_allowed("jonas", db => set_lenders(edit db, lender_ids)) == exist
  expect is_allowed("mia", db => db.pairs.put("new", Pair { ..pair_of("cedar"), lender_ids }))
    == exist
}

fn show(edit db: State, freelancer_id: Str, lender_ids: List<Text>) {
  db.showings.put((1, freelancer_id, 0), Showing {
    matches: [ShownMatch { pair_id: "stop", fingerprint: 1, lender_ids }],
  })
}

test "a match is only shown to a job's freelancer, until it's finished" {
  expect is_allowed("jonas", db => show(edit db, "jonas", ["alder"]))
  expect not is_allowed(each("jonas", "lena", "mia"), db => show(edit db, "lena", ["alder"]))
  expect not is_allowed(each("lena", "mia"), db => show(edit db, "jonas", ["alder"]))
  expect not is_allowed("jonas", db => show(edit db, "jonas", ["nobody"]))
  expect not is_allowed_from(sample_after(finish), "jonas", db => show(edit db, "jonas", ["alder"]))
}

test "what was shown stays on record, with its lenders, until its job is filed" {
  before = sample_after(db => {
    show(edit db, "jonas", ["alder"])
    translate(edit db)
    if each(true, false) { finish(edit db) }
  })

  expect not is_allowed_from(before, "jonas", db => show(edit db, "jonas", ["cedar"]))
  expect not is_allowed_from(
    before,
    each("jonas", "mia"),
    db => db.showings.remove((1, "jonas", 0)),
  )
  expect not is_allowed_from(before, "mia", db => db.clients.remove("alder"))
}

test "a manager may give a sentence or a shown match a lender, but adds no translation or match" {
  before = sample_after(db => {
    set_lenders(edit db, ["alder"])
    show(edit db, "jonas", ["alder"])
    finish(edit db)
  })

  expect is_allowed_from(before, "mia", db => set_lenders(edit db, ["alder", "birch"]))
  expect is_allowed_from(before, "mia", db => show(edit db, "jonas", ["alder", "birch"]))
  expect not is_allowed_from(before, "lena", db => set_lenders(edit db, ["alder", "birch"]))
  expect not is_allowed_from(before, "mia", db => {
    _ = db.sentences.update((1, 0), it => {
      it.translation = sentence_saying("Stop.", "Nein.").translation
    })
  })

  expect not is_allowed_from(before, "mia", db => {
    _ = db.showings.update((1, "jonas", 0), it => { it.matches += copy it.matches })
  })
}

test "only a manager adds to a pair's descent, and nobody takes from it" {
  expect only_a_manager_may(db => db.descents.put(("stop", "heir"), Descent {}))
  before = sample_after(db => {
    db.descents.put(("stop", "heir"), Descent {})
    add_heir(edit db, :sentence, ["cedar"])
  })

  expect not is_allowed_from(before, "mia", db => db.descents.remove(("stop", "heir")))
  expect not is_allowed_from(before, "jonas", db => set_lenders(edit db, ["cedar"]))
}

type Heir = pair | sentence | shown_match

fn add_heir(edit db: State, heir: Heir, lender_ids: List<Text>) {
  match heir {
    :pair => {
      db.pairs.put("heir", Pair { ..pair_of("birch"), lender_ids })
      db.descents.put(("stop", "heir"), Descent {})
    }
    :sentence => db.sentences.put((1, 0), Sentence {
      ..sentence_saying("Stop.", "Halt."),
      lender_ids,
      pair_ids: ["stop"],
    })
    :shown_match => show(edit db, "jonas", lender_ids)
  }
}

test "a pair can't be moved without what was written beside it" {
  heir = each(Heir.pair, Heir.sentence, Heir.shown_match)
  before = sample_after(db => add_heir(edit db, heir, ["cedar"]))
  expect not is_allowed_from(before, "mia", db => db.pairs.put("stop", pair_of("alder")))
  expect is_allowed_from(before, "mia", db => {
    db.pairs.put("stop", pair_of("alder"))
    add_heir(edit db, heir, ["cedar", "alder"])
  })
}

fn fill_in(edit db: State, position: Int = 0) {
  db.fills.put((1, position), Fill {
    text: Private(owner_for_job(1), Text("Halt.")),
    pair_id: none,
  })
}

test "only a job's freelancer fills it, though a manager may take a fill away" {
  expect is_allowed("jonas", db => fill_in(edit db))
  expect not is_allowed(each("lena", "mia"), db => fill_in(edit db))
  expect not is_allowed_from(sample_after(finish), "jonas", db => fill_in(edit db))
  filled = sample_after(db => fill_in(edit db))
  expect is_allowed_from(filled, "mia", db => db.fills.remove((1, 0)))
  expect not is_allowed_from(filled, "lena", db => db.fills.remove((1, 0)))
}

test "a sentence only has a fill while nothing is typed or checked" {
  expect not is_allowed_from(sample_after(translate), "jonas", db => fill_in(edit db))
  expect not is_allowed("jonas", db => fill_in(edit db, position: 1))
  filled = sample_after(db => fill_in(edit db))
  expect not is_allowed_from(filled, "jonas", db => translate(edit db))
  expect is_allowed_from(filled, "jonas", db => {
    translate(edit db)
    db.fills.remove((1, 0))
  })
}

fn fill_from(edit db: State, pair_id: Text) {
  db.fills.put((1, 0), Fill { text: Private(owner_for_job(1), Text("Halt.")), pair_id })
}

type Upset = deleted | corrected | moved | forbidden | lent_by_a_rival

fn upset_pair(edit db: State, upset: Upset) {
  match upset {
    :deleted => db.pairs.remove("stop")
    :corrected => db.pairs.put("stop", Pair {
      ..pair_of("cedar"),
      wording: Private("cedar", Wording { source: "Stop.", target: "Stopp." }),
    })
    :moved => db.pairs.put("stop", pair_of("birch"))
    :forbidden => db.clients.put("cedar", client_named("Cedar", ["elm"]))
    :lent_by_a_rival => {
      db.clients.put("new", client_named("Dogwood", ["elm"]))
      db.pairs.put("stop", Pair { ..pair_of("cedar"), lender_ids: ["new"] })
    }
  }
}

test "a filled match goes with its pair, or with the right to use it" {
  upset = each(Upset.all)
  filled = sample_after(db => fill_from(edit db, "stop"))
  expect not is_allowed_from(filled, "mia", db => upset_pair(edit db, upset))
  expect is_allowed_from(filled, "mia", db => {
    upset_pair(edit db, upset)
    db.fills.remove((1, 0))
  })

  is_usable = upset is :corrected | :moved
  upset_first = sample_after(db => upset_pair(edit db, upset))
  expect is_allowed_from(upset_first, "jonas", db => fill_from(edit db, "stop")) == is_usable
}
