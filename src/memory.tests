import test_tabs { BrowserTab, css, role }
import server/scenarios { TestClient, kill, start, wait }
import ../share/languages { usual_languages }
import ./account { signed_in }
import ./agency { agency_where_alder_bars_cedar, blau, blue, into_french, red, rot }
import ./autofill { fill, marked }
import ./clients { add_private_client, delete_client }
import ./main { play }
import ./people { invited }
import ./quotes { counted }

with scenarios

pub fn add_pair(
  manager: TestClient,
  client_id: Str,
  source: Str,
  target: Str,
  languages: Languages = usual_languages,
) {
  manager.send(Server.memory.add(Entry { client_id, languages, source, target }))
}

// The newest comes first.
pub fn all_pairs(manager: TestClient) -> List<ShownPair> {
  manager.send(Server.memory.list(Query { page_size: 500 })).rows.map(listed => listed.pair)
}

// Returns how many were added, and how many were skipped.
pub fn paste_pairs(
  manager: TestClient,
  client_id: Str,
  rows: Str,
  languages: Languages = usual_languages,
) -> (Int, Int) {
  outcome = manager.send(Server.memory.add_batch(Batch { client_id, languages, rows }))
  (outcome.added, outcome.skipped)
}

pub fn delete_pairs(manager: TestClient, pairs: List<ShownPair>) {
  manager.send(Server.memory.delete(Seen.of(pairs)))
}

// The call that saves a pair as this entry.
pub fn changing(pair: ShownPair, entry: Entry) -> calls.ExportCall<Entry> {
  Server.memory.update(pair.id, Edit.of(pair.entry, entry))
}

// The call that corrects a pair's client.
pub fn moving(pair: ShownPair, client_id: Str) -> calls.ExportCall<Entry> {
  changing(pair, Entry { ..pair.entry, client_id })
}

// The call that corrects a pair's translation.
pub fn correcting(pair: ShownPair, target: Str) -> calls.ExportCall<Entry> {
  changing(pair, Entry { ..pair.entry, target })
}

fn listed_sentences(tab: BrowserTab) -> List<Text> { tab.texts(css("td [lang=en]")) }

test "a manager enters a run of pairs, corrects one and deletes another" with test_tabs {
  play(() => {
    mia = signed_in("admin")
    _ = add_private_client(mia, "Alder")
    tab = mia.open_tab("/memory")
    expect tab.has_text(css("main"), "The memory is empty")
    tab.click("Add a pair")
    tab.type(css("dialog select", showing: "Choose a client"), "Alder")
    tab.type("Into", "French")
    for (source, target) in [("Stop.", "Arrêtez."), ("Go.", "Alez.")] {
      tab.type(role(:field, "Sentence"), source)
      tab.type(role(:field, "Translation"), target)
      tab.click("Add to memory")
    }

    expect tab.is_visible("2 pairs added")
    tab.click("Close")
    tab.click("Correct Go.")
    tab.type(role(:field, "Translation"), "Allez.")
    tab.click("Save")
    tab.click("Select Stop.")
    tab.click("Delete 1 pair")
    tab.click("Delete")
    expect tab.texts(css("tbody td")) == ["", "Go.", "Allez.", "Alder", "EN → FR", ""]
  })
}

test "a manager finds pairs by a word in either language, or by client" with test_tabs {
  play(() => {
    mia = signed_in("admin")
    (alder, birch) = (add_private_client(mia, "Alder"), add_private_client(mia, "Birch"))
    add_pair(mia, alder, "Open the door.", "Öffnen Sie die Tür.")
    add_pair(mia, alder, "Wait.", "Warten Sie.")
    add_pair(mia, birch, "Lock the door.", "Verriegeln Sie die Tür.")
    expect listed_sentences(mia.open_tab("/memory?search=tur"))
      == ["Lock the door.", "Open the door."]
    expect listed_sentences(mia.open_tab("/memory?search=open+door")) == ["Open the door."]
    tab = mia.open_tab("/clients")
    expect tab.texts(css("tbody td:last-child")) == ["2", "1"]
    tab.click("Alder")
    tab.click("Its pairs")
    expect listed_sentences(tab) == ["Wait.", "Open the door."]
  })
}

test "a pair needs a client, who doesn't have it yet and then can't be deleted" {
  play(() => {
    mia = signed_in("admin")
    alder = add_private_client(mia, "Alder")
    add_pair(mia, alder, "Stop.", "Halt.")
    expect add_pair(mia, alder, each("Stop.", " Stop.\n"), "Halt.") fails e
      and e.message == "Alder already has that pair."
    expect add_pair(mia, "nobody", "Stop.", "Halt.") fails e and e.kind is :not_found
    expect delete_client(mia, alder) fails e and e.message.contains("has pairs")
  })
}

test "a typed pair and a pasted one lose the same spaces, so one is a repeat of the other" {
  play(() => {
    mia = signed_in("admin")
    (client_id, space) = (add_private_client(mia, "Alder"), each("\u{a0}", "\u{3000}", "\u{feff}"))
    (source, target) = ("{space}Stop.{space}", "{space}Halt.{space}")
    add_pair(mia, client_id, source, target)
    expect paste_pairs(mia, client_id, "{source}\t{target}") == (0, 1)
  })
}

test "a pair that has been corrected isn't deleted from a screen that's behind" {
  play(() => {
    mia = signed_in("admin")
    add_pair(mia, add_private_client(mia, "Alder"), "Stop.", "Hallt.")
    as_it_was = all_pairs(mia)
    _ = mia.send(correcting(as_it_was[0], "Halt."))
    expect delete_pairs(mia, as_it_was) fails e and e.code == "changed_elsewhere"
    expect all_pairs(mia).size == 1
  })
}

test "a pair that someone else has deleted can be deleted again, but not corrected" {
  play(() => {
    (agency, (noor, _)) = (agency_where_alder_bars_cedar(), invited("noor", :manager))
    add_pair(agency.mia, agency.birch, red, rot)
    add_pair(agency.mia, agency.birch, blue, blau)
    both = all_pairs(agency.mia)
    delete_pairs(noor, [both[0]])
    delete_pairs(agency.mia, both)
    expect all_pairs(agency.mia).is_empty()
    for pair in both {
      expect agency.mia.send(correcting(pair, "Zu.")) fails e
        and e.message == "That pair has been deleted."
    }
  })
}

test "a correction goes on while someone else adds a page of pairs" with test_tabs {
  play(() => {
    mia = signed_in("admin")
    alder = add_private_client(mia, "Alder")
    add_pair(mia, alder, "Stop.", "Hallt.")
    tab = mia.open_tab("/memory")
    tab.click("Correct Stop.")
    tab.type(role(:field, "Translation"), "Halt.")
    for i in 0..25 { add_pair(mia, alder, "Go {i}.", "Los.") }
    wait(5s)
    tab.click("Save")
    expect mia.send(Server.memory.list(Query { search: "stop" })).rows[0].pair.entry.target
      == "Halt."
  })
}

test "a correction is saved beside someone else's, wherever that moves the pair" with test_tabs {
  play(() => {
    mia = signed_in("admin")
    (alder, birch) = (add_private_client(mia, "Alder"), add_private_client(mia, "Birch"))
    add_pair(mia, alder, "Stop.", "Hallt.")
    tab = mia.open_tab("/memory{each("", "?search=stop", "?filter=client:{alder}")}")
    tab.click("Correct Stop.")
    tab.type(role(:field, "Translation"), "Halt.")

    pair = copy all_pairs(mia)[0]
    theirs = each(Entry { ..pair.entry, source: "Wait." }, Entry { ..pair.entry, client_id: birch })
    _ = mia.send(changing(pair, theirs))
    wait(5s)

    // The first press only points out the other change.
    for _ in 0..2 { tab.click("Save") }
    expect all_pairs(mia)[0].entry == Entry { ..theirs, target: "Halt." }
  })
}

test "a manager pastes many pairs, which are added together or not at all" with test_tabs {
  play(() => {
    mia = signed_in("admin")
    add_pair(mia, add_private_client(mia, "Alder"), "Stop.", "Halt.")
    tab = mia.open_tab("/memory")
    tab.click("Paste many")
    tab.type(css("dialog select", showing: "Choose a client"), "Alder")
    tab.type(css(".pasted-rows"), "Go.\tLos.\nWait.\t")
    expect tab.texts(css(".paste-preview")) == ["Row 2 has no translation."]
    tab.click("Add to memory")
    expect all_pairs(mia).size == 1

    tab.type(css(".pasted-rows"), "Go.\tLos.\nStop.\tHalt.\nWait.\tWarten.\nGo.\tLos.\nRun.\tLauf.")
    expect tab.texts(css(".paste-preview"))
      == ["5 pairs. In the first, “Go.” is translated as “Los.”"]
    tab.click("Add to memory")
    expect tab.is_visible("3 pairs added, and 2 already there.")
    expect listed_sentences(tab) == ["Run.", "Wait.", "Go.", "Stop."]
  })
}

test "a paste keeps its apostrophes, so its pairs are matched, filled in and not repeated" {
  play(() => {
    agency = agency_where_alder_bars_cedar()
    sources: List<Text> = [
      "'+' turns the volume up.",
      "Press '-' to go back.",
      "'=' and '@' are reserved.",
    ]
    targets: List<Text> = [
      "'+' erhöht die Lautstärke.",
      "'-' führt zurück.",
      "'@' und '=' sind reserviert.",
    ]
    rows = List.filled_by(3, i => "{sources[i]}\t{targets[i]}").join("\n")
    expect paste_pairs(agency.mia, agency.birch, rows) == (3, 0)
    saved = all_pairs(agency.mia).reversed().map(pair => pair.entry)
    expect saved.map(it => Text(it.source)) == sources
      and saved.map(it => Text(it.target)) == targets

    number = agency.give_job(agency.birch, sources.join("\n"))
    expect counted(agency, number).map(group => group.0) == [3, 0, 0]
    expect fill(agency, number) == (3, 0)
    expect marked(agency, number) == targets.map(target => "? {target}")
    expect add_pair(agency.mia, agency.birch, sources[0], targets[0]) fails e
      and e.message == "Birch already has that pair."
  })
}

fn contract_row(n: Int) -> Text {
  "Clause {n}: The supplier shall notify the customer in writing of any change to the delivery "
    + "schedule within five working days of becoming aware of it.\t"
    + "Пункт {n}: Поставщик обязан письменно уведомить заказчика о любом изменении графика поставки "
    + "в течение пяти рабочих дней с момента, когда ему стало об этом известно."
}

test "5,000 rows of a contract are pasted with their Russian, and are there after a restart" {
  set_time_limit(2m)
  play(() => {
    mia = signed_in("admin")
    rows = List.filled_by(5_000, i => contract_row(i + 1)).join("\n")
    into_russian = Languages { source: :english, target: :russian }
    expect paste_pairs(mia, add_private_client(mia, "Alder"), rows, into_russian) == (5_000, 0)
    kill()
    start([])
    listed = mia.send(Server.memory.list(Query {}))
    newest = listed.rows[0].pair.entry
    expect listed.total == 5_000 and "{newest.source}\t{newest.target}" == contract_row(5_000)
  })
}

test "a paste that's too long adds nothing, and the manager is told the limit" with test_tabs {
  set_time_limit(2m)
  play(() => {
    mia = signed_in("admin")
    _ = add_private_client(mia, "Alder")
    tab = mia.open_tab("/memory")
    tab.click("Paste many")
    tab.type(css("dialog select", showing: "Choose a client"), "Alder")
    rows = List.filled_by(2_000, i => "{i.zero_pad(1_000)}\t{"b".repeat(1_000)}")
    tab.paste(css(".pasted-rows"), rows.join("\n"))
    tab.click("Add to memory")
    refusal = "Paste up to 2,500,000 characters at a time."
    expect tab.texts(css(".field-error")) == [refusal]
    expect tab.texts(css(".paste-preview")) == [refusal] and all_pairs(mia).is_empty()
  })
}

test "a pair's two languages have to differ" with test_tabs {
  play(() => {
    mia = signed_in("admin")
    _ = add_private_client(mia, "Alder")
    tab = mia.open_tab("/memory")
    tab.click("Add a pair")
    tab.type(css("dialog select", showing: "Choose a client"), "Alder")
    tab.type("Into", "English")
    for field in ["Sentence", "Translation"] { tab.type(role(:field, field), "Stop.") }
    tab.click("Add to memory")
    expect tab.has_text(css("dialog"), "Choose two different languages.")
      and all_pairs(mia).is_empty()
  })
}

// ## Whether a client already has a pair

test "a paste skips only what that client has in those languages, with the very same text" {
  play(() => {
    agency = agency_where_alder_bars_cedar()
    add_pair(agency.mia, agency.birch, red, rot)
    in_small_letters = "close the red valve first.\t{rot}"
    rows = "{red}\t{rot}\n{in_small_letters}\n{red}\t{rot.replace(".", "!")}\n{in_small_letters}"
    expect paste_pairs(agency.mia, agency.birch, rows) == (2, 2)
    expect paste_pairs(agency.mia, agency.cedar, rows) == (3, 1)
    expect paste_pairs(agency.mia, agency.birch, rows, into_french) == (3, 1)
  })
}

test "a correction or a move can't give a client a pair twice, and a space alone changes nothing" {
  play(() => {
    agency = agency_where_alder_bars_cedar()
    add_pair(agency.mia, agency.alder, red, rot)
    for source in [red, blue] { add_pair(agency.mia, agency.birch, source, rot) }
    number = agency.give_job(agency.birch, blue)
    expect fill(agency, number) == (1, 0)

    pairs = all_pairs(agency.mia)
    (birchs_blue, alders_red) = (pairs[0], pairs[2])
    to_red = changing(birchs_blue, Entry { ..birchs_blue.entry, source: "{red} " })
    for call in [to_red, moving(alders_red, agency.birch)] {
      expect agency.mia.send(call) fails e and e.message == "Birch already has that pair."
    }

    to_blue = changing(birchs_blue, Entry { ..birchs_blue.entry, source: "{blue} " })
    expect agency.mia.send(to_blue) == birchs_blue.entry
    expect all_pairs(agency.mia) == pairs and marked(agency, number) == ["? {rot}"]
  })
}
