// A client's words mustn't reach its competitor by way of someone else's job.
import tasks
import test_tabs { BrowserTab, css }
import extra/data_table { Query }
import server/scenarios { becomes_true, kill, start, wait }
import ./agency {
  Agency, agency_where_alder_bars_cedar, agency_with_alders_red_pair, blau, blue, from_german, red,
  rot,
}
import ./assignments { assign_job }
import ./autofill { accepting, fill, marked }
import ./clients { add_sharing_client, delete_client, set_terms }
import ./handover { file_job, finish_job }
import ./jobs { delete_job, summary }
import ./main { play }
import ./memory { ShownPair, add_pair, all_pairs, delete_pairs, moving }
import ./page_steps { field_for }
import ./people { invited }
import ./reversing { reverse_pairs }
import ./work { first_draft, look, translate }

with scenarios

const thanks = "Thank you for your order."
const danke = "Danke für Ihre Bestellung."
const supply = "Begin by shutting off the supply."
const tap = "Close the blue tap slowly."
const hahn = "Den blauen Hahn langsam schließen."

// Leaves Jonas's page on a job, once its matches have come.
fn open_page(agency: Agency, number: Int, page: Int = 1) -> BrowserTab {
  tab = agency.jonas.open_tab("/jobs/{number}?page={page}")
  wait(1s)
  tab
}

fn finish_and_file(agency: Agency, number: Int) {
  finish_job(agency.jonas, number)
  _ = file_job(agency.mia, number)
}

// How many matches a new job of this client's gets beside the sentence.
fn count_for(agency: Agency, client_id: Str, sentence: Str) -> Int {
  agency.jonas.send(Server.work.matches(agency.give_job(client_id, sentence), 1))[0].count
}

// Those that the Memory screen lists for the newest pair that has this sentence.
fn lenders_of(agency: Agency, sentence: Str) -> List<Text> {
  rows = agency.mia.send(Server.memory.list(Query {})).rows
  copy (rows.first_where(it => it.pair.entry.source == sentence)
    else panic("no such pair")).lender_names
}

// ## A match that has gone when the save arrives

// Jonas makes Birch's blue sentence from Alder's match while he's offline, and the job is filed.
fn save_late(agency: Agency, meanwhile: fn()) {
  number = agency.give_job(agency.birch, blue)
  tab = open_page(agency, number)
  tab.set_network(:offline)
  tab.click("Use match 1 for sentence 1")
  tab.type(field_for(1), tab.value(field_for(1)).replace("rote", "blaue"))
  meanwhile()
  kill()
  start([])
  tab.set_network(:ok)
  expect becomes_true(2m, () => summary(agency.mia, number).untranslated_count == 0)
  finish_and_file(agency, number)
  expect all_pairs(agency.mia)[0].entry.target == blau and lenders_of(agency, blue) == ["Alder"]
}

test "a translation stays on its lender's terms if the lender stops sharing before it's saved"
    with test_tabs {
  play(() => {
    agency = agency_with_alders_red_pair()
    save_late(agency, () => set_terms(agency.mia, agency.alder, allows_reuse: false))
    expect count_for(agency, agency.cedar, blue) == 0 and count_for(agency, agency.birch, blue) == 0
  })
}

test "so it does if the lender's pair is deleted" with test_tabs {
  play(() => {
    agency = agency_with_alders_red_pair()
    save_late(agency, () => {
      delete_pairs(agency.mia, all_pairs(agency.mia))
      expect delete_client(agency.mia, agency.alder) fails e
        and e.message.contains("has lent to a job")
    })

    expect count_for(agency, agency.cedar, blue) == 0 and count_for(agency, agency.birch, blue) == 1
  })
}

test "so it does if three closer pairs are added" with test_tabs {
  play(() => {
    agency = agency_with_alders_red_pair()
    save_late(agency, () => {
      for n in 1..=3 { add_pair(agency.mia, agency.birch, blue, "Fassung {n}.") }
    })

    expect count_for(agency, agency.cedar, blue) == 3 and count_for(agency, agency.birch, blue) == 5
  })
}

test "a match that only someone else saw before it went doesn't count" with test_tabs {
  play(() => {
    (agency, (lena, lena_id)) = (agency_with_alders_red_pair(), invited("lena"))
    number = agency.give_job(agency.birch, blue)
    is_manager = each(true, false)
    if not is_manager { assign_job(agency.mia, number, lena_id) }
    tab = (if is_manager { agency.mia } else { lena }).open_tab("/jobs/{number}")
    expect becomes_true(1s, () => tab.is_visible(rot))

    set_terms(agency.mia, agency.alder, allows_reuse: false)
    assign_job(agency.mia, number, agency.jonas_id)
    _ = open_page(agency, number)
    translate(agency.jonas, number, 0, blau)
    finish_and_file(agency, number)
    expect lenders_of(agency, blue).is_empty() and count_for(agency, agency.cedar, blue) == 1
  })
}

test "nor does one that came and went while the freelancer was offline" with test_tabs {
  play(() => {
    agency = agency_where_alder_bars_cedar()
    number = agency.give_job(agency.birch, blue)
    tab = open_page(agency, number)
    tab.set_network(:offline)
    add_pair(agency.mia, agency.alder, red, rot)
    tab.type(field_for(1), blau)
    wait(5s)
    set_terms(agency.mia, agency.alder, allows_reuse: false)
    tab.set_network(:ok)
    expect becomes_true(2m, () => summary(agency.mia, number).untranslated_count == 0)
    finish_and_file(agency, number)
    expect lenders_of(agency, blue).is_empty()
  })
}

// ## A match that's copied into another sentence

test "a match that's copied into another sentence takes its lender along" with test_tabs {
  play(() => {
    agency = agency_with_alders_red_pair()
    number = agency.give_job(agency.birch, "{blue}\n{supply}\n{thanks}")
    _ = open_page(agency, number)
    for position, text in [blau, "zuerst das rote Ventil schließen!", danke] {
      translate(agency.jonas, number, position, text)
    }

    finish_and_file(agency, number)
    expect [blue, supply].all(it => lenders_of(agency, it) == ["Alder"])
    expect lenders_of(agency, thanks).is_empty()
    expect [blue, supply, thanks].map(it => count_for(agency, agency.cedar, it)) == [0, 0, 1]
  })
}

// Birch's job has the blue sentence on its first page, and the one about the supply on its second.
fn give_long_job(agency: Agency) -> Int {
  agency.give_job(agency.birch, "{blue}\n{"Go.\n".repeat(19)}{supply}")
}

fn finish_long_job(agency: Agency, number: Int) {
  for position in 0..20 { agency.jonas.send(first_draft(number, position, "Los.")) }
  finish_and_file(agency, number)
}

test "so does one from another page, though it has gone, or is only shown afterward"
    with test_tabs {
  play(() => {
    agency = agency_with_alders_red_pair()
    (number, is_shown_first) = (give_long_job(agency), each(true, false))
    if not is_shown_first { agency.jonas.send(first_draft(number, 20, rot)) }
    open_page(agency, number).close()
    delete_pairs(agency.mia, all_pairs(agency.mia))
    if is_shown_first { agency.jonas.send(first_draft(number, 20, rot)) }
    finish_long_job(agency, number)
    expect lenders_of(agency, supply) == ["Alder"] and lenders_of(agency, "Go.").is_empty()
  })
}

test "the same words aren't a copy if the freelancer never opened the match's page" with test_tabs {
  play(() => {
    agency = agency_with_alders_red_pair()
    number = give_long_job(agency)
    _ = open_page(agency, number, page: 2)
    agency.jonas.send(first_draft(number, 20, rot))
    finish_long_job(agency, number)
    expect lenders_of(agency, supply).is_empty()
  })
}

test "a translation with no words isn't a copy of a match with none" with test_tabs {
  play(() => {
    agency = agency_where_alder_bars_cedar()
    add_pair(agency.mia, agency.alder, red, "—")
    number = agency.give_job(agency.birch, "{blue}\n***")
    _ = open_page(agency, number)
    for position, text in [blau, "***"] { translate(agency.jonas, number, position, text) }
    finish_and_file(agency, number)
    expect lenders_of(agency, "***").is_empty()
  })
}

// ## A pair that was entered under the wrong client

// Also gives Dogwood's id.
fn agency_with_dogwoods_red_pair() -> (Agency, Text) {
  agency = agency_where_alder_bars_cedar()
  dogwood = add_sharing_client(agency.mia, "Dogwood")
  add_pair(agency.mia, dogwood, red, rot)
  (agency, dogwood)
}

fn pair_for(agency: Agency, sentence: Str) -> ShownPair {
  copy (all_pairs(agency.mia).first_where(it => it.entry.source == sentence)
    else panic("no such pair"))
}

fn move_pair(agency: Agency, sentence: Str, client_id: Str) {
  _ = agency.mia.send(moving(pair_for(agency, sentence), client_id))
}

// Gives Jonas a job, which he opens and translates. Returns its number.
fn translated_job(agency: Agency, client_id: Str, lines: [(Str, Str)]) -> Int {
  number = agency.give_job(client_id, lines.map(line => Text(line.0)).join("\n"))
  _ = look(agency.jonas, number)
  for position, line in lines { translate(agency.jonas, number, position, line.1) }
  number
}

test "a pair's new client becomes a lender of what was written from it, and from that"
    with test_tabs {
  play(() => {
    (agency, _) = agency_with_dogwoods_red_pair()
    finish_and_file(agency, translated_job(agency, agency.birch, [(blue, blau), (thanks, danke)]))
    number = translated_job(agency, agency.birch, [(tap, hahn)])
    expect agency.shown_targets(number) == [blau]
    finish_and_file(agency, number)

    move_pair(agency, red, agency.alder)
    expect agency.mia.open_tab("/memory").texts(css(".lenders"))
      == ["Also on the terms of Alder and Dogwood", "Also on the terms of Alder and Dogwood"]
    expect lenders_of(agency, thanks).is_empty()
    expect [blue, tap, thanks].map(it => count_for(agency, agency.cedar, it)) == [0, 0, 1]
  })
}

test "so it does in the wrong client's own job, which isn't in the memory yet" {
  play(() => {
    (agency, dogwood) = agency_with_dogwoods_red_pair()
    number = translated_job(agency, dogwood, [(blue, blau)])
    is_finished = each(true, false)
    if is_finished { finish_job(agency.jonas, number) }
    move_pair(agency, red, agency.alder)
    if not is_finished { finish_job(agency.jonas, number) }
    _ = file_job(agency.mia, number)
    expect lenders_of(agency, blue) == ["Alder"]
    expect count_for(agency, agency.cedar, blue) == 0 and count_for(agency, dogwood, blue) == 2
  })
}

test "so it does past a pair and a job that have been deleted, and for a save that comes later" {
  play(() => {
    (agency, _) = agency_with_dogwoods_red_pair()
    first = translated_job(agency, agency.birch, [(blue, blau)])
    finish_and_file(agency, first)
    (number, is_saved_first) = (agency.give_job(agency.birch, tap), each(true, false))
    _ = look(agency.jonas, number)
    if is_saved_first { translate(agency.jonas, number, 0, hahn) }
    delete_pairs(agency.mia, [pair_for(agency, blue)])
    delete_job(agency.mia, first)

    move_pair(agency, red, agency.alder)
    if not is_saved_first { translate(agency.jonas, number, 0, hahn) }
    finish_and_file(agency, number)
    expect lenders_of(agency, tap) == ["Alder", "Dogwood"]
  })
}

test "so it does if the move and the save come at the same moment" {
  play(() => {
    (agency, _) = agency_with_dogwoods_red_pair()
    number = agency.give_job(agency.cedar, blue)
    _ = look(agency.jonas, number)
    correcting = moving(pair_for(agency, red), agency.alder)
    simulate(only: [], () => {
      replies = tasks.map_index(2, i => match i {
        0 => agency.jonas.post_call(first_draft(number, 0, blau))
        else => agency.mia.post_call(correcting)
      })

      expect replies.all(reply => reply.status() < 300)
      finish_and_file(agency, number)
      expect lenders_of(agency, blue) == ["Alder", "Dogwood"]
    })
  })
}

test "what was written from the wrong client's other pairs doesn't change" {
  play(() => {
    (agency, dogwood) = agency_with_dogwoods_red_pair()
    add_pair(agency.mia, dogwood, "Thank you for your call.", "Danke für Ihren Anruf.")
    finish_and_file(agency, translated_job(agency, agency.birch, [(blue, blau), (thanks, danke)]))
    move_pair(agency, red, agency.alder)
    expect lenders_of(agency, thanks) == ["Dogwood"] and lenders_of(agency, red).is_empty()
  })
}

test "a translation that was written beside its own client's match stays on those terms if it's moved" {
  play(() => {
    (agency, _) = agency_with_dogwoods_red_pair()
    is_corrected_first = each(true, false)
    if is_corrected_first { move_pair(agency, red, agency.alder) }
    finish_and_file(agency, translated_job(agency, agency.alder, [(blue, blau), (thanks, danke)]))
    if not is_corrected_first { move_pair(agency, red, agency.alder) }
    expect not lenders_of(agency, blue).has("Alder")

    for sentence in [blue, thanks] { move_pair(agency, sentence, agency.birch) }
    expect lenders_of(agency, blue).has("Alder")
    expect [blue, thanks].map(it => count_for(agency, agency.cedar, it)) == [0, 1]
  })
}

// ## Translations that were filled in

fn accept_and_file(agency: Agency, number: Int) {
  _ = agency.jonas.send(accepting(agency, number))
  finish_and_file(agency, number)
}

test "a filled repeat follows a move of what its original was written beside" {
  play(() => {
    (agency, _) = agency_with_dogwoods_red_pair()
    number = agency.give_job(agency.birch, "{blue}\n{blue}")
    translate(agency.jonas, number, 0, blau)
    expect fill(agency, number) == (1, 0)
    translate(agency.jonas, number, 0, "Blaues Ventil zu.")
    accept_and_file(agency, number)

    move_pair(agency, red, agency.alder)
    rows = agency.mia.send(Server.memory.list(Query {})).rows
    expect rows.map(it => (Text(it.pair.entry.target), it.lender_names.join(" ")))
      == [(blau, "Alder Dogwood"), ("Blaues Ventil zu.", "Alder Dogwood"), (rot, "")]
    expect count_for(agency, agency.cedar, blue) == 0
  })
}

test "a filled match is written beside that match alone, unless it's then saved as usual" {
  play(() => {
    // Alder's match may even have the same words.
    agency = agency_where_alder_bars_cedar()
    add_pair(agency.mia, agency.alder, red, each(rot, blau))
    add_pair(agency.mia, add_sharing_client(agency.mia, "Dogwood"), blue, blau)
    (number, is_saved) = (agency.give_job(agency.birch, blue), each(false, true))
    expect agency.shown_targets(number).size == 2
    _ = fill(agency, number)
    _ = look(agency.jonas, number)
    if is_saved { translate(agency.jonas, number, 0, blau) }
    _ = agency.jonas.send(accepting(agency, number))
    _ = look(agency.jonas, number)
    finish_and_file(agency, number)
    expect lenders_of(agency, blue).join(" ") == if is_saved { "Alder Dogwood" } else { "Dogwood" }
  })
}

test "of two copies of a pair, a fill takes the one that would be shown" {
  play(() => {
    agency = agency_with_alders_red_pair()
    add_pair(agency.mia, agency.cedar, red, rot)
    number = agency.give_job(agency.birch, red)
    _ = fill(agency, number)
    accept_and_file(agency, number)
    expect lenders_of(agency, red) == ["Cedar"]
  })
}

test "a filled match counts as shown, for a copy that's typed before it or after" {
  play(() => {
    agency = agency_with_alders_red_pair()
    (number, is_filled_first) =
      (agency.give_job(agency.birch, "{red}\n{supply}"), each(true, false))
    if is_filled_first { _ = fill(agency, number) }
    translate(agency.jonas, number, 1, rot)
    if not is_filled_first { _ = fill(agency, number) }
    accept_and_file(agency, number)
    expect lenders_of(agency, supply) == ["Alder"]
  })
}

test "a filled repeat of a copy is traced, though its original has changed by then" {
  play(() => {
    agency = agency_with_alders_red_pair()
    number = agency.give_job(agency.birch, "{blue}\n{supply}\n{supply}")
    translate(agency.jonas, number, 1, rot)
    _ = fill(agency, number)
    translate(agency.jonas, number, 1, "Zufuhr zu.")
    _ = look(agency.jonas, number)
    translate(agency.jonas, number, 0, blau)
    accept_and_file(agency, number)
    expect pair_for(agency, supply).entry.target == rot and lenders_of(agency, supply) == ["Alder"]
  })
}

test "a filled match goes when its pair's ancestor is moved to a rival, and its lenders stay" {
  play(() => {
    (agency, _) = agency_with_dogwoods_red_pair()
    finish_and_file(agency, translated_job(agency, agency.birch, [(blue, blau)]))
    (cedars, birchs) = (agency.give_job(agency.cedar, blue), agency.give_job(agency.birch, blue))
    for number in [cedars, birchs] { expect fill(agency, number) == (1, 0) }
    move_pair(agency, red, agency.alder)
    expect marked(agency, cedars) == [""] and marked(agency, birchs) == ["? {blau}"]

    // Lena has been shown nothing, so these can only be the sentence's own.
    (lena, lena_id) = invited("lena")
    assign_job(agency.mia, cedars, lena_id)
    translate(lena, cedars, 0, "Blaues Ventil zu.")
    finish_job(lena, cedars)
    _ = file_job(agency.mia, cedars)
    expect lenders_of(agency, blue) == ["Alder", "Birch", "Dogwood"]
  })
}

// ## Reversed pairs

// How many matches a new job from German gets, for each of these clients.
fn german_counts(agency: Agency, client_ids: [Text], sentence: Str) -> List<Int> {
  client_ids.map(id => {
    look(agency.jonas, agency.give_job(id, sentence, languages: from_german))[0].count
  })
}

test "a reversed pair keeps its original's lenders, even one that has stopped sharing" {
  play(() => {
    agency = agency_with_alders_red_pair()
    finish_and_file(agency, translated_job(agency, agency.birch, [(blue, blau), (thanks, danke)]))
    set_terms(agency.mia, agency.alder, allows_reuse: false)
    expect reverse_pairs(agency, agency.birch) == (2, 0, 0, 0)
    expect lenders_of(agency, blau) == ["Alder"] and lenders_of(agency, danke).is_empty()
    expect german_counts(agency, [agency.birch, agency.cedar], blau) == [0, 0]

    set_terms(agency.mia, agency.alder, allows_reuse: true, [copy agency.cedar])
    expect german_counts(agency, [agency.birch, agency.cedar], blau) == [1, 0]
    expect german_counts(agency, [agency.birch, agency.cedar], danke) == [1, 1]
  })
}

test "a move of the original reaches its reverse, a fill from that, and what was written from it" {
  play(() => {
    (agency, dogwood) = agency_with_dogwoods_red_pair()
    _ = reverse_pairs(agency, dogwood)
    birchs = agency.give_job(agency.birch, blau, languages: from_german)
    translate(agency.jonas, birchs, 0, blue)
    finish_and_file(agency, birchs)
    cedars = agency.give_job(agency.cedar, rot, languages: from_german)
    expect fill(agency, cedars) == (1, 0)

    move_pair(agency, red, agency.alder)
    expect pair_for(agency, rot).entry.client_id == dogwood and lenders_of(agency, rot) == ["Alder"]
    expect lenders_of(agency, blau) == ["Alder", "Dogwood"]
    expect marked(agency, cedars) == [""] and agency.shown_targets(cedars).is_empty()
  })
}

test "so does a move of what the original was written beside, even once the original has gone" {
  play(() => {
    (agency, _) = agency_with_dogwoods_red_pair()
    finish_and_file(agency, translated_job(agency, agency.birch, [(blue, blau)]))
    _ = reverse_pairs(agency, agency.birch)
    if each(false, true) { delete_pairs(agency.mia, [pair_for(agency, blue)]) }

    move_pair(agency, red, agency.alder)
    expect lenders_of(agency, blau) == ["Alder", "Dogwood"]
    expect german_counts(agency, [agency.birch, agency.cedar], blau) == [1, 0]
  })
}

test "a reversed pair that's moved stays on its old client's terms, and its original is left alone" {
  play(() => {
    agency = agency_with_alders_red_pair()
    _ = reverse_pairs(agency, agency.alder)
    move_pair(agency, rot, agency.birch)
    expect lenders_of(agency, rot) == ["Alder"] and lenders_of(agency, red).is_empty()
    expect german_counts(agency, [agency.birch, agency.cedar], rot) == [1, 0]
  })
}

test "a reverse that was there already gains no lender, then or from a later move" {
  play(() => {
    agency = agency_with_alders_red_pair()
    finish_and_file(agency, translated_job(agency, agency.birch, [(blue, blau)]))
    add_pair(agency.mia, agency.birch, blau, blue, languages: from_german)
    expect reverse_pairs(agency, agency.birch) == (0, 1, 0, 0)
    move_pair(agency, blue, agency.cedar)
    expect lenders_of(agency, blau).is_empty()
  })
}
