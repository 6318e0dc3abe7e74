// Which clients become a translation's lenders, so that their words can't reach a competitor by way
// of someone else's job. No pair is moved here, since lineage.tests has those cases.
import test_tabs { BrowserTab }
import extra/data_table { Query }
import server/scenarios { becomes_true, kill, start, wait }
import ./agency {
  Agency, agency_where_alder_bars_birch, agency_where_alder_bars_cedar, agency_with_alders_red_pair,
  blau, blue, from_german, red, rot,
}
import ./assignments { assign_job }
import ./autofill { accepting, fill }
import ./clients { add_sharing_client, delete_client, set_terms }
import ./handover { file_job, finish_job, finished_job }
import ./jobs { delete_job, summary }
import ./main { play }
import ./memory { ShownPair, add_pair, all_pairs, correcting, delete_pairs }
import ./page_steps { field_for }
import ./people { invited }
import ./reversing { reverse_pairs }
import ./work { first_draft, look, translate }

with scenarios

pub const thanks = "Thank you for your order."
pub const danke = "Danke für Ihre Bestellung."
const supply = "Begin by shutting off the supply."

// Leaves Jonas's page on a job, once its matches have come.
fn open_page(agency: Agency, number: Int, page: Int = 1) -> BrowserTab {
  tab = agency.jonas.open_tab("/jobs/{number}?page={page}")
  wait(1s)
  tab
}

pub fn finish_and_file(agency: Agency, number: Int) {
  finish_job(agency.jonas, number)
  _ = file_job(agency.mia, number)
}

// How many matches a new job of this client's gets beside the sentence.
pub fn count_for(agency: Agency, client_id: Str, sentence: Str) -> Int {
  agency.jonas.send(Server.work.matches(agency.give_job(client_id, sentence), 1))[0].count
}

// Those that the Memory screen lists for the newest pair that has this sentence.
pub fn lenders_of(agency: Agency, sentence: Str) -> List<Text> {
  rows = agency.mia.send(Server.memory.list(Query {})).rows
  copy (rows.first_where(it => it.pair.entry.source == sentence)
    else panic("no such pair")).lender_names
}

pub fn pair_for(agency: Agency, sentence: Str) -> ShownPair {
  copy (all_pairs(agency.mia).first_where(it => it.entry.source == sentence)
    else panic("no such pair"))
}

// Gives Jonas a job, which he opens and translates. Returns its number.
pub fn translated_job(agency: Agency, client_id: Str, lines: [(Str, Str)]) -> Int {
  number = agency.give_job(client_id, lines.map(line => Text(line.0)).join("\n"))
  _ = look(agency.jonas, number)
  for position, line in lines { translate(agency.jonas, number, position, line.1) }
  number
}

pub fn accept_and_file(agency: Agency, number: Int) {
  _ = agency.jonas.send(accepting(agency, number))
  finish_and_file(agency, number)
}

// How many matches a new job from German gets, for each of these clients.
pub fn german_counts(agency: Agency, client_ids: [Text], sentence: Str) -> List<Int> {
  client_ids.map(id => {
    look(agency.jonas, agency.give_job(id, sentence, languages: from_german))[0].count
  })
}

// ## Which matches count, and for how long

test "a competitor doesn't get a client's words by way of other jobs" {
  play(() => {
    agency = agency_where_alder_bars_birch()
    add_pair(agency.mia, agency.alder, "Fold the red lever down.", "Geheim")
    _ = file_job(
      agency.mia,
      finished_job(agency, agency.cedar, "Fold the red handle up.", "Zweite Hand"),
    )

    // This one is too far from Alder's sentence to match it, but it matches Cedar's copy.
    _ = file_job(
      agency.mia,
      finished_job(agency, agency.cedar, "Push that red handle up.", "Dritte Hand"),
    )
    _ = file_job(agency.mia, finished_job(agency, agency.cedar, "Enjoy your ride.", "Gute Fahrt"))

    expect agency.shown_targets(agency.give_job(agency.birch, "Fold the red handle up.")).is_empty()
    expect agency.shown_targets(agency.give_job(agency.birch, "Enjoy your ride.")) == ["Gute Fahrt"]
    expect agency.shown_targets(agency.give_job(agency.alder, "Fold the red handle up."))
      == ["Zweite Hand", "Geheim", "Dritte Hand"]
  })
}

test "a lender's terms outlast a correction, and the deletion of its own pair" {
  play(() => {
    agency = agency_where_alder_bars_birch()
    add_pair(agency.mia, agency.alder, "Stop.", "Geheim")
    lent = all_pairs(agency.mia)
    number = finished_job(agency, agency.cedar, "Stop.", "Geheim!")
    delete_pairs(agency.mia, lent)
    expect delete_client(agency.mia, agency.alder) fails e
      and e.message.contains("has lent to a job")

    _ = file_job(agency.mia, number)
    _ = agency.mia.send(correcting(all_pairs(agency.mia)[0], "Geheim."))

    next_job = agency.give_job(agency.cedar, "Stop.")
    expect agency.shown_targets(next_job) == ["Geheim."]
    set_terms(agency.mia, agency.alder, allows_reuse: false)
    expect agency.shown_targets(next_job).is_empty()
  })
}

test "a translation that a job has twice takes on the lenders of both" {
  play(() => {
    agency = agency_where_alder_bars_birch()
    number = agency.give_job(agency.cedar, "Stop. Stop.")
    (unaided, aided) = each((0, 1), (1, 0))
    translate(agency.jonas, number, unaided, "Geheim")
    add_pair(agency.mia, agency.alder, "Stop.", "Geheim")
    translate(agency.jonas, number, aided, "Geheim")
    finish_job(agency.jonas, number)
    expect file_job(agency.mia, number) == 1
    expect agency.shown_targets(agency.give_job(agency.birch, "Stop.")).is_empty()
  })
}

test "a client whose pair was never shown has no say in a translation" {
  play(() => {
    agency = agency_where_alder_bars_birch()
    add_pair(agency.mia, agency.birch, "Stop.", "Geheim")
    _ = file_job(agency.mia, finished_job(agency, agency.cedar, "Stop.", "Halt."))
    expect agency.shown_targets(agency.give_job(agency.alder, "Stop.")) == ["Halt."]
  })
}

test "nor has one whose pair was permitted, but wasn't among the closest three" {
  play(() => {
    agency = agency_where_alder_bars_birch()
    add_pair(agency.mia, agency.alder, "Close the door.", "Geheim")
    for target in ["a", "b", "c"] { add_pair(agency.mia, agency.cedar, "Close the lid.", target) }
    _ = file_job(agency.mia, finished_job(agency, agency.cedar, "Close the lid.", "Zu."))
    expect agency.shown_targets(agency.give_job(agency.birch, "Close the lid.")).has("Zu.")
  })
}

test "deleting a job takes its sentences with it, and so frees their lenders" {
  play(() => {
    agency = agency_where_alder_bars_birch()
    add_pair(agency.mia, agency.alder, "Stop.", "Geheim")
    number = finished_job(agency, agency.cedar, "Stop.", "Geheim!")
    delete_pairs(agency.mia, all_pairs(agency.mia))
    delete_job(agency.mia, number)
    delete_client(agency.mia, agency.alder)
  })
}

// ## A match that has gone when the save arrives

// Jonas makes Birch's blue sentence from Alder's match while he's offline, and the job is filed.
fn save_late(agency: Agency, meanwhile: fn()) {
  number = agency.give_job(agency.birch, blue)
  tab = open_page(agency, number)
  tab.set_network(:offline)
  tab.click("Use match 1 for sentence 1")
  tab.type(field_for(1), tab.value(field_for(1)).replace("rote", "blaue"))
  meanwhile()
  kill()
  start([])
  tab.set_network(:ok)
  expect becomes_true(2m, () => summary(agency.mia, number).untranslated_count == 0)
  finish_and_file(agency, number)
  expect all_pairs(agency.mia)[0].entry.target == blau and lenders_of(agency, blue) == ["Alder"]
}

test "a translation stays on its lender's terms if the lender stops sharing before it's saved"
    with test_tabs {
  play(() => {
    agency = agency_with_alders_red_pair()
    save_late(agency, () => set_terms(agency.mia, agency.alder, allows_reuse: false))
    expect count_for(agency, agency.cedar, blue) == 0 and count_for(agency, agency.birch, blue) == 0
  })
}

test "so it does if the lender's pair is deleted" with test_tabs {
  play(() => {
    agency = agency_with_alders_red_pair()
    save_late(agency, () => {
      delete_pairs(agency.mia, all_pairs(agency.mia))
      expect delete_client(agency.mia, agency.alder) fails e
        and e.message.contains("has lent to a job")
    })

    expect count_for(agency, agency.cedar, blue) == 0 and count_for(agency, agency.birch, blue) == 1
  })
}

test "so it does if three closer pairs are added" with test_tabs {
  play(() => {
    agency = agency_with_alders_red_pair()
    save_late(agency, () => {
      for n in 1..=3 { add_pair(agency.mia, agency.birch, blue, "Fassung {n}.") }
    })

    expect count_for(agency, agency.cedar, blue) == 3 and count_for(agency, agency.birch, blue) == 5
  })
}

test "a match that only someone else saw before it went doesn't count" with test_tabs {
  play(() => {
    (agency, (lena, lena_id)) = (agency_with_alders_red_pair(), invited("lena"))
    number = agency.give_job(agency.birch, blue)
    is_manager = each(true, false)
    if not is_manager { assign_job(agency.mia, number, lena_id) }
    tab = (if is_manager { agency.mia } else { lena }).open_tab("/jobs/{number}")
    expect becomes_true(1s, () => tab.is_visible(rot))

    set_terms(agency.mia, agency.alder, allows_reuse: false)
    assign_job(agency.mia, number, agency.jonas_id)
    _ = open_page(agency, number)
    translate(agency.jonas, number, 0, blau)
    finish_and_file(agency, number)
    expect lenders_of(agency, blue).is_empty() and count_for(agency, agency.cedar, blue) == 1
  })
}

test "nor does one that came and went while the freelancer was offline" with test_tabs {
  play(() => {
    agency = agency_where_alder_bars_cedar()
    number = agency.give_job(agency.birch, blue)
    tab = open_page(agency, number)
    tab.set_network(:offline)
    add_pair(agency.mia, agency.alder, red, rot)
    tab.type(field_for(1), blau)
    wait(5s)
    set_terms(agency.mia, agency.alder, allows_reuse: false)
    tab.set_network(:ok)
    expect becomes_true(2m, () => summary(agency.mia, number).untranslated_count == 0)
    finish_and_file(agency, number)
    expect lenders_of(agency, blue).is_empty()
  })
}

// ## A match that's copied into another sentence

test "a match that's copied into another sentence takes its lender along" with test_tabs {
  play(() => {
    agency = agency_with_alders_red_pair()
    number = agency.give_job(agency.birch, "{blue}\n{supply}\n{thanks}")
    _ = open_page(agency, number)
    for position, text in [blau, "zuerst das rote Ventil schließen!", danke] {
      translate(agency.jonas, number, position, text)
    }

    finish_and_file(agency, number)
    expect [blue, supply].all(it => lenders_of(agency, it) == ["Alder"])
    expect lenders_of(agency, thanks).is_empty()
    expect [blue, supply, thanks].map(it => count_for(agency, agency.cedar, it)) == [0, 0, 1]
  })
}

// Birch's job has the blue sentence on its first page, and the one about the supply on its second.
fn give_long_job(agency: Agency) -> Int {
  agency.give_job(agency.birch, "{blue}\n{"Go.\n".repeat(19)}{supply}")
}

fn finish_long_job(agency: Agency, number: Int) {
  for position in 0..20 { agency.jonas.send(first_draft(number, position, "Los.")) }
  finish_and_file(agency, number)
}

test "so does one from another page, though it has gone, or is only shown afterward"
    with test_tabs {
  play(() => {
    agency = agency_with_alders_red_pair()
    (number, is_shown_first) = (give_long_job(agency), each(true, false))
    if not is_shown_first { agency.jonas.send(first_draft(number, 20, rot)) }
    open_page(agency, number).close()
    delete_pairs(agency.mia, all_pairs(agency.mia))
    if is_shown_first { agency.jonas.send(first_draft(number, 20, rot)) }
    finish_long_job(agency, number)
    expect lenders_of(agency, supply) == ["Alder"] and lenders_of(agency, "Go.").is_empty()
  })
}

test "the same words aren't a copy if the freelancer never opened the match's page" with test_tabs {
  play(() => {
    agency = agency_with_alders_red_pair()
    number = give_long_job(agency)
    _ = open_page(agency, number, page: 2)
    agency.jonas.send(first_draft(number, 20, rot))
    finish_long_job(agency, number)
    expect lenders_of(agency, supply).is_empty()
  })
}

test "a translation with no words isn't a copy of a match with none" with test_tabs {
  play(() => {
    agency = agency_where_alder_bars_cedar()
    add_pair(agency.mia, agency.alder, red, "—")
    number = agency.give_job(agency.birch, "{blue}\n***")
    _ = open_page(agency, number)
    for position, text in [blau, "***"] { translate(agency.jonas, number, position, text) }
    finish_and_file(agency, number)
    expect lenders_of(agency, "***").is_empty()
  })
}

// ## Translations that were filled in

test "a filled match is written beside that match alone, unless it's then saved as usual" {
  play(() => {
    // Alder's match may even have the same words.
    agency = agency_where_alder_bars_cedar()
    add_pair(agency.mia, agency.alder, red, each(rot, blau))
    add_pair(agency.mia, add_sharing_client(agency.mia, "Dogwood"), blue, blau)
    (number, is_saved) = (agency.give_job(agency.birch, blue), each(false, true))
    expect agency.shown_targets(number).size == 2
    _ = fill(agency, number)
    _ = look(agency.jonas, number)
    if is_saved { translate(agency.jonas, number, 0, blau) }
    _ = agency.jonas.send(accepting(agency, number))
    _ = look(agency.jonas, number)
    finish_and_file(agency, number)
    expect lenders_of(agency, blue).join(" ") == if is_saved { "Alder Dogwood" } else { "Dogwood" }
  })
}

test "of two copies of a pair, a fill takes the one that would be shown" {
  play(() => {
    agency = agency_with_alders_red_pair()
    add_pair(agency.mia, agency.cedar, red, rot)
    number = agency.give_job(agency.birch, red)
    _ = fill(agency, number)
    accept_and_file(agency, number)
    expect lenders_of(agency, red) == ["Cedar"]
  })
}

test "a filled match counts as shown, for a copy that's typed before it or after" {
  play(() => {
    agency = agency_with_alders_red_pair()
    (number, is_filled_first) =
      (agency.give_job(agency.birch, "{red}\n{supply}"), each(true, false))
    if is_filled_first { _ = fill(agency, number) }
    translate(agency.jonas, number, 1, rot)
    if not is_filled_first { _ = fill(agency, number) }
    accept_and_file(agency, number)
    expect lenders_of(agency, supply) == ["Alder"]
  })
}

test "a filled repeat of a copy is traced, though its original has changed by then" {
  play(() => {
    agency = agency_with_alders_red_pair()
    number = agency.give_job(agency.birch, "{blue}\n{supply}\n{supply}")
    translate(agency.jonas, number, 1, rot)
    _ = fill(agency, number)
    translate(agency.jonas, number, 1, "Zufuhr zu.")
    _ = look(agency.jonas, number)
    translate(agency.jonas, number, 0, blau)
    accept_and_file(agency, number)
    expect pair_for(agency, supply).entry.target == rot and lenders_of(agency, supply) == ["Alder"]
  })
}

// ## Reversed pairs

test "a reversed pair keeps its original's lenders, even one that has stopped sharing" {
  play(() => {
    agency = agency_with_alders_red_pair()
    finish_and_file(agency, translated_job(agency, agency.birch, [(blue, blau), (thanks, danke)]))
    set_terms(agency.mia, agency.alder, allows_reuse: false)
    expect reverse_pairs(agency, agency.birch) == (2, 0, 0, 0)
    expect lenders_of(agency, blau) == ["Alder"] and lenders_of(agency, danke).is_empty()
    expect german_counts(agency, [agency.birch, agency.cedar], blau) == [0, 0]

    set_terms(agency.mia, agency.alder, allows_reuse: true, [copy agency.cedar])
    expect german_counts(agency, [agency.birch, agency.cedar], blau) == [1, 0]
    expect german_counts(agency, [agency.birch, agency.cedar], danke) == [1, 1]
  })
}
