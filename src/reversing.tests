import tasks
import test_tabs { BrowserTab, css }
import extra/data_table { Query }
import server/scenarios { becomes_true, kill, start, wait }
import ../share/languages { usual_languages }
import ./agency {
  Agency, agency_where_alder_bars_cedar, agency_with_red_and_oil_pairs, from_german, gloves,
  handschuhe, into_french, oel, oil, red, rot,
}
import ./autofill { fill, marked }
import ./clients { set_terms }
import ./main { play }
import ./memory {
  Entry, ShownPair, add_pair, all_pairs, correcting, delete_pairs, moving, paste_pairs,
}
import ./quotes { counted }
import ./work { look }

with scenarios

// Returns how many were added, were there already, were too long, and are left.
pub fn reverse_pairs(
  agency: Agency,
  client_id: Str,
  languages: Languages = usual_languages,
) -> (Int, Int, Int, Int) {
  outcome = agency.mia.send(Server.reversing.add(client_id, languages))
  (outcome.added, outcome.already_there, outcome.too_long, outcome.left)
}

// Birch has two pairs into German and one into French, and Alder has the red pair.
fn agency_with_four_pairs() -> Agency {
  agency = agency_with_red_and_oil_pairs()
  add_pair(agency.mia, agency.birch, gloves, handschuhe)
  add_pair(agency.mia, agency.birch, oil, "Vérifiez le niveau d'huile.", languages: into_french)
  agency
}

fn give_letter(agency: Agency) -> Int {
  agency.give_job(agency.birch, "{oel}\nDen Reifendruck prüfen.", languages: from_german)
}

// The newest comes first.
fn pairs_in(agency: Agency, languages: Languages) -> List<ShownPair> {
  all_pairs(agency.mia).filter(pair => pair.entry.languages == languages)
}

test "a job in the other direction is matched, counted and filled from the reversed pairs" {
  play(() => {
    agency = agency_with_four_pairs()
    (letter, earlier) = (give_letter(agency), all_pairs(agency.mia))
    expect look(agency.jonas, letter).map(it => it.count) == [0, 0]
    expect reverse_pairs(agency, agency.birch) == (2, 0, 0, 0)
    expect all_pairs(agency.mia)[2..] == earlier
    expect all_pairs(agency.mia)[..2].map(pair => pair.entry) == [
      Entry { client_id: agency.birch, languages: from_german, source: handschuhe, target: gloves },
      Entry { client_id: agency.birch, languages: from_german, source: oel, target: oil },
    ]

    found = look(agency.jonas, letter).flat_map(it => it.closest)
    expect found.map(it => (it.target, it.is_exact, it.changes))
      == [(oil, true, 0), (oil, false, 1)]
    expect counted(agency, letter) == [(1, 3), (0, 0), (1, 3)]
    expect fill(agency, letter) == (1, 0) and marked(agency, letter) == ["? {oil}", ""]
  })
}

test "reversing again, or back, adds nothing, even after a restart" {
  play(() => {
    agency = agency_with_four_pairs()
    _ = reverse_pairs(agency, agency.birch)
    pairs = all_pairs(agency.mia)
    if each(false, true) {
      kill()
      start([])
    }

    expect reverse_pairs(agency, agency.birch) == (0, 2, 0, 0)
    expect reverse_pairs(agency, agency.birch, from_german) == (0, 2, 0, 0)
    expect all_pairs(agency.mia) == pairs and pairs.size == 6
  })
}

test "only the client's own reverse, in those languages and with the very same text, is there already" {
  play(() => {
    agency = agency_with_four_pairs()
    from_dutch = Languages { source: :dutch, target: :english }
    add_pair(agency.mia, agency.cedar, oel, oil, languages: from_german)
    add_pair(agency.mia, agency.birch, oel, oil, languages: from_dutch)
    add_pair(agency.mia, agency.birch, oel, "check the oil level", languages: from_german)
    add_pair(agency.mia, agency.birch, handschuhe, gloves, languages: from_german)
    add_pair(agency.mia, agency.birch, "OK", "OK")
    expect reverse_pairs(agency, agency.birch) == (2, 1, 0, 0)
  })
}

test "two pairs with one translation are both reversed, and then disagree" {
  play(() => {
    agency = agency_with_four_pairs()
    add_pair(agency.mia, agency.birch, "Check the oil.", oel)
    expect reverse_pairs(agency, agency.birch) == (3, 0, 0, 0)
    letter = give_letter(agency)
    expect fill(agency, letter) == (0, 1) and marked(agency, letter) == ["", ""]
  })
}

test "a translation that's too long for a sentence is skipped, and doesn't stop the rest" {
  play(() => {
    agency = agency_with_four_pairs()
    add_pair(agency.mia, agency.birch, "Longer.", "ä".repeat(1_001))
    add_pair(agency.mia, agency.birch, "Long.", "ä".repeat(1_000))
    expect reverse_pairs(agency, agency.birch) == (3, 0, 1, 0)
    expect reverse_pairs(agency, agency.birch) == (0, 3, 1, 0)
    expect all_pairs(agency.mia)[0].entry.source == "ä".repeat(1_000)
  })
}

test "a translation of several sentences and lines isn't cut" {
  play(() => {
    (agency, text) = (agency_with_four_pairs(), "Halt!  Warten.\n\tDann los.")
    add_pair(agency.mia, agency.cedar, "Stop, wait and go.", text)
    expect reverse_pairs(agency, agency.cedar) == (1, 0, 0, 0)
    expect all_pairs(agency.mia)[0].entry.source == text
  })
}

test "correcting or deleting a pair leaves its reverse alone, until the next press adds another" {
  play(() => {
    agency = agency_with_four_pairs()
    _ = reverse_pairs(agency, agency.birch)
    (changed, other) = each((usual_languages, from_german), (from_german, usual_languages))
    (pairs, others) = (pairs_in(agency, changed), pairs_in(agency, other))
    _ = agency.mia.send(correcting(pairs[1], "Ölstand prüfen."))
    delete_pairs(agency.mia, [pairs[0]])
    expect pairs_in(agency, other) == others

    expect reverse_pairs(agency, agency.birch, changed) == (1, 0, 0, 0)
    expect pairs_in(agency, other).count(pair => pair.entry.client_id == agency.birch) == 3
  })
}

test "a wrong client is put right after reversing, as README.md says" {
  play(() => {
    agency = agency_where_alder_bars_cedar()
    add_pair(agency.mia, agency.birch, red, rot)
    _ = reverse_pairs(agency, agency.birch)
    (original, reversed) = (pairs_in(agency, usual_languages), pairs_in(agency, from_german))
    _ = agency.mia.send(moving(original[0], agency.alder))
    delete_pairs(agency.mia, reversed)
    expect reverse_pairs(agency, agency.alder) == (1, 0, 0, 0)

    // Alder's competitor gets neither pair, and the wrong client has no say in either.
    set_terms(agency.mia, agency.birch, allows_reuse: false)
    (text, languages, target) = each((red, usual_languages, rot), (rot, from_german, red))
    expect agency.shown_targets(agency.give_job(agency.cedar, text, languages)).is_empty()
    expect agency.shown_targets(agency.give_job(agency.alder, text, languages)) == [target]
  })
}

test "only a manager reverses pairs, and they're lent on their client's terms" {
  play(() => {
    agency = agency_with_four_pairs()
    expect agency.jonas.send(Server.reversing.add(agency.alder, usual_languages)) fails e
      and e.kind is :forbidden
    expect reverse_pairs(agency, "nobody") fails e and e.kind is :not_found
    expect reverse_pairs(agency, agency.alder) == (1, 0, 0, 0)
    expect agency.shown_targets(agency.give_job(agency.birch, rot, languages: from_german)) == [red]
    expect agency.shown_targets(agency.give_job(agency.cedar, rot, languages: from_german)) == []
  })
}

fn paste_clauses(agency: Agency, first: Int, last: Int) {
  rows = List.filled_by(last - first + 1, i => "Clause {first + i}.\tKlausel {first + i}.")
  _ = paste_pairs(agency.mia, agency.cedar, rows.join("\n"))
}

test "a press adds the oldest 5,000, and the next goes on from there" {
  set_time_limit(2m)
  play(() => {
    agency = agency_with_four_pairs()
    for first in [1, 4_001, 8_001] { paste_clauses(agency, first, first + 3_999) }
    expect reverse_pairs(agency, agency.cedar) == (5_000, 0, 0, 7_000)
    sentence_at = [1, 5_000].map(page => {
      agency.mia.send(Server.memory.list(Query { page, page_size: 1 })).rows[0].pair.entry.source
    })

    expect sentence_at == ["Klausel 5000.", "Klausel 1."]
    expect reverse_pairs(agency, agency.cedar) == (5_000, 5_000, 0, 2_000)
    expect reverse_pairs(agency, agency.cedar) == (2_000, 10_000, 0, 0)
  })
}

test "a pair beyond the first 5,000 is only left if another press would add it" {
  set_time_limit(2m)
  play(() => {
    agency = agency_with_four_pairs()
    paste_clauses(agency, 1, 5_000)
    add_pair(agency.mia, agency.cedar, "Longer.", "ä".repeat(1_001))
    for source in [oil, gloves] { add_pair(agency.mia, agency.cedar, source, oel) }
    add_pair(agency.mia, agency.cedar, oel, oil, languages: from_german)
    expect reverse_pairs(agency, agency.cedar) == (5_000, 1, 1, 1)
  })
}

test "two presses and a typed reverse at the same moment give the client each pair once" {
  play(() => {
    agency = agency_with_four_pairs()
    typed = Entry { client_id: agency.birch, languages: from_german, source: oel, target: oil }
    simulate(only: [], () => {
      replies = tasks.map_index(3, i => match i {
        0 => agency.mia.post_call(Server.memory.add(typed))
        else => agency.mia.post_call(Server.reversing.add(agency.birch, usual_languages))
      })

      expect replies[1..].all(reply => reply.status() < 300)
      expect pairs_in(agency, from_german).map(it => it.entry.source).sorted() == [oel, handschuhe]
    })
  })
}

// ## The page

fn open_dialog(agency: Agency, client_id: Str) -> BrowserTab {
  tab = agency.mia.open_tab("/clients/{client_id}")
  tab.click("Add reversed pairs")
  tab
}

fn report(tab: BrowserTab) -> List<Text> { tab.texts(css("dialog [role=status] :is(p, li)")) }

test "a manager reverses the direction that she chooses, and is told what became of each pair"
    with test_tabs {
  play(() => {
    agency = agency_with_four_pairs()
    add_pair(agency.mia, agency.birch, "Longer.", "ä".repeat(1_001))
    tab = open_dialog(agency, agency.birch)
    tab.click("Add to memory")
    expect report(tab) == [
      "Of its pairs from English into German:",
      "2 added in reverse",
      "0 there already",
      "1 too long for a sentence",
      "0 left for another press",
    ]

    tab.type("Into", "French")
    tab.click("Add to memory")
    expect report(tab)[..2] == ["Of its pairs from English into French:", "1 added in reverse"]

    // The direction stays as she chose it.
    wait(1s)
    tab.click("Add to memory")
    expect report(tab)[1..3] == ["0 added in reverse", "1 there already"]

    tab.type("From", "French")
    tab.click("Add to memory")
    expect tab.has_text(css("dialog"), "Choose two different languages.")

    tab.click("Close")
    tab.click("Its pairs")
    expect tab.texts(css("tbody td:nth-child(5)"))[..4]
      == ["FR → EN", "DE → EN", "DE → EN", "EN → DE"]
  })
}

test "a press whose reply is lost still adds only 5,000, and says how many are left"
    with test_tabs {
  set_time_limit(2m)
  play(() => {
    agency = agency_with_four_pairs()
    for first in [1, 3_501] { paste_clauses(agency, first, first + 3_499) }
    tab = open_dialog(agency, agency.cedar)
    tab.set_network(:lost_reply(1))
    tab.click("Add to memory")
    expect becomes_true(30s, () => not report(tab).is_empty())
    expect report(tab)[1..] == [
      "5,000 added in reverse",
      "0 there already",
      "0 too long for a sentence",
      "2,000 left for another press",
    ]

    wait(1s)
    tab.click("Add to memory")
    expect report(tab)[1..3] == ["2,000 added in reverse", "5,000 there already"]
  })
}
