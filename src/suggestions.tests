import test_tabs { BrowserTab, css }
import server/scenarios { anonymous, becomes_true, kill, start, wait }
import ../share/languages { Languages }
import ./agency { agency_where_alder_bars_birch }
import ./assignments { assign_job }
import ./clients { set_terms }
import ./main { play }
import ./memory { Entry, add_pair }
import ./people { invited }
import ./work { look }

with scenarios

test "a freelancer sees the closest three matches, with the words to change marked" with test_tabs {
  play(() => {
    agency = agency_where_alder_bars_birch()
    (mia, alder, cedar) = (agency.mia, agency.alder, agency.cedar)
    add_pair(mia, alder, "Charge the cell for two hours.", "Zelle")
    add_pair(mia, cedar, "Charge the battery for two hours.", "Zwei")
    add_pair(mia, alder, "Charge the lamp for ten days.", "Lampe")
    add_pair(mia, alder, "Charge the battery for six hours.", "Sechs")
    add_pair(mia, alder, "Charge a lamp for ten days.", "Zu weit")
    add_pair(mia, alder, "WAIT!", "Warten")
    _ = agency.give_job(alder, "Charge the battery for six hours. Wait. Enjoy your ride.")

    tab = agency.jonas.open_tab("/")
    tab.click("Manual")
    expect tab.texts(css(".target")) == ["Sechs", "Zwei", "Zelle", "Warten"]
    expect tab.texts(css(".match .badge"))
      == ["Exact match", "1 word to change", "2 words to change", "Same words, not exact"]
    expect tab.texts(css(".origin"))
      == ["This client", "Lent by another client", "This client", "This client"]
    expect tab.texts(css("del")) == ["two", "cell", "two"]
    expect tab.texts(css("ins")) == ["six", "battery", "six"]
    expect tab.texts(css(".match-count")) == ["The closest 3 of 4 matches", "No matches"]
    expect not tab.received_text().contains("Cedar") and not tab.received_text().contains(cedar)
  })
}

test "each client's job gets just what the others' terms allow, in its own languages" {
  play(() => {
    agency = agency_where_alder_bars_birch()
    for (client_id, name) in [
      (agency.alder, "Alder"),
      (agency.birch, "Birch"),
      (agency.cedar, "Cedar"),
    ] {
      add_pair(agency.mia, client_id, "Stop.", name)
    }

    for languages in [
      Languages { source: :english, target: :french },
      Languages { source: :dutch, target: :german },
    ] {
      entry = Entry { client_id: agency.cedar, languages, source: "Stop.", target: "Elsewhere" }
      agency.mia.send(Server.memory.add(entry))
    }

    expect agency.shown_targets(agency.give_job(agency.alder, "Stop.")) == ["Alder", "Cedar"]
    expect agency.shown_targets(agency.give_job(agency.birch, "Stop.")) == ["Birch", "Cedar"]
    expect agency.shown_targets(agency.give_job(agency.cedar, "Stop.")) == ["Cedar", "Alder"]
  })
}

test "a match leaves an open screen as soon as its client forbids it" with test_tabs {
  play(() => {
    agency = agency_where_alder_bars_birch()
    add_pair(agency.mia, agency.cedar, "Stop.", "Halt.")
    tab = agency.jonas.open_tab("/jobs/{agency.give_job(agency.alder, "Stop.")}")
    expect tab.is_visible("Halt.")

    (allows_reuse, competitor_ids) =
      each((false, List<Text>()), (true, List.filled(1, agency.alder)))
    set_terms(agency.mia, agency.cedar, allows_reuse, competitor_ids)
    expect becomes_true(2s, () => tab.is_visible("No matches") and not tab.is_visible("Halt."))
  })
}

test "a freelancer isn't sent a match until it's on record, and keeps those that are" {
  play(() => {
    agency = agency_where_alder_bars_birch()
    add_pair(agency.mia, agency.cedar, "Stop.", "Halt.")
    number = agency.give_job(agency.alder, "Stop.")
    _ = look(agency.jonas, number)
    add_pair(agency.mia, agency.alder, "Stop.", "Stopp.")
    set_terms(agency.mia, agency.birch, allows_reuse: true)
    add_pair(agency.mia, agency.birch, "Stop.", "Anhalten.")

    sent = copy agency.jonas.send(Server.work.matches(number, 1))[0]
    targets = sent.closest.map(it => it.target)
    expect sent.is_waiting and targets.has("Halt.") and not targets.has("Anhalten.")
    expect agency.shown_targets(number) == ["Stopp.", "Anhalten.", "Halt."]
    expect not look(agency.jonas, number)[0].is_waiting
  })
}

test "a new match reaches an open screen in the end, whatever the network does" with test_tabs {
  play(() => {
    agency = agency_where_alder_bars_birch()
    tab = agency.jonas.open_tab("/jobs/{agency.give_job(agency.alder, "Stop.")}")
    tab.set_network(each(:ok, :lost_request(100), :lost_reply(1), :late_request(5s)))
    add_pair(agency.mia, agency.cedar, "Stop.", "Halt.")
    expect becomes_true(1s, () => tab.is_visible("Halt.") or tab.is_visible("Getting matches…"))
    wait(1m)
    tab.set_network(:ok)
    expect becomes_true(
      1m,
      () => tab.is_visible("Halt.") and not tab.is_visible("Getting matches…"),
    )
  })
}

test "nobody sees the text or the matches of a job that isn't theirs" {
  play(() => {
    (agency, (lena, lena_id)) = (agency_where_alder_bars_birch(), invited("lena"))
    number = agency.give_job(agency.alder, "Stop.")
    expect anonymous().send(Server.work.matches(number, 1)) fails e and e.kind is :signed_out
    expect lena.send(Server.work.matches(number, 1)) fails e and e.kind is :not_found
    expect lena.send(Server.work.sheet(number, 1)) fails e and e.kind is :not_found

    assign_job(agency.mia, number, lena_id)
    expect lena.send(Server.work.matches(number, 1)).size == 1
    expect agency.jonas.send(Server.work.matches(number, 1)) fails e and e.kind is :not_found
  })
}

test "the matches are the same for a manager, and after a restart" {
  play(() => {
    agency = agency_where_alder_bars_birch()
    for word in ["lid", "door", "gate", "box"] {
      add_pair(agency.mia, agency.cedar, "Close the {word}.", word)
    }

    number = agency.give_job(agency.alder, "Close the window.")
    (first, asking) = (look(agency.jonas, number), Server.work.matches(number, 1))
    expect first[0].closest.map(suggestion => suggestion.target) == ["box", "door", "gate"]
    kill()
    start([])
    expect agency.jonas.send(asking) == first and invited("noor", :manager).0.send(asking) == first
  })
}

test "a long job comes in pages, each with its own matches" with test_tabs {
  play(() => {
    agency = agency_where_alder_bars_birch()
    add_pair(agency.mia, agency.alder, "Last one.", "Letzter.")
    number = agency.give_job(agency.alder, "Go.\n".repeat(20) + "Last one.")
    _ = agency.give_job(agency.alder, "Another job.")
    tab = agency.jonas.open_tab("/jobs/{number}?page=-3")
    expect tab.count(css(".source")) == 20 and tab.count(css(".target")) == 0
    tab.visit("/jobs/{number}?page={each(2, 99)}")
    expect tab.texts(css(".position")) == ["21"] and tab.texts(css(".target")) == ["Letzter."]
  })
}

// ## A number's sign and its leading point

// Jonas's page for a job of one sentence, when the memory has just these.
fn page_beside(sentence: Str, memory: [Str]) -> BrowserTab {
  agency = agency_where_alder_bars_birch()
  for past in memory { add_pair(agency.mia, agency.alder, past, "Aus: {past}") }
  agency.jonas.open_tab("/jobs/{agency.give_job(agency.alder, sentence)}")
}

fn badges(tab: BrowserTab) -> List<Text> { tab.texts(css(".match .badge")) }

test "minus 18 doesn't pass for 18" with test_tabs {
  play(() => {
    tab = page_beside("Store at 18 °C.", ["Store at -18 °C.", "store at 18 °C"])
    expect tab.texts(css(".target")) == ["Aus: store at 18 °C", "Aus: Store at -18 °C."]
    expect badges(tab) == ["Same words, not exact", "1 word to change"]
    expect tab.texts(css("del")) == ["-18"] and tab.texts(css("ins")) == ["18"]
  })
}

test "a sign is struck out with its number" with test_tabs {
  play(() => {
    tab = page_beside("Store at 4 °C.", ["Store at -18 °C."])
    expect badges(tab) == ["1 word to change"]
    expect tab.texts(css("del")) == ["-18"] and tab.texts(css("ins")) == ["4"]
    expect tab.texts(css(".past")) == ["Store at -18 4 °C."]
  })
}

test "a sign or a leading point is a word to change" with test_tabs {
  (past, sentence) = each(
    ("Take .5 mg daily.", "Take 5 mg daily."),
    ("The balance is -$40 today.", "The balance is $40 today."),
    ("Sales grew (-3%) this year.", "Sales grew (3%) this year."),
    ("Set it to -.5 now.", "Set it to .5 now."),
    ("温度为-18度。", "温度为18度。"),
    ("温度は\u{ff0d}１８度です。", "温度は１８度です。"),
    ("Store at \u{2011}18 °C.", "Store at 18 °C."),
    ("Store at -\u{2060}18 °C.", "Store at 18 °C."),
    ("The balance is -US$40 today.", "The balance is US$40 today."),
    ("The balance is -€ 40 today.", "The balance is € 40 today."),
  )

  play(() => {
    expect badges(page_beside(sentence, [past])) == ["1 word to change"]
  })
}

test "a sign after a symbol isn't lost" with test_tabs {
  play(() => {
    expect badges(page_beside("Store it at ≤ 18 °C.", ["Store it at ≤–18 °C."]))
      == ["2 words to change"]
  })
}

test "the three signs are the same, and other dashes and points are punctuation" with test_tabs {
  (past, sentence) = each(
    ("Store at -18 °C.", "Store at −18 °C."),
    ("Store at -18 °C.", "Store at –18 °C."),
    ("- 5 screws are included.", "5 screws are included."),
    ("Wait...5 more follow.", "Wait 5 more follow."),
    ("Wait 5–10 minutes.", "Wait 5 10 minutes."),
  )

  play(() => {
    expect badges(page_beside(sentence, [past])) == ["Same words, not exact"]
  })
}

test "a sign counts toward the half of the words that may change" with test_tabs {
  play(() => {
    expect page_beside("Keep below 18 °C.", ["Store at -18 °C."]).is_visible("No matches")
  })
}

test "five percent doesn't pass for five in Japanese" with test_tabs {
  play(() => {
    expect badges(page_beside("誤差は５です。", ["誤差は５％です。"])) == ["1 word to change"]
  })
}
