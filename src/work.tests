import calls { SavedText, TextEditId }
import test_tabs { BrowserTab, css }
import server/scenarios { TestClient, becomes_true, kill, start, wait }
import ./agency { Agency, agency_where_alder_bars_birch }
import ./assignments { assign_job }
import ./main { play }
import ./memory { add_pair }
import ./page_steps { field_for }
import ./people { invited }

with scenarios

// Gets the matches for a job's first page, as its freelancer's page would.
pub fn look(freelancer: TestClient, number: Int) -> List<Suggestions> {
  freelancer.send(Server.work.open_matches(number, 1))
  freelancer.send(Server.work.matches(number, 1))
}

// Saves a translation of one of a job's first sentences, as the page would.
pub fn translate(freelancer: TestClient, number: Int, position: Int, text: Str) {
  saved = copy freelancer.send(Server.work.sheet(number, 1)).rows[position].translation
  freelancer.send(Server.work.write(number, position, typed_over(saved, text)))
}

// The call that saves the first thing that's typed for a sentence.
pub fn first_draft(number: Int, position: Int, text: Str) -> calls.ExportCall<()> {
  Server.work.write(number, position, typed_over(SavedText {}, text))
}

fn typed_over(saved: SavedText, text: Str) -> TextEdit {
  TextEdit {
    text,
    id: TextEditId { run_id: "run-{saved.revision}", number: 1 },
    revision: saved.revision,
    typed_over: if saved.last_edit is some(id) { [id] } else { [] },
  }
}

fn translations(someone: TestClient, number: Int) -> List<Text> {
  someone.send(Server.work.sheet(number, 1)).rows.map(row => row.translation.text)
}

test "translations are saved as they're typed, and the manager can follow them" with test_tabs {
  play(() => {
    agency = agency_where_alder_bars_birch()
    number = agency.give_job(agency.alder, "Stop. Wait. Go.")
    (tab, office) = (agency.jonas.open_tab("/jobs/{number}"), agency.mia.open_tab("/jobs/{number}"))
    tab.type(field_for(1), "Halt.")
    tab.press("ctrl+enter")
    expect tab.is_focused(field_for(2))
    tab.type(field_for(2), " ")
    wait(5s)
    expect tab.is_visible("1 of 3") and office.is_visible("1 of 3")
    expect office.texts(css(".translation"))
      == ["Halt.", "Not translated yet", "Not translated yet"]

    kill()
    start([])
    tab.reload()
    expect tab.value(field_for(1)) == "Halt."
  })
}

fn page_with_two_matches(agency: Agency) -> BrowserTab {
  add_pair(agency.mia, agency.alder, "Close the lid.", "Deckel zu.")
  add_pair(agency.mia, agency.alder, "Close the door.", "Tür zu.")
  agency.jonas.open_tab("/jobs/{agency.give_job(agency.alder, "Close the lid.")}")
}

test "a match is used by its button or its key, and what it replaced can be had back"
    with test_tabs {
  play(() => {
    agency = agency_where_alder_bars_birch()
    tab = page_with_two_matches(agency)
    field = field_for(1)
    tab.press_in(field, "ctrl+2")
    expect tab.value(field) == "Tür zu."
    tab.click("Use match 1 for sentence 1")
    expect tab.value(field) == "Deckel zu."
    wait(3s)  // so that the replacement has been saved
    tab.click("Undo")
    wait(5s)
    expect translations(agency.mia, 1) == ["Tür zu."]
  })
}

test "a freelancer's own words can be had back after trying two matches" with test_tabs {
  play(() => {
    (tab, field) = (page_with_two_matches(agency_where_alder_bars_birch()), field_for(1))
    tab.type(field, "Meins.")
    tab.press_in(field, "ctrl+1")
    tab.press_in(field, "ctrl+2")
    tab.click("Undo")
    expect tab.value(field) == "Meins."
  })
}

test "Undo gives back what was last typed, whatever has replaced it since" with test_tabs {
  play(() => {
    (tab, field) = (page_with_two_matches(agency_where_alder_bars_birch()), field_for(1))
    var typed = "Meins."
    tab.type(field, typed)
    for step in 0..3 {
      key = each("ctrl+1", "ctrl+i", "")
      if key.is_empty() {
        typed = "Meins {step}."
        tab.type(field, typed)
      } else {
        tab.press_in(field, key)
      }

      wait(2s)  // so that it has been saved
    }

    tab.press_in(field, "ctrl+2")
    tab.click("Undo")
    expect tab.value(field) == typed
  })
}

test "what's typed is saved in the end, whatever the network does" with test_tabs {
  play(() => {
    agency = agency_where_alder_bars_birch()
    tab = agency.jonas.open_tab("/jobs/{agency.give_job(agency.alder, "Stop.")}")
    tab.set_network(each(:offline, :lost_reply(1), :late_request(5s)))
    tab.type(field_for(1), "Ha")
    wait(3s)
    tab.type(field_for(1), "Halt.")
    wait(1m)
    tab.set_network(:ok)
    expect becomes_true(2m, () => translations(agency.mia, 1) == ["Halt."])
  })
}

test "a translation from a second device doesn't overwrite the first unasked" with test_tabs {
  play(() => {
    agency = agency_where_alder_bars_birch()
    number = agency.give_job(agency.alder, "Stop.")
    tab = agency.jonas.open_tab("/jobs/{number}")
    tab.type(field_for(1), "Stopp.")
    translate(agency.jonas, number, 0, "Halt.")
    wait(5s)
    expect translations(agency.mia, number) == ["Halt."]
    tab.click("Keep mine")
    expect becomes_true(5s, () => translations(agency.mia, number) == ["Stopp."])
  })
}

test "only a job's freelancer writes in it, and the next one carries on from there" {
  play(() => {
    (agency, (lena, lena_id)) = (agency_where_alder_bars_birch(), invited("lena"))
    number = agency.give_job(agency.alder, "Stop. Go.")
    translate(agency.jonas, number, 0, "Halt.")
    writing = first_draft(number, 1, "Los.")
    expect agency.mia.send(writing) fails e
      and e.message == "Only the job's freelancer can do that."
    expect lena.send(writing) fails e and e.kind is :not_found

    assign_job(agency.mia, number, lena_id)
    expect agency.jonas.send(writing) fails e and e.message.contains("reassigned")
    lena.send(writing)
    expect translations(lena, number) == ["Halt.", "Los."]
  })
}

test "a translation has a limit, and needs a sentence" {
  play(() => {
    agency = agency_where_alder_bars_birch()
    number = agency.give_job(agency.alder, "Stop.")
    translate(agency.jonas, number, 0, "é".repeat(3_000))
    expect translate(agency.jonas, number, 0, "é".repeat(3_001)) fails e
      and e.message.contains("3,000")
    beyond = first_draft(number, each(-1, 1), "Los.")
    expect agency.jonas.send(beyond) fails e and e.kind is :not_found
  })
}

test "the focus follows a freelancer from one page to another" with test_tabs {
  play(() => {
    agency = agency_where_alder_bars_birch()
    tab = agency.jonas.open_tab("/jobs/{agency.give_job(agency.alder, "Go.\n".repeat(21))}")
    tab.press_in(field_for(20), "ctrl+enter")
    expect tab.is_focused(field_for(21))
    tab.press("ctrl+i")
    expect tab.value(field_for(21)) == "Go."
    tab.press("ctrl+enter")
    expect tab.is_focused("Mark finished")
    tab.click("Mark finished")
    expect becomes_true(5s, () => tab.count(css(".source")) == 20)
    expect tab.is_focused(field_for(1))
  })
}

test "a freelancer who is typing when the job is taken away is told that it wasn't saved"
    with test_tabs {
  play(() => {
    agency = agency_where_alder_bars_birch()
    number = agency.give_job(agency.alder, "Stop.")
    tab = agency.jonas.open_tab("/jobs/{number}")
    tab.type(field_for(1), "Halt!")
    assign_job(agency.mia, number, none)
    wait(5s)
    expect tab.has_text(css("main"), "It may have been deleted or reassigned.")
    expect tab.has_text(css("body"), "This wasn't saved.")
      and translations(agency.mia, number) == [""]
  })
}

test "Mark finished goes to the first gap, even on a later page" with test_tabs {
  play(() => {
    agency = agency_where_alder_bars_birch()
    number = agency.give_job(agency.alder, "Go.\n".repeat(22))
    for position in 0..=20 { agency.jonas.send(first_draft(number, position, "Los.")) }
    tab = agency.jonas.open_tab("/jobs/{number}")
    tab.click("Mark finished")
    expect tab.address() == "/jobs/{number}?page=2" and tab.is_focused(field_for(22))
  })
}
