import calls
import tasks
import test_tabs { BrowserTab, css }
import server/scenarios { becomes_true, kill, start, wait }
import ./agency { Agency, agency_with_red_and_oil_pairs, handschuhe, manual, oel, oil, red, rot }
import ./assignments { assign_job }
import ./clients { add_sharing_client, set_terms }
import ./handover { finish_job }
import ./jobs { delete_job, summary }
import ./main { play }
import ./memory { add_pair, all_pairs, correcting, delete_pairs, moving }
import ./page_steps { field_for }
import ./people { invited }
import ./work { first_draft, translate }

with scenarios

// Has Jonas fill a job. Returns how many sentences changed, and how many have matches that
// disagree.
pub fn fill(agency: Agency, number: Int) -> (Int, Int) {
  outcome = agency.jonas.send(Server.work.fill_known(number))
  (outcome.changed, outcome.disputed)
}

// The translations on a job's first page, with "? " before each that's still to check.
pub fn marked(agency: Agency, number: Int) -> List<Text> {
  rows = agency.mia.send(Server.work.sheet(number, 1)).rows
  rows.map(row => "{if row.is_to_check { "? " } else { "" }}{row.translation.text}")
}

// The call that "Accept this page" would make from a job's first page as it is now.
pub fn accepting(agency: Agency, number: Int) -> calls.ExportCall<Int> {
  rows = agency.mia.send(Server.work.sheet(number, 1)).rows.filter(row => row.is_to_check)
  Server.work.accept(number, rows.map(row => SeenFill {
    position: row.position,
    text: row.translation.text,
  }))
}

const erst = "Erst das rote Ventil schließen."

test "a fill takes only what the job may use, and only its freelancer can ask for one" {
  play(() => {
    (agency, (lena, _)) = (agency_with_red_and_oil_pairs(), invited("lena"))
    number = agency.give_job(agency.cedar, manual)
    expect agency.mia.send(Server.work.fill_known(number)) fails e and e.kind is :forbidden
    expect lena.send(Server.work.fill_known(number)) fails e and e.kind is :not_found
    expect fill(agency, number) == (1, 0)
    expect marked(agency, number) == ["", "", "? {oel}", "", "", ""]
  })
}

test "a repeat gets what was typed, and the job is finished only once it's all checked" {
  play(() => {
    (agency, (lena, lena_id)) = (agency_with_red_and_oil_pairs(), invited("lena"))
    number = agency.give_job(agency.birch, manual)
    expect fill(agency, number) == (3, 0)
    expect marked(agency, number) == ["", "? {rot}", "? {oel}", "", "", "? {rot}"]

    translate(agency.jonas, number, 0, handschuhe)
    translate(agency.jonas, number, 4, "Rotes Ventil zu!")
    translate(agency.jonas, number, 1, erst)
    expect fill(agency, number) == (2, 0)
    refusal = "Sentence 3 is still to check."
    expect finish_job(agency.jonas, number) fails e and e.message == refusal

    kill()
    start([])
    assign_job(agency.mia, number, lena_id)
    expect marked(agency, number)
      == [handschuhe, erst, "? {oel}", "? {handschuhe}", "Rotes Ventil zu!", "? {erst}"]
    expect summary(agency.mia, number).to_check_count == 3
    expect finish_job(lena, number) fails e and e.message == refusal

    expect agency.mia.send(accepting(agency, number)) fails e and e.kind is :forbidden
    expect agency.jonas.send(accepting(agency, number)) fails e and e.kind is :not_found
    expect lena.send(accepting(agency, number)) == 3
    finish_job(lena, number)
    expect agency.mia.send(Server.handover.translated_text(number)).lines().filter(it => it != "")
      == [handschuhe, erst, oel, handschuhe, "Rotes Ventil zu!", erst]
    expect lena.send(Server.work.fill_known(number)) fails e and e.kind is :forbidden
  })
}

test "a job's fills are deleted with it" {
  play(() => {
    agency = agency_with_red_and_oil_pairs()
    number = agency.give_job(agency.birch, manual)
    _ = fill(agency, number)
    delete_job(agency.mia, number)
    expect agency.mia.send(Server.work.list()).is_empty()
  })
}

test "only the text that was seen is accepted, and a later fill leaves it alone" {
  play(() => {
    agency = agency_with_red_and_oil_pairs()
    number = agency.give_job(agency.birch, manual)
    _ = fill(agency, number)
    stale = accepting(agency, number)
    add_pair(agency.mia, agency.birch, red, erst)
    expect fill(agency, number) == (2, 0) and agency.jonas.send(stale) == 1
    expect marked(agency, number) == ["", "? {erst}", oel, "", "", "? {erst}"]

    expect agency.jonas.send(accepting(agency, number)) == 2
    add_pair(agency.mia, agency.birch, oil, "Öl.")
    expect fill(agency, number) == (0, 0)
    expect marked(agency, number) == ["", erst, oel, "", "", erst]
  })
}

test "a repeat follows the lowest-numbered translation, even one that comes after it" {
  play(() => {
    agency = agency_with_red_and_oil_pairs()
    number = agency.give_job(agency.birch, "Go.\nGo.\nGo.\nGo.\ngo.\n***\n***")
    for (position, text) in [(3, "Vier."), (2, "Drei."), (1, " \u{200b}"), (6, "* * *")] {
      translate(agency.jonas, number, position, text)
    }

    expect fill(agency, number) == (3, 0)
    expect marked(agency, number)
      == ["? Drei.", "? Drei.", "Drei.", "Vier.", "", "? * * *", "* * *"]

    // With nothing to fill them from, they're left as they are, and aren't originals themselves.
    for position in [0, 2, 3] { translate(agency.jonas, number, position, "") }
    expect fill(agency, number) == (0, 0)
    expect marked(agency, number)[..4] == ["", "? Drei.", "", ""]
  })
}

test "matches that disagree fill nothing, unless one is forbidden or the client has its own" {
  play(() => {
    (agency, zuerst) = (agency_with_red_and_oil_pairs(), "Das rote Ventil zuerst schließen.")
    add_pair(agency.mia, add_sharing_client(agency.mia, "Dogwood"), red, zuerst)
    (birchs, cedars) =
      (agency.give_job(agency.birch, manual), agency.give_job(agency.cedar, manual))
    expect fill(agency, birchs) == (1, 2)
    expect marked(agency, birchs) == ["", "", "? {oel}", "", "", ""]
    expect fill(agency, cedars) == (3, 0)
    expect marked(agency, cedars) == ["", "? {zuerst}", "? {oel}", "", "", "? {zuerst}"]

    add_pair(agency.mia, agency.birch, red, "Rotes Ventil zuerst zu.")
    expect fill(agency, birchs) == (2, 0)
    expect [1, 5].all(at => marked(agency, birchs)[at] == "? Rotes Ventil zuerst zu.")
    expect fill(agency, cedars) == (0, 2) and marked(agency, cedars)[1] == "? {zuerst}"
  })
}

test "any save checks a fill, even one that keeps its text or clears it" {
  play(() => {
    agency = agency_with_red_and_oil_pairs()
    number = agency.give_job(agency.birch, oil)
    _ = fill(agency, number)
    text = each(oel, "", "Öl.")
    translate(agency.jonas, number, 0, text)
    expect marked(agency, number) == [text]
  })
}

test "typing wins over a fill even if another device has cleared the sentence meanwhile" {
  play(() => {
    agency = agency_with_red_and_oil_pairs()
    number = agency.give_job(agency.birch, oil)
    for text in ["Öl", ""] { translate(agency.jonas, number, 0, text) }
    _ = fill(agency, number)
    agency.jonas.send(first_draft(number, 0, "Öl prüfen."))
    expect marked(agency, number) == ["Öl prüfen."]
  })
}

test "so it does over a fill that has been accepted meanwhile" {
  play(() => {
    agency = agency_with_red_and_oil_pairs()
    number = agency.give_job(agency.birch, oil)
    _ = fill(agency, number)
    _ = agency.jonas.send(accepting(agency, number))
    agency.jonas.send(first_draft(number, 0, "Öl prüfen."))
    expect marked(agency, number) == ["Öl prüfen."]
  })
}

test "an old edit that comes twice doesn't undo a fill" {
  play(() => {
    agency = agency_with_red_and_oil_pairs()
    number = agency.give_job(agency.birch, oil)
    agency.jonas.send(first_draft(number, 0, " "))
    _ = fill(agency, number)
    agency.jonas.send(first_draft(number, 0, " "))
    expect marked(agency, number) == ["? {oel}"]
  })
}

test "typing wins if it comes at the same moment as a fill" {
  play(() => {
    agency = agency_with_red_and_oil_pairs()
    number = agency.give_job(agency.birch, oil)
    simulate(only: [], () => {
      replies = tasks.map_index(2, i => match i {
        0 => agency.jonas.post_call(Server.work.fill_known(number))
        else => agency.jonas.post_call(first_draft(number, 0, "Öl prüfen."))
      })

      expect replies.all(reply => reply.status() < 300)
      expect marked(agency, number) == ["Öl prüfen."]
    })
  })
}

// ## Taking a filled match back

test "a filled match goes blank when its client stops sharing, and a checked one stays" {
  play(() => {
    agency = agency_with_red_and_oil_pairs()
    number = agency.give_job(agency.birch, manual)
    _ = fill(agency, number)
    _ = agency.jonas.send(Server.work.accept(number, [SeenFill { position: 1, text: rot }]))
    stale = accepting(agency, number)
    set_terms(agency.mia, agency.alder, allows_reuse: false)
    expect marked(agency, number) == ["", rot, "? {oel}", "", "", ""]
    set_terms(agency.mia, agency.alder, allows_reuse: true)
    expect marked(agency, number) == ["", rot, "? {oel}", "", "", ""]

    expect agency.jonas.send(stale) == 1
    _ = agency.mia.send(correcting(all_pairs(agency.mia)[0], "Ölstand prüfen."))
    expect marked(agency, number) == ["", rot, oel, "", "", ""]
  })
}

type Upset = deleted | corrected | moved | forbidden

fn upset_red_pair(agency: Agency, upset: Upset) {
  pair = copy all_pairs(agency.mia)[1]
  match upset {
    :deleted => delete_pairs(agency.mia, [pair])
    :corrected => _ = agency.mia.send(correcting(pair, erst))
    :moved => _ = agency.mia.send(moving(pair, agency.cedar))
    :forbidden => set_terms(agency.mia, agency.alder, allows_reuse: true, [copy agency.birch])
  }
}

test "so it does in each job when its pair is deleted, corrected or moved, but a repeat stays" {
  play(() => {
    agency = agency_with_red_and_oil_pairs()
    numbers = [0, 1, 2].map(_ => agency.give_job(agency.birch, "{red}\n{red}\n{oil}"))
    translate(agency.jonas, numbers[1], 0, rot)
    for number in numbers { _ = fill(agency, number) }
    _ = agency.jonas.send(Server.work.accept(numbers[2], [SeenFill { position: 0, text: rot }]))
    expect fill(agency, numbers[2]) == (0, 0)  // Its second sentence is now a repeat.

    upset_red_pair(agency, each(Upset.all))
    expect marked(agency, numbers[0]) == ["", "", "? {oel}"]
    expect numbers[1..].all(it => marked(agency, it) == [rot, "? {rot}", "? {oel}"])
  })
}

test "it stays if the pair is saved as it was, or the new terms still allow it" {
  play(() => {
    agency = agency_with_red_and_oil_pairs()
    number = agency.give_job(agency.birch, red)
    _ = fill(agency, number)
    _ = agency.mia.send(correcting(all_pairs(agency.mia)[1], rot))
    set_terms(agency.mia, agency.alder, allows_reuse: true)
    expect marked(agency, number) == ["? {rot}"]
  })
}

test "a fill that comes at the same moment as a ban leaves nothing behind" {
  play(() => {
    agency = agency_with_red_and_oil_pairs()
    number = agency.give_job(agency.birch, red)
    simulate(only: [], () => {
      _ = tasks.map_index(2, i => match i {
        0 => _ = fill(agency, number)
        else => upset_red_pair(agency, :forbidden)
      })

      expect marked(agency, number) == [""]
    })
  })
}

// ## The page

// The numbers of the sentences that a screen marks.
fn marks(tab: BrowserTab) -> Text {
  tab.texts(css(".sentence:has(.to-check) .position")).join(" ")
}

fn filled_page(agency: Agency, text: Str) -> BrowserTab {
  tab = agency.jonas.open_tab("/jobs/{agency.give_job(agency.birch, text)}")
  wait(1s)
  tab.click("Fill known sentences")
  wait(1s)
  tab
}

test "a freelancer fills a job, types, fills again, accepts the page and finishes" with test_tabs {
  play(() => {
    agency = agency_with_red_and_oil_pairs()
    tab = filled_page(agency, manual)
    office = agency.mia.open_tab("/jobs/1")
    expect tab.is_visible("3 sentences changed.") and tab.value(field_for(6)) == rot
    for screen in [copy tab, copy office] {
      expect marks(screen) == "2 3 6"
        and screen.texts(css(".progress span")) == ["0 of 6", "3 to check"]
    }

    // The second fill doesn't wait for these to be saved by themselves.
    tab.type(field_for(1), handschuhe)
    tab.type(field_for(5), "Rotes Ventil zu!")
    tab.type(field_for(2), erst)
    expect marks(tab) == "3 6"
    tab.click("Fill known sentences")
    expect becomes_true(2s, () => tab.is_visible("2 sentences changed."))
    expect [4, 6].map(it => tab.value(field_for(it))) == [handschuhe, erst]
      and marks(tab) == "3 4 6"

    wait(1s)
    tab.click("Mark finished")
    expect tab.is_visible("Sentence 3 is still to check.") and tab.is_focused(field_for(3))
    tab.click("Accept this page")
    expect marks(tab) == "" and tab.texts(css(".progress span")) == ["6 of 6"]
    expect tab.is_disabled("Accept this page") and becomes_true(2s, () => marks(office) == "")
    tab.click("Mark finished")
    tab.click("Finish")
    expect summary(agency.mia, 1).status is :finished
  })
}

test "the screen says how many were left because their matches disagree" with test_tabs {
  play(() => {
    agency = agency_with_red_and_oil_pairs()
    add_pair(agency.mia, agency.cedar, red, erst)
    expect filled_page(agency, manual)
      .is_visible("1 sentence changed. 2 were left because their matches disagree.")
    expect filled_page(agency, red)
      .is_visible("0 sentences changed. 1 was left because its matches disagree.")
  })
}

type Checking = shortcut | use_button | use_key | clearing | retyping

test "a fill is checked by the shortcut, by Use or by an edit" with test_tabs {
  play(() => {
    (agency, way) = (agency_with_red_and_oil_pairs(), each(Checking.all))
    tab = filled_page(agency, manual)
    match way {
      :shortcut => tab.press_in(field_for(2), "ctrl+enter")
      :use_button => tab.click("Use match 1 for sentence 2")
      :use_key => tab.press_in(field_for(2), "ctrl+1")
      :clearing => tab.type(field_for(2), "")
      :retyping => for text in ["Zuerst", rot] { tab.type(field_for(2), text) }
    }

    wait(5s)
    expect marks(tab) == "3 6" and tab.is_focused(field_for(if way is :shortcut { 3 } else { 2 }))
    expect marked(agency, 1)[1] == tab.value(field_for(2))
      and tab.value(field_for(2)) == if way is :clearing { "" } else { rot }

    set_terms(agency.mia, agency.alder, allows_reuse: false)
    expect becomes_true(1s, () => marks(tab) == "3" and tab.value(field_for(6)) == "")
  })
}

test "a sentence that was cleared shows its fill, and can be cleared again" with test_tabs {
  play(() => {
    agency = agency_with_red_and_oil_pairs()
    tab = filled_page(agency, oil)
    for _ in 0..2 {
      tab.type(field_for(1), "")
      tab.click("Fill known sentences")
      wait(3s)
      expect tab.value(field_for(1)) == oel and marks(tab) == "1"
    }
  })
}

test "a screen that's out of date accepts only what it showed, and says so" with test_tabs {
  play(() => {
    agency = agency_with_red_and_oil_pairs()
    tab = filled_page(agency, manual)
    tab.set_network(:offline)
    add_pair(agency.mia, agency.birch, red, erst)
    _ = fill(agency, 1)
    tab.click("Accept this page")
    tab.set_network(:ok)
    expect becomes_true(
      30s,
      () => tab.is_visible("Some had changed meanwhile, so those weren't accepted."),
    )
    expect marked(agency, 1) == ["", "? {erst}", oel, "", "", "? {erst}"]
  })
}

test "what's typed offline wins over a fill from another device, with no question" with test_tabs {
  play(() => {
    agency = agency_with_red_and_oil_pairs()
    number = agency.give_job(agency.birch, manual)
    tab = agency.jonas.open_tab("/jobs/{number}")
    wait(1s)
    tab.set_network(:offline)
    tab.type(field_for(3), "Öl prüfen.")
    wait(5s)
    expect fill(agency, number) == (3, 0)
    tab.set_network(:ok)
    expect becomes_true(2m, () => {
      expect not tab.is_visible("Keep mine")
      marked(agency, number)[2] == "Öl prüfen." and marks(tab) == "2 6"
    })

    expect tab.value(field_for(3)) == "Öl prüfen." and fill(agency, number) == (0, 0)
  })
}

test "a fill covers every page, but only one is accepted, and a button goes to what's left"
    with test_tabs {
  play(() => {
    agency = agency_with_red_and_oil_pairs()
    tab = filled_page(agency, "{"{oil}\n".repeat(21)}Go.")
    tab.click("Accept this page")
    expect tab.texts(css(".progress span")) == ["20 of 22", "1 to check"]
    tab.click("Go to first blank or to check")
    expect tab.address() == "/jobs/1?page=2" and tab.is_focused(field_for(21))
    tab.type(field_for(21), "Öl.")
    wait(600ms)
    tab.click("Go to first blank or to check")
    expect becomes_true(2s, () => tab.is_focused(field_for(22)))
    tab.type(field_for(22), "Los.")
    expect becomes_true(3s, () => tab.is_disabled("Go to first blank or to check"))
  })
}

test "a page can be accepted from its foot, on a wide screen or a phone" with test_tabs {
  set_time_limit(2m)
  play(() => {
    (agency, (width, height)) = (agency_with_red_and_oil_pairs(), each((1280, 800), (390, 700)))
    tab = filled_page(agency, "{oil}\n".repeat(25))
    tab.resize(width, height)
    tab.scroll_by(field_for(1), 0.0, 100_000.0)
    for target in [field_for(20), "Accept this page"] {
      box = tab.bounding_box(target)
      expect 0.0 <= box.y and box.y + box.height <= F64(height)
    }

    tab.click("Accept this page")
    expect tab.texts(css(".progress span")) == ["20 of 25", "5 to check"]
  })
}
