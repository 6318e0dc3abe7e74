// What a freelancer types goes in the sentence that they've moved to, even on a page that's late.
import test_tabs { BrowserTab, css }
import server/scenarios { becomes_true, wait }
import ./agency { Agency, agency_where_alder_bars_birch, agency_where_alder_bars_cedar, red, rot }
import ./autofill { fill }
import ./main { play }
import ./memory { add_pair }
import ./page_steps { field_for, type_keys }
import ./work { first_draft }

with scenarios

// Opens job 1, whose sentences are "Step 1." and so on.
fn open_job(agency: Agency, size: Int) -> BrowserTab {
  text = List.filled_by(size, i => "Step {i + 1}.").join("\n")
  agency.jonas.open_tab("/jobs/{agency.give_job(agency.alder, text)}")
}

fn delay_next_page(tab: BrowserTab, time: Duration) {
  tab.set_network(:late_reply(time), only: "work/matches")
}

// Each sentence that has any text, as in "20: Zwanzig.".
fn saved(agency: Agency) -> List<Text> {
  page_count = agency.mia.send(Server.work.sheet(1, 1)).page_count
  List
    .filled_by(page_count, i => agency.mia.send(Server.work.sheet(1, i + 1)).rows)
    .flat_map(rows => rows.filter(row => not row.translation.text.is_empty()))
    .map(row => "{row.position + 1}: {row.translation.text}")
}

fn has_no_notice(tab: BrowserTab) -> Bool {
  tab.texts(css(".typing-status")) == ["Saved"] and tab.texts(css("#notices")).join("").is_blank()
}

test "typing straight on from a page's last sentence goes in the next" with test_tabs {
  play(() => {
    agency = agency_where_alder_bars_birch()
    tab = open_job(agency, 25)
    tab.type(field_for(20), "Zwanzig.")
    delay_next_page(tab, each(50ms, 2s))
    tab.press("ctrl+enter")
    type_keys(tab, "Das ist der Satz")
    wait(5s)
    expect saved(agency) == ["20: Zwanzig.", "21: Das ist der Satz"]
    expect has_no_notice(tab) and tab.is_focused(field_for(21))

    tab.back()
    expect tab.value(field_for(20)) == "Zwanzig."
  })
}

test "that typing stays on the screen if the next page can't be loaded" with test_tabs {
  play(() => {
    agency = agency_where_alder_bars_birch()
    tab = open_job(agency, 25)
    tab.type(field_for(20), "Zwanzig.")
    tab.set_network(:offline)
    tab.press("ctrl+enter")
    type_keys(tab, "Das ist der Satz")
    wait(1m)
    expect tab.is_visible("Step 21.") and tab.value(field_for(21)) == "Das ist der Satz"

    tab.set_network(:ok)
    wait(1m)
    expect saved(agency) == ["20: Zwanzig.", "21: Das ist der Satz"]
  })
}

test "a translation or a fill on a late page is typed into as it is within a page" with test_tabs {
  play(() => {
    (agency, is_filled) = (agency_where_alder_bars_birch(), each(false, true))
    tab = open_job(agency, 25)
    for number in [19, 21] {
      if is_filled {
        add_pair(agency.mia, agency.alder, "Step {number}.", "Schritt.")
        _ = fill(agency, 1)
      } else {
        agency.jonas.send(first_draft(1, number - 1, "Schritt."))
      }
    }

    wait(5s)
    tab.press_in(field_for(18), "ctrl+enter")
    type_keys(tab, "Ein ")
    within_a_page = tab.value(field_for(19))
    expect within_a_page.contains("Ein ") and within_a_page.contains("Schritt.")

    delay_next_page(tab, 2s)
    tab.press_in(field_for(20), "ctrl+enter")
    type_keys(tab, "Ein ")
    wait(5s)
    expect saved(agency) == ["19: {within_a_page}", "21: {within_a_page}"] and has_no_notice(tab)
  })
}

test "the shortcut checks the fills on both sides of a page that's late" with test_tabs {
  play(() => {
    agency = agency_where_alder_bars_birch()
    for number in 20..=22 {
      add_pair(agency.mia, agency.alder, "Step {number}.", "Schritt.")
    }

    tab = open_job(agency, 25)
    tab.click("Fill known sentences")
    tab.set_network(:offline)
    tab.press_in(field_for(20), "ctrl+enter")
    tab.press("ctrl+enter")
    tab.set_network(:ok)
    wait(20s)
    rows = [1, 2].flat_map(page => agency.mia.send(Server.work.sheet(1, page)).rows)
    expect rows.filter(row => row.is_to_check).map(row => row.source) == ["Step 22."]
    expect tab.is_focused(field_for(22))
  })
}

test "typing two pages on from the last that came doesn't overwrite a translation unasked"
    with test_tabs {
  play(() => {
    agency = agency_where_alder_bars_birch()
    tab = open_job(agency, 45)
    agency.jonas.send(first_draft(1, 40, "Alt."))
    tab.focus(field_for(20))
    tab.set_network(:offline)
    for _ in 20..41 { tab.press("ctrl+enter") }
    type_keys(tab, "Neu.")
    tab.press("ctrl+i")
    expect tab.count(css(".sentence"), showing: "Getting this sentence…") == 5

    tab.set_network(:ok)
    wait(1m)
    expect saved(agency) == ["41: Alt."] and tab.value(field_for(41)) == "Neu."
    tab.click("Keep mine")
    wait(5s)
    expect saved(agency) == ["41: Neu."]
  })
}

test "a link that hasn't loaded doesn't take a sentence that they've gone back to" with test_tabs {
  play(() => {
    agency = agency_where_alder_bars_birch()
    tab = open_job(agency, 45)
    (number, link) = (each(20, 21), each("Next page", "Your jobs"))
    if link == "Next page" {
      tab.set_network(:offline)
    } else {
      tab.set_network(:late_reply(1500ms), only: "work/list")
    }

    tab.press_in(field_for(number - 1), "ctrl+enter")
    tab.click(link)
    tab.focus(field_for(number))
    type_keys(tab, "Das ist ")
    tab.set_network(:ok)
    type_keys(tab, "der Satz", each_key: 1s)
    wait(5s)
    expect saved(agency) == ["{number}: Das ist der Satz"] and has_no_notice(tab)
  })
}

test "the shortcut turns no page from the end of a full last one" with test_tabs {
  play(() => {
    agency = agency_where_alder_bars_birch()
    number = agency.give_job(agency.alder, "Go.\n".repeat(40))
    tab = agency.jonas.open_tab("/jobs/{number}?page=99")
    last_page = List.filled_by(20, i => "{i + 21}")
    expect tab.texts(css(".position")) == last_page

    tab.type(field_for(40), "Ende.")
    tab.press("ctrl+enter")
    expect tab.is_focused("Mark finished") and tab.texts(css(".position")) == last_page

    tab.click("Go to first blank or to check")
    expect becomes_true(5s, () => tab.address() == "/jobs/{number}?page=1")
    expect tab.is_focused(field_for(1))
  })
}

test "a sentence on a late page has no match to use until its own have come" with test_tabs {
  play(() => {
    agency = agency_where_alder_bars_cedar()
    add_pair(agency.mia, agency.alder, red, rot)
    add_pair(agency.mia, agency.birch, "Go.", "Los.")
    number = agency.give_job(agency.birch, "{"Go.\n".repeat(20)}{red}")
    tab = agency.jonas.open_tab("/jobs/{number}")
    expect tab.count(css(".match")) == 20

    tab.set_network(:offline)
    tab.press_in(field_for(20), "ctrl+enter")
    expect tab.texts(css(".matches")) == ["Getting matches…"] and tab.count(css(".match")) == 0
    tab.press("ctrl+1")
    expect tab.value(field_for(21)) == ""
    tab.press("ctrl+i")
    expect tab.value(field_for(21)) == red

    tab.set_network(:ok)
    expect becomes_true(1m, () => tab.count(css(".match")) == 1)
    tab.press("ctrl+2")
    expect tab.value(field_for(21)) == red
    tab.press("ctrl+1")
    expect tab.value(field_for(21)) == rot
  })
}

// ## Wherever they go, and whatever the network does

table Pause | time: Duration {
  brief     | 150ms
  saving    | 1500ms
  long      | 10s
}

// With `think_again`, they ask for the next page by its button, and go back to their sentence
// before that has come.
type Step =
  | key
  | next
  | to_next_page
  | think_again
  | pause(Pause)
  | slow_down(Pause)
  | cut
  | reconnect

type Steps = List<Step> where it.size <= 10

test "each key is saved in the sentence that they had moved to" (steps: Steps) with test_tabs {
  set_time_limit(2m)
  play(() => {
    agency = agency_where_alder_bars_birch()
    tab = open_job(agency, 65)
    var at = 19, typed = Map<Int, Text>(), is_cut = false
    tab.focus(field_for(at))
    for i, step in steps {
      match step {
        :key => {}
        :next | :to_next_page => {
          goal = if step is :next { at + 1 } else { at.ceil_div(20) * 20 + 1 }
          while at < min(goal, 65) {
            tab.press("ctrl+enter")
            at += 1
          }
        }
        :think_again => if at <= 60 {
          if not is_cut { delay_next_page(tab, 1s) }
          tab.press_in("Next page", "enter")
          tab.focus(field_for(at))
        }
        :pause(pause) => wait(pause.time)
        :slow_down(pause) => if not is_cut {
          tab.set_network(:late_reply(pause.time), only: "/_calls/work/", optional: true)
        }
        :cut | :reconnect => {
          is_cut = step is :cut
          tab.set_network(if is_cut { :offline } else { :ok }, optional: true)
        }
      }

      type_keys(tab, "{i}")
      typed.get_or_insert(at, "").add("{i}")
      expect tab.is_focused(field_for(at)) and tab.value(field_for(at)) == typed[at]
    }

    tab.set_network(:ok)
    wait(1m)
    expect saved(agency) == typed.map((number, text) => "{number}: {text}")
    expect has_no_notice(tab)
  })
}
