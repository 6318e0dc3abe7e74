// What a freelancer types goes in the sentence that they've moved to, even on a page that's late.
import test_tabs { BrowserTab, css }
import server/scenarios { wait }
import ./agency { Agency, open_agency }
import ./main { play }
import ./work

with scenarios

fn field(number: Int) -> Text { "Translation of sentence {number}" }

// Opens job 1, whose sentences are "Step 1." and so on.
fn open_job(agency: Agency, size: Int) -> BrowserTab {
  text = List.filled_by(size, i => "Step {i + 1}.").join("\n")
  agency.jonas.open_tab("/jobs/{agency.give_job(agency.alder, text)}")
}

// The keys go wherever the focus is.
fn type_on(tab: BrowserTab, text: Str, each_key: Duration = 150ms) {
  for c in text.chars {
    tab.press(if c == ' ' { "space" } else { "{c}" })
    wait(each_key)
  }
}

fn delay_next_page(tab: BrowserTab, time: Duration) {
  tab.set_network(:late_reply(time), only: "work/matches")
}

// Each sentence that has any text, as in "20: Zwanzig.".
fn saved(agency: Agency) -> List<Text> {
  page_count = agency.mia.send(Server.work.sheet(1, 1)).page_count
  List
    .filled_by(page_count, i => agency.mia.send(Server.work.sheet(1, i + 1)).rows)
    .flat_map(rows => rows.filter(row => not row.translation.text.is_empty()))
    .map(row => "{row.position + 1}: {row.translation.text}")
}

fn has_no_notice(tab: BrowserTab) -> Bool {
  tab.texts(css(".typing-status")) == ["Saved"] and tab.texts(css("#notices")).join("").is_blank()
}

test "typing straight on from a page's last sentence goes in the next" with test_tabs {
  play(() => {
    agency = open_agency()
    tab = open_job(agency, 25)
    tab.type(field(20), "Zwanzig.")
    delay_next_page(tab, each(50ms, 2s))
    tab.press("ctrl+enter")
    type_on(tab, "Das ist der Satz")
    wait(5s)
    expect saved(agency) == ["20: Zwanzig.", "21: Das ist der Satz"]
    expect has_no_notice(tab) and tab.is_focused(field(21))

    tab.back()
    expect tab.value(field(20)) == "Zwanzig."
  })
}

test "that typing stays on the screen if the next page can't be loaded" with test_tabs {
  play(() => {
    agency = open_agency()
    tab = open_job(agency, 25)
    tab.type(field(20), "Zwanzig.")
    tab.set_network(:offline)
    tab.press("ctrl+enter")
    type_on(tab, "Das ist der Satz")
    wait(1m)
    expect tab.is_visible("Step 21.") and tab.value(field(21)) == "Das ist der Satz"

    tab.set_network(:ok)
    wait(1m)
    expect saved(agency) == ["20: Zwanzig.", "21: Das ist der Satz"]
  })
}

// ## Wherever they go, and whatever the network does

table Pause | time: Duration {
  brief     | 150ms
  saving    | 1500ms
  long      | 10s
}

// With `think_again`, they ask for the next page by its button, and go back to their sentence
// before that has come.
type Step =
  | key
  | next
  | to_next_page
  | think_again
  | pause(Pause)
  | slow_down(Pause)
  | cut
  | reconnect

type Steps = List<Step> where it.size <= 10

test "each key is saved in the sentence that they had moved to" (steps: Steps) with test_tabs {
  set_time_limit(2m)
  play(() => {
    agency = open_agency()
    tab = open_job(agency, 65)
    var at = 19, typed = Map<Int, Text>(), is_cut = false
    tab.focus(field(at))
    for i, step in steps {
      match step {
        :key => {}
        :next | :to_next_page => {
          goal = if step is :next { at + 1 } else { at.ceil_div(20) * 20 + 1 }
          while at < min(goal, 65) {
            tab.press("ctrl+enter")
            at += 1
          }
        }
        :think_again => if at <= 60 {
          if not is_cut { delay_next_page(tab, 1s) }
          tab.press_in("Next page", "enter")
          tab.focus(field(at))
        }
        :pause(pause) => wait(pause.time)
        :slow_down(pause) => if not is_cut {
          tab.set_network(:late_reply(pause.time), only: "/_calls/work/", optional: true)
        }
        :cut | :reconnect => {
          is_cut = step is :cut
          tab.set_network(if is_cut { :offline } else { :ok }, optional: true)
        }
      }

      type_on(tab, "{i}")
      typed.get_or_insert(at, "").add("{i}")
      expect tab.is_focused(field(at)) and tab.value(field(at)) == typed[at]
    }

    tab.set_network(:ok)
    wait(1m)
    expect saved(agency) == typed.map((number, text) => "{number}: {text}")
    expect has_no_notice(tab)
  })
}
