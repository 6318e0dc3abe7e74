// "Add a pair" saves what it shows, even if she goes on while the last pair is being saved.
import test_tabs { BrowserTab, css, role }
import server/scenarios { wait }
import ./agency { Agency, agency_where_alder_bars_cedar, into_french, oel, oil }
import ./main { play }
import ./memory { Entry, add_pair, all_pairs }
import ./page_steps { pause_and_click, type_keys }

with scenarios

fn client_field() -> Text { css("dialog .field-row > :first-child select") }

fn open_form(agency: Agency) -> BrowserTab {
  tab = agency.mia.open_tab("/memory")
  tab.click("Add a pair")
  tab
}

fn type_in(tab: BrowserTab, field: Str, text: Str) {
  tab.focus(role(:field, field))
  type_keys(tab, text, each_key: 0s)
}

fn add(tab: BrowserTab, source: Str, target: Str) {
  type_in(tab, "Sentence", source)
  type_in(tab, "Translation", target)
  pause_and_click(tab, "Add to memory")
}

// The client, the language that it's into, the sentence and the translation.
fn shown(tab: BrowserTab) -> List<Text> {
  [client_field(), "Into", role(:field, "Sentence"), role(:field, "Translation")].map(
    field => tab.value(field)
  )
}

// The same for each pair in the memory, oldest first.
fn saved(agency: Agency) -> List<List<Text>> {
  all_pairs(agency.mia).reversed().map(pair => {
    Entry { client_id, languages, source, target } = pair.entry
    [client_id, Text(languages.target.name), source, target]
  })
}

test "the client and languages stay as she chose them while she types ahead" with test_tabs {
  play(() => {
    agency = agency_where_alder_bars_cedar()
    tab = open_form(agency)
    tab.type(client_field(), "Birch")
    add(tab, oil, oel)
    tab.type(client_field(), "Alder")
    tab.type("Into", "French")
    tab.set_network(:late_reply(3s))
    add(tab, "Stop.", "Arrêtez.")
    type_in(tab, "Sentence", "Wait.")
    expect not tab.is_visible("2 pairs added")
    wait(5s)
    expect shown(tab) == [copy agency.alder, "french", "Wait.", ""]

    add(tab, "", "Attendez.")
    expect saved(agency) == [
      [copy agency.birch, "german", oil, oel],
      [copy agency.alder, "french", "Stop.", "Arrêtez."],
      [copy agency.alder, "french", "Wait.", "Attendez."],
    ]

    expect agency.shown_targets(agency.give_job(agency.cedar, "Wait.", into_french)).is_empty()
  })
}

test "a pair that's refused comes back to the form, unless she has gone on" with test_tabs {
  play(() => {
    agency = agency_where_alder_bars_cedar()
    add_pair(agency.mia, agency.alder, "Stop.", "Halt.")
    tab = open_form(agency)
    tab.type(client_field(), "Alder")
    add(tab, "Stop.", "Halt.")
    expect shown(tab) == [copy agency.alder, "german", "Stop.", "Halt."]
    expect tab.texts(css(".form-error")) == ["Alder already has that pair."]

    tab.set_network(:late_reply(1500ms))
    pause_and_click(tab, "Add to memory")
    match each("types", "adds", "chooses") {
      "types" => type_in(tab, "Sentence", "Go.")
      "adds" => add(tab, "Go.", "Los.")
      else => tab.type(client_field(), "Birch")
    }

    before = shown(tab)
    wait(5s)
    expect shown(tab) == before
    expect tab.texts(css(".form-error p")) == [
      "This wasn't added for Alder, English → German. Alder already has that pair.",
      "Stop.",
      "Halt.",
    ]
  })
}

test "pairs that are entered in an outage stay on the screen until they're saved" with test_tabs {
  play(() => {
    agency = agency_where_alder_bars_cedar()
    tab = open_form(agency)
    tab.type(client_field(), "Alder")
    tab.set_network(:offline)
    add(tab, "Stop.", "Halt.")
    tab.type(client_field(), "Birch")
    add(tab, "Go.", "Los.")
    tab.press("escape")
    expect tab.is_disabled("Close")
    wait(1m)
    expect shown(tab) == [copy agency.birch, "german", "Go.", "Los."]

    tab.set_network(:ok)
    wait(10s)
    tab.click("Try again")
    pause_and_click(tab, "Add to memory")
    expect tab.is_visible("2 pairs added") and tab.count(css(".form-error")) == 0
    expect saved(agency) == [
      [copy agency.alder, "german", "Stop.", "Halt."],
      [copy agency.birch, "german", "Go.", "Los."],
    ]
  })
}

// ## Whatever she enters, however slow the saves

type Choice = alder | birch
type Into = german | french

table Pause | time: Duration {
  no_time   | 0s
  brief     | 400ms
  long      | 3s
}

// One pair, with what she changes for it, how long she waits before each field, and its save's
// delay.
data Turn { client: Choice?, into: Into?, pauses: (Pause, Pause), delay: Pause }
type Turns = List<Turn> where it.size <= 4

test "each pair is saved with her last choices, and all that she typed" (turns: Turns)
    with test_tabs {
  set_time_limit(2m)
  play(() => {
    agency = agency_where_alder_bars_cedar()
    tab = open_form(agency)
    tab.type(client_field(), "Cedar")
    var client_id = copy agency.cedar, into = Into.german, entered = List<List<Text>>()
    for i, turn in turns {
      if turn.client is some(client) {
        client_id = if client is :alder { copy agency.alder } else { copy agency.birch }
        tab.type(client_field(), if client is :alder { "Alder" } else { "Birch" })
      }

      if turn.into is some(language) {
        into = language
        tab.type("Into", if language is :german { "German" } else { "French" })
      }

      wait(turn.pauses.0.time)
      type_in(tab, "Sentence", "Go {i}")
      wait(turn.pauses.1.time)
      type_in(tab, "Translation", "Los {i}")
      entered.push([copy client_id, Text(into.name), "Go {i}", "Los {i}"])
      if turn.delay != :no_time {
        tab.set_network(:late_reply(turn.delay.time), optional: true)
      }

      pause_and_click(tab, "Add to memory")
    }

    wait(20s)
    expect saved(agency) == entered
    expect shown(tab) == [client_id, Text(into.name), "", ""]
  })
}
