// Adding a finished job to the memory. lending.tests has whose terms its pairs are then on.
import test_tabs { css }
import server/scenarios
import ../share/languages { usual_languages }
import ./agency { agency_where_alder_bars_birch }
import ./handover { file_job, finish_job, finished_job }
import ./jobs { standing }
import ./main { play }
import ./memory { add_pair, all_pairs }
import ./state { Brief }
import ./work { translate }

with scenarios

test "a manager adds a finished job to the memory, where the next job finds it" with test_tabs {
  play(() => {
    agency = agency_where_alder_bars_birch()
    add_pair(agency.mia, agency.alder, "Close the lid.", "Deckel zu.")
    number = finished_job(agency, agency.cedar, "Close the door.", " Tür zu.\n")
    tab = agency.mia.open_tab("/jobs/{number}")
    tab.click("Add to memory")
    tab.click("Add them")
    expect tab.is_visible("1 new pair added.") and tab.is_visible("In memory")
    tab.click("Jobs")
    expect tab.texts(css(".stats dd")) == ["0", "0", "0", "0"]
    tab.click("Memory")
    expect tab.texts(css(".lenders")) == ["Also on the terms of Alder"]
    expect agency.shown_targets(agency.give_job(agency.cedar, "Close the door."))
      == ["Tür zu.", "Deckel zu."]
  })
}

test "only a finished job is filed, once, and without the pairs that its client has" {
  play(() => {
    agency = agency_where_alder_bars_birch()
    expect file_job(agency.mia, agency.give_job(agency.alder, "Stop.")) fails e
      and e.kind is :invalid
    add_pair(agency.mia, agency.alder, "Stop.", "Halt.")
    number = finished_job(agency, agency.alder, "Stop.", "Halt.")
    expect file_job(agency.mia, number) == 0
    expect file_job(agency.mia, number) fails e and e.kind is :invalid
    expect agency.mia.send(Server.handover.send_back(standing(agency.mia, number), "")) fails e
      and e.kind is :invalid
  })
}

test "a job is filed whole or not at all, even if the server crashes or its disk fails" {
  set_time_limit(2m)
  play(() => {
    agency = agency_where_alder_bars_birch()
    number = finished_job(agency, agency.alder, "Stop.", "Halt.")
    filing = Server.handover.file(standing(agency.mia, number))
    same_call = agency.mia.with_header("idempotency-key", "filing")
    _ = simulate(() => same_call.post_call(filing))
    expect same_call.send(filing) == 1 and all_pairs(agency.mia).size == 1
  })
}

// ## Blank text

fn cedars_job() -> Job {
  brief = Brief { title: "Manual", due: none, instructions: "" }
  Job { client_id: "cedar", languages: usual_languages, word_count: 1, brief }
}

fn cedars_pair(source: SourceText, target: Text, lender_ids: List<Text> = []) -> Pair {
  wording = Private("cedar", Wording { source, target })
  Pair { languages: usual_languages, wording, lender_ids }
}

test "a job that an earlier release finished is filed without its blank sentences" {
  sentences = [
    Translated { source: "\u{200b}", translation: "Nichts.", lender_ids: [] },
    Translated { source: "Stop.", translation: " Halt.\n", lender_ids: ["alder"] },
    Translated { source: "Go.", translation: "\u{200b}", lender_ids: [] },
    Translated { source: "\u{1a}", translation: "Nichts.", lender_ids: [] },
    Translated { source: "Wait.", translation: "\u{0}", lender_ids: [] },
  ]

  expect pairs_from(cedars_job(), sentences) == [cedars_pair("Stop.", "Halt.", ["alder"])]
}

test "a job with zero-width spaces in its text can be added to the memory" {
  play(() => {
    agency = agency_where_alder_bars_birch()
    number = agency.give_job(agency.alder, "\u{200b}\nStop. \u{200b}")
    translate(agency.jonas, number, 0, "Halt.")
    finish_job(agency.jonas, number)
    expect file_job(agency.mia, number) == 1
  })
}

// Random text would seldom be blank, and these are where the kinds of blank differ.
table Fragment     | text: Str {
  word             | "Word"
  stop             | "."
  wide_stop        | "。"
  space            | " "
  line_break       | "\n"
  vertical_tab     | "\u{b}"
  no_break_space   | "\u{a0}"
  zero_width_space | "\u{200b}"
  word_joiner      | "\u{2060}"
  byte_order_mark  | "\u{feff}"
  soft_hyphen      | "\u{ad}"
  null             | "\u{0}"
}

type Fragments = List<Fragment> where it.size <= 5

fn text_of(fragments: Fragments) -> Text { fragments.map(fragment => Text(fragment.text)).join("") }

test "whatever job can be finished can be added to the memory, with all of its sentences" (
  text: Fragments,
  translation: Fragments,
) {
  set_time_limit(2m)
  play(() => {
    agency = agency_where_alder_bars_birch()
    number = agency.give_job(agency.alder, "{text_of(text)}\nStop.")
    sources = agency.jonas.send(Server.work.sheet(number, 1)).rows.map(row => row.source)
    for position in 0..sources.size {
      translate(agency.jonas, number, position, text_of(translation))
    }

    if translation.all(it => it is not :word | :stop | :wide_stop | :soft_hyphen) {
      expect finish_job(agency.jonas, number) fails e
        and e.message == "Sentence 1 has no translation yet."
      return
    }

    finish_job(agency.jonas, number)
    expect file_job(agency.mia, number) == Set.of(sources).size
    expect Set.of(all_pairs(agency.mia).map(pair => Text(pair.entry.source))) == Set.of(sources)
  })
}
