// Text that has only spaces and control characters is blank, wherever it's entered.
import calls { Edit }
import test_tabs { css }
import server/scenarios
import ../share/pasting
import ./agency { agency_where_alder_bars_birch }
import ./autofill { fill }
import ./clients { add_private_client, rename }
import ./handover { finish_job, finished_job }
import ./jobs { Brief, add_job, standing, summary }
import ./main { play }
import ./memory { Entry, add_pair, all_pairs, changing, paste_pairs }
import ./page_steps { field_for }
import ./people
import ./work { translate }

with scenarios

test "a control character is neither a sentence nor a translation" {
  play(() => {
    agency = agency_where_alder_bars_birch()
    number = agency.give_job(agency.alder, "One.\n\u{1a}\nTwo.")
    expect agency.jonas.send(Server.work.sheet(number, 1)).rows.map(row => row.source)
      == ["One.", "Two."]

    translate(agency.jonas, number, 0, "Eins.")
    translate(agency.jonas, number, 1, each("\u{0}", "\u{1c}"))
    expect finish_job(agency.jonas, number) fails e
      and e.message == "Sentence 2 has no translation yet."
  })
}

test "a pasted row whose translation is a control character has none" {
  play(() => {
    agency = agency_where_alder_bars_birch()
    expect paste_pairs(agency.mia, agency.alder, "One.\t\u{1c}") fails e
      and e.message == "Row 1 has no translation."
    expect all_pairs(agency.mia).is_empty()
  })
}

// ## Any such text, anywhere

type Control = u8 where it <= 0x1f or 0x7f <= it <= 0x9f
type Unseen = control(Control) | space | no_break_space | zero_width_space
type Blank = List<Unseen> where it.size <= 3

// It has a control character that's no space, since a form's types already refuse spaces alone.
fn text_of(blank: Blank) -> Text {
  parts = blank.map(unseen => match unseen {
    :control(code) => "{Char(code)}"
    :space => " "
    :no_break_space => "\u{a0}"
    :zero_width_space => "\u{200b}"
  })

  text = parts.join("")
  if text.is_blank() { "{text}\u{0}" } else { text }
}

test "no name, title, sentence or translation that's entered may be blank" (blank: Blank) {
  set_time_limit(2m)
  play(() => {
    (agency, text) = (agency_where_alder_bars_birch(), text_of(blank))
    (mia, alder) = (agency.mia, agency.alder)
    expect add_private_client(mia, text) fails e and e.kind is :invalid
    expect rename(mia, alder, text) fails e and e.kind is :invalid
    expect mia.send(Server.people.invite(text, "lena@example.com", :freelancer)) fails e
      and e.kind is :invalid

    expect add_pair(mia, alder, text, "Halt.") fails e and e.kind is :invalid
    expect add_pair(mia, alder, "Stop.", text) fails e and e.kind is :invalid
    add_pair(mia, alder, "Stop.", "Halt.")
    pair = copy all_pairs(mia)[0]
    for entry in [Entry { ..pair.entry, source: text }, Entry { ..pair.entry, target: text }] {
      expect mia.send(changing(pair, entry)) fails e and e.kind is :invalid
    }

    expect add_job(mia, alder, text) fails e and e.message == "Enter the text to translate."
    expect add_job(mia, alder, "Stop.", title: text) fails e and e.kind is :invalid
    number = agency.give_job(alder, "{text}\nStop. {text}\n{text}")
    brief = summary(mia, number).brief
    retitling = Server.jobs.update_brief(number, Edit.of(brief, Brief { ..brief, title: text }))
    expect mia.send(retitling) fails e and e.kind is :invalid

    translate(agency.jonas, number, 0, text)
    expect (summary(mia, number).sentence_count, summary(mia, number).untranslated_count) == (1, 1)
    expect finish_job(agency.jonas, number) fails e
      and e.message == "Sentence 1 has no translation yet."
    expect fill(agency, number) == (1, 0)
  })
}

test "a paste reads blank cells and rows as it would spaces" (blank: Blank) {
  text = text_of(blank).replace("\t", " ").replace("\n", " ")
  for rows in [
    "_\tHalt.", "Stop.\t_", "_", "_\nStop.\tHalt.\n_\t_", "\"Stop\tHalt.\n_\nGo.\"\tLos.",
  ] {
    expect pasting.read(rows.replace("_", text)) == pasting.read(rows.replace("_", " "))
  }
}

test "the screens show a control character as they would a space" with test_tabs {
  play(() => {
    (agency, text) = (agency_where_alder_bars_birch(), each(" ", "\u{1c}"))
    number = finished_job(agency, agency.alder, "Stop.", "Halt.")
    agency.mia.send(Server.handover.send_back(standing(agency.mia, number), text))
    brief = summary(agency.mia, number).brief
    _ = agency.mia.send(Server.jobs.update_brief(number, Edit.of(brief, Brief {
      ..brief,
      instructions: text,
    })))

    translate(agency.jonas, number, 0, text)

    office = agency.mia.open_tab("/jobs/{number}")
    expect office.texts(css(".translation")) == ["Not translated yet"]
    expect office.count(css(".instructions")) == 0
    expect not agency.jonas.open_tab("/").is_visible("Sent back")

    desk = agency.jonas.open_tab("/jobs/{number}")
    desk.press_in(field_for(1), "ctrl+i")
    expect not desk.is_visible("Undo")
  })
}
