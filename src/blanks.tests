// Text that has only spaces and control characters is blank, wherever it's entered.
import server/scenarios
import ../share/languages { usual_languages }
import ./agency { open_agency }
import ./handover { finish_job }
import ./main { play }
import ./memory { Batch, all_pairs }
import ./work { translate }

with scenarios

test "a control character is neither a sentence nor a translation" {
  play(() => {
    agency = open_agency()
    number = agency.give_job(agency.alder, "One.\n\u{1a}\nTwo.")
    expect agency.jonas.send(Server.work.sheet(number, 1)).rows.map(row => row.source)
      == ["One.", "Two."]

    translate(agency.jonas, number, 0, "Eins.")
    translate(agency.jonas, number, 1, each("\u{0}", "\u{1c}"))
    expect finish_job(agency.jonas, number) fails e
      and e.message == "Sentence 2 has no translation yet."
  })
}

test "a pasted row whose translation is a control character has none" {
  play(() => {
    agency = open_agency()
    batch = Batch { client_id: agency.alder, languages: usual_languages, rows: "One.\t\u{1c}" }
    expect agency.mia.send(Server.memory.add_batch(batch)) fails e
      and e.message == "Row 1 has no translation."
    expect all_pairs(agency.mia).is_empty()
  })
}
