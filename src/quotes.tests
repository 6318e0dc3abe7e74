import test_tabs { css, role }
import server/scenarios { becomes_true, wait }
import ./agency { Agency, agency_with_red_and_oil_pairs, manual, oil, red, rot }
import ./clients { add_sharing_client, set_terms }
import ./handover { file_job, finished_job }
import ./jobs { add_job }
import ./main { play }
import ./memory { add_pair }
import ./work { translate }

with scenarios

// The sentences and the words that are exact, repeats and to translate.
pub fn counted(agency: Agency, number: Int) -> List<(Int, Int)> {
  quote = agency.mia.send(Server.quotes.count(number)) else panic("it has no count")
  [quote.exact, quote.repeats, quote.to_translate].map(it => (it.sentences, it.words))
}

test "a job is counted before it's assigned, by what its client may use" {
  play(() => {
    agency = agency_with_red_and_oil_pairs()
    expect counted(agency, add_job(agency.mia, agency.birch, manual)) == [(3, 14), (1, 3), (2, 8)]
    expect counted(agency, add_job(agency.mia, agency.cedar, manual)) == [(1, 4), (2, 8), (3, 13)]
  })
}

test "matches that disagree aren't exact, unless the job's own client settles it" {
  play(() => {
    agency = agency_with_red_and_oil_pairs()
    (birchs, cedars) =
      (agency.give_job(agency.birch, manual), agency.give_job(agency.cedar, manual))
    dogwood = add_sharing_client(agency.mia, "Dogwood")
    add_pair(agency.mia, dogwood, red, rot)
    expect counted(agency, birchs)[0] == (3, 14)

    add_pair(agency.mia, agency.alder, red, "Das rote Ventil zuerst schließen.")
    expect counted(agency, birchs) == [(1, 4), (2, 8), (3, 13)]
    expect counted(agency, cedars)[0] == (3, 14)

    add_pair(agency.mia, agency.birch, red, "Rotes Ventil zuerst zu.")
    expect counted(agency, birchs)[0] == (3, 14)
    add_pair(agency.mia, agency.birch, red, rot)
    expect counted(agency, birchs)[0] == (1, 4)
  })
}

test "a sentence with no words has no exact match, but can be a repeat" {
  play(() => {
    agency = agency_with_red_and_oil_pairs()
    add_pair(agency.mia, agency.birch, "***", "***")
    expect counted(agency, agency.give_job(agency.birch, "***\n***")) == [(0, 0), (1, 0), (1, 0)]
  })
}

test "the manager's count follows the terms and not the typing, and a freelancer has none"
    with test_tabs {
  play(() => {
    agency = agency_with_red_and_oil_pairs()
    number = agency.give_job(agency.birch, manual)
    for position in [0, 1] { translate(agency.jonas, number, position, "Text.") }
    office = agency.mia.open_tab("/jobs/{number}")
    expect office.is_visible(role(:heading, "Count for a quote"))
    expect office.texts(css(".quote dt")) == ["Exact", "Repeats", "To translate"]
    expect office.texts(css(".quote dd"))
      == ["14 words", "3 sentences", "3 words", "1 sentence", "8 words", "2 sentences"]

    wait(1s)  // The count comes after the rest of the page, and is followed from then on.
    set_terms(agency.mia, agency.alder, allows_reuse: false)
    expect becomes_true(1s, () => {
      office.texts(css(".quote dd"))
        == ["4 words", "1 sentence", "8 words", "2 sentences", "13 words", "3 sentences"]
    })

    expect agency.jonas.open_tab("/jobs/{number}").count(css(".quote")) == 0
    expect agency.jonas.send(Server.quotes.count(number)) fails e and e.kind is :forbidden
  })
}

test "a job is counted until it's added to the memory" with test_tabs {
  play(() => {
    agency = agency_with_red_and_oil_pairs()
    number = finished_job(agency, agency.birch, oil, "Öl prüfen.")
    expect counted(agency, number) == [(1, 4), (0, 0), (0, 0)]
    _ = file_job(agency.mia, number)
    expect agency.mia.send(Server.quotes.count(number)) is none
    office = agency.mia.open_tab("/jobs/{number}")
    expect office.count(css(".quote")) == 0 and not office.is_visible("Count for a quote")
  })
}
