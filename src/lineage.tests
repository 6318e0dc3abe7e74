// What becomes of lenders when a pair is moved to another client.
import tasks
import test_tabs { css }
import extra/data_table { Query }
import server/scenarios
import ./agency {
  Agency, agency_where_alder_bars_cedar, agency_with_alders_red_pair, blau, blue, from_german, red,
  rot,
}
import ./assignments { assign_job }
import ./autofill { fill, marked }
import ./clients { add_sharing_client }
import ./handover { file_job, finish_job }
import ./jobs { delete_job }
import ./lending {
  accept_and_file, count_for, danke, finish_and_file, german_counts, lenders_of, pair_for, thanks,
  translated_job,
}
import ./main { play }
import ./memory { add_pair, correcting, delete_pairs, moving }
import ./people { invited }
import ./reversing { reverse_pairs }
import ./work { first_draft, look, translate }

with scenarios

const tap = "Close the blue tap slowly."
const hahn = "Den blauen Hahn langsam schließen."

// Also gives Dogwood's id.
fn agency_with_dogwoods_red_pair() -> (Agency, Text) {
  agency = agency_where_alder_bars_cedar()
  dogwood = add_sharing_client(agency.mia, "Dogwood")
  add_pair(agency.mia, dogwood, red, rot)
  (agency, dogwood)
}

fn move_pair(agency: Agency, sentence: Str, client_id: Str) {
  _ = agency.mia.send(moving(pair_for(agency, sentence), client_id))
}

// ## Translations that were typed

test "a pair's new client becomes a lender of what was written from it, and from that"
    with test_tabs {
  play(() => {
    (agency, _) = agency_with_dogwoods_red_pair()
    finish_and_file(agency, translated_job(agency, agency.birch, [(blue, blau), (thanks, danke)]))
    number = translated_job(agency, agency.birch, [(tap, hahn)])
    expect agency.shown_targets(number) == [blau]
    finish_and_file(agency, number)

    move_pair(agency, red, agency.alder)
    expect agency.mia.open_tab("/memory").texts(css(".lenders"))
      == ["Also on the terms of Alder and Dogwood", "Also on the terms of Alder and Dogwood"]
    expect lenders_of(agency, thanks).is_empty()
    expect [blue, tap, thanks].map(it => count_for(agency, agency.cedar, it)) == [0, 0, 1]
  })
}

test "so it does in the wrong client's own job, which isn't in the memory yet" {
  play(() => {
    (agency, dogwood) = agency_with_dogwoods_red_pair()
    number = translated_job(agency, dogwood, [(blue, blau)])
    is_finished = each(true, false)
    if is_finished { finish_job(agency.jonas, number) }
    move_pair(agency, red, agency.alder)
    if not is_finished { finish_job(agency.jonas, number) }
    _ = file_job(agency.mia, number)
    expect lenders_of(agency, blue) == ["Alder"]
    expect count_for(agency, agency.cedar, blue) == 0 and count_for(agency, dogwood, blue) == 2
  })
}

test "so it does past a pair and a job that have been deleted, and for a save that comes later" {
  play(() => {
    (agency, _) = agency_with_dogwoods_red_pair()
    first = translated_job(agency, agency.birch, [(blue, blau)])
    finish_and_file(agency, first)
    (number, is_saved_first) = (agency.give_job(agency.birch, tap), each(true, false))
    _ = look(agency.jonas, number)
    if is_saved_first { translate(agency.jonas, number, 0, hahn) }
    delete_pairs(agency.mia, [pair_for(agency, blue)])
    delete_job(agency.mia, first)

    move_pair(agency, red, agency.alder)
    if not is_saved_first { translate(agency.jonas, number, 0, hahn) }
    finish_and_file(agency, number)
    expect lenders_of(agency, tap) == ["Alder", "Dogwood"]
  })
}

test "so it does if the move and the save come at the same moment" {
  play(() => {
    (agency, _) = agency_with_dogwoods_red_pair()
    number = agency.give_job(agency.cedar, blue)
    _ = look(agency.jonas, number)
    correcting = moving(pair_for(agency, red), agency.alder)
    simulate(only: [], () => {
      replies = tasks.map_index(2, i => match i {
        0 => agency.jonas.post_call(first_draft(number, 0, blau))
        else => agency.mia.post_call(correcting)
      })

      expect replies.all(reply => reply.status() < 300)
      finish_and_file(agency, number)
      expect lenders_of(agency, blue) == ["Alder", "Dogwood"]
    })
  })
}

test "what was written from the wrong client's other pairs doesn't change" {
  play(() => {
    (agency, dogwood) = agency_with_dogwoods_red_pair()
    add_pair(agency.mia, dogwood, "Thank you for your call.", "Danke für Ihren Anruf.")
    finish_and_file(agency, translated_job(agency, agency.birch, [(blue, blau), (thanks, danke)]))
    move_pair(agency, red, agency.alder)
    expect lenders_of(agency, thanks) == ["Dogwood"] and lenders_of(agency, red).is_empty()
  })
}

test "a translation that was written beside its own client's match stays on those terms if it's moved" {
  play(() => {
    (agency, _) = agency_with_dogwoods_red_pair()
    is_corrected_first = each(true, false)
    if is_corrected_first { move_pair(agency, red, agency.alder) }
    finish_and_file(agency, translated_job(agency, agency.alder, [(blue, blau), (thanks, danke)]))
    if not is_corrected_first { move_pair(agency, red, agency.alder) }
    expect not lenders_of(agency, blue).has("Alder")

    for sentence in [blue, thanks] { move_pair(agency, sentence, agency.birch) }
    expect lenders_of(agency, blue).has("Alder")
    expect [blue, thanks].map(it => count_for(agency, agency.cedar, it)) == [0, 1]
  })
}

// ## Translations that were filled in

test "a filled repeat follows a move of what its original was written beside" {
  play(() => {
    (agency, _) = agency_with_dogwoods_red_pair()
    number = agency.give_job(agency.birch, "{blue}\n{blue}")
    translate(agency.jonas, number, 0, blau)
    expect fill(agency, number) == (1, 0)
    translate(agency.jonas, number, 0, "Blaues Ventil zu.")
    accept_and_file(agency, number)

    move_pair(agency, red, agency.alder)
    rows = agency.mia.send(Server.memory.list(Query {})).rows
    expect rows.map(it => (Text(it.pair.entry.target), it.lender_names.join(" ")))
      == [(blau, "Alder Dogwood"), ("Blaues Ventil zu.", "Alder Dogwood"), (rot, "")]
    expect count_for(agency, agency.cedar, blue) == 0
  })
}

test "a filled match goes when its pair's ancestor is moved to a rival, and its lenders stay" {
  play(() => {
    (agency, _) = agency_with_dogwoods_red_pair()
    finish_and_file(agency, translated_job(agency, agency.birch, [(blue, blau)]))
    (cedars, birchs) = (agency.give_job(agency.cedar, blue), agency.give_job(agency.birch, blue))
    for number in [cedars, birchs] { expect fill(agency, number) == (1, 0) }
    move_pair(agency, red, agency.alder)
    expect marked(agency, cedars) == [""] and marked(agency, birchs) == ["? {blau}"]

    // Lena has been shown nothing, so these can only be the sentence's own.
    (lena, lena_id) = invited("lena")
    assign_job(agency.mia, cedars, lena_id)
    translate(lena, cedars, 0, "Blaues Ventil zu.")
    finish_job(lena, cedars)
    _ = file_job(agency.mia, cedars)
    expect lenders_of(agency, blue) == ["Alder", "Birch", "Dogwood"]
  })
}

// ## Reversed pairs

test "a move of the original reaches its reverse, a fill from that, and what was written from it" {
  play(() => {
    (agency, dogwood) = agency_with_dogwoods_red_pair()
    _ = reverse_pairs(agency, dogwood)
    birchs = agency.give_job(agency.birch, blau, languages: from_german)
    translate(agency.jonas, birchs, 0, blue)
    finish_and_file(agency, birchs)
    cedars = agency.give_job(agency.cedar, rot, languages: from_german)
    expect fill(agency, cedars) == (1, 0)

    move_pair(agency, red, agency.alder)
    expect pair_for(agency, rot).entry.client_id == dogwood and lenders_of(agency, rot) == ["Alder"]
    expect lenders_of(agency, blau) == ["Alder", "Dogwood"]
    expect marked(agency, cedars) == [""] and agency.shown_targets(cedars).is_empty()
  })
}

test "so does a move of what the original was written beside, even once the original has gone" {
  play(() => {
    (agency, _) = agency_with_dogwoods_red_pair()
    finish_and_file(agency, translated_job(agency, agency.birch, [(blue, blau)]))
    _ = reverse_pairs(agency, agency.birch)
    if each(false, true) { delete_pairs(agency.mia, [pair_for(agency, blue)]) }

    move_pair(agency, red, agency.alder)
    expect lenders_of(agency, blau) == ["Alder", "Dogwood"]
    expect german_counts(agency, [agency.birch, agency.cedar], blau) == [1, 0]
  })
}

test "a reversed pair that's moved stays on its old client's terms, and its original is left alone" {
  play(() => {
    agency = agency_with_alders_red_pair()
    _ = reverse_pairs(agency, agency.alder)
    move_pair(agency, rot, agency.birch)
    expect lenders_of(agency, rot) == ["Alder"] and lenders_of(agency, red).is_empty()
    expect german_counts(agency, [agency.birch, agency.cedar], rot) == [1, 0]
  })
}

test "a reverse that was there already gains no lender, then or from a later move" {
  play(() => {
    agency = agency_with_alders_red_pair()
    finish_and_file(agency, translated_job(agency, agency.birch, [(blue, blau)]))
    add_pair(agency.mia, agency.birch, blau, blue, languages: from_german)
    expect reverse_pairs(agency, agency.birch) == (0, 1, 0, 0)
    move_pair(agency, blue, agency.cedar)
    expect lenders_of(agency, blau).is_empty()
  })
}
