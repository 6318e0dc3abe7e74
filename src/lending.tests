// What becomes of a client's terms when a finished job goes into the memory.
import test_tabs { css }
import server/scenarios
import ./agency { agency_where_alder_bars_birch }
import ./clients { delete_client, set_terms }
import ./handover { file_job, finish_job, finished_job }
import ./jobs { delete_job, standing }
import ./main { play }
import ./memory { add_pair, all_pairs, correcting, delete_pairs }
import ./work { translate }

with scenarios

test "a manager adds a finished job to the memory, where the next job finds it" with test_tabs {
  play(() => {
    agency = agency_where_alder_bars_birch()
    add_pair(agency.mia, agency.alder, "Close the lid.", "Deckel zu.")
    number = finished_job(agency, agency.cedar, "Close the door.", " Tür zu.\n")
    tab = agency.mia.open_tab("/jobs/{number}")
    tab.click("Add to memory")
    tab.click("Add them")
    expect tab.is_visible("1 new pair added.") and tab.is_visible("In memory")
    tab.click("Jobs")
    expect tab.texts(css(".stats dd")) == ["0", "0", "0", "0"]
    tab.click("Memory")
    expect tab.texts(css(".lenders")) == ["Also on the terms of Alder"]
    expect agency.shown_targets(agency.give_job(agency.cedar, "Close the door."))
      == ["Tür zu.", "Deckel zu."]
  })
}

test "only a finished job is filed, once, and without the pairs that its client has" {
  play(() => {
    agency = agency_where_alder_bars_birch()
    expect file_job(agency.mia, agency.give_job(agency.alder, "Stop.")) fails e
      and e.kind is :invalid
    add_pair(agency.mia, agency.alder, "Stop.", "Halt.")
    number = finished_job(agency, agency.alder, "Stop.", "Halt.")
    expect file_job(agency.mia, number) == 0
    expect file_job(agency.mia, number) fails e and e.kind is :invalid
    expect agency.mia.send(Server.handover.send_back(standing(agency.mia, number), "")) fails e
      and e.kind is :invalid
  })
}

test "a competitor doesn't get a client's words by way of other jobs" {
  play(() => {
    agency = agency_where_alder_bars_birch()
    add_pair(agency.mia, agency.alder, "Fold the red lever down.", "Geheim")
    _ = file_job(
      agency.mia,
      finished_job(agency, agency.cedar, "Fold the red handle up.", "Zweite Hand"),
    )

    // This one is too far from Alder's sentence to match it, but it matches Cedar's copy.
    _ = file_job(
      agency.mia,
      finished_job(agency, agency.cedar, "Push that red handle up.", "Dritte Hand"),
    )
    _ = file_job(agency.mia, finished_job(agency, agency.cedar, "Enjoy your ride.", "Gute Fahrt"))

    expect agency.shown_targets(agency.give_job(agency.birch, "Fold the red handle up.")).is_empty()
    expect agency.shown_targets(agency.give_job(agency.birch, "Enjoy your ride.")) == ["Gute Fahrt"]
    expect agency.shown_targets(agency.give_job(agency.alder, "Fold the red handle up."))
      == ["Zweite Hand", "Geheim", "Dritte Hand"]
  })
}

test "a lender's terms outlast a correction, and the deletion of its own pair" {
  play(() => {
    agency = agency_where_alder_bars_birch()
    add_pair(agency.mia, agency.alder, "Stop.", "Geheim")
    lent = all_pairs(agency.mia)
    number = finished_job(agency, agency.cedar, "Stop.", "Geheim!")
    delete_pairs(agency.mia, lent)
    expect delete_client(agency.mia, agency.alder) fails e
      and e.message.contains("has lent to a job")

    _ = file_job(agency.mia, number)
    _ = agency.mia.send(correcting(all_pairs(agency.mia)[0], "Geheim."))

    next_job = agency.give_job(agency.cedar, "Stop.")
    expect agency.shown_targets(next_job) == ["Geheim."]
    set_terms(agency.mia, agency.alder, allows_reuse: false)
    expect agency.shown_targets(next_job).is_empty()
  })
}

test "a translation that a job has twice takes on the lenders of both" {
  play(() => {
    agency = agency_where_alder_bars_birch()
    number = agency.give_job(agency.cedar, "Stop. Stop.")
    (unaided, aided) = each((0, 1), (1, 0))
    translate(agency.jonas, number, unaided, "Geheim")
    add_pair(agency.mia, agency.alder, "Stop.", "Geheim")
    translate(agency.jonas, number, aided, "Geheim")
    finish_job(agency.jonas, number)
    expect file_job(agency.mia, number) == 1
    expect agency.shown_targets(agency.give_job(agency.birch, "Stop.")).is_empty()
  })
}

test "a client whose pair was never shown has no say in a translation" {
  play(() => {
    agency = agency_where_alder_bars_birch()
    add_pair(agency.mia, agency.birch, "Stop.", "Geheim")
    _ = file_job(agency.mia, finished_job(agency, agency.cedar, "Stop.", "Halt."))
    expect agency.shown_targets(agency.give_job(agency.alder, "Stop.")) == ["Halt."]
  })
}

test "nor has one whose pair was permitted, but wasn't among the closest three" {
  play(() => {
    agency = agency_where_alder_bars_birch()
    add_pair(agency.mia, agency.alder, "Close the door.", "Geheim")
    for target in ["a", "b", "c"] { add_pair(agency.mia, agency.cedar, "Close the lid.", target) }
    _ = file_job(agency.mia, finished_job(agency, agency.cedar, "Close the lid.", "Zu."))
    expect agency.shown_targets(agency.give_job(agency.birch, "Close the lid.")).has("Zu.")
  })
}

test "deleting a job takes its sentences with it, and so frees their lenders" {
  play(() => {
    agency = agency_where_alder_bars_birch()
    add_pair(agency.mia, agency.alder, "Stop.", "Geheim")
    number = finished_job(agency, agency.cedar, "Stop.", "Geheim!")
    delete_pairs(agency.mia, all_pairs(agency.mia))
    delete_job(agency.mia, number)
    delete_client(agency.mia, agency.alder)
  })
}

test "a job is filed whole or not at all, even if the server crashes or its disk fails" {
  set_time_limit(2m)
  play(() => {
    agency = agency_where_alder_bars_birch()
    number = finished_job(agency, agency.alder, "Stop.", "Halt.")
    filing = Server.handover.file(standing(agency.mia, number))
    same_call = agency.mia.with_header("idempotency-key", "filing")
    _ = simulate(() => same_call.post_call(filing))
    expect same_call.send(filing) == 1 and all_pairs(agency.mia).size == 1
  })
}
