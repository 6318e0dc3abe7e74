import tasks
import test_tabs { css }
import time
import server/scenarios { TestClient, becomes_true, wait }
import ../share/languages { Language, Languages }
import ./agency { Agency, agency_where_alder_bars_birch }
import ./assignments { assign_job }
import ./jobs { add_job, standing, summary }
import ./main { play }
import ./memory { add_pair }
import ./page_steps { field_for }
import ./people
import ./work { first_draft, translate }

with scenarios

pub fn finish_job(freelancer: TestClient, number: Int) {
  freelancer.send(Server.handover.finish(standing(freelancer, number)))
}

// Adds a finished job to the memory, and returns how many pairs were new.
pub fn file_job(manager: TestClient, number: Int) -> Int {
  manager.send(Server.handover.file(standing(manager, number)))
}

// Has Jonas translate a job of one sentence and finish it. Returns its number.
pub fn finished_job(agency: Agency, client_id: Str, source: Str, target: Str) -> Int {
  number = agency.give_job(client_id, source)
  translate(agency.jonas, number, 0, target)
  finish_job(agency.jonas, number)
  number
}

test "a freelancer finishes a job, with the last thing that they typed" with test_tabs {
  play(() => {
    agency = agency_where_alder_bars_birch()
    number = agency.give_job(agency.alder, "Stop. Go.")
    tab = agency.jonas.open_tab("/jobs/{number}")
    tab.type(field_for(1), "Halt.")
    tab.click("Mark finished")
    expect becomes_true(5s, () => tab.has_text(css("body"), "Sentence 2 has no translation yet."))
    expect tab.is_focused(field_for(2))

    tab.type(field_for(2), "Los.")
    tab.click("Mark finished")
    wait(2s)
    tab.click("Finish")
    expect tab.address() == "/" and tab.has_text(css("#finished"), "Finished Mar 1, 2027")
    expect agency.mia.open_tab("/jobs/{number}").texts(css(".translation")) == ["Halt.", "Los."]
  })
}

test "the server doesn't finish a job that has a blank translation, or finish it for a manager" {
  play(() => {
    agency = agency_where_alder_bars_birch()
    number = agency.give_job(agency.alder, "Stop. Go.")
    translate(agency.jonas, number, 0, "Halt.")
    translate(agency.jonas, number, 1, each(" \u{a0}\n", "\u{200b}", " \u{2060}\u{200d}"))
    expect finish_job(agency.jonas, number) fails e
      and e.message == "Sentence 2 has no translation yet."
    translate(agency.jonas, number, 1, "Los.")
    expect finish_job(agency.mia, number) fails e and e.kind is :forbidden
  })
}

test "finishing closes a job's text and matches, even in a tab that was left open" with test_tabs {
  play(() => {
    agency = agency_where_alder_bars_birch()
    add_pair(agency.mia, agency.cedar, "Stop.", "Stopp.")
    number = agency.give_job(agency.alder, "Stop.")
    translate(agency.jonas, number, 0, "Halt.")
    tab = agency.jonas.open_tab("/jobs/{number}")
    expect tab.is_visible("Stopp.")

    finish_job(agency.jonas, number)
    expect becomes_true(2s, () => tab.has_text(css("main"), "You've finished this job"))
    expect not tab.is_visible("Stopp.")
    expect agency.shown_targets(number) fails e and e.kind is :forbidden
    expect agency.jonas.send(first_draft(number, 0, "Late.")) fails e and e.kind is :forbidden
    expect assign_job(agency.mia, number, none) fails e and e.message.contains("Send it back first")
  })
}

test "a job that's sent back opens again, and a late Finish doesn't close it" with test_tabs {
  play(() => {
    agency = agency_where_alder_bars_birch()
    add_pair(agency.mia, agency.cedar, "Stop.", "Stopp.")
    number = agency.give_job(agency.alder, "Stop.")
    translate(agency.jonas, number, 0, "Halt.")
    finishing = Server.handover.finish(standing(agency.jonas, number))
    agency.jonas.send(finishing)

    office = agency.mia.open_tab("/jobs/{number}")
    office.click("Send back")
    office.type("What needs another look?", "Be more polite.")
    office.click("Send it back")
    expect agency.jonas.send(finishing) fails e and e.code == "changed_elsewhere"
    again = Server.handover.send_back(standing(agency.mia, number), "")
    expect agency.mia.send(again) fails e and e.message == "Only a finished job can be sent back."

    tab = agency.jonas.open_tab("/")
    expect tab.is_visible("Sent back")
    tab.click("Manual")
    expect tab.has_text(css(".feedback"), "Be more polite.") and tab.is_visible("Stopp.")
  })
}

test "if a job is finished and taken away at the same moment, just one of those happens" {
  play(() => {
    agency = agency_where_alder_bars_birch()
    number = agency.give_job(agency.alder, "Stop.")
    translate(agency.jonas, number, 0, "Halt.")
    seen = standing(agency.mia, number)
    simulate(only: [], () => {
      replies = tasks.map_index(2, i => match i {
        0 => agency.jonas.post_call(Server.handover.finish(seen))
        else => agency.mia.post_call(Server.assignments.assign(seen, none))
      })

      expect replies.count(reply => reply.status() < 300) == 1
      expected: jobs.Status = if replies[0].status() < 300 { :finished } else { :unassigned }
      expect summary(agency.mia, number).status == expected
    })
  })
}

test "both lists say where each job stands, and only an unfinished one is overdue" with test_tabs {
  play(() => {
    agency = agency_where_alder_bars_birch()
    for (title, due) in [
      ("Done", "2027-02-01"), ("Undated", ""), ("Late", "2027-02-28"), ("Today", "2027-03-01"),
      ("Waiting", "2027-02-01"),
    ] {
      number = add_job(agency.mia, agency.alder, "Stop now.", title, time.Date.parse(due))
      if title != "Waiting" { assign_job(agency.mia, number, agency.jonas_id) }
    }

    translate(agency.jonas, 1, 0, "Halt.")
    finish_job(agency.jonas, 1)
    office = agency.mia.open_tab("/")
    expect office.texts(css("td .row-link")) == ["Waiting", "Today", "Late", "Undated", "Done"]
    expect office.texts(css("td .job-status"))
      == ["Unassigned", "In progress", "In progress", "In progress", "Finished"]
    expect office.texts(css("td .overdue")) == ["Feb 1, 2027, overdue", "Feb 28, 2027, overdue"]
    expect office.texts(css(".stats dt")) == ["Unassigned", "In progress", "To review", "Overdue"]
    expect office.texts(css(".stats dd")) == ["1", "3", "1", "2"]

    tab = agency.jonas.open_tab("/")
    expect tab.texts(css(".job-cards h2")) == ["Late", "Today", "Undated"]
    expect tab.count(css("#finished li")) == 1
  })
}

test "a manager downloads a finished translation, in the source's paragraphs" with test_tabs {
  play(() => {
    agency = agency_where_alder_bars_birch()
    number = agency.give_job(agency.alder, "Safety\nStop. Go.")
    for position, text in ["Sicherheit", "Halt. ", "Los."] {
      translate(agency.jonas, number, position, text)
    }

    expect agency.mia.send(Server.handover.translated_text(number)) fails e and e.kind is :invalid
    finish_job(agency.jonas, number)

    tab = agency.mia.open_tab("/jobs/{number}")
    tab.click("Download")
    expect tab.downloads().map(file => (file.name, file.text()))
      == [("Manual (German).txt", "Sicherheit\n\nHalt. Los.\n")]
  })
}

test "a download has no space between Japanese sentences, but has one between Korean ones" {
  (target, translations, download) = each(
    (Language.japanese, ["安全", "止まれ。", "進め。"], "安全\n\n止まれ。進め。\n"),
    (Language.korean, ["안전", "멈춰.", "가."], "안전\n\n멈춰. 가.\n"),
  )

  play(() => {
    agency = agency_where_alder_bars_birch()
    languages = Languages { source: :english, target }
    number = agency.give_job(agency.alder, "Safety\nStop. Go.", languages)
    for position, text in translations { translate(agency.jonas, number, position, text) }
    finish_job(agency.jonas, number)
    expect agency.mia.send(Server.handover.translated_text(number)) == download
  })
}

test "a freelancer who leaves or is promoted keeps only the jobs that they finished" {
  play(() => {
    agency = agency_where_alder_bars_birch()
    (done, in_hand) =
      (finished_job(agency, agency.alder, "Stop.", "Halt."), agency.give_job(agency.alder, "Go."))
    agency.mia.send(
      each(
        Server.people.set_disabled(agency.jonas_id, true),
        Server.people.set_role(agency.jonas_id, :manager),
      )
    )
    expect summary(agency.mia, in_hand).status == :unassigned
    expect summary(agency.mia, done).freelancer_name == "jonas"
    agency.mia.send(Server.handover.send_back(standing(agency.mia, done), ""))
    expect summary(agency.mia, done).status == :unassigned
  })
}

test "a finished job no longer counts as in hand, or as work for a competitor" {
  play(() => {
    agency = agency_where_alder_bars_birch()
    _ = finished_job(agency, agency.birch, "Stop.", "Halt.")
    asking = Server.assignments.freelancers(add_job(agency.mia, agency.alder, "Go."))
    expect agency.mia.send(asking).map(it => (it.job_count, it.rival_names.size)) == [(0, 0)]
  })
}
