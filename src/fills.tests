import tasks
import server/scenarios { kill, start }
import ./agency { Agency, manual, oel, oil, open_valve_agency, red, rot }
import ./assignments { assign_job }
import ./clients { add_sharing_client }
import ./jobs { standing, summary }
import ./main { play }
import ./memory { add_pair }
import ./people { invited }
import ./work { first_draft, translate }

with scenarios

// Has Jonas fill a job. Returns how many sentences changed, and how many have matches that
// disagree.
pub fn fill(agency: Agency, number: Int) -> (Int, Int) {
  outcome = agency.jonas.send(Server.work.fill_known(number))
  (outcome.changed, outcome.disputed)
}

// The translations on a job's first page, with "? " before each that's still to check.
pub fn marked(agency: Agency, number: Int) -> List<Text> {
  rows = agency.mia.send(Server.work.sheet(number, 1)).rows
  rows.map(row => "{if row.is_to_check { "? " } else { "" }}{row.translation.text}")
}

const gloves = "Schutzhandschuhe tragen."
const erst = "Erst das rote Ventil schließen."

test "a fill takes only what the job may use, and only its freelancer can ask for one" {
  play(() => {
    (agency, (lena, _)) = (open_valve_agency(), invited("lena"))
    number = agency.give_job(agency.cedar, manual)
    expect agency.mia.send(Server.work.fill_known(number)) fails e and e.kind is :forbidden
    expect lena.send(Server.work.fill_known(number)) fails e and e.kind is :not_found
    expect fill(agency, number) == (1, 0)
    expect marked(agency, number) == ["", "", "? {oel}", "", "", ""]
  })
}

test "a repeat gets what was typed, and the marks outlast a restart and a reassignment" {
  play(() => {
    (agency, (_, lena_id)) = (open_valve_agency(), invited("lena"))
    number = agency.give_job(agency.birch, manual)
    expect fill(agency, number) == (3, 0)
    expect marked(agency, number) == ["", "? {rot}", "? {oel}", "", "", "? {rot}"]

    translate(agency.jonas, number, 0, gloves)
    translate(agency.jonas, number, 4, "Rotes Ventil zu!")
    translate(agency.jonas, number, 1, erst)
    expect fill(agency, number) == (2, 0)
    kill()
    start([])
    assign_job(agency.mia, number, lena_id)
    expect marked(agency, number)
      == [gloves, erst, "? {oel}", "? {gloves}", "Rotes Ventil zu!", "? {erst}"]
    expect summary(agency.mia, number).to_check_count == 3
    agency.mia.send(Server.jobs.delete(standing(agency.mia, number)))
  })
}

test "a repeat follows the lowest-numbered translation, even one that comes after it" {
  play(() => {
    agency = open_valve_agency()
    number = agency.give_job(agency.birch, "Go.\nGo.\nGo.\nGo.\ngo.\n***\n***")
    for (position, text) in [(3, "Vier."), (2, "Drei."), (1, " \u{200b}"), (6, "* * *")] {
      translate(agency.jonas, number, position, text)
    }

    expect fill(agency, number) == (3, 0)
    expect marked(agency, number)
      == ["? Drei.", "? Drei.", "Drei.", "Vier.", "", "? * * *", "* * *"]

    // With nothing to fill them from, they're left as they are, and aren't originals themselves.
    for position in [0, 2, 3] { translate(agency.jonas, number, position, "") }
    expect fill(agency, number) == (0, 0)
    expect marked(agency, number)[..4] == ["", "? Drei.", "", ""]
  })
}

test "matches that disagree fill nothing, unless one is forbidden or the client has its own" {
  play(() => {
    (agency, zuerst) = (open_valve_agency(), "Das rote Ventil zuerst schließen.")
    add_pair(agency.mia, add_sharing_client(agency.mia, "Dogwood"), red, zuerst)
    (birchs, cedars) =
      (agency.give_job(agency.birch, manual), agency.give_job(agency.cedar, manual))
    expect fill(agency, birchs) == (1, 2)
    expect marked(agency, birchs) == ["", "", "? {oel}", "", "", ""]
    expect fill(agency, cedars) == (3, 0)
    expect marked(agency, cedars) == ["", "? {zuerst}", "? {oel}", "", "", "? {zuerst}"]

    add_pair(agency.mia, agency.birch, red, "Rotes Ventil zuerst zu.")
    expect fill(agency, birchs) == (2, 0)
    expect [1, 5].all(at => marked(agency, birchs)[at] == "? Rotes Ventil zuerst zu.")
    expect fill(agency, cedars) == (0, 2) and marked(agency, cedars)[1] == "? {zuerst}"
  })
}

test "any save checks a fill, even one that keeps its text or clears it" {
  play(() => {
    agency = open_valve_agency()
    number = agency.give_job(agency.birch, oil)
    _ = fill(agency, number)
    text = each(oel, "", "Öl.")
    translate(agency.jonas, number, 0, text)
    expect marked(agency, number) == [text]
  })
}

test "typing wins over a fill even if another device has cleared the sentence meanwhile" {
  play(() => {
    agency = open_valve_agency()
    number = agency.give_job(agency.birch, oil)
    for text in ["Öl", ""] { translate(agency.jonas, number, 0, text) }
    _ = fill(agency, number)
    agency.jonas.send(first_draft(number, 0, "Öl prüfen."))
    expect marked(agency, number) == ["Öl prüfen."]
  })
}

test "an old edit that comes twice doesn't undo a fill" {
  play(() => {
    agency = open_valve_agency()
    number = agency.give_job(agency.birch, oil)
    agency.jonas.send(first_draft(number, 0, " "))
    _ = fill(agency, number)
    agency.jonas.send(first_draft(number, 0, " "))
    expect marked(agency, number) == ["? {oel}"]
  })
}

test "typing wins if it comes at the same moment as a fill" {
  play(() => {
    agency = open_valve_agency()
    number = agency.give_job(agency.birch, oil)
    simulate(only: [], () => {
      replies = tasks.map_index(2, i => match i {
        0 => agency.jonas.post_call(Server.work.fill_known(number))
        else => agency.jonas.post_call(first_draft(number, 0, "Öl prüfen."))
      })

      expect replies.all(reply => reply.status() < 300)
      expect marked(agency, number) == ["Öl prüfen."]
    })
  })
}
