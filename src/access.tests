import time
import server/access_test { Customer }
import server/scenarios { anonymous }
import server/two_worlds
import ../share/languages { usual_languages }
import ./account { signed_in }
import ./agency { agency_where_alder_bars_birch }
import ./assignments { assign_job }
import ./clients { add_private_client }
import ./handover { finish_job }
import ./jobs { add_job }
import ./main { play }
import ./memory { Entry, add_pair, all_pairs, delete_pairs }
import ./people { invited }
import ./work { first_draft, translate }

with scenarios

// This fails if a freelancer can see or change what's another's, or use what's only for managers.
// It finds each export by itself.
test "each route keeps freelancers apart" {
  set_time_limit(5m)
  access_test.run(play, set_up_freelancer, [
    :shared("/_calls/account/join"),
    :shared("/_calls/reset/*"),
  ])
}

// These list what a role may use after `except`, so that a route that's added later is refused too.
const not_for_freelancers = """
  /_calls/* except /_calls/work/* /_calls/handover/finish /_calls/account/* /_calls/reset/*
  /_calls/session /_calls/sign_out
  """

const only_for_admins = """
  /_calls/people/* except /_calls/people/list /_calls/people/invite /_calls/people/withdraw
  /_calls/people/set_disabled
  """

// This is called for each of two freelancers, on one server. Each has a client of their own, with a
// pair, an unfinished job and a finished one.
fn set_up_freelancer(name: Str) -> Customer {
  ((freelancer, id), admin) = (invited(name), signed_in("admin"))
  (signed_out, _) = invited("old-{name}")
  expect signed_out.post("/_calls/sign_out", "").status() == 204
  ((manager, _), (leaver, leaver_id)) =
    (invited("clerk-{name}", :manager), invited("left-{name}", :manager))

  client_id = add_private_client(admin, "Client of {name}")
  add_pair(admin, client_id, "Feed the {name} now.", "Füttere den {name} jetzt.")
  for is_finished in [true, false] {
    number = add_job(
      admin,
      client_id,
      "Feed the {name}.",
      title: "About the {name}",
      due: time.Date.parse("2027-04-01"),
    )
    assign_job(admin, number, id)
    translate(freelancer, number, 0, "Füttere den {name}.")
    if is_finished { finish_job(freelancer, number) }
  }

  Customer {
    people: [copy freelancer],
    staff: [copy admin, copy manager],
    staff_only: [
      "/_calls/assignments/*", "/_calls/clients/*", "/_calls/jobs/*", "/_calls/memory/*",
      "/_calls/people/*", "/_calls/handover/file", "/_calls/handover/send_back",
      "/_calls/handover/translated_text", "/_calls/quotes/*", "/_calls/reversing/*",
    ],
    refused: [
      (signed_out, "/_calls/account/profile /_calls/work/*"),
      (freelancer, not_for_freelancers),
      (manager, only_for_admins),
    ],
    leavers: [(leaver, admin.new_call(Server.people.set_disabled(leaver_id, true)))],
  }
}

// The tests below play a scene twice, changing only a secret. Then the freelancer makes every call
// that there is, and the test fails if any reply differs by a byte.

test "a freelancer can't tell whether the memory has a forbidden pair" {
  set_time_limit(5m)
  is_by_competitor = each(true, false)
  two_worlds.run(play, worlds => {
    agency = agency_where_alder_bars_birch()
    (lender, borrower) = if is_by_competitor {
      (agency.alder, agency.birch)
    } else {
      (agency.birch, agency.alder)
    }

    // There are more permitted matches than are shown, and the forbidden one would beat them all.
    for word in ["door", "gate", "box", "jar"] {
      add_pair(agency.mia, agency.cedar, "Close the {word}.", word)
    }

    earlier_job = agency.give_job(borrower, "Close the lid.")
    secret = Entry {
      client_id: lender,
      languages: usual_languages,
      source: "Close the lid.",
      target: "Deckel zu.",
    }

    _ = worlds.secretly(
      owner: agency.mia,
      outsiders: [copy agency.jonas, anonymous()],
      () => agency.mia.post_call(Server.memory.add(secret)),
    )

    for number in [earlier_job, agency.give_job(borrower, "Close the lid.")] {
      expect agency.jonas.send(Server.work.matches(number, 1))[0].count == 4
    }

    agency.jonas.send(first_draft(earlier_job, 0, "Zu."))
    finish_job(agency.jonas, earlier_job)
  })
}

test "a freelancer can't tell what a permitted pair says unless it resembles an unfinished job" {
  set_time_limit(5m)
  two_worlds.run(play, worlds => {
    agency = agency_where_alder_bars_birch()
    finished = agency.give_job(agency.cedar, "Close the lid.")
    translate(agency.jonas, finished, 0, "Zu.")
    finish_job(agency.jonas, finished)
    _ = agency.give_job(agency.cedar, "Enjoy your ride.")
    entry = Entry {
      client_id: agency.cedar,
      languages: usual_languages,
      source: "Close the lid.",
      target: "Deckel zu.",
    }

    _ = worlds.secretly(
      owner: agency.mia,
      outsiders: [copy agency.jonas, anonymous()],
      () => agency.mia.post_call(Server.memory.add(entry)),
    )
  })
}

test "only a manager can tell what a freelancer's email address is" {
  set_time_limit(5m)
  two_worlds.run(play, worlds => {
    (admin, (bo, _)) = (signed_in("admin"), invited("bo"))
    _ = worlds.secretly_either(
      owner: admin,
      outsiders: [copy bo, anonymous()],
      () => admin.post_call(Server.people.invite("Ann", "ann@example.com", :freelancer)),
      () => admin.post_call(Server.people.invite("Ann", "amy@example.com", :freelancer)),
    )

    // The test can't make up this call's arguments by itself.
    expect delete_pairs(bo, all_pairs(admin)) fails e and e.kind is :forbidden
  })
}
