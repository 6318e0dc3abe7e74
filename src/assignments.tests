import test_tabs { css }
import server/scenarios { TestClient, becomes_true }
import ./account { signed_in }
import ./clients { add_private_client, add_sharing_client }
import ./jobs { add_job, standing, summary }
import ./main { play }
import ./people { invited }
import ./roles { Role }

with scenarios

pub fn assign_job(manager: TestClient, number: Int, freelancer_id: Text?) {
  manager.send(Server.assignments.assign(standing(manager, number), freelancer_id))
}

test "a job shows up for its freelancer alone, and goes when it's reassigned" with test_tabs {
  play(() => {
    (mia, (jonas, _), (lena, _)) = (signed_in("admin"), invited("jonas"), invited("lena"))
    office = mia.open_tab("/jobs/{add_job(mia, add_private_client(mia, "Alder"), "Stop.")}")
    (his, hers) = (jonas.open_tab("/"), lena.open_tab("/"))
    office.click("Assign")
    office.click("Assign to jonas")
    expect becomes_true(2s, () => his.is_visible("Manual")) and not hers.is_visible("Manual")

    office.click("Reassign")
    office.click("Assign to lena")
    expect becomes_true(2s, () => hers.is_visible("Manual") and not his.is_visible("Manual"))
    expect his.has_text(css("main"), "You have nothing to translate.")
  })
}

test "a manager is warned of a freelancer who is working for a competitor" with test_tabs {
  play(() => {
    (mia, (_, jonas), (_, lena)) = (signed_in("admin"), invited("jonas"), invited("lena"))
    birch = add_private_client(mia, "Birch")
    alder = add_sharing_client(mia, "Alder", except: [copy birch])
    for _ in 0..2 { assign_job(mia, add_job(mia, birch, "Stop."), jonas) }
    assign_job(mia, add_job(mia, alder, "Stop."), lena)

    tab = mia.open_tab("/jobs/{add_job(mia, alder, "Go.")}")
    tab.click("Assign")
    expect tab.texts(css("dialog small"))
      == ["2 jobs in hand", "Also working for Birch, in competition with Alder", "1 job in hand"]

    // It doesn't matter which of the two named the other.
    expect mia.send(Server.assignments.freelancers(1)).map(it => it.rival_names.join(""))
      == ["", "Alder"]
  })
}

test "only a freelancer who can sign in gets a job" {
  play(() => {
    (mia, (_, jonas), (_, noor)) = (signed_in("admin"), invited("jonas"), invited("noor", :manager))
    number = add_job(mia, add_private_client(mia, "Alder"), "Stop.")
    mia.send(Server.people.set_disabled(jonas, true))
    for id in [jonas, noor, "nobody"] {
      expect assign_job(mia, number, id) fails e and e.message.contains("no longer one of")
    }

    expect mia.send(Server.assignments.freelancers(number)).is_empty()
  })
}

test "of two managers who assign a job from the same screen, the second is refused" {
  play(() => {
    (mia, (noor, _)) = (signed_in("admin"), invited("noor", :manager))
    ((_, jonas), (_, lena)) = (invited("jonas"), invited("lena"))
    seen = standing(mia, add_job(mia, add_private_client(mia, "Alder"), "Stop."))
    mia.send(Server.assignments.assign(seen, jonas))
    expect noor.send(Server.assignments.assign(seen, lena)) fails e
      and e.code == "changed_elsewhere"
  })
}

test "withdrawing an invitation frees the jobs that were waiting for it" {
  play(() => {
    mia = signed_in("admin")
    number = add_job(mia, add_private_client(mia, "Alder"), "Stop.")
    mia.send(Server.people.invite("Jonas", "jonas@example.com", :freelancer))
    jonas = copy mia.send(Server.assignments.freelancers(number))[0].id
    assign_job(mia, number, jonas)
    mia.send(Server.people.withdraw(jonas))
    expect summary(mia, number).freelancer_id is none
  })
}

test "someone who is invited again as a manager loses the jobs that were waiting for them" {
  play(() => {
    mia = signed_in("admin")
    number = add_job(mia, add_private_client(mia, "Alder"), "Stop.")
    mia.send(Server.people.invite("Jonas", "jonas@example.com", :freelancer))
    assign_job(mia, number, mia.send(Server.assignments.freelancers(number))[0].id)
    mia.send(Server.people.invite("Jonas", "jonas@example.com", :manager))
    expect summary(mia, number).status == :unassigned
  })
}

// All that a manager can do to one person. A step that's refused changes nothing.
type Step = invite(Role) | set_role(Role) | set_disabled(Bool) | withdraw

fn any_step() -> Step {
  match each(0..4) {
    0 => :invite(Role.all[each(0..3)])
    1 => :set_role(Role.all[each(0..3)])
    2 => :set_disabled(each(true, false))
    else => :withdraw
  }
}

test "an unfinished job stays with someone just as long as they can take jobs" {
  set_time_limit(2m)
  steps = [Step.invite(:freelancer), any_step(), any_step()]
  play(() => {
    mia = signed_in("admin")
    number = add_job(mia, add_private_client(mia, "Alder"), "Stop.")
    available = Server.assignments.freelancers(number)
    var id = ""
    for step in steps {
      was_assigned = summary(mia, number).freelancer_id is not none
      _ = mia.post_call(match step {
        :invite(role) => Server.people.invite("Jonas", "jonas@example.com", role)
        :set_role(role) => Server.people.set_role(id, role)
        :set_disabled(is_disabled) => Server.people.set_disabled(id, is_disabled)
        :withdraw => Server.people.withdraw(id)
      })

      jonas = mia.send(available).first()?.id
      expect summary(mia, number).freelancer_id == if was_assigned { jonas } else { none }
      if jonas is some(found) {
        id = found
        assign_job(mia, number, id)
      }
    }
  })
}
