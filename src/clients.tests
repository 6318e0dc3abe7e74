import test_tabs { css }
import server/scenarios
import ./account { signed_in }
import ./main { play }

with scenarios

test "a manager adds clients, which share nothing at first" with test_tabs {
  play(() => {
    tab = signed_in("admin").open_tab("/clients")
    expect tab.has_text(css("main"), "No clients yet")
    for name in ["Birch", "alder"] {
      tab.click("Add a client")
      tab.type("Name", name)
      tab.click("Add")
    }

    expect tab.texts(css("tbody td")) == ["alder", "Own jobs only", "Birch", "Own jobs only"]
  })
}

test "two clients can't have one name, however it's typed" {
  play(() => {
    mia = signed_in("admin")
    _ = mia.send(Server.clients.add("Café Nord"))
    expect mia.send(Server.clients.add(each("CAFÉ NORD", " Cafe\u{301} Nord "))) fails e
      and e.message == "Café Nord is already a client."
  })
}
