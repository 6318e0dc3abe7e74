import test_tabs { css, role }
import server/scenarios { TestClient }
import ./account { signed_in }
import ./main { play }
import ./people { invited }

with scenarios

// Adds a client that allows reuse for all but `except`, and returns its id.
pub fn add_sharing_client(manager: TestClient, name: Str, except: List<Text> = []) -> Text {
  id = add_private_client(manager, name)
  set_terms(manager, id, allows_reuse: true, competitor_ids: except)
  id
}

pub fn add_private_client(manager: TestClient, name: Str) -> Text {
  manager.send(Server.clients.add(name))
}

pub fn set_terms(
  manager: TestClient,
  id: Str,
  allows_reuse: Bool,
  competitor_ids: List<Text> = [],
) {
  saved = shown(manager, id).details
  competitors = competitor_ids.map(it => Competitor { id: it })
  changed = Details { name: saved.name, allows_reuse, competitors }
  _ = manager.send(Server.clients.update(id, Edit.of(saved, changed)))
}

pub fn rename(manager: TestClient, id: Str, name: Str) {
  saved = shown(manager, id).details
  _ = manager.send(Server.clients.update(id, Edit.of(saved, Details { ..saved, name })))
}

pub fn delete_client(manager: TestClient, id: Str) {
  manager.send(Server.clients.delete(Seen.of(shown(manager, id))))
}

fn shown(manager: TestClient, id: Str) -> ShownClient {
  manager.send(Server.clients.overview(id)).client
}

test "a manager adds a client, which shares nothing at first, and deletes it" with test_tabs {
  play(() => {
    tab = signed_in("admin").open_tab("/clients")
    expect tab.has_text(css("main"), "No clients yet")
    tab.click("Add a client")
    tab.type("Name", "Alder")
    tab.click("Add")
    expect not tab.is_checked("Allows reuse for other clients")
    tab.click("Delete client")
    tab.click("Delete")
    expect tab.address() == "/clients" and tab.has_text(css("main"), "No clients yet")
  })
}

test "a manager records a client's terms, and sees who then lends to whom" with test_tabs {
  play(() => {
    mia = signed_in("admin")
    _ = (add_private_client(mia, "cedar"), add_sharing_client(mia, "Birch"))
    tab = mia.open_tab("/clients/{add_private_client(mia, "Alder")}")
    expect tab.has_text(css("#lends-to"), "No other client.")

    tab.click("Allows reuse for other clients")
    tab.type("Competitors who must never benefit", "bir")
    tab.click(role(:option, "Birch"))
    tab.click("Save terms")
    expect tab.texts(css("#lends-to li")) == ["cedar"]
    expect tab.texts(css("#borrows-from li")) == ["Birch"]

    tab.click("Clients")
    expect tab.texts(css("tbody td:nth-child(1)")) == ["Alder", "Birch", "cedar"]
    expect tab.texts(css("tbody td:nth-child(2)"))
      == ["Other clients too", "Other clients too", "Own jobs only"]
    expect tab.texts(css("tbody td:nth-child(3)")) == ["Birch", "", ""]
  })
}

test "two clients can't have one name, however it's typed" {
  play(() => {
    mia = signed_in("admin")
    _ = add_private_client(mia, "Café Nord")
    expect add_private_client(mia, each("CAFÉ NORD", " Cafe\u{301} Nord ")) fails e
      and e.message == "Café Nord is already a client."
  })
}

test "a form that's out of date can't undo another manager's restriction" {
  play(() => {
    (mia, (noor, _)) = (signed_in("admin"), invited("noor", :manager))
    (alder, birch) = (add_sharing_client(mia, "Alder"), add_private_client(mia, "Birch"))
    as_it_was = shown(mia, alder).details
    set_terms(noor, alder, allows_reuse: true, competitor_ids: [birch])

    renaming = Edit.of(as_it_was, Details { ..as_it_was, name: "Alder Ltd" })
    expect mia.send(Server.clients.update(alder, renaming)) fails e
      and e.code == "changed_elsewhere"
    expect shown(mia, alder).details.competitors == [Competitor { id: birch }]
  })
}

test "a competitor is another client, which then can't be deleted" {
  play(() => {
    mia = signed_in("admin")
    birch = add_private_client(mia, "Birch")
    alder = add_sharing_client(mia, "Alder", except: [copy birch])
    expect set_terms(mia, alder, true, [alder]) fails e and e.message.contains("its own competitor")
    expect set_terms(mia, alder, true, [birch, birch]) fails e and e.message.contains("only once")
    expect set_terms(mia, alder, true, ["nobody"]) fails e and e.message.contains("been deleted")
    expect delete_client(mia, birch) fails e and e.message.contains("named as a competitor")
  })
}
