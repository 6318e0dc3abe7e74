// README.md's first job, step by step. Change the two together.
import test_tabs { BrowserTab, css, open_tab, role }
import server/scenarios { becomes_true, checkpoint, wait }
import ./account { mailed_code, sign_in_by_form }
import ./agency { blau, blue, red, rot }
import ./main { play }
import ./page_steps { field_for, pause_and_click }

with scenarios

fn add_client(tab: BrowserTab, name: Str) {
  tab.click("Clients")
  tab.click("Add a client")
  tab.type("Name", name)
  tab.click("Add")
}

test "the first job goes as README.md says" with test_tabs {
  set_time_limit(2m)
  play(() => {
    office = open_tab("/")
    sign_in_by_form(office, "admin", "a-password")

    add_client(office, "Alder")
    office.click("Allows reuse for other clients")
    office.click("Save terms")
    expect office.is_visible("The terms are saved.")
    add_client(office, "Birch")
    expect office.texts(css("#borrows-from li")) == ["Alder"]

    office.click("Memory")
    office.click("Add a pair")
    office.type(css("dialog select", showing: "Choose a client"), "Alder")
    office.type(role(:field, "Sentence"), red)
    office.type(role(:field, "Translation"), rot)
    office.click("Add to memory")
    expect office.is_visible("1 pair added")
    office.click("Close")

    since = checkpoint()
    office.click("People")
    office.click("Invite someone")
    office.type("Their name", "Jonas")
    office.type("Their email", "jonas@example.com")
    office.click("Invite")

    desk = open_tab("/reset#{mailed_code("jonas", since)}", browser: "private")
    desk.type("Password", "another-long-password")
    desk.click("Set password")
    desk.click("Sign in with it")
    sign_in_by_form(desk, "jonas", "another-long-password")
    expect desk.has_text(css("main"), "You have nothing to translate.")

    office.click("Jobs")
    office.click("New job")
    office.type("Client", "Birch")
    office.type("Title", "Valve manual")
    office.type("Text to translate", blue)
    office.click("Create job")
    office.click("Assign")
    office.click("Assign to Jonas")
    expect office.is_visible("Jonas is translating this.")

    wait(2s)
    desk.click("Valve manual")
    expect desk.texts(css("del")) == ["red"] and desk.texts(css("ins")) == ["blue"]
    expect desk.is_visible("1 word to change") and desk.is_visible("Lent by another client")
    expect not desk.received_text().contains("Alder")

    desk.click("Use match 1 for sentence 1")
    desk.type(field_for(1), blau)
    desk.click("Mark finished")
    expect becomes_true(5s, () => desk.is_visible("Finish"))
    desk.click("Finish")
    expect desk.is_visible("The job is finished. Thank you!")

    wait(2s)
    office.click("Add to memory")
    office.click("Add them")
    expect office.is_visible("1 new pair added.")
    office.click("Memory")
    expect office.texts(css(".lenders")) == ["Also on the terms of Alder"]

    office.click("Clients")
    office.click("Alder")
    office.type("Competitors who must never benefit", "Birch")
    office.click(role(:option, "Birch"))
    pause_and_click(office, "Save terms")
    office.click("Jobs")
    office.click("Valve manual")
    expect office.is_visible("No matches")
  })
}
