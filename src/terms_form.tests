// The form for a client's terms saves what it shows.
import test_tabs { BrowserTab, css, role }
import server/scenarios { wait }
import ./agency { Agency, agency_where_alder_bars_cedar, red, rot }
import ./clients { add_private_client, rename, set_terms }
import ./main { play }
import ./memory { add_pair }
import ./page_steps { pause_and_click }
import ./people { invited }

with scenarios

const reuse = "Allows reuse for other clients"
const picker = "Competitors who must never benefit"
const pick_or_clear = "Pick this name from the list, or clear it."

// Elm shares nothing, and has the red pair. Returns its id.
fn add_elm(agency: Agency) -> Text {
  elm = add_private_client(agency.mia, "Elm")
  add_pair(agency.mia, elm, red, rot)
  elm
}

// Whether Elm allows reuse, and whom it names.
fn saved_terms(agency: Agency) -> (Bool, List<Text>) {
  elm = agency.mia.send(Server.clients.list()).first_where(it => it.name.starts_with("Elm"))
    else panic("it has gone")
  (elm.allows_reuse, copy elm.competitor_names)
}

fn has_red_match(agency: Agency, client_id: Str) -> Bool {
  agency.shown_targets(agency.give_job(client_id, red)) == [rot]
}

fn pick(tab: BrowserTab, name: Str) {
  tab.type(picker, name)
  tab.click(role(:option, name))
}

test "terms aren't saved while a competitor is typed but not picked" with test_tabs {
  play(() => {
    agency = agency_where_alder_bars_cedar()
    tab = agency.mia.open_tab("/clients/{add_elm(agency)}")
    tab.click(reuse)
    typed = each("Cedar", "Nobody Inc")
    tab.type(picker, typed)
    if each(false, true) { tab.press("tab") }
    pause_and_click(tab, "Save terms")
    expect saved_terms(agency) == (false, [])
    expect tab.texts(css("form .field-error")) == [pick_or_clear]
    expect tab.is_checked(reuse) and tab.value(picker) == typed
    expect not tab.is_visible("The terms are saved.")

    pick(tab, "Cedar")
    expect not tab.is_visible(pick_or_clear)
    pause_and_click(tab, "Save terms")
    expect has_red_match(agency, agency.birch) and not has_red_match(agency, agency.cedar)
  })
}

// The form asks beside each field in question, of which the name is the first.
fn keep_mine_if_asked(tab: BrowserTab) {
  for buttons in ["form > div:first-of-type button", "form button"] {
    keep_mine = css(buttons, text: "Keep mine")
    if tab.is_visible(keep_mine) { tab.press_in(keep_mine, "enter") }
  }
}

test "another manager's competitor is shown, and stays unless it's then removed" with test_tabs {
  play(() => {
    (agency, (noor, _)) = (agency_where_alder_bars_cedar(), invited("noor", :manager))
    address = "/clients/{add_elm(agency)}"
    (first, second) = (agency.mia.open_tab(address), noor.open_tab(address))
    first.click(reuse)
    pick(first, "Birch")
    pick(second, "Cedar")
    pause_and_click(second, "Save terms")
    pause_and_click(first, "Save terms")
    expect saved_terms(agency) == (false, ["Cedar"])
    expect first.is_visible("Remove: Cedar")
    expect first.is_visible("Named since you opened this: Cedar.")

    keep_mine_if_asked(first)
    removes_it = each(false, true)
    if removes_it { first.click("Remove: Cedar") }
    pause_and_click(first, "Save terms")
    expect saved_terms(agency) == (true, if removes_it { ["Birch"] } else { ["Birch", "Cedar"] })
    expect not first.has_text(css("form"), "Named since")
    expect not has_red_match(agency, agency.birch)
    expect has_red_match(agency, agency.cedar) == removes_it
  })
}

// ## Whatever she does with the form

type Rival = birch | cedar

fn Rival.label(self) -> Str {
  if self is :birch { "Birch" } else { "Cedar" }
}

table Typed | text: Str {
  nothing   | ""
  spaces    | " \u{a0}"
  name      | "Cedar"
  part      | " bir"
  stranger  | "Nobody Inc"
}

table Key | pressed: Str {
  tab     | "tab"
  escape  | "escape"
  down    | "down"
}

type Step = switch_reuse | enter(Typed) | press(Key) | pick(Rival) | remove(Rival) | save | reload
type Steps = List<Step> where it.size <= 8

fn shown_terms(tab: BrowserTab) -> (Bool, List<Text>) {
  shown = Rival.all.filter(rival => tab.is_visible("Remove: {rival.label()}"))
  (tab.is_checked(reuse), shown.map(rival => Text(rival.label())))
}

fn set_named(tab: BrowserTab, rival: Rival, is_named: Bool) {
  if shown_terms(tab).1.has(rival.label()) == is_named { return }
  if not is_named { return tab.press_in("Remove: {rival.label()}", "enter") }
  tab.type(picker, rival.label())
  tab.press("enter")
}

// A save stores all that the form shows, or else it stores nothing and says so.
fn check_save(agency: Agency, tab: BrowserTab) {
  wait(1s)
  (before, shown, typed) = (saved_terms(agency), shown_terms(tab), tab.value(picker))
  tab.press_in("Save terms", "enter")
  if typed.is_blank() {
    expect saved_terms(agency) == shown
  } else {
    expect saved_terms(agency) == before and tab.is_visible(pick_or_clear)
    expect shown_terms(tab) == shown and tab.value(picker) == typed
  }
}

test "the terms that are saved are those that the form shows" (steps: Steps) with test_tabs {
  set_time_limit(2m)
  play(() => {
    agency = agency_where_alder_bars_cedar()
    tab = agency.mia.open_tab("/clients/{add_private_client(agency.mia, "Elm")}")
    for step in steps + [:save] {
      match step {
        :switch_reuse => tab.press_in(reuse, "space")
        :enter(typed) => tab.type(picker, typed.text)
        :press(key) => tab.press_in(picker, key.pressed)
        :pick(rival) => set_named(tab, rival, true)
        :remove(rival) => set_named(tab, rival, false)
        :save => check_save(agency, tab)
        :reload => tab.reload()
      }
    }
  })
}

// ## Whatever two managers do

// Whether a rival is named when she opens the form, and who then changes that.
data Story { starts_named: Bool, she_changes: Bool, other_changes: Bool }

fn Story.after_other(self) -> Bool { @starts_named != @other_changes }

fn Story.after_both(self) -> Bool { @starts_named != (@she_changes or @other_changes) }

// If they both rename the client, the form has to ask her. If the other's save overtakes hers, it's
// the server that refuses.
fn check_two_managers(stories: [Story; 2], both_rename: Bool, is_overtaken: Bool) {
  (agency, (noor, _)) = (agency_where_alder_bars_cedar(), invited("noor", :manager))
  (elm, ids) = (add_private_client(agency.mia, "Elm"), [copy agency.birch, copy agency.cedar])
  starting = Rival.all.filter(it => stories[Int(it)].starts_named)
  set_terms(noor, elm, false, starting.map(it => copy ids[Int(it)]))

  tab = agency.mia.open_tab("/clients/{elm}")
  tab.press_in(reuse, "space")
  if both_rename { tab.type("Name", "Elm Ltd") }
  for rival in Rival.all {
    story = stories[Int(rival)]
    set_named(tab, rival, story.starts_named != story.she_changes)
  }

  if is_overtaken {
    tab.set_network(:late_request(1s))
    tab.press_in("Save terms", "enter")
  }

  theirs = Rival.all.filter(it => stories[Int(it)].after_other())
  set_terms(noor, elm, false, theirs.map(it => copy ids[Int(it)]))
  if both_rename { rename(noor, elm, "Elm Inc") }
  wait(5s)
  for _ in 0..2 {
    keep_mine_if_asked(tab)
    tab.press_in("Save terms", "enter")
    wait(1s)
  }

  named = Rival.all.filter(it => stories[Int(it)].after_both()).map(it => Text(it.label()))
  expect saved_terms(agency) == (true, named) and shown_terms(tab) == (true, named)
}

test "a competitor is named or removed only by a manager who chose to" (
  stories: [Story; 2],
  both_rename: Bool,
  is_overtaken: Bool,
) with test_tabs {
  set_time_limit(2m)
  play(() => check_two_managers(stories, both_rename, is_overtaken))
}

test "keeping her own name for the client doesn't drop the other's competitor" with test_tabs {
  hers = Story { starts_named: each(false, true), she_changes: true, other_changes: false }
  theirs = Story { starts_named: false, she_changes: false, other_changes: true }
  play(() => check_two_managers([hers, theirs], both_rename: true, is_overtaken: each(false, true)))
}
