// The frames that go around the screens.
import avatar { Avatar }
import icons { Icon }
import router
import widgets/dialog
import widgets/menus
import widgets/toasts
import ../../src/account
import ./sign_in { SignInAgain }

// Goes around every screen.
pub view Layout(children: view()) {
  <title>"Loanword"</title>
  if Server.session_ended { <SignInAgain/> }

  // An invisible screen keeps its typing and its scroll position.
  <div class.signed-out={Server.session_ended}>
    children()
    <dialog.ConfirmDialog/>
    <toasts.ToastList/>
  </div>

  // The last title wins, and the screen's may be private.
  if Server.session_ended { <title>"Sign in again"</title> }
}

// Goes around the screens of someone who is signed in.
pub view Shell(children: view()) in Layout {
  live me = await Server.account.profile()

  // Among other things, this takes a match off the screen as soon as its client forbids it.
  task live { await Server.follow_changes() }

  <div class="shell">
    <header>
      <a class="brand" href="/"><Icon name={icons.languages}/>"Loanword"</a>
      if @me.is_manager { <ManagerLinks/> }
      <menus.Menu class="ghost end" aria-label="Your account">
        view label() {
          <Avatar name={@me.name}/> <span class="wide-only">{@me.name}</span>
        }
        <menus.MenuLink href="/account">"Change password"</menus.MenuLink>
        <menus.MenuItem on.click={Server.sign_out("/")}>"Sign out"</menus.MenuItem>
      </menus.Menu>
    </header>
    <main class="flow">children()</main>
  </div>
}

view ManagerLinks() {
  live section = Text(router.segments().first() else "jobs")

  <nav>
    <a href="/" aria-current={if @section is "jobs" | "new-job" { "page" }}>
      <Icon name={icons.file_text}/>"Jobs"
    </a>
    <a href="/memory" aria-current={if @section == "memory" { "page" }}>
      <Icon name={icons.library}/>"Memory"
    </a>
    <a href="/clients" aria-current={if @section == "clients" { "page" }}>
      <Icon name={icons.building}/>"Clients"
    </a>
    <a href="/people" aria-current={if @section == "people" { "page" }}>
      <Icon name={icons.users}/>"People"
    </a>
  </nav>
}

// Goes around the forms of someone who isn't signed in.
pub view Entrance(children: view()) {
  <main class="entrance">
    <div class="pitch">
      <p class="wordmark"><Icon name={icons.languages}/>"Loanword"</p>
      <p>"Past translations, lent one sentence at a time, and only on each client's terms."</p>
    </div>
    <div class="stack">children()</div>
  </main>
}

pub view EntranceLayout(children: view()) in Layout { <Entrance>children()</Entrance> }

// An input and its label. If what's typed is refused, Stet puts the reason after the label, inside
// the div.
pub view Field(label: Str, ...input) {<div><label>{label} <input .../></label></div>}
