// What the screens share.
import avatar { Avatar }
import icons { Icon }
import router
import widgets/dialog
import widgets/menus
import widgets/toasts
import widgets/tooltips
import ../../src/account
import ../../src/officers { Officer }
import ./sign_in { SignInAgain }

// Goes around every screen, including the sign-in form.
pub view Layout(children: view()) {
  <title>"Days on Each Desk"</title>
  if Server.session_ended { <SignInAgain/> }

  // An invisible screen keeps its typing and its scroll position.
  <div class.signed-out={Server.session_ended}>children()</div>
  <dialog.ConfirmDialog/>
  <toasts.ToastList/>
  <tooltips.Tooltips/>

  // The last title wins, and the screen's may be private.
  if Server.session_ended { <title>"Sign in again"</title> }
}

// Goes around the screens that a visitor can open.
pub view Lobby(children: view()) in Layout { <main class="flow narrow">children()</main> }

// Goes around the screens that need an account.
pub view Shell(children: view()) in Layout {
  live me = await Server.account.me()

  task live { await Server.follow_changes() }

  // Days go up at midnight, when nothing is saved, so a screen that's left open has to ask.
  task count_new_days {
    loop {
      await sleep(5m)
      Server.refresh()
    }
  }

  <div class="shell side">
    <header>
      <a class="brand" href="/"><Icon name={icons.folder_clock}/>"Days on Each Desk"</a>
      <nav>
        <a href="/" aria-current={current("")}><Icon name={icons.inbox}/>"My tray"</a>
        <a href="/files" aria-current={current("files")}>
          <Icon name={icons.book_open_text}/>"Register"
        </a>
        if @me.duties.has(:keep_register) {
          <a href="/open" aria-current={current("open")}>
            <Icon name={icons.folder_plus}/>"Open a file"
          </a>
        }
        if @me.duties.has(:oversee) {
          <a href="/overview" aria-current={current("overview")}>
            <Icon name={icons.gauge}/>"Overview"
          </a>
          <a href="/bouncing" aria-current={current("bouncing")}>
            <Icon name={icons.arrow_right_left}/>"Bouncing"
          </a>
          <a href="/leave" aria-current={current("leave")}>
            <Icon name={icons.calendar_days}/>"Leave"
          </a>
          <a href="/people" aria-current={current("people")}><Icon name={icons.users}/>"People"</a>
        }
      </nav>
      <UserMenu officer={@me.officer}/>
    </header>
    <main class="flow">children()</main>
  </div>
}

fn current(section: Str) -> Literal? {
  if (router.segments().first() else "") == section { "page" } else { none }
}

view UserMenu(officer: Officer) {
  <div class="row">
    <menus.Menu class="ghost user-menu" aria-label="Your account">
      view label() {
        <Avatar name={officer.name}/>
        <span class="wide-only">
          <span class="two-lines">{officer.name}<small>{officer.post}</small></span>
        </span>
      }
      <menus.MenuLink href="/account">"Change password"</menus.MenuLink>
      <menus.MenuItem on.click={Server.sign_out("/")}>"Sign out"</menus.MenuItem>
    </menus.Menu>
  </div>
}

// An input and its label. If what's typed is refused, Stet puts the reason after the label, inside
// the div.
pub view Field(label: Str, ...input) {<div><label>{label} <input .../></label></div>}

// Marks a file that has been in transit for longer than the desk limit.
pub view LateBadge() { <span class="badge danger">"Late"</span> }

// Marks a leave whose stand-in has left.
pub view NeedsStandInBadge() { <span class="badge danger">"Needs a stand-in"</span> }
