// What the screens share.
import avatar { Avatar }
import icons { Icon }
import router
import widgets/dialog
import widgets/menus
import widgets/toasts
import ../../src/account { Me }
import ./sign_in { SignInAgain }

// Goes around every screen, including the sign-in form.
pub view Layout(children: view()) {
  <title>"Save Your Say"</title>
  if Server.session_ended { <SignInAgain/> }

  // An invisible screen keeps its typing and its scroll position.
  <div class.signed-out={Server.session_ended}>
    children()
    <dialog.ConfirmDialog/>
    <toasts.ToastList/>
  </div>

  // The last title wins, and the screen's may be private.
  if Server.session_ended { <title>"Sign in again"</title> }
}

// Goes around the screens that need an account.
pub view Shell(children: view()) in Layout {
  live me = await Server.account.me()

  // Shows what the rest of the club has done meanwhile.
  task live { await Server.follow_changes() }

  <div class="shell">
    <header>
      <a class="brand" href="/"><Logo/>"Save Your Say"</a>
      <Navigation/>
      <AccountMenu me={@me}/>
    </header>
    children()
  </div>
}

// Goes around a secretary's forms. The server would refuse them from anyone else.
pub view SecretaryOnly(children: view()) in Shell {
  live me = await Server.account.me()

  <main class="flow narrow">
    if @me.is_secretary { children() } else { <h1>"Only a secretary can do that."</h1> }
  </main>
}

view Navigation() {
  live section = router.segments().first() else ""

  <nav>
    <a href="/" aria-current={if @section == "" { "page" }}>
      <Icon name={icons.vote}/>"Vote"
    </a>
    <a href="/decisions" aria-current={if @section == "decisions" { "page" }}>
      <Icon name={icons.gavel}/>"Decisions"
    </a>
    <a href="/turnarounds" aria-current={if @section == "turnarounds" { "page" }}>
      <Icon name={icons.scale}/>"Turnarounds"
    </a>
    <a href="/members" aria-current={if @section == "members" { "page" }}>
      <Icon name={icons.users}/>"Members"
    </a>
  </nav>
}

view AccountMenu(me: Me) {
  <menus.Menu aria-label="Account menu" class="ghost">
    view label() {
      <Avatar name={me.name}/> <span class="wide-only own-name">{me.name}</span> <Icon
        name={icons.chevron_down}
      />
    }
    <menus.MenuLink href="/account">"Your account"</menus.MenuLink>
    if me.is_secretary {
      <menus.MenuLink href="/settings">"Club settings"</menus.MenuLink>
    }
    <menus.MenuItem on.click={Server.sign_out("/")}>"Sign out"</menus.MenuItem>
  </menus.Menu>
}

pub view Logo() {
  <span class="token" aria-hidden="true"><Icon name={icons.star}/></span>
}

// An input and its label. If what's typed is refused, Stet puts the reason after the label, inside
// the div.
pub view Field(label: Str, hint: Str = "", ...input) {
  <div>
    <label>{label} <input .../></label>
    if not hint.is_empty() { <small class="hint">{hint}</small> }
  </div>
}
