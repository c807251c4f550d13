// The frames around the screens.
import avatar { Avatar }
import icons { Icon }
import router
import widgets/menus
import widgets/toasts
import widgets/tooltips
import ../../src/account { Me }
import ../../src/areas { NamedArea }
import ../../src/queue
import ./clocks { ClockSetter }
import ./confirmations { Confirmer }
import ./dialogs/open_dialog { OpenDialog }
import ./sign_in { SignInAgain }
import ./words

// Goes around every screen.
pub view Layout(children: view()) {
  <title>"Tassello"</title>
  if Server.session_ended { <SignInAgain/> }

  // An invisible screen keeps its typing and its scroll position.
  <div class.signed-out={Server.session_ended}>children() <OpenDialog/></div>

  // The last title wins, and the screen's may be private.
  if Server.session_ended { <title>"Sign in again"</title> }
}

// Goes around the screens that need no account.
pub view Outside(children: view()) in Layout { <Entrance>children()</Entrance> }

pub view Entrance(children: view()) {
  <div class="entrance">
    <aside>
      <Brand/>
      <p class="motto">"The gentlest cleaning that works."</p>
      <div class="cleaning-strip" aria-hidden="true">
        for step in 0..5 { <span></span> }
      </div>
      <p>"Try it on a patch, inspect it together, and go no further than the paint allows."</p>
    </aside>
    <main class="stack">children()</main>
  </div>
}

// Goes around the screens for the lab's own people.
pub view Shell(children: view()) in Layout {
  live me = await Server.account.me()
  live waiting = await Server.queue.count()
  live section = router.segments().first() else "areas"

  task live { await Server.follow_changes() }

  <Confirmer/>
  <ClockSetter/>
  <div class="shell" class.starting={not confirmations.has_started}>
    <header>
      <Brand/>
      <nav>
        <NavLink to="/" icon={icons.frame} is_current={@section == "areas"}>"Areas"</NavLink>
        if @me.may_inspect {
          <NavLink to="/inspect" icon={icons.scan_eye} is_current={@section == "inspect"}>
            "Inspect"
            if @waiting > 0 { <span class="badge primary">"{@waiting}"</span> }
          </NavLink>
        }
        <NavLink to="/treatments" icon={icons.signature} is_current={@section == "treatments"}>
          "Treatments"
        </NavLink>
        <NavLink to="/methods" icon={icons.flask_conical} is_current={@section == "methods"}>
          "Methods"
        </NavLink>
        if @me.is_head {
          <NavLink to="/people" icon={icons.users} is_current={@section == "people"}>
            "People"
          </NavLink>
        }
      </nav>
      <AccountMenu me={@me}/>
    </header>
    <main class="flow">children()</main>
  </div>
  <toasts.ToastList/>
  <tooltips.Tooltips/>
}

view Brand() {
  <a class="brand" href="/"><span class="logo"></span>"Tassello"</a>
}

view NavLink(to: Href, icon: icons.Drawing, is_current: Bool, children: view()) {
  <a href={to} aria-current={if is_current { "page" }}>
    <Icon name={icon}/> children()
  </a>
}

view AccountMenu(me: Me) {
  <div class="row">
    <menus.Menu class="ghost who" aria-label="Your account">
      view label() {
        <Avatar name={me.name}/>
        <span class="wide-only">
          <strong>{me.name}</strong>
          <small>{words.role_title(me.role)}</small>
        </span>
      }
      <menus.MenuLink href="/account">"Name and password"</menus.MenuLink>
      <menus.MenuItem on.click={Server.sign_out("/")}>"Sign out"</menus.MenuItem>
    </menus.Menu>
  </div>
}

// Links back up from a screen that's inside an area.
pub view Trail(area: NamedArea) {
  <nav class="trail" aria-label="You are in">
    <a href="/">{area.details.painting}</a>
    <span aria-hidden="true">"›"</span>
    <a href="/areas/{area.id}">{area.details.name}</a>
  </nav>
}
