// What the screens share.
import avatar { Avatar }
import icons { Icon }
import router
import tab
import widgets/dialog
import widgets/menus
import widgets/toasts
import ../../src/account
import ../../src/sample
import ./sample_notice { SampleNotice }
import ./server_clock
import ./sign_in { SignInAgain }

// Goes around every screen.
pub view Layout(children: view()) {
  <title>"Which Field Dries First"</title>
  if Server.session_ended { <SignInAgain/> }

  // An invisible screen keeps its typing and its scroll position.
  <div class.signed-out={Server.session_ended}>children()</div>

  // The last title wins, and the screen's may be private.
  if Server.session_ended { <title>"Sign in again"</title> }
}

// Goes around the short forms that need no account.
pub view Narrow(children: view()) in Layout { <main class="flow narrow">children()</main> }

// Goes around the screens that need an account.
pub view Shell(children: view()) in Layout {
  live name = await Server.account.my_name()
  live may_manage = await Server.account.may_manage()
  live is_sample = await Server.sample.is_loaded()

  task live { await Server.follow_changes() }
  task set_clock {
    run while tab.visible

    await server_clock.keep_set()
  }

  <div class="shell">
    <header>
      <a class="brand" href="/"><Icon name={icons.cloud_sun_rain}/>"Which Field Dries First"</a>
      <nav>
        <NavLink section=""><Icon name={icons.square_kanban}/>"Board"</NavLink>
        <NavLink section="order"><Icon name={icons.chart_no_axes_gantt}/>"Order"</NavLink>
        <NavLink section="fields"><Icon name={icons.land_plot}/>"Fields"</NavLink>
        <NavLink section="rains"><Icon name={icons.cloud_rain}/>"Rains"</NavLink>
        <NavLink section="crews"><Icon name={icons.tractor}/>"Crews"</NavLink>
      </nav>
      <AccountMenu name={@name} may_manage={@may_manage}/>
    </header>
    <main class="flow">
      if @is_sample { <SampleNotice may_manage={@may_manage}/> }
      children()
    </main>
  </div>
  <dialog.ConfirmDialog/>
  <toasts.ToastList/>
}

view NavLink(section: Str, children: view()) {
  live is_current = (router.segments().first() else "") == section

  // A hole in an address can't be empty.
  <a
    href={if section.is_empty() { "/" } else { "/{section}" }}
    aria-current={if @is_current { "page" }}
  >
    children()
  </a>
}

view AccountMenu(name: Str, may_manage: Bool) {
  <div class="row">
    <menus.Menu class="ghost" aria-label="Account menu">
      view label() {
        <Avatar name={name}/><span class="wide-only">{name}</span>
      }
      if may_manage {
        <menus.MenuLink href="/people">"People"</menus.MenuLink>
        <menus.MenuLink href="/time-zone">"Time zone"</menus.MenuLink>
      }
      <menus.MenuLink href="/account">"Your account"</menus.MenuLink>
      <menus.MenuItem on.click={Server.sign_out("/")}>"Sign out"</menus.MenuItem>
    </menus.Menu>
  </div>
}

// An input and its label. If what's typed is refused, Stet puts the reason after the label, inside
// the div.
pub view Input(label: Str, ...input) {<div><label>{label} <input .../></label></div>}

// A dialog's last row.
pub view FormButtons(save: Str, on.cancel) {
  <footer>
    <button class="primary">{save}</button>
    <button type="button" on.click={on.cancel()}>"Cancel"</button>
  </footer>
}
