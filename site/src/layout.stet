// The frames that go around the screens.
import avatar { Avatar }
import icons { Icon }
import router
import widgets/dialog
import widgets/menus
import widgets/toasts
import widgets/tooltips
import ../../src/account { Me }
import ./sign_in { SignInAgain }

// Goes around every screen.
view Layout(children: view()) {
  <title>"If Everyone Says Yes"</title>
  if Server.session_ended { <SignInAgain/> }

  // An invisible screen keeps its typing and its scroll position.
  <div class.signed-out={Server.session_ended}>children()</div>

  // The last title wins, and the screen's may be private.
  if Server.session_ended { <title>"Sign in again"</title> }
}

// For the screens that a visitor can see.
pub view PlainLayout(children: view()) in Layout {
  <main class="flow narrow">children()</main>
}

// For the screens that need an account.
pub view Shell(children: view()) in Layout {
  live me = await Server.account.me()

  task live { await Server.follow_changes() }

  <div class="shell">
    <header>
      <a class="brand" href="/"><Icon name={icons.paint_roller}/>"If Everyone Says Yes"</a>
      <nav>
        <NavLink href="/"><Icon name={icons.chart_bar}/>"Outlook"</NavLink>
        <NavLink href="/calls"><Icon name={icons.phone}/>"Calls"</NavLink>
        <NavLink href="/quotes"><Icon name={icons.file_text}/>"Quotes"</NavLink>
        if @me.is_owner {
          <NavLink href="/crew"><Icon name={icons.calendar_days}/>"Crew days"</NavLink>
        }
      </nav>
      <AccountMenu me={@me}/>
    </header>
    <main class="flow">children()</main>
  </div>
  <dialog.ConfirmDialog/>
  <toasts.ToastList/>
  <tooltips.Tooltips/>
}

view NavLink(href: Href, children: view()) {
  live is_current = "{href}" == "/{router.segments().first() else ""}"

  <a href={href} aria-current={if @is_current { "page" }}>
    children()
  </a>
}

view AccountMenu(me: Me) {
  <div class="row">
    <menus.Menu aria-label="Account menu" class="ghost">
      view label() {
        <Avatar name={me.name}/>
        <span class="my-name wide-only">{me.name}</span>
      }
      <menus.MenuLink href="/account">"Your account"</menus.MenuLink>
      if me.is_owner {
        <menus.MenuLink href="/people">"People"</menus.MenuLink>
        <menus.MenuLink href="/settings">"Settings"</menus.MenuLink>
      }
      <menus.MenuItem on.click={Server.sign_out("/")}>"Sign out"</menus.MenuItem>
    </menus.Menu>
  </div>
}

// An input and its label. If what's typed is refused, Stet puts the reason after the label, inside
// the div.
pub view Field(label: Str, hint: Str = "", ...input) {
  <div class="field">
    <label>{label} <input .../></label>
    if not hint.is_empty() { <small class="muted">{hint}</small> }
  </div>
}
