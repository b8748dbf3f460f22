// What the screens share.
import avatar { Avatar }
import icons { Icon }
import router
import widgets/dialog
import widgets/menus
import widgets/toasts
import widgets/tooltips
import ../../src/account
import ../../src/garden
import ../../src/reviews
import ./sign_in { SignInAgain }

// Goes around every screen, including the sign-in form.
pub view Layout(children: view()) {
  <title>"Sowing Day"</title>
  if Server.session_ended { <SignInAgain/> }

  // An invisible screen keeps its typing and its scroll position.
  <div class.signed-out={Server.session_ended}>children()</div>
  <dialog.ConfirmDialog/>
  <toasts.ToastList/>
  <tooltips.Tooltips/>

  // The last title wins, and the screen's may be private.
  if Server.session_ended { <title>"Sign in again"</title> }
}

// Goes around the screens for someone who can't sign in yet.
pub view Doorway(children: view()) in Layout { <main class="flow narrow">children()</main> }

// Goes around the screens that need an account.
pub view Shell(children: view()) in Layout {
  live me = await Server.account.me()
  live settings = await Server.garden.settings()

  task live { await Server.follow_changes() }

  <div class="shell">
    <header>
      <a class="brand" href="/"><Icon name={icons.sprout}/><span>{@settings.name}</span></a>
      <nav aria-label="Main">
        if @me.is_mentor { <MentorLinks/> }
        <NavLink section="plot" icon={icons.shovel}>"My plot"</NavLink>
        <NavLink section="calendar" icon={icons.calendar_days}>"Calendar"</NavLink>
        <NavLink section="crops" icon={icons.book_open}>"Crops"</NavLink>
      </nav>
      <AccountMenu me={@me}/>
    </header>
    <main class="flow">children()</main>
  </div>
}

view MentorLinks() {
  live waiting = Server.reviews.waiting_count()

  <NavLink section="learners" icon={icons.users}>"Learners"</NavLink>
  <NavLink section="reports" icon={icons.inbox}>
    "Reports"
    if @waiting is some(count) and count > 0 { <span class="badge count">"{count}"</span> }
  </NavLink>
}

view NavLink(section: Str, icon: icons.Drawing, children: view()) {
  live is_current = router.segments().first() == section

  <a href="/{section}" aria-current={if @is_current { "page" }}>
    <Icon name={icon}/>children()
  </a>
}

view AccountMenu(me: account.Me) {
  <div class="row account">
    <menus.Menu class="ghost" aria-label="Account menu">
      view label() {
        <Avatar name={me.name}/>
        <span class="wide-only own-name">{me.name}</span>
      }
      <menus.MenuLink href="/account">"Your account"</menus.MenuLink>
      if me.is_mentor { <menus.MenuLink href="/people">"People"</menus.MenuLink> }
      if me.is_admin {
        <menus.MenuLink href="/garden">"Garden settings"</menus.MenuLink>
      }
      <menus.MenuItem on.click={Server.sign_out("/")}>"Sign out"</menus.MenuItem>
    </menus.Menu>
  </div>
}

// An input and its label. If what's typed is refused, Stet puts the reason after the label, inside
// the div.
pub view Field(label: Str, ...input) {<div><label>{label} <input .../></label></div>}

pub view TextBox(label: Str, ...textarea) {
  <div><label>{label} <textarea ...></textarea></label></div>
}

pub view FormButtons(accept: Str, on.cancel) {
  <footer>
    <button type="button" on.click={on.cancel()}>"Cancel"</button>
    <button class="primary">{accept}</button>
  </footer>
}
