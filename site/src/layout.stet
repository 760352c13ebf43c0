// The frames that go around the screens.
import avatar { Avatar }
import icons { Icon }
import router
import widgets/dialog
import widgets/menus
import widgets/toasts
import ../../src/account
import ./sign_in { SignInAgain }

// Goes around every screen.
pub view Layout(children: view()) {
  <title>"A Winter on Loan"</title>
  if Server.session_ended { <SignInAgain/> }

  // An invisible screen keeps its typing and its scroll position.
  <div class.signed-out={Server.session_ended}>
    children()
    <dialog.ConfirmDialog/>
    <toasts.ToastList/>
  </div>

  // The last title wins, and the screen's may be private.
  if Server.session_ended { <title>"Sign in again"</title> }
}

// Goes around a form that needs no account.
pub view Narrow(children: view()) in Layout { <main class="flow narrow">children()</main> }

// Goes around the screens that need an account.
pub view Shell(children: view()) in Layout {
  live name = await Server.account.my_name()
  live is_staff = await Server.account.is_staff()

  task live { await Server.follow_changes() }

  <div class="shell">
    <header>
      <a class="brand" href="/"><Icon name={icons.snowflake}/>"A Winter on Loan"</a>
      <nav aria-label="Main">
        <NavLink to="/"><Icon name={icons.waves}/>"My winter"</NavLink>
        <NavLink to="/hut"><Icon name={icons.house}/>"Hut"</NavLink>
        if @is_staff {
          <NavLink to="/calls"><Icon name={icons.phone}/>"Calls"</NavLink>
          <NavLink to="/book"><Icon name={icons.book_open}/>"Book"</NavLink>
          <NavLink to="/season"><Icon name={icons.calendar}/>"Season"</NavLink>
        }
      </nav>
      <div class="row"><AccountMenu name={@name} is_staff={@is_staff}/></div>
    </header>
    <main class="flow">children()</main>
  </div>
}

view NavLink(to: Href, children: view()) {
  live is_current = "/{router.segments().first() else ""}" == "{to}"

  <a href={to} aria-current={if @is_current { "page" }}>
    children()
  </a>
}

view AccountMenu(name: Str, is_staff: Bool) {
  <menus.Menu aria-label="Your menu" class="ghost">
    view label() {
      <Avatar name={name}/> <span class="wide-only">{name}</span>
    }
    <menus.MenuLink href="/account">"Change password"</menus.MenuLink>
    if is_staff { <menus.MenuLink href="/people">"Accounts"</menus.MenuLink> }
    <menus.MenuItem on.click={Server.sign_out("/")}>"Sign out"</menus.MenuItem>
  </menus.Menu>
}

// An input and its label. If what's typed is refused, Stet puts the reason after the label, inside
// the div.
pub view Field(label: Str, ...input) {<div><label>{label} <input .../></label></div>}
