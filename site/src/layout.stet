// What the screens share.
import avatar { Avatar }
import icons { Icon }
import router
import widgets/dialog
import widgets/menus
import widgets/toasts
import ../../src/account
import ./sign_in { SignInAgain }

// Goes around every screen.
pub view Layout(children: view()) {
  <title>"Office Move"</title>
  if Server.session_ended { <SignInAgain/> }

  // An invisible screen keeps its typing and its scroll position.
  <div class.signed-out={Server.session_ended}>children()</div>
  <dialog.ConfirmDialog/>
  <toasts.ToastList/>

  // The last title wins, and the screen's may be private.
  if Server.session_ended { <title>"Sign in again"</title> }
}

// Goes around the screens that need no account.
pub view Lobby(children: view()) in Layout { <main class="flow narrow">children()</main> }

// Goes around the screens that need an account, and keeps them up with other people's changes.
pub view Shell(children: view()) in Layout {
  live me = await Server.account.me()

  task live { await Server.follow_changes() }

  <div class="shell side">
    <header>
      <a class="brand" href="/"><Icon name={icons.armchair}/>"Office Move"</a>
      <nav>
        <NavLink section=""><Icon name={icons.map_pin}/>"My move"</NavLink>
        <NavLink section="floor"><Icon name={icons.layout_grid}/>"Floor"</NavLink>
        if @me.is_manager {
          <NavLink section="sign-offs">
            <Icon name={icons.stamp}/>"Sign-offs"
            if @me.sign_offs_waiting > 0 {
              <span class="badge primary">"{@me.sign_offs_waiting}"</span>
            }
          </NavLink>
        }
        <NavLink section="groups"><Icon name={icons.waypoints}/>"Groups"</NavLink>
        <NavLink section="moves"><Icon name={icons.list_ordered}/>"Moves"</NavLink>
        if @me.is_planner {
          <NavLink section="offers"><Icon name={icons.send}/>"Offers"</NavLink>
          <NavLink section="people"><Icon name={icons.users}/>"People"</NavLink>
        }
      </nav>
      <div class="row"><AccountMenu name={@me.name}/></div>
    </header>
    <main class="flow">children()</main>
  </div>
}

view NavLink(section: Str, children: view()) {
  <a href="/{section}" aria-current={if (router.segments().first() else "") == section { "page" }}>
    children()
  </a>
}

view AccountMenu(name: Str) {
  <menus.Menu class="ghost account" aria-label="Account">
    view label() {
      <Avatar name={name}/><span class="wide-only">{name}</span>
    }
    <menus.MenuLink href="/account">"Change password"</menus.MenuLink>
    <menus.MenuItem on.click={Server.sign_out("/")}>"Sign out"</menus.MenuItem>
  </menus.Menu>
}

// An input and its label. If what's typed is refused, Stet puts the reason after the label, inside
// the div.
pub view Field(label: Str, ...input) {<div><label>{label} <input .../></label></div>}

// A panel at the side of the window, about one desk or one person.
pub view Drawer(title: Str, subtitle: Str, on.close, children: view()) {
  <dialog.Sheet side={:right} aria-label={title} class="drawer" on.close={on.close()}>
    <header class="row">
      <hgroup><h2>{title}</h2><p>{subtitle}</p></hgroup>
      <button class="ghost icon end" aria-label="Close" on.click={on.close()}>
        <Icon name={icons.x}/>
      </button>
    </header>
    children()
  </dialog.Sheet>
}
