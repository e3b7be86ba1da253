// What the screens share.
import icons { Icon }
import router
import widgets/dialog
import widgets/toasts
import ../../src/account
import ./sign_in { SignInAgain }

// Goes around every screen.
pub view Layout(children: view()) {
  <title>"Claimed Once"</title>
  if Server.session_ended { <SignInAgain/> }

  // An invisible screen keeps its typing and its scroll position.
  <div class.signed-out={Server.session_ended}>children()</div>
  <dialog.ConfirmDialog/>
  <toasts.ToastList/>

  // The last title wins, and the screen's may be private.
  if Server.session_ended { <title>"Sign in again"</title> }
}

// Goes around the screens that need no account.
pub view Porch(children: view()) in Layout {
  <main class="flow narrow"><Brand/> children()</main>
}

// Goes around the screens that need an account. Staff have a bar down the side.
pub view Shell(children: view()) in Layout {
  live me = await Server.account.me()

  task live { await Server.follow_changes() }

  <div class="shell" class.side={@me.is_staff}>
    <header>
      <Brand/>
      if @me.is_staff {
        <nav>
          <NavLink section="overview"><Icon name={icons.gauge}/>"Overview"</NavLink>
          <NavLink section="projects"><Icon name={icons.sprout}/>"Projects"</NavLink>
          <NavLink section="gifts"><Icon name={icons.hand_heart}/>"Gifts"</NavLink>
          <NavLink section="donors"><Icon name={icons.users}/>"Donors"</NavLink>
          <NavLink section="releases"><Icon name={icons.send}/>"Releases"</NavLink>
          <NavLink section="people"><Icon name={icons.key_round}/>"Accounts"</NavLink>
        </nav>
      }
      <div class="row account">
        <a href="/account">{@me.name}</a>
        <button class="ghost small" on.click={Server.sign_out("/")}>"Sign out"</button>
      </div>
    </header>
    <main class="flow">children()</main>
  </div>
}

view NavLink(section: Str, children: view()) {
  <a href="/{section}" aria-current={if router.segments().first() == section { "page" }}>
    children()
  </a>
}

pub view Brand() {
  <a class="brand" href="/"><Icon name={icons.droplet}/>"Claimed Once"</a>
}

// An input and its label. If what's typed is refused, Stet puts the reason after the label, inside
// the div.
pub view Field(label: Str, ...input) {<div><label>{label} <input .../></label></div>}
