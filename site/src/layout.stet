// The frames that go around the screens.
import avatar { Avatar }
import icons { Icon }
import router
import widgets/dialog
import widgets/toasts
import ../../src/account { Me }
import ./hoof { HoofPrint }
import ./sign_in { SignInAgain }

// Goes around every screen, including the sign-in form.
pub view Layout(children: view()) {
  <title>"Which Pen Hurts Feet"</title>
  if Server.session_ended { <SignInAgain/> }

  // An invisible screen keeps its typing and its scroll position.
  <div class.signed-out={Server.session_ended}>
    children()
    <dialog.ConfirmDialog/>
    <toasts.ToastList/>
  </div>

  // The last title wins, and the screen's may be private.
  if Server.session_ended { <title>"Sign in again"</title> }
}

// Goes around the screens that need no account.
pub view VisitorLayout(children: view()) in Layout { <main class="flow narrow">children()</main> }

// Goes around the screens that aren't about one farm.
pub view PracticeLayout(children: view()) in Layout {
  live me = await Server.account.me()

  <Shell me={@me}>
    view links() {
      <NavLink to="/" icon={icons.warehouse} is_current={router.segments().is_empty()}>
        "Farms"
      </NavLink>
      <NavLink to="/look-back" icon={icons.history} is_current={router.segments() == ["look-back"]}>
        "Look-back"
      </NavLink>
      if @me.is_trimmer {
        <NavLink to="/people" icon={icons.users} is_current={router.segments() == ["people"]}>
          "People"
        </NavLink>
      }
    }
    children()
  </Shell>
}

pub view Shell(me: Me, links: view(), children: view()) {
  // The farmer sees findings as they're recorded, and the trimmer sees moves.
  task live { await Server.follow_changes() }

  <div class="shell side">
    <header>
      <a class="brand" href="/"><HoofPrint/>"Which Pen Hurts Feet"</a>
      <nav>links()</nav>
      <div class="row account">
        <a href="/account" aria-label="Your account">
          <Avatar name={me.name}/>
          <span class="wide-only">{me.name}</span>
        </a>
        // This waits for unfinished saves itself, and holds even if the tab is closed meanwhile.
        <button class="ghost small" on.click={Server.sign_out("/")}>"Sign out"</button>
      </div>
    </header>
    <main class="flow">children()</main>
  </div>
}

pub view NavLink(to: Href, icon: icons.Drawing, is_current: Bool, children: view()) {
  <a href={to} aria-current={if is_current { "page" }}>
    <Icon name={icon}/>children()
  </a>
}
