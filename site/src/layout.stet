// What the screens share.
import avatar { Avatar }
import icons { Icon }
import router
import widgets/dialog
import widgets/toasts
import ../../src/account
import ./sign_in { SignInAgain }

const app_name = "The Pass Rate We Know"

// Goes around every screen.
view Layout(children: view()) {
  <title>{app_name}</title>
  if Server.session_ended { <SignInAgain/> }

  // An invisible screen keeps its typing and its scroll position.
  <div class.signed-out={Server.session_ended}>children()</div>
  <dialog.ConfirmDialog/>
  <toasts.ToastList/>

  // The last title wins, and the screen's may be private.
  if Server.session_ended { <title>"Sign in again"</title> }
}

// Goes around the screens that need no account.
pub view VisitorLayout(children: view()) in Layout { <VisitorFrame>children()</VisitorFrame> }

pub view VisitorFrame(children: view()) {
  <div class="shell">
    <header>
      <Brand/>
      <div class="row"><a class="button ghost small" href="/follow-up">"For staff"</a></div>
    </header>
    <main class="flow reading">children()</main>
  </div>
}

// Goes around the screens for tutors and directors.
pub view StaffLayout(children: view()) in Layout {
  live me = await Server.account.me()

  // Shows what colleagues have recorded meanwhile.
  task live { await Server.follow_changes() }

  <div class="shell">
    <header>
      <Brand/>
      <nav>
        <NavLink section="follow-up"><Icon name={icons.phone_call}/>"Follow-up"</NavLink>
        <NavLink section="classes"><Icon name={icons.graduation_cap}/>"Classes"</NavLink>
        if @me.is_director {
          <NavLink section="years"><Icon name={icons.calendar}/>"Years"</NavLink>
          <NavLink section="people"><Icon name={icons.users}/>"Team"</NavLink>
        }
        <a href="/"><Icon name={icons.globe}/>"Public page"</a>
      </nav>
      <div class="row">
        <a class="own-account" href="/account" aria-label="Settings">
          <Avatar name={@me.name}/>
          <span class="wide-only">{@me.name}</span>
        </a>
        <button class="ghost small" on.click={Server.sign_out("/")}>"Sign out"</button>
      </div>
    </header>
    <main class="flow">children()</main>
  </div>
}

view Brand() {
  <a class="brand" href="/" aria-label={app_name}>
    <Icon name={icons.brackets}/>
    <span class="wide-only">{app_name}</span>
  </a>
}

view NavLink(section: Str, children: view()) {
  <a href="/{section}" aria-current={if router.segments().first() == section { "page" }}>
    children()
  </a>
}

// An input and its label. If what's typed is refused, Stet puts the reason after the label, inside
// the div.
pub view Field(label: Str, ...input) {<div><label>{label} <input .../></label></div>}

// The buttons at the end of a dialog's form.
pub view FormButtons(accept: Str, on.cancel) {
  <footer>
    <button type="button" on.click={on.cancel()}>"Cancel"</button>
    <button class="primary">{accept}</button>
  </footer>
}
