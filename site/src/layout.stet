// What the screens share.
import avatar { Avatar }
import icons { Icon }
import router
import widgets/dialog
import widgets/toasts
import ../../src/account
import ./paste_result { PasteResult }
import ./sign_in { SignInAgain }
import ./unfinished

// Goes around every screen.
pub view Layout(children: view()) {
  <title>"Ask the Right Resident"</title>
  if Server.session_ended { <SignInAgain/> }

  // An invisible screen keeps its typing and its scroll position.
  <div class.signed-out={Server.session_ended}>children()</div>

  // The last title wins, and the screen's may be private.
  if Server.session_ended { <title>"Sign in again"</title> }
}

pub view VisitorLayout(children: view()) in Layout { <main class="flow narrow">children()</main> }

// Goes around the screens that need an account.
pub view Shell(children: view()) in Layout {
  live me = await Server.account.me()

  task live { await Server.follow_changes() }

  <div class="shell">
    <header>
      <a class="brand" href="/"><Icon name={icons.door_open}/>"Ask the Right Resident"</a>
      <nav>
        if @me.is_coordinator {
          <NavLink section="progress"><Icon name={icons.gauge}/>"Progress"</NavLink>
          <NavLink section="answers"><Icon name={icons.chart_bar}/>"Answers"</NavLink>
        }
        <NavLink section="visits"><Icon name={icons.footprints}/>"Visits"</NavLink>
        <NavLink section="households"><Icon name={icons.house}/>"Households"</NavLink>
        if @me.is_coordinator {
          <NavLink section="areas"><Icon name={icons.map}/>"Areas"</NavLink>
          <NavLink section="people"><Icon name={icons.users}/>"People"</NavLink>
        }
      </nav>
      <div class="row">
        <a href="/account" aria-label="Your account"><Avatar name={@me.name}/></a>
        <button
          class="ghost icon"
          aria-label="Sign out"
          on.click={unfinished.erase_all_and_sign_out()}
        >
          <Icon name={icons.log_out}/>
        </button>
      </div>
    </header>
    <main class="flow">children()</main>
  </div>
  <PasteResult/>
  <dialog.ConfirmDialog/>
  <toasts.ToastList/>
}

view NavLink(section: Str, children: view()) {
  <a href="/{section}" aria-current={if router.segments().first() == section { "page" }}>
    children()
  </a>
}

// An input and its label. If what's typed is refused, Stet puts the reason after the label, inside
// the div.
pub view Field(label: Str, ...input) {<div><label>{label} <input .../></label></div>}
