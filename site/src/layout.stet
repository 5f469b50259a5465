// What the screens share.
import avatar { Avatar }
import drafts
import icons { Icon }
import router
import widgets/dialog
import widgets/toasts
import ../../src/account { Me }
import ./sign_in { SignInAgain }

// Goes around every screen.
pub view Layout(children: view()) {
  <title>"Marathon road closures"</title>
  if Server.session_ended { <SignInAgain/> }

  // An invisible screen keeps its typing and its scroll position.
  <div class.signed-out={Server.session_ended}>children()</div>
  <dialog.ConfirmDialog/>
  <toasts.ToastList/>

  // The last title wins, and the screen's may be private.
  if Server.session_ended { <title>"Sign in again"</title> }
}

// The bar along the top, whose links depend on who is looking.
pub view Shell(children: view()) in Layout {
  live me = await Server.account.me_if_signed_in()

  task live { await Server.follow_changes() }

  <div class="shell">
    <header>
      <a class="brand" href="/"><Icon name={icons.traffic_cone}/>"Road closures"</a>
      if @me is some(me) {
        <Links me={me}/>
        <div class="row">
          <a class="account" href="/account" aria-label="Your account">
            <Avatar name={me.name}/>
            <span class="wide-only">{me.name}</span>
          </a>
          <button class="ghost small" on.click={Server.sign_out("/")}>"Sign out"</button>
        </div>
      } else {
        <div class="row end"><a class="button small" href="/sign-in">"Sign in"</a></div>
      }
    </header>
    <main class="flow"><drafts.UnsavedDrafts/>children()</main>
  </div>
}

view Links(me: Me) {
  live section = router.segments().first() else ""

  <nav>
    if me.district_id is some(id) {
      <a href="/districts/{id}" aria-current={if @section == "districts" { "page" }}>
        <Icon name={icons.landmark}/>"My district"
      </a>
    }
    if me.is_organizer or me.district_id is not none {
      <a href="/overview" aria-current={if @section == "overview" { "page" }}>
        <Icon name={icons.chart_gantt}/>"Overview"
      </a>
    }
    if me.is_organizer {
      <a href="/plan" aria-current={if @section == "plan" { "page" }}>
        <Icon name={icons.route}/>"Plan"
      </a>
      <a href="/districts" aria-current={if @section == "districts" { "page" }}>
        <Icon name={icons.landmark}/>"Districts"
      </a>
      <a href="/people" aria-current={if @section == "people" { "page" }}>
        <Icon name={icons.users}/>"People"
      </a>
    }
    <a href="/schedule" aria-current={if @section == "schedule" { "page" }}>
      <Icon name={icons.calendar_check}/>"Schedule"
    </a>
  </nav>
}

// An input and its label. If what's typed is refused, Stet puts the reason after the label, inside
// the div.
pub view Field(label: Str, hint: Str = "", ...input) {
  <div>
    <label>{label} <input .../></label>
    if not hint.is_empty() { <small class="muted">{hint}</small> }
  </div>
}
