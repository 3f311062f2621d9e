// What the screens share.
import avatar { Avatar }
import drafts
import icons { Icon }
import locale
import router
import time
import widgets/dialog
import widgets/toasts
import widgets/tooltips
import ../../src/account
import ./sign_in { SignInAgain }

pub const app_name = "The Whole Year's Review"

// Goes around every screen.
pub view Layout(children: view()) {
  <title>{app_name}</title>
  if Server.session_ended { <SignInAgain/> }

  // An invisible screen keeps its typing and its scroll position.
  <div class.signed-out={Server.session_ended}>children()</div>

  // The last title wins, and the screen's may be private.
  if Server.session_ended { <title>"Sign in again"</title> }
}

// Goes around the screens that a visitor can open.
pub view Porch(children: view()) in Layout { <main class="flow narrow">children()</main> }

// Goes around the screens that need an account.
pub view Shell(children: view()) in Layout {
  live name = await Server.account.my_name()
  live is_staff = await Server.account.is_staff()
  live my_id = await Server.account.my_id()
  var opened_at = Clock.now()
  live this_year = (locale.local_date(@opened_at) else time.date(@opened_at)).year

  task live { await Server.follow_changes() }

  <div class="shell">
    <header>
      <a class="brand" href="/"><Icon name={icons.notebook_pen}/>{app_name}</a>
      <nav>
        <a href="/" aria-current={if router.segments().is_empty() { "page" }}>
          <Icon name={icons.house}/>"Home"
        </a>
        <a
          href="/notebooks/{@my_id}/{@this_year}"
          aria-current={if router.segments().has(@my_id) { "page" }}
        >
          <Icon name={icons.book_open}/>"My notebook"
        </a>
        if @is_staff {
          <a href="/people" aria-current={if router.segments().has("people") { "page" }}>
            <Icon name={icons.users}/>"People"
          </a>
        }
      </nav>
      <div class="row screen-only">
        <a class="account-link" href="/account" aria-label="Your account">
          <Avatar name={@name}/>
          <span class="wide-only">{@name}</span>
        </a>
        <button
          class="ghost icon"
          aria-label="Sign out"
          title="Sign out"
          on.click={Server.sign_out("/")}
        >
          <Icon name={icons.log_out}/>
        </button>
      </div>
    </header>
    <main class="flow">children() <drafts.UnsavedDrafts/></main>
  </div>
  <dialog.ConfirmDialog/>
  <toasts.ToastList/>
  <tooltips.Tooltips/>
}

// An input and its label. If what's typed is refused, Stet puts the reason after the label, inside
// the div.
pub view Field(label: Str, ...input) {<div><label>{label} <input .../></label></div>}
