// What the screens share.
import avatar { Avatar }
import icons { Icon }
import router
import widgets/dialog
import widgets/toasts
import ../../src/account
import ./sign_in { SignInAgain }

// Goes around every screen.
pub view Layout(children: view()) {
  <title>"Padala"</title>
  if Server.session_ended { <SignInAgain/> }

  // An invisible screen keeps its typing and its scroll position.
  <div class.signed-out={Server.session_ended}>children()</div>

  // The last title wins, and the screen's may be private.
  if Server.session_ended { <title>"Sign in again"</title> }
}

// Goes around the screens that need an account.
pub view Shell(children: view()) in Layout {
  live name = await Server.account.my_name()
  live powers = await Server.account.powers()

  // Shows what other people have done meanwhile.
  task live { await Server.follow_changes() }

  <div class="shell">
    <header class="dark">
      <Brand/>
      <nav>
        if @powers.is_staff {
          <a href="/notices" aria-current={current("notices")}>
            <Icon name={icons.megaphone}/>"Notices"
          </a>
          <a href="/cargo" aria-current={current("cargo")}><Icon name={icons.container}/>"Cargo"</a>
          <a href="/people" aria-current={current("people")}><Icon name={icons.users}/>"People"</a>
        }
        <a href="/my-boxes" aria-current={current("my-boxes")}>
          <Icon name={icons.gift}/>"My boxes"
        </a>
      </nav>
      <div class="row">
        <a href="/account" class="account-link" aria-label="Your account">
          <span class="light"><Avatar name={@name}/></span><span class="wide-only">{@name}</span>
        </a>
        <button class="ghost" on.click={Server.sign_out("/")}>"Sign out"</button>
      </div>
    </header>
    <main class="flow">children()</main>
  </div>
  <dialog.ConfirmDialog/>
  <toasts.ToastList/>
}

// Shows a toast, which says that something has been saved.
pub fn show_success(text: Str) { toasts.show(text, kind: :success) }

fn current(section: Str) -> Literal? {
  if router.segments().first() == section { "page" } else { none }
}

// Goes around the screens that a visitor can reach.
pub view Entrance(children: view()) in Layout {
  <main class="flow narrow"><Brand/> children()</main>
}

pub view Brand() {
  <a class="brand" href="/"><Icon name={icons.ship}/>"Padala"</a>
}

// An input and its label. If what's typed is refused, Stet puts the reason after the label, inside
// the div.
pub view Field(label: Str, hint: Str = "", ...input) {
  <div class="field">
    <label>{label} <input .../></label>
    if not hint.is_empty() { <small class="muted">{hint}</small> }
  </div>
}

pub view FormButtons(accept: Str, on.cancel) {
  <footer>
    <button type="button" on.click={on.cancel()}>"Cancel"</button>
    <button class="primary">{accept}</button>
  </footer>
}

pub view TwoLines(first: Str, second: Str) {
  <span class="two-lines"><span>{first}</span><small class="muted">{second}</small></span>
}
