// What the screens share.
import avatar { Avatar }
import drafts
import icons { Icon }
import widgets/dialog
import widgets/toasts
import ../../share/roles { Role }
import ../../src/account
import ./navigation { Navigation }
import ./sign_in { SignInAgain }

// Stands in for the title of a discussion whose first post is gone.
pub const untitled = "Replies to a removed post"

// Goes around every screen.
pub view Layout(children: view()) {
  <title>"Words We Don't Know"</title>
  if Server.session_ended { <SignInAgain/> }

  // An invisible screen keeps its typing and its scroll position.
  <div class.signed-out={Server.session_ended}>children()</div>

  // The last title wins, and the screen's may be private.
  if Server.session_ended { <title>"Sign in again"</title> }
}

// Goes around the screens for someone who isn't signed in yet.
pub view Entrance(children: view()) in Layout { <main class="flow narrow">children()</main> }

// Goes around the screens that need an account.
pub view Shell(children: view()) in Layout {
  live me = await Server.account.me()

  task live { await Server.follow_changes() }

  <div class="shell side">
    <header>
      <a class="brand" href="/"><Icon name={icons.speech}/>"Words We Don't Know"</a>
      <Navigation role={@me.role}/>
      <div class="row me">
        <a href="/account" aria-label="Your account">
          <Avatar name={Str(@me.shown_name)}/>
          <span class="wide-only">{@me.shown_name} <small>{@me.role.title()}</small></span>
        </a>
        <button class="ghost small" aria-label="Sign out" on.click={Server.sign_out("/")}>
          <Icon name={icons.log_out}/>
          <span class="wide-only">"Sign out"</span>
        </button>
      </div>
    </header>
    <main class="flow">
      children()
      <drafts.UnsavedDrafts/>
    </main>
    <dialog.ConfirmDialog/>
    <toasts.ToastList/>
  </div>
}

// An input and its label. If what's typed is refused, Stet puts the reason after the label, inside
// the div.
pub view Field(label: Str, ...input) {<div><label>{label} <input .../></label></div>}

pub view RoleBadge(role: Role) {
  <span class="badge role" class.researcher={role is not :panel}>{role.title()}</span>
}

// Takes the place of a list that has nothing in it.
pub view Empty(title: Str, children: view()) {
  <div class="empty">
    <h2>{title}</h2>
    <p>children()</p>
  </div>
}
