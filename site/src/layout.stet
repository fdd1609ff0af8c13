// What the screens share.
import avatar { Avatar }
import drafts
import icons { Icon }
import router
import widgets/dialog
import widgets/toasts
import widgets/tooltips
import ../../src/account
import ./sign_in { SignInAgain }
import ./sign_out

// Goes around every screen, including the sign-in form.
pub view Layout(children: view()) {
  live has_loom = router.segments() is ["patterns", id] and id != "new"

  <title>"Work Out the Weave"</title>
  if Server.session_ended { <SignInAgain/> }

  // An invisible screen keeps its typing and its scroll position.
  <div class.signed-out={Server.session_ended} class.has-loom={@has_loom}>children()</div>

  // The last title wins, and the screen's may be private.
  if Server.session_ended { <title>"Sign in again"</title> }
}

// Goes around the screens that need no account.
pub view VisitorLayout(children: view()) in Layout { <main class="flow narrow">children()</main> }

// Goes around the screens that need an account.
pub view Shell(children: view()) in Layout {
  live name = await Server.account.my_name()
  live is_instructor = await Server.account.is_instructor()

  task live { await Server.follow_changes() }

  <div class="shell">
    <header>
      <a class="brand" href="/"><Icon name={icons.spool}/>"Work Out the Weave"</a>
      <nav>
        <NavLink href="/" section="patterns"><Icon name={icons.swatch_book}/>"Patterns"</NavLink>
        <NavLink href="/attempts" section="attempts">
          <Icon name={icons.clipboard_list}/>"Attempts"
        </NavLink>
        if @is_instructor {
          <NavLink href="/class" section="class">
            <Icon name={icons.graduation_cap}/>"Class"
          </NavLink>
          <NavLink href="/people" section="people"><Icon name={icons.users}/>"People"</NavLink>
        }
        <NavLink href="/guide" section="guide"><Icon name={icons.book_open}/>"Guide"</NavLink>
      </nav>
      <div class="row">
        <a class="me" href="/account" aria-label="Your account">
          <Avatar name={@name}/>
          <span class="wide-only">{@name}</span>
        </a>
        <button class="ghost small" on.click={sign_out.ask_first()}>"Sign out"</button>
      </div>
    </header>
    <main class="flow"><drafts.UnsavedDrafts/>children()</main>
  </div>
  <dialog.ConfirmDialog/>
  <toasts.ToastList/>
  <tooltips.Tooltips/>
}

// A section is the first part of its screens' paths.
view NavLink(section: Str, children: view(), ...a) {
  live is_current = (router.segments().first() else "patterns") == section

  <a aria-current={if @is_current { "page" }} ...>
    children()
  </a>
}

// An input and its label. If what's typed is refused, Stet puts the reason after the label, inside
// the div.
pub view Field(label: Str, ...input) {<div><label>{label} <input .../></label></div>}

pub view BackLink(children: view(), ...a) {
  <a class="back" ...><Icon name={icons.arrow_left}/>children()</a>
}
