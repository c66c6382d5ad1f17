// What the screens share.
import avatar { Avatar }
import icons { Icon }
import router
import widgets/dialog
import widgets/toasts
import widgets/tooltips
import ../../src/account
import ./sign_in { SignInAgain }

// Goes around every screen.
pub view Layout(children: view()) {
  <title>"Fair Turn"</title>
  if Server.session_ended { <SignInAgain/> }

  // An invisible screen keeps its typing and its scroll position.
  <div class.signed-out={Server.session_ended}>children()</div>

  // The last title wins, and the screen's may be private.
  if Server.session_ended { <title>"Sign in again"</title> }
}

// Goes around the screens that need an account.
pub view Shell(children: view()) in Layout {
  live me = await Server.account.me()

  // Shows what the rest of the team does, as they do it.
  task live { await Server.follow_changes() }

  <div class="shell">
    <header>
      <a class="brand" href="/"><Icon name={icons.scale}/>"Fair Turn"</a>
      <nav>
        <NavLink to="/" section=""><Icon name={icons.kanban}/>"Board"</NavLink>
        <NavLink to="/mix" section="mix"><Icon name={icons.chart_pie}/>"Mix"</NavLink>
        <NavLink to="/tasks" section="tasks"><Icon name={icons.list}/>"Tasks"</NavLink>
        <NavLink to="/log" section="log"><Icon name={icons.scroll_text}/>"Log"</NavLink>
        if @me.may.has(:manage_people) {
          <NavLink to="/people" section="people"><Icon name={icons.users}/>"Team"</NavLink>
        }
      </nav>
      <div class="row">
        <a href="/account" aria-label="Your account"><Avatar name={@me.name}/></a>
        <button class="ghost small" on.click={Server.sign_out("/")}>"Sign out"</button>
      </div>
    </header>
    <main class="flow">children()</main>
  </div>
  <toasts.ToastList/>
  <tooltips.Tooltips/>
  <dialog.ConfirmDialog/>
}

// `section` is the first segment of the addresses at which this link is the current one.
view NavLink(to: Href, section: Str, children: view()) {
  <a href={to} aria-current={if (router.segments().first() else "") == section { "page" }}>
    children()
  </a>
}

// Goes around the screens that a visitor may see.
pub view Doorstep(children: view()) in Layout {
  <main class="stack doorstep">children()</main>
}

// An input and its label. If what's typed is refused, Stet puts the reason after the label, inside
// the div.
pub view Field(label: Str, ...input) {<div><label>{label} <input .../></label></div>}
