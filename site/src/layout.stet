// What the screens share.
import icons { Icon }
import router
import widgets/dialog
import widgets/toasts
import widgets/tooltips
import ../../src/account
import ./sign_in { SignInAgain }

view Layout(children: view()) {
  <title>"Can I Get In"</title>
  if Server.session_ended { <SignInAgain/> }

  // An invisible screen keeps its typing and its scroll position.
  <div class.signed-out={Server.session_ended}>children()</div>
  <dialog.ConfirmDialog/>
  <toasts.ToastList/>
  <tooltips.Tooltips/>

  // The last title wins, and the screen's may be private.
  if Server.session_ended { <title>"Sign in again"</title> }
}

// Goes around every screen.
pub view Shell(children: view()) in Layout {
  live me = await Server.account.me()

  // A way that's on the screen has to stop being called usable when a correction rules it out.
  task live { await Server.follow_changes() }

  <div class="shell">
    <header>
      <a class="brand" href="/"><Icon name={icons.door_open}/>"Can I Get In"</a>
      <nav aria-label="Main">
        <NavLink to="/" section="buildings" icon={icons.building_2}>"Buildings"</NavLink>
        <NavLink to="/limits" section="limits" icon={icons.accessibility}>"My limits"</NavLink>
        if @me is not none {
          <NavLink to="/my-reports" section="my-reports" icon={icons.flag}>"My reports"</NavLink>
        }
        if @me?.may_survey == true {
          <NavLink to="/to-measure" section="to-measure" icon={icons.ruler}>"To measure"</NavLink>
          <NavLink to="/to-settle" section="to-settle" icon={icons.clipboard_check}>
            "To settle"
          </NavLink>
        }
      </nav>
      // On a phone the nav is a bar along the bottom, which has room for five. These stay on top.
      <div class="accounts" role="navigation" aria-label="Accounts">
        if @me?.is_admin == true {
          <NavLink to="/people" section="people" icon={icons.users}>"People"</NavLink>
        }
        if @me is none {
          <NavLink to="/sign-in" section="sign-in" icon={icons.log_in}>"Sign in or join"</NavLink>
        } else {
          <NavLink to="/account" section="account" icon={icons.circle_user}>"Account"</NavLink>
        }
      </div>
    </header>
    <main class="flow">children()</main>
  </div>
}

// `section` is the first segment of the address that the link stands for.
view NavLink(to: Href, section: Str, icon: icons.Drawing, children: view()) {
  live is_current = (router.segments().first() else "buildings") == section

  <a href={to} aria-current={if @is_current { "page" }}>
    <Icon name={icon}/>children()
  </a>
}

// A control and its label. If what's entered is refused, Stet puts the reason after the label,
// inside the div.
pub view Labelled(label: Str, children: view()) { <div><label>{label} children()</label></div> }

// For the accounts' forms. It has none of a LockingField's handlers, so it can be typed in before
// the page's script has come.
pub view Field(label: Str, ...input) {<Labelled label={label}><input .../></Labelled>}

pub view FormDialog(title: Str, on.close, children: view()) {
  <dialog.Dialog aria-label={title} on.close={on.close()}>
    <h2>{title}</h2>
    children()
  </dialog.Dialog>
}

pub view FormButtons(submit: Str, on.cancel) {
  <footer>
    <button type="button" on.click={on.cancel()}>"Cancel"</button>
    <button class="primary">{submit}</button>
  </footer>
}
