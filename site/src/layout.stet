// What the screens share.
import avatar { Avatar }
import drafts
import icons { Icon }
import router
import widgets/dialog
import widgets/toasts
import ../../src/account
import ./sign_in { SignInAgain }

// The Today link leads back to the conditions that were last entered.
var today_address: Href = "/"

pub fn set_today_address(address: Href) { @today_address = address }

// Goes around every screen.
pub view Layout(children: view()) {
  <title>"Days Like Today"</title>
  if Server.session_ended { <SignInAgain/> }

  // An invisible screen keeps its typing and its scroll position.
  <div class.signed-out={Server.session_ended}>children()</div>

  // The last title wins, and the screen's may be private.
  if Server.session_ended { <title>"Sign in again"</title> }
}

// Goes around the screens that need no account.
pub view Plain(children: view()) in Layout { <main class="flow narrow">children()</main> }

// Goes around the screens for members.
pub view Shell(children: view()) in Layout {
  live name = await Server.account.my_name()
  live is_captain = await Server.account.is_captain()

  // Shows what the rest of the club has done meanwhile.
  task live { await Server.follow_changes() }

  <div class="shell">
    <header>
      <a class="brand" href="/"><Icon name={icons.waves}/>"Days Like Today"</a>
      <nav>
        <NavLink href={@today_address} sections={["", "plan", "sheets"]}>
          <Icon name={icons.sunrise}/>"Today"
        </NavLink>
        <NavLink href="/breaks" sections={["breaks"]}><Icon name={icons.map_pin}/>"Breaks"</NavLink>
        <NavLink href="/log" sections={["log"]}>
          <Icon name={icons.circle_plus}/>"Log a surf"
        </NavLink>
        <NavLink href="/logbook" sections={["logbook"]}>
          <Icon name={icons.book_open}/>"Logbook"
        </NavLink>
        if @is_captain {
          <NavLink href="/club" sections={["club", "people"]}>
            <Icon name={icons.flag}/>"Club"
          </NavLink>
        }
      </nav>
      <div class="row">
        <a href="/account" aria-label="Your account"><Avatar name={@name}/></a>
        <button class="ghost small" on.click={Server.sign_out("/")}>"Sign out"</button>
      </div>
    </header>
    <main class="flow">
      <drafts.UnsavedDrafts/>
      children()
    </main>
  </div>
  <dialog.ConfirmDialog/>
  <toasts.ToastList/>
}

// The link is marked as current while the address begins with one of its `sections`.
view NavLink(sections: [Str], children: view(), ...a) {
  live is_current = sections.has(router.segments().first() else "")

  <a aria-current={if @is_current { "page" }} ...>
    children()
  </a>
}

// An input and its label. If what's typed is refused, Stet puts the reason after the label, inside
// the div.
pub view Field(label: Str, ...input) {<div><label>{label} <input .../></label></div>}
