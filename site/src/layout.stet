// The frame around every screen, and the small parts that screens share.
import drafts
import icons { Icon }
import router
import widgets/dialog
import widgets/toasts
import ../../share/software { Software }
import ../../src/account { Me }
import ./links
import ./sign_in { SignInAgain }

pub const app_name = "Can I Reach Checkout"

// This doesn't follow other people's changes, since a screen reader loses its place in text that
// moves while it's being read.
pub view Layout(children: view()) {
  live me = await Server.account.me()

  <title>{app_name}</title>
  if Server.session_ended { <SignInAgain/> }

  // An invisible screen keeps its typing and its scroll position.
  <div class.signed-out={Server.session_ended}>
    <SkipLink/>
    <div class="shell">
      <TopBar me={@me}/>
      <main id="content" class="flow" tabindex="-1">children() <drafts.UnsavedDrafts/></main>
    </div>
  </div>
  <dialog.ConfirmDialog/>
  <toasts.ToastList/>

  // The last title wins, and the screen's may be private.
  if Server.session_ended { <title>"Sign in again"</title> }
}

// A link to #content would write over the code in a mailed link's address. Nor would a handler on
// one be enough, since it can be followed before the script has come.
view SkipLink() {
  <button
    class="link skip-link"
    role="link"
    on.click={
      Window.focus("content")
      Window.scroll_to("content")
    }
  >
    "Skip to the content"
  </button>
}

view TopBar(me: Me?) {
  live using = Software.from_name(router.query("using") else "")

  <header>
    <span class="brand"><Icon name={icons.shopping_basket}/>{app_name}</span>
    <nav aria-label="Main">
      <NavLink href={links.home(@using)} section=""><Icon name={icons.store}/>"Stores"</NavLink>
      if me is not none {
        <NavLink href="/following" section="following">
          <Icon name={icons.bell}/>"Following"
        </NavLink>
        <NavLink href="/reports" section="reports">
          <Icon name={icons.notebook_pen}/>"My reports"
        </NavLink>
      }
      <NavLink href="/suggest" section="suggest"><Icon name={icons.plus}/>"Suggest"</NavLink>
      if me?.is_moderator == true {
        <NavLink href="/manage" section="manage"><Icon name={icons.list_checks}/>"Manage"</NavLink>
      }
      if me is none {
        <NavLink href="/sign-in" section="sign-in">
          <Icon name={icons.log_in}/>"Sign in or join"
        </NavLink>
      } else {
        <NavLink href="/account" section="account"><Icon name={icons.user}/>"Account"</NavLink>
      }
    </nav>
  </header>
}

view NavLink(section: Str, children: view(), ...a) {
  <a aria-current={if (router.segments().first() else "") == section { "page" }} ...>
    children()
  </a>
}

// A screen's title and main heading. The heading takes the focus, so that a screen reader starts
// from there when a link is followed.
pub view Heading(text: Str) {
  <title>"{text} – {app_name}"</title>
  <h1 tabindex="-1" autofocus>{text}</h1>
}

// An input and its label. If what's typed is refused, Stet puts the reason after the label, inside
// the div.
pub view Field(label: Str, ...input) {<div><label>{label} <input .../></label></div>}
