// What the screens share.
import avatar { Avatar }
import icons { Icon }
import router
import widgets/dialog
import widgets/toasts
import ../../src/places { Places }
import ./sign_in { SignInAgain }

pub const app_name = "If I Leave in Year Six"

// Goes around every screen.
pub view Layout(children: view()) {
  <title>{app_name}</title>
  if Server.session_ended { <SignInAgain/> }

  // An invisible screen keeps its typing and its scroll position.
  <div class.signed-out={Server.session_ended}>
    children()
    <dialog.ConfirmDialog/>
    <toasts.ToastList/>
  </div>

  // The last title wins, and the screen's may be private.
  if Server.session_ended { <title>"Sign in again"</title> }
}

// Goes around the screens that need no account.
pub view Doorstep(children: view()) in Layout { <main class="flow narrow">children()</main> }

// Goes around the screens that need an account.
pub view Shell(children: view()) in Layout {
  live mine = await Server.places.mine()

  task live { await Server.follow_changes() }

  <div class="shell">
    <header>
      <a class="brand" href="/"><Icon name={icons.trees}/>{app_name}</a>
      <Menu mine={@mine}/>
      <div class="row end">
        <a class="me" href="/account" aria-label="Your account">
          <Avatar name={@mine.name}/>
          <span class="wide-only">{@mine.name}</span>
        </a>
        <button class="ghost" on.click={Server.sign_out("/")}>"Sign out"</button>
      </div>
    </header>
    <main class="flow">children()</main>
  </div>
}

view Menu(mine: Places) {
  live path = router.segments().join("/")

  <nav>
    if mine.is_staff {
      <MenuLink href="/" is_current={@path == "" or @path.starts_with("buyers/")}>
        <Icon name={icons.handshake}/>"Buyers"
      </MenuLink>
      <MenuLink href="/people" is_current={@path == "people"}>
        <Icon name={icons.users}/>"People"
      </MenuLink>
    }
    if mine.buyer_id is some(id) {
      <MenuLink href="/offers/{id}" is_current={@path.starts_with("offers/{id}")}>
        <Icon name={icons.chart_line}/>"My offers"
      </MenuLink>
      <MenuLink href="/family" is_current={@path == "family"}>
        <Icon name={icons.heart_handshake}/>"Family"
      </MenuLink>
    }
    for sharer in mine.shared {
      <MenuLink href="/offers/{sharer.id}" is_current={@path == "offers/{sharer.id}"}>
        <Icon name={icons.eye}/>{sharer.name}
      </MenuLink>
    }
  </nav>
}

view MenuLink(is_current: Bool, children: view(), ...a) {
  <a aria-current={if is_current { "page" }} ...>
    children()
  </a>
}

// An input and its label. If what's typed is refused, Stet puts the reason after the label, inside
// the div.
pub view Field(label: Str, ...input) {<div><label>{label} <input .../></label></div>}
