// What the screens share.
import avatar { Avatar }
import icons { Icon }
import router
import widgets/dialog
import widgets/toasts
import ../../src/places { Places }
import ./sign_in { SignInAgain }

pub const app_name = "If I Leave in Year Six"

// Goes around every screen.
pub view Layout(children: view()) {
  <title>{app_name}</title>
  if Server.session_ended { <SignInAgain/> }

  // An invisible screen keeps its typing and its scroll position.
  <div class.signed-out={Server.session_ended}>
    children()
    <dialog.ConfirmDialog/>
    <toasts.ToastList/>
  </div>

  // The last title wins, and the screen's may be private.
  if Server.session_ended { <title>"Sign in again"</title> }
}

// Goes around the screens that need no account.
pub view Doorstep(children: view()) in Layout { <main class="flow narrow">children()</main> }

// Goes around the screens that need an account.
pub view Shell(children: view()) in Layout {
  live mine = await Server.places.mine()

  task live { await Server.follow_changes() }

  <div class="shell" class.crowded={is_crowded(@mine)} class.long-menu={has_long_menu(@mine)}>
    <header>
      <a class="brand" href="/"><Icon name={icons.trees}/>{app_name}</a>
      <Menu mine={@mine}/>
      <div class="row end">
        <a class="me" href="/account" aria-label="Your account">
          <Avatar name={@mine.name}/>
          <span class="person wide-only">{@mine.name}</span>
        </a>
        <button class="ghost" on.click={Server.sign_out("/")}>"Sign out"</button>
      </div>
    </header>
    <main class="flow">children()</main>
  </div>
}

fn count_links(mine: Places) -> Int {
  mine.shared.size + 2 * [mine.is_staff, mine.buyer_id is not none].count(it => it)
}

// Whether it may be too much for one row of a tablet's top bar.
fn is_crowded(mine: Places) -> Bool {
  count_links(mine) > 2
    or mine.shared.size > 1
    or mine.name.char_count() > 20
    or mine.shared.any(sharer => sharer.name.char_count() > 20)
}

// Whether it may be too much for the strip at the foot of a phone.
fn has_long_menu(mine: Places) -> Bool {
  count_links(mine) > 4 or mine.shared.any(sharer => sharer.name.char_count() > 30)
}

view Menu(mine: Places) {
  live path = router.segments().join("/")

  <nav class="places">
    if mine.is_staff {
      <MenuLink href="/" is_current={@path == "" or @path.starts_with("buyers/")}>
        <Icon name={icons.handshake}/>"Buyers"
      </MenuLink>
      <MenuLink href="/people" is_current={@path == "people"}>
        <Icon name={icons.users}/>"People"
      </MenuLink>
    }
    if mine.buyer_id is some(id) {
      <MenuLink href="/offers/{id}" is_current={@path.starts_with("offers/{id}")}>
        <Icon name={icons.chart_line}/>"My offers"
      </MenuLink>
      <MenuLink href="/family" is_current={@path == "family"}>
        <Icon name={icons.heart_handshake}/>"Family"
      </MenuLink>
    }
    for sharer in mine.shared {
      <MenuLink href="/offers/{sharer.id}" is_current={@path == "offers/{sharer.id}"}>
        <Icon name={icons.eye}/><span class="person">{sharer.name}</span>
      </MenuLink>
    }
  </nav>
}

view MenuLink(is_current: Bool, children: view(), ...a) {
  <a aria-current={if is_current { "page" }} ...>
    children()
  </a>
}

// An input and its label. If what's typed is refused, Stet puts the reason after the label, inside
// the div.
pub view Field(label: Str, ...input) {<div><label>{label} <input .../></label></div>}
