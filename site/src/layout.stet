// What the screens share.
import avatar { Avatar }
import icons { Icon }
import router
import widgets/dialog
import widgets/toasts
import ../../src/places { Places }
import ./sign_in { SignInAgain }

pub const app_name = "If I Leave in Year Six"

// Goes around every screen.
pub view Layout(children: view()) {
  <title>{app_name}</title>
  if Server.session_ended { <SignInAgain/> }

  // An invisible screen keeps its typing and its scroll position.
  <div class.signed-out={Server.session_ended}>
    children()
    <dialog.ConfirmDialog/>
    <toasts.ToastList/>
  </div>

  // The last title wins, and the screen's may be private.
  if Server.session_ended { <title>"Sign in again"</title> }
}

// Goes around the screens that need no account.
pub view Doorstep(children: view()) in Layout { <main class="flow narrow">children()</main> }

// Goes around the screens that need an account.
pub view Shell(children: view()) in Layout {
  live mine = await Server.places.mine()

  task live { await Server.follow_changes() }

  <div class="shell" class.crowded={is_crowded(@mine)} class.long-menu={has_long_menu(@mine)}>
    <header>
      <a class="brand" href="/"><Icon name={icons.trees}/>{app_name}</a>
      <Menu mine={@mine}/>
      <div class="row end">
        <a class="me" href="/account" aria-label="Your account">
          <Avatar name={@mine.name}/>
          <span class="person wide-only">{@mine.name}</span>
        </a>
        <button class="ghost" on.click={Server.sign_out("/")}>"Sign out"</button>
      </div>
    </header>
    <main class="flow">children()</main>
  </div>
}

// The top bar and the menu only stay pinned while they're sure to fit. The page can't measure text
// before it's drawn, so it goes by these counts. Each is an amount that fits in the narrowest
// window of its layout, with names all in the widest letter. src/top_bar.tests tries exactly these
// in Chromium, so run that after changing one of them, or a rule in style.css that's named here.

// From 769 pixels, a bar that isn't `.crowded` has one row, with the site's name, the links and the
// user's name. Each `.person` wraps at 16vw, and the bar mustn't grow past `--under-bar`, which is
// where the year is pinned.
const most_links_in_row = 2
const most_sharers_in_row = 1
const longest_name_in_row = 20

// From 360 to 768 pixels, a menu that isn't a `.long-menu` is one strip at the foot. Its links
// share the width, and it mustn't grow so tall that it covers the end of the page.
const most_links_in_strip = 4
const longest_name_in_strip = 30

// As many as `Menu` draws.
fn count_links(mine: Places) -> Int {
  staff_links = if mine.is_staff { 2 } else { 0 }              // Buyers and People
  buyer_links = if mine.buyer_id is not none { 2 } else { 0 }  // My offers and Family
  staff_links + buyer_links + mine.shared.size
}

fn is_crowded(mine: Places) -> Bool {
  count_links(mine) > most_links_in_row
    or mine.shared.size > most_sharers_in_row
    or mine.name.char_count() > longest_name_in_row
    or mine.shared.any(sharer => sharer.name.char_count() > longest_name_in_row)
}

// A phone doesn't show the user's own name.
fn has_long_menu(mine: Places) -> Bool {
  count_links(mine) > most_links_in_strip
    or mine.shared.any(sharer => sharer.name.char_count() > longest_name_in_strip)
}

view Menu(mine: Places) {
  live path = router.segments().join("/")

  <nav class="places">
    if mine.is_staff {
      <MenuLink href="/" is_current={@path == "" or @path.starts_with("buyers/")}>
        <Icon name={icons.handshake}/>"Buyers"
      </MenuLink>
      <MenuLink href="/people" is_current={@path == "people"}>
        <Icon name={icons.users}/>"People"
      </MenuLink>
    }
    if mine.buyer_id is some(id) {
      <MenuLink href="/offers/{id}" is_current={@path.starts_with("offers/{id}")}>
        <Icon name={icons.chart_line}/>"My offers"
      </MenuLink>
      <MenuLink href="/family" is_current={@path == "family"}>
        <Icon name={icons.heart_handshake}/>"Family"
      </MenuLink>
    }
    for sharer in mine.shared {
      <MenuLink href="/offers/{sharer.id}" is_current={@path == "offers/{sharer.id}"}>
        <Icon name={icons.eye}/><span class="person">{sharer.name}</span>
      </MenuLink>
    }
  </nav>
}

view MenuLink(is_current: Bool, children: view(), ...a) {
  <a aria-current={if is_current { "page" }} ...>
    children()
  </a>
}

// An input and its label. If what's typed is refused, Stet puts the reason after the label, inside
// the div.
pub view Field(label: Str, ...input) {<div><label>{label} <input .../></label></div>}
