// The top bar and the menu, measured in Chromium.
import test_tabs { BoundingBox, BrowserTab, css }
import server/scenarios
import ./account { UserName }
import ./main { play }
import ./people
import ./relatives
import ./village { classic, invited, Sale, signed_in }

with scenarios, test_tabs

// Has a buyer of each name invite rae@example.com.
fn share_with_rae(names: [UserName]) {
  for i, name in names {
    sale = Sale("buyer{i}", [classic], name: name)
    sale.buyer.send(Server.relatives.invite("Rae", "rae@example.com"))
  }
}

test "a relative of three buyers can open each one's offers, and her account, and sign out" {
  set_time_limit(5m)
  play(() => {
    names: List<UserName> = ["Margaret Thompson", "Edward Thompson", "Dorothy Thompson"]
    (rae, _) = invited("rae", name: "Rachel Thompson")
    share_with_rae(names)
    tab = rae.open_tab("/")
    for (width, height) in [
      (360, 740), (768, 1024), (820, 1180), (844, 390), (1024, 768), (1280, 800),
    ] {
      tab.resize(width, height)
      for name in names {
        tab.click(name)
        expect tab.texts(css("h1")) == ["{name}'s offers"]
        expect not tab.overflows_horizontally(css("html"))
      }

      tab.click("Your account")
      expect tab.address() == "/account"
      tab.hover("Sign out")
    }

    tab.click("Sign out")
    expect tab.is_visible("Sign in")
  })
}

// ## Whoever looks, at any width

type Spelling = ordinary | widest | widest_with_spaces
type NameLength = Int where 1 <= it <= 100

data Name { spelling: Spelling, length: NameLength }

fn Name.spelled(self) -> UserName {
  pattern = match @spelling {
    :ordinary => "Margaret Featherstonehaugh-Cholmondeley "
    :widest => "W"
    :widest_with_spaces => "WWWW "
  }

  UserName.of(Text(pattern.repeat(100).first_bytes(@length))) else panic("it's a valid name")
}

type Part = relative | buyer | buyer_on_the_staff
type Sharers = List<Name> where it.size <= 9

// Opens a page that has a year to choose. Joining the staff ends all sharing.
fn tab_of(part: Part, name: Name, sharers: [Name]) -> BrowserTab {
  if part is :relative { _ = invited("rae", name: name.spelled()) }
  own = if part is :relative { none } else { some(Sale("rae", [classic], name: name.spelled())) }
  share_with_rae(sharers.map(it => it.spelled()))
  sale = own else return signed_in("rae").open_tab("/")
  if part is :buyer_on_the_staff {
    sale.staff.send(Server.people.set_role(sale.buyer_id, :staff))
  }

  signed_in("rae").open_tab("/offers/{sale.buyer_id}")
}

// Lengths are rounded as they're drawn, so this allows half a pixel.
fn holds(outer: BoundingBox, inner: BoundingBox) -> Bool {
  outer.x - 0.5 <= inner.x
    and outer.y - 0.5 <= inner.y
    and inner.x + inner.width <= outer.x + outer.width + 0.5
    and inner.y + inner.height <= outer.y + outer.height + 0.5
}

fn expect_to_fit(tab: BrowserTab, width: Int) {
  tab.resize(width, 700)
  expect not tab.overflows_horizontally(css("html, .shell > header, .shell > header :is(nav, a)"))

  bars = tab.bounding_boxes(css(".shell > header, nav"))
  controls = tab.bounding_boxes(css(".shell > header :is(a, button)"))
  for i, control in controls {
    expect bars.any(bar => holds(bar, control)) and control.width >= 24.0 and control.height >= 24.0
    expect not controls[..i].any(other => other.overlaps(control))
  }

  for part in tab.bounding_boxes(css(".shell > header a > *")) {
    expect controls.any(control => holds(control, part))
  }

  // What stays in view mustn't hide the year, or the end of the page.
  if tab.count(css(".year-picker")) == 0 { return }
  tab.scroll_by(css("main"), 0.0, tab.bounding_box(css(".outcomes")).y - 200.0)
  year = tab.bounding_box(css(".year-picker h2"))
  expect year.y >= 0.0
  expect not tab.bounding_boxes(css(".shell > header, nav")).any(bar => bar.overlaps(year))

  tab.scroll_by(css("main"), 0.0, 9_000.0)
  last = tab.bounding_box(css(".offer-cards footer"))
  expect not tab.bounding_boxes(css(".shell > header, nav")).any(bar => bar.overlaps(last))
  tab.scroll_by(css("main"), 0.0, -9_000.0)
}

type Width = Int where 360 <= it <= 1_400

// The look's phone layout ends at 768 pixels.
const widths: List<Width> = [360, 768, 769, 844, 1024, 1153, 1280]

test "the top bar and the menu fit, whoever looks and whatever the names" (
  part: Part,
  name: Name,
  sharers: Sharers,
  width: Width,
) {
  set_time_limit(5m)
  play(() => {
    tab = tab_of(part, name, sharers)
    for tried in [width, 360, 769] { expect_to_fit(tab, tried) }
  })
}

test "the top bar and the menu fit with the most that each of their layouts takes" {
  set_time_limit(5m)
  play(() => {
    (part, length, sharers) = each(
      (Part.relative, 20, 1),
      (:buyer, 20, 0),
      (:buyer_on_the_staff, 100, 0),
      (:relative, 30, 4),
      (:buyer, 30, 2),
      (:buyer, 100, 9),
    )
    name = Name { spelling: each(:widest, :widest_with_spaces), length }
    tab = tab_of(part, name, List.filled(sharers, name))
    for width in widths { expect_to_fit(tab, width) }
  })
}

test "an ordinary buyer's top bar and menu stay in view as the page scrolls" {
  set_time_limit(5m)
  play(() => {
    tab = Sale("meg", [classic], name: "Margaret Thompson").buyer.open_tab("/")
    for width in widths {
      tab.resize(width, 700)
      before = tab.bounding_boxes(css(".shell > header, nav"))
      tab.scroll_by(css("main"), 0.0, 100.0)
      expect tab.bounding_boxes(css(".shell > header, nav")) == before
      expect before[0].y == 0.0 and before[0].height <= 56.0
    }
  })
}
