// What fits on a desk screen and on a phone, measured in Chromium.
import calls { Seen }
import test_tabs { BoundingBox, BrowserTab, css }
import server/scenarios { TestClient, wait }
import ../share/offer_details { Details, Home, Inclusions, Title }
import ../share/terms { dearest, Money, Percent, Terms }
import ./accepting
import ./account { UserName }
import ./buyers
import ./main { play }
import ./page_steps { change_slider, interest_slider }
import ./relatives
import ./stays { Note }
import ./village { classic, gradual, new_relative, Sale, shared }

with scenarios, test_tabs

const desk = 1280
const phone = 360

fn is_within(box: BoundingBox, width: Int) -> Bool {
  box.x >= 0.0 and box.x + box.width <= F64(width)
}

// ## The charts' labels

test "a change in a chart's last year leaves the lines' letters in view" {
  play(() => {
    terms = Terms { entry_price: 600_000, monthly_charge: 500, fee_per_year: 6, fee_cap: 32.9 }
    tab = Sale("meg", [classic, Details { ..classic, title: "Late", terms }]).buyer.open_tab("/")
    width = each(desk, phone)
    tab.resize(width, 800)
    expect tab.texts(css(".stretch small"))
      == ["Cheapest in years 1 to 14", "Cheapest in years 15 to 40"]
    expect tab.texts(css(".chart-total_cost .change-year")) == ["Year 15"]
    expect tab.texts(css(".chart-total_cost .line-end")) == ["A", "B"]

    boxes = tab.bounding_boxes(css(".change, .line-end .letter"))
    for i, box in boxes {
      expect is_within(box, width) and not boxes[..i].any(other => other.overlaps(box))
    }
  })
}

// Offer A is the cheapest until `year`. From then on `winners` others tie, and share one label.
fn changing_in(year: Int, winners: Int) -> List<Details> {
  monthly = Terms { entry_price: 600_000, monthly_charge: 1_000, fee_per_year: 0, fee_cap: 0 }
  fee_cap = Percent(2 * year - 1)
  at_once = Terms { ..monthly, monthly_charge: 0, fee_per_year: fee_cap, fee_cap }
  List.filled_by(1 + winners, i => Details {
    ..classic,
    terms: if i == 0 { monthly } else { at_once },
  })
}

test "whenever the cheapest changes, its label is at that year and clear of the lines' letters" {
  set_time_limit(5m)
  play(() => {
    (year, winners) = (each(2, 8, 13, 14, 15, 20, 38, 40), each(1, 5))
    tab = Sale("meg", changing_in(year, winners)).buyer.open_tab("/")
    expect tab.texts(css(".change-year")) == ["Year {year}", "Year {year}"]
    for width in [desk, phone] {
      tab.resize(width, 800)
      for chart in [".chart-total_cost", ".chart-money_back"] {
        label = tab.bounding_box(css("{chart} .change"))
        ticks = tab.bounding_boxes(css("{chart} .year-tick"))

        // Other prices would put a letter at any height.
        for letter in tab.bounding_boxes(css("{chart} .line-end .letter")) {
          expect label.x + label.width <= letter.x
          expect is_within(letter, width) and not ticks.any(tick => tick.overlaps(letter))
        }

        plot = tab.bounding_box(css("{chart} .plot"))
        last = max(15, year.ceil_div(5) * 5)
        mark = plot.x + plot.width * F64(year - 1) / F64(last - 1)
        expect is_within(label, width) and label.x <= mark <= label.x + label.width + 1.0
      }
    }
  })
}

test "a line that goes below zero stays inside its chart, and no label covers a letter" {
  set_time_limit(5m)
  play(() => {
    // At 8%, Shared is always the cheapest. At 4%, Gradual is until year 7, which gets a label.
    (offers, change, year, labels) = each((2, "8", "12", 0), (3, "4", "40", 1))
    tab = Sale("meg", [classic, shared, gradual][..offers]).buyer.open_tab("/")
    tab.type(change_slider, change)
    tab.type("Year of leaving", year)
    expect tab.count(css(".chart-total_cost .change")) == labels
    for width in [desk, phone] {
      tab.resize(width, 800)
      plot = tab.bounding_box(css(".chart-total_cost .plot"))
      line = tab.bounding_box(css(".chart-total_cost polyline.offer-b"))
      zero = tab.bounding_box(css(".zero-line"))
      expect plot.y < line.y < zero.y < line.y + line.height < plot.y + plot.height

      letters = tab.bounding_boxes(css(".line-end .letter"))
      for label in tab.bounding_boxes(css(".change, .dollar-tick span, .year-tick, .axis-name")) {
        expect is_within(label, width) and not letters.any(letter => letter.overlaps(label))
      }
    }
  })
}

// ## The guesses

test "each guess has a slider and buttons as large as the year's on a phone" {
  set_time_limit(5m)
  play(() => {
    tab = Sale("meg", [shared]).buyer.open_tab("/")
    tab.resize(phone, 800)
    years = tab.bounding_boxes(css(".year-picker :is(button, input)"))
    guesses = tab.bounding_boxes(css(".guess :is(button, input)"))
    expect guesses.size == 6
    for i, box in guesses {
      expect is_within(box, phone)
      expect box.width >= years[i % 3].width and box.height >= years[i % 3].height
    }
  })
}

test "the largest figures fit on a phone" {
  set_time_limit(5m)
  play(() => {
    tab = Sale("meg", [Details { ..classic, terms: dearest }, classic]).buyer.open_tab("/")
    tab.resize(phone, 800)
    tab.type("Year of leaving", "40")
    tab.type(change_slider, "10")
    for (interest, cost) in [("10", "$2,074,949,061.04"), ("0", "Ahead by $3,794,814,598.15")] {
      tab.type(interest_slider, interest)
      expect tab.texts(css(".outcome.offer-a strong")) == ["$4,425,925,556.15", cost]
      for display in ["Cost table", "Money back table", "Charts"] {
        tab.click(display)
        expect not tab.overflows_horizontally(css("html, .outcome, .guess-picker"))
      }
    }

    tab.click("Accept offer A…")
    expect not tab.overflows_horizontally(css("dialog[open], dialog .terms"))
  })
}

test "no figure in a table is cut short" {
  set_time_limit(5m)
  play(() => {
    offered = [shared, longest, Details { ..classic, terms: dearest }]
    tab = Sale("meg", offered[..] + offered).buyer.open_tab("/")
    tab.type(change_slider, "10")
    for width in [desk, phone] {
      tab.resize(width, 800)
      for display in ["Cost table", "Money back table"] {
        tab.click(display)
        expect not tab.overflows_horizontally(css("html, .year-table td, .year-table td *"))
        expect tab.count(css(".year-table tbody tr")) == 40
        expect tab.bounding_boxes(css(".year-table th")).all(box => box.width < 300.0)
      }
    }
  })
}

// ## Dialogs

const short_windows = [(390, 664), (844, 390), (1366, 650)]

// Whether all of each match is in the window, and in the part of the dialog that's scrolled to.
fn is_in_view(tab: BrowserTab, target: Str, height: Int) -> Bool {
  frame = tab.bounding_box(css("dialog[open]"))
  (top, bottom) = (max(frame.y, 0.0), min(frame.y + frame.height, F64(height)))
  tab.bounding_boxes(target).all(box => top <= box.y and box.y + box.height <= bottom)
}

const wordy = Details {
  ..shared,
  inclusions: Inclusions.of("Gardening ".repeat(100)) else panic("too long"),
}

const name_and_price = "dialog :is(h2, h3, .terms > :first-child)"

test "the Accept dialog opens at the offer's name and price, every time" {
  set_time_limit(5m)
  play(() => {
    (tab, (width, height)) = (Sale("meg", [wordy]).buyer.open_tab("/"), each(short_windows))
    tab.resize(width, height)
    for _ in 0..2 {
      tab.click("Accept offer A…")
      expect tab.texts(css(name_and_price))
        == ["Accept this offer?", "Shared", "Entry price $600,000"]
      expect is_in_view(tab, css(name_and_price), height)

      tab.scroll_by(css("dialog h2"), 0.0, 5_000.0)
      expect is_in_view(tab, css("dialog :is(label, button)"), height)
      tab.click("Not yet")
    }
  })
}

test "a buyer can accept by keyboard alone, and sees the message that stops a press" {
  set_time_limit(5m)
  play(() => {
    (sale, (width, height)) = (Sale("meg", [wordy]), each(short_windows))
    tab = sale.buyer.open_tab("/")
    tab.resize(width, height)
    tab.press_in("Accept offer A…", "enter")
    tab.press("tab")
    expect tab.is_focused("I understand that this can't be undone")
    expect is_in_view(tab, css("dialog input"), height)
    for key in ["space", "tab"] { tab.press(key) }
    expect tab.is_focused("Accept this offer") and is_in_view(tab, "Accept this offer", height)

    // Her page has heard of the first revision when she presses, but not of the second.
    for (entry_price, pause) in [(Money(700_000), 20s), (Money(800_000), 0s)] {
      sale.revise(sale.offer(0), Details { ..wordy, terms: Terms { ..wordy.terms, entry_price } })
      wait(pause)
      tab.press("enter")
      expect tab.has_text(css("dialog [role=alert]"), "has changed since")
      expect is_in_view(tab, css("dialog [role=alert], {name_and_price}"), height)
      wait(1s)
    }

    tab.press("enter")
    expect sale.folder(sale.buyer).contract?.details.terms.entry_price == 800_000
  })
}

// Each dialog that asks for a yes, about the longest offer.
type Question = accept | withdraw | delete | delete_invitation

fn Question.open(self, width: Int, height: Int) -> BrowserTab {
  sale = Sale("meg", [])
  if self is :delete { _ = sale.draft(longest) } else { sale.send(longest) }
  _ = sale.staff.send(Server.buyers.add(longest_name, "ned@example.com"))

  (office, more) = (Text("/buyers/{sale.buyer_id}"), Text("More for {longest.title}"))
  tab = match self {
    :accept => sale.buyer.open_tab("/")
    :withdraw | :delete => sale.staff.open_tab(office)
    :delete_invitation => sale.staff.open_tab("/people")
  }

  tab.resize(width, height)
  match self {
    :accept => tab.click("Accept offer A…")
    :withdraw => for label in [more[..], "Withdraw"] { tab.click(label) }
    :delete => for label in [more[..], "Delete"] { tab.click(label) }
    :delete_invitation => tab.click("Delete ned@example.com")
  }

  tab
}

test "every dialog that asks for a yes opens at what it's about, however much it holds" {
  set_time_limit(5m)
  play(() => {
    (question, (width, height)) = (each(Question.all), each((phone, 560), (640, 360), (844, 390)))
    tab = question.open(width, height)
    expect is_in_view(tab, css(name_and_price), height)
    expect is_within(tab.bounding_box(css("dialog[open]")), width)
  })
}

// ## Long names

test "a long offer name wraps on a phone" {
  play(() => {
    long = Details { ..classic, title: "Supercalifragilisticexpialidociousvillas" }
    tab = Sale("meg", [long, gradual]).buyer.open_tab("/")
    tab.resize(phone, 800)
    expect tab.texts(css(".stretch:last-child :is(small, strong)"))
      == ["Cheapest in years 9 to 40", "Supercalifragilisticexpialidociousvillas"]
    expect not tab.overflows_horizontally(css("html"))
    expect not tab.overflows_horizontally(css(".stretch, .stretch strong"))
    expect is_within(tab.bounding_box(css(".stretch:last-child strong")), phone)
  })
}

// As long as each may be, in the widest letter, and with nowhere to break.
const longest = Details {
  ..classic,
  title: Title.of("W".repeat(40)) else panic("too long"),
  home: Home.of("W".repeat(80)) else panic("too long"),
  inclusions: Inclusions.of("W".repeat(1_000)) else panic("too long"),
}

const longest_name = UserName.of("W".repeat(100)) else panic("too long")
const longest_note = Note.of("W".repeat(200)) else panic("too long")

// Lists the screens, dialogs and toasts that are too wide for the window.
data Tour { width: Int = phone, too_wide: List<Text> = [] }

fn Tour.measure(edit self, name: Str, tab: BrowserTab) {
  if tab.overflows_horizontally(css("html, dialog[open], .toast")) { @too_wide.push(name) }
}

fn Tour.visit(edit self, name: Str, viewer: TestClient, address: Str) -> BrowserTab {
  tab = viewer.open_tab(address)
  tab.resize(@width, 800)
  @measure(name, tab)
  tab
}

test "no screen scrolls sideways on a phone or wider, whatever has been typed" {
  set_time_limit(5m)
  play(() => {
    sale = Sale("meg", [], name: longest_name)
    (rae, _) = new_relative(sale.buyer, "rae")
    sale.buyer.send(Server.relatives.invite(longest_name, "{"w".repeat(60)}@example.com"))
    sale.buyer.send(Server.stays.save(20, longest_note))
    (offers, office) = (Text("/offers/{sale.buyer_id}"), Text("/buyers/{sale.buyer_id}"))

    var tour = Tour { width: each(phone, 769, 1024, desk) }
    _ = tour.visit("no offers", sale.staff, office)
    for details in [longest, Details { ..longest, terms: gradual.terms }] { sale.send(details) }
    tab = tour.visit("own offers", sale.buyer, offers)
    tab.click("Cost table")
    tour.measure("table", tab)
    tab.click("Accept offer A…")
    tour.measure("accepting", tab)
    family = tour.visit("family", sale.buyer, "/family")
    family.click("Stop sharing with {longest_name}")
    tour.measure("stopping a relative", family)
    _ = tour.visit("account", sale.buyer, "/account")
    _ = tour.visit("shared offers", rae, offers)
    _ = tour.visit("people", sale.staff, "/people")
    _ = tour.visit("one buyer", sale.staff, office)
    _ = tour.visit("new offer", sale.staff, "{office}/new")
    _ = tour.visit("revising", sale.staff, "{office}/offers/{sale.offer(0).value.id}")

    buyers_tab = tour.visit("buyers", sale.staff, "/")
    buyers_tab.click("Add a buyer")
    buyers_tab.type("Their name", "Bob Hale")
    buyers_tab.type("Their email", "meg@example.com")
    buyers_tab.click("Add buyer")
    tour.measure("a second buyer's refusal", buyers_tab)

    sale.buyer.send(Server.accepting.accept(sale.offer(0)))
    _ = tour.visit("contract", sale.buyer, offers)
    _ = tour.visit("contract for staff", sale.staff, office)
    expect tour.too_wide == []
  })
}

test "the longest name is saved, and neither the page nor its form scrolls sideways on a phone" {
  set_time_limit(5m)
  play(() => {
    sale = Sale("meg", [classic])
    var tour = Tour {}
    tab = tour.visit("one buyer", sale.staff, "/buyers/{sale.buyer_id}")
    tab.click("Change name")
    tab.type("Their name", longest_name)
    tour.measure("typing", tab)
    tab.click("Save name")
    expect tab.texts(css("h1")) == [longest_name]
    tour.measure("saved", tab)

    // The form then has two such names, the contract's and a colleague's.
    sale.buyer.send(Server.accepting.accept(sale.offer(0)))
    tab.click("Change name")
    other = UserName.of("M".repeat(100)) else panic("too long")
    sale.staff.send(Server.buyers.rename(sale.buyer_id, Seen.of(Text(longest_name)), other))
    tab.click("Save name")
    expect tab.has_text(css("dialog .form-error"), "It's now {other}.")
    tour.measure("refused", tab)
    expect not tab.overflows_horizontally(css("dialog :is(form, p, .form-error)"))
    expect tour.too_wide == []
  })
}
