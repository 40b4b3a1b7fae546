// The comparison under each viewer's own guesses, read back from the page.
import test_tabs { BrowserTab, css, open_blank_tab }
import server/scenarios { becomes_true }
import ../share/offer_details { Details }
import ../share/terms { Terms }
import ./accepting
import ./main { play }
import ./page_steps { change_slider, interest_slider, settings_of }
import ./village { classic, gradual, low_entry, new_relative, Sale, shared }

with scenarios, test_tabs

// The money back on an offer's card, and then each of its lines.
fn card(tab: BrowserTab, letter: Str) -> List<Text> {
  (names, values) =
    (tab.texts(css(".outcome.offer-{letter} dt")), tab.texts(css(".outcome.offer-{letter} dd")))
  tab.texts(css(".outcome.offer-{letter} .money-back"))
    + List.filled_by(names.size, i => Text("{names[i]}: {values[i]}"))
}

fn runs(tab: BrowserTab) -> List<Text> { tab.texts(css(".stretch :is(small, strong)")) }

test "a guess that the value rises gives a gain to the offer that shares it" {
  play(() => {
    tab = Sale("meg", [classic, shared]).buyer.open_tab("/")
    expect tab.is_visible("These are guesses, not promises. Sales staff can't see them.")
    tab.type("Year of leaving", "3")
    expect card(tab, "b") == [
      "$492,000 back",
      "Entry price: $600,000",
      "Departure fee: $108,000",
      "36 monthly charges: $22,254.48",
      "Total cost (fee + charges): $130,254.48",
    ]
    expect runs(tab) == ["Cheapest in years 1 to 40", "Classic"]
    unguessed = card(tab, "a")
    expect unguessed[0] == "$510,000 back"
      and unguessed.last() == "Total cost (fee + charges): $111,600"

    tab.type(change_slider, "4")
    expect card(tab, "b") == [
      "$529,459.20 back",
      "Entry price: $600,000",
      "Departure fee: $108,000",
      "36 monthly charges: $22,254.48",
      "Share of gain: $37,459.20",
      "Total cost: $92,795.28",
    ]
    expect card(tab, "a") == unguessed
    expect tab.texts(css(".verdict")) == ["Costs $18,804.72 more", "Cheapest"]
    expect runs(tab) == ["Cheapest in years 1 to 40", "Shared"]
    tab.click("Money back table")
    expect tab.texts(css("tr:has(.chosen-year) td")) == ["3", "$510,000", "Cheapest $529,459.20"]
  })
}

test "lost interest changes the cheapest and the marked years, until one press undoes it" {
  play(() => {
    tab = Sale("ned", [classic, gradual, low_entry]).buyer.open_tab("/")
    tab.type(interest_slider, "4")
    expect tab.texts(css(".outcome dd strong")) == ["$386,948.82", "$345,174.34", "$303,009.47"]
    expect tab.texts(css(".money-back strong")) == ["$420,000", "$533,000", "$342,000"]
    expect runs(tab)
      == ["Cheapest in years 1 to 4", "Gradual", "Cheapest in years 5 to 40", "Low entry"]
    expect tab.texts(css(".change-year")) == ["Year 5", "Year 5"]
    for (year, lost) in [(1, "$24,000"), (2, "$49,248"), (6, "$163,748.82")] {
      tab.type("Year of leaving", "{year}")
      expect card(tab, "a")[4] == "Lost interest: {lost}"
    }

    tab.type(change_slider, "-2.5")
    tab.click("Set both to 0")
    expect settings_of(tab) == ["6", "0%", "0%"]
    expect tab.texts(css(".outcome.cheapest :is(h3, dd strong)")) == ["Gradual", "$167,400"]
    expect tab.texts(css(".stretch small"))
      == ["Cheapest in years 1 to 6", "Cheapest in years 7 to 17", "Cheapest in years 18 to 40"]
    expect tab.texts(css(".stretch strong")) == ["Gradual", "Low entry", "Classic"]
  })
}

test "a loss comes off the money back, down to nothing" {
  play(() => {
    sale = Sale("meg", [classic, shared])
    tab = sale.buyer.open_tab("/")
    tab.type(change_slider, "-10")
    tab.type("Year of leaving", "3")
    expect card(tab, "b")[0] == "$410,700 back"
    expect card(tab, "b")[4..] == ["Share of loss: $81,300", "Total cost: $211,554.48"]

    tab.type("Year of leaving", "9")
    sale.revise(sale.offer(1), Details {
      ..shared,
      terms: Terms { ..shared.terms, value_share: 100 },
    })

    expect becomes_true(15s, () => card(tab, "b")[0] == "$16,452.30 back")
    tab.click("A year later")
    expect card(tab, "b") == [
      "$0 back",
      "Entry price: $600,000",
      "Departure fee (capped): $216,000",
      "120 monthly charges: $82,537.56",
      "Share of loss: $384,000",
      "Total cost: $682,537.56",
    ]
  })
}

// How far down a chart each year of an offer's line is, in percent.
fn heights(tab: BrowserTab, measure: Str, letter: Str) -> List<F64> {
  points =
    tab.attribute(css(".chart-{measure} polyline.offer-{letter}"), "points") else panic("no line")
  points.words().list().map(point => point.cut(',').1?.to_float() else panic("not a point"))
}

test "a cost below zero reads as being ahead, and is drawn below a zero line" {
  play(() => {
    tab = Sale("meg", [classic, shared]).buyer.open_tab("/")
    expect tab.count(css(".zero-line")) == 0
    tab.type(change_slider, "8")
    tab.type("Year of leaving", "12")
    expect card(tab, "b") == [
      "$839,450.99 back",
      "Entry price: $600,000",
      "Departure fee (capped): $216,000",
      "144 monthly charges: $102,178.92",
      "Share of gain: $455,450.99",
      "Total cost: Ahead by $137,272.07",
    ]
    expect tab.texts(css(".verdict")) == ["Costs $403,672.07 more", "Cheapest"]

    // The chart spans $800,000, and $137,272.07 is 17.16% of that below its middle.
    expect tab.texts(css(".chart-total_cost .dollar-tick"))
      == ["-$400K", "-$200K", "$0", "$200K", "$400K"]
    expect tab.texts(css(".zero-line")) == ["$0"]
    expect heights(tab, "total_cost", "b")[11] == 67.16

    tab.click("Cost table")
    expect tab.texts(css("tr:has(.chosen-year) td"))
      == ["12", "$266,400", "Cheapest Ahead by $137,272.07"]
  })
}

test "a line that turns around stays inside its chart" {
  play(() => {
    tab = Sale("meg", [shared]).buyer.open_tab("/")
    for change in ["-10", "2", "4", "5.5", "10"] {
      tab.type(change_slider, change)
      for year in ["1", "40"] {
        tab.type("Year of leaving", year)
        for measure in ["total_cost", "money_back"] {
          expect heights(tab, measure, "a").all(height => 0.0 <= height <= 100.0)
        }
      }
    }
  })
}

test "the buttons move each guess by a half, as far as its limits, in any language" {
  play(() => {
    Sale("meg", [shared]).buyer.open_tab("/", browser: "home").close()
    tab = open_blank_tab(browser: "home")
    tab.set_language(each("en-US", "de-DE"))
    tab.visit("/")
    expect tab.is_disabled("A lower rate of interest")
    for label in ["A lower change in value", "A higher rate of interest"] { tab.click(label) }
    expect settings_of(tab) == ["6", "-0.5%", "0.5%"]
    expect tab.value(change_slider).to_float() == -0.5

    tab.type(change_slider, "-9.5")
    tab.click("A lower change in value")
    tab.type(interest_slider, "10")
    expect tab.is_disabled("A lower change in value")
      and tab.is_disabled("A higher rate of interest")
    for label in ["A higher change in value", "A lower rate of interest"] { tab.click(label) }
    expect settings_of(tab) == ["6", "-9.5%", "9.5%"]
  })
}

test "whoever looks at a contract has their own guesses, which start at 0 on each visit" {
  play(() => {
    sale = Sale("meg", [shared])
    (rae, _) = new_relative(sale.buyer, "rae")
    sale.buyer.send(Server.accepting.accept(sale.offer(0)))
    for viewer in [copy sale.buyer, rae, copy sale.staff] {
      tab = viewer.open_tab("/offers/{sale.buyer_id}")
      expect settings_of(tab) == ["6", "0%", "0%"]
      tab.type(change_slider, "4")
      tab.type(interest_slider, "3")
      expect tab.texts(css(".outcome dd strong")) == ["$302,915.75"]
      tab.reload()
      expect settings_of(tab) == ["6", "0%", "0%"]

      tab.type(change_slider, "4")
      tab.click("Your account")
      tab.back()
      expect settings_of(tab) == ["6", "0%", "0%"]
    }
  })
}
