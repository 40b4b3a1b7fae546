// The comparison, read back from the page. Every figure here was worked out by hand.
import test_tabs { BrowserTab, css, open_blank_tab }
import server/scenarios { becomes_true, wait }
import ./main { play }
import ./page_steps { click_chart }
import ./village { classic, gradual, low_entry, Sale }

with scenarios, test_tabs

test "a buyer sees what each offer returns and costs in the year that they choose" {
  play(() => {
    tab = Sale("meg", [classic, gradual, low_entry]).buyer.open_tab("/")
    expect tab.is_visible("If I leave in year 6")
    expect tab.texts(css(".money-back strong")) == ["$420,000", "$533,000", "$342,000"]
    expect tab.texts(css(".outcome.offer-b dd")) == ["$650,000", "$117,000", "$50,400", "$167,400"]
    expect tab.texts(css(".verdict")) == ["Costs $55,800 more", "Cheapest", "Costs $9,000 more"]
    expect tab.count(css("dt", text: "Departure fee (capped)")) == 2

    tab.click("A year later")
    expect tab.texts(css(".outcome dd strong")) == ["$230,400", "$195,300", "$187,800"]
    expect tab.texts(css(".outcome.cheapest h3")) == ["Low entry"]

    tab.type("Year of leaving", "1")
    expect tab.texts(css(".money-back strong")) == ["$570,000", "$630,500", "$414,000"]
    expect tab.is_visible("12 monthly charges") and tab.is_disabled("A year sooner")
  })
}

test "trying a year needs no server, and leaves no trace in the address or on the device" {
  play(() => {
    sale = Sale("meg", [classic])
    tab = sale.buyer.open_tab("/")
    tab.set_network(:offline, optional: true)
    tab.type("Year of leaving", "40")
    expect tab.texts(css(".outcome dd strong")) == ["$468,000"]
    expect tab.address() == "/offers/{sale.buyer_id}"
    tab.set_network(:ok)
    tab.reload()
    expect tab.is_visible("If I leave in year 6")
  })
}

test "offers appear as they're sent, and equal ones share first place" {
  play(() => {
    sale = Sale("meg", [])
    tab = sale.buyer.open_tab("/")
    expect tab.has_text(css(".empty"), "There are no open offers just now.")
    for _ in 0..2 { sale.send(classic) }
    expect becomes_true(
      15s,
      () => tab.texts(css(".verdict")) == ["Equal cheapest", "Equal cheapest"],
    )
  })
}

test "an offer that has expired is left out of the comparison" {
  play(() => {
    sale = Sale("meg", [classic, Details { ..gradual, closes_at: Clock.now() + 1h }, low_entry])
    wait(2h)
    tab = sale.buyer.open_tab("/")
    expect tab.texts(css(".outcome h3")) == ["Classic", "Low entry"]
    expect tab.texts(css(".outcome.cheapest h3")) == ["Low entry"]
    expect tab.texts(css(".expired h3")) == ["Gradual"]
  })
}

test "the charts draw each offer, and mark the years in which the cheapest changes" {
  play(() => {
    tab = Sale("meg", [classic, gradual, low_entry]).buyer.open_tab("/")
    expect tab.texts(css(".stretch small"))
      == ["Cheapest in years 1 to 6", "Cheapest in years 7 to 17", "Cheapest in years 18 to 40"]
    expect tab.is_visible("The cheapest offer changes twice. Dashed lines mark the years.")
    expect tab.texts(css(".stretch strong")) == ["Gradual", "Low entry", "Classic"]
    expect tab.texts(css(".change-year")) == ["Year 7", "Year 18", "Year 7", "Year 18"]
    expect tab.texts(css(".change .letter")) == ["C", "A", "C", "A"]

    // The charts run from year 1 to year 20, so year 7 is 6/19 of the way across.
    expect tab.texts(css(".chart-total_cost .year-tick")) == ["1", "5", "10", "15", "20"]
    expect attribute(tab, ".chart-total_cost line:first-child", "x1") == "31.58%"

    // Classic costs $37,200 in year 1, $223,200 in year 6 and $324,000 in year 20.
    expect tab.texts(css(".chart-total_cost .dollar-tick"))
      == ["$0", "$100K", "$200K", "$300K", "$400K", "$500K"]
    costs = attribute(tab, ".chart-total_cost polyline.offer-a", "points")
    expect costs.starts_with("0.00,92.56 ")
      and costs.contains(" 26.32,55.36 ")
      and costs.ends_with(" 100.00,35.20")
    expect attribute(tab, ".chart-total_cost circle.offer-a", "cy") == "55.36%"
    expect attribute(tab, ".chart-total_cost circle.offer-a", "cx") == "26.32%"

    // Low entry returns $414,000 in year 1, and $342,000 from year 3.
    expect tab.texts(css(".chart-money_back .dollar-tick")).last() == "$800K"
    returns = attribute(tab, ".chart-money_back polyline.offer-c", "points")
    expect returns.starts_with("0.00,48.25 ") and returns.ends_with(" 100.00,57.25")

    tab.click(css(".stretch:nth-child(2)"))
    expect tab.is_visible("If I leave in year 7")
    tab.type("Year of leaving", "33")
    expect tab.texts(css(".chart-total_cost .year-tick")).last() == "35"
  })
}

test "the charts are in plain dollars, like every other amount, wherever the buyer lives" {
  play(() => {
    Sale("meg", [classic]).buyer.open_tab("/", browser: "home").close()
    tab = open_blank_tab(browser: "home")
    tab.set_language(each("en-US", "en-AU", "en-NZ", "en-CA"))
    tab.visit("/")
    expect tab.texts(css(".chart-total_cost .dollar-tick")) == ["$0", "$100K", "$200K", "$300K"]
  })
}

test "the tables give each offer's cost and money back in the chosen year" {
  play(() => {
    tab = Sale("meg", [classic, gradual, low_entry]).buyer.open_tab("/")
    tab.click("Cost table")
    expect tab.texts(css("th")) == ["Year", "A: Classic", "B: Gradual", "C: Low entry"]
    expect tab.texts(css("tr:has(.chosen-year) td"))
      == ["6", "$223,200", "Cheapest $167,400", "$176,400"]
    tab.click("Money back table")
    tab.click("A year later")
    expect tab.texts(css("tr:has(.chosen-year) td"))
      == ["7", "$420,000", "$513,500", "Cheapest $342,000"]
  })
}

fn attribute(tab: BrowserTab, selector: Str, name: Str) -> Text {
  tab.attribute(css(selector), name) else panic("it has no such attribute")
}

test "a click on either chart chooses the nearest year" {
  play(() => {
    tab = Sale("meg", [classic, gradual, low_entry]).buyer.open_tab("/")
    tab.resize(each(1280, 390), 800)

    // The charts run from year 1 to year 20, so year 7 is from 5.5/19 to 6.5/19 of the way across.
    for measure in ["total_cost", "money_back"] {
      for (fraction, year) in [(0.01, 1), (0.28, 6), (0.30, 7), (0.33, 7), (0.35, 8), (0.99, 20)] {
        click_chart(tab, measure, fraction)
        expect tab.texts(css(".year-picker strong")) == ["{year}"]
      }
    }

    expect tab.texts(css(".outcome dd strong")) == ["$324,000", "$402,000", "$336,000"]

    // Now they run to year 35, so halfway is year 18.
    tab.type("Year of leaving", "33")
    click_chart(tab, "total_cost", 0.5)
    expect tab.texts(css(".year-picker strong")) == ["18"]
  })
}
