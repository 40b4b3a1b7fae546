// The comparison, read back from the page. Every figure here was worked out by hand.
import test_tabs { css }
import server/scenarios { becomes_true, wait }
import ./main { play }
import ./village { classic, gradual, low_entry, Sale }

with scenarios, test_tabs

test "a buyer sees what each offer returns and costs in the year that they choose" {
  play(() => {
    tab = Sale("meg", [classic, gradual, low_entry]).buyer.open_tab("/")
    expect tab.is_visible("If I leave in year 6")
    expect tab.texts(css(".money-back strong")) == ["$420,000", "$533,000", "$342,000"]
    expect tab.texts(css(".outcome.offer-b dd")) == ["$650,000", "$117,000", "$50,400", "$167,400"]
    expect tab.texts(css(".verdict")) == ["Costs $55,800 more", "Cheapest", "Costs $9,000 more"]
    expect tab.count(css("dt", text: "Departure fee (capped)")) == 2

    tab.click("A year later")
    expect tab.texts(css(".outcome dd strong")) == ["$230,400", "$195,300", "$187,800"]
    expect tab.texts(css(".outcome.cheapest h3")) == ["Low entry"]

    tab.type("Year of leaving", "1")
    expect tab.texts(css(".money-back strong")) == ["$570,000", "$630,500", "$414,000"]
    expect tab.is_visible("12 monthly charges") and tab.is_disabled("A year sooner")
  })
}

test "trying a year needs no server, and leaves no trace in the address or on the device" {
  play(() => {
    sale = Sale("meg", [classic])
    tab = sale.buyer.open_tab("/")
    tab.set_network(:offline, optional: true)
    tab.type("Year of leaving", "40")
    expect tab.texts(css(".outcome dd strong")) == ["$468,000"]
    expect tab.address() == "/offers/{sale.buyer_id}"
    tab.set_network(:ok)
    tab.reload()
    expect tab.is_visible("If I leave in year 6")
  })
}

test "offers appear as they're sent, and equal ones share first place" {
  play(() => {
    sale = Sale("meg", [])
    tab = sale.buyer.open_tab("/")
    expect tab.has_text(css(".empty"), "There are no open offers just now.")
    for _ in 0..2 { sale.send(classic) }
    expect becomes_true(
      15s,
      () => tab.texts(css(".verdict")) == ["Equal cheapest", "Equal cheapest"],
    )
  })
}

test "an offer that has expired is left out of the comparison" {
  play(() => {
    sale = Sale("meg", [classic, Details { ..gradual, closes_at: Clock.now() + 1h }, low_entry])
    wait(2h)
    tab = sale.buyer.open_tab("/")
    expect tab.texts(css(".outcome h3")) == ["Classic", "Low entry"]
    expect tab.texts(css(".outcome.cheapest h3")) == ["Low entry"]
    expect tab.texts(css(".expired h3")) == ["Gradual"]
  })
}
