// Follows the example in README.md, so change the two together.
import test_tabs { BrowserTab, css, open_tab }
import server/scenarios { checkpoint }
import ./mailbox { mailed_code }
import ./main { play }
import ./page_steps { sign_in_by_form }

const fields = [
  "Name of the offer",
  "Home",
  "Entry price ($)",
  "Monthly charge ($)",
  "Departure fee each year (% of price)",
  "Cap on the fee (% of price)",
]

fn send_offer(tab: BrowserTab, column: [Str]) {
  tab.click("New offer")
  for i, field in fields { tab.type(field, column[i]) }
  tab.click("Save draft")
  tab.click("Send {column[0]}")
}

// The money back, the departure fee, the charges and the total cost.
fn figures(tab: BrowserTab, letter: Str) -> List<Text> {
  tab.texts(css(".outcome.offer-{letter} :is(.money-back strong, .terms > :not(:first-child) dd)"))
}

test "README.md's example leads to the figures that it gives" with scenarios, test_tabs {
  play(() => {
    (tab, since) = (open_tab("/"), checkpoint())
    sign_in_by_form(tab, "admin", "a-password")
    tab.click("Add a buyer")
    tab.type("Their name", "Meg")
    tab.type("Their email", "meg@example.com")
    tab.click("Add buyer")
    send_offer(tab, ["Classic", "Villa 12", "600000", "600", "5", "30"])
    send_offer(tab, ["Gradual", "Villa 12", "650000", "700", "3", "36"])

    tab.visit("/reset#{mailed_code("meg", since)}")
    tab.type("Password", "megs-own-password")
    tab.click("Set password")
    tab.click("Sign in with it")
    sign_in_by_form(tab, "meg", "megs-own-password")

    expect tab.is_visible("If I leave in year 6") and tab.texts(css(".cheapest h3")) == ["Gradual"]
    expect figures(tab, "a") == ["$420,000", "$180,000", "$43,200", "$223,200"]
    expect figures(tab, "b") == ["$533,000", "$117,000", "$50,400", "$167,400"]

    tab.type("Year of leaving", "9")
    expect tab.texts(css(".cheapest h3")) == ["Classic"]
    expect figures(tab, "a") == ["$420,000", "$180,000", "$64,800", "$244,800"]
    expect figures(tab, "b") == ["$474,500", "$175,500", "$75,600", "$251,100"]
    expect tab.texts(css(".stretch :is(small, strong)"))
      == ["Cheapest in years 1 to 8", "Gradual", "Cheapest in years 9 to 40", "Classic"]
    expect tab.texts(css(".change-year")) == ["Year 9", "Year 9"]
  })
}
