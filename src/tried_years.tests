// Sales staff can't see the years or the guesses that a buyer tries, because nothing that the page
// sends depends on them. Each test has two buyers with the same offers, of whom only one tries any.
import test_tabs { BrowserTab, TabStorageArea, css }
import server/scenarios { wait }
import ../share/terms { Guesses }
import ./page_steps { change_slider, click_chart, interest_slider, settings_of }
import ./stays
import ./village { classic, gradual, low_entry, Sale }
import ./wiretap { play_tapped, requests_during }

with scenarios, test_tabs

// Every way of choosing a year or a guess, and what it ends on.
table Way       | year: Int | change: Str | interest: Str {
  slider        | 33        | "0%"        | "0%"
  buttons       | 7         | "0%"        | "0%"
  chart         | 15        | "0%"        | "0%"
  stretch       | 18        | "0%"        | "0%"
  saved_stay    | 12        | "0%"        | "0%"
  guess_sliders | 6         | "8%"        | "5%"
  guess_buttons | 6         | "-0.5%"     | "0.5%"
  guesses_reset | 6         | "0%"        | "0%"
  saved_guesses | 20        | "4%"        | "3%"
}

fn Way.settings(self) -> List<Text> { ["{@year}", @change, @interest] }

fn Way.choose(self, tab: BrowserTab) {
  match self {
    :slider => for year in [1, 40, 33] { tab.type("Year of leaving", "{year}") }
    :buttons => for label in ["A year later", "A year later", "A year sooner"] { tab.click(label) }
    :chart => click_chart(tab, "total_cost", 0.74)
    :stretch => tab.click(css(".stretch:last-child"))
    :saved_stay => tab.click("Year 12")
    :guess_sliders => {
      tab.type(change_slider, "8")
      tab.type(interest_slider, "5")
    }
    :guess_buttons => for label in ["A lower change in value", "A higher rate of interest"] {
      tab.click(label)
    }
    :guesses_reset => {
      tab.type(change_slider, "-10")
      tab.click("Set both to 0")
    }
    :saved_guesses => tab.click("Year 20, with a change in value of 4% and interest of 3%")
  }

  expect tab.is_visible("If I leave in year {@year}") and settings_of(tab) == @settings()
}

// Returns all that a new buyer's visit leaves behind: its requests, its address and its storage.
fn traces_of_visit(name: Str, steps: fn(BrowserTab)) -> List<Text> {
  sale = Sale(name, [classic, gradual, low_entry])
  sale.buyer.send(Server.stays.save(12, ""))
  sale.buyer.send(Server.stays.save(20, "", guesses: Guesses { value_change: 4, interest: 3 }))
  sent_at: Text = "{sale.offer(0).value.changed_at}"

  // The first requests race each other, and are over before any year can be chosen.
  tab = sale.buyer.open_tab("/")
  wait(1s)

  var traces = List<Text>()
  requests = requests_during(() => {
    steps(tab)
    tab.hide()
    traces = [tab.address()] + stored_by(tab)
    tab.close()
    wait(1s)
  })

  (traces + requests).map(it => without_ids(it.replace(sent_at, "TIME")))
}

fn stored_by(tab: BrowserTab) -> List<Text> {
  TabStorageArea.all.flat_map(area => {
    tab.stored_keys(area).map(key => "{area.name} {key} {tab.stored(area, key) else ""}")
  })
}

const id_bytes = ascii_set("0123456789abcdef-")

// Ids, cookies and digests differ between any two buyers. Each is at least 32 bytes long.
fn without_ids(text: Str) -> Text {
  var kept = "", at = 0
  while at < text.size {
    end = max(at + 1, text.bytes.skip(at, id_bytes))
    kept.add(if end - at >= 32 { "ID" } else { text[at..end] })
    at = end
  }

  kept
}

// The waits are for anything that the page might send late.
fn linger_and_accept(tab: BrowserTab) {
  wait(1m)
  tab.click("Accept offer A…")
  tab.click("I understand that this can't be undone")
  tab.click("Accept this offer")
  expect tab.is_visible("Your contract")
  wait(1m)
}

test "a page sends the same, whatever is tried and is still chosen when the buyer accepts" {
  way = each(Way.all)
  play_tapped(() => {
    untried = traces_of_visit("meg", linger_and_accept)
    expect untried.count(it => it.starts_with("POST /_calls/accepting/accept")) == 1

    tried = traces_of_visit("ned", tab => {
      way.choose(tab)
      linger_and_accept(tab)
      expect tab.is_visible("If I leave in year {way.year}") and settings_of(tab) == way.settings()
    })

    expect tried == untried
  })
}

fn save_year_nine(tab: BrowserTab) {
  tab.type("Year of leaving", "9")
  tab.click("Save year 9")
  wait(1m)
}

test "saving a year sends that year and its guesses, and none that were tried before" {
  play_tapped(() => {
    untried = traces_of_visit("meg", save_year_nine)
    expect untried.count(
      it => it.ends_with(`{"year":9,"note":"","guesses":{"value_change":0.00,"interest":0.00}}`)
    ) == 1

    tried = traces_of_visit("ned", tab => {
      Way.guesses_reset.choose(tab)
      Way.slider.choose(tab)
      save_year_nine(tab)
    })

    expect tried == untried
  })
}
