// Sales staff can't see the years that a buyer tries, because nothing that the page sends depends
// on them. Each test has two buyers with the same offers, of whom only one tries some years.
import test_tabs { BrowserTab, TabStorageArea, css }
import server/scenarios { wait }
import ./offers { click_chart }
import ./stays
import ./village { classic, gradual, low_entry, Sale }
import ./wiretap { play_tapped, requests_during }

with scenarios, test_tabs

// Every way of choosing a year, and the year that it ends on.
table Way    | year: Int {
  slider     | 33
  buttons    | 7
  chart      | 15
  stretch    | 18
  saved_stay | 12
}

fn Way.choose(self, tab: BrowserTab) {
  match self {
    :slider => for year in [1, 40, 33] { tab.type("Year of leaving", "{year}") }
    :buttons => for label in ["A year later", "A year later", "A year sooner"] { tab.click(label) }
    :chart => click_chart(tab, "total_cost", 0.74)
    :stretch => tab.click(css(".stretch:last-child"))
    :saved_stay => tab.click("Year 12")
  }

  expect tab.is_visible("If I leave in year {@year}")
}

// Returns all that a new buyer's visit leaves behind: its requests, its address and its storage.
fn traces_of_visit(name: Str, steps: fn(BrowserTab)) -> List<Text> {
  sale = Sale(name, [classic, gradual, low_entry])
  sale.buyer.send(Server.stays.save(12, ""))
  sent_at: Text = "{sale.offer(0).value.changed_at}"

  // The first requests race each other, and are over before any year can be chosen.
  tab = sale.buyer.open_tab("/")
  wait(1s)

  var traces = List<Text>()
  requests = requests_during(() => {
    steps(tab)
    tab.hide()
    traces = [tab.address()] + stored_by(tab)
    tab.close()
    wait(1s)
  })

  (traces + requests).map(it => without_ids(it.replace(sent_at, "TIME")))
}

fn stored_by(tab: BrowserTab) -> List<Text> {
  TabStorageArea.all.flat_map(area => {
    tab.stored_keys(area).map(key => "{area.name} {key} {tab.stored(area, key) else ""}")
  })
}

const id_bytes = ascii_set("0123456789abcdef-")

// Ids, cookies and digests differ between any two buyers. Each is at least 32 bytes long.
fn without_ids(text: Str) -> Text {
  var kept = "", at = 0
  while at < text.size {
    end = max(at + 1, text.bytes.skip(at, id_bytes))
    kept.add(if end - at >= 32 { "ID" } else { text[at..end] })
    at = end
  }

  kept
}

// The waits are for anything that the page might send late.
fn linger_and_accept(tab: BrowserTab) {
  wait(1m)
  tab.click("Accept offer A…")
  tab.click("I understand that this can't be undone")
  tab.click("Accept this offer")
  expect tab.is_visible("Your contract")
  wait(1m)
}

test "a page sends the same, whichever year is tried and is still chosen when the buyer accepts" {
  way = each(Way.all)
  play_tapped(() => {
    untried = traces_of_visit("meg", linger_and_accept)
    expect untried.count(it => it.starts_with("POST /_calls/accepting/accept")) == 1

    tried = traces_of_visit("ned", tab => {
      way.choose(tab)
      linger_and_accept(tab)
      expect tab.is_visible("If I leave in year {way.year}")
    })

    expect tried == untried
  })
}

fn save_year_nine(tab: BrowserTab) {
  tab.type("Year of leaving", "9")
  tab.click("Save year 9")
  wait(1m)
}

test "saving a year sends that year, and none that were tried before it" {
  play_tapped(() => {
    untried = traces_of_visit("meg", save_year_nine)
    expect untried.count(
      it => it.ends_with(`{"year":9,"note":"","guesses":{"value_change":0.00,"interest":0.00}}`)
    ) == 1

    tried = traces_of_visit("ned", tab => {
      Way.slider.choose(tab)
      save_year_nine(tab)
    })

    expect tried == untried
  })
}
