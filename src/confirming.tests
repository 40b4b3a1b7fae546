// What a buyer is bound to when an offer changes while they're confirming it.
import calls { Seen }
import test_tabs { BrowserTab, css }
import server/scenarios { becomes_true, wait }
import ../share/offer_details { Details }
import ../share/terms { Terms }
import ./accepting { begin_accepting }
import ./account { end_sessions, sign_in_by_form }
import ./main { play }
import ./stays
import ./village { classic, Sale }

with scenarios, test_tabs

fn revise_to(sale: Sale, terms: Terms) {
  sale.revise(Seen.of(copy sale.folder(sale.staff).open[0]), Details { ..classic, terms })
}

fn agreed_terms(sale: Sale) -> Terms? { sale.folder(sale.staff).contract?.details.terms }

fn expect_stopped(sale: Sale, tab: BrowserTab, showing: [Str]) {
  tab.click("Accept this offer")
  expect agreed_terms(sale) is none
  expect tab.has_text(css("dialog [role=alert]"), "has changed since")
  for figure in showing { expect tab.is_visible(css("dialog dd", text: figure)) }
}

// The page goes on trying to send what was pressed, and hears of any revision with its answer.
fn confirm_in_an_outage(tab: BrowserTab, pressing: Str, meanwhile: fn()) {
  tab.set_network(:offline)
  tab.click(pressing)
  begin_accepting(tab, "A")
  meanwhile()
  wait(3s)
  tab.set_network(:ok)
  wait(10s)
}

fn confirm_across_a_sign_in(tab: BrowserTab, meanwhile: fn()) {
  begin_accepting(tab, "A")
  end_sessions("meg", tab)
  meanwhile()
  sign_in_by_form(tab, "meg", "a-password")
}

const dearer = Terms { ..classic.terms, entry_price: 700_000 }

test "a revision stops the first press after an outage in which a stay was saved" {
  play(() => {
    sale = Sale("meg", [classic])
    tab = sale.buyer.open_tab("/")
    confirm_in_an_outage(tab, "Save year 6", () => revise_to(sale, dearer))
    expect_stopped(sale, tab, ["$700,000", "30%, or $210,000"])

    tab.click("Accept this offer")
    expect agreed_terms(sale) == dearer
    expect sale.buyer.send(Server.stays.list(sale.buyer_id)).map(stay => stay.year) == [6]
  })
}

test "a revision stops the first press after an outage in which a stay was removed" {
  play(() => {
    sale = Sale("meg", [classic])
    sale.buyer.send(Server.stays.save(9, ""))
    tab = sale.buyer.open_tab("/")
    terms = Terms { ..classic.terms, monthly_charge: 900 }
    confirm_in_an_outage(tab, "Remove year 9", () => revise_to(sale, terms))
    expect_stopped(sale, tab, ["$900"])

    tab.click("Not yet")
    wait(1m)
    expect agreed_terms(sale) is none and tab.count(css("dialog")) == 0
  })
}

test "a revision stops the first press after signing in again, and another stops the second" {
  play(() => {
    sale = Sale("meg", [classic])
    tab = sale.buyer.open_tab("/")
    confirm_across_a_sign_in(tab, () => revise_to(sale, Terms { ..classic.terms, fee_cap: 60 }))
    expect_stopped(sale, tab, ["60%, or $360,000"])

    latest = Terms { ..dearer, fee_cap: 60 }
    revise_to(sale, latest)
    expect becomes_true(15s, () => tab.has_text(css("dialog"), "$700,000"))
    wait(1s)
    expect_stopped(sale, tab, ["$700,000", "60%, or $420,000"])

    tab.click("Accept this offer")
    expect agreed_terms(sale) == latest
    expect tab.is_visible(css(".contract dd", text: "60%, or $420,000"))
  })
}

test "with no revision, one press accepts after an outage or after signing in again" {
  play(() => {
    sale = Sale("meg", [classic])
    tab = sale.buyer.open_tab("/")
    if each(true, false) {
      confirm_in_an_outage(tab, "Save year 6", () => {})
    } else {
      confirm_across_a_sign_in(tab, () => {})
    }

    tab.click("Accept this offer")
    expect agreed_terms(sale) == classic.terms
  })
}

test "a revision from before the dialog opened stops the first press, if the page was open" {
  play(() => {
    sale = Sale("meg", [classic])
    tab = sale.buyer.open_tab("/")
    revise_to(sale, dearer)
    wait(20s)
    begin_accepting(tab, "A")
    expect_stopped(sale, tab, ["$700,000"])

    tab.click("Accept this offer")
    expect agreed_terms(sale) == dearer
  })
}

test "a double click doesn't get past the message that the offer has changed" {
  play(() => {
    sale = Sale("meg", [classic])
    tab = sale.buyer.open_tab("/")
    begin_accepting(tab, "A")
    revise_to(sale, dearer)
    wait(each(0s, 20s))  // Her page may or may not have heard.
    tab.double_click("Accept this offer")
    wait(1m)
    expect agreed_terms(sale) is none and tab.has_text(css("dialog"), "has changed since")
  })
}
