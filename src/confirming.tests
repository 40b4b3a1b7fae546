// What a press does when the offer has changed since it was read.
import calls { Seen }
import test_tabs { BrowserTab, css, role }
import server/scenarios { becomes_true, kill, start, wait }
import ../share/offer_details { Details }
import ../share/terms { Terms }
import ../share/wording { dollars }
import ./accepting
import ./main { play }
import ./page_steps { begin_accepting, in_an_outage, sign_in_again }
import ./preparing
import ./stays
import ./village { classic, end_sessions, gradual, invited, Sale, shared }

with scenarios, test_tabs

// The buyer may be signed out, so this doesn't ask her for the offer.
fn revise(sale: Sale, details: Details) {
  sale.revise(Seen.of(copy sale.folder(sale.staff).open[0]), details)
}

fn revise_to(sale: Sale, terms: Terms) { revise(sale, Details { ..classic, terms }) }

fn agreed_terms(sale: Sale) -> Terms? { sale.folder(sale.staff).contract?.details.terms }

fn expect_stopped(sale: Sale, tab: BrowserTab, showing: [Str]) {
  tab.click("Accept this offer")
  expect agreed_terms(sale) is none
  expect tab.has_text(css("dialog [role=alert]"), "has changed since")
  for figure in showing { expect tab.is_visible(css("dialog dd", text: figure)) }
}

// The page goes on trying to send what was pressed, and hears of any revision with its answer.
fn confirm_in_an_outage(tab: BrowserTab, pressing: Str, meanwhile: fn()) {
  in_an_outage(tab, 3s, () => {
    tab.click(pressing)
    begin_accepting(tab, "A")
    meanwhile()
  })
}

const higher_price = Terms { ..classic.terms, entry_price: 700_000 }

test "a new cap, rise or share shows in an open dialog, and stops the first press of Accept" {
  play(() => {
    (offered, terms, wording) = each(
      (classic, Terms { ..classic.terms, fee_cap: 60 }, "60%, or $360,000"),
      (shared, Terms { ..shared.terms, value_share: 40 }, "40% of the home's gain or loss"),
      (shared, Terms { ..shared.terms, charge_rise: 4 }, "4% a year"),
    )
    sale = Sale("meg", [offered])
    (tab, seen) = (sale.buyer.open_tab("/"), sale.offer(0))
    begin_accepting(tab, "A")
    sale.revise(seen, Details { ..offered, terms })
    expect sale.buyer.send(Server.accepting.accept(seen)) fails e
      and e.message
        == "That offer has changed since you saw it. Please read it again before you accept."

    expect becomes_true(15s, () => tab.has_text(css("dialog"), wording))
    expect_stopped(sale, tab, [wording])
  })
}

test "a revision stops the first press after an outage in which a stay was saved" {
  play(() => {
    sale = Sale("meg", [classic])
    tab = sale.buyer.open_tab("/")
    confirm_in_an_outage(tab, "Save year 6", () => revise_to(sale, higher_price))
    expect_stopped(sale, tab, ["$700,000", "30%, or $210,000"])

    tab.click("Accept this offer")
    expect agreed_terms(sale) == higher_price
    expect sale.buyer.send(Server.stays.list(sale.buyer_id)).map(stay => stay.year) == [6]
  })
}

test "a revision stops the first press after an outage in which a stay was removed" {
  play(() => {
    sale = Sale("meg", [classic])
    sale.buyer.send(Server.stays.save(9, ""))
    tab = sale.buyer.open_tab("/")
    terms = Terms { ..classic.terms, monthly_charge: 900 }
    confirm_in_an_outage(tab, "Remove year 9", () => revise_to(sale, terms))
    expect_stopped(sale, tab, ["$900"])

    tab.click("Not yet")
    wait(1m)
    expect agreed_terms(sale) is none and tab.count(css("dialog")) == 0
  })
}

test "a revision stops the first press after signing in again, and another stops the second" {
  play(() => {
    sale = Sale("meg", [classic])
    tab = sale.buyer.open_tab("/")
    begin_accepting(tab, "A")
    Trouble.signed_out.around(tab, () => revise_to(sale, Terms { ..classic.terms, fee_cap: 60 }))
    expect_stopped(sale, tab, ["60%, or $360,000"])

    latest = Terms { ..higher_price, fee_cap: 60 }
    revise_to(sale, latest)
    expect becomes_true(15s, () => tab.has_text(css("dialog"), "$700,000"))
    wait(1s)
    expect_stopped(sale, tab, ["$700,000", "60%, or $420,000"])

    tab.click("Accept this offer")
    expect agreed_terms(sale) == latest
    expect tab.is_visible(css(".contract dd", text: "60%, or $420,000"))
  })
}

test "a revision from before the dialog opened stops the first press, if the page was open" {
  play(() => {
    sale = Sale("meg", [classic])
    tab = sale.buyer.open_tab("/")
    revise_to(sale, higher_price)
    wait(20s)
    begin_accepting(tab, "A")
    expect_stopped(sale, tab, ["$700,000"])

    tab.click("Accept this offer")
    expect agreed_terms(sale) == higher_price
  })
}

test "a revision that was undone stops the first press, and one to another offer doesn't" {
  play(() => {
    sale = Sale("meg", [classic, gradual])
    tab = sale.buyer.open_tab("/")
    begin_accepting(tab, "A")
    if each(true, false) {
      for terms in [higher_price, classic.terms] {
        revise_to(sale, terms)
        expect becomes_true(15s, () => tab.has_text(css("dialog"), dollars(terms.entry_price)))
      }

      expect_stopped(sale, tab, ["$600,000"])
      expect tab.has_text(css("dialog"), "That offer has changed since you saw it.")
    } else {
      sale.revise(sale.offer(1), Details { ..gradual, terms: higher_price })
      expect becomes_true(15s, () => tab.has_text(css(".outcome.offer-b"), "$700,000"))
    }

    tab.click("Accept this offer")
    expect agreed_terms(sale) == classic.terms
  })
}

test "withdrawing an offer closes its Accept dialog, with no message and no contract" {
  play(() => {
    sale = Sale("meg", [classic, gradual])
    tab = sale.buyer.open_tab("/")
    begin_accepting(tab, "A")
    sale.staff.send(Server.preparing.withdraw(sale.offer(0)))
    expect becomes_true(15s, () => tab.texts(css(".outcome h3")) == ["Gradual"])
    expect tab.count(css("dialog, .toast, .form-error")) == 0 and agreed_terms(sale) is none
  })
}

test "a double click doesn't get past the message that the offer has changed" {
  play(() => {
    sale = Sale("meg", [classic])
    tab = sale.buyer.open_tab("/")
    begin_accepting(tab, "A")
    revise_to(sale, higher_price)
    wait(each(0s, 20s))  // Her page may or may not have heard.
    tab.double_click("Accept this offer")
    wait(1m)
    expect agreed_terms(sale) is none and tab.has_text(css("dialog"), "has changed since")
  })
}

test "Accept's refusal is there to read after a sign-in form has covered it" {
  play(() => {
    sale = Sale("meg", [classic])
    tab = sale.buyer.open_tab("/")
    begin_accepting(tab, "A")
    revise_to(sale, higher_price)
    wait(20s)
    tab.set_network(:late_reply(1900ms))
    tab.click("Accept this offer")
    end_sessions("meg")
    wait(5s)
    sign_in_again(tab, "meg")
    expect agreed_terms(sale) is none
    expect tab.has_text(css("dialog [role=alert]"), "has changed since")
  })
}

// ## However the news reaches her page

// What's happening to a buyer who has the dialog open, as staff make their change.
type Trouble =
  | nothing
  | reopening
  | hidden_tab
  | outage
  | save_in_an_outage
  | save_that_gives_up
  | lost_reply_to_a_save
  | press_that_gives_up
  | signed_out
  | press_while_signed_out
  | restart

fn Trouble.around(self, tab: BrowserTab, meanwhile: fn()) {
  match self {
    :nothing => meanwhile()
    :reopening => reopen(tab, meanwhile)
    :hidden_tab => {
      tab.hide()
      meanwhile()
      tab.show()
    }
    :outage => in_an_outage(tab, 3s, meanwhile)
    :save_in_an_outage | :save_that_gives_up => {
      in_an_outage(tab, if self is :save_in_an_outage { 3s } else { 1m }, () => {
        reopen(tab, () => save_another_year(tab))
        meanwhile()
      })
    }
    :lost_reply_to_a_save => {
      tab.set_network(:lost_reply(1))
      reopen(tab, () => save_another_year(tab))
      meanwhile()
      wait(10s)
    }
    :press_that_gives_up => in_an_outage(tab, 1m, () => {
      tab.click("Accept this offer")
      meanwhile()
    })
    :signed_out | :press_while_signed_out => {
      end_sessions("meg")
      if self is :press_while_signed_out { tab.click("Accept this offer") }
      meanwhile()
      sign_in_again(tab, "meg")
    }
    :restart => {
      kill()
      start([])
      meanwhile()
    }
  }
}

fn reopen(tab: BrowserTab, meanwhile: fn()) {
  tab.click("Not yet")
  meanwhile()
  begin_accepting(tab, "A")
}

fn save_another_year(tab: BrowserTab) {
  tab.click("A year later")
  tab.click(css(".save-stay button"))
}

type Change = price | charge | fee | rise | share | home | inclusions | closing_time

fn Change.made_to(self, details: Details) -> Details {
  var revised = details
  match self {
    :price => revised.terms.entry_price += 0.01
    :charge => revised.terms.monthly_charge += 1
    :fee => revised.terms.fee_per_year += 1
    :rise => revised.terms.charge_rise += 1
    :share => revised.terms.value_share += 1
    :home => revised.home = "{details.home}a"
    :inclusions => revised.inclusions = "{details.inclusions}No garage. "
    :closing_time => revised.closes_at = (details.closes_at else Clock.now()) + 24h
  }

  revised
}

// She presses at the end of each round, at once or when her page has had time to catch up.
data Round { trouble: Trouble, change: Change, is_hasty: Bool }

type Rounds = List<Round> where it.size <= 3

fn play_rounds(rounds: [Round], last: Trouble) {
  sale = Sale("meg", [classic])
  tab = sale.buyer.open_tab("/")
  begin_accepting(tab, "A")
  var latest = classic
  for Round { trouble, change, is_hasty } in rounds {
    latest = change.made_to(latest)
    trouble.around(tab, () => revise(sale, latest))
    if not is_hasty { wait(20s) }
    expect_stopped(sale, tab, [dollars(latest.terms.entry_price)])
    wait(1s)
  }

  last.around(tab, () => {})
  tab.click("Accept this offer")
  expect sale.folder(sale.staff).contract?.details == latest
}

test "with no revision, one press accepts after each kind of trouble" {
  set_time_limit(5m)
  play(() => play_rounds([], each(Trouble.all)))
}

test "a revision during each kind of trouble stops one press of Accept, and only one" {
  set_time_limit(5m)
  trouble = each(Trouble.all)
  play(() => play_rounds([Round { trouble, change: :price, is_hasty: each(false, true) }], trouble))
}

test "a buyer is only ever bound to terms that she opened, or was told had changed" (
  rounds: Rounds,
  last: Trouble,
) {
  set_time_limit(5m)
  play(() => play_rounds(rounds, last))
}

// ## The staff's buttons

type Decision = send | withdraw | delete

fn Decision.press(self, tab: BrowserTab) {
  labels: [Str] = match self {
    :send => ["Send Classic"]
    :withdraw => ["More for Classic", "Withdraw", "Withdraw it"]
    :delete => ["More for Classic", "Delete", "Delete it"]
  }

  for label in labels { tab.click(label) }
}

test "staff are told of a colleague's revision before they send, withdraw or delete an offer" {
  play(() => {
    (sale, decision) = (Sale("meg", []), each(Decision.all))
    if decision is :withdraw { sale.send(classic) }
    seen = if decision is :withdraw { sale.offer(0) } else { sale.draft(classic) }
    _ = sale.draft(gradual)
    tab = invited("kit", :staff).0.open_tab("/buyers/{sale.buyer_id}")
    revised = Details { ..classic, terms: higher_price }
    if each(true, false) {
      in_an_outage(tab, 3s, () => {
        tab.click("Send Gradual")
        sale.revise(seen, revised)
      })
    } else {
      tab.click(css("h1"))  // A page that nobody has touched may just reload as a visitor's.
      end_sessions("kit")
      sale.revise(seen, revised)
      sign_in_again(tab, "kit")
    }

    before = sale.folder(sale.staff)
    decision.press(tab)
    expect sale.folder(sale.staff) == before
    expect tab.has_text(role(:alert), "has changed")

    wait(1s)
    decision.press(tab)
    is_sent = sale.folder(sale.staff).open.any(offer => offer.details == revised)
    is_draft = sale.folder(sale.staff).drafts.any(offer => offer.details == revised)
    expect is_sent == (decision is :send) and is_draft == (decision is :withdraw)
  })
}
