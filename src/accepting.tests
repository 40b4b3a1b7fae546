import tasks
import test_tabs { css }
import server/scenarios { becomes_true, kill, start, wait }
import ../share/offer_details { Details }
import ../share/terms { Terms }
import ./buyers
import ./main { play }
import ./page_steps { begin_accepting }
import ./people
import ./preparing
import ./village { classic, gradual, low_entry, new_relative, Sale, signed_in }

with scenarios

const higher_cap = Details { ..classic, terms: Terms { ..classic.terms, fee_cap: 60 } }

test "an accepted offer keeps its terms, whatever staff try, and through a restart" {
  play(() => {
    details = Details { ..classic, closes_at: Clock.now() + 1h }
    sale = Sale("meg", [details, gradual])
    (chosen, other) = (sale.offer(0), sale.offer(1))
    sale.buyer.send(Server.accepting.accept(chosen))

    expect sale.revise(chosen, higher_cap) fails e
      and e.message.contains("can no longer be changed")
    for change in [Server.preparing.withdraw(chosen), Server.preparing.delete(chosen)] {
      expect sale.staff.send(change) fails e and e.message.contains("can no longer be changed")
    }

    expect sale.staff.post_call(Server.people.withdraw(sale.buyer_id)).status() == 409
    expect sale.buyer.send(Server.accepting.accept(other)) fails e
      and e.message == "You've already accepted an offer."

    wait(2h)
    kill()
    start([])
    expect sale.folder(sale.buyer).contract?.details == details
  })
}

test "an offer can't be accepted once it has been revised, withdrawn or left to expire" {
  play(() => {
    sale = Sale("meg", [classic, gradual, Details { ..classic, closes_at: Clock.now() + 1h }])
    (first, second, third) = (sale.offer(0), sale.offer(1), sale.offer(2))
    sale.revise(first, higher_cap)
    sale.staff.send(Server.preparing.withdraw(second))
    wait(1h)

    expect sale.buyer.send(Server.accepting.accept(first)) fails e and e.message == revised
    expect sale.buyer.send(Server.accepting.accept(second)) fails e and e.message == withdrawn
    expect sale.buyer.send(Server.accepting.accept(third)) fails e
      and e.message.contains("has expired")
    expect sale.folder(sale.buyer).contract is none
  })
}

test "a buyer can't name their own terms, and nobody can accept for them" {
  play(() => {
    (sale, other) = (Sale("meg", [higher_cap]), Sale("ned", []))
    forged = Seen.of(Offer { ..sale.offer(0).value, details: classic })
    expect sale.buyer.send(Server.accepting.accept(forged)) fails e and e.message == revised

    acceptance = Server.accepting.accept(sale.offer(0))
    expect sale.staff.send(acceptance) fails e
      and e.message == "Only the buyer can accept an offer."
    expect other.buyer.send(acceptance) fails e and e.kind is :not_found
  })
}

test "when an acceptance races a revision, only one of them is saved" {
  play(() => {
    simulate(only: [], () => {
      sale = Sale("meg", [classic])
      seen = sale.offer(0)
      revision =
        Server.preparing.revise(sale.buyer_id, seen.value.id, calls.Edit.of(classic, higher_cap))
      replies = tasks.map_index(2, i => {
        if i == 0 {
          sale.buyer.post_call(Server.accepting.accept(seen))
        } else {
          sale.staff.post_call(revision)
        }
      })

      expect replies.count(reply => reply.status() == 200) == 1
      agreed = sale.folder(sale.buyer).contract?.details
      expect if replies[0].status() == 200 { agreed == classic } else { agreed is none }
    })
  })
}

test "of two offers that are accepted at once, only one becomes the contract" {
  play(() => {
    simulate(only: [], () => {
      sale = Sale("meg", [classic, gradual])
      seen = [sale.offer(0), sale.offer(1)]
      replies = tasks.map_index(2, i => sale.buyer.post_call(Server.accepting.accept(seen[i])))
      winner = replies.find_where(reply => reply.status() == 200) else panic("both were refused")
      expect replies[1 - winner].contains("already accepted")
      expect sale.folder(sale.buyer).contract?.details == seen[winner].value.details
    })
  })
}

test "an acceptance can be sent again after a crash or a failed disk" {
  play(() => {
    sale = Sale("meg", [classic])
    acceptance = Server.accepting.accept(sale.offer(0))
    same_call = sale.buyer.with_header("idempotency-key", "acceptance")
    _ = simulate(() => same_call.post_call(acceptance))
    same_call.send(acceptance)
    expect sale.folder(sale.buyer).contract?.details == classic
  })
}

// ## Through the page

test "a buyer accepts, even if the reply is lost, and both sides see the contract" with test_tabs {
  play(() => {
    sale = Sale("meg", [classic, gradual])
    (_, _) = (Sale("ned", [classic]), Sale("oz", []))
    tab = sale.buyer.open_tab("/")
    begin_accepting(tab, "B")
    tab.set_network(each(:ok, :lost_reply(1)))
    tab.click("Accept this offer")
    expect becomes_true(45s, () => tab.is_visible("Accepted by meg"))
    expect tab.is_focused(css("#contract"))
    agreed: List<Text> = [
      "$650,000",
      "$700",
      "3% of the price a year",
      "36%, or $234,000",
      "Year 12",
    ]
    expect tab.texts(css(".contract dd")) == agreed
    expect tab.texts(css(".money-back strong")) == ["$533,000"]
    expect not tab.is_visible("Accept offer A…")

    office = sale.staff.open_tab("/")
    expect office.texts(css("tbody .badge")) == ["Accepted", "Deciding", "Needs offers"]
    office.click("meg")
    expect office.texts(css(".contract dd")) == agreed and not office.is_visible("New offer")
  })
}

test "the dialog and everyone's contract show all of the offer that was accepted" with test_tabs {
  play(() => {
    chosen = Details { ..low_entry, inclusions: "A garage, and the gardening." }
    sale = Sale("meg", [classic, chosen])
    (rae, _) = new_relative(sale.buyer, "rae")
    tab = sale.buyer.open_tab("/")
    begin_accepting(tab, "B")
    agreed: List<Text> = [
      "B",
      "Low entry",
      "Flat 3",
      "$450,000",
      "$950",
      "8% of the price a year",
      "24%, or $108,000",
      "Year 3",
      "A garage, and the gardening.",
    ]
    parts: Text = ".offer :is(.letter, h3, hgroup p, dd, .inclusions)"
    expect tab.texts(css("dialog {parts}")) == agreed

    tab.click("Accept this offer")
    for viewer in [copy sale.buyer, rae, copy sale.staff] {
      expect viewer.open_tab("/offers/{sale.buyer_id}").texts(css(".contract {parts}")) == agreed
    }
  })
}

test "a contract names who accepted it, whatever staff do to their account" with test_tabs {
  play(() => {
    sale = Sale("meg", [classic], name: "Meg Hale")
    sale.buyer.send(Server.accepting.accept(sale.offer(0)))

    expect sale.staff.send(Server.buyers.add(each("MEG HALE", "Peg"), "meg@example.com")) fails e
      and e.kind is :invalid
    expect sale.staff.post_call(Server.people.invite("Peg", "meg@example.com", :member)).status()
      == 409
    for is_disabled in [false, true, false] {
      sale.staff.send(Server.people.set_disabled(sale.buyer_id, is_disabled))
      for screen in ["buyers", "offers"] {
        expect sale.staff.open_tab("/{screen}/{sale.buyer_id}").is_visible("Accepted by Meg Hale")
      }
    }

    expect signed_in("meg").open_tab("/").is_visible("Accepted by Meg Hale")
  })
}
