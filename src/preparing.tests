import tasks
import test_tabs { css }
import server/scenarios { anonymous, becomes_true, stored_rows, wait }
import ./accepting
import ./buyers
import ./main { play }
import ./people
import ./village { classic, gradual, low_entry, Sale, shared, signed_in }

with scenarios

fn labels(listed: [Offer]) -> List<Text> {
  listed.map(offer => "{offer.letter?.capital() else "-"} {offer.details.title}")
}

test "a buyer sees an offer once it's sent, and until it's withdrawn" {
  play(() => {
    sale = Sale("meg", [])
    drafted = sale.draft(classic)
    expect sale.folder(sale.buyer) == offers.Folder { buyer_name: "meg", standing: :buyer }

    sale.staff.send(Server.preparing.send(drafted))
    expect labels(sale.folder(sale.buyer).open) == ["A Classic"]
    expect sale.staff.send(Server.preparing.delete(sale.offer(0))) fails e
      and e.message == "Withdraw that offer before you delete it."

    sale.staff.send(Server.preparing.withdraw(sale.offer(0)))
    expect sale.folder(sale.buyer) == offers.Folder { buyer_name: "meg", standing: :buyer }
    expect labels(sale.folder(sale.staff).drafts) == ["- Classic"]
  })
}

test "an offer keeps its letter, and a new one takes the first that's free" {
  play(() => {
    sale = Sale("meg", [classic, gradual])
    sale.staff.send(Server.preparing.withdraw(sale.offer(0)))
    expect labels(sale.folder(sale.buyer).open) == ["B Gradual"]
    expect sale.staff.send(Server.preparing.send(sale.offer(0))) fails e
      and e.message == "That offer has already been sent."
    sale.send(low_entry)
    expect labels(sale.folder(sale.buyer).open) == ["A Low entry", "B Gradual"]
  })
}

test "of seven offers that are sent at once, six get a letter" {
  play(() => {
    sale = Sale("meg", [])
    drafts = List.filled_by(7, _ => sale.draft(classic))
    replies = tasks.map_index(7, i => sale.staff.post_call(Server.preparing.send(drafts[i])))
    expect replies.count(reply => reply.contains("six offers at a time")) == 1
    expect sale.folder(sale.buyer).open.filter_map(offer => offer.letter) == Letter.all
  })
}

test "an offer that has expired counts as one of the six until it's withdrawn" {
  play(() => {
    sale = Sale("meg", [Details { ..classic, closes_at: Clock.now() + 1h }])
    first = sale.offer(0)
    for _ in 0..5 { sale.send(gradual) }
    wait(1h)
    sending = Server.preparing.send(sale.draft(low_entry))
    expect sale.staff.send(sending) fails e
      and e.message == "A buyer can have six offers at a time. Withdraw one first."

    sale.staff.send(Server.preparing.withdraw(first))
    sale.staff.send(sending)
    expect labels(sale.folder(sale.buyer).open)[0] == "A Low entry"
  })
}

test "an offer expires at its closing time, and staff can extend it" {
  play(() => {
    sale = Sale("meg", [Details { ..classic, closes_at: Clock.now() + 1h }])
    (sent, unsent) = (sale.offer(0), sale.draft(sale.offer(0).value.details))
    wait(1h)
    folder = sale.folder(sale.buyer)
    expect sale.staff.send(Server.buyers.list())[0].progress is :needs_offers
    expect folder.open.is_empty() and labels(folder.expired) == ["A Classic"]
    expect sale.staff.send(Server.preparing.send(unsent)) fails e
      and e.message.contains("closing time has passed")
    expect sale.draft(sent.value.details) fails e and e.message == "That time has already passed."

    sale.revise(sent, Details { ..classic, closes_at: Clock.now() + 1h })
    expect labels(sale.folder(sale.buyer).open) == ["A Classic"]
  })
}

test "a screen that's out of date can't send or overwrite a colleague's revision" {
  play(() => {
    sale = Sale("meg", [])
    stale = sale.draft(classic)
    sale.revise(stale, gradual)
    expect sale.staff.send(Server.preparing.send(stale)) fails e and e.code == "changed_elsewhere"
    expect sale.revise(stale, low_entry) fails e and e.code == "changed_elsewhere"
  })
}

test "a buyer can't prepare their own offers, even after joining the staff" {
  play(() => {
    sale = Sale("meg", [classic])
    drafting = Server.preparing.draft(sale.buyer_id, gradual)
    expect sale.buyer.send(drafting) fails e and e.kind is :forbidden
    sale.staff.send(Server.people.set_role(sale.buyer_id, :staff))
    expect signed_in("meg").send(drafting) fails e and e.message.contains("never their own")
  })
}

test "neither another buyer nor a visitor can see a buyer's offers" {
  play(() => {
    (sale, other) = (Sale("meg", [classic]), Sale("ned", [gradual]))
    expect labels(other.folder(other.buyer).open) == ["A Gradual"]
    expect sale.folder(other.buyer) fails e and e.kind is :not_found
    expect sale.folder(anonymous()) fails e and e.kind is :signed_out
  })
}

test "deleting an invitation to the wrong address deletes the buyer too" {
  play(() => {
    admin = signed_in("admin")
    id = admin.send(Server.buyers.add("Meg", "mge@example.com"))
    _ = admin.send(Server.preparing.draft(id, classic))
    expect stored_rows("offers").size == 1
    admin.send(Server.people.withdraw(id))
    expect stored_rows("offers").is_empty()
    expect admin.send(Server.buyers.list()).is_empty()
    expect admin.send(Server.offers.folder(id)) fails e and e.kind is :not_found
  })
}

// ## Through the page

test "staff write an offer, check its figures and send it" with test_tabs {
  play(() => {
    sale = Sale("meg", [])
    tab = sale.staff.open_tab("/")
    tab.click("meg")
    tab.click("New offer")
    tab.type("Name of the offer", "Classic")
    tab.type("Home", "Villa 12")
    tab.type("Entry price ($)", "600,000")
    tab.type("Monthly charge ($)", "600")
    tab.type("Departure fee each year (% of price)", "5")
    tab.type("Cap on the fee (% of price)", "130")
    tab.click("Save draft")
    expect tab.is_visible("Enter a percentage from 0 to 100.")

    tab.type("Cap on the fee (% of price)", "30")
    expect tab.texts(css(".preview strong"))
      == ["$570,000", "$510,000", "$420,000", "$420,000", "$420,000"]
    expect tab.is_visible("Total cost $223,200")
    tab.type("Open until (optional)", "2020-01-01T17:00")
    tab.click("Save draft")
    expect tab.is_visible("That time has already passed.")

    tab.type("Open until (optional)", "")
    tab.click("Save draft")
    tab.click("Send Classic")
    expect tab.texts(css("[aria-label=Sent] dd"))
      == ["$600,000", "$600", "5% of the price a year", "30%, or $180,000", "Year 6"]
    expect sale.offer(0).value.details == classic
  })
}

test "staff copy, revise, withdraw and delete offers" with test_tabs {
  play(() => {
    sale = Sale("meg", [classic])
    tab = sale.staff.open_tab("/buyers/{sale.buyer_id}")
    tab.click("More for Classic")
    tab.click("Make a copy")
    tab.type("Name of the offer", "Twin")
    tab.click("Save draft")
    expect sale.folder(sale.staff).drafts[0].details == Details { ..classic, title: "Twin" }

    tab.click("Revise Classic")
    tab.type("Monthly charge ($)", "612.50")
    tab.click("Save changes")
    expect tab.is_visible("$612.50")

    tab.click("More for Classic")
    tab.click("Withdraw")
    tab.click("Withdraw it")
    tab.click("More for Twin")
    tab.click("Delete")
    tab.click("Delete it")
    expect tab.texts(css("[aria-label=Drafts] h3")) == ["Classic"]
    expect tab.count(css("[aria-label=Sent] h3")) == 0
  })
}

test "the form that revises an offer goes when the buyer accepts another" with test_tabs {
  play(() => {
    sale = Sale("meg", [classic, gradual])
    tab = sale.staff.open_tab("/buyers/{sale.buyer_id}")
    tab.click("Revise Gradual")
    expect tab.is_visible(
      "This offer has been sent, so the buyer will see your changes as soon as you save."
    )

    sale.buyer.send(Server.accepting.accept(sale.offer(0)))
    expect becomes_true(15s, () => tab.count(css("form")) == 0)
    expect tab.is_visible("meg has accepted an offer, so their offers can no longer be changed.")
  })
}

test "staff give an offer a yearly rise, which is listed unless it's 0" with test_tabs {
  play(() => {
    sale = Sale("meg", [classic])
    tab = sale.staff.open_tab("/buyers/{sale.buyer_id}/new")
    rise: Text = "Yearly rise in the charge (%)"
    expect tab.value(rise) == "0.00"

    tab.visit("/buyers/{sale.buyer_id}")
    expect not tab.is_visible("Charge rises by")
    tab.click("Revise Classic")
    for refused in ["10.01", "-1"] {
      tab.type(rise, refused)
      tab.click("Save changes")
      expect tab.texts(css(".field-pairs > div:has(.field-error) > *"))
        == [copy rise, "Enter a percentage from 0 to 10."]
    }

    tab.type(rise, "3")
    expect tab.is_visible("Total cost $112,254.48")
    expect tab.has_text(css(".preview"), "These use guesses of 0")
    tab.type(rise, "2.75")
    tab.click("Save changes")
    expect tab.texts(css(".terms > :nth-child(3) > *")) == ["Charge rises by", "2.75% a year"]
    expect sale.offer(0).value.details.terms.charge_rise == 2.75
  })
}

test "staff give a share of the home's gain or loss, and a copy keeps the rise and the share"
    with test_tabs {
  play(() => {
    sale = Sale("meg", [shared])
    tab = sale.staff.open_tab("/buyers/{sale.buyer_id}/new")
    share: Text = "Resident's share of gain or loss (%)"
    expect tab.value(share) == "0.00"

    tab.visit("/buyers/{sale.buyer_id}/new?like={sale.offer(0).value.id}")
    expect tab.value(share) == "50.00"
    tab.type(share, each("100.01", "-0.01"))
    tab.click("Save draft")
    expect tab.texts(css(".field-pairs > div:has(.field-error) > *"))
      == [copy share, "Enter a percentage from 0 to 100."]

    tab.type(share, "33.33")
    tab.click("Save draft")
    expect tab.texts(css("[aria-label=Drafts] .terms > :last-child > *"))
      == ["Resident's share", "33.33% of the home's gain or loss"]
    terms = sale.folder(sale.staff).drafts[0].details.terms
    expect terms.value_share == 33.33 and terms.charge_rise == 3
  })
}
