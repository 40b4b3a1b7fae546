import test_tabs { css }
import server/scenarios { checkpoint }
import ../share/terms { Terms }
import ./accepting
import ./mailbox { mail_since }
import ./main { play }
import ./page_steps { change_slider, interest_slider }
import ./preparing
import ./relatives
import ./village { classic, gradual, Sale, shared }

with scenarios

test "a buyer hears of an offer when it's sent, and is mailed the terms that they accept" {
  play(() => {
    (sale, since) = (Sale("meg", []), checkpoint())
    _ = sale.draft(gradual)
    expect mail_since(since, to: "meg").is_empty()

    sale.send(classic)
    expect mail_since(since, to: "meg")[0].lines() == [
      "The sales team has sent you an offer for Villa 12, called Classic.",
      "",
      "https://app.example/offers/{sale.buyer_id}",
    ]

    sale.buyer.send(Server.accepting.accept(sale.offer(0)))
    expect mail_since(since, to: "meg")[1].lines()[2..6] == [
      "Entry price: $600,000",
      "Monthly charge: $600",
      "Departure fee: 5% of the price a year",
      "Fee capped at: 30%, or $180,000",
    ]
  })
}

test "the mailed terms name no cap if there's no fee" {
  play(() => {
    sale = Sale("meg", [Details { ..classic, terms: Terms { ..classic.terms, fee_per_year: 0 } }])
    since = checkpoint()
    sale.buyer.send(Server.accepting.accept(sale.offer(0)))
    mail = mail_since(since, to: "meg").join("")
    expect mail.contains("Departure fee: None") and not mail.contains("$180,000")
  })
}

test "the mailed terms give a rise and a share, even if there's no fee" {
  play(() => {
    sale = Sale("meg", [Details { ..shared, terms: Terms { ..shared.terms, fee_per_year: 0 } }])
    since = checkpoint()
    sale.buyer.send(Server.accepting.accept(sale.offer(0)))
    expect mail_since(since, to: "meg").join("").lines().filter(line => line.contains(": ")) == [
      "Entry price: $600,000",
      "Monthly charge: $600",
      "Charge rises by: 3% a year",
      "Departure fee: None",
      "Resident's share: 50% of the home's gain or loss",
    ]
  })
}

test "the terms that are mailed are just those that the buyer was shown" (terms: Terms)
    with test_tabs {
  set_time_limit(5m)
  play(() => {
    tab = Sale("meg", [Details { ..classic, terms }]).buyer.open_tab("/")
    tab.click("Accept offer A…")
    (names, values) = (tab.texts(css("dialog dt")), tab.texts(css("dialog dd")))
    shown = List.filled_by(names.size, i => Text("{names[i]}: {values[i]}"))

    since = checkpoint()
    tab.click("I understand that this can't be undone")
    tab.click("Accept this offer")
    mail = mail_since(since, to: "meg").join("")
    expect mail.lines().filter(line => line.contains(": ")).map(line => Text(line)) == shown
  })
}

test "the dialog, the contract and the mail give the rise and the share, and neither guess"
    with test_tabs {
  play(() => {
    (sale, unguessed) = (Sale("meg", [classic, shared]), Sale("ned", [classic, shared]))
    tab = sale.buyer.open_tab("/")
    tab.type(change_slider, "8")
    tab.type(interest_slider, "5")
    tab.click("Accept offer B…")
    agreed: List<Text> = [
      "$600,000",
      "$600",
      "3% a year",
      "6% of the price a year",
      "36%, or $216,000",
      "Year 6",
      "50% of the home's gain or loss",
    ]
    expect tab.texts(css("dialog dd")) == agreed

    since = checkpoint()
    tab.click("I understand that this can't be undone")
    tab.click("Accept this offer")
    unguessed.buyer.send(Server.accepting.accept(unguessed.offer(1)))
    expect tab.texts(css(".contract dd")) == agreed
    expect sale.folder(sale.staff).contract?.details == shared

    // Ned guessed nothing.
    mail = mail_since(since, to: "meg").join("")
    expect agreed.all(value => mail.contains(": {value}\n"))
    expect mail.replace(sale.buyer_id, unguessed.buyer_id) == mail_since(since, to: "ned").join("")
    for screen in ["buyers", "offers"] {
      (hers, his) = (
        sale.staff.open_tab("/{screen}/{sale.buyer_id}"),
        sale.staff.open_tab("/{screen}/{unguessed.buyer_id}"),
      )
      expect hers.screen().replace("meg", "ned").replace(sale.buyer_id, unguessed.buyer_id)
        == his.screen()
    }
  })
}

test "a relative is told who has invited them" {
  play(() => {
    (sale, since) = (Sale("meg", []), checkpoint())
    sale.buyer.send(Server.relatives.invite("Rae", "rae@example.com"))
    expect mail_since(since, to: "rae").count(text => text.starts_with("meg has invited you")) == 1
  })
}

test "a revision or a withdrawal sends no mail" {
  play(() => {
    (sale, since) = (Sale("meg", []), checkpoint())
    sale.send(classic)
    sale.revise(sale.offer(0), gradual)
    sale.staff.send(Server.preparing.withdraw(sale.offer(0)))
    expect mail_since(since, to: "meg").size == 1
  })
}
