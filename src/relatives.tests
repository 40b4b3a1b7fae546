import tasks
import test_tabs { css }
import server/scenarios { TestClient, becomes_true, kill, start, wait }
import server/two_worlds
import ./accepting
import ./buyers
import ./mailbox { mail_checkpoint, mail_since, wait_for_mail }
import ./main { play }
import ./offers
import ./people
import ./places
import ./preparing
import ./reset
import ./stays
import ./village { classic, gradual, invited, new_relative, Sale, signed_in }

with scenarios

test "a relative can look only while the buyer allows it" {
  play(() => {
    (sale, other) = (Sale("meg", [classic]), Sale("ned", [gradual]))
    _ = sale.draft(gradual)
    (rae, rae_id) = new_relative(sale.buyer, "rae")
    expect sale.folder(rae).open == sale.folder(sale.buyer).open
    expect sale.folder(rae).drafts.is_empty()
    expect other.folder(rae) fails e and e.kind is :not_found

    other.buyer.send(Server.relatives.stop_sharing(rae_id))
    expect sale.folder(rae).standing is :relative

    sale.buyer.send(Server.relatives.stop_sharing(rae_id))
    kill()
    start([])
    expect sale.folder(rae) fails e and e.kind is :not_found
    expect rae.send(Server.places.mine()).shared.is_empty()

    sale.buyer.send(Server.relatives.invite("rae", "RAE@example.com"))
    expect sale.folder(rae).standing is :relative
  })
}

test "a relative can't accept, prepare offers or invite anyone else" {
  play(() => {
    sale = Sale("meg", [classic])
    (rae, _) = new_relative(sale.buyer, "rae")
    expect rae.send(Server.accepting.accept(sale.offer(0))) fails e
      and e.message == "Only the buyer can accept an offer."
    expect rae.send(Server.preparing.withdraw(sale.offer(0))) fails e and e.kind is :forbidden
    expect rae.send(Server.relatives.invite("Al", "al@example.com")) fails e
      and e.message == "Only a buyer can do that."
  })
}

test "a buyer can't invite themselves, the staff or a ninth relative" {
  play(() => {
    meg = Sale("meg", []).buyer
    expect meg.send(Server.relatives.invite("Me", "meg@example.com")) fails e
      and e.message == "That's your own address."
    expect meg.send(Server.relatives.invite("Sam", "Admin@example.com")) fails e
      and e.message == "That address belongs to a member of staff."

    for i in [1, 2, 3, 4, 5, 6, 7, 8, 8] {
      meg.send(Server.relatives.invite("Kin", "kin{i}@example.com"))
    }

    expect meg.send(Server.relatives.invite("Kin", "kin9@example.com")) fails e
      and e.message.starts_with("Up to 8 people")
  })
}

test "a disabled relative can't look or be invited" {
  play(() => {
    sale = Sale("meg", [classic])
    ((rae, _), (kit, kit_id)) = (new_relative(sale.buyer, "rae"), new_relative(sale.buyer, "kit"))
    sale.staff.send(Server.people.set_disabled(kit_id, true))
    expect sale.folder(kit) fails e and e.kind is :signed_out
    expect sale.buyer.send(Server.relatives.invite("Kit", "kit@example.com")) fails e
      and e.message == "That account has been disabled."
    expect sale.folder(rae).open.size == 1
  })
}

test "a disabled buyer's relative is a stranger to them, until they're enabled" with test_tabs {
  play(() => {
    (meg, ned, (stranger, _)) = (Sale("meg", [classic]), Sale("ned", []), invited("oz"))
    meg.buyer.send(Server.stays.save(6, "If my hip gets worse"))
    (rae, _) = new_relative(meg.buyer, "rae")
    ned.buyer.send(Server.relatives.invite("Rae", "rae@example.com"))
    tab = rae.open_tab("/offers/{meg.buyer_id}")
    expect tab.is_visible("If my hip gets worse")

    meg.staff.send(Server.people.set_disabled(meg.buyer_id, true))
    expect becomes_true(15s, () => tab.is_visible("These offers aren't being shared with you."))
    expect not tab.screen().contains("Classic") and not tab.screen().contains("hip")
    expect tab.texts(css("nav a")) == ["ned"]

    (looking, reading) = (Server.offers.folder(meg.buyer_id), Server.stays.list(meg.buyer_id))
    expect rae.send(looking) fails e and e.kind is :not_found
    expect rae.post_call(looking).body == stranger.post_call(looking).body
    expect rae.post_call(reading).body == stranger.post_call(reading).body
    expect meg.folder(meg.staff).open.map(offer => copy offer.details) == [classic]

    meg.staff.send(Server.people.set_disabled(meg.buyer_id, false))
    expect becomes_true(15s, () => tab.texts(css("nav a")).sorted() == ["meg", "ned"])
    expect tab.texts(css(".outcome h3")) == ["Classic"]
    expect tab.texts(css(".stays :is(button, strong)")) == ["Year 6", "If my hip gets worse"]
  })
}

test "only staff can see a disabled buyer's contract" {
  play(() => {
    sale = Sale("meg", [classic])
    (rae, _) = new_relative(sale.buyer, "rae")
    sale.buyer.send(Server.accepting.accept(sale.offer(0)))
    sale.staff.send(Server.people.set_disabled(sale.buyer_id, true))
    expect sale.folder(rae) fails e and e.kind is :not_found
    expect sale.folder(sale.staff).contract?.details == classic
  })
}

test "deleting a relative's unused invitation takes them off the buyer's list" {
  play(() => {
    sale = Sale("meg", [])
    sale.buyer.send(Server.relatives.invite("Rae", "rae@example.com"))
    sale.staff.send(Server.people.withdraw(sale.buyer.send(Server.relatives.list())[0].id))
    expect sale.buyer.send(Server.relatives.list()).is_empty()
  })
}

// ## Joining the staff

fn family_of(sale: Sale) -> List<Text> {
  sale.buyer.send(Server.relatives.list()).map(relative => copy relative.name)
}

fn is_stranger(sale: Sale, viewer: TestClient) -> Bool {
  viewer.post_call(Server.offers.folder(sale.buyer_id)).status() == 404
    and viewer.post_call(Server.stays.list(sale.buyer_id)).status() == 404
}

test "a relative who joins the staff has to be invited afresh once they've left it" {
  play(() => {
    (meg, ned) = (Sale("meg", [classic]), Sale("ned", [gradual]))
    meg.buyer.send(Server.stays.save(6, "My hip"))
    (_, (kit, kit_id)) = (new_relative(meg.buyer, "rae"), new_relative(meg.buyer, "kit"))
    inviting = Server.relatives.invite("kit", "kit@example.com")
    ned.buyer.send(inviting)

    meg.staff.send(Server.people.set_role(kit_id, each(:staff, :admin)))
    meg.staff.send(Server.people.set_role(kit_id, :member))
    expect is_stranger(meg, kit) and is_stranger(ned, kit)
    expect family_of(meg) == ["rae"] and family_of(ned).is_empty()

    meg.buyer.send(inviting)
    expect meg.folder(kit).open.size == 1 and kit.send(Server.stays.list(meg.buyer_id)).size == 1
    expect is_stranger(ned, kit)
  })
}

test "a relative who is invited onto the staff before they have a password can't look later" {
  play(() => {
    sale = Sale("meg", [classic])
    sale.buyer.send(Server.relatives.invite("Lou", "lou@example.com"))
    wait_for_mail()
    (lou, lou_id) = invited("lou", each(:staff, :admin))
    expect family_of(sale).is_empty()

    sale.staff.send(Server.people.set_role(lou_id, :member))
    expect is_stranger(sale, lou)
  })
}

test "an invitation that races a promotion leaves no permission" {
  play(() => {
    simulate(only: [], () => {
      (sale, (kit, kit_id)) = (Sale("meg", []), invited("kit"))
      replies = tasks.map_index(2, i => {
        if i == 0 {
          sale.staff.post_call(Server.people.set_role(kit_id, :staff))
        } else {
          sale.buyer.post_call(Server.relatives.invite("Kit", "kit@example.com"))
        }
      })

      expect replies[0].status() == 200
      expect replies[1].status() == 200 or replies[1].contains("belongs to a member of staff")
      sale.staff.send(Server.people.set_role(kit_id, :member))
      expect is_stranger(sale, kit) and family_of(sale).is_empty()
    })
  })
}

test "a promotion that's refused ends no permission" {
  play(() => {
    (sale, (clerk, _)) = (Sale("meg", []), invited("sam", :staff))
    sale.buyer.send(Server.relatives.invite("Lou", "lou@example.com"))
    lou_id = copy sale.buyer.send(Server.relatives.list())[0].id
    expect clerk.send(Server.people.set_role(lou_id, :staff)) fails e and e.kind is :forbidden
    expect clerk.send(Server.people.invite("Lou", "lou@example.com", :staff)) fails e
      and e.kind is :forbidden
    expect family_of(sale) == ["Lou"]
  })
}

test "nothing tells staff whose relative a new colleague was" {
  set_time_limit(10m)
  two_worlds.run(play, worlds => {
    (sale, (_, kit_id)) = (Sale("meg", [classic]), invited("kit"))
    _ = worlds.secretly(
      owner: sale.buyer,
      outsiders: [copy sale.staff],
      () => sale.buyer.post_call(Server.relatives.invite("Kit", "kit@example.com")),
    )

    _ = family_of(sale)  // Only Meg can tell.
    sale.staff.send(Server.people.set_role(kit_id, :staff))
    sale.staff.send(Server.people.set_role(kit_id, :member))
    expect sale.staff.send(Server.people.withdraw(kit_id)) fails _
    expect sale.staff.send(Server.accepting.accept(sale.offer(0))) fails _
  })
}

// ## What one buyer can cost

test "a buyer can send 30 invitations in a day, even if they stop each relative again" {
  play(() => {
    (meg, ned) = (Sale("meg", []).buyer, Sale("ned", []).buyer)
    for i in 0..30 {
      meg.send(Server.relatives.invite("Kin", "kin{i}@example.com"))
      meg.send(Server.relatives.stop_sharing(meg.send(Server.relatives.list())[0].id))
    }

    inviting = Server.relatives.invite("Rae", "rae@example.com")
    expect meg.send(inviting) fails e and e.message.contains("try again tomorrow")
    ned.send(inviting)
    wait(24h)
    meg.send(inviting)
  })
}

// Whatever a buyer can repeat that might send mail or add an account.
type Chore = invite_someone_new | invite_the_same | stop_everyone | ask_for_a_link | accept

test "however a buyer spends a day, they cause few mails and accounts" (routine: [Chore; 3]) {
  set_time_limit(5m)
  play(() => {
    sale = Sale("meg", [classic])
    (meg, seen) = (copy sale.buyer, sale.offer(0))
    (since, accounts) = (mail_checkpoint(), sale.staff.send(Server.people.list()).size)
    for round in 0..40 {
      for turn, chore in routine {
        match chore {
          :invite_someone_new =>
            _ = meg.post_call(Server.relatives.invite("Kin", "kin{round}-{turn}@example.com"))
          :invite_the_same => _ = meg.post_call(Server.relatives.invite("Rae", "rae@example.com"))
          :stop_everyone => for kin in meg.send(Server.relatives.list()) {
            meg.send(Server.relatives.stop_sharing(kin.id))
          }
          :ask_for_a_link => _ = meg.post_call(Server.reset.send_link("meg@example.com"))
          :accept => _ = meg.post_call(Server.accepting.accept(seen))
        }
      }
    }

    // An invitation is a notice and a link. Meg may also have had one link and her terms.
    expect mail_since(since).size <= 30 * 2 + 2
    expect sale.staff.send(Server.people.list()).size <= accounts + 30
  })
}

// ## Through the page

test "the offers leave a relative's open page when the buyer stops sharing" with test_tabs {
  play(() => {
    sale = Sale("meg", [classic, gradual])
    theirs = new_relative(sale.buyer, "rae").0.open_tab("/")
    expect theirs.texts(css("h1")) == ["meg's offers"]
    expect theirs.texts(css(".money-back strong")) == ["$420,000", "$533,000"]
    expect not theirs.is_visible("Accept offer A…")

    sale.buyer.open_tab("/family").click("Stop sharing with rae")
    expect becomes_true(15s, () => theirs.is_visible("These offers aren't being shared with you."))
    expect not theirs.screen().contains("Classic")
  })
}

test "a buyer invites another buyer, who keeps their own name and offers" with test_tabs {
  play(() => {
    (sale, other) = (Sale("meg", [classic]), Sale("ned", [gradual]))
    tab = sale.buyer.open_tab("/")
    tab.click("Family")
    tab.type("Their name", "Brother Ned")
    tab.type("Their email", "ned@example.com")
    tab.click("Send invitation")
    expect tab.texts(css(".list strong")) == ["Brother Ned"]

    theirs = other.buyer.open_tab("/")
    expect theirs.texts(css(".outcome h3")) == ["Gradual"]
    theirs.click("meg")
    expect theirs.texts(css(".outcome h3")) == ["Classic"]
    expect other.buyer.send(Server.places.mine()).name == "ned"
  })
}

test "a relative's menu has just the buyers who allow them now" with test_tabs {
  play(() => {
    (meg, ned, _) = (Sale("meg", [classic]), Sale("ned", [gradual]), Sale("oz", [classic]))
    (rae, rae_id) = new_relative(meg.buyer, "rae")
    ned.buyer.send(Server.relatives.invite("Rae", "rae@example.com"))
    tab = rae.open_tab("/account")
    expect tab.texts(css("nav a")).sorted() == ["meg", "ned"]

    meg.buyer.send(Server.relatives.stop_sharing(rae_id))
    expect becomes_true(15s, () => tab.texts(css("nav a")) == ["ned"])

    meg.staff.send(Server.people.set_role(rae_id, :staff))
    expect signed_in("rae").open_tab("/account", browser: "office").texts(css("nav a"))
      == ["Buyers", "People"]
  })
}

test "a relative whom nobody allows any longer is welcomed, and has an empty menu" with test_tabs {
  play(() => {
    sale = Sale("meg", [classic, gradual])
    (rae, rae_id) = new_relative(sale.buyer, "rae")
    sale.buyer.send(Server.relatives.stop_sharing(rae_id))
    tab = rae.open_tab("/")
    expect tab.texts(css("h1, .empty"))
      == ["Welcome, rae", "Nobody is sharing their offers with you at the moment."]
    expect tab.count(css("nav a")) == 0
  })
}

test "a relative who is added as a buyer is renamed with no mail, and can still look"
    with test_tabs {
  play(() => {
    sale = Sale("meg", [classic, gradual])
    (rae, _) = new_relative(sale.buyer, "rae")
    since = mail_checkpoint()
    _ = sale.staff.send(Server.buyers.add("Jo Park", "rae@example.com"))
    expect mail_since(since).is_empty()

    tab = rae.open_tab("/")
    expect tab.texts(css("nav a, .me .person")) == ["My offers", "Family", "meg", "Jo Park"]
    tab.click("meg")
    expect tab.texts(css(".outcome h3")) == ["Classic", "Gradual"]
    expect family_of(sale) == ["rae"]
  })
}
