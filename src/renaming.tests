// Changing a buyer's name.
import calls { Seen }
import tasks
import test_tabs { BrowserTab, css }
import server/scenarios { TestClient, anonymous, becomes_true, checkpoint, kill, start, wait }
import ./accepting
import ./account { UserName }
import ./buyers
import ./mailbox { mail_checkpoint, mail_since, mailed_code }
import ./main { play }
import ./page_steps { in_an_outage, sign_in_again }
import ./people
import ./relatives
import ./stays
import ./village {
  choose_password, classic, end_sessions, gradual, invited, new_relative, Sale, signed_in,
}

with scenarios

fn rename(caller: TestClient, buyer_id: Str, seen: Str, name: UserName) {
  caller.send(Server.buyers.rename(buyer_id, Seen.of(Text(seen)), name))
}

fn listed_names(staff: TestClient) -> List<Text> {
  staff.send(Server.buyers.list()).map(buyer => copy buyer.name).sorted()
}

test "a buyer who has no password yet is told of their new name, and their link still works" {
  play(() => {
    (staff, added) = (signed_in("admin"), checkpoint())
    id = staff.send(Server.buyers.add("Ned Stone", "ned@example.com"))
    (code, since) = (mailed_code("ned", added), mail_checkpoint())
    rename(staff, id, "Ned Stone", "Ned Stoner")
    expect mail_since(since).map(mail => mail.lines().map(line => Text(line))) == [
      [
        "The sales team has changed the name that we have for you.",
        "",
        "Old name: Ned Stone",
        "New name: Ned Stoner",
        "",
        "https://app.example/offers/{id}",
      ],
    ]
    expect mail_since(since, to: "ned").size == 1

    choose_password(code)
    expect signed_in("ned").send(Server.account.my_name()) == "Ned Stoner"
    expect staff.send(Server.buyers.add("Ned Stone", "ned@example.com")) fails e
      and e.message.starts_with("That address belongs to Ned Stoner,")
      and e.message.contains("Change name")
  })
}

test "a name is saved as typed, and only exactly the same one sends no mail" {
  play(() => {
    (sale, since) = (Sale("meg", [], name: "Margaret Hill"), mail_checkpoint())
    name: UserName = each("Margaret Hill", "Margaret HILL", " Margaret Hill ", "瑪格麗特 <b>&")
    rename(sale.staff, sale.buyer_id, "Margaret Hill", name)
    expect listed_names(sale.staff) == [name]
    expect mail_since(since).size == if name == "Margaret Hill" { 0 } else { 1 }
  })
}

test "only staff can change a name, only a buyer's, and never their own" {
  play(() => {
    (sale, own) = (Sale("meg", [], name: "Margaret Hill"), Sale("ned", []))
    ((rae, rae_id), (stranger, _)) = (new_relative(sale.buyer, "rae"), invited("oz"))
    sale.staff.send(Server.people.set_role(own.buyer_id, each(:staff, :admin)))
    (ned, everyone) = (signed_in("ned"), sale.staff.send(Server.people.list()))
    since = mail_checkpoint()

    // A wrong guess at the name is refused in the same way, so it doesn't give the name away.
    for seen in ["Margaret Hill", "Someone else"] {
      for caller in [copy sale.buyer, copy rae] {
        expect rename(caller, sale.buyer_id, seen, "Peg") fails e and e.kind is :forbidden
      }

      expect rename(stranger, sale.buyer_id, seen, "Peg") fails e and e.kind is :not_found
      expect rename(anonymous(), sale.buyer_id, seen, "Peg") fails e and e.kind is :signed_out
    }

    expect rename(ned, own.buyer_id, "ned", "Ted") fails e
      and e.message == "Only staff can change a buyer's name, and never their own."
    expect rename(sale.staff, rae_id, "rae", "Ray") fails e and e.kind is :not_found
    expect sale.staff.send(Server.people.list()) == everyone
    expect mail_since(since).is_empty()

    // He's still on the Buyers list, so a colleague can.
    rename(invited("sam", :staff).0, own.buyer_id, "ned", "Ted")
    expect listed_names(sale.staff) == ["Margaret Hill", "Ted"]
  })
}

test "of two names that are saved at once, one is refused and told the other" {
  play(() => {
    sale = Sale("meg", [], name: "Margret Hill")
    (staff, since) = ([invited("sam", :staff).0, copy sale.staff], mail_checkpoint())
    simulate(only: [], () => {
      names: List<UserName> = ["Margaret Hill", "Margret Hall"]
      replies = tasks.map_index(2, i => {
        staff[i].post_call(Server.buyers.rename(sale.buyer_id, Seen.of("Margret Hill"), names[i]))
      })

      winner = replies.find_where(reply => reply.status() == 200) else panic("both were refused")
      expect replies[1 - winner].contains("It's now {names[winner]}.")
      expect listed_names(sale.staff) == [names[winner]]
      expect mail_since(since).size == 1
    })
  })
}

test "a disabled buyer is renamed with no mail, and nobody's place in a family changes"
    with test_tabs {
  play(() => {
    (sale, ned) = (Sale("meg", [], name: "Margaret Hill"), Sale("ned", []))
    (rae, _) = new_relative(sale.buyer, "rae")
    ned.buyer.send(Server.relatives.invite("Sis", "meg@example.com"))
    sale.staff.send(Server.people.set_disabled(sale.buyer_id, true))
    since = mail_checkpoint()
    rename(sale.staff, sale.buyer_id, "Margaret Hill", "Margaret Moss")
    expect mail_since(since).is_empty()

    kill()
    start([])
    expect listed_names(sale.staff) == ["Margaret Moss", "ned"]
    expect anonymous().send(Server.account.sign_in("meg@example.com", "a-password")) fails _
    expect sale.folder(rae) fails e and e.kind is :not_found
    expect ned.buyer.open_tab("/family").texts(css(".list strong")) == ["Sis"]

    sale.staff.send(Server.people.set_disabled(sale.buyer_id, false))
    expect sale.folder(rae).buyer_name == "Margaret Moss"
    expect ned.folder(signed_in("meg")).standing is :relative
    expect mail_since(since).is_empty()
  })
}

test "a contract keeps the name that it was accepted under, and its heading has the new one"
    with test_tabs {
  play(() => {
    sale = Sale("meg", [classic], name: "Margret Hill")
    (rae, _) = new_relative(sale.buyer, "rae")
    rename(sale.staff, sale.buyer_id, "Margret Hill", "Margaret Hill")
    sale.buyer.send(Server.accepting.accept(sale.offer(0)))
    contract = sale.folder(sale.buyer).contract
    rename(sale.staff, sale.buyer_id, "Margaret Hill", "Margaret Mos")
    rename(sale.staff, sale.buyer_id, "Margaret Mos", "Margaret Moss")

    kill()
    start([])
    expect sale.folder(sale.buyer).contract == contract
    for (viewer, screen, heading) in [
      (copy sale.buyer, "offers", "Your contract"),
      (rae, "offers", "Margaret Moss's contract"),
      (copy sale.staff, "buyers", "Margaret Moss"),
    ] {
      tab = viewer.open_tab("/{screen}/{sale.buyer_id}")
      expect tab.texts(css("h1, .contract h2")) == [heading, "Accepted by Margaret Hill"]
    }
  })
}

// ## Through the page

fn open_form(staff: TestClient, buyer_id: Str) -> BrowserTab {
  tab = staff.open_tab("/buyers/{buyer_id}")
  tab.click("Change name")
  tab
}

fn save(tab: BrowserTab, name: Str) {
  tab.type("Their name", name)
  tab.click("Save name")
}

test "every open page follows a new name, and the buyer keeps all that they had" with test_tabs {
  play(() => {
    sale = Sale("meg", [classic, gradual], name: "Margret Hill")
    sale.buyer.send(Server.stays.save(6, "My hip"))
    (rae, _) = new_relative(sale.buyer, "rae")
    (list, accounts) = (sale.staff.open_tab("/"), sale.staff.open_tab("/people"))
    (hers, raes, since) = (sale.buyer.open_tab("/"), rae.open_tab("/"), mail_checkpoint())

    office = open_form(sale.staff, sale.buyer_id)
    expect office.value("Their name") == "Margret Hill"
    save(office, "Margaret Hill")
    expect office.texts(css("h1")) == ["Margaret Hill"] and office.count(css("dialog")) == 0

    [mail] = mail_since(since) else panic("there should be just one mail")
    expect mail.contains("Old name: Margret Hill\nNew name: Margaret Hill\n")
    expect mail_since(since, to: "meg").size == 1
    expect list.texts(css("tbody td:first-child")) == ["Margaret Hill"]
    expect accounts.has_text(css(".list"), "Margaret Hill (meg@example.com)")
    expect hers.texts(css(".me .wide-only")) == ["Margaret Hill"]
    expect raes.texts(css("nav a, h1")) == ["Margaret Hill", "Margaret Hill's offers"]
    expect raes.texts(css(".stays li strong")) == ["My hip"]
    expect raes.has_text(css(".stays li small"), "Gradual (B) is cheapest, at $167,400")

    later = checkpoint()
    sale.buyer.send(Server.relatives.invite("Al", "al@example.com"))
    expect mail_since(later).count(text => text.starts_with("Margaret Hill has invited you")) == 1
  })
}

test "a blank or overlong name is refused beside the field" with test_tabs {
  play(() => {
    (sale, since) = (Sale("meg", [], name: "Margaret Hill"), mail_checkpoint())
    (tab, name) = (open_form(sale.staff, sale.buyer_id), each("", "   ", "\u{a0}", "W".repeat(101)))
    save(tab, name)
    expect tab.texts(css("dialog label + .field-error"))
      == ["Enter a name of up to 100 characters."]

    call = `{"buyer_id":"ID","seen":"Margaret Hill","name":"NAME"}`.replace("ID", sale.buyer_id)
    expect sale.staff.post("/_calls/buyers/rename", call.replace("NAME", name)).status() == 400
    expect listed_names(sale.staff) == ["Margaret Hill"] and mail_since(since).is_empty()
    expect sale.staff.post("/_calls/buyers/rename", call.replace("NAME", "Peg")).status() == 200
  })
}

test "Change name opens with the current name, whatever was typed and abandoned" with test_tabs {
  play(() => {
    (sale, since) = (Sale("meg", [], name: "Margaret Hill"), mail_checkpoint())
    tab = open_form(sale.staff, sale.buyer_id)
    tab.type("Their name", "Peg")
    if each(true, false) { tab.click("Cancel") } else { tab.reload() }
    tab.click("Change name")
    expect tab.value("Their name") == "Margaret Hill"
    tab.click("Save name")
    expect tab.count(css("dialog")) == 0 and mail_since(since).is_empty()
  })
}

test "Save name is refused if a colleague changed the name while the form was open" with test_tabs {
  play(() => {
    sale = Sale("meg", [], name: "Margret Hill")
    (sam, kit) = (invited("sam", :staff).0, invited("kit", :staff).0)
    (sams, kits) = (open_form(sam, sale.buyer_id), open_form(kit, sale.buyer_id))
    (since, types_first) = (mail_checkpoint(), each(true, false))
    if types_first { kits.type("Their name", "Margret Hall") }
    save(sams, "Margaret Hill")
    wait(each(0s, 20s))  // Kit's page may or may not have heard.
    if not types_first {
      if each(false, true) { save(kits, " ") }  // This refusal mustn't use up the other.
      kits.type("Their name", "Margret Hall")
    }

    kits.click("Save name")
    expect kits.texts(css("dialog .form-error"))
      == ["That wasn't saved, because a colleague has changed the name. It's now Margaret Hill."]
    expect mail_since(since).size == 1 and listed_names(kit) == ["Margaret Hill"]

    kits.click("Save name")
    expect listed_names(kit) == ["Margret Hall"]
  })
}

test "staff are told of a colleague's change of name after an outage or a new sign-in"
    with test_tabs {
  play(() => {
    sale = Sale("meg", [], name: "Margret")
    _ = sale.draft(classic)
    tab = invited("kit", :staff).0.open_tab("/buyers/{sale.buyer_id}")
    if each(true, false) {
      in_an_outage(tab, 3s, () => {
        tab.click("Send Classic")
        tab.click("Change name")
        rename(sale.staff, sale.buyer_id, "Margret", "Margaret Hill")
      })
    } else {
      tab.click("Change name")
      end_sessions("kit")
      rename(sale.staff, sale.buyer_id, "Margret", "Margaret Hill")
      sign_in_again(tab, "kit")
    }

    save(tab, "Margret Hall")
    expect listed_names(sale.staff) == ["Margaret Hill"]
    expect tab.has_text(css("dialog .form-error"), "It's now Margaret Hill.")

    tab.click("Save name")
    expect listed_names(sale.staff) == ["Margret Hall"]
  })
}

test "each change of name by a colleague stops one save, even if it overtakes a refusal"
    with test_tabs {
  play(() => {
    sale = Sale("meg", [classic, gradual], name: "Meg")
    tab = open_form(invited("kit", :staff).0, sale.buyer_id)
    tab.type("Their name", "Meg Hall")
    rename(sale.staff, sale.buyer_id, "Meg", "Meg Hill")
    wait(each(0s, 20s))  // Kit's page may or may not have heard.

    // A lost refusal is sent again, and by then it comes with the next name.
    tab.set_network(each(:ok, :late_reply(1900ms), :lost_reply(1)))
    tab.click("Save name")
    rename(sale.staff, sale.buyer_id, "Meg Hill", "Meg Moss")
    wait(20s)
    expect tab.has_text(css("dialog .form-error"), "It's now Meg Hill.")

    tab.click("Save name")
    expect tab.has_text(css("dialog .form-error"), "It's now Meg Moss.")
    expect listed_names(sale.staff) == ["Meg Moss"]

    tab.click("Save name")
    expect listed_names(sale.staff) == ["Meg Hall"]
  })
}

test "Save name is refused once if its form has seen the name change and change back"
    with test_tabs {
  play(() => {
    sale = Sale("meg", [], name: "Margret Hill")
    tab = open_form(sale.staff, sale.buyer_id)
    rename(sale.staff, sale.buyer_id, "Margret Hill", "Peg")
    wait(20s)
    rename(sale.staff, sale.buyer_id, "Peg", "Margret Hill")
    wait(20s)
    save(tab, "Margret Hall")
    expect tab.has_text(css("dialog .form-error"), "It's now Margret Hill.")
    expect listed_names(sale.staff) == ["Margret Hill"]

    tab.click("Save name")
    expect listed_names(sale.staff) == ["Margret Hall"]
  })
}

test "a change of name whose reply is lost is made once, and isn't taken for a colleague's"
    with test_tabs {
  play(() => {
    (sale, since) = (Sale("meg", [], name: "Margret Hill"), mail_checkpoint())
    tab = open_form(sale.staff, sale.buyer_id)
    tab.set_network(:lost_reply(1))
    save(tab, "Margaret Hill")
    expect becomes_true(45s, () => tab.count(css("dialog")) == 0)
    expect tab.texts(css("h1")) == ["Margaret Hill"] and mail_since(since).size == 1
  })
}

test "Change name says that a contract will keep its name" with test_tabs {
  play(() => {
    sale = Sale("meg", [classic])
    sale.buyer.send(Server.accepting.accept(sale.offer(0)))
    tab = open_form(sale.staff, sale.buyer_id)
    save(tab, "Margaret Moss")
    tab.click("Change name")
    expect tab.value("Their name") == "Margaret Moss"
    expect tab.is_visible("Their contract will still say that meg accepted it.")
  })
}
