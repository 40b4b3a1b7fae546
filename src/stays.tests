import calls { Seen }
import tasks
import test_tabs { css }
import server/scenarios { Reply, TestClient, anonymous, becomes_true, checkpoint, wait }
import server/two_worlds
import ../share/offer_details { Details }
import ../share/terms { Guesses, Hundredths, no_guesses, Terms }
import ./accepting
import ./buyers
import ./mailbox { mail_since }
import ./main { play }
import ./page_steps { change_slider, interest_slider, settings_of }
import ./people
import ./preparing
import ./relatives
import ./village { classic, gradual, invited, low_entry, new_relative, Sale, shared, signed_in }

with scenarios

test "a buyer saves stays, which their relative can see but not change" with test_tabs {
  play(() => {
    sale = Sale("meg", [classic, gradual, low_entry])
    tab = sale.buyer.open_tab("/")
    for (year, note) in [(12, "When I'm 90"), (3, ""), (20, "")] {
      tab.type("Year of leaving", "{year}")
      tab.type("Why this year? (optional)", note)
      tab.click("Save year {year}")
    }

    tab.click("Save year 20")
    expect tab.is_visible("You've already saved that year.")
    tab.click("Remove year 20")

    theirs = new_relative(sale.buyer, "rae").0.open_tab("/")
    expect theirs.texts(css(".stays button")) == ["Year 3", "Year 12"]
    expect theirs.texts(css(".stays strong")) == ["When I'm 90"]
    expect theirs.texts(css(".stays small"))
      == ["Gradual (B) is cheapest, at $83,700.", "Low entry (C) is cheapest, at $244,800."]
    theirs.click("Year 12")
    expect theirs.is_visible("If they leave in year 12")

    office = sale.staff.open_tab("/offers/{sale.buyer_id}")
    expect office.is_visible("If they leave in year 6") and not office.is_visible("Saved stays")
  })
}

test "a saved stay names every offer in a tie, and then describes the contract" with test_tabs {
  play(() => {
    // This and Classic both cost $252,000 in year 10, when Gradual costs $279,000.
    terms = Terms { ..classic.terms, monthly_charge: 2_100, fee_per_year: 0 }
    sale = Sale("meg", [classic, gradual, Details { ..classic, title: "No fee", terms }])
    for year in [9, 10, 11] { sale.buyer.send(Server.stays.save(year, "")) }
    tab = sale.buyer.open_tab("/")
    expect tab.texts(css(".stays small")) == [
      "No fee (C) is cheapest, at $226,800.",
      "Classic (A) and No fee (C) are cheapest, at $252,000.",
      "Classic (A) is cheapest, at $259,200.",
    ]

    // Gradual is the cheapest in none of those years.
    sale.buyer.send(Server.accepting.accept(sale.offer(1)))
    expect becomes_true(15s, () => tab.is_visible("Your contract"))
    expect tab.texts(css(".stays small")) == [
      "It costs $251,100, with $474,500 back.",
      "It costs $279,000, with $455,000 back.",
      "It costs $306,900, with $435,500 back.",
    ]
  })
}

test "a saved stay says which of two offers with one name is cheapest" with test_tabs {
  play(() => {
    sale = Sale("meg", [classic, Details { ..gradual, title: "Classic" }])
    for year in [6, 20] { sale.buyer.send(Server.stays.save(year, "")) }
    expect sale.buyer.open_tab("/").texts(css(".stays small"))
      == ["Classic (B) is cheapest, at $167,400.", "Classic (A) is cheapest, at $324,000."]
  })
}

test "each place that names a year's cheapest offers gives their letters" (
  offered: [Terms; 3],
  year: Year,
) with test_tabs {
  set_time_limit(5m)
  play(() => {
    sale = Sale("meg", offered.map(terms => Details { ..classic, terms }))
    sale.buyer.send(Server.stays.save(year, ""))
    tab = sale.buyer.open_tab("/")
    tab.click("Year {year}")

    lowest = offered.map(terms => terms.total_cost(year, no_guesses)).min()
    var letters = List<Text>()
    for i, letter in ["A", "B", "C"] {
      if offered[i].total_cost(year, no_guesses) == lowest { letters.push(letter) }
    }

    expect tab.texts(css(".outcome.cheapest .letter")) == letters
    expect tab.texts(css(".stretch[aria-pressed=true] .letter")) == letters
    sentence = tab.texts(css(".stays small")).join("")
    expect ["A", "B", "C"].filter(letter => sentence.contains("({letter})")).map(it => Text(it))
      == letters
  })
}

test "a buyer can remove a stay after their only offer is withdrawn" with test_tabs {
  play(() => {
    sale = Sale("meg", [classic])
    (rae, _) = new_relative(sale.buyer, "rae")
    sale.buyer.send(Server.stays.save(4, "My hip"))
    sale.staff.send(Server.preparing.withdraw(sale.offer(0)))

    tab = sale.buyer.open_tab("/")
    expect tab.is_visible("My hip")
    tab.click("Remove year 4")
    expect rae.send(Server.stays.list(sale.buyer_id)).is_empty()
  })
}

test "a buyer with no offers isn't asked to save a year" with test_tabs {
  play(() => {
    sale = Sale("meg", [])
    tab = sale.buyer.open_tab("/")
    expect not tab.is_visible("Saved stays") and not tab.is_visible("Save year 6")

    sale.buyer.send(Server.stays.save(4, "My hip"))
    expect becomes_true(15s, () => tab.is_visible("My hip"))
    expect not tab.is_visible("Save year 6")
  })
}

// What can become of a buyer's only offer.
type Fate = left_open | revised | expired | withdrawn | deleted | accepted

fn Fate.befall(self, sale: Sale) {
  seen = sale.offer(0)
  match self {
    :left_open => {}
    :revised => sale.revise(seen, gradual)
    :expired => wait(10m)
    :withdrawn => sale.staff.send(Server.preparing.withdraw(seen))
    :deleted => {
      sale.staff.send(Server.preparing.withdraw(seen))
      sale.staff.send(Server.preparing.delete(calls.Seen.of(sale.folder(sale.staff).drafts[0])))
    }
    :accepted => sale.buyer.send(Server.accepting.accept(seen))
  }

  wait(15s)  // for open pages to catch up
}

test "whatever becomes of the offers, a buyer can see and remove all that a relative can read"
    with test_tabs {
  play(() => {
    sale = Sale("meg", [Details { ..classic, closes_at: Clock.now() + 10m }])
    (rae, _) = new_relative(sale.buyer, "rae")
    sale.buyer.send(Server.stays.save(4, "My hip"))
    sale.buyer.send(Server.stays.save(12, "When I'm 90"))
    tab = sale.buyer.open_tab("/")
    tab.type("Why this year? (optional)", "Half a thou")
    each(Fate.all).befall(sale)

    readable = rae.send(Server.stays.list(sale.buyer_id))
    expect readable.size == 2
      and tab.texts(css(".stays strong")) == readable.map(stay => Text(stay.note))
    for stay in readable { tab.click("Remove year {stay.year}") }
    expect rae.send(Server.stays.list(sale.buyer_id)).is_empty()

    // Nor is the note that they were typing lost.
    if sale.folder(sale.buyer).contract is none { sale.send(low_entry) }
    wait(15s)
    expect tab.value("Why this year? (optional)") == "Half a thou"
  })
}

test "staff can't read a buyer's stays, even one who used to look as a relative" {
  play(() => {
    sale = Sale("meg", [classic])
    (rae, rae_id) = new_relative(sale.buyer, "rae")
    sale.buyer.send(Server.stays.save(4, "My hip"))
    reading = Server.stays.list(sale.buyer_id)
    expect rae.send(reading) == [Stay { year: 4, guesses: no_guesses, note: "My hip" }]
    expect rae.send(Server.stays.remove(4, no_guesses)) fails e and e.kind is :forbidden

    sale.staff.send(Server.people.set_role(rae_id, :staff))
    expect signed_in(each("admin", "rae")).send(reading) fails e
      and e.message == "Staff can't see a buyer's lengths of stay."
  })
}

test "a relative's open page gets no more stays once they join the staff" with test_tabs {
  play(() => {
    sale = Sale("meg", [classic])
    (rae, rae_id) = new_relative(sale.buyer, "rae")
    tab = rae.open_tab("/")
    sale.buyer.send(Server.stays.save(4, "My hip"))
    expect becomes_true(15s, () => tab.is_visible("My hip"))
    expect tab.received_text().contains("My hip")

    sale.staff.send(Server.people.set_role(rae_id, each(:staff, :admin)))
    sale.buyer.send(Server.stays.save(9, "My knee"))
    wait(1m)  // for her page to hear
    expect not tab.is_visible("My hip") and not tab.received_text().contains("My knee")
  })
}

// Admins may run the server, so its log counts as something that staff can read.
test "a saved stay reaches neither the log nor any mail" {
  play(() => {
    (sale, since) = (Sale("meg", [classic]), checkpoint())
    sale.buyer.send(Server.stays.save(37, "My hip"))
    expect sale.buyer.send(Server.stays.save(37, "My hip")) fails e and e.kind is :invalid
    _ = new_relative(sale.buyer, "rae")
    sale.buyer.send(Server.accepting.accept(sale.offer(0)))
    sale.buyer.send(Server.stays.remove(37, no_guesses))

    mail = mail_since(since)
    expect since.places_reached("My hip").is_empty()
    expect since.places_reached("Villa 12") == [:mail("meg@example.com")]

    // An id or a time may have those digits too, so this looks for them as a word.
    words = (since.log_lines() + mail).join(" ").words().list()
    expect words.has("/_calls/stays/remove")
    expect not words.any(word => word.replace(`"`, "").cut_last('=').1 == "37" or word == "37")
  })
}

// ## With guesses

test "a year is saved once for each pair of guesses, and choosing it restores them" with test_tabs {
  play(() => {
    sale = Sale("meg", [classic, shared])
    tab = sale.buyer.open_tab("/")
    tab.type(change_slider, "4")
    tab.type(interest_slider, "3")
    for _ in 0..2 { tab.click("Save year 6") }
    expect tab.is_visible("You've already saved that year with those guesses.")
    tab.click("Set both to 0")
    for _ in 0..2 { tab.click("Save year 6") }
    expect tab.is_visible("You've already saved that year.")

    // The summaries don't follow what the page is set to.
    tab.type(change_slider, "-7")
    tab.type("Year of leaving", "20")
    theirs = new_relative(sale.buyer, "rae").0.open_tab("/")
    listed: List<Text> = [
      "Classic (A) is cheapest, at $223,200.",
      "With a change in value of 4% and interest of 3%",
      "Shared (B) is cheapest, at $302,915.75.",
    ]
    lines = css(".stays li :is(.guessed, small)")
    expect tab.texts(lines) == listed and theirs.texts(lines) == listed

    theirs.click("A year later")
    theirs.click("Year 6, with a change in value of 4% and interest of 3%")
    wait(15s)
    expect settings_of(theirs) == ["6", "4%", "3%"] and settings_of(tab) == ["20", "-7%", "0%"]
    theirs.click(css(".stays li:first-child button"))
    expect settings_of(theirs) == ["6", "0%", "0%"]

    tab.click("Remove year 6, with a change in value of 4% and interest of 3%")
    expect tab.texts(lines) == listed[..1]
  })
}

test "a saved stay shows only the guesses that aren't 0, and says when it's ahead" with test_tabs {
  play(() => {
    sale = Sale("meg", [classic, shared])
    sale.buyer.send(Server.stays.save(12, "", guesses: Guesses { value_change: 8 }))
    sale.buyer.send(Server.stays.save(1, "", guesses: Guesses { interest: 0.5 }))
    tab = sale.buyer.open_tab("/")
    expect tab.texts(css(".guessed")) == ["With interest of 0.5%", "With a change in value of 8%"]
    expect tab.texts(css(".stays small"))
      == ["Classic (A) is cheapest, at $40,200.", "Shared (B) is cheapest. Ahead by $137,272.07."]

    sale.buyer.send(Server.accepting.accept(sale.offer(1)))
    expect becomes_true(15s, () => tab.is_visible("Your contract"))
    expect tab.texts(css(".stays small"))
      == ["It costs $46,200, with $564,000 back.", "Ahead by $137,272.07, with $839,450.99 back."]
  })
}

fn stay_of(year: Year, value_change: Hundredths, interest: Hundredths) -> Stay {
  Stay { year, guesses: Guesses { value_change, interest }, note: "" }
}

test "stays are ordered by year, change in value and interest, and are removed one by one" {
  play(() => {
    sale = Sale("meg", [shared])
    var ordered: List<Stay> = [
      stay_of(3, 10, 10),
      stay_of(6, -10, 5),
      stay_of(6, -0.5, 9),
      stay_of(6, 0, 0),
      stay_of(6, 2, 2),
      stay_of(6, 2, 10),
      stay_of(12, -10, 0),
    ]
    for i in [5, 3, 6, 0, 2, 4, 1] {
      sale.buyer.send(Server.stays.save(ordered[i].year, "", guesses: ordered[i].guesses))
    }

    for i in [4, 1, 2] {
      expect sale.buyer.send(Server.stays.list(sale.buyer_id)) == ordered
      removed = ordered.remove(i)
      sale.buyer.send(Server.stays.remove(removed.year, removed.guesses))
    }

    expect sale.buyer.send(Server.stays.list(sale.buyer_id)) == ordered
  })
}

test "of 41 stays that are saved at once, one is refused until another is removed" {
  play(() => {
    sale = Sale("meg", [shared])
    stays = List.filled_by(41, i => stay_of(6, Hundredths.units(50 * (i - 20)), 0))
    saves = stays.map(stay => Server.stays.save(6, "", guesses: stay.guesses))
    replies = tasks.map_index(41, i => sale.buyer.post_call(saves[i]))
    refused = replies.find_where(reply => reply.status() != 200) else panic("all were saved")
    expect replies[refused].contains("You can save up to 40 stays. Remove one first.")
    saved = sale.buyer.send(Server.stays.list(sale.buyer_id))
    expect saved == stays.filter(stay => stay != stays[refused])

    sale.buyer.send(Server.stays.remove(6, saved[0].guesses))
    sale.buyer.send(saves[refused])
    expect sale.buyer.send(Server.stays.list(sale.buyer_id)).size == 40
  })
}

// Saves year 6 as a page can't, with any figures at all.
fn post_stay(buyer: TestClient, change: Str, interest: Str) -> Reply {
  guesses =
    `{"value_change":CHANGE,"interest":RATE}`.replace("CHANGE", change).replace("RATE", interest)
  buyer.post("/_calls/stays/save", `{"year":6,"note":"","guesses":` + guesses + "}")
}

test "a call that saves a guess that's out of range, or between steps, is refused" {
  play(() => {
    sale = Sale("meg", [shared])
    for (change, interest) in [
      ("10.5", "0"), ("-10.5", "0"), ("0.25", "0"), ("0", "-0.5"), ("0", "10.5"), ("0", "0.25"),
    ] {
      reply = post_stay(sale.buyer, change, interest)
      expect reply.status() == 400 and reply.contains("in steps of 0.5")
    }

    expect post_stay(sale.buyer, "-9.5", "10").status() == 200
    expect sale.buyer.send(Server.stays.list(sale.buyer_id)) == [stay_of(6, -9.5, 10)]
  })
}

test "no guess reaches the log, whether it's saved, removed or refused" {
  play(() => {
    (sale, since) = (Sale("meg", [shared]), checkpoint())
    expect post_stay(sale.buyer, "-7.5", "9.5").status() == 200
    for (change, interest) in [("-7.5", "9.5"), ("-7.5", "10.5"), ("-7.25", "9.5")] {
      expect post_stay(sale.buyer, change, interest).status() == 400
    }

    sale.buyer.send(Server.stays.remove(6, Guesses { value_change: -7.5, interest: 9.5 }))
    wait(1m)  // for anything that's logged late

    // An id or a time may have those digits too, so this looks for them at the start of a word.
    log = since.log_lines().join(" ").replace(`"`, " ").replace("=", " ").replace(":", " ")
    expect log.contains("/_calls/stays/remove")
    for secret in [" -7.5", " -7.25", " 9.5", " 10.5", "value_change", "interest"] {
      expect not log.contains(secret)
    }
  })
}

// ## In two worlds

// Plays a scene with the buyer's secret call and without it, and fails if an outsider can tell
// which. Meg has already saved the years in `saved`.
fn check_is_secret(saved: [Year], then_accepts: Bool = false, secret: fn(TestClient) -> Reply) {
  two_worlds.run(play, worlds => {
    (sale, (clerk, _)) = (Sale("meg", [classic]), invited("sam", :staff))
    (former_relative, id) = new_relative(sale.buyer, "rae")
    sale.buyer.send(Server.relatives.stop_sharing(id))

    // Meg allowed Kit until he joined the staff.
    sale.staff.send(Server.people.set_role(new_relative(sale.buyer, "kit").1, :staff))
    all_staff = [copy sale.staff, clerk, signed_in("kit")]
    for year in saved { sale.buyer.send(Server.stays.save(year, "My knee")) }

    _ = worlds.secretly(
      owner: sale.buyer,
      outsiders: all_staff + [former_relative, anonymous()],
      () => secret(sale.buyer),
    )

    sale.send(gradual)
    if then_accepts {
      sale.buyer.send(Server.relatives.invite("Bo", "bo@example.com"))
      sale.buyer.send(Server.accepting.accept(sale.offer(0)))
    }

    for staff in all_staff {
      staff.send(Server.people.withdraw(staff.send(Server.buyers.add("Al", "al@example.com"))))
    }

    // two_worlds can't make up the name that a form showed.
    renaming = Server.buyers.rename(sale.buyer_id, Seen.of("meg"), "Peg")
    expect former_relative.send(renaming) fails e and e.kind is :not_found
    expect anonymous().send(renaming) fails e and e.kind is :signed_out
    for staff in all_staff {
      staff.send(renaming)
      staff.send(Server.buyers.rename(sale.buyer_id, Seen.of("Peg"), "meg"))
    }
  })
}

test "nothing that staff or strangers call tells them that a stay was saved" {
  set_time_limit(10m)
  check_is_secret([], buyer => buyer.post_call(Server.stays.save(4, "My hip")))
}

test "nothing that staff or strangers call tells them that a stay was removed" {
  set_time_limit(10m)
  check_is_secret([4], buyer => buyer.post_call(Server.stays.remove(4, no_guesses)))
}

test "nothing that staff or strangers call tells them that a year was saved again with guesses" {
  set_time_limit(10m)
  guesses = Guesses { value_change: 8, interest: 5 }
  check_is_secret([4], buyer => buyer.post_call(Server.stays.save(4, "", guesses: guesses)))
}

test "a buyer who invites a relative and accepts doesn't give a saved stay away to staff" {
  set_time_limit(10m)
  check_is_secret([], then_accepts: true, buyer => buyer.post_call(Server.stays.save(4, "My hip")))
}
