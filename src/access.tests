import calls { Edit, Seen }
import server/access_test { Customer }
import server/scenarios { anonymous }
import server/two_worlds
import ../share/offer_details { Details, Inclusions }
import ../share/terms { no_guesses }
import ./accepting
import ./main { play }
import ./offers
import ./people
import ./preparing
import ./relatives
import ./stays
import ./village { classic, gradual, invited, low_entry, new_relative, Sale, signed_in }

// This fails if a user can see or change what's another's, or use what's only for staff. It finds
// each export by itself, so only those that are meant to be shared are listed.
test "each route keeps users apart" with scenarios {
  set_time_limit(5m)
  access_test.run(play, set_up_users, [
    :shared("/_calls/account/join"),
    :shared("/_calls/reset/*"),
    // Two buyers may invite the same person, as a couple might their daughter.
    :shared_input("/_calls/relatives/invite", "email"),
  ])
}

// The test above lets a `:shared` route send anything. This one plays a scene twice, changing only
// a secret, and fails if any route then sends an outsider something different.
test "only staff can tell what a member's email address is" with scenarios {
  set_time_limit(5m)
  two_worlds.run(play, worlds => {
    (admin, (bo, bo_id)) = (signed_in("admin"), invited("bo"))
    _ = worlds.secretly_either(
      owner: admin,
      outsiders: [copy bo, anonymous()],
      () => admin.post_call(Server.people.invite("Ann", "ann@example.com", :member)),
      () => admin.post_call(Server.people.invite("Ann", "amy@example.com", :member)),
    )

    // two_worlds can't make up a revision or a pair of guesses by itself.
    revising = Server.preparing.revise(bo_id, "an-offer", Edit.of(classic, gradual))
    expect bo.send(revising) fails e and e.kind is :not_found
    expect anonymous().send(revising) fails e and e.kind is :signed_out
    removing = Server.stays.remove(6, no_guesses)
    expect bo.send(removing) fails e and e.kind is :forbidden
    expect anonymous().send(removing) fails e and e.kind is :signed_out
  })
}

// What staff may use comes after `except`, so that a route that's added later is refused too.
const only_for_admins = """
  /_calls/people/* except /_calls/people/list /_calls/people/invite /_calls/people/withdraw
  /_calls/people/set_disabled
  """

// This is called for each of two users, on one server. If the test can't make an export work, it
// prints a line to add here, and a release waits for that.
fn set_up_users(name: Str) -> Customer {
  details = Details { ..classic, inclusions: Inclusions.of("For {name}") else panic("too long") }
  sale = Sale(name, [classic])
  sale.revise(sale.offer(0), details)
  _ = sale.draft(details)
  (relative, _) = new_relative(sale.buyer, "kin-{name}")
  (former_relative, former_id) = new_relative(sale.buyer, "former-{name}")
  (signed_out, admin) = (invited("old-{name}").0, signed_in("admin"))
  expect signed_out.post("/_calls/sign_out", "").status() == 204
  ((clerk, _), (leaver, leaver_id)) =
    (invited("clerk-{name}", :staff), invited("left-{name}", :staff))
  Customer {
    people: [sale.buyer, relative],
    staff: [copy admin, copy clerk],  // They may see every user's data.
    staff_only: ["/_calls/people/*", "/_calls/buyers/*", "/_calls/preparing/*"],
    refused: [(signed_out, "/_calls/account/my_name"), (clerk, only_for_admins)],
    leavers: [
      (leaver, admin.new_call(Server.people.set_disabled(leaver_id, true))),
      (former_relative, sale.buyer.new_call(Server.relatives.stop_sharing(former_id))),
    ],
  }
}

test "nothing that a buyer or their relative calls tells them that there's a draft" with scenarios {
  set_time_limit(10m)
  two_worlds.run(play, worlds => {
    sale = Sale("meg", [classic])
    (relative, _) = new_relative(sale.buyer, "rae")
    drafted = worlds.secretly(
      owner: sale.staff,
      outsiders: [copy sale.buyer, copy relative],
      () => sale.staff.post_call(Server.preparing.draft(sale.buyer_id, gradual)),
    )

    // They try to accept it, having somehow learned its id.
    id = Text(drafted.body.replace(`"`, ""))
    guess = Seen.of(offers.Offer { ..sale.offer(0).value, id, details: gradual })
    expect sale.buyer.send(Server.accepting.accept(guess)) fails e
      and e.message == "The sales team has withdrawn that offer."
    expect relative.send(Server.accepting.accept(guess)) fails e and e.kind is :forbidden

    sale.send(low_entry)
  })
}
