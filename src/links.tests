// Which link to choose a password works, when more than one person invites someone.
import server/scenarios { checkpoint, wait }
import ./buyers
import ./mailbox { mailed_code, wait_for_mail }
import ./main { play }
import ./people
import ./relatives
import ./village { choose_password, classic, new_relative, Sale }

with scenarios

test "a buyer can't spoil a link that staff sent by adding a buyer" {
  play(() => {
    (sale, since) = (Sale("meg", []), checkpoint())
    _ = sale.staff.send(Server.buyers.add("Ned", "ned@example.com"))
    code = mailed_code("ned", since)
    for _ in 0..2 {
      sale.buyer.send(Server.relatives.invite("Ned", "ned@example.com"))
    }

    choose_password(code)
  })
}

test "a buyer can't spoil a link that staff sent from their list of people" {
  play(() => {
    (sale, since) = (Sale("meg", []), checkpoint())
    sale.staff.send(Server.people.invite("Ned", "ned@example.com", :member))
    code = mailed_code("ned", since)
    sale.buyer.send(Server.relatives.invite("Ned", "ned@example.com"))
    choose_password(code)
  })
}

test "a relative of two buyers gets a new link once theirs has expired" {
  play(() => {
    (meg, ned) = (Sale("meg", [classic]), Sale("ned", []))
    inviting = Server.relatives.invite("Rae", "rae@example.com")
    meg.buyer.send(inviting)
    ned.buyer.send(inviting)
    wait(8 * 24h)

    (rae, _) = new_relative(each(copy meg.buyer, copy ned.buyer), "rae")
    expect meg.folder(rae).open.size == 1
  })
}

test "inviting a relative again replaces the buyer's own link, but not another buyer's" {
  play(() => {
    (meg, ned) = (Sale("meg", []).buyer, Sale("ned", []).buyer)
    inviting = Server.relatives.invite("Rae", "rae@example.com")
    codes = List.filled_by(2, _ => {
      since = checkpoint()
      meg.send(inviting)
      code = mailed_code("rae", since)
      ned.send(inviting)
      code
    })

    expect choose_password(codes[0]) fails e and e.kind is :invalid
    choose_password(codes[1])
  })
}

// ## Compared with a plain record of who last sent a link, and when

// What may have happened to Rae, who has no password yet. Meg and Ned are buyers.
type Event =
  | meg_invites
  | ned_invites
  | ned_stops_sharing
  | staff_add_as_buyer
  | staff_invite
  | staff_disable_and_enable
  | staff_delete
  | four_days_pass
  | a_week_passes

type Sender = meg | ned | staff

data WorkingLink { sender: Sender, days_old: Int = 0 }

table link_after(event: Event, link: WorkingLink?) -> WorkingLink? {
  :meg_invites                               | _ => after_invitation_by(:meg, link)
  :ned_invites                               | _ => after_invitation_by(:ned, link)
  :ned_stops_sharing                         | _ => link
  :staff_add_as_buyer or :staff_invite       | _ => WorkingLink { sender: :staff }
  :staff_disable_and_enable or :staff_delete | _ => none
  :four_days_pass                            | _ => aged(link, 4)
  :a_week_passes                             | _ => none
}

fn after_invitation_by(buyer: Sender, link: WorkingLink?) -> WorkingLink? {
  if link is some(working) and working.sender != buyer {
    link
  } else {
    WorkingLink { sender: buyer }
  }
}

fn aged(link: WorkingLink?, days: Int) -> WorkingLink? {
  WorkingLink { sender, days_old } = try link
  if days_old + days < 7 { WorkingLink { sender, days_old: days_old + days } } else { none }
}

const address = "rae@example.com"

fn Event.happen(self, meg: Sale, ned: Sale) {
  staff = meg.staff
  rae = staff.send(Server.people.list())
    .first_where(it => it.email == address)
    .map(it => copy it.id)
  match self {
    :meg_invites => meg.buyer.send(Server.relatives.invite("Rae", address))
    :ned_invites => ned.buyer.send(Server.relatives.invite("Rae", address))
    :ned_stops_sharing => ned.buyer.send(Server.relatives.stop_sharing(rae else return))
    :staff_add_as_buyer => _ = staff.send(Server.buyers.add("Rae", address))
    :staff_invite => staff.send(Server.people.invite("Rae", address, :member))
    :staff_disable_and_enable => {
      id = rae else return
      for is_disabled in [true, false] { staff.send(Server.people.set_disabled(id, is_disabled)) }
    }
    :staff_delete => staff.send(Server.people.withdraw(rae else return))
    :four_days_pass => wait(4 * 24h)
    :a_week_passes => wait(7 * 24h)
  }

  wait_for_mail()
}

test "whatever came before, a buyer's invitee has a link that works, and nobody else's is spoiled" (
  history: [Event; 4],
) {
  set_time_limit(5m)
  play(() => {
    (meg, ned, since) = (Sale("meg", []), Sale("ned", []), checkpoint())
    var link: WorkingLink? = none
    for event in history {
      event.happen(meg, ned)
      link = link_after(event, link)
    }

    is_anothers = link is some(working) and working.sender is not :meg
    newer = checkpoint()
    earlier_code = if is_anothers { some(mailed_code("rae", since)) } else { none }
    Event.meg_invites.happen(meg, ned)
    code = earlier_code else mailed_code("rae", newer)
    expect choose_password(code) succeeds
  })
}
