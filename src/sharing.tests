// Who can look, compared with a plain record of what has happened to two buyers and a relative.
import server/scenarios { TestClient, kill, start }
import ./mailbox { wait_for_mail }
import ./main { play }
import ./offers
import ./people
import ./places
import ./relatives
import ./roles { Role }
import ./stays
import ./village { classic, invited, Sale, signed_in }

type Who = meg | ned

// What may happen between two buyers and Kit, whom they both allow at first.
type Event =
  | invites(Who)
  | stops(Who)
  | is_disabled(Who)
  | is_enabled(Who)
  | kit_is_made(Role)
  | kit_is_invited_as(Role)
  | kit_chooses_a_password
  | restart

data Record { allows_kit: Bool = true, can_sign_in: Bool = true }

data World {
  sales: List<Sale>,
  records: List<Record> = [Record {}, Record {}],
  kit_id: Text,
  kit: TestClient? = none,  // once he has a password
  is_kit_staff: Bool = false,
}

const inviting = Server.relatives.invite("kit", "kit@example.com")

fn World.new() -> World {
  sales: List<Sale> = [Sale("meg", [classic]), Sale("ned", [classic])]
  for sale in sales {
    sale.buyer.send(Server.stays.save(6, "My hip"))
    sale.buyer.send(inviting)
  }

  kit_id = copy sales[0].buyer.send(Server.relatives.list())[0].id
  World { sales, kit_id }
}

fn World.happen(edit self, event: Event) {
  admin = copy @sales[0].staff
  match event {
    :invites(who) => if @records[Int(who)].can_sign_in {
      is_sent = @sales[Int(who)].buyer.post_call(inviting).status() == 200
      expect is_sent == not @is_kit_staff
      @records[Int(who)].allows_kit = is_sent
    }
    :stops(who) => if @records[Int(who)].can_sign_in {
      @sales[Int(who)].buyer.send(Server.relatives.stop_sharing(@kit_id))
      @records[Int(who)].allows_kit = false
    }
    :is_disabled(who) => @set_disabled(who, true)
    :is_enabled(who) => @set_disabled(who, false)
    :kit_is_made(role) => {
      admin.send(Server.people.set_role(@kit_id, role))
      @note_role(role)
    }
    :kit_is_invited_as(role) => {
      reply = admin.post_call(Server.people.invite("kit", "kit@example.com", role))
      expect (reply.status() == 200) == (@kit is none)
      if @kit is none { @note_role(role) }
    }
    :kit_chooses_a_password => if @kit is none {
      wait_for_mail()
      role = if @is_kit_staff { Role.staff } else { Role.member }
      @kit = invited("kit", role).0
    }
    :restart => {
      kill()
      start([])
    }
  }
}

fn World.note_role(edit self, role: Role) {
  @is_kit_staff = role is not :member
  for edit record in @records {
    if @is_kit_staff { record.allows_kit = false }
  }
}

fn World.set_disabled(edit self, who: Who, is_disabled: Bool) {
  edit sale = @sales[Int(who)]
  sale.staff.send(Server.people.set_disabled(sale.buyer_id, is_disabled))
  if not is_disabled { sale.buyer = signed_in(who.name) }
  @records[Int(who)].can_sign_in = not is_disabled
}

fn World.check(self) {
  for i, sale in @sales {
    Record { allows_kit, can_sign_in } = @records[i]
    expect sale.folder(sale.staff).open.size == 1
    if can_sign_in {
      expect sale.buyer.send(Server.relatives.list()).is_empty() == not allows_kit
    }

    kit = @kit else continue
    may_look = allows_kit and can_sign_in
    expect kit.send(Server.places.mine()).shared.any(it => it.id == sale.buyer_id) == may_look

    status = if may_look { 200 } else { 404 }
    (looking, reading) = if @is_kit_staff { (200, 403) } else { (status, status) }
    expect kit.post_call(Server.offers.folder(sale.buyer_id)).status() == looking
    expect kit.post_call(Server.stays.list(sale.buyer_id)).status() == reading
  }
}

test "whatever came before, a relative looks just while the buyer allows it and could stop it" (
  has_password: Bool,
  history: [Event; 6],
) with scenarios {
  set_time_limit(5m)
  play(() => {
    var world = World()
    if has_password { world.happen(:kit_chooses_a_password) }
    for event in history[..] + [Event.kit_is_made(:member), :kit_chooses_a_password] {
      world.happen(event)
      world.check()
    }
  })
}
