// Who can look, compared with a plain record of what has happened to two buyers and a relative.
import server/scenarios { TestClient, kill, start }
import ./account { signed_in }
import ./main { play }
import ./offers
import ./people
import ./places
import ./relatives { new_relative }
import ./stays
import ./village { classic, Sale }

type Who = meg | ned

// What may happen between two buyers and Kit, whom they both allow at first.
type Event = invites(Who) | stops(Who) | is_disabled(Who) | is_enabled(Who) | restart

data Record { allows_kit: Bool = true, can_sign_in: Bool = true }

data World { sales: List<Sale>, records: List<Record>, kit: TestClient, kit_id: Text }

fn World.new() -> World {
  sales: List<Sale> = [Sale("meg", [classic]), Sale("ned", [classic])]
  for sale in sales { sale.buyer.send(Server.stays.save(6, "My hip")) }
  (kit, kit_id) = new_relative(sales[0].buyer, "kit")
  sales[1].buyer.send(Server.relatives.invite("kit", "kit@example.com"))
  World { sales, records: [Record {}, Record {}], kit, kit_id }
}

fn World.happen(edit self, event: Event) {
  match event {
    :invites(who) => if @records[Int(who)].can_sign_in {
      @sales[Int(who)].buyer.send(Server.relatives.invite("kit", "kit@example.com"))
      @records[Int(who)].allows_kit = true
    }
    :stops(who) => if @records[Int(who)].can_sign_in {
      @sales[Int(who)].buyer.send(Server.relatives.stop_sharing(@kit_id))
      @records[Int(who)].allows_kit = false
    }
    :is_disabled(who) => @set_disabled(who, true)
    :is_enabled(who) => @set_disabled(who, false)
    :restart => {
      kill()
      start([])
    }
  }
}

fn World.set_disabled(edit self, who: Who, is_disabled: Bool) {
  edit sale = @sales[Int(who)]
  sale.staff.send(Server.people.set_disabled(sale.buyer_id, is_disabled))
  if not is_disabled { sale.buyer = signed_in(who.name) }
  @records[Int(who)].can_sign_in = not is_disabled
}

fn World.check(self) {
  menu = @kit.send(Server.places.mine()).shared
  for i, sale in @sales {
    Record { allows_kit, can_sign_in } = @records[i]
    may_look = allows_kit and can_sign_in
    expect menu.any(sharer => sharer.id == sale.buyer_id) == may_look

    status = if may_look { 200 } else { 404 }
    expect @kit.post_call(Server.offers.folder(sale.buyer_id)).status() == status
    expect @kit.post_call(Server.stays.list(sale.buyer_id)).status() == status
    expect sale.folder(sale.staff).open.size == 1
    if can_sign_in {
      expect sale.buyer.send(Server.relatives.list()).is_empty() == not allows_kit
    }
  }
}

test "whatever came before, a relative looks just while the buyer allows it and could stop it" (
  history: [Event; 6],
) with scenarios {
  set_time_limit(5m)
  play(() => {
    var world = World()
    for event in history {
      world.happen(event)
      world.check()
    }
  })
}
