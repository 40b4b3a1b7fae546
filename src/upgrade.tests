// Starts the server on data in which an earlier release changed an account, and left its rows.
import server/members
import server/rules
import server/saved_state
import server/scenarios { kill, set_disk_fault, start }
import ./main
import ./people
import ./relatives { new_relative }
import ./state { database }
import ./village { classic, Sale }

with scenarios

// With DISABLE set to an id, this disables that account as earlier releases did, and stops.
fn either_release() -> u8 {
  id = Env.get("DISABLE") else ""
  if id.is_empty() { return main.main() }
  disable_account(id) catch e { panic("{e}") }
  0
}

fn disable_account(id: Str) {
  with saved_state.Store = database.open(state.store_options) {
    database.change(rules.no_caller(), (_, tx) => {
      members.disable(edit tx, id, members.allowed_by_app(), database)
    })
  }
}

test "the relatives of a buyer who was disabled before the upgrade can't look" {
  main.play_on(either_release, () => {
    (meg, ned) = (Sale("meg", [classic]), Sale("ned", [classic]))
    (rae, _) = new_relative(meg.buyer, "rae")
    ned.buyer.send(Server.relatives.invite("Rae", "rae@example.com"))
    start(["DISABLE={meg.buyer_id}"])
    start(["DISABLE="])
    expect meg.folder(rae) fails e and e.kind is :not_found
    expect ned.folder(rae).open.size == 1

    meg.staff.send(Server.people.set_disabled(meg.buyer_id, false))
    expect meg.folder(rae).open.size == 1
  })
}

test "with nothing to catch up on, the server still starts on a full disk" {
  main.play(() => {
    sale = Sale("meg", [classic])
    sale.staff.send(Server.people.set_disabled(sale.buyer_id, true))
    kill()
    set_disk_fault(:full, optional: true)
    start([])
    expect sale.folder(sale.staff).open.size == 1
  })
}
