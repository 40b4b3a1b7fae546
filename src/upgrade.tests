// Starts the server on data that an earlier release left.
import calls { Seen }
import test_tabs { css }
import server/members
import server/private_rows { Private }
import server/rules
import server/saved_state
import server/scenarios { kill, set_disk_fault, start }
import server/store
import ../share/comparison { Letter }
import ../share/terms { Hundredths, Money, no_guesses }
import ./accepting
import ./buyers
import ./main
import ./people
import ./relatives
import ./state { database }
import ./village { classic, new_relative, Sale, signed_in }

with scenarios

// With DISABLE set to an id, this disables that account as earlier releases did, and stops.
fn either_release() -> u8 {
  id = Env.get("DISABLE") else ""
  if id.is_empty() { return main.main() }
  disable_account(id) catch e { panic("{e}") }
  0
}

fn disable_account(id: Str) {
  with saved_state.Store = database.open(state.store_options) {
    database.change(rules.no_caller(), (_, tx) => {
      members.disable(edit tx, id, members.allowed_by_app(), database)
    })
  }
}

test "the relatives of a buyer who was disabled before the upgrade can't look" {
  main.play_on(either_release, () => {
    (meg, ned) = (Sale("meg", [classic]), Sale("ned", [classic]))
    (rae, _) = new_relative(meg.buyer, "rae")
    ned.buyer.send(Server.relatives.invite("Rae", "rae@example.com"))
    start(["DISABLE={meg.buyer_id}"])
    start(["DISABLE="])
    expect meg.folder(rae) fails e and e.kind is :not_found
    expect ned.folder(rae).open.size == 1

    meg.staff.send(Server.people.set_disabled(meg.buyer_id, false))
    expect meg.folder(rae).open.size == 1
  })
}

test "with nothing to catch up on, the server still starts on a full disk" {
  main.play(() => {
    sale = Sale("meg", [classic])
    sale.staff.send(Server.people.set_disabled(sale.buyer_id, true))
    kill()
    set_disk_fault(:full, optional: true)
    start([])
    expect sale.folder(sale.staff).open.size == 1
  })
}

// ## From before there were rises, shares and guesses

data OldTerms {
  entry_price: Money,
  monthly_charge: Money,
  fee_per_year: Hundredths,
  fee_cap: Hundredths,
}

data OldDetails {
  title: Text,
  home: Text,
  terms: OldTerms,
  inclusions: Text = "",
  closes_at: Moment? = none,
}

data OldContract { offer_id: Text, letter: Letter, details: OldDetails, accepted_at: Moment }
data OldStay { year: Int, note: Text }

type OldState {
  names: store.Table<Text, Text> = store.Table(),
  buyers: store.Table<Text, state.Buyer> = store.Table(),
  contracts: store.Table<Text, OldContract> = store.Table(),
  stays: store.Table<Text, Private<List<OldStay>>> = store.Table(),
}

OldState is store.Tables

OldState is saved_state.Stored {
  keeps_members = true
  keeps_jobs = true

  fn rules(_before: OldState, _after: OldState, edit _tx: saved_state.Tx) {}
}

const old_database = saved_state.Database<OldState>.new()

fn save_old_rows(id: Str) {
  terms = OldTerms { entry_price: 600_000, monthly_charge: 600, fee_per_year: 5, fee_cap: 30 }
  details = OldDetails { title: "Classic", home: "Villa 12", terms }
  stays: List<OldStay> = [OldStay { year: 6, note: "My hip" }]
  with saved_state.Store = old_database.open(state.store_options) {
    old_database.change(rules.no_caller(), (db, tx) => {
      db.names.insert(id, "Ann Hale")
      db.buyers.insert(id, state.Buyer { email: "ann@example.com", added_at: tx.now })
      db.contracts.insert(id, OldContract {
        offer_id: "",
        letter: :a,
        details,
        accepted_at: tx.now,
      })

      db.stays.insert(id, Private(id, stays))
    })
  }
}

// The store won't open in its old shape once the server has run, so this saves the old rows first.
fn read_old_rows() {
  save_old_rows("ann")
  with saved_state.Store = database.open(state.store_options) {
    (contract, stays) =
      database.change(rules.no_caller(), (db, _) => (db.contracts.get("ann"), db.stays.get("ann")))
    expect contract?.details == classic
    expect stays is some(row)
      and row.read(private_rows.read_as("ann")) is some(saved)
      and saved == [state.Stay { year: 6, note: "My hip", guesses: no_guesses }]
  }
}

fn main_after_old_rows() -> u8 {
  read_old_rows() catch e { panic("{e}") }
  main.main()
}

test "an old contract has no rise or share, and an old stay has no guesses" {
  main.play_on(main_after_old_rows, () => { expect scenarios.stored_rows("contracts").size == 1 })
}

test "an old contract keeps its name when its buyer's is changed" with test_tabs {
  main.play_on(main_after_old_rows, () => {
    staff = signed_in("admin")
    shown = css("h1, .contract h2")
    expect staff.open_tab("/buyers/ann").texts(shown) == ["Ann Hale", "Accepted by Ann Hale"]
    staff.send(Server.buyers.rename("ann", Seen.of("Ann Hale"), "Ann Moss"))
    expect staff.open_tab("/buyers/ann").texts(shown) == ["Ann Moss", "Accepted by Ann Hale"]
  })
}

test "an old page can save a stay with no guesses, and a contract lists no rise or share of 0"
    with test_tabs {
  main.play(() => {
    sale = Sale("ann", [classic])
    sale.buyer.send(Server.accepting.accept(sale.offer(0)))
    expect sale.buyer.post("/_calls/stays/save", `{"year":6,"note":"My hip"}`).status() == 200
    tab = sale.buyer.open_tab("/")
    expect tab.texts(css(".contract dd"))
      == ["$600,000", "$600", "5% of the price a year", "30%, or $180,000", "Year 6"]
    expect tab.texts(css(".stays li :is(strong, .guessed, small)"))
      == ["My hip", "It costs $223,200, with $420,000 back."]
  })
}
