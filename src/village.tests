// The people and offers that the scenes share.
import calls { Edit, Seen }
import test_tabs { BrowserTab }
import server/scenarios { TestClient, wait }
import ../share/offer_details { Details }
import ../share/terms
import ./account { signed_in }
import ./buyers { new_buyer }
import ./offers { Folder, Offer }
import ./preparing

pub const classic = Details { title: "Classic", home: "Villa 12", terms: terms.classic }
pub const gradual = Details { title: "Gradual", home: "Villa 12", terms: terms.gradual }
pub const low_entry = Details { title: "Low entry", home: "Flat 3", terms: terms.low_entry }
pub const shared = Details { title: "Shared", home: "Villa 12", terms: terms.shared }

// One buyer, and the member of staff who looks after them.
pub data Sale { staff: TestClient, buyer: TestClient, buyer_id: Text }

// Adds a buyer, and sends them these offers.
pub fn Sale.new(name: Str, offered: [Details]) -> Sale {
  staff = signed_in("admin")
  (buyer, buyer_id) = new_buyer(staff, name)
  sale = Sale { staff, buyer, buyer_id }
  for details in offered { sale.send(details) }
  sale
}

pub fn Sale.folder(self, viewer: TestClient) -> Folder {
  viewer.send(Server.offers.folder(@buyer_id))
}

// The open offer at this position, as the buyer sees it now.
pub fn Sale.offer(self, position: Int) -> Seen<Offer> { Seen.of(@folder(@buyer).open[position]) }

pub fn Sale.draft(self, details: Details) -> Seen<Offer> {
  id = @staff.send(Server.preparing.draft(@buyer_id, details))
  Seen.of(
    copy (@folder(@staff).drafts.first_where(offer => offer.id == id) else panic("not listed"))
  )
}

pub fn Sale.send(self, details: Details) { @staff.send(Server.preparing.send(@draft(details))) }

pub fn Sale.revise(self, seen: Seen<Offer>, details: Details) {
  change = Edit.of(seen.value.details, details)
  _ = @staff.send(Server.preparing.revise(@buyer_id, seen.value.id, change))
}

// The last wait is for the page to catch up.
pub fn in_an_outage(tab: BrowserTab, length: Duration, meanwhile: fn()) {
  tab.set_network(:offline)
  meanwhile()
  wait(length)
  tab.set_network(:ok)
  wait(10s)
}
