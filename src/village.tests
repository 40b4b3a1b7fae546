// The people and offers that the scenes share. Someone whose login is "meg" has the address
// meg@example.com, and is called "meg" unless they're given another name.
import calls { Edit, Seen }
import server/scenarios { TestClient, anonymous, as_user, checkpoint }
import ../share/offer_details { Details }
import ../share/terms
import ./account
import ./buyers
import ./mailbox { mailed_code }
import ./offers { Folder, Offer }
import ./people
import ./preparing
import ./relatives
import ./reset
import ./roles { Role }

pub const classic = Details { title: "Classic", home: "Villa 12", terms: terms.classic }
pub const gradual = Details { title: "Gradual", home: "Villa 12", terms: terms.gradual }
pub const low_entry = Details { title: "Low entry", home: "Flat 3", terms: terms.low_entry }
pub const shared = Details { title: "Shared", home: "Villa 12", terms: terms.shared }

// ## People

// The settings in `play` add an admin, who is `signed_in("admin")`.
pub fn signed_in(login: Str) -> TestClient {
  signing_in = Server.account.sign_in("{login}@example.com", "a-password")
  as_user(login).with_login(anonymous().post_call(signing_in))
}

// Changes their password on another device, to the same one.
pub fn end_sessions(login: Str) {
  signed_in(login).send(Server.account.change_password("a-password", "a-password"))
}

pub fn choose_password(code: Str) {
  anonymous().send(Server.reset.set_password(code, "a-password"))
}

// Has someone choose a password by the link that `invite` mails them, and sign in. Returns them,
// with whatever `invite` returns.
pub fn take_up_invitation<T>(login: Str, invite: fn() -> T) -> (TestClient, T) {
  since = checkpoint()
  outcome = invite()
  choose_password(mailed_code(login, since))
  (signed_in(login), outcome)
}

// Returns someone whom the admin has invited under People, and their id.
pub fn invited(login: Str, role: Role = :member, name: Str? = none) -> (TestClient, Text) {
  admin = signed_in("admin")
  take_up_invitation(login, () => {
    admin.send(Server.people.invite(name else login, "{login}@example.com", role))
    id_of(admin, login)
  })
}

pub fn id_of(staff: TestClient, login: Str) -> Text {
  everyone = staff.send(Server.people.list())
  copy (everyone.first_where(it => it.email == "{login}@example.com") else panic("not listed")).id
}

// Returns someone new whom this buyer has invited, and their id.
pub fn new_relative(buyer: TestClient, login: Str) -> (TestClient, Text) {
  take_up_invitation(login, () => {
    buyer.send(Server.relatives.invite(login, "{login}@example.com"))
    allowed = buyer.send(Server.relatives.list())
    copy (allowed.first_where(it => it.name == login) else panic("not listed")).id
  })
}

// ## Buyers

// One buyer, and the member of staff who looks after them.
pub data Sale { staff: TestClient, buyer: TestClient, buyer_id: Text }

// Adds a buyer, and sends them these offers.
pub fn Sale.new(login: Str, offered: [Details], name: Str? = none) -> Sale {
  staff = signed_in("admin")
  (buyer, buyer_id) = take_up_invitation(login, () => {
    staff.send(Server.buyers.add(name else login, "{login}@example.com"))
  })

  sale = Sale { staff, buyer, buyer_id }
  for details in offered { sale.send(details) }
  sale
}

pub fn Sale.folder(self, viewer: TestClient) -> Folder {
  viewer.send(Server.offers.folder(@buyer_id))
}

// The open offer at this position, as the buyer sees it now.
pub fn Sale.offer(self, position: Int) -> Seen<Offer> { Seen.of(@folder(@buyer).open[position]) }

pub fn Sale.draft(self, details: Details) -> Seen<Offer> {
  id = @staff.send(Server.preparing.draft(@buyer_id, details))
  Seen.of(
    copy (@folder(@staff).drafts.first_where(offer => offer.id == id) else panic("not listed"))
  )
}

pub fn Sale.send(self, details: Details) { @staff.send(Server.preparing.send(@draft(details))) }

pub fn Sale.revise(self, seen: Seen<Offer>, details: Details) {
  change = Edit.of(seen.value.details, details)
  _ = @staff.send(Server.preparing.revise(@buyer_id, seen.value.id, change))
}
