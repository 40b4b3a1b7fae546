import test_tabs { css }
import server/scenarios { TestClient, anonymous, checkpoint }
import ./account { mailed_code, signed_in }
import ./main { play }
import ./people { invited }
import ./reset

with scenarios

// Has staff add a buyer, who then chooses a password. Returns the buyer and their id.
pub fn new_buyer(staff: TestClient, name: Str) -> (TestClient, Text) {
  since = checkpoint()
  id = staff.send(Server.buyers.add(name, "{name}@example.com"))
  anonymous().send(Server.reset.set_password(mailed_code(name, since), "a-password"))
  (signed_in(name), id)
}

test "staff add a buyer, who is listed by name" with test_tabs {
  play(() => {
    admin = signed_in("admin")
    _ = new_buyer(admin, "zoe")
    tab = admin.open_tab("/")
    tab.click("Add a buyer")
    tab.type("Their name", "Meg Hale")
    tab.type("Their email", "meg@example.com")
    tab.click("Add buyer")
    tab.visit("/")
    expect tab.texts(css("tbody td:first-child")) == ["Meg Hale", "zoe"]
  })
}

test "someone who has an account becomes a buyer without a new password, but only once" {
  play(() => {
    (admin, (_, id)) = (signed_in("admin"), invited("meg"))
    expect admin.send(Server.buyers.add("Meg Hale", "MEG@example.com")) == id
    expect signed_in("meg").send(Server.account.my_name()) == "Meg Hale"
    expect admin.send(Server.buyers.add("Peg", "meg@example.com")) fails e
      and e.message == "There's already a buyer with that address."
  })
}

test "staff can't be buyers, and buyers can't list or add buyers" {
  play(() => {
    admin = signed_in("admin")
    expect admin.send(Server.buyers.add("Me", "admin@example.com")) fails e
      and e.message == "That address belongs to a member of staff."
    (meg, _) = new_buyer(admin, "meg")
    expect meg.send(Server.buyers.list()) fails e and e.kind is :forbidden
    expect meg.send(Server.buyers.add("Al", "al@example.com")) fails e and e.kind is :forbidden
  })
}
