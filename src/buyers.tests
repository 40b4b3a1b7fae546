import test_tabs { css }
import server/scenarios { TestClient, checkpoint }
import ./account
import ./mailbox { code_in, mail_since, mailed_code, wait_for_mail }
import ./main { play }
import ./people
import ./preparing
import ./village { choose_password, classic, invited, Sale, signed_in }

with scenarios

const pointer = "If their name is wrong, use Change name on their page."

test "staff add a buyer, who is listed by name" with test_tabs {
  play(() => {
    tab = Sale("zoe", []).staff.open_tab("/")
    tab.click("Add a buyer")
    tab.type("Their name", "Meg Hale")
    tab.type("Their email", "meg@example.com")
    tab.click("Add buyer")
    tab.visit("/")
    expect tab.texts(css("tbody td:first-child")) == ["Meg Hale", "zoe"]
  })
}

test "someone who has an account becomes a buyer without a new password, but only once" {
  play(() => {
    (admin, (_, id)) = (signed_in("admin"), invited("meg"))
    expect admin.send(Server.buyers.add("Meg Hale", "MEG@example.com")) == id
    expect signed_in("meg").send(Server.account.my_name()) == "Meg Hale"
    expect admin.send(Server.buyers.add("Meg Hale", "meg@example.com")) fails e
      and e.message == "There's already a buyer with that address."
    expect admin.send(Server.buyers.add("Peg", "meg@example.com")) fails e
      and e.message == "That address belongs to Meg Hale, who is already a buyer. {pointer}"
  })
}

test "staff can't be buyers, and buyers can't list or add buyers" {
  play(() => {
    admin = signed_in("admin")
    expect admin.send(Server.buyers.add("Me", "admin@example.com")) fails e
      and e.message == "That address belongs to a member of staff."
    meg = Sale("meg", []).buyer
    expect meg.send(Server.buyers.list()) fails e and e.kind is :forbidden
    expect meg.send(Server.buyers.add("Al", "al@example.com")) fails e and e.kind is :forbidden
  })
}

// ## Two people at one address

const hales = "hales@example.com"

// Staff add Ann Hale, and draft her an offer. Returns the staff, her id and her link's code.
fn add_ann() -> (TestClient, Text, Text) {
  (staff, since) = (signed_in("admin"), checkpoint())
  id = staff.send(Server.buyers.add("Ann Hale", hales))
  _ = staff.send(Server.preparing.draft(id, classic))
  (staff, id, mailed_code("hales", since))
}

// Each buyer's name, and how many drafts they have.
fn listed(staff: TestClient) -> List<Text> {
  staff.send(Server.buyers.list()).map(buyer => {
    Text("{buyer.name}: {staff.send(Server.preparing.folder(buyer.id)).drafts.size}")
  })
}

test "a second buyer at one address is refused, and staff are told whose it is" with test_tabs {
  play(() => {
    (staff, _, code) = add_ann()
    (tab, since) = (staff.open_tab("/"), checkpoint())
    tab.click("Add a buyer")
    tab.type("Their name", "Bob Hale")
    tab.type("Their email", hales)
    tab.click("Add buyer")
    expect listed(staff) == ["Ann Hale: 1"]
    expect tab.has_text(css("dialog"), "That address belongs to Ann Hale, who is already a buyer.")
    expect tab.has_text(css("dialog"), pointer)

    expect mail_since(since).is_empty()
    choose_password(code)
  })
}

test "adding a buyer again under the same name sends a new link, and keeps their draft" {
  play(() => {
    ((staff, id, _), since) = (add_ann(), checkpoint())
    expect staff.send(Server.buyers.add("ann hale", hales)) == id
    expect listed(staff) == ["ann hale: 1"]
    choose_password(mailed_code("hales", since))
  })
}

test "inviting a buyer again under People mends their name, and keeps their draft" {
  play(() => {
    (staff, _, _) = add_ann()
    staff.send(Server.people.invite("Anne Hale", hales, :member))
    expect listed(staff) == ["Anne Hale: 1"]
  })
}

table Spelling | text: UserName | person: Int {
  plain        | "Zoë Hale"     | 1
  capitals     | "ZOË HALE"     | 1
  padded       | "  zoë hale "  | 1
  misspelled   | "Zoe Hale"     | 2
  husband      | "Bob Hale"     | 3
}

// What may be done with one address.
type Event =
  | add(Spelling)
  | add_in_capitals(Spelling)
  | invite(Spelling)
  | rename(Spelling)
  | sign_up
  | toggle_disabled

// A plain record of whose it is.
data Holder {
  name: Spelling? = none,
  is_buyer: Bool = false,
  has_password: Bool = false,
  is_disabled: Bool = false,
}

fn Holder.add(edit self, staff: TestClient, name: Spelling, address: Str) {
  since = checkpoint()
  reply = staff.post_call(Server.buyers.add(name.text, address))

  var is_added = not @is_disabled and not (@is_buyer and @has_password)
  if @is_buyer and @name is some(held) and held.person != name.person {
    is_added = false
    expect reply.contains(held.text.trim())
    expect reply.contains(pointer) and not reply.contains("under People")
  }

  expect (reply.status() == 200) == is_added
  expect mail_since(since).size == if is_added and not @has_password { 1 } else { 0 }
  if is_added { self = Holder { ..self, name, is_buyer: true } }
}

test "whatever came before, adding a buyer never puts one person in another's place" (
  history: [Event; 6],
) {
  set_time_limit(5m)
  play(() => {
    staff = signed_in("admin")
    var holder = Holder {}
    for event in history {
      account = staff.send(Server.people.list()).first_where(it => it.role is :member)
      match event {
        :add(name) => holder.add(staff, name, hales)
        :add_in_capitals(name) => holder.add(staff, name, hales.upper_ascii())
        :invite(name) => {
          _ = staff.post_call(Server.people.invite(name.text, hales, :member))
          if not holder.has_password and not holder.is_disabled { holder.name = name }
        }
        :rename(name) => if account is some(person) {
          _ = staff.post_call(Server.buyers.rename(person.id, Seen.of(person.name), name.text))
          if holder.is_buyer { holder.name = name }
        }
        :sign_up => if holder.name is some(name)
            and not holder.has_password
            and not holder.is_disabled {
          newer = checkpoint()
          staff.send(Server.people.invite(name.text, hales, :member))

          // The mail goes to the address as it was first typed, which may be in capitals.
          choose_password(code_in(mail_since(newer)[0]))
          holder.has_password = true
        }
        :toggle_disabled => if account is some(person) {
          holder.is_disabled = not holder.is_disabled
          staff.send(Server.people.set_disabled(person.id, holder.is_disabled))
        }
      }

      wait_for_mail()
      expected: List<Text> = if holder.is_buyer and holder.name is some(name) {
        [name.text]
      } else {
        []
      }

      expect staff.send(Server.buyers.list()).map(buyer => copy buyer.name) == expected
    }
  })
}
