// The top bar and the menu, measured in Chromium.
import calls { Seen }
import test_tabs { css }
import server/scenarios { TestClient, anonymous, checkpoint }
import ./account { mailed_code, signed_in, UserName }
import ./buyers
import ./main { play }
import ./people
import ./relatives
import ./reset
import ./village { classic, Sale }

with scenarios, test_tabs

fn named_buyer(login: Str, name: UserName) -> Sale {
  sale = Sale(login, [classic])
  sale.staff.send(Server.buyers.rename(sale.buyer_id, Seen.of(Text(login)), name))
  sale
}

// Someone at rae@example.com, who isn't a buyer.
fn new_member(name: UserName) -> TestClient {
  since = checkpoint()
  signed_in("admin").send(Server.people.invite(name, "rae@example.com", :member))
  anonymous().send(Server.reset.set_password(mailed_code("rae", since), "a-password"))
  signed_in("rae")
}

// Has a buyer of each name invite rae@example.com.
fn share_with_rae(names: [UserName]) {
  for i, name in names {
    named_buyer("buyer{i}", name).buyer.send(Server.relatives.invite("Rae", "rae@example.com"))
  }
}

test "a relative of three buyers can open each one's offers, and her account, and sign out" {
  set_time_limit(5m)
  play(() => {
    names: List<UserName> = ["Margaret Thompson", "Edward Thompson", "Dorothy Thompson"]
    rae = new_member("Rachel Thompson")
    share_with_rae(names)
    tab = rae.open_tab("/")
    for (width, height) in [
      (360, 740), (768, 1024), (820, 1180), (844, 390), (1024, 768), (1280, 800),
    ] {
      tab.resize(width, height)
      for name in names {
        tab.click(name)
        expect tab.texts(css("h1")) == ["{name}'s offers"]
        expect not tab.overflows_horizontally(css("html"))
      }

      tab.click("Your account")
      expect tab.address() == "/account"
      tab.hover("Sign out")
    }

    tab.click("Sign out")
    expect tab.is_visible("Sign in")
  })
}
