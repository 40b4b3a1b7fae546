// The first screen, which depends on who has signed in.
import ../../src/account
import ../../src/buyers
import ./buyer_list { BuyerList }
import ./layout { Shell }

view HomeScreen() at "/" in Shell {
  live is_staff = await Server.account.is_staff()

  if @is_staff { <BuyerList/> } else { <p class="empty">"There's nothing to show you yet."</p> }
}
