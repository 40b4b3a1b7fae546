// The first screen. Staff get their buyers, and anyone else goes straight to the offers.
import router
import ../../src/places
import ./buyer_list { BuyerList }
import ./layout { Shell }

view HomeScreen() at "/" in Shell {
  live mine = await Server.places.mine()

  if @mine.is_staff {
    <BuyerList/>
  } else if @mine.buyer_id is some(buyer_id) {
    <GoToOffers buyer_id={buyer_id}/>
  } else if @mine.shared.first() is some(sharer) {
    <GoToOffers buyer_id={sharer.id}/>
  } else {
    <h1>"Welcome, {@mine.name}"</h1>
    <p class="empty">"Nobody is sharing their offers with you at the moment."</p>
  }
}

view GoToOffers(buyer_id: Str) {
  task go { router.replace("/offers/{buyer_id}") }

  <p class="muted">"Opening the offers…"</p>
}
