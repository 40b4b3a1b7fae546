// Accepting an offer, and the contract that comes of it.
import icons { Icon }
import locale
import widgets/dialog
import ../../src/accepting
import ../../src/offers { Contract, Offer }
import ./deciding { deciding_on }
import ./offer_card { OfferHeading, TermList }

pub view AcceptButton(offer: Offer) {
  live decision = deciding_on(offer)
  var is_asking = false

  if offer.letter is some(letter) {
    <button on.click={@is_asking = true}>"Accept offer {letter.capital()}…"</button>
  }
  if @is_asking {
    <dialog.AlertDialog
      class="accepting"
      aria-label="Accept this offer?"
      on.close={@is_asking = false}
    >
      <form
        on.submit={
          await @decision.act(seen => await Server.accepting.accept(seen))
          Window.focus("contract")
        }
      >
        // Otherwise the box would get the focus, and the dialog would open scrolled down to it.
        <h2 tabindex="-1" autofocus>"Accept this offer?"</h2>
        <div class="card offer">
          <OfferHeading letter={offer.letter} details={offer.details}/>
          <TermList details={offer.details}/>
        </div>
        <p>"These terms will be fixed for good, and your other offers will close."</p>
        <label>
          <input type="checkbox" required data-never-store=""/>
          "I understand that this can't be undone"
        </label>
        <footer>
          <button class="primary">"Accept this offer"</button>
          <button type="button" on.click={@is_asking = false}>"Not yet"</button>
        </footer>
      </form>
    </dialog.AlertDialog>
  }
}

pub view ContractCard(contract: Contract) {
  <div class="card contract" id="contract" tabindex="-1">
    <div class="stack">
      <Icon name={icons.badge_check} class="seal"/>
      <h2>"Accepted by {contract.accepted_by}"</h2>
      <p>{locale.date_time(contract.accepted_at, date_style: :long)}</p>
      <p class="muted">
        "These terms are fixed for good. Nobody can change them, not even the sales team."
      </p>
    </div>
    <div class="offer">
      <OfferHeading letter={contract.letter} details={contract.details}/>
      <TermList details={contract.details}/>
    </div>
  </div>
}
