// Where staff manage one buyer's offers.
import calls
import icons { Icon }
import widgets/dialog
import widgets/menus
import ../../src/offers { Folder, Offer }
import ../../src/preparing
import ./acceptance { ContractCard }
import ./layout { Shell }
import ./offer_card { ClosingTime, OfferHeading, TermList }

view BuyerScreen(buyer_id: Text) at "/buyers/{buyer_id}" in Shell {
  live folder = await Server.preparing.folder(buyer_id)

  <title>{@folder.buyer_name}</title>
  <header>
    <hgroup>
      <h1>{@folder.buyer_name}</h1>
      <p>"They see the offers that you send. You can't see which lengths of stay they try."</p>
    </hgroup>
    <a class="button" href="/offers/{buyer_id}"><Icon name={icons.chart_line}/>"Preview"</a>
    if @folder.contract is none {
      <a class="button primary" href="/buyers/{buyer_id}/new">
        <Icon name={icons.plus}/>"New offer"
      </a>
    }
  </header>
  if @folder.contract is some(contract) {
    <ContractCard contract={contract}/>
  } else {
    <OffersByStage folder={@folder}/>
  }
}

view OffersByStage(folder: Folder) {
  <section aria-label="Sent">
    <h2>"Sent"</h2>
    if folder.open.is_empty() {
      <p class="empty">
        "{folder.buyer_name} has no offers to look at. Prepare one, and then send it."
      </p>
    }
    <OfferCards offers={folder.open}/>
  </section>
  if not folder.expired.is_empty() {
    <section aria-label="Expired">
      <h2>"Expired"</h2>
      <OfferCards offers={folder.expired} closing_label="Closed"/>
    </section>
  }
  if not folder.drafts.is_empty() {
    <section aria-label="Drafts"><h2>"Drafts"</h2><OfferCards offers={folder.drafts}/></section>
  }
}

view OfferCards(offers: [Offer], closing_label: Str = "Open until") {
  <div class="offer-cards">
    for offer in offers {
      <article class="card offer">
        <OfferHeading letter={offer.letter} details={offer.details}/>
        <TermList details={offer.details}/>
        <ClosingTime details={offer.details} label={closing_label}/>
        <OfferButtons offer={offer}/>
      </article>
    }
  </div>
}

view OfferButtons(offer: Offer) {
  live decision = calls.deciding_on(offer)
  live title = offer.details.title

  action withdraw() {
    skip if running

    detail = "The buyer will no longer see it, and it will go back to your drafts."
    if await dialog.confirm("Withdraw {@title}?", detail: detail, accept: "Withdraw it") {
      await Server.preparing.withdraw(@decision.seen)
    }
  }

  action delete() {
    skip if running

    if await dialog.confirm("Delete {@title}?", accept: "Delete it", is_destructive: true) {
      await Server.preparing.delete(@decision.seen)
    }
  }

  <footer class="row">
    if offer.letter is none {
      <button aria-label="Send {@title}" on.click={await Server.preparing.send(@decision.seen)}>
        <Icon name={icons.send}/>"Send"
      </button>
    }
    <a
      class="button"
      href="/buyers/{offer.buyer_id}/offers/{offer.id}"
      aria-label="Revise {@title}"
    >
      "Revise"
    </a>
    <menus.Menu class="ghost icon end" aria-label="More for {@title}">
      view label() { <Icon name={icons.ellipsis}/> }
      <menus.MenuLink href="/buyers/{offer.buyer_id}/new?like={offer.id}">
        "Make a copy"
      </menus.MenuLink>
      if offer.letter is none {
        <menus.MenuItem on.click={delete()}>"Delete"</menus.MenuItem>
      } else {
        <menus.MenuItem on.click={withdraw()}>"Withdraw"</menus.MenuItem>
      }
    </menus.Menu>
  </footer>
}
