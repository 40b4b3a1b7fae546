// Where staff manage one buyer's offers, and change their name.
import icons { Icon }
import widgets/dialog
import widgets/menus
import ../../src/account { UserName }
import ../../src/buyers
import ../../src/offers { Folder, Offer }
import ../../src/preparing
import ./acceptance { ContractCard }
import ./deciding { deciding_on }
import ./layout { Field, Shell }
import ./offer_card { OfferCard }

view BuyerScreen(buyer_id: Text) at "/buyers/{buyer_id}" in Shell {
  live folder = await Server.preparing.folder(buyer_id)
  var is_renaming = false

  <title>{@folder.buyer_name}</title>
  <header>
    <hgroup>
      <h1>{@folder.buyer_name}</h1>
      <p>"They see the offers that you send. You can't see which lengths of stay they try."</p>
    </hgroup>
    <button on.click={@is_renaming = true}><Icon name={icons.pencil}/>"Change name"</button>
    <a class="button" href="/offers/{buyer_id}"><Icon name={icons.chart_line}/>"Preview"</a>
    if @folder.contract is none {
      <a class="button primary" href="/buyers/{buyer_id}/new">
        <Icon name={icons.plus}/>"New offer"
      </a>
    }
  </header>
  if @folder.contract is some(contract) {
    <ContractCard contract={contract}/>
  } else {
    <OffersByStage folder={@folder}/>
  }
  if @is_renaming {
    <NameDialog buyer_id={buyer_id} folder={@folder} on.close={@is_renaming = false}/>
  }
}

// This doesn't edit a Draft, which would let a save through if a colleague's came before any
// typing.
view NameDialog(buyer_id: Str, folder: Folder, on.close) {
  live decision = deciding_on(folder.buyer_name, name: folder.buyer_name)

  fn save(name: UserName) {
    await @decision.act(seen => {
      await Server.buyers.rename(
        buyer_id,
        seen,
        name,
        has_untold_change: @decision.has_untold_change,
      )
    })
  }

  <dialog.Dialog aria-label="Change their name" on.close={on.close()}>
    <form
      data-never-store=""
      on.submit={
        // allow(unchecked-edit): `save` sends the name that was seen.
        await save(form)
        await on.close()
      }
    >
      <h2>"Change their name"</h2>
      <p class="muted">
        "We'll email them the old name and the new one, unless their account is disabled."
      </p>
      if folder.contract is some(contract) {
        <p class="muted">
          "Their contract will still say that {contract.accepted_by} accepted it."
        </p>
      }
      <Field
        label="Their name"
        name="name"
        value={folder.buyer_name}
        required
        autocomplete="off"
        autofocus
      />
      <footer>
        <button class="primary">"Save name"</button>
        <button type="button" on.click={on.close()}>"Cancel"</button>
      </footer>
    </form>
  </dialog.Dialog>
}

view OffersByStage(folder: Folder) {
  <section aria-label="Sent">
    <h2>"Sent"</h2>
    if folder.open.is_empty() {
      <p class="empty">
        "{folder.buyer_name} has no offers to look at. Prepare one, and then send it."
      </p>
    }
    <OfferCards offers={folder.open}/>
  </section>
  if not folder.expired.is_empty() {
    <section aria-label="Expired">
      <h2>"Expired"</h2>
      <OfferCards offers={folder.expired} have_expired={true}/>
    </section>
  }
  if not folder.drafts.is_empty() {
    <section aria-label="Drafts"><h2>"Drafts"</h2><OfferCards offers={folder.drafts}/></section>
  }
}

view OfferCards(offers: [Offer], have_expired: Bool = false) {
  <div class="offer-cards">
    for offer in offers {
      <OfferCard offer={offer} has_expired={have_expired}><OfferButtons offer={offer}/></OfferCard>
    }
  </div>
}

view OfferButtons(offer: Offer) {
  live decision = deciding_on(offer)
  live title = offer.details.title

  action withdraw() {
    skip if running

    detail = "The buyer will no longer see it, and it will go back to your drafts."
    if await dialog.confirm("Withdraw {@title}?", detail: detail, accept: "Withdraw it") {
      await @decision.act(seen => await Server.preparing.withdraw(seen))
    }
  }

  action delete() {
    skip if running

    if await dialog.confirm("Delete {@title}?", accept: "Delete it", is_destructive: true) {
      await @decision.act(seen => await Server.preparing.delete(seen))
    }
  }

  <footer class="row">
    if offer.letter is none {
      <button
        aria-label="Send {@title}"
        on.click={await @decision.act(seen => await Server.preparing.send(seen))}
      >
        <Icon name={icons.send}/>"Send"
      </button>
    }
    <a
      class="button"
      href="/buyers/{offer.buyer_id}/offers/{offer.id}"
      aria-label="Revise {@title}"
    >
      "Revise"
    </a>
    <menus.Menu class="ghost icon end" aria-label="More for {@title}">
      view label() { <Icon name={icons.ellipsis}/> }
      <menus.MenuLink href="/buyers/{offer.buyer_id}/new?like={offer.id}">
        "Make a copy"
      </menus.MenuLink>
      if offer.letter is none {
        <menus.MenuItem on.click={delete()}>"Delete"</menus.MenuItem>
      } else {
        <menus.MenuItem on.click={withdraw()}>"Withdraw"</menus.MenuItem>
      }
    </menus.Menu>
  </footer>
}
