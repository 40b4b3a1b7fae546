// The screens where staff write an offer.
import editing { Draft }
import router
import ../../share/offer_details { Details }
import ../../share/terms { no_guesses, Terms, Year }
import ../../share/wording { dollars }
import ../../src/offers { Folder, Offer }
import ../../src/preparing
import ./layout { Field, Shell }

fn find_offer(folder: Folder, id: Str) -> Offer? {
  (folder.open + folder.expired + folder.drafts).first_where(offer => offer.id == id)
}

// `like` is the id of an offer to start from.
view NewOfferScreen(buyer_id: Text, like: Text = "") at "/buyers/{buyer_id}/new" in Shell {
  live folder = await Server.preparing.folder(buyer_id)
  var draft = Draft<Details>.blank().preset((edit new) => {
    if find_offer(@folder, like) is some(original) { new.set(original.details) }
  })

  <title>"New offer"</title>
  <hgroup>
    <h1>"New offer for {@folder.buyer_name}"</h1>
    <p>"It stays a draft until you send it."</p>
  </hgroup>
  <form
    class="offer-form"
    edits={edit @draft}
    key={like}
    on.submit={
      _ = await Server.preparing.draft(buyer_id, form)
      router.push("/buyers/{buyer_id}")
    }
  >
    <OfferFields details={edit @draft}/>
    <FormButtons buyer_id={buyer_id} label="Save draft"/>
  </form>
}

view ReviseOfferScreen(buyer_id: Text, id: Text) at "/buyers/{buyer_id}/offers/{id}" in Shell {
  live folder = await Server.preparing.folder(buyer_id)

  <title>"Revise an offer"</title>
  <h1>"Revise an offer for {@folder.buyer_name}"</h1>
  if find_offer(@folder, id) is some(offer) {
    <RevisionForm offer={offer}/>
  } else if @folder.contract is not none {
    <p class="empty">
      "{@folder.buyer_name} has accepted an offer, so their offers can no longer be changed."
    </p>
  } else {
    <p class="empty">"That offer has been deleted."</p>
  }
}

view RevisionForm(offer: Offer) {
  var draft = Draft.of(offer.details)

  if offer.letter is not none {
    <p class="alert">
      "This offer has been sent, so the buyer will see your changes as soon as you save."
    </p>
  }
  <form
    class="offer-form"
    edits={edit @draft}
    key={offer.id}
    on.submit={
      await Server.preparing.revise(offer.buyer_id, offer.id, form)
      router.push("/buyers/{offer.buyer_id}")
    }
  >
    <OfferFields details={edit @draft}/>
    <FormButtons buyer_id={offer.buyer_id} label="Save changes"/>
  </form>
}

view FormButtons(buyer_id: Str, label: Str) {
  <div class="row">
    <button class="primary">{label}</button>
    <button type="button" on.click={router.push("/buyers/{buyer_id}")}>"Cancel"</button>
  </div>
}

view OfferFields(edit details: Draft<Details>) {
  <div class="columns">
    <div class="wide field-pairs">
      <Field label="Name of the offer" value={edit @details.title} required/>
      <Field label="Home" value={edit @details.home} required/>
      <Field
        label="Entry price ($)"
        inputmode="decimal"
        value={edit @details.terms.entry_price}
        required
      />
      <Field
        label="Monthly charge ($)"
        inputmode="decimal"
        value={edit @details.terms.monthly_charge}
        required
      />
      <Field
        label="Departure fee each year (% of price)"
        inputmode="decimal"
        value={edit @details.terms.fee_per_year}
        required
      />
      <Field
        label="Cap on the fee (% of price)"
        inputmode="decimal"
        value={edit @details.terms.fee_cap}
        required
      />
      <Field
        label="Yearly rise in the charge (%)"
        inputmode="decimal"
        value={edit @details.terms.charge_rise}
        required
      />
      <Field
        label="Resident's share of gain or loss (%)"
        inputmode="decimal"
        value={edit @details.terms.value_share}
        required
      />
      <div class="whole-row">
        <label>
          "What's included (optional)" <textarea value={edit @details.inclusions}></textarea>
        </label>
      </div>
      <Field label="Open until (optional)" type="datetime-local" value={edit @details.closes_at}/>
    </div>
    <Preview terms={@details.terms.value()}/>
  </div>
}

const previewed_years: List<Year> = [1, 3, 6, 10, 20]

view Preview(terms: Terms?) {
  <aside class="card stack preview">
    <h2>"What the buyer would get back"</h2>
    if terms is some(typed) {
      <ul class="list">
        for year in previewed_years {
          <li>
            <div>
              "Year {year}"
              <small>"Total cost {dollars(typed.total_cost(year, no_guesses))}"</small>
            </div>
            <strong class="number">{dollars(typed.money_back(year, no_guesses))}</strong>
          </li>
        }
      </ul>
      <small class="muted">
        "These use guesses of 0 for the change in the home's value and for interest."
      </small>
    } else {
      <p class="muted">"Fill in the figures to see how they work out."</p>
    }
  </aside>
}
