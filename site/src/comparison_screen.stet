// Where a buyer compares their offers. The year and the guesses that they try stay in this view:
// they aren't put in the address or stored on the device, and only reach the server if they save
// them.
import icons { Icon }
import locale
import ../../share/comparison { Letter, Quote }
import ../../share/offer_details { Details }
import ../../share/terms { no_guesses, Year }
import ../../src/offers { Folder }
import ./acceptance { AcceptButton, ContractCard }
import ./guess_picker { GuessPicker }
import ./layout { Shell }
import ./offer_card { OfferCard }
import ./outcomes { Outcomes }
import ./over_the_years { OverTheYears }
import ./saved_stays { SavedStays }
import ./year_picker { YearPicker }

view ComparisonScreen(buyer_id: Text) at "/offers/{buyer_id}" in Shell {
  live folder = await Server.offers.folder(buyer_id)
  live quotes = quotes_in(@folder)
  live is_buyer = @folder.standing is :buyer
  live heading = heading_of(@folder)
  var year: Year = 6
  var guesses = no_guesses

  <title>{@heading}</title>
  <hgroup>
    <h1>{@heading}</h1>
    <p class="privacy">
      <Icon name={icons.lock}/>
      match @folder.standing {
        :buyer => "Try any length of stay. Sales staff can't see the years that you try."
        :relative => "You can look for as long as {@folder.buyer_name} allows. Only they can accept an offer."
        :staff => "This is how the offers look to the buyer, starting with guesses of 0. You can't see the years or the guesses that they try."
      }
    </p>
  </hgroup>
  if @folder.contract is some(contract) {
    <ContractCard contract={contract}/>
  }
  <div class="explorer">
    if @quotes.is_empty() {
      <p class="empty">
        "There are no open offers just now. They'll appear here when the sales team sends them."
      </p>
    } else {
      <div class="pickers">
        <YearPicker
          year={edit @year}
          lead={if @is_buyer { "If I leave" } else { "If they leave" }}
        />
        <GuessPicker guesses={edit @guesses}/>
      </div>
      <Outcomes quotes={@quotes} guesses={@guesses} year={@year}/>
      <small class="muted">
        "These figures are for leaving at the end of the year. They use the guesses above, and make no allowance for inflation."
      </small>
      <OverTheYears quotes={@quotes} guesses={@guesses} year={edit @year}/>
    }
    if @folder.standing is not :staff {
      <SavedStays
        buyer_id={buyer_id}
        quotes={@quotes}
        is_buyer={@is_buyer}
        year={edit @year}
        guesses={edit @guesses}
      />
    }
  </div>
  if not (@folder.open.is_empty() and @folder.expired.is_empty()) { <OfferTerms folder={@folder}/> }
}

fn heading_of(folder: Folder) -> Text {
  subject = if folder.contract is none { "offers" } else { "contract" }
  if folder.standing is :buyer { "Your {subject}" } else { "{folder.buyer_name}'s {subject}" }
}

// The contract, or else the offers that can still be accepted.
fn quotes_in(folder: Folder) -> List<Quote> {
  claim if folder.contract is some(contract) {
    result.size == 1 and is_quote_of(result[0], contract.letter, contract.details)
  }

  // No draft or expired offer is compared, and no open one is left out.
  claim if folder.contract is none {
    every quote in result {
      any offer in folder.open { is_quote_of(quote, offer.letter, offer.details) }
    }
  }

  claim if folder.contract is none {
    every offer in folder.open {
      offer.letter is none
        or any quote in result { is_quote_of(quote, offer.letter, offer.details) }
    }
  }

  if folder.contract is some(contract) { return [contract.details.quote(contract.letter)] }
  folder.open.filter_map(offer => offer.letter.map(letter => offer.details.quote(letter)))
}

spec fn is_quote_of(quote: Quote, letter: Letter?, details: Details) -> Bool {
  letter == quote.letter and quote.title == details.title and quote.terms == details.terms
}

view OfferTerms(folder: Folder) {
  <section aria-label="The terms">
    <h2>"The terms of each offer"</h2>
    <div class="offer-cards">
      for offer in folder.open {
        <OfferCard offer={offer}>
          <footer class="stack">
            <small class="muted">"Last updated {locale.moment_date(offer.changed_at)}"</small>
            if folder.standing is :buyer { <AcceptButton offer={offer}/> }
          </footer>
        </OfferCard>
      }
      for offer in folder.expired {
        <OfferCard offer={offer} has_expired={true} class="expired">
          <footer class="alert warning">
            "This offer has expired. The sales team can extend it."
          </footer>
        </OfferCard>
      }
    </div>
  </section>
}
