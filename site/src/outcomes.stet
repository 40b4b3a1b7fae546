// What each offer returns and costs in one year.
import icons { Icon }
import ../../share/comparison
import ../../share/comparison { Quote }
import ../../share/terms { Guesses, Year }
import ../../share/wording
import ../../share/wording { dollars }
import ./offer_card { LetterBadge, Term }

pub view Outcomes(quotes: [Quote], year: Year, guesses: Guesses) {
  live winners = comparison.cheapest(quotes, year, guesses)

  <div class="outcomes">
    for quote in quotes {
      terms = quote.terms
      gain = terms.gain(year, guesses.value_change)
      lost_interest = terms.lost_interest(year, guesses.interest)
      is_capped = terms.year_of_cap() is some(capped) and capped <= year
      <article class="card outcome offer-{quote.letter.name}" class.cheapest={@winners.has(quote)}>
        <div class="offer-heading"><LetterBadge letter={quote.letter}/><h3>{quote.title}</h3></div>
        <p class="money-back">
          <strong>{dollars(terms.money_back(year, guesses))}</strong> " back"
        </p>
        <dl class="terms">
          <Term name="Entry price">{dollars(terms.entry_price)}</Term>
          <Term name={if is_capped { "Departure fee (capped)" } else { "Departure fee" }}>
            {dollars(terms.departure_fee(year))}
          </Term>
          <Term name="{12 * year} monthly charges">{dollars(terms.charges_paid(year))}</Term>
          if lost_interest != 0 { <Term name="Lost interest">{dollars(lost_interest)}</Term> }
          if gain != 0 {
            <Term name={if gain > 0 { "Share of gain" } else { "Share of loss" }}>
              {dollars(gain.abs())}
            </Term>
          }
          <Term
            name={
              if gain == 0 and lost_interest == 0 {
                "Total cost (fee + charges)"
              } else {
                "Total cost"
              }
            }
          >
            <strong>{wording.total_cost(terms.total_cost(year, guesses))}</strong>
          </Term>
        </dl>
        if quotes.size > 1 {
          <Verdict quote={quote} winners={@winners} year={year} guesses={guesses}/>
        }
      </article>
    }
  </div>
}

view Verdict(quote: Quote, winners: [Quote], year: Year, guesses: Guesses) {
  <p class="verdict">
    if winners.has(quote) {
      <Icon name={icons.badge_check}/>
      if winners.size == 1 { "Cheapest" } else { "Equal cheapest" }
    } else if winners.first() is some(winner) {
      "Costs {dollars(quote.terms.total_cost(year, guesses) - winner.terms.total_cost(year, guesses))} more"
    }
  </p>
}
