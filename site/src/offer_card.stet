// One offer's terms, as everyone sees them.
import locale
import ../../share/comparison { Letter }
import ../../share/offer_details { Details }
import ../../share/wording
import ../../src/offers { Offer }

// `children` is the card's footer.
pub view OfferCard(offer: Offer, has_expired: Bool = false, children: view(), ...article) {
  <article class="card offer" ...>
    <OfferHeading letter={offer.letter} details={offer.details}/>
    <TermList details={offer.details}/>
    if offer.details.closes_at is some(closing) {
      label = if has_expired { "Closed" } else { "Open until" }
      <p class="muted">"{label} {locale.date_time(closing)}"</p>
    }
    children()
  </article>
}

// An offer's letter, in the color that it has in the charts.
pub view LetterBadge(letter: Letter) {
  <span class="letter offer-{letter.name}">{letter.capital()}</span>
}

pub view OfferHeading(letter: Letter?, details: Details) {
  <div class="offer-heading">
    if letter is some(given) { <LetterBadge letter={given}/> }
    <hgroup><h3>{details.title}</h3><p>{details.home}</p></hgroup>
  </div>
}

pub view TermList(details: Details) {
  <dl class="terms">
    for clause in wording.clauses(details.terms) { <Term name={clause.name}>{clause.value}</Term> }
  </dl>
  if not details.inclusions.is_blank() { <p class="inclusions">{details.inclusions}</p> }
}

pub view Term(name: Str, children: view()) { <div><dt>{name}</dt><dd>children()</dd></div> }
