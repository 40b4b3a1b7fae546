// One offer's terms, as everyone sees them.
import locale
import ../../share/comparison { Letter }
import ../../share/offer_details { Details }
import ../../share/terms { Terms }
import ../../share/wording
import ../../share/wording { dollars }

// An offer's letter, in the color that it has in the charts.
pub view LetterBadge(letter: Letter) {
  <span class="letter offer-{letter.name}">{letter.capital()}</span>
}

pub view OfferHeading(letter: Letter?, details: Details) {
  <div class="offer-heading">
    if letter is some(given) { <LetterBadge letter={given}/> }
    <hgroup><h3>{details.title}</h3><p>{details.home}</p></hgroup>
  </div>
}

pub view TermList(details: Details) {
  live terms = details.terms

  <dl class="terms">
    <Term name="Entry price">{dollars(@terms.entry_price)}</Term>
    <Term name="Monthly charge">{dollars(@terms.monthly_charge)}</Term>
    <Term name="Departure fee">{wording.fee_growth(@terms)}</Term>
    if @terms.year_of_cap() is some(year) {
      <Term name="Fee capped at">{wording.fee_cap(@terms)}</Term>
      <Term name="Cap reached in">"Year {year}"</Term>
    }
  </dl>
  if not details.inclusions.is_blank() { <p class="inclusions">{details.inclusions}</p> }
}

pub view Term(name: Str, children: view()) { <div><dt>{name}</dt><dd>children()</dd></div> }

pub view ClosingTime(details: Details, label: Str = "Open until") {
  if details.closes_at is some(closing) {
    <p class="muted">"{label} {locale.date_time(closing)}"</p>
  }
}
