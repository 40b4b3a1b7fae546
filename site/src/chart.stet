// A line for each offer across the years, with a mark wherever the cheapest changes.
import locale
import ../../share/comparison { Quote, Stretch }
import ../../share/terms { Guesses, Money, Terms, Year }
import ../../share/wording
import ./chart_scale
import ./chart_scale { Scale }
import ./offer_card { LetterBadge }

pub table Measure | title: Str   | hint: Str {
  total_cost      | "Total cost" | "The departure fee, all monthly charges and any lost interest, less any gain or plus any loss"
  money_back      | "Money back" | "The entry price less the departure fee, plus any share of a gain or less any share of a loss"
}

pub fn Measure.amount(self, terms: Terms, year: Year, guesses: Guesses) -> Money {
  match self {
    :total_cost => terms.total_cost(year, guesses)
    :money_back => terms.money_back(year, guesses)
  }
}

pub fn Measure.in_words(self, terms: Terms, year: Year, guesses: Guesses) -> Text {
  match self {
    :total_cost => wording.total_cost(terms.total_cost(year, guesses))
    :money_back => wording.dollars(terms.money_back(year, guesses))
  }
}

// A gain can turn a line around, so it may be highest or lowest in any year.
fn scale_for(measure: Measure, quotes: [Quote], guesses: Guesses, last: Year) -> Scale {
  amounts =
    quotes.flat_map(quote => List.filled_by(last, i => measure.amount(quote.terms, i + 1, guesses)))
  Scale(last, amounts.min() else 0, amounts.max() else 0)
}

fn points_of(measure: Measure, terms: Terms, guesses: Guesses, scale: Scale) -> Text {
  var points = List<Text>()
  for year in 1..=scale.last {
    points.push(
      "{scale.x(year).to_fixed(2)},{scale.y(measure.amount(terms, year, guesses)).to_fixed(2)}"
    )
  }

  points.join(" ")
}

// It's wide enough for the chosen year and for every change. A click chooses another year, as
// the slider does for a keyboard.
pub view Chart(
  measure: Measure,
  quotes: [Quote],
  guesses: Guesses,
  stretches: [Stretch],
  edit year: Year,
) {
  live last_change = stretches.last()?.first else 1
  live scale = scale_for(measure, quotes, guesses, chart_scale.span_for(max(@year, @last_change)))

  <figure class="card chart chart-{measure.name}">
    <figcaption><h3>{measure.title}</h3><p class="muted">{measure.hint}</p></figcaption>
    <div role="img" aria-label="{measure.title} under each offer, for years 1 to {@scale.last}">
      <div
        class="plot"
        role="presentation"
        on.click={@year = @scale.year_at(event.x / event.width)}
      >
        if quotes.size > 1 { <Bands stretches={stretches} scale={@scale}/> }
        <Axes scale={@scale}/>
        <div class="cursor" style.left="{@scale.x(@year)}%"></div>
        <Lines measure={measure} quotes={quotes} guesses={guesses} scale={@scale} year={@year}/>
        <Changes stretches={stretches} scale={@scale}/>
      </div>
    </div>
    <p class="axis-name muted">"Year of leaving"</p>
    if @scale.goes_below_zero() {
      <p class="axis-name muted">"Below the $0 line, the resident comes out ahead."</p>
    }
  </figure>
}

view Axes(scale: Scale) {
  for dollars in scale.dollar_ticks() {
    <div
      class="dollar-tick"
      class.zero-line={dollars == 0 and scale.goes_below_zero()}
      style.top="{scale.y(Money(dollars))}%"
    >
      <span>"{if dollars < 0 { "-" } else { "" }}${locale.compact(dollars.abs())}"</span>
    </div>
  }
  for year in scale.year_ticks() {
    <span class="year-tick" style.left="{scale.x(year)}%">"{year}"</span>
  }
}

const letter_height = 8.5

view Lines(measure: Measure, quotes: [Quote], guesses: Guesses, scale: Scale, year: Year) {
  live ends = quotes.map(quote => scale.y(measure.amount(quote.terms, scale.last, guesses)))
  live letter_tops = chart_scale.spread(@ends, letter_height)

  <svg viewBox="0 0 100 100" preserveAspectRatio="none">
    for quote in quotes {
      <polyline
        class="offer-{quote.letter.name}"
        points={points_of(measure, quote.terms, guesses, scale)}
      />
    }
  </svg>

  // The drawing above is stretched to fit, which would squash a circle.
  <svg>
    for quote in quotes {
      <circle
        class="offer-{quote.letter.name}"
        cx="{scale.x(year).to_fixed(2)}%"
        cy="{scale.y(measure.amount(quote.terms, year, guesses)).to_fixed(2)}%"
        r="6"
      />
    }
  </svg>
  for i, quote in quotes {
    <span class="line-end" style.top="{@letter_tops[i]}%">
      <LetterBadge letter={quote.letter}/>
    </span>
  }
}

// Tints each run of years with the color of its cheapest offer. A tie is left plain.
view Bands(stretches: [Stretch], scale: Scale) {
  for stretch in stretches {
    if stretch.cheapest is [winner] {
      <div
        class="band offer-{winner.letter.name}"
        style.left="{scale.x(stretch.first)}%"
        style.right="{100.0 - scale.x(min(stretch.last + 1, scale.last))}%"
      ></div>
    }
  }
}

// The labels take turns on three rows, so that those for nearby years don't cover each other.
view Changes(stretches: [Stretch], scale: Scale) {
  <svg>
    for stretch in stretches if stretch.first > 1 {
      x = scale.x(stretch.first)
      <line x1="{x.to_fixed(2)}%" x2="{x.to_fixed(2)}%" y2="100%"/>
    }
  </svg>
  for i, stretch in stretches if stretch.first > 1 {
    <p class="change tier-{(i - 1) % 3}" style.--across={scale.x(stretch.first)}>
      <span class="change-year">"Year {stretch.first}"</span>
      for winner in stretch.cheapest { <LetterBadge letter={winner.letter}/> }
    </p>
  }
}
