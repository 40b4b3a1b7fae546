// The offers across all the years: which is cheapest when, and the charts and tables.
import widgets/tabs
import ../../share/comparison
import ../../share/comparison { Quote, Stretch }
import ../../share/terms { Guesses, Year }
import ./chart { Chart, Measure }
import ./offer_card { LetterBadge }
import ./year_table { YearTable }

table Display | label: Str {
  charts      | "Charts"
  costs       | "Cost table"
  returns     | "Money back table"
}

pub view OverTheYears(quotes: [Quote], guesses: Guesses, edit year: Year) {
  live stretches = comparison.stretches(quotes, guesses)
  var display = Display.charts

  <hgroup>
    <h2>"Over the years"</h2>
    if quotes.size > 1 { <p>{count_changes(@stretches)}</p> }
  </hgroup>
  if quotes.size > 1 {
    <div class="stretches">
      for stretch in @stretches { <StretchButton stretch={stretch} year={edit @year}/> }
    </div>
  }
  <tabs.Tabs
    id="display"
    aria-label="How to show the years"
    items={Display.all}
    selected={@display}
    on.select={@display = value}
  >
    view label(choice) { {choice.label} }
  </tabs.Tabs>
  <tabs.Panel id="display">
    match @display {
      :charts => <div class="charts">
        for measure in Measure.all {
          <Chart
            measure={measure}
            quotes={quotes}
            guesses={guesses}
            stretches={@stretches}
            year={edit @year}
          />
        }
      </div>
      :costs => <YearTable measure={:total_cost} quotes={quotes} guesses={guesses} year={@year}/>
      :returns => <YearTable measure={:money_back} quotes={quotes} guesses={guesses} year={@year}/>
    }
  </tabs.Panel>
}

fn count_changes(stretches: [Stretch]) -> Text {
  match stretches.size - 1 {
    0 => "The cheapest offer is the same in every year."
    1 => "The cheapest offer changes once. A dashed line marks the year."
    2 => "The cheapest offer changes twice. Dashed lines mark the years."
    else => "The cheapest offer changes {stretches.size - 1} times. Dashed lines mark the years."
  }
}

view StretchButton(stretch: Stretch, edit year: Year) {
  <button
    class="plain stretch"
    aria-pressed={stretch.first <= @year <= stretch.last}
    on.click={@year = stretch.first}
  >
    <small>
      if stretch.first == stretch.last {
        "Cheapest in year {stretch.first}"
      } else {
        "Cheapest in years {stretch.first} to {stretch.last}"
      }
    </small>
    for winner in stretch.cheapest {
      <span><LetterBadge letter={winner.letter}/><strong>{winner.title}</strong></span>
    }
  </button>
}
