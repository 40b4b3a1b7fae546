// The years that a buyer wants to come back to, with their reasons.
import icons { Icon }
import locale
import ../../share/comparison
import ../../share/comparison { Quote }
import ../../share/terms { no_guesses, Year }
import ../../share/wording { dollars }
import ../../src/stays { Stay }
import ./layout { Field }

// With no quotes there's no year to save, but the list stays, since relatives can still read it.
// The form is hidden and not removed, which keeps a note that's half typed.
pub view SavedStays(buyer_id: Str, quotes: [Quote], is_buyer: Bool, edit year: Year) {
  live saved = Server.stays.list(buyer_id)
  live can_save = is_buyer and not quotes.is_empty()

  if @saved is some(all_stays) {
    is_unused = all_stays.is_empty() and not @can_save
    <hgroup hidden={is_unused}>
      <h2>"Saved stays"</h2>
      <p>"Invited relatives can see these. Sales staff can't."</p>
    </hgroup>
    <div class="card stack stays" hidden={is_unused}>
      if not all_stays.is_empty() {
        <ul class="list">
          for stay in all_stays {
            <StayRow stay={stay} quotes={quotes} is_buyer={is_buyer} on.choose={@year = stay.year}/>
          }
        </ul>
      }
      if is_buyer { <SaveForm year={@year} is_hidden={not @can_save}/> }
    </div>
  }
}

view StayRow(stay: Stay, quotes: [Quote], is_buyer: Bool, on.choose) {
  <li>
    <button disabled={quotes.is_empty()} on.click={on.choose()}>"Year {stay.year}"</button>
    <div>
      if not stay.note.is_blank() { <strong>{stay.note}</strong> }
      <small>{summary(quotes, stay.year)}</small>
    </div>
    if is_buyer {
      <button
        class="ghost icon"
        aria-label="Remove year {stay.year}"
        on.click={await Server.stays.remove(stay.year)}
      >
        <Icon name={icons.x}/>
      </button>
    }
  </li>
}

fn summary(quotes: [Quote], year: Year) -> Text {
  winners = comparison.cheapest(quotes, year, no_guesses)
  terms = winners.first()?.terms else return ""
  cost = dollars(terms.total_cost(year, no_guesses))
  if quotes.size == 1 {
    return "It costs {cost}, with {dollars(terms.money_back(year, no_guesses))} back."
  }

  // Two offers may have the same title.
  names = winners.map(winner => Text("{winner.title} ({winner.letter.capital()})"))
  verb = if winners.size == 1 { "is" } else { "are" }
  "{locale.list(names)} {verb} cheapest, at {cost}."
}

view SaveForm(year: Year, is_hidden: Bool) {
  <form
    class="save-stay"
    hidden={is_hidden}
    data-never-store=""
    on.submit={
      await Server.stays.save(year, form)
      form.reset()
    }
  >
    <Field
      label="Why this year? (optional)"
      name="note"
      placeholder="If I move closer to the grandchildren"
      autocomplete="off"
    />
    <button><Icon name={icons.bookmark}/>"Save year {year}"</button>
  </form>
}
