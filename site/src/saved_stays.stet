// The years that a buyer wants to come back to, with their guesses and reasons.
import icons { Icon }
import locale
import ../../share/comparison
import ../../share/comparison { Quote }
import ../../share/terms { Guesses, Year }
import ../../share/wording
import ../../share/wording { dollars, percent }
import ../../src/stays { Stay }
import ./layout { Field }

// With no quotes there's no year to save, but the list stays, since relatives can still read it.
// The form is hidden and not removed, which keeps a note that's half typed.
pub view SavedStays(
  buyer_id: Str,
  quotes: [Quote],
  is_buyer: Bool,
  edit year: Year,
  edit guesses: Guesses,
) {
  live saved = Server.stays.list(buyer_id)
  live can_save = is_buyer and not quotes.is_empty()

  if @saved is some(all_stays) {
    is_unused = all_stays.is_empty() and not @can_save
    <hgroup hidden={is_unused}>
      <h2>"Saved stays"</h2>
      <p>"Each is saved with its guesses. Invited relatives can see these. Sales staff can't."</p>
    </hgroup>
    <div class="card stack stays" hidden={is_unused}>
      if not all_stays.is_empty() {
        <ul class="list">
          for stay in all_stays {
            <StayRow
              stay={stay}
              quotes={quotes}
              is_buyer={is_buyer}
              on.choose={
                @year = stay.year
                @guesses = stay.guesses
              }
            />
          }
        </ul>
      }
      if is_buyer {
        <SaveForm year={@year} guesses={@guesses} is_hidden={not @can_save}/>
      }
    </div>
  }
}

view StayRow(stay: Stay, quotes: [Quote], is_buyer: Bool, on.choose) {
  live guessed = in_words(stay.guesses)

  // A year may be saved more than once, so its buttons' labels give the guesses too.
  live name = if @guessed is some(words) {
    Text("{stay.year}, with {words}")
  } else {
    Text("{stay.year}")
  }

  <li>
    <button aria-label="Year {@name}" disabled={quotes.is_empty()} on.click={on.choose()}>
      "Year {stay.year}"
    </button>
    <div>
      if not stay.note.is_blank() { <strong>{stay.note}</strong> }
      if @guessed is some(words) { <p class="guessed">"With {words}"</p> }
      <small>{summary(quotes, stay.year, stay.guesses)}</small>
    </div>
    if is_buyer {
      <button
        class="ghost icon"
        aria-label="Remove year {@name}"
        on.click={await Server.stays.remove(stay.year, stay.guesses)}
      >
        <Icon name={icons.x}/>
      </button>
    }
  </li>
}

// The guesses that aren't 0, if there are any.
fn in_words(guesses: Guesses) -> Text? {
  var parts = List<Text>()
  if guesses.value_change != 0 {
    parts.push("a change in value of {percent(guesses.value_change)}")
  }

  if guesses.interest != 0 { parts.push("interest of {percent(guesses.interest)}") }
  if parts.is_empty() { none } else { parts.join(" and ") }
}

fn summary(quotes: [Quote], year: Year, guesses: Guesses) -> Text {
  winners = comparison.cheapest(quotes, year, guesses)
  terms = winners.first()?.terms else return ""
  cost = terms.total_cost(year, guesses)
  total = wording.total_cost(cost)
  if quotes.size == 1 {
    back = dollars(terms.money_back(year, guesses))
    return if cost < 0 {
      "{total}, with {back} back."
    } else {
      "It costs {total}, with {back} back."
    }
  }

  // Two offers may have the same title.
  names = winners.map(winner => Text("{winner.title} ({winner.letter.capital()})"))
  verb = if winners.size == 1 { "is" } else { "are" }
  verdict: Text = "{locale.list(names)} {verb} cheapest"
  if cost < 0 { "{verdict}. {total}." } else { "{verdict}, at {total}." }
}

view SaveForm(year: Year, guesses: Guesses, is_hidden: Bool) {
  <form
    class="save-stay"
    hidden={is_hidden}
    data-never-store=""
    on.submit={
      await Server.stays.save(year, form, guesses: guesses)
      form.reset()
    }
  >
    <Field
      label="Why this year? (optional)"
      name="note"
      placeholder="If I move closer to the grandchildren"
      autocomplete="off"
    />
    <button><Icon name={icons.bookmark}/>"Save year {year}"</button>
  </form>
}
