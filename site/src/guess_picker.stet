// Sets the two guesses, each in the same ways as the year.
import ../../share/terms { Guesses, Hundredths, Interest, no_guesses, ValueChange }
import ../../share/wording
import ./slider { Slider }

pub view GuessPicker(edit guesses: Guesses) {
  <div class="guess-picker" role="group" aria-label="Your guesses">
    <Guess
      label="Yearly change in the home's value"
      subject="change in value"
      percent={@guesses.value_change}
      lowest={-10}
      on.set={@guesses.value_change = ValueChange.of(value) else return}
    />
    <Guess
      label="Yearly interest the money could earn"
      subject="rate of interest"
      percent={@guesses.interest}
      lowest={0}
      on.set={@guesses.interest = Interest.of(value) else return}
    />
    <div class="guess-note">
      <small>"These are guesses, not promises. Sales staff can't see them."</small>
      <button on.click={@guesses = no_guesses}>"Set both to 0"</button>
    </div>
  </div>
}

const step: Hundredths = 0.5
const highest: Hundredths = 10

view Guess(label: Str, subject: Str, percent: Hundredths, lowest: Hundredths, on.set: Hundredths) {
  <div class="guess">
    <p aria-live="polite">"{label} " <strong>{wording.percent(percent)}</strong></p>
    <Slider
      aria-label={label}
      aria-valuetext={wording.percent(percent)}
      min="{lowest}"
      max="{highest}"
      step="{step}"
      value={percent}
      on.input={on.set(value)}
      lower_label="A lower {subject}"
      higher_label="A higher {subject}"
      is_lowest={percent == lowest}
      is_highest={percent == highest}
      on.step={on.set(percent + step * value)}
    />
  </div>
}
