// Sets the two guesses, each in the same ways as the year.
import icons { Icon }
import ../../share/terms { Guesses, Hundredths, Interest, no_guesses, ValueChange }
import ../../share/wording

pub view GuessPicker(edit guesses: Guesses) {
  <div class="guess-picker" role="group" aria-label="Your guesses">
    <Guess
      label="Yearly change in the home's value"
      subject="change in value"
      percent={@guesses.value_change}
      lowest={-10}
      on.set={@guesses.value_change = ValueChange.of(value) else return}
    />
    <Guess
      label="Yearly interest the money could earn"
      subject="rate of interest"
      percent={@guesses.interest}
      lowest={0}
      on.set={@guesses.interest = Interest.of(value) else return}
    />
    <div class="guess-note">
      <small>"These are guesses, not promises. Sales staff can't see them."</small>
      <button on.click={@guesses = no_guesses}>"Set both to 0"</button>
    </div>
  </div>
}

const step: Hundredths = 0.5
const highest: Hundredths = 10

view Guess(label: Str, subject: Str, percent: Hundredths, lowest: Hundredths, on.set: Hundredths) {
  <div class="guess">
    <p aria-live="polite">"{label} " <strong>{wording.percent(percent)}</strong></p>
    <div class="slider-controls">
      <button
        class="icon"
        aria-label="A lower {subject}"
        disabled={percent == lowest}
        on.click={on.set(percent - step)}
      >
        <Icon name={icons.minus}/>
      </button>
      <input
        type="range"
        aria-label={label}
        aria-valuetext={wording.percent(percent)}
        min="{lowest}"
        max="{highest}"
        step="{step}"
        value={percent}
        on.input={on.set(value)}
        data-never-store=""
      />
      <button
        class="icon"
        aria-label="A higher {subject}"
        disabled={percent == highest}
        on.click={on.set(percent + step)}
      >
        <Icon name={icons.plus}/>
      </button>
    </div>
  </div>
}
