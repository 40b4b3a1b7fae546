// Chooses the year of leaving. The buttons are for anyone who finds a slider fiddly.
import icons { Icon }
import ../../share/terms { last_year, Year }

pub view YearPicker(edit year: Year, lead: Str) {
  fn step(years: Int) { @year = Year.of(@year + years) else return }

  <div class="year-picker">
    <h2 aria-live="polite">"{lead} in year " <strong>"{@year}"</strong></h2>
    <div class="slider-controls">
      <button class="icon" aria-label="A year sooner" disabled={@year == 1} on.click={step(-1)}>
        <Icon name={icons.minus}/>
      </button>
      <input
        type="range"
        aria-label="Year of leaving"
        min="1"
        max={last_year}
        value={edit @year}
        data-never-store=""
      />
      <button
        class="icon"
        aria-label="A year later"
        disabled={@year == last_year}
        on.click={step(1)}
      >
        <Icon name={icons.plus}/>
      </button>
    </div>
  </div>
}
