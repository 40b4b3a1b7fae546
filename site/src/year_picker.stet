// Chooses the year of leaving.
import ../../share/terms { last_year, Year }
import ./slider { Slider }

pub view YearPicker(edit year: Year, lead: Str) {
  <div class="year-picker">
    <h2 aria-live="polite">"{lead} in year " <strong>"{@year}"</strong></h2>
    <Slider
      aria-label="Year of leaving"
      min="1"
      max={last_year}
      value={edit @year}
      lower_label="A year sooner"
      higher_label="A year later"
      is_lowest={@year == 1}
      is_highest={@year == last_year}
      on.step={@year = Year.of(@year + value) else return}
    />
  </div>
}
