// A slider between two buttons, which are for anyone who finds it fiddly.
import icons { Icon }

// `on.step` is given -1 or 1. Any other attributes go to the slider. What it's set to is private,
// so it's never stored on the device.
pub view Slider(
  lower_label: Str,
  higher_label: Str,
  is_lowest: Bool,
  is_highest: Bool,
  on.step: Int,
  ...input,
) {
  <div class="slider-controls">
    <button class="icon" aria-label={lower_label} disabled={is_lowest} on.click={on.step(-1)}>
      <Icon name={icons.minus}/>
    </button>
    <input type="range" data-never-store="" .../>
    <button class="icon" aria-label={higher_label} disabled={is_highest} on.click={on.step(1)}>
      <Icon name={icons.plus}/>
    </button>
  </div>
}
