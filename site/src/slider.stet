// A slider that adjusts the groove, with its name on one side and its reading on the other.
import ./studio

pub view Slider(
  name: Str,
  reading: Str,
  position: Int,
  low: Int,
  high: Int,
  disabled: Bool = false,
  on.slide: Int,
) {
  <label class="slider">
    <span>{name}</span>
    <input
      type="range"
      aria-label={name}
      aria-valuetext={reading}
      min={low}
      max={high}
      value={position}
      disabled={disabled}
      on.input={on.slide(value)}
      on.change={studio.settle()}
    />
    <span class="reading">{reading}</span>
  </label>
}
