// The fields and sliders that several panels share.
import widgets/toasts
import ../rules/span { Length }
import ../words

// A whole number from `least` to `most`. Anything else is refused, and the field goes back to what
// it had.
pub view CountField(name: Str, count: Int, most: Int, least: Int = 1, on.pick: Int) {
  fn enter(typed: Str) {
    if words.read_count(typed) is some(number) and least <= number <= most {
      return on.pick(number)
    }

    range = "from {least} to {words.exact(most)}"
    toasts.show(
      "{name} takes a whole number {range}, so it's still {words.exact(count)}.",
      kind: :warning,
    )
  }

  <input
    class="count"
    inputmode="numeric"
    autocomplete="off"
    aria-label={name}
    value={words.exact(count)}
    on.change={enter(value)}
  />
}

pub view BytesField(name: Str, bytes: Int, on.pick: Int) {
  live shown = words.exact_bytes(bytes)

  fn enter(typed: Str) {
    if words.read_bytes(typed) is some(size) and size > 0 { return on.pick(size) }
    toasts.show(
      "{name} takes a size such as 500 MB or 1.5 TB, so it's still {@shown}.",
      kind: :warning,
    )
  }

  <input
    class="count"
    autocomplete="off"
    aria-label={name}
    value={@shown}
    on.change={enter(value)}
  />
}

// A slider over round lengths. A length that was typed shows at the last stop that it has reached.
pub view LengthSlider(name: Str, length: Length, stops: [Length], on.slide: Length) {
  <input
    type="range"
    aria-label="{name} slider"
    aria-valuetext={words.exact(length)}
    min="0"
    max={stops.size - 1}
    disabled={stops.size == 1}
    value={stops.count(stop => stop <= length) - 1}
    on.input={if stops.get(value) is some(stop) { on.slide(stop) }}
  />
}
