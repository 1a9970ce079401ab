// The fields and sliders that several panels share.
import widgets/toasts
import ../rules/span { Length }
import ../words

// A whole number from `least` to `most`. Anything else is refused, and the field goes back to what
// it had.
pub view CountField(name: Str, count: Int, most: Int, least: Int = 1, on.pick: Int) {
  fn enter(typed: Str) {
    if words.read_count(typed) is some(number) and least <= number <= most {
      return on.pick(number)
    }

    range = "from {least} to {words.exact(most)}"
    toasts.show(
      "{name} takes a whole number {range}, so it's still {words.exact(count)}.",
      kind: :warning,
    )
  }

  <input
    class="count"
    inputmode="numeric"
    autocomplete="off"
    aria-label={name}
    value={words.exact(count)}
    on.change={enter(value)}
  />
}

pub view BytesField(name: Str, bytes: Int, on.pick: Int) {
  live shown = words.exact_bytes(bytes)

  fn enter(typed: Str) {
    if words.read_bytes(typed) is some(size) and size > 0 { return on.pick(size) }
    toasts.show(
      "{name} takes a size such as 500 MB or 1.5 TB, so it's still {@shown}.",
      kind: :warning,
    )
  }

  <input
    class="count"
    autocomplete="off"
    aria-label={name}
    value={@shown}
    on.change={enter(value)}
  />
}

// A browser has begun to scroll, if it's going to, by the time that a finger has gone this far.
const drag_pixels = 16.0

// A finger that has landed on a slider may yet tap it, drag it or scroll the page.
type Finger = undecided(x: F64, y: F64) | scrolling

// The browser moves the thumb as soon as a finger lands, even one that goes on to scroll. So the
// new position is held back until the finger lifts or goes along the slider.
pub view Slider(position: Int, least: Int, most: Int, on.slide: Int, ...input) {
  var finger: Finger? = none
  var held: Int? = none
  live thumb = @held else position

  fn press(event: PointerEvent) {
    @finger = if event.touch or event.pen {
      :undecided(event.client_x, event.client_y)
    } else {
      none
    }
  }

  // A finger that lands while another is scrolling gets no pointerdown.
  fn land() {
    if @finger is none { @finger = :scrolling }
  }

  fn move(event: PointerEvent) {
    some(:undecided(x, y)) = @finger else return
    if (event.client_x - x).abs() > max((event.client_y - y).abs(), drag_pixels) { decide() }
  }

  // A finger that went far up or down made no tap, even if nothing scrolled.
  fn lift(event: PointerEvent) {
    if @finger is some(:undecided(_, y)) and (event.client_y - y).abs() > drag_pixels {
      @held = none
    }

    decide()
  }

  fn decide() {
    @finger = none
    if @held.take() is some(chosen) { on.slide(chosen) }
  }

  // The browser cancels the pointer when it scrolls, but may move the thumb until the touch ends.
  fn cancel() {
    if @finger is not none { @finger = :scrolling }
    @held = none
  }

  fn slide(chosen: Int) {
    match @finger {
      none => on.slide(chosen)
      some(:undecided(_, _)) => @held = chosen
      some(:scrolling) => {}
    }
  }

  <input
    type="range"
    min={least}
    max={most}
    disabled={least == most}
    value={@thumb}
    on.input={slide(value)}
    on.pointerdown={press(event)}
    on.pointermove={move(event)}
    on.pointerup={lift(event)}
    on.pointercancel={cancel()}
    on.touchstart={land()}
    on.touchend={decide()}
    on.touchcancel={decide()}
    ...
  />
}

// A slider over round lengths. A length that was typed shows at the last stop that it has reached.
pub view LengthSlider(name: Str, length: Length, stops: [Length], on.slide: Length) {
  <Slider
    aria-label="{name} slider"
    aria-valuetext={words.exact(length)}
    least={0}
    most={stops.size - 1}
    position={stops.count(stop => stop <= length) - 1}
    on.slide={if stops.get(value) is some(stop) { on.slide(stop) }}
  />
}
