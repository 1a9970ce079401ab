// Pressing a button enters what was typed in a field. That can move the button, or cover it with a
// warning, before it's let go, and the browser then gives the click to whatever is round them both.
// This passes it on to the button.
import browser

var pressed: HTMLElement? = none

// Where that button was, if a value has been entered since it was pressed.
var place: DOMRect? = none

// These listeners come before any handler, and so before the page is drawn again.
pub fn follow_buttons() {
  window.on_pointerdown(event => press(event), capture: true)
  window.on_change(_ => @place = @pressed?.get_bounding_client_rect(), capture: true)
  window.on_click(event => release(event), capture: true)
}

fn button_at(event: Event) -> HTMLElement? {
  (try (try (try event.target).as<Element>()).closest("button, summary")).as<HTMLElement>()
}

fn press(event: Event) {
  @pressed = button_at(event)
  @place = none
}

fn release(event: MouseEvent) {
  (button, box) = (@pressed.take() else return, @place.take() else return)

  // Sliding off a button still calls the click off.
  is_in_place = box.left <= event.client_x <= box.right and box.top <= event.client_y <= box.bottom
  if is_in_place and button.is_connected and button_at(event) != button { click(button) }
}

action click(button: HTMLElement) {
  overlap if running

  await button.click()
}
