// A press can change the length of a list, and so bring another control under the pointer. Stet
// then drops the second click of a double one. But a slider moves before it's clicked, and a finger
// may not click it at all. So this keeps a run of quick presses from straying onto a slider, or off
// one.
import browser

const quick_ms = 500.0

// How far apart two presses can be, in pixels, and still be in the same place.
const mouse_slack = 8.0
const finger_slack = 24.0

// Its place is read only when a slider is involved, since a test that reads one needs Chromium.
data Press { down: Event, time_ms: F64 }

var latest: Press? = none

// A press in a dialog never reaches `note`, and is left alone.
var is_noted = false

// The slider that this run of presses began on, if any, and the same as of the press before in
// this place.
var origin: Element? = none
var earlier_origin: Element? = none

// The element also has to pass each of its `pointerdown` events to `note`.
pub fn guard(element: HTMLElement) {
  element.on_pointerdown(_ => @is_noted = false, capture: true)
  element.on_touchstart(event => drop_if_stray(event), capture: true, passive: false)
  element.on_mousedown(event => drop_if_stray(event), capture: true)

  // A key's click has no count, and belongs to no press.
  element.on_click(event => if event.detail > 0 { drop_if_stray(event) }, capture: true)
}

pub fn note(event: PointerEvent) {
  down = browser.event_of(event.handle) else panic("nothing has been awaited")
  slider = slider_under(down)
  if slider != @origin and @latest is some(last) and is_same_place(last.down, event) {
    @earlier_origin = @origin
    if event.time_stamp - last.time_ms > quick_ms { @origin = slider }
  } else {
    (@origin, @earlier_origin) = (slider, slider)
  }

  @latest = Press { down, time_ms: event.time_stamp }
  @is_noted = true
}

fn is_same_place(earlier: Event, later: PointerEvent) -> Bool {
  first = earlier.as<MouseEvent>() else panic("a press has a place")
  slack = if later.touch { finger_slack } else { mouse_slack }
  max((later.client_x - first.client_x).abs(), (later.client_y - first.client_y).abs()) <= slack
}

fn drop_if_stray(event: UIEvent) {
  if not @is_noted { return }

  // The computer may be set to take slower presses for a double click.
  if event.detail > 1 { @origin = @earlier_origin }
  if slider_under(event) == @origin { return }
  event.prevent_default()
  event.stop_immediate_propagation()
}

fn slider_under(event: Event) -> Element? { event.target_element?.closest("[type=range]") }
