// The first half of a double click or tap can change what's under the pointer. Stet drops the
// second click if another control has come there, and this file deals with the two cases that
// leaves.
import browser

// The same button may be there still, but now stand for the next layer or pin. Stet counts every
// press on one control, so such a button has to ask this.
pub fn is_repeat(click: PointerEvent) -> Bool { click.click_count > 1 }

// A slider moves before it's clicked, and a finger may not click it at all, so dropping the click
// comes too late. Inside this element, a run of presses can't stray onto a slider, or off one.
pub view SliderGuard(children: view(), ...div) {
  var latest: Press? = none

  // A press in a dialog never reaches `on.pointerdown` here, and is left alone.
  var is_guarding = false

  fn listen(element: HTMLElement) {
    element.on_pointerdown(_ => @is_guarding = false, capture: true)
    element.on_touchstart(event => drop_if_stray(event), capture: true, passive: false)
    element.on_mousedown(event => drop_if_stray(event), capture: true)

    // A key's click has no count, and belongs to no press.
    element.on_click(event => if event.detail > 0 { drop_if_stray(event) }, capture: true)
  }

  fn begin_press(event: PointerEvent) {
    @latest = Press.after(@latest, event)
    @is_guarding = true
  }

  fn drop_if_stray(event: UIEvent) {
    if not @is_guarding { return }
    edit press = @latest else return

    // The computer may be set to take slower presses for a double click.
    if event.detail > 1 { press.is_in_run = true }
    if slider_under(event) == press.origin() { return }
    event.prevent_default()
    event.stop_immediate_propagation()
  }

  <div ... on.mount={listen(element)} on.pointerdown={begin_press(event)}>children()</div>
}

const quick_ms = 500.0

// How far apart two presses can be, in pixels, and still be in the same place.
const mouse_slack = 8.0
const finger_slack = 24.0

// A press keeps two sliders, since the browser's count of clicks comes later than the press does,
// and may yet put a slow one in the run before it.
data Press {
  down: Event,
  time_ms: F64,
  own_slider: Element?,
  run_slider: Element?,  // What the presses before it in this place began on.
  is_in_run: Bool,
}

fn Press.after(previous: Press?, event: PointerEvent) -> Press {
  down = browser.event_of(event.handle) else panic("nothing has been awaited")
  (slider, time_ms) = (slider_under(down), event.time_stamp)
  var press = Press { down, time_ms, own_slider: slider, run_slider: slider, is_in_run: false }

  // The places are read only if they matter, since a test that reads one needs Chromium.
  if previous is some(last) and last.origin() != slider and is_same_place(last.down, event) {
    press.run_slider = last.origin()
    press.is_in_run = time_ms - last.time_ms <= quick_ms
  }

  press
}

// The one slider that this press may move. If it's none, the press may go to anything but a slider.
fn Press.origin(self) -> Element? {
  if @is_in_run { @run_slider } else { @own_slider }
}

fn is_same_place(earlier: Event, later: PointerEvent) -> Bool {
  first = earlier.as<MouseEvent>() else panic("a press has a place")
  slack = if later.touch { finger_slack } else { mouse_slack }
  max((later.client_x - first.client_x).abs(), (later.client_y - first.client_y).abs()) <= slack
}

fn slider_under(event: Event) -> Element? { event.target_element?.closest("[type=range]") }
