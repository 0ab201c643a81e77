// A press can put another button under the finger, such as Start watching where End watch was. This
// drops a second tap that would land on it. Stet does so itself, but only for half a second.
import browser

// These are in milliseconds and pixels. A finger doesn't come down on just the same point twice.
const double_tap_time = 1000.0
const fingertip = 40.0

// A tap is guarded if it's inside an element that has `data-guards-taps`.
data Tap { click: browser.PointerEvent, control: Element, lifted_at: F64, is_guarded: Bool }

// The last tap that was let through.
var last: Tap? = none

// When the finger was lifted for the next click. On a busy page, that can be well before it's
// heard.
var lift: F64? = none

// It hears the whole page, since the second tap may land on a toast, or on what a dialog covered.
pub view TapGuard(children: view(), ...div) {
  <div
    on.mount={document.on_click(click => hear(click), capture: true)}
    on.pointerup={@lift = event.time_stamp}
    ...
  >
    children()
  </div>
}

fn hear(click: browser.PointerEvent) {
  // A key or a screen reader can click without a tap.
  lifted_at = @lift.take() else return
  if click.detail == 0 { return }
  target = click.target_element else return
  tap = Tap {
    click,
    control: control_of(target) else target,
    lifted_at,
    is_guarded: target.closest("[data-guards-taps]") is not none,
  }

  if @last is some(first) and is_slip(first, tap) {
    click.prevent_default()
    click.stop_propagation()
  } else {
    @last = tap
  }
}

// The positions are read last, since that moves a test from the simulated browser to Chromium.
fn is_slip(first: Tap, second: Tap) -> Bool {
  (first.is_guarded or second.is_guarded)
    and second.lifted_at - first.lifted_at <= double_tap_time
    and second.control != first.control
    and has_pressed(first)
    and (second.click.client_x - first.click.client_x).abs() <= fingertip
    and (second.click.client_y - first.click.client_y).abs() <= fingertip
}

// A tap that missed may be tried again at once. One outside a dialog takes the dialog away.
fn has_pressed(tap: Tap) -> Bool {
  control_of(tap.control) is not none or not tap.control.is_connected
}

fn control_of(element: Element) -> Element? { element.closest("button, summary") }
