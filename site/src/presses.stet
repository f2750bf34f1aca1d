// Lets a press act once, on the part of the page where it began.
//
// A browser follows a press with a click, and a finger's goes to whatever is there by the time it's
// lifted. These listeners hear each click first, and drop those that the player didn't ask for. So
// the views can act on every click that reaches them.
import browser

// A part of the page comes and goes with all of its buttons. A view marks one by `data-acts-on`,
// which says whether it acts as soon as a press begins, or waits for the click.
pub type ActsOn = press | click

// Stet draws the dialogs and the notices, and both wait for the click.
const parts = "[data-acts-on], dialog, #notices"

// A press's own click comes within this time of its end, if it comes at all.
const click_delay = 300ms

type Lift { part: Element?, heard_at: MonotonicTime, time_stamp: F64 }

// The part that each pointer went down on, until it's lifted.
var down = Map<Int, Element?>()

// The presses that have ended and haven't had their clicks, with the latest last.
var lifts = List<Lift>()

// The latest press of Space.
var space: KeyboardEvent? = none

// These are on the document, since Stet draws its notices outside the page's views.
pub fn watch() {
  document.on_pointerdown(event => begin(event), capture: true)
  document.on_pointerup(event => end(event), capture: true)
  document.on_pointermove(event => if is_main_button_lifted(event) { end(event) }, capture: true)
  document.on_pointercancel(event => _ = @down.swap_remove(event.pointer_id), capture: true)
  document.on_mousedown(event => drop_stray_focus(event), capture: true)
  document.on_click(event => drop_stray_click(event), capture: true)
  document.on_keydown(event => if event.key == " " { begin_space(event) }, capture: true)
  document.on_keyup(event => if event.key == " " { end_space(event) }, capture: true)
}

fn part_of(event: Event) -> Element? { (try event.target_element).closest(parts) }

fn acts_on_press(part: Element?) -> Bool {
  part?.get_attribute("data-acts-on") == ActsOn.press.name
}

fn begin(event: browser.PointerEvent) {
  if event.button == 0 { @down[event.pointer_id] = part_of(event) }
}

// While another of the mouse's buttons is down, the browser reports this as a move.
fn is_main_button_lifted(move: browser.PointerEvent) -> Bool {
  move.button == 0 and (move.buttons & 1) == 0
}

fn end(event: browser.PointerEvent) {
  part = @down.swap_remove(event.pointer_id) else return
  @lifts.retain(lift => lift.leads_to(event))
  @lifts.push(Lift { part, heard_at: Clock.monotonic(), time_stamp: event.time_stamp })
}

// A busy page may hear of the click late, but it's stamped with the time that the press ended.
fn Lift.leads_to(self, later: Event) -> Bool {
  Clock.monotonic() - @heard_at <= click_delay or later.time_stamp <= @time_stamp
}

// A finger moves the focus once it's lifted, by a mousedown that comes just before its click.
fn drop_stray_focus(event: MouseEvent) {
  lift = @lifts.last() else return
  if @down.is_empty() and lift.leads_to(event) and part_of(event) != lift.part {
    event.prevent_default()
  }
}

fn drop_stray_click(click: MouseEvent) {
  lift = @lifts.pop() else return
  if not lift.leads_to(click) { return }

  // The part where the press began may have acted already. On any other, a click that counts no
  // presses is a key's.
  is_stray = if part_of(click) == lift.part { acts_on_press(lift.part) } else { click.detail > 0 }
  if is_stray {
    click.prevent_default()
    click.stop_propagation()
  }
}

// A Space that's still down from the game mustn't press a button that has since taken the focus.
fn begin_space(event: KeyboardEvent) {
  if event.repeat { event.prevent_default() } else { @space = event }
}

// As Space comes up, the browser clicks the focused button, even if it's the mouse that's holding
// it. That's only right if this press began there, and the game didn't take it.
fn end_space(event: KeyboardEvent) {
  is_its_own = @space.take() is some(press)
    and press.target_element == event.target_element
    and not press.default_prevented
  if not is_its_own { event.prevent_default() }
}
