// What each key does in the game.
import browser
import widgets/shortcuts { Command }
import ./corners { Corner, left_to_right }
import ./game

// Space and the numbers play wherever the focus is.
pub fn press(event: KeyEvent) {
  if event.key == " " { press_space(event) } else { press_number(event) }
}

pub fn lift(event: KeyEvent) { game.lift(:key(event.key)) }

// Once the night is over, Space is needed for the card's buttons.
fn press_space(event: KeyEvent) {
  if game.is_over { return }

  // The page may scroll as a night starts. After that, it would move the controls.
  focus_big_button(may_scroll: game.is_opening)
  hold(event)
}

// Presses the big button, as Space does anywhere, and as Enter does while it has the focus.
pub fn hold(event: KeyEvent) {
  event.prevent_default()
  if not event.repeat { game.press(:key(event.key)) }
}

var big_button: HTMLElement? = none

pub fn set_big_button(button: HTMLElement) { @big_button = button }

action focus_big_button(may_scroll: Bool) {
  restart if running

  // The button moves when the opening card goes.
  await next_draw()
  if @big_button is some(button) { button.focus(prevent_scroll: not may_scroll) }
}

// The keys 1 to 4 go along the row of legs.
pub fn number_of(corner: Corner) -> Text {
  "{(left_to_right.find(corner) else panic("the row has every corner")) + 1}"
}

live repeat_keys = left_to_right
  .filter(corner => game.climb.can_repeat(corner))
  .map(corner => Command { id: corner, label: corner.label, keys: number_of(corner) })

var listener = shortcuts.Listener()

fn press_number(event: KeyEvent) {
  if not event.repeat and @listener.press(event, @repeat_keys) is some(source) {
    game.repeat(source)
  }
}

// A leg's button takes Enter itself, so that it's never mistaken for the click of a press that has
// just ended.
pub fn press_on_leg(event: KeyEvent, source: Corner) {
  if event.key != "Enter" { return }
  event.prevent_default()
  if not (event.repeat or event.ctrl or event.alt or event.meta) { game.repeat(source) }
}
