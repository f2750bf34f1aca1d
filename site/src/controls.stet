// The one button that the game is played with, and the four legs beside it.
import ./corners { Corner }
import ./game

// A surface that stretches a leg for as long as it's pressed.
pub view HoldArea(children: view(), ...div) {
  <div
    on.pointerdown={if event.button == 0 { game.press(:pointer(event.id)) }}
    // With this handler, the pointer is followed even if it slides off.
    on.pointermove={}
    on.pointerup={game.release(:pointer(event.id))}
    on.pointercancel={game.release(:pointer(event.id))}
    on.contextmenu={event.prevent_default()}
    ...
  >
    children()
  </div>
}

pub fn press_key(event: KeyEvent) {
  event.prevent_default()
  if not event.repeat { game.press(:key(event.key)) }
}

// A Space that's still down from the game mustn't press a button that has since taken the focus.
pub fn ignore_held_space(event: KeyEvent) {
  if event.key == " " and event.repeat { event.prevent_default() }
}

pub view Controls() {
  <section class="controls" aria-label="Controls">
    <HoldArea class="hold-area">
      <button
        id="hold"
        class="primary"
        class.held={game.holder is not none}
        aria-disabled={not game.can_hold}
        // A screen reader clicks without pressing.
        on.click={game.begin()}
        on.keydown.enter={press_key(event)}
      >
        {instruction()}
      </button>
    </HoldArea>
    <Legs/>
  </section>
}

fn instruction() -> Text {
  if game.is_opening { return "Start the climb" }
  if game.is_over { return "The night is over" }
  corner = game.climb.chair.current() else return "All four legs are set"
  if game.holder is not none { return "Let go to set it" }
  if game.was_tapped { return "Hold a little longer" }
  "Hold to stretch the {corner.label} leg"
}

// The legs are listed from left to right, as they are in the picture.
const across: List<Corner> = [:back_left, :front_left, :back_right, :front_right]

view Legs() {
  <ul class="legs" aria-label="Leg lengths">
    for corner in across {
      chair = game.climb.chair
      <li class.set={chair.is_set(corner)} aria-current={chair.current() == corner}>
        "{corner.label} "
        <b>{chair.legs.at(corner)}</b>
      </li>
    }
  </ul>
}
