// The big button that stretches a leg, and the row of legs whose lengths can be repeated.
import browser
import ./corners { Corner, left_to_right }
import ./game
import ./keys
import ./presses { ActsOn }

// A surface that stretches a leg for as long as it's pressed, or from one tap to the next.
pub view HoldArea(children: view(), ...div) {
  <div
    class="hold-area"
    role="presentation"
    data-acts-on={ActsOn.press}
    on.pointerdown={if event.button == 0 { game.press(:pointer(event.id)) }}
    // With this handler, the pointer is followed even if it slides off.
    on.pointermove={}
    on.pointerup={game.lift(:pointer(event.id))}
    on.pointercancel={game.cancel_press(:pointer(event.id))}
    on.click={game.click()}
    on.contextmenu={event.prevent_default()}
    ...
  >
    children()
  </div>
}

pub view Controls() {
  <section class="controls" aria-label="Controls">
    <HoldArea>
      <button
        id="hold"
        class="primary"
        class.held={game.holder is not none}
        aria-disabled={not game.can_hold}
        on.mount={keys.set_big_button(element)}
        on.keydown.enter={keys.hold(event)}
      >
        {instruction()}
      </button>
    </HoldArea>
    <Legs/>
  </section>
}

fn instruction() -> Text {
  if game.is_opening { return "Start the climb" }
  if game.is_over { return "The night is over" }
  corner = game.climb.chair.current() else return "All four legs are set"
  if game.is_tapping.value {
    return if game.holder is none {
      "Tap to stretch the {corner.label} leg"
    } else {
      "Tap to set it"
    }
  }

  if game.holder is not none { return "Let go to set it" }
  if game.was_too_short { return "Hold a little longer" }
  "Hold to stretch the {corner.label} leg"
}

view Legs() {
  <ul class="legs" aria-label="Leg lengths">
    for corner in left_to_right {
      chair = game.climb.chair
      <li class.set={chair.is_set(corner)} aria-current={chair.current() == corner}>
        if chair.is_set(corner) and game.climb.night.allows_same_again() {
          <SameAs source={corner}/>
        } else {
          <Length corner={corner}/>
        }
      </li>
    }
  </ul>
}

view Length(corner: Corner) {
  "{corner.label} "
  <b>{game.climb.chair.legs.at(corner)}</b>
}

// It acts as soon as it's pressed, since a second finger sends no click.
view SameAs(source: Corner) {
  <button
    data-acts-on={ActsOn.press}
    aria-label="Same as {source.label}, {game.climb.chair.legs.at(source)}"
    aria-keyshortcuts={keys.number_of(source)}
    aria-disabled={not game.climb.can_repeat(source)}
    on.pointerdown={if event.button == 0 { game.repeat(source) }}
    on.click={game.repeat(source)}
    on.contextmenu={event.prevent_default()}
    on.keydown={keys.press_on_leg(event, source)}
  >
    <Length corner={source}/>
  </button>
}
