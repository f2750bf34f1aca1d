// The cards that open and close a night.
import browser
import icons { Icon }
import ./copier { Copier }
import ./game
import ./night { SpecialNumber, last_special }
import ./numbering
import ./presses { ActsOn }
import ./week
import ./words

// A press on this may turn out to be a scroll, so the night starts only as a tap or a click ends.
pub view Opening() {
  // A slow finger or a second one may send no click. One that scrolls sends no pointerup either.
  var finger: Int? = none

  night = game.climb.night
  (start, stop) = if game.is_tapping.value { ("Tap", "tap again") } else { ("Hold", "let go") }

  <section
    class="note opening"
    role="presentation"
    data-acts-on={ActsOn.click}
    on.pointerdown={
      @finger = if event.touch and not is_on_scroll_bar(event) { event.id } else { none }
    }
    on.pointerup={if @finger == event.id { game.begin() }}
    on.click={game.begin()}
    on.contextmenu={event.prevent_default()}
  >
    if game.is_special_unknown {
      <p class="notice" role="alert">"There's no such special."</p>
    }
    <hgroup><p>{words.occasion(night)}</p><h2>{night.title}</h2></hgroup>
    <p>{night.story}</p>
    <Best/>
    <p class="how">
      <b>{start}</b>
      " to stretch a leg, and "
      <b>{stop}</b>
      " to set it for good. Make all four shadows the same size, and the chair will land level."
    </p>
    <p class="how">"Press Space, or anywhere, to start."</p>
  </section>
}

fn is_on_scroll_bar(event: PointerEvent) -> Bool {
  card = browser.event_of(event.handle)?.target_element else return false
  event.target_is_self and event.x > F64(card.client_left + card.client_width)
}

pub view Ending() {
  climb = game.climb
  is_served = climb.outcome == :served
  has_next = is_served and climb.night.id is :day(_)

  <section class="note ending" aria-label="The end of the night" data-acts-on={ActsOn.click}>
    <hgroup>
      <p>{words.occasion(climb.night)}</p>
      <h2>
        if is_served {
          "Tea is served"
        } else if climb.outcome == :out_of_tea {
          "The pot is empty"
        } else {
          "No chairs left"
        }
      </h2>
    </hgroup>
    if is_served {
      <ul class="awards">
        <Award is_won={true}>"A full cup at the shelf"</Award>
        <Award is_won={climb.spill_count() == 0}>"Not a drop spilled"</Award>
        <Award is_won={climb.has_all_sugar()}>"Every lump of sugar"</Award>
      </ul>
      if climb.night.has_pot() { <p>{words.score(climb.stars(), climb.pot)}</p> }
      if climb.night.id == :day(:sunday) {
        <p>"That's the week. The chairs will be back in their places by morning."</p>
      }
    } else if climb.outcome == :out_of_tea {
      <p>"The cat will have to go without. There wasn't enough tea left to fill the cup."</p>
    } else {
      <p>
        "The cat will have to go without. The last chair has to stand level, as high as the shelf."
      </p>
    }
    <Best/>
    <div class="row">
      if has_next and climb.night.id is :day(day) and day.next() is some(next) {
        <button class="primary" autofocus on.click={game.open_night(week.night_of(next))}>
          "On to {next.label}"
        </button>
      } else if has_next {
        <button class="primary" autofocus on.click={game.open_special(game.tonights_number())}>
          "Tonight's special"
        </button>
      }
      <button class.primary={not has_next} autofocus={not has_next} on.click={game.start_again()}>
        "Climb again"
      </button>
      if climb.night.id is :special(number) {
        <button on.click={open_another(number)}>"Another special"</button>
        <Share/>
      }
    </div>
  </section>
}

fn open_another(current: SpecialNumber) {
  game.open_special(numbering.another(current, Random.below(last_special - 1)))
}

view Share() {
  var was_copied = false
  var refused: Text? = none

  action copy_result() {
    skip if running

    text = words.result_of(game.climb, window.location.href)
    @was_copied = await Copier.copy_text(text) is :copied
    @refused = if @was_copied { none } else { text }
  }

  <button on.click={copy_result()}>"Copy result"</button>
  <span class="how" role="status">
    if @was_copied { "Copied" }
  </span>
  if @refused is some(text) {
    <label class="how by-hand">
      "The browser wouldn't copy it, so copy it from here:"
      <textarea readonly autofocus rows="4" value={text} on.mount={element.select()}></textarea>
    </label>
  }
}

view Best() {
  :special(number) = game.climb.night.id else return

  <p class="best">{words.best(game.bests.value.scores.get(number))}</p>
}

view Award(is_won: Bool, children: view()) {
  <li class.won={is_won}>
    <Icon name={icons.star}/>
    children()
    if not is_won { <span class="sr-only">", missed"</span> }
  </li>
}
