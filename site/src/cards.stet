// The cards that open and close a night.
import browser
import icons { Icon }
import ./copier { Copier }
import ./game
import ./night { SpecialNumber, last_special }
import ./numbering
import ./presses { ActsOn }
import ./week
import ./words/scores

// A press on this may turn out to be a scroll, so the night starts only as a tap or a click ends.
pub view Opening() {
  // A slow finger or a second one may send no click. One that scrolls sends no pointerup either.
  var finger: Int? = none

  night = game.climb.night
  (start, stop) = if game.is_tapping.value { ("Tap", "tap again") } else { ("Hold", "let go") }

  <section
    class="note opening"
    role="presentation"
    data-acts-on={ActsOn.click}
    on.pointerdown={
      @finger = if event.touch and not is_on_scroll_bar(event) { event.id } else { none }
    }
    on.pointerup={if @finger == event.id { game.begin() }}
    on.click={game.begin()}
    on.contextmenu={event.prevent_default()}
  >
    if game.is_special_unknown {
      <p class="notice" role="alert">"There's no such special."</p>
    }
    <Heading title={night.title}/>
    <p>{night.story}</p>
    <Best/>
    <p class="how">
      <b>{start}</b>
      " to stretch a leg, and "
      <b>{stop}</b>
      " to set it for good. Make all four shadows the same size, and the chair will land level."
    </p>
    <p class="how">"Press Space, or anywhere, to start."</p>
  </section>
}

fn is_on_scroll_bar(event: PointerEvent) -> Bool {
  card = browser.event_of(event.handle)?.target_element else return false
  event.target_is_self and event.x > F64(card.client_left + card.client_width)
}

pub view Ending() {
  <section class="note ending" aria-label="The end of the night" data-acts-on={ActsOn.click}>
    match game.climb.outcome {
      :served => <Win/>
      :out_of_tea => <Loss
        title="The pot is empty"
        reason="There wasn't enough tea left to fill the cup."
      />
      :out_of_chairs => <Loss
        title="No chairs left"
        reason="The last chair has to stand level, as high as the shelf."
      />
      :climbing => {}
    }
  </section>
}

view Win() {
  climb = game.climb

  <Heading title="Tea is served"/>
  <ul class="awards">
    <Award is_won={true}>"A full cup at the shelf"</Award>
    <Award is_won={climb.spill_count() == 0}>"Not a drop spilled"</Award>
    <Award is_won={climb.has_all_sugar()}>"Every lump of sugar"</Award>
  </ul>
  match climb.night.id {
    :day(day) => if day.next() is some(next) {
      <Onward on.choose={game.open_night(week.night_of(next))}>"On to {next.label}"</Onward>
    } else {
      <p>"That's the week. The chairs will be back in their places by morning."</p>
      <Onward on.choose={game.open_special(game.tonights_number())}>"Tonight's special"</Onward>
    }
    :special(_) => {
      <p>{scores.describe(climb.stars(), climb.pot)}</p>
      <Again/>
    }
  }
}

view Loss(title: Str, reason: Str) {
  <Heading title={title}/>
  <p>"The cat will have to go without. {reason}"</p>
  <Again/>
}

// A win in the week leads on to another night.
view Onward(on.choose, children: view()) {
  <div class="row">
    <button class="primary" autofocus on.click={on.choose()}>children()</button>
    <button on.click={game.start_again()}>"Climb again"</button>
  </div>
}

// Any other ending offers the same night first.
view Again() {
  <Best/>
  <div class="row">
    <button class="primary" autofocus on.click={game.start_again()}>"Climb again"</button>
    if game.climb.night.id is :special(number) {
      <button on.click={open_another(number)}>"Another special"</button>
      <Share/>
    }
  </div>
}

fn open_another(current: SpecialNumber) {
  game.open_special(numbering.another(current, Random.below(last_special - 1)))
}

view Share() {
  var was_copied = false
  var refused: Text? = none

  action copy_result() {
    skip if running

    text = scores.result_of(game.climb, window.location.href)
    @was_copied = await Copier.copy_text(text) is :copied
    @refused = if @was_copied { none } else { text }
  }

  <button on.click={copy_result()}>"Copy result"</button>
  <span class="how" role="status">
    if @was_copied { "Copied" }
  </span>
  if @refused is some(text) {
    <label class="how by-hand">
      "The browser wouldn't copy it, so copy it from here:"
      <textarea readonly autofocus rows="4" value={text} on.mount={element.select()}></textarea>
    </label>
  }
}

view Heading(title: Str) {
  night = game.climb.night
  occasion = if night.id is :day(_) { "{night.label()} night" } else { night.label() }

  <hgroup><p>{occasion}</p><h2>{title}</h2></hgroup>
}

view Best() {
  :special(number) = game.climb.night.id else return

  <p class="best">{scores.best(game.bests.value.scores.get(number))}</p>
}

view Award(is_won: Bool, children: view()) {
  <li class.won={is_won}>
    <Icon name={icons.star}/>
    children()
    if not is_won { <span class="sr-only">", missed"</span> }
  </li>
}
