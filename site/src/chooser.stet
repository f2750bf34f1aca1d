// The "Choose a night" dialog, which lists the week and then tonight's special.
import icons { Icon }
import widgets/dialog { Dialog }
import ./game
import ./night { Day, Night }
import ./special
import ./week
import ./words/scores

pub view Chooser(on.close) {
  <Dialog aria-label="Choose a night" on.close={on.close()}>
    <h2>"Choose a night"</h2>
    <ul class="nights">
      for day in Day.all {
        (night, stars) = (week.night_of(day), game.progress.value.stars_on(day))
        <Choice
          night={night}
          stars={stars}
          aria-label="{day.label}, {night.title}, {stars.with_noun("star", "stars")}"
          on.choose={on.close()}
        >
          <small>{day.label}</small>{night.title}
        </Choice>
      }
      <TonightsSpecial on.choose={on.close()}/>
    </ul>
    <button on.click={on.close()}>"Close"</button>
  </Dialog>
}

view TonightsSpecial(on.choose) {
  var number = game.tonights_number()
  live night = special.night_of(@number)

  // The list may be open at midnight.
  task follow_the_calendar {
    loop {
      await sleep(1s)
      @number = game.tonights_number()
    }
  }

  best = game.bests.value.scores.get(@number)

  <Choice
    night={@night}
    stars={best?.stars else 0}
    aria-label="Tonight's special, number {@number}. {scores.best(best)}"
    on.choose={on.choose()}
  >
    <small>{@night.label()}</small>"Tonight's special"<small>{scores.best(best)}</small>
  </Choice>
}

view Choice(night: Night, stars: Int, on.choose, children: view(), ...button) {
  is_open = night.id == game.climb.night.id

  <li>
    <button
      class="plain"
      aria-current={is_open}
      autofocus={is_open}
      on.click={
        game.open_night(night)
        on.choose()
      }
      ...
    >
      <span>children()</span>
      for star in 1..=3 {
        <i class.won={star <= stars}><Icon name={icons.star}/></i>
      }
    </button>
  </li>
}
