// The bar along the top, and the two dialogs that it opens.
import icons { Icon }
import widgets/dialog { Dialog }
import widgets/tooltips { Tooltips }
import ./game
import ./night { Night }
import ./presses { ActsOn }
import ./sound
import ./special
import ./week
import ./words

type Panel = nights | rules

var panel: Panel? = none

// A key that's let go inside a dialog isn't heard outside it, so the hold ends here.
fn open(which: Panel) {
  game.end_hold()
  @panel = which
}

pub view Header() {
  is_muted = sound.is_muted.value

  <header data-acts-on={ActsOn.click}>
    <h1>"Chairs After Closing"</h1>
    <button
      class="ghost end"
      aria-label="{game.climb.night.day}: choose a night"
      on.click={open(:nights)}
    >
      {game.climb.night.day}
      <Icon name={icons.chevron_down}/>
    </button>
    <Tool label="Start this night again" on.click={game.start_again()}>
      <Icon name={icons.rotate_ccw}/>
    </Tool>
    <Tool
      label={if is_muted { "Turn sound on" } else { "Turn sound off" }}
      on.click={sound.toggle()}
    >
      <Icon name={if is_muted { icons.volume_x } else { icons.volume_2 }}/>
    </Tool>
    <Tool label="How to play" on.click={open(:rules)}><Icon name={icons.info}/></Tool>
  </header>
  <Tooltips/>
  match @panel {
    some(:nights) => <Nights/>
    some(:rules) => <Rules/>
    none => {}
  }
}

view Tool(label: Str, children: view(), ...button) {
  <button class="ghost icon" aria-label={label} data-tip={label} ...>children()</button>
}

view Nights() {
  <Dialog aria-label="Choose a night" on.close={@panel = none}>
    <h2>"Choose a night"</h2>
    <ul class="nights">
      for night in week.nights key night.day {
        stars = game.progress.value.stars_on(night.day)
        <Choice
          night={night}
          stars={stars}
          aria-label="{night.day}, {night.title}, {stars.with_noun("star", "stars")}"
        >
          <small>{night.day}</small>{night.title}
        </Choice>
      }
      <TonightsSpecial/>
    </ul>
    <button on.click={@panel = none}>"Close"</button>
  </Dialog>
}

view TonightsSpecial() {
  var number = game.tonights_number()
  live night = special.night_of(@number)

  // The list may be open at midnight.
  task follow_the_calendar {
    loop {
      await sleep(1s)
      @number = game.tonights_number()
    }
  }

  best = game.bests.value.scores.get(@number)

  <Choice
    night={@night}
    stars={best?.stars else 0}
    aria-label="Tonight's special, number {@number}. {words.best(best)}"
  >
    <small>{@night.day}</small>"Tonight's special"<small>{words.best(best)}</small>
  </Choice>
}

view Choice(night: Night, stars: Int, children: view(), ...button) {
  is_open = night.day == game.climb.night.day

  <li>
    <button
      class="plain"
      aria-current={is_open}
      autofocus={is_open}
      on.click={
        game.open_night(night)
        @panel = none
      }
      ...
    >
      <span>children()</span>
      for star in 1..=3 {
        <i class.won={star <= stars}><Icon name={icons.star}/></i>
      }
    </button>
  </li>
}

view Rules() {
  <Dialog aria-label="How to play" on.close={@panel = none}>
    <h2 tabindex="-1" autofocus>"How to play"</h2>
    <label class="choice">
      <input type="checkbox" checked={game.is_tapping.value} on.change={game.set_tapping(checked)}/>
      "Tap to start, tap to set"
    </label>
    <dl class="rules">
      if game.is_tapping.value {
        <dt>"Tap, and tap again"</dt>
        <dd>
          "Tap Space, the button or the picture, and the gold leg grows a step at a time. The next tap sets it for good. When all four are set, the chair drops."
        </dd>
      } else {
        <dt>"Hold, and let go"</dt>
        <dd>
          "Hold Space, the button or the picture, and the gold leg grows a step at a time. Letting go sets it for good. When all four are set, the chair drops."
        </dd>
      }
      <dt>"Watch the shadows"</dt>
      <dd>
        "A shadow shrinks as its foot nears the ground. Four shadows of the same size make a level chair. Each band on a leg is one step, and so is each slat of a crate."
      </dd>
      <dt>"Same again"</dt>
      <dd>
        "Each leg that's set becomes a button under the big one. Press it, or the keys 1 to 4 from left to right, to set the gold leg at that length, even while it's growing. It costs nothing. A leg still stops at its limit, and never shrinks. This is for the week's nights, and not the specials."
      </dd>
      <dt>"Stand, rock or tip"</dt>
      <dd>
        "A chair stands if its weight is over the feet that touch. If it could rest on either side of a diagonal, it comes down on the side where its weight is, and rocks. It tips if its weight falls outside the feet that it comes down on, which tall chairs do sooner. A weight that's right on the diagonal, as a stool's is, may take it to either side."
      </dd>
      <dt>"Climb to the shelf"</dt>
      <dd>
        "Each chair is the ground for the next, crooked or not. The last has to stand level, as high as the shelf. A fall uses one of your three spares, and so does a last chair that fails."
      </dd>
      <dt>"Catch the sugar"</dt>
      <dd>"The first leg sets the seat's height. Stop it when its shadow fits the ring."</dd>
      <dt>"Mind the pot"</dt>
      <dd>
        "There's a new special every day. It starts with a full cup, which is 100, and 150 more in a teapot. After every landing, the pot tops the cup up as far as it can. If the cup is still short, the night is lost. The week's nights have no pot."
      </dd>
    </dl>
    <button class="primary" on.click={@panel = none}>"Back to the chairs"</button>
  </Dialog>
}
