// The bar along the top, whose buttons open the dialogs.
import icons { Icon }
import widgets/tooltips { Tooltips }
import ./chooser { Chooser }
import ./game
import ./how_to_play { HowToPlay }
import ./presses { ActsOn }
import ./sound

type Panel = chooser | how_to_play

var panel: Panel? = none

// A key that's let go inside a dialog isn't heard outside it, so the hold ends here.
fn open(which: Panel) {
  game.end_hold()
  @panel = which
}

pub view Header() {
  is_muted = sound.is_muted.value

  <header data-acts-on={ActsOn.click}>
    <h1>"Chairs After Closing"</h1>
    <button
      class="ghost end"
      aria-label="{game.climb.night.label()}: choose a night"
      on.click={open(:chooser)}
    >
      {game.climb.night.label()}
      <Icon name={icons.chevron_down}/>
    </button>
    <Tool label="Start this night again" on.click={game.start_again()}>
      <Icon name={icons.rotate_ccw}/>
    </Tool>
    <Tool
      label={if is_muted { "Turn sound on" } else { "Turn sound off" }}
      on.click={sound.toggle()}
    >
      <Icon name={if is_muted { icons.volume_x } else { icons.volume_2 }}/>
    </Tool>
    <Tool label="How to play" on.click={open(:how_to_play)}><Icon name={icons.info}/></Tool>
  </header>
  <Tooltips/>
  match @panel {
    some(:chooser) => <Chooser on.close={@panel = none}/>
    some(:how_to_play) => <HowToPlay on.close={@panel = none}/>
    none => {}
  }
}

view Tool(label: Str, children: view(), ...button) {
  <button class="ghost icon" aria-label={label} data-tip={label} ...>children()</button>
}
