// The "How to play" dialog, which has the rules and the checkbox for tapping.
import widgets/dialog { Dialog }
import ./game

pub view HowToPlay(on.close) {
  <Dialog aria-label="How to play" on.close={on.close()}>
    <h2 tabindex="-1" autofocus>"How to play"</h2>
    <label class="choice">
      <input type="checkbox" checked={game.is_tapping.value} on.change={game.set_tapping(checked)}/>
      "Tap to start, tap to set"
    </label>
    <dl class="rules">
      if game.is_tapping.value {
        <dt>"Tap, and tap again"</dt>
        <dd>
          "Tap Space, the button or the picture, and the gold leg grows a step at a time. The next tap sets it for good. When all four are set, the chair drops."
        </dd>
      } else {
        <dt>"Hold, and let go"</dt>
        <dd>
          "Hold Space, the button or the picture, and the gold leg grows a step at a time. Letting go sets it for good. When all four are set, the chair drops."
        </dd>
      }
      <dt>"Watch the shadows"</dt>
      <dd>
        "A shadow shrinks as its foot nears the ground. Four shadows of the same size make a level chair. Each band on a leg is one step, and so is each slat of a crate."
      </dd>
      <dt>"Same again"</dt>
      <dd>
        "Each leg that's set becomes a button under the big one. Press it, or the keys 1 to 4 from left to right, to set the gold leg at that length, even while it's growing. It costs nothing. A leg still stops at its limit, and never shrinks. This is for the week's nights, and not the specials."
      </dd>
      <dt>"Stand, rock or tip"</dt>
      <dd>
        "A chair stands if its weight is over the feet that touch. If it could rest on either side of a diagonal, it comes down on the side where its weight is, and rocks. It tips if its weight falls outside the feet that it comes down on, which tall chairs do sooner. A weight that's right on the diagonal, as a stool's is, may take it to either side."
      </dd>
      <dt>"Climb to the shelf"</dt>
      <dd>
        "Each chair is the ground for the next, crooked or not. The last has to stand level, as high as the shelf. A fall uses one of your three spares, and so does a last chair that fails."
      </dd>
      <dt>"Catch the sugar"</dt>
      <dd>"The first leg sets the seat's height. Stop it when its shadow fits the ring."</dd>
      <dt>"Mind the pot"</dt>
      <dd>
        "There's a new special every day. It starts with a full cup, which is 100, and 150 more in a teapot. After every landing, the pot tops the cup up as far as it can. If the cup is still short, the night is lost. The week's nights have no pot."
      </dd>
    </dl>
    <button class="primary" on.click={on.close()}>"Back to the chairs"</button>
  </Dialog>
}
