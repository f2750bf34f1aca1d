// The verdict on the latest chair, and the night's running totals.
import ./balance { foot_offset }
import ./climb { Attempt }
import ./corners { Corner, Steps }
import ./game
import ./words/guidance
import ./words/verdicts

pub view Report() {
  // In a short window it scrolls, and each verdict should be read from its heading.
  task start_at_the_top {
    restart on game.reported is none

    Window.scroll("report", 0, 0)
  }

  // It isn't atomic, so that a screen reader doesn't repeat the verdict when the advice joins it.
  <section id="report" class="report" role="status" aria-atomic="false">
    if game.reported is some(attempt) {
      <Plan attempt={attempt}/>
      <div>
        <h2>{verdicts.headline(attempt, game.climb.night)}</h2>
        <p>"{verdicts.footing(attempt)} {verdicts.misses(attempt)}"</p>
        <p>{verdicts.cup(attempt)}</p>
      </div>
    }
    if game.was_too_short and game.is_tapping.value {
      <p>"That was too quick to set it. Wait for the leg to grow before the second tap."</p>
    } else if game.reported is none or game.can_hold {
      <p>{guidance.advice(game.climb, game.is_tapping.value)}</p>
    }
  </section>
}

// The chair from above, with the feet that touch and the point below its center of weight.
view Plan(attempt: Attempt) {
  // A chair never gets to a second pose that wouldn't hold it.
  has_second_pose =
    attempt.landing.verdict == :rocks and attempt.stance.holds(attempt.landing.swing)

  <svg class="plan {attempt.landing.verdict.name}" viewBox="-200 -200 400 400" aria-hidden="true">
    <polygon points={support(attempt, attempt.landing.seat)}/>
    if has_second_pose {
      <polygon points={support(attempt, attempt.landing.swing)}/>
    }
    for corner in Corner.all {
      <circle
        class="foot"
        class.planted={attempt.is_planted(corner)}
        cx={corner.x * foot_offset}
        cy={-corner.y * foot_offset}
        r="26"
      />
    }
    <WeightMark attempt={attempt} seat={attempt.landing.seat}/>
    if has_second_pose {
      <WeightMark attempt={attempt} seat={attempt.landing.swing}/>
    }
  </svg>
}

// A weight that's far outside the feet is shown at the edge of the plan.
view WeightMark(attempt: Attempt, seat: Steps) {
  plumb = attempt.stance.plumb(seat)

  <circle class="weight" cx={plumb.x.clamp(-175, 175)} cy={-plumb.y.clamp(-175, 175)} r="22"/>
}

fn support(attempt: Attempt, seat: Steps) -> Text {
  Corner.all
    .filter(corner => attempt.stance.touches(seat, corner))
    .map(corner => "{corner.x * foot_offset},{-corner.y * foot_offset}")
    .join(" ")
}

pub view Tally() {
  places = game.climb.night.places.size

  <dl class="tally" class.crowded={game.climb.night.has_pot()}>
    <div><dt>"Chair"</dt><dd>"{game.climb.place + 1} of {places}"</dd></div>
    <div><dt>"Sugar"</dt><dd>"{game.climb.sugar_count()} of {places}"</dd></div>
    <div><dt>"Spills"</dt><dd>{game.climb.spill_count()}</dd></div>
    <div><dt>"Spares"</dt><dd>{game.climb.spares}</dd></div>
    if game.climb.night.has_pot() { <div><dt>"Pot"</dt><dd>{game.climb.pot}</dd></div> }
  </dl>
}
