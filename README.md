# Chairs After Closing

When the café closes, the chairs stretch their legs and climb over stairs, crates and one another, to bring a full cup of tea to the cat on the top shelf. You stretch each chair's four legs, one at a time, to meet the uneven ground. The chair then drops, and it stands, rocks or tips.

It's a one-button game on a web page, with seven nights to play, and then a new special every day.

## Run it

The game is written in Stet, whose pages are experimental. With Stet and Node 22.15 or later installed, run this here, and open http://127.0.0.1:8080.

    stet run --watch

## Play a first chair

Holding Space, the big button or the picture makes one leg grow, and letting go sets it for good. A foot's shadow shrinks as it nears the ground, so four shadows of one size make a level chair.

1. A first visit opens on Monday. Press Space to start the night.
2. Hold Space, and the front right leg grows. Let go when the ring round its shadow turns green. The row under the big button then reads "front right 8".
3. The back right foot is over the same stair, so hold Space until that leg is 8 too.
4. The left feet are over the floor, which is two steps lower. Hold the back left leg until it's 10, and then do the same for the front left.

The chair drops, and the page says:

    It stands level!
    Its weight is over 4 feet. All four legs match.
    Cup 100% full, sugar caught.

The next chair stands on this one, and Monday's third reaches the shelf. If a leg goes wrong, play on, or press the round arrow at the top to start again. If you'd rather tap twice than hold, "How to play" has a checkbox for that.

## What's proved

`stet prove` proves the following for every input, short of numbers that overflow 64 bits, where the code would panic. The rules that it refers to are [further down](#the-rules).

- **Legs** take their turns, grow and stop by the rules, and the aim and "Same again" follow theirs. Growing, setting or repeating a leg changes no other leg and no score, and no leg shrinks. A limit never stops the first leg short of the sugar, or a later one short of matching the first, but four legs at their limits always spill some tea. (chair.stet, climb.stet)
- **No foot is below the ground** under it, while a chair floats or in the poses that it lands in. (chair.stet, balance.stet)
- **The verdict and the tea** follow the rules of balance, and overlook no pose. A chair tips just when its own weight can bring it down in a pose that doesn't hold it, and a weight counts as "on the edge" just when it's exactly over an outer edge and beyond none. (balance.stet)
- **The verdict is fair.** Four legs that hold their corners at one height always stand level. A chair never tips if it can land level with its weight inside its feet and off their diagonal. None stands with its weight on the diagonal of three feet, and a mirror image gets the same verdict. (balance.stet)
- **Each chair is judged by its own** legs, ground, aim and kind, and only once all four legs are set. A tilt carries its weight downhill, a taller back carries it higher, and only a coat or a handbag pulls it sideways, each to its own side. (climb.stet, balance.stet, night.stet)
- **Every chair becomes ground** by the rules, ties included, and the next chair stands on what came before. (balance.stet, climb.stet)
- **A night is won or lost,** spares are used, and sugar, spills and stars are counted just as the rules say. (climb.stet)
- **A special's pot** gives just what the cup lacks, or all that it has. The tea in the pot, in the cup and spilled always adds up to 250, and only a full cup is carried on or served. The week never runs out of tea. (climb.stet)
- **A chair that holds all four corners at its aim** catches any sugar that's there, spills nothing and uses no spare, however the earlier ones went. A last chair that stands level always wins if its first leg fits the ring. (climb.stet)
- **A new score** replaces the old one just when it's better, and changes no other night's. (progress.stet)
- **A special's number** is read only from its plain spelling, and "Another special" is never the same one. (numbering.stet)

## What's only tested

Everything round those rules is only tested: making the rooms, turning presses into legs, saving, and all that the page draws or says. So it isn't proved that a press acts just once, or that the picture and the words agree with the verdict.

- **The rooms.** Tests win all seven nights and all 99999 specials with three stars, and check each night's help and how a leg speeds up. They try the rules of a room and worked examples of the pot on every special, and a checksum fails if any special's room changes. Lines of sight to the shadows are tried on generated specials.
- **The weight.** How far a tilt carries it is compared with the drawn seat, and with examples that were worked by hand. How far a load pulls it is read from the plan of the feet, and checked against the side that the load is drawn on.
- **Landings.** The rules of drawing are tried on near misses, generated climbs and generated specials, and the pose that a landing ends in on near misses in each night's last two places. Legs are checked along their middles, and seats at their corners. The shelf is tried against every last chair of the week whose legs are up to two steps off, and against such spares on a low or slanted chair. The surface that stops a fall is compared with a plain grid of heights. Only near misses are checked for a fall that is plain to see.
- **The picture.** Tests read the canvas's pixels for every stair, pile and shelf of the week and of one special, and for a wedged chair and a folded one. They also read the shadows, rings, motes, sugar, bands, arrow, slats, tea and teapot, which side of each kind of falling seat is seen, and what the seat and the shelf hide.
- **The words and the layout.** Tests play the first chair above, and read back the verdicts, the advice, the totals and the cards. The layout is tried in 63 windows from 320 by 256 pixels up, on each side of every size at which it changes.
- **Presses.** Tests use keys, the mouse and emulated fingers, when holding, tapping and repeating, and with each kind of interruption. They try pairs of presses and two of the mouse's buttons in each order, and presses that last while the page changes. Tapping is compared with holding, and repeating with stretching.
- **Saving and finding.** Stars and bests are tried across reloads, when the player leaves during the last landing, and when several tabs finish together. Tonight's special is tried in several time zones and across midnight, along with the list, the address and the copied result. A browser's refusal to copy is faked.

All of this has been tried only in Chromium, and with no real phone, screen reader or voice control. The scenery was checked by eye. The code for the sounds runs in the tests, but none checks its notes, and nobody has listened to them.

## The rules

### Legs

- **Legs** start four steps long, grow a step at a time, and never shrink. The one over the highest ground goes first, and the rest follow round the seat. A tie goes to the earliest of front left, front right, back right and back left.
- **A held leg** speeds up for ten steps, until a step takes two thirds of the time. One that meets the ground pushes the floating chair up.
- **The aim** is the height that a seat ought to land at, where its sugar hangs. It's the place's mark, or six steps above the highest ground under the chair if that's more.
- **A leg's limits.** It can't be set at less than five steps. The first leg stops when it would hold its corner two steps above the aim, and the others at eight above.
- **The first leg** decides the seat's height, and gets a chalk ring to fit its shadow to on every night. For the other legs, the first nights give a ring too, the next give motes of dust to count, and the last give only the shadows.
- **The next foot** has a gold arrow beside it. The shadows, rings and motes are painted over the arrow.

### Balance and tea

- **Balance** is worked out in whole numbers. The seat is rigid, the feet stay where they land, and a tilt carries the center of weight sideways by its height times the slope. A pose *holds* a chair unless its weight is on or beyond an outer edge, which runs between two neighboring feet.
- **A chair with one pose** to rest in *stands* if that holds it, perhaps crooked or on three feet, and otherwise *tips*.
- **A chair with two poses** keeps the feet of one diagonal down in both. It comes down in the pose whose third foot is on the side of that diagonal where the weight sits on the seat. It *rocks* if that pose holds it, and otherwise goes over in that pose.
- **A weight that's exactly on that diagonal,** on the seat as a stool's is or in that pose, may bring the chair down in either pose, since the diagonal isn't an outer edge. It rocks if both hold it, and otherwise tips.
- **Each kind of chair has its own center of weight.** A stool's is lower than a bistro chair's, and that's lower than a ladderback's, with or without a load. A coat pulls it left and a handbag right, which is where they're drawn.
- **The tea** goes by tilt, which is the steps from the seat's lowest corner up to its highest. A chair that stands keeps 100%, less 20 for each step. One that rocks keeps 90%, less 20 for each step in its steeper pose. Neither keeps less than 10%, and one that tips keeps none.
- **A verdict** stays until the next leg is started, and the next chair's advice joins it once that chair has come. A fall whose weight is exactly on an edge and beyond none, in the pose that it goes over in, reads "Its weight was right on the edge of its feet."

### A night

- **Every chair becomes ground.** A crooked one is wedged as it is, and a rocking one in the pose that holds it. If both do, it's wedged in the flatter, or in the one with a front foot in the air if they're equally steep.
- **A chair that tips** folds flat, and raises the cell that its weight is nearest to by a step, with a tie going to the left and the back. If it could go over in either of two poses, it takes the one with a front foot in the air.
- **The first chair** stands on the night's stairs and piles. A later one has its left feet on the chair before, and its right feet on the next stair and its piles.
- **The night is won** when a chair in the last place stands level, at least as high as the shelf. A chair fails if it falls, or if it's in the last place and doesn't win. One of three spares then stands on what it left, and a fourth failure loses the night.
- **A place has one lump of sugar,** which a chair catches if its first leg fits the ring and it doesn't fall. Missed sugar is offered again. Once it's caught, a later chair there keeps its ring, but gets no lump, and no sound or word of one.
- **There are three stars:** for serving the tea, for spilling none, and for catching all the sugar. The browser keeps each night's most, from the moment that the winning chair's last leg is set.
- **A night that's under way isn't saved.** A reload, starting again or choosing a night drops the climb without asking.
- **A save is checked as it's read.** Stars have to be from 0 to 3, and a special's best has to have 1 to 3 stars and 0 to 150 in the pot. Stars or bests that can't be read count as none, and neither affects the other.

### Presses

- **A press acts once at most,** whatever else is down, and in whichever order they come up. So a held key's repeats count for nothing, and nor does a press's own click, which is the first within 0.3 seconds of its end.
- **A press works only the part of the page where it began,** however long it lasts. It does nothing to a card, a dialog, a warning or a leg's button that has come under it since. One that begins on a card works at once.
- **During a climb, Space plays wherever the focus is.** Tab reaches the buttons, and Enter presses them.
- **A hold** that's too short to grow a step sets nothing. One that's interrupted, as by leaving the tab, opening a dialog or a canceled touch, counts as letting go.
- **The opening card** scrolls by a swipe or by its scroll bar if it doesn't fit. Neither starts the night, even on a card that fits, but a tap or a click on it does so as it ends. The picture and the big button start it as they're pressed.
- **The big button and the row of legs keep their places** from a night's start to its end card, in any window from 320 by 256 up, though a button dips while it's pressed. A long verdict takes room from the picture, or scrolls if there's none to take. The game never scrolls the page during a climb.

### Tap to start, tap to set

This checkbox is in "How to play". It's off at first, and is remembered as the sound is.

- **One tap starts a leg, and the next sets it.** A tap is a press of Space, the big button or the picture, Enter on that button, or a click with no press, which some screen readers and voice controls send. Letting go does nothing.
- **The time between the taps is the hold,** so the rules of a hold apply, and the same times give the same legs and scores. If it's too short, the advice says why. Changing the checkbox in another tab interrupts it too.
- **The big button reads** "Tap to stretch the front right leg", and then "Tap to set it". Nothing on the page tells the player to hold or let go.

### Same again

In the week, each leg that's set becomes a button in the row of lengths, which a screen reader calls "Same as front right, 8". The keys 1 to 4 press them from left to right: back left, front left, back right and front right.

- **A press** sets the leg whose turn it is at that length, or at its own limit if that's less, with the usual sound. A leg that's already longer is set as it is, since legs never shrink. It costs nothing and can be used any number of times, and four lengths land and score the same however they were set.
- **It works while the leg is being stretched,** by a key, the mouse or a second finger, and ends that hold. Letting go afterward does nothing, and when tapping, the next tap starts the next leg.
- **Nothing happens** for a leg that isn't set, during a landing, while a card or a dialog is open, or for a key with Ctrl, Alt or Meta. Any hold then goes on.
- **A special has no such buttons,** and the keys do nothing there, since its results are shared.

### Specials

- **Specials are numbered 1 to 99999.** Tonight's counts the days by the player's own calendar, with 1 January 2027, or anything earlier, as 1. From the year 2300 it stays at 99999.
- **The number alone decides the room, for good.** It has seven chairs of all five kinds, starting with a stool, with Friday's speed and help, and its ground only rises toward the right and the back. No two of the first thousand need the same legs. All of the week's rules apply, apart from "Same again".
- **Fitted throughout,** each chair's aim is its mark, and its legs are 6 to 17 steps long and not all equal. No stair, pile, seat or shelf is then in front of a shadow, though a chair's own front leg may cross the edge of one, as in the week.
- **The pot.** A special starts with a full cup, which is 100, and 150 more in a teapot. After every landing the pot tops the cup up as far as it can, and the verdict says what it gave, if any. The totals and the picture show what's left. The week has no pot.
- **A cup that's still short loses the night,** with "The pot is empty". That landing's sugar and spill count, but no other chair comes, and no spare is used. If it would have lost the night anyway, the heading is "No chairs left". An empty pot with a full cup plays on.
- **"Choose a night"** lists tonight's special after Sunday, and Sunday's winning card offers it. Midnight changes the list, even while it's open, but never an open special or its "Climb again". "Another special", on the end card, is any of the others at random.
- **The address** ends `?special=9` just while that special is open, and visiting it opens the opening card. Any other value, `09` and `+9` included, opens the page as usual, and its opening card says "There's no such special." Choosing a night adds nothing to the browser's history.
- **A best** is kept for each special that's served: more stars, and then more left in the pot. It's saved when the week's stars would be, and apart from them. The list and both cards show it.
- **"Copy result",** on the end card, copies four lines: the special's number, a mark for each landing (☕ for a full cup, 💧 for a spill and 💥 for a fall), the stars and the pot or else "Not served", and the page's address. If the browser refuses, the card shows them to copy by hand.

### How a landing is drawn

The verdict is decided first, and the picture only acts it out, so nothing here changes a score.

- **Solid to a falling chair** are the floor, the stairs, the piles, earlier seats and the space under them, folded chairs, and the shelf's board. They stop its legs and the corners of its seat, and the board stops all of the seat and the back. The air under and over the board is free, and the board hides the part of a chair that's under it.
- **Only scenery** are the wall and all that hangs on it, the shelf's brackets, the cat and her plant, the sugar, and the backs of earlier chairs. Nothing stops a chair's own coat, handbag, cup or tea.
- **A chair that tips** goes the way that its weight went, with its cup, until it hits something solid or has turned by 42 degrees. It keeps a foot on the ground, and stops if that's about to slide off an edge. One that falls toward the player stops while its face can still be seen.
- **A chair that rocks** swings to its other pose and back. If that pose wouldn't hold it, it goes half as far as would carry its weight out to its feet, but always lifts a foot by 0.3 of a step. The plan of its feet then shows only the pose that holds it.
- **Beside the shelf, or a higher stair or pile,** a seat leans only until it touches, whether the chair stands, rocks or tips. If it tips that way, its feet skid out from under it until it's 45 degrees from upright, and it stops against what's there. One that comes down on top of the board rests there, unless it has hardly begun to fall. A chair that would fold flat into the board folds up against its end.
- **A later chair's foot and shadow are painted over earlier chairs,** since the player judges by them. So a back leg can show through a seat that's wedged steeply backward.
- **A seat shows the side that faces the player,** which is cream on top and the chair's own paint underneath, and hides whatever part of its own chair, cup and tea is behind it.

## Limits

- A hold by the mouse ends only once all of the mouse's buttons are up.
- Two shadows can overlap on a seat that's wedged steeply, which makes one hard to judge.
- A rare chair with very bad legs is stopped within a few degrees of starting to fall.
- A screen reader is told the air under each foot, but not when the first leg fits its ring.
- Some keyboards, such as French and Czech ones, need Shift for the keys 1 to 4.
- A browser that's killed may lose its last minute of saves, and a damaged save may lose all the stars. Two tabs that save within a few milliseconds of each other could lose one of those saves.

## The code

    stet prove          # proves the claims
    stet test           # runs the tests, and those of the page need Chromium
    stet test --scripts # also tries the built page with test/mouse.py, which needs Python 3
    stet release        # writes the site to site/dist

The code is all in site/src, and a file's tests are beside it. A .tests file with no .stet of its name tests something that spans several files, such as the layout or tapping.

| Part | Files |
|-|-|
| The rules | corners, chair, balance, night, climb and progress. The seven nights are in week, and the specials in special and numbering |
| The proofs | The claims sit with the code. specs/ defines the words of balance's and climb's, and has to be trusted. lemmas/ has steps that the prover checks |
| From steps to the screen | space, surface, solid, figure and camera |
| A landing | motion has its timing, and motion/ has leaning, toppling, obstacles and folding |
| The painting | paint/, starting from scene |
| The state | game, sound, and copier for the clipboard |
| The input | keys, and presses, which drops the clicks that the player didn't ask for |
| The views | app, stage, controls, report, cards and header, and the dialogs chooser and how_to_play |
| Their sentences | words/ has verdicts, guidance and scores |
| The tests' helpers | helpers/ has by_rules, on_page, on_canvas, pressing and known_chairs |

The page uses Stet's look, icons, dialogs and tooltips, and widgets/shortcuts for the keys 1 to 4. Space isn't a shortcut, since it's usually held and let go. It leaves extra/gestures, since the picture is never panned or zoomed by hand. It leaves widgets/toasts, since "Copied" and "There's no such special." belong on the card that they're about, and should stay as long as it does.
