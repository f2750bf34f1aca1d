# Chairs After Closing

When the café closes, the chairs stretch their legs and climb over stairs, crates and one another, to bring a full cup of tea to the cat on the top shelf. It's a one-button game on a 2D canvas, with seven nights to play, and then a new special every day.

**Hold** Space, the button or the picture, and one leg grows a step at a time. **Let go** to set it for good. If you'd rather tap twice, "How to play" has a checkbox for that. In the week, a leg can also be given the length of one that's already set. A foot's shadow shrinks as it nears the ground, so four shadows of one size make a level chair. The first nights give you a chalk ring to fit each shadow to, the next give you motes of dust to count, and the last give you only the shadows. Each night has three stars: for serving the tea, for spilling none, and for catching all the sugar. They're kept in the browser, from the moment that the winning chair's last leg is set.

It's written in Stet, whose pages are experimental. It has only been tried in Chromium.

    stet run --watch    # serves it at http://127.0.0.1:8080, and needs Node 22.15 or later
    stet prove          # proves the claims
    stet test           # runs the tests, and those of the page need Chromium
    stet test --scripts # also tries the built page with test/mouse.py, which needs Python 3
    stet release        # writes the site to site/dist

## How the brief was filled in

- **Legs** start four steps long. The one over the highest ground goes first, and the rest follow round the seat. If the highest ground is a tie, the earliest of front left, front right, back right and back left goes first. A leg speeds up for ten steps as it's held, until a step takes two thirds of the time. One that meets the ground pushes the floating chair up.
- **The aim** is the height that a seat ought to land at, where its sugar hangs. It's the place's mark, or six steps above the highest ground under the chair if that's more.
- **A leg's limits.** It can't be set at less than five steps. The first leg stops growing when it would hold its corner two steps above the aim, and the others at eight above the aim. So holding all four until they stop never keeps a full cup.
- **The first leg** decides the seat's height, and gets a ring on every night. Fitting it catches the sugar, unless the chair falls, and on the last chair it's enough to reach the shelf.
- **A place has one lump of sugar.** Missed sugar is offered again. Once it's caught, a later chair there gets no lump, no sound of one and no word of sugar in its verdict, but it keeps its ring.
- **A hold** that's too short to grow a step sets nothing. One that's interrupted, as by leaving the tab, opening a dialog or a canceled touch, counts as letting go.
- **Balance** is worked out in whole numbers. The seat is rigid, the feet stay where they land, and a tilt carries the center of weight sideways by its height times the slope. A pose *holds* a chair unless its weight is on or beyond an outer edge, which runs between two neighboring feet. A chair that can rest in just one pose *stands* if that holds it, perhaps crooked or on three feet, and otherwise *tips*. The diagonal of three feet isn't an outer edge: a chair whose weight is exactly on it can drop onto its fourth foot, so it has two poses.
- **A chair with two poses** keeps the feet of one diagonal down in both. It comes down in the pose whose third foot is on the side of that diagonal where the weight sits on the seat. It *rocks* if that pose holds it, and otherwise goes over in that pose. So a chair tips only from a pose that its own weight can bring it down in.
- **A weight that's exactly on that diagonal,** on the seat as a stool's is or in that pose, may bring the chair down in either. It rocks if both hold it, and otherwise tips.
- **Each kind of chair has its own center of weight.** A taller back carries it higher. A coat pulls it to the left and a handbag to the right, which is where they're drawn.
- **The tea** goes by tilt, which is the steps from the seat's lowest corner up to its highest. A chair that stands keeps 100%, less 20 for each step. One that rocks keeps 90%, less 20 for each step in its steeper pose. Neither keeps less than 10%, and one that tips keeps none. So only a chair that stands level keeps a full cup.
- **Every chair becomes ground.** A crooked one is wedged as it is. A rocking one is wedged in the pose that holds it. If both do, it's wedged in the flatter, or in the one with a front foot in the air if they're equally steep. One that tips folds flat, and raises the cell that its weight is nearest to by a step, with a tie going to the left and the back. If it could go over in either of two poses, it takes the one with a front foot in the air.
- **There are three spares** each night. A fall uses one, and so does a last chair that's crooked, rocking or too low, in which case the spare stands on top of it.
- **A verdict** stays until the next leg is started, and once the next chair has come, the advice for its first leg is shown too. A fall whose weight is exactly on an edge, and beyond none, in the pose that it goes over in, reads "Its weight was right on the edge of its feet."
- **The next foot** has a gold arrow beside it, since the seat hides most of a short leg at the back. The shadows, rings and motes are painted over the arrow.
- **A night that's under way isn't saved,** since it's short. A reload, starting again or choosing a night drops the climb without asking.

## Same again

In the week, each leg that's set becomes a button in the row of lengths. The keys 1 to 4 press them, from left to right: back left, front left, back right and front right.

- **A press** gives the leg whose turn it is that length at once, or its own limit if that's less, and sets it with the usual sound. It sets one leg at most, costs nothing, and can be used any number of times. Four lengths land and score the same, however they were set.
- **It works while the leg is being stretched,** by a key, the mouse or a second finger, and ends that hold. Letting go afterward does nothing, and with "Tap to start, tap to set" the next tap starts the next leg.
- **A leg that's already longer is set as it is,** since legs never shrink. The ticket asks for "that length" without an exception, but the brief's rule outranks it.
- **Nothing happens** for a leg that isn't set, during a landing, or while a card or a dialog is open, and any hold goes on. A held key's repeats count for nothing, and nor does a key with Ctrl, Alt or Meta.
- **Tab reaches the buttons and Enter presses them,** while Space plays wherever the focus is. A screen reader hears "Same as front right, 8".
- **A special has no such buttons,** and the keys do nothing there, since its results are shared.

## Specials

- **Specials are numbered 1 to 99999.** Tonight's counts the days by the player's own calendar, with 1 January 2027, or anything earlier, as 1. Once the numbers run out, in the year 2300, it stays at 99999.
- **The number alone decides the room, for good.** It has seven chairs, of all five kinds, starting with a stool, with Friday's speed and help. Fitted throughout, each chair's aim is its mark, its legs are 6 to 17 steps long and not all equal, and no stair, pile, seat or shelf is in front of a shadow. No two of the first thousand need the same legs. The week's rules of play and drawing all apply, apart from "Same again".
- **The pot.** A special starts with a full cup, which is 100, and 150 more in a teapot. After every landing the pot tops the cup up as far as it can, and the verdict says what it gave, if any. So the tea in the pot, in the cup and spilled always adds up to 250. The totals and the picture show what's left. The week has no pot.
- **A cup that's still short loses the night,** with "The pot is empty". That landing's sugar and spill count, but no other chair comes, and no spare is used. If it would have lost the night anyway, the heading is "No chairs left". An empty pot with a full cup plays on.
- **Finding one.** "Choose a night" lists tonight's after Sunday, and Sunday's winning card offers it. Midnight changes the list, even while it's open, but never an open special or its "Climb again". "Another special", on the end card, is any of the others at random.
- **The address** ends `?special=9` just while that special is open, and visiting it opens the opening card. Any other value, `09` and `+9` included, opens the page as usual, and its opening card says "There's no such special." Choosing a night adds nothing to the browser's history.
- **A best** is kept for each special that's served: more stars, and then more left in the pot. It's saved when the week's stars would be, and apart from them. The list and both cards show it.
- **"Copy result",** on the end card, copies four lines: the special's number, a mark for each landing (☕ for a full cup, 💧 for a spill and 💥 for a fall), the stars and the pot or else "Not served", and the page's address. If the browser refuses, the card shows them to copy by hand.

## Presses

- **A press acts once at most,** whatever else is down, and in whichever order they come up.
- **A press works only the part of the page where it began,** however long it lasts. So it does nothing to a card, a dialog, a warning or a leg's button that has come under it since. One that begins on a card works at once.
- **The opening card scrolls** by a swipe or by its scroll bar, if it doesn't fit. Neither starts the night, even on a card that fits, and a tap or a click on the card does so as it ends. The picture and the big button start it as they're pressed.
- **The big button and the row of legs keep their places** from a night's start to its end card, in any window from 320 by 256 up, though a button dips while it's pressed. A long verdict takes room from the picture, or scrolls if there's none to take. The game never scrolls the page during a climb.

## Playing without holding

"How to play" has a checkbox, "Tap to start, tap to set". It's off at first, and is remembered as the sound is. While it's on:

- A press of Space, the button or the picture starts the leg, and letting go does nothing. The next press, of any of them, sets it. Enter on the button counts too, as does a click with no press, which some screen readers and voice controls send.
- A press and its own click count once, and a held key's repeats count for nothing. A click is a press's own if it's the first within 0.3 seconds of that press ending.
- The time between the two taps is the hold, so tapping and holding for the same times give the same legs and scores. A second tap before the first step sets nothing, and the line of advice says why. Whatever interrupts a hold still sets the leg, and so does changing the checkbox in another tab.
- The button reads "Tap to stretch the front right leg", and then "Tap to set it". No words on the page tell the player to hold or let go.

## How a landing is drawn

The verdict is decided first, and the picture only acts it out, so nothing here changes a score.

- **Solid to a falling chair** are the floor, the stairs, the piles, the seats of earlier chairs and the space under them, folded chairs, and the shelf's board. They stop its legs, and the corners of its seat. The board stops all of the seat, and the back too. The air under the board and over it is free, and the board hides the part of a chair that's under it.
- **Only scenery** are the wall and all that hangs on it, the shelf's brackets, the cat and her plant, the sugar, and the backs of earlier chairs. A chair's own coat or handbag, its cup and its tea are stopped by nothing.
- **A chair that tips** goes the way that its weight went, until it hits something solid or has turned by 42 degrees. It keeps a foot on the ground, and stops if that's about to slide off an edge. Its cup goes over with it. One that falls toward the player stops sooner, while its face can still be seen.
- **A chair that rocks** swings to its other pose and back. If that pose wouldn't hold it, it goes half as far as would carry its weight out to its feet, but always lifts a foot by 0.3 of a step. The plan of its feet then shows only the pose that holds it.
- **Beside a higher stair or pile,** a seat leans only until its corner touches, whether the chair stands, rocks or tips. If it tips that way, its feet skid out from under it, as they do beside the shelf.
- **Beside the shelf** there's no room to lean, so the seat is held back. If the chair tips that way, its feet skid out from under it until it's 45 degrees from upright, and it stops against the board. One that comes down on top of the board rests there, unless it has hardly begun to fall. A chair that would fold flat into the board folds up against its end.
- **A later chair's foot and shadow are painted over earlier chairs,** since the player judges by them. So a back leg can show through a seat that's wedged steeply backward.
- **A seat shows the side that faces the player,** which is cream on top and the chair's own paint underneath, and hides whatever part of its own chair, cup and tea is behind it.

## Limits

- Two shadows can overlap on a seat that's wedged steeply, which makes one hard to judge.
- A screen reader is told the air under each foot, but not when the first leg fits its ring.
- Some keyboards, such as French and Czech ones, need Shift for the keys 1 to 4.
- A browser that's killed may lose the stars that were just won, and a damaged save may lose them all.

## What's proved

The proofs cover the rules, in the files that are named below. They hold for every input, short of numbers that overflow 64 bits, where the code would panic.

Everything round the rules is only tested: making the rooms, turning presses into legs, saving, and all that the page draws or says. So it isn't proved that one press acts just once, or that the picture and the words agree with the verdict.

- **Growing** adds exactly one step to the leg whose turn it is, unless that's at its limit, and changes no other leg. Letting go changes no length, and sets the leg only if it has grown. The legs take their turns in the order given above. (chair.stet, climb.stet)
- **"Same again"** sets exactly one leg, and changes no other leg and no score. The leg gets the chosen length, or its own limit if that's less, but one that's already longer stays as it is. It does nothing in a special, for a leg that isn't set, or once all four are set. (chair.stet, climb.stet)
- **The aim and a leg's limits** are the numbers given above. The limit never stops the first leg short of the sugar, or a later leg short of holding its corner as high as the first. Four legs at their limits always spill some tea. (chair.stet, climb.stet)
- **No foot is below the ground** under it, while a chair floats or in the poses that it lands in. (chair.stet, balance.stet)
- **The verdict** follows the rules above, and overlooks no pose. A chair tips just when its own weight can bring it down in a pose that doesn't hold it. A weight counts as "on the edge" just when it's exactly over an outer edge and beyond none. A tilt always carries the weight downhill, but how far is only tested, against the drawn seat and examples that were worked by hand. (balance.stet)
- **The verdict is fair.** Four legs that hold their corners at one height always stand level, though on uneven ground their lengths differ. A chair never tips if it can land level with its weight inside its feet and off their diagonal. None stands with its weight on the diagonal of three feet, and a chair's mirror image gets the same verdict. (balance.stet)
- **Each chair is judged by its own** legs, ground and aim, and by the weight of its own kind, and only once all four legs are set. (climb.stet)
- **A coat pulls left and a handbag pulls right,** and nothing else pulls sideways. A stool's weight is lower than a bistro chair's, and that's lower than a ladderback's, with or without a load. How far a load pulls is only tested. (night.stet)
- **The tea** that each landing leaves is the amount given above. So the cup is full just when the chair stands level, and empty just when it tips. (balance.stet)
- **Every chair becomes ground** as described above, ties included. That covers the pose that a rocking chair is wedged in, the pose that a chair goes over in, and the cell that it folds on. (balance.stet, climb.stet)
- **Each chair stands on what came before.** The first stands on the night's stairs and piles. A later one has its left feet on the chair before, and its right feet on the next stair and its piles. A spare has all four feet on what the failed chair left. (climb.stet)
- **A night is won** just when a chair in the last place stands level, at least as high as the shelf. It's lost just when a fourth chair fails, or when a special's pot can't fill the cup. A chair fails if it falls, or if it's in the last place and doesn't win. Each failure that doesn't end the night uses a spare, and nothing else does. (climb.stet)
- **The pot** starts at 150, and gives just what the cup lacks, or all that it has if that's less. In a special, the tea in the pot, in the cup and spilled always adds up to 250, and only a full cup is carried on or served. A chair that spills nothing takes nothing from the pot, and plays on even if it's empty. The week's nights never run out of tea. (climb.stet)
- **A chair that holds all four corners at its aim** catches any sugar that's there, spills nothing and uses no spare, however the earlier ones went. A last chair that stands level always wins if its first leg fits the ring. (climb.stet)
- **Sugar, spills and stars** are counted from the chairs that have landed, with one lump to a place. A chair is offered that lump until it has been caught. (climb.stet)
- **A new score** replaces the old one just when it's better, and changes no other night's. Better means more stars, or in a special, as many stars and more in the pot. (progress.stet)
- **A special's number** is read only from its plain spelling, such as `9` and not `09`. "Another special" is never the same one. (numbering.stet)

## What's only tested

- That each of the seven nights can be won with three stars on its own marks, which help each gives, and how a leg speeds up.
- That a special's room is as described above, and can be won with three stars and a full pot. That's tried on all 99999, as are the worked examples of the pot, and a checksum of them all fails if any room changes. That the ground only rises toward the right and the back is tried on all of them too, and a line of sight to the rim of each shadow on generated ones. As in the week, a chair's own front leg may cross the edge of a back shadow.
- Which special is tonight's, in several time zones and across midnight, and that the list, the cards, the address and the copied result follow the one that's open. A browser's refusal to copy is faked.
- That the ground that's drawn is the ground that the rules use. The top of every stair and pile of the week and of one special, and the shelf, are read from the canvas's pixels, and so are one wedged chair and one folded chair. The pose that a landing ends in is checked for near misses in each night's last two places.
- That a coat or a handbag is drawn on the side that it pulls toward. That's read from the pixels and from the plan of the feet, for each kind of chair.
- That no leg is drawn through the floor, a stair, a pile or an earlier chair's seat while a chair falls, rocks or topples. That's tried on generated climbs, along the middle of each leg. The four corners of the seat are tried in the same way, and on near misses in every place. The surface that stops them is compared with a plain grid of heights.
- That no leg, seat, back or folded chair enters the shelf. That's tried on every last chair whose legs are up to two steps off, on such spares over a low or slanted last chair, and on generated climbs.
- That a chair falls the way its weight went, by no more than 42 degrees, keeps a foot on the ground and its face toward the player, and still plainly falls beside the shelf or a pile. That last is tried on near misses, and a rare chair with worse legs is stopped within a few degrees.
- That a rocking chair is seen to swing, and stops partway if its other pose wouldn't hold it. That's tried on near misses in every place.
- That those rules of drawing hold in the specials, which is tried on generated numbers, with near misses and with legs that are far off.
- That keys, the mouse and fingers drive the rules as described, even when a touch is canceled, a dialog opens, the tab is hidden or the window loses the focus.
- That a press acts once at most. That's tried on pairs of keys, fingers and the mouse when tapping, and on two of the mouse's buttons, in each order. That it does nothing to what has come under it is tried with a finger and the mouse, as cards and dialogs come and go and as a leg is set. Touches were emulated, and no real phone has been tried.
- That each kind of tap starts or sets a leg once, that the page then says nothing of holding, and that tapping and holding give the same legs and scores. That last is tried on times each side of a step, and on a whole night. No real screen reader or voice control has been tried.
- That each kind of press on a set leg, and each of the keys 1 to 4, repeats the right leg once and ends a hold, and does nothing during a landing, behind a card or a dialog, or in a special. Generated climbs go just the same whether their legs are repeated or stretched.
- That stars and bests are saved under the right day or number and outlast a reload, even when the player leaves during the last landing, or several tabs finish together. A browser has no lock on its storage, so two saves within a few milliseconds could still lose one, and a browser that's killed can lose its last minute of saves.
- That the picture has room, the controls keep their places, the opening card can be swiped to its end, and the verdict, the advice and the totals can be read and cover nothing. That's tried in 63 windows from 320 by 256 pixels up, on each side of every size at which the layout changes.
- What the page shows. Tests read back the words, the totals and the plan of the feet, and read the shadows, each night's rings and motes, the sugar or its absence, a leg's bands, the next foot's arrow, a crate's slats, the tea and the teapot's level from the canvas's pixels. They also read which side of a falling seat is seen, for each kind of chair, and what the seat and the shelf hide.

The scenery was checked by eye. The code for the sounds runs in the tests, but no test checks which notes it plays, and nobody has listened to them.

## What's checked as it runs

Saved stars have to be from 0 to 3 when they're read. A saved best has to have 1 to 3 stars, and 0 to 150 in the pot. Progress or bests that can't be read count as none, and neither affects the other.

## The code

It's all in site/src.

| | |
|-|-|
| The rules | corners, chair, balance, night, climb and progress. The seven nights are in week, and the specials in special and numbering |
| From steps to the screen | space, surface, solid, figure, motion and camera |
| The painting | paint/, starting from scene |
| The state | game, sound, copier for the clipboard, and presses, which drops the clicks that the player didn't ask for |
| The views | app, stage, controls, report, cards and header, with their sentences in words |

The page uses Stet's look, icons, dialogs and tooltips, and widgets/shortcuts for the keys 1 to 4. Space isn't a shortcut, since it's usually held and let go. It leaves extra/gestures, since the picture is never panned or zoomed by hand. It leaves widgets/toasts, since "Copied" and "There's no such special." belong on the card that they're about, and should stay as long as it does.
