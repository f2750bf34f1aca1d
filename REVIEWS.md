# Reviews

The five bugs below have since been fixed. The owner's answers to the questions changed nothing in the game, and README.md has them under "Limits" and "Same again".

## 9 January 2027, at 205f3d8

Two small bugs, both in how presses are counted, and both need two inputs to overlap. None was found in the verdicts, the scores, the drawing or the saving.

Leg lengths are in the order that the legs take their turns.

### Bugs

**1. With "Tap to start, tap to set", two taps act as three, and a leg grows by itself.**

- **Input.** Tick the checkbox and start Monday. Press the mouse on the big button and keep it down. When the front right leg is 8, tap Space, and then let the mouse go.
- **Right answer.** The front right leg is set at 8, and the back right stays at 4, with "Tap to stretch the back right leg". README.md says that "letting go does nothing", and that "a press and its own click count once". That's what happens if the mouse is on the picture.
- **What it did.** The front right leg is set at 8, but the back right starts as Space comes up, and the button reads "Tap to set it". Left alone, it grows to its limit of 16, and can't shrink to the 8 that it needs.
- It also happens the other way round: keep Space down, press the mouse on the big button to set the leg, and let go of Space first.

**2. One press on a "Same again" button sets two legs.**

- **Input.** On Monday, hold 8. Press the left mouse button on "front right 8", press the right or the middle button too, and let go of the left one first.
- **Right answer.** The back right leg is set at 8, and the back left stays at 4 and unset. The ticket and README.md say that one press sets one leg at most, and the right button presses nothing by itself. That's what happens if the left button is let go last.
- **What it did.** The back right and the back left are both set at 8, for good. The back left needed 10.
- With "Tap to start, tap to set", the same press on the picture or the big button counts twice too: it starts a leg, and sets it when the left button comes up.

### For the owner to decide

README.md names each of these, so they aren't counted as bugs.

1. **Should "Same again" set a leg that's already too long?** On Monday, hold 8, stretch the next leg to 9 and press 4. It's set at 9, though the button is named "Same as front right, 8". With 10 and 10 after that, the chair rocks and a star is lost. The ticket says "that length", and is meant to save a slow thumb, but SPEC.md says that legs never shrink.
2. **Should stars outlast a crash?** A browser that was killed three seconds after Monday's last leg, with "Tea is served" showing, came back with Monday not won. One that was killed after twenty seconds kept the stars.
3. **Should one bad saved entry cost the whole week?** With `{"best":{"Monday":3,"Tuesday":4}}` saved, Monday counts as not won too, and the page doesn't say why. It took an edit by hand to get there.

### What was tried

All of it was in Chromium, or on the code that places a falling chair. No real phone, screen reader or other browser was tried, and nobody listened to the sound.

- **The rules, proved ones included.** 11,530 chairs in 1,969 random nights and specials were played on the built page, with held legs, repeated legs and legs at their limits. The lengths, verdicts, tea, totals, pot, endings and stars all matched a separate model of README.md's rules.
- **The drawing.** In 224,962 random landings, with legs up to nine steps off, no leg or seat corner entered the ground, no leg entered a seat, and no chair entered the shelf. Two of the 71,906 falls stopped within five degrees, as README.md warns. The one that was looked at still reads as a fall.
- **Presses.** Keys, the mouse and two fingers, alone and overlapping, when holding and when tapping. Double clicks, slow and sliding touches, the number pad, a held Enter through the last landing, keys behind a dialog, and taps all down the opening card on three phone sizes.
- **Saving and addresses.** Storage that's full or blocked, which the page warns of, damaged saves, two tabs that win a tenth of a second apart, and 19 odd addresses.

## 9 January 2027, again, at 4afddd1

This one looked where the review above didn't, mostly at what happens when the layout changes under the player's hand. It found three small bugs, each only in some sizes of window. The code hasn't changed since that review, so its bugs and questions are still open.

Window sizes are the page's own, in CSS pixels. Leg lengths are in the order that the legs take their turns.

### Bugs

**1. The big button moves away between the two taps, so the second doesn't set the leg.**

- **Input.** In a window of 1000 by 700, tick "Tap to start, tap to set", and make Monday's first chair 7, 6, 7 and 8. When the next chair has come, click the big button 15 pixels below its top edge. Without moving the mouse, click again when the leg is 8.
- **Right answer.** The leg is set at 8, since README.md says that the next press sets it. That's what happens lower on the button, or at 1280 by 720.
- **What it did.** The first click cleared the verdict, and the button dropped by 26 pixels, which is half its height. The second click did nothing. The leg was 11 a moment later and still not set, and it can't shrink. It's a chair's first leg, so that costs the sugar.
- At 1024 by 768 the button drops by 17 pixels. On a short phone that's held sideways it jumps up, and a finger misses it too: by 34 pixels at 740 by 280, and by 54 at 568 by 260. Those two were in special 9, after a crooked first chair with three legs off.

**2. A touch that begins during the last landing presses a button on the end card, and the result is gone.**

- **Input.** On a touch screen of 390 by 660, play special 9 to its end, won or lost. Just before the last landing finishes, touch the middle of the big button, which still reads "All four legs are set". Lift the finger a fifth of a second later, once the end card has come. A player who expects another chair would do this.
- **Right answer.** The end card stays, with "Copy result". The finger went down on the big button, where a press does nothing during a landing. A mouse that does the same leaves the card alone, and the tests ask the same of a held Space.
- **What it did.** It pressed "Another special", and a random special opened before the card could be read. Further left, it pressed "Climb again". A best is still saved, but that climb's result can't be seen or copied again.
- It also happens at 375 by 553. At 412 by 780, and on Monday's card, no button came under the middle of the big one.

**3. An opening card that's cut off can't be scrolled by a finger or by its scroll bar.**

- **Input.** Open `?special=9` at 568 by 260, which is a small phone held sideways. The card ends partway through "the chair will land level", and "Press Space, or anywhere, to start." is out of sight. Swipe up on it, or press its scroll bar.
- **Right answer.** The card scrolls, as it does for a mouse wheel.
- **What it did.** The card closed and the night began, so a touch player can't read the rest. It fits at 667 by 300.

### For the owner to decide

1. **Should two shadows be allowed to run together?** On Friday, make the first chair 8, 5, 8 and 11. It's wedged three steps backward, so its seat is seen edge on. The next chair's two left shadows overlap in one dark smear on the seat's edge, and the back one's size is hard to judge, on a night with nothing else to go by. README.md mentions such seats, but only that a leg can show through them.
2. **Should a screen reader be told where the ring is?** The picture's label gives the air under each foot, which is enough to match the legs. Nothing tells when the first leg fits its ring, which is at 3, 4 or 5 steps of air by the place. So the sugar's star takes guessing, or learning each night by heart.
3. **Should the keys 1 to 4 work without Shift on a French or Czech keyboard?** There the top row's 4 types `'` or `č`, and repeats no leg. With Shift it types 4, and works.

### What was tried

All of it was on the released page in Chromium, with touches and keyboards emulated. The long plays ran on a faster clock. No real phone, screen reader or other browser was tried, and nobody listened to the sound. Nothing else was found wrong in these:

- **Layouts.** Where the big button is before and after a verdict clears, in 15 sizes of window. Both cards on five small phones, playing by Space in windows that scroll, and forced colors.
- **Sounds.** The notes that the page asks for were recorded for growing, setting, repeating, each verdict, serving, and sugar that's caught or already gone. There are none when muted, or after starting again during a landing.
- **Painting.** 457 chairs with random misses were landed and painted, in about 50,000 frames, with no error and no coordinate that wasn't a number. The shadows were looked at in 24 pictures from those climbs.
- **Long visits and slow devices.** Memory stayed at about 3 MB over eight idle minutes, and about 4 MB over 60 wins of Monday. With the processor slowed six times, a leg took a quarter longer to grow.
- **The browser.** Going Back to a page that it had kept, after a best was saved in a later one, which loses neither. A real refusal of the clipboard, a calendar that jumps ahead, a press on a dialog's backdrop when tapping, and a night that ends behind a dialog.
