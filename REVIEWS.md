# Reviews

## 9 January 2027, at 205f3d8

Two small bugs, both in how presses are counted, and both need two inputs to overlap. None was found in the verdicts, the scores, the drawing or the saving.

Leg lengths are in the order that the legs take their turns.

### Bugs

**1. With "Tap to start, tap to set", two taps act as three, and a leg grows by itself.**

- **Input.** Tick the checkbox and start Monday. Press the mouse on the big button and keep it down. When the front right leg is 8, tap Space, and then let the mouse go.
- **Right answer.** The front right leg is set at 8, and the back right stays at 4, with "Tap to stretch the back right leg". README.md says that "letting go does nothing", and that "a press and its own click count once". That's what happens if the mouse is on the picture.
- **What it did.** The front right leg is set at 8, but the back right starts as Space comes up, and the button reads "Tap to set it". Left alone, it grows to its limit of 16, and can't shrink to the 8 that it needs.
- It also happens the other way round: keep Space down, press the mouse on the big button to set the leg, and let go of Space first.

**2. One press on a "Same again" button sets two legs.**

- **Input.** On Monday, hold 8. Press the left mouse button on "front right 8", press the right or the middle button too, and let go of the left one first.
- **Right answer.** The back right leg is set at 8, and the back left stays at 4 and unset. The ticket and README.md say that one press sets one leg at most, and the right button presses nothing by itself. That's what happens if the left button is let go last.
- **What it did.** The back right and the back left are both set at 8, for good. The back left needed 10.
- With "Tap to start, tap to set", the same press on the picture or the big button counts twice too: it starts a leg, and sets it when the left button comes up.

### For the owner to decide

README.md names each of these, so they aren't counted as bugs.

1. **Should "Same again" set a leg that's already too long?** On Monday, hold 8, stretch the next leg to 9 and press 4. It's set at 9, though the button is named "Same as front right, 8". With 10 and 10 after that, the chair rocks and a star is lost. The ticket says "that length", and is meant to save a slow thumb, but SPEC.md says that legs never shrink.
2. **Should stars outlast a crash?** A browser that was killed three seconds after Monday's last leg, with "Tea is served" showing, came back with Monday not won. One that was killed after twenty seconds kept the stars.
3. **Should one bad saved entry cost the whole week?** With `{"best":{"Monday":3,"Tuesday":4}}` saved, Monday counts as not won too, and the page doesn't say why. It took an edit by hand to get there.

### What was tried

All of it was in Chromium, or on the code that places a falling chair. No real phone, screen reader or other browser was tried, and nobody listened to the sound.

- **The rules, proved ones included.** 11,530 chairs in 1,969 random nights and specials were played on the built page, with held legs, repeated legs and legs at their limits. The lengths, verdicts, tea, totals, pot, endings and stars all matched a separate model of README.md's rules.
- **The drawing.** In 224,962 random landings, with legs up to nine steps off, no leg or seat corner entered the ground, no leg entered a seat, and no chair entered the shelf. Two of the 71,906 falls stopped within five degrees, as README.md warns. The one that was looked at still reads as a fall.
- **Presses.** Keys, the mouse and two fingers, alone and overlapping, when holding and when tapping. Double clicks, slow and sliding touches, the number pad, a held Enter through the last landing, keys behind a dialog, and taps all down the opening card on three phone sizes.
- **Saving and addresses.** Storage that's full or blocked, which the page warns of, damaged saves, two tabs that win a tenth of a second apart, and 19 odd addresses.
