# Reviews

## 2027-01-09, of b56bfdf
I played the built page in Chromium, and looked at its picture with a software GPU. I didn't try another browser or a real phone.

These all went as they should:
- The Reuse ticket's first case, and turning Reuse on at exactly 07:00, just after it, and by Redo.
- About 5,500 random strokes, keys, copies, switches and Undos. The cards added up after each one, and nothing panicked. The planters that came of them gave the same rows again after a reload.
- A notebook of 1,140 seasons, which fills the storage. It opens, sorts and empties in about a second or less.
- Storage turned off, a layer released outside the picture, a planter dug out to its floor, and a season that ends during a stroke or under Help.

### Bugs, worst first
The ration is 450 mL.

**1. A planter that has had no water for days is "Watered ahead", and its drip is held back.**
- *Input:* Leave "Gravel for drainage?" alone. The shares run out on day 16, so the can pours nothing on day 19. At 12:00 on day 19, turn Reuse on for planter 3, which gets 1,587 mL back the next morning. At 08:00 on day 20, change it from Can to Drip.
- *Right:* The drip starts at once, at its usual pace. The planter has had 0 mL in this round, so it isn't ahead of any timetable. README.md says that a change of method "neither adds to the ration nor takes from it", and that after Reuse "watering starts again by the timetable". What's missed isn't made up, but the drip's water for days 20 and 21 was still to come.
- *Seen:* The card says "Thirsty" and "Watered ahead. Resumes Day 22, 07:00". Nothing drips for 47 hours, and the plant dies on day 22 with 12.5 healthy days and 1,437 mL of its share unused. If Drip is chosen at 06:00 on day 19 instead, the planter has had just the same water by day 20, but the drip starts that morning and the plant has 14.9.
- The same words appear after a full pot has turned its water down. In "Clay, loam, gravel", put planter 3 on Clay pot at 800 mL and replant. It takes 20 mL on the morning of day 3, and is "Watered ahead" until day 4 if it's changed to Drip at 10:00.

**2. Turning Reuse on after a plant has died saves a false row, with no mark.**
- *Input:* Leave "Clay, loam, gravel" alone until 12:00 on day 22, when the gravel's plant is dead with 5,843 mL in its bowl. Turn its Reuse on, as one would to try it next season, and let the season end.
- *Right:* Its row has 5,843 drained, as when it's left alone, or else shows that the bowl was emptied. README.md says of a row that "a change doesn't count if it comes after that plant has died". The card is right to drop to 0.
- *Seen:* The saved row reads Gravel, Drip, 8.5 healthy days and **0 drained**, with no mark and no "Reuse". Its water adds up to 2,156 mL. So the notebook says that plain gravel drained nothing, and that its plant died with most of its share unused.
- Pouring does the same. In "Can, drip or pot", put planter 1 on By hand and replant. Its plant dies having had 168 mL. Pour the rest of its share on it from day 8, and its unmarked row has 2,212 stored, 2,335 evaporated and 3,398 drained.

**3. Undo or Redo doesn't always end a drag.** This one is small.
- *Input:* Choose an experiment, start to drag out a layer, press Ctrl+Z, and release. Or press Ctrl+Shift+Z in the middle of a stroke of sand, and drag on.
- *Right:* "Undo or Redo in the middle of a drag ends the drag" (README.md), so nothing more is laid.
- *Seen:* The layer is laid, and the stroke goes on into the next planter.

**4. "Empty the notebook" can do nothing.** This one is small too.
- *Input:* With an earlier season saved and a planter rearranged, choose another experiment, and leave "Replace your planters?" unanswered until the season ends. The notebook opens over the question. Press "Empty the notebook".
- *Right:* It asks whether to empty it, as at any other time.
- *Seen:* Nothing happens, and nothing says why. No season is lost.

### For the owner to decide
README.md allows each of these, but they could hurt.
- **Should one planter's Reuse change the others' rows?** Rows are taken when the last plant dies. In the ticket's first case that's day 44 and not day 26, so the clay's row has 1,508 mL stored and not 1,527, and the loam's has 561 and not 569. The difference has evaporated. Their healthy days are the same.
- **Should an old tab be able to discard your planters unasked?** Arrange them in one tab, move the ration slider a notch in a tab that was opened earlier, and reload the first. Your arrangements are gone. If the first tab was saying "Couldn't save", that warning also goes away, though its planters were never saved.
- **Should emptying the notebook take another tab's finished season?** That tab goes on showing its rows, and they're gone once it starts a new season.
- **Should the clock show minutes?** It reads "07:00" for a whole hour. Reuse that's turned on at 07:03 seems to be in time, and moves nothing until the next day.
- **Is the slider's limit still acceptable?** In "Can, drip or pot", start at 800 mL and go to 100 at 10:00. By day 4 the can has given 2,400 mL and the drip 387. Both rows say "100 mL a day", though they're marked "Changed".

## 2027-01-09, a second look, of 2c415f4
The code is the same, so the four bugs and five questions above still stand. I looked where that review didn't: at the picture of odd planters, the fairness of the comparison, touch and the shape of the window. I used Chromium with a software GPU and emulated touch, and no other browser or real phone.

These all went as they should:
- About 180 plants' whole seasons, run on the rules alone: every experiment at six rations from 100 to 800 mL, each soil with each method, and pots buried among grown roots. None panicked. A dab of sand in a bottom corner moved a score by 0.1 days at most.
- About 3,900 random strokes, keys, views and resizes with WebGPU on, in windows from 320 by 200 to 3,000 by 300. Nothing panicked.
- Layers 1 cm thick, in both views. Shortcuts with Caps Lock or after the slider, Ctrl+Z on a Russian keyboard, and the right button during a stroke.
- A notebook of 60 seasons. Tab reaches every row, and so does scrolling on a phone either way up. After Back, it has a season that another tab saved meanwhile.

### Bugs
The ration is 450 mL.

**5. A block of water that isn't there is drawn under a pot.** It's only in the picture, and the cards are right.
- *Input:* In "Can, drip or pot", take Dig to planter 3. Drag from 7 to 14 cm from its left wall, at 22 cm below the ground, which opens a hollow beside the pot and under it. Replant, and look at 13:00 on day 2.
- *Right:* The hollow looks empty, since it holds about 0.04 mL. Standing water would also spread to its sides, as SPEC.md has flow follow gravity.
- *Seen:* A block of blue about 7 cm wide and 9 high stands under the pot, with empty air on both sides of it. That's over 600 mL at the picture's scale. It's still there on day 55, when the pot is empty, the plant has died of thirst and the card has only 396 mL stored in the whole planter. A wider hollow in clay has one too, in both views. A shaft that's narrower than the pot looked dry, as it should.

### For the owner to decide
Nothing rules these out, but they could hurt.
- **Should left or right decide the winner?** In "Clay, loam, gravel", copy planter 1 to the other two, bury a pot at 12 cm in planter 1 and at 24 cm in planter 3, and replant. Those two are mirror images, yet the season ends with 16.6, 18.4 and 18.7 healthy days. So a pot loses to the drip on the left, and beats it on the right. Mirrored drippers in gravel give 8.5 and 7.7, and the other pairs that I tried were within 0.4. The verdict names a winner by a tenth of a day, and nothing warns of this.
- **Should a finger be able to read the soil, or scroll, without spoiling a trial?** On a phone the picture takes over half the screen, with the cards below it, and the Can is in hand at the start. A swipe of 0.4 seconds on it didn't scroll. It poured 120 mL, which marked the row "Changed" and can't be undone. Touching the soil to read its wetness pours too, and no tool only looks.
- **Should the cards show their planters' numbers?** Only its place and its title tie a card to a planter, and "Can, drip or pot" calls all three "Loam". In a window of 1,280 by 585, most of planter 3 stands over planter 2's card. In a close look at 1,280 by 800, it stands over the cards of planters 1 and 2, and nothing marks its own.
- **Should a stroke reach a planter that's out of view?** In a window 600 pixels wide, with a close look at planter 1, drag Sand about 100 pixels past the right edge. Planter 2 is painted unseen. The keys do keep to the planters in view.
- **Should passing an option with the arrow keys apply it?** Going down from Drip to By hand buries a pot and lifts it again. In the clay of "Clay, loam, gravel" on day 6, with the clock stopped, that drained 30 mL.
