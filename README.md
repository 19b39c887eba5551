# Where the Watering Goes

Three glass planters, three tomato plants and one barrel of rain. Watch water wick sideways through loam, creep through clay, perch above gravel, and reach the roots or miss them. Each planter has eight liters for the season, and the one that keeps its plant healthy longest wins.

It's written in Stet, and needs a browser that has WebGPU.

    stet run     # serves it at http://127.0.0.1:8080
    stet prove   # proves the rules below
    stet test    # runs the tests, some of them in Chromium

## What you can do
- Choose one of five experiments, such as whether gravel really helps a pot to drain.
- Paint with clay, loam, sand or gravel, or dig a hollow, even while the water is moving.
- Lay level layers to the centimeter, copy one planter to another, and undo a slip.
- Have each planter watered by can, slow drip or buried clay pot, set the daily ration, and pour by hand.
- Turn on Reuse, to have what drains from a planter go back into the barrel.
- Put a dripper or a pot where you like with its tool. Chosen from the menu, each goes back to where that planter last had it, even after Replant, or else as near as it can to the experiment's own place. Choosing an experiment forgets those places.
- Take Look (9), the tool that changes nothing. With it, a finger that rests on the soil reads it, and a swipe scrolls the page. It's in hand when the page opens on a phone or a tablet, and the Can is with a mouse.
- Point at soil to read its wetness and suction, look closely at a planter, or see the soil as a root does.
- Replant to give your own arrangement a whole season, and compare seasons in the notebook. Any of its rows can be copied back to a planter.
- Come back later. The browser keeps your planters and your notebook.

A day takes 24 seconds, or 2 at top speed. Without a mouse, Tab to the picture, move the tool with the arrow keys and hold Space to use it. P stops the clock, and goes on at the last speed that was running. Press `?` for the other keys. They also work while a menu has the focus, except in the middle of typing an option's name. The page asks before an experiment replaces your planters.

## The rules
A planter is 36 by 34 cells, and water is counted in whole nanoliters. Air and terracotta are materials like the soils, so puddles and the clay pot follow the same rule of flow. Perched water has no rule of its own either.

### The ration
The ration is settled up in rounds of three days, which start at 07:00 on days 1, 4, 7 and so on. So a change of method never gives a planter more than three days' ration in a round, and takes nothing from it.
- When its method changes, by any means, a planter is ahead only for as long as the ration water that it really got would last at a drip's pace, to the minute. What it missed for time that has passed isn't made up. The ration for the rest of the round still comes, by the new method.
- A planter that's ahead of its new method's timetable gets nothing until that has caught up. Meanwhile no can or drop is drawn, and its card says when watering resumes. The card leaves that out if it won't resume: on By hand, for a dead plant, or once the share has run out with nothing to come back by Reuse.
- One that's behind is made up straight away, at the pace at which its new method pours.
- On By hand, the ration lapses at a drip's pace, once anything that was had in advance has run out.
- Water that has lapsed isn't made up. While the method stays the same, nor is any that an empty share couldn't give, or that a full pot or a brimming planter turned down. Pouring by hand doesn't count toward the ration.
- A new season starts with nobody ahead or behind.

### Reuse
While a planter's Reuse switch is on, its bowl is emptied into the barrel every morning at 07:00, just before that minute's watering.
- All that's in the bowl goes back into that planter's own share, however it got there, and whether the plant is alive or dead. "Drained" counts only what's still in the bowl, so it drops to 0, and the planter's total drops by as much.
- The ration and its timetable stay as they are. If the share had run out, watering starts again by the timetable, and what was missed isn't made up. The water can also be poured by hand.
- The switch itself moves no water, whether it's turned on or off.
- It's off in every experiment as that's set out, and Replant leaves it as it is.
- It's part of the planter's arrangement, since a notebook row couldn't be repeated without it. So it's copied, undone and saved with the rest, a plant that lives on after it's switched is marked "Changed", and the page asks before an experiment turns it off.
- A notebook row has "Reuse" under Watering if its plant lived with it at all. Whatever was saved before there was a switch has it off.

### Layers, copies and Undo
A planter's *arrangement* is its soils with their title, its method, its dripper's and pot's places, and its Reuse switch.
- With Layer on (L), the four soil tools lay a level layer from wall to wall, in the planter where you pressed. It runs from the depth of the press to that of the release. Depths are the nearest whole centimeter below the usual ground line, from 0 to 30.
- Nothing changes until you release. Escape, equal depths or an interrupted touch lays nothing. A hollow beneath the layer fills with it, and a buried pot stays.
- A planter can take the arrangement of either other planter, or of any row in the notebook. The source doesn't change, and nor does the ration.
- Undo and Redo (Ctrl+Z and Ctrl+Shift+Z, or Cmd) go through the last 100 changes of arrangement. A whole stroke is one step, and so is a layer, a copy, a dripper's drag, burying a pot, choosing a method or switching Reuse. Whatever changed nothing isn't a step, and a new change clears Redo. Replant keeps the steps, and choosing an experiment or reloading clears them.
- Undo or Redo ends any drag, even when there's nothing to undo or redo.
- All of these follow the rules for painting and for changing method: water that no longer fits drains, and the ration is settled up. They never copy or put back water, plants or time.

### The notebook
- A row's figures are taken in the minute when its own plant dies, and nothing changes them afterwards. That goes for the season so far, and for one that's cut short. Its card and the barrel go on.
- A row keeps the arrangement and the ration that its plant last lived with, or the present ones if no time has passed.
- It's marked "Changed" if its plant lived on after its planter was rearranged or poured on by hand, or lived with two rations. It's marked "Unfinished" if its plant hadn't died.
- An unmarked row that's copied to any planter, replanted and left alone at its ration gives exactly the same healthy days and the same four figures of water, even after a reload. A row that an older version saved stays as it is, and its water may be from the end of its season.

### Saving
- The browser keeps the experiment, the arrangements, the ration and the notebook. The page reopens with a fresh season, as after Replant.
- A season is saved once: when its last plant dies, or when Replant or another experiment cuts it short after a day or more. One that's still under way is dropped.
- Open tabs share the notebook, and none changes another's planters. The one that last changed its experiment, an arrangement or the ration decides what reopens.
- If saving fails the page says so, and only then does it ask before you leave. A save that can't be read opens as a first visit does.
- The notebook can be emptied of earlier seasons, once you've agreed.

### What's proved
These rules hold whatever the gardener does. They share one gap: it's only tested that the controls and tools pass on what you chose, such as which planter, which soil and what ration.

The water:
- **Every drop is accounted for.** Water stored, drained, evaporated and drunk adds up exactly to what's gone from the barrel. Water that has gone back by Reuse no longer counts as drained, or as gone. The barrel is never overdrawn, and nor is any planter's third of it. (garden.stet, bed.stet)
- **No cell holds more than its pore space,** or less than nothing. (soil.stet)
- **Flow follows gravity and suction together.** Between two neighboring cells, water moves only toward lower head, which is height less suction. It never moves so much that it would have to run back, since each flow is checked and halved until that holds. It does move if the heads differ by over 0.2 mm, there's room, and the soil can carry a nanoliter in a minute of the garden's time. How much a soil can carry is only tested. (flow.stet)
- **The whole bed follows that rule.** Each minute, every pair of neighbors trades that flow exactly once, and seeping changes nothing else. It never lifts a cell's head above the highest in the bed, or drops one below the lowest. (bed.stet, turns.stet)
- **Run-off doesn't climb a bank.** The column that's chosen for poured water is never higher than the one where it landed, or beyond ground that stands out of the puddle. (surface.stet)
- **Wetter soil never pulls harder** than the same soil does when it's drier. (soil.stet)
- **Each loss comes from the right place, and goes under the right heading.** Only the bottom row drains, and only where its suction is under 1.5 cm. The air takes only from puddles and the top centimeter of ground, and a plant only from cells that its roots are in. A cell that's filled with another material keeps the water that fits, and the rest is drained. Nothing else takes water out of the soil. (bed.stet, surface.stet, plant.stet, planter.stet, app.stet)
- **Reuse gives back exactly what's in the bowl.** With it on, all of that goes to the planter's own share of the barrel at 07:00, before any watering, whether its plant is alive or dead. That leaves the soil, the plant and the ration alone. At any other time, or with it off, nothing goes back. The switch itself moves no water, and choosing an experiment turns it off. (planter.stet, garden.stet, world.stet, app.stet)

The comparison:
- **Planters don't affect each other.** Each minute leaves a planter just as it would if the other two weren't there. Painting one, pouring on it, changing its watering or switching its Reuse leaves the other two as they were. That a dragged dripper keeps to the planter where it was pressed is only tested. (garden.stet)
- **The timetable is fair.** With the slider left alone, a planter's timetable gives it at most three days' ration in each round, however often its method changes. If it's never on By hand and takes all that's due, it gets exactly that. Every round starts with nobody ahead or behind, and pouring, painting or changing the method uses none of the ration. A planter whose method never changes is due just what its timetable gives each minute, wherever the slider goes. (watering.stet, planter.stet, garden.stet)
- **A planter gets no more than it's due,** apart from what you pour, and a dead plant gets nothing. A living plant's can or drip gives all that's due, unless its share has run out or water stands to the rim somewhere in its planter. Judging when a pot is full is only tested. (planter.stet, garden.stet)
- **The time given for watering to resume is when water is next due.** If an empty share is waiting for its bowl, it's no earlier than the next 07:00. (watering.stet, garden.stet)
- **A planter is ahead only by water that it really got.** Each minute, the time until its ration water would run out at a drip's pace grows by what was really poured, to within twenty millionths of a minute, and never falls behind the clock. Any change of method starts from that time, rounded up to a minute. (watering.stet, planter.stet, garden.stet, world.stet)
- **Healthy days have really passed.** They're counted ten minutes at a time, whenever a plant is thriving at the end of those minutes. They never exceed the season's time and never go down, and nothing about a dead plant ever changes. (plant.stet, garden.stet)
- **Replant keeps your arrangement.** It keeps every cell's material, each way of watering and each Reuse switch. Neither replanting nor choosing a method from the menu changes the place that's kept for a dripper or a pot, and placing one never moves the other. (planter.stet, world.stet)
- **Each planter's figures are its own.** Those that are worked out for its card and its row in the notebook come from its own bed and plant. Losses are rounded down to a milliliter, and stored water is within 3 mL. Each of the barrel's four figures is the sum of the planters', and with what's left they add up to the 24 liters. (ledger.stet, report.stet, results.stet)
- **A dead plant's row stays as it ended.** Its figures are taken in the minute when that plant dies, and nothing that's done in that season changes them, however long it goes on. The leaders are exactly the planters with the most healthy days, to a tenth of a day. (world.stet, results.stet)

Your own trials:
- **A layer is exact.** Given its soil and its two depths, it fills just the cells between them and any hollow beneath. It leaves the watering and the other planters alone, and dragging its outline changes nothing. That the press changes nothing, and that the release lays the layer that was outlined, are only tested. (design.stet, hand.stet)
- **Look changes nothing.** Pressing, moving or holding it leaves the garden as it was, and starts no layer. (hand.stet)
- **A copy is exact.** The planter gets its source's title, soils, method, places and Reuse, and no other planter's arrangement changes. A row's arrangement is packed for the notebook with nothing lost. (world.stet, packing.stet, results.stet)
- **Rearranging never copies or puts back water, plants or time.** After a stroke, a layer, a copy, a change of method or of Reuse, Undo or Redo, the clock, the barrel and the plants are as they were. So is the ration that's been used, unless it's settled up for a new method. Each cell keeps the water that fits, and the rest is drained. (world.stet)
- **Undo gives back the arrangements from before a change, and Redo the change.** That's proved of the list of changes, for one step back and one forward. Whatever changed nothing isn't a step, and a new change clears Redo. It's only tested that each of your changes is one step in that list, that Undo and Redo go the right way along it, and that they go through many. (steps.stet, world.stet)
- **Undo and Redo end any drag.** After either, no tool is pressed and no layer is being marked out. (world.stet)
- **No rearranging goes unnoticed.** A plant that lives on after its planter is rearranged, or with a second ration, is marked "Changed". A planter that's never rearranged isn't altered by a nanoliter when you paint, copy or undo. That pouring by hand earns the mark, and that a planter left alone never does, are only tested. (world.stet, history.stet)
- **A row keeps what its plant last lived with:** the arrangement, the ration and any "Changed" mark. It's "Unfinished" exactly when its plant isn't dead. (world.stet, report.stet, results.stet)
- **A save reads back as it was written,** with its experiment, arrangements and ration. That the page saves your own planters and reopens with them is only tested, and so is saving the notebook. (saves.stet)

### Where the proofs stop
Working out a minute of the garden is proved to end, and seeping and draining never to panic. The other proofs are about calls that return, so they don't rule out a panic elsewhere. Indexes and overflows that aren't proved safe are checked at run time. No proof covers the page's views, its handlers or the picture.

These are only tested:
- How fast water moves, and that finer soil pulls harder.
- When in a round a planter that's behind is made up, and how fast the ration lapses on By hand. A plain model checks those minute by minute.
- Where poured water lands, that it goes into the column that was chosen for it, and how much evaporates or is drunk.
- Which cells a stroke or a pot changes, where a dripper or a pot is first put, and which planter the pointer is over.
- That a season that's left to its timetable ends the same, to the nanoliter, at 1×, 4× and 12× and from 20 to 500 frames a second, and that the clock keeps to its speed.
- That the cards and the notebook show the figures that were worked out for them, that the verdict names the leaders, and that a season is written down once.
- That a card shows and hides the time when watering resumes, that P goes on at the last speed, and that shortcuts work in a menu.
- That painting or choosing a method leaves Reuse as it is, that the switch on a card shows it, and that older saves open with it off.
- That a notebook row names what its plant lived with, that the keys do what the pointer does, and that the page asks before an experiment replaces your planters.
- That an unmarked row gives the same healthy days and water again. Generated sessions check it to the nanoliter over a short time, and three short seasons in which dead planters are meddled with check whole rows. A whole season with Reuse on is repeated beside other neighbors, and the healthy days of another after a reload.
- Saving and reopening, with several tabs, full storage or damaged text, and the numbers that seasons get.
- That no control lies over the picture, and that the page fits a phone and works by touch. That a phone or a tablet opens with Look, and scrolls with it, is tested with Chromium's emulated touch.
- How roots grow, when a plant thirsts, drowns, recovers or dies, and that each experiment shows what it says it will.
- That a hollow's water is drawn as deep as it really is, under a pot as anywhere else. Generated hollows check that to within a cell or so, since the soil's outline is drawn rough.
- The rest of the page's text, and the picture. Tests read pixels for the soils, wet fronts, puddles, roots, leaves, fruit, barrel, pot, cans, hose, bowls, lamps, lens and a layer's outline. For motes, drips, vapor, flowers and fireflies they check only the shapes that are sent to be drawn. A butterfly's flight isn't tested.

## Limits
- The ration slider alters only water that's still to come, and nothing is made up or held back for it. So moving it midway can leave the planters with different amounts: a can that has poured keeps its three days at the old ration, while a drip goes on at the new one. Being ahead or behind is counted in days' ration, and not in milliliters.
- Full cells don't pass on pressure. So water never rises in a hollow from below: of two shafts joined at the bottom, one can stay full and the other empty.
- Soaked soil may stray from its table's speed, so long as the soils keep their order. A flooded bed of loam or sand passes a fifth of its table's rate, gravel three fifths, and clay half as much again.
- A planter and its mirror image can differ, by as much as 2.5 healthy days in trials with a pot in clay. So a narrow lead may be luck.
- An older tab's change can replace the planters that another tab saved, and emptying the notebook takes every other tab's finished season.
- What's saved stays in one browser, which has room for about a thousand seasons. If saving has failed, a phone may still close the tab without asking.

## Where the brief was silent
- A pot takes only as much of its ration as it has room for, and a dead plant isn't watered. The rest stays in that planter's share, and water that you pour by hand comes out of the same share.
- The soil starts bone dry, and each seedling's root ball is soaked from the barrel. Replanting brings dry soil and a full barrel.
- When a cell is filled with another material, the water that no longer fits counts as drained.
- A healthy day is one that a plant spends thriving: not thirsty, drowning, or still recovering from either.
- A season ends when its last plant dies. The garden, Reuse and the cards go on after that.
- A row in the notebook names each soil and way of watering that its plant lived with. A change doesn't count if it comes after that plant has died, or if the clock stays stopped until you replant. A season that lasts under a day isn't kept.
- Soils keep their title until they're changed. They're then "Your own mix", unless they're exactly what the experiment set out in that planter. A copy that changes only a title is still a change.
- A planter that's rearranged with the clock stopped, even at the start of a season and even if that's undone, is marked "Changed" once its plant lives on. Its seedling was already watered in, so replant for an unmarked row.
- A phone or a tablet is whatever the browser says has a coarse pointer as its main one. So a laptop with a touch screen opens with the Can, and so does a narrow window with a mouse.
- A layer keeps the soil that it was begun with. A copy, a change of method or a switch of Reuse in the middle of a drag is a step of its own.
- Seasons are numbered in the order that they were saved, so the numbers start again when the notebook is emptied. Emptying keeps the season that's on the bench, even if it's over, and any that ends while you're being asked.
- The planters and each season are saved separately, so if only one of them can't be read, the rest still open. A failed save is tried again every five seconds.
- This is a toy, and no guide to real soil. The curves are drawn by hand.

## The code
Everything is in site/src. Start with rules/flow.stet and rules/bed.stet.
- rules/ is the garden, which runs on the CPU and knows nothing of the page. Only proofs use its turns.stet.
- scene/ draws it. There are no images, since each shape is cut out by a shader.
- page/ has the controls, the cards and the saving, and world.stet joins the three.
- saves.stet has the types that the browser keeps. After changing one, run `stet accept`.

The page uses Stet's look, icons, dialog, tooltips, shortcuts, extra/undo and extra/data_table. It leaves out extra/zoomable, since a drag here paints and a close look is drawn afresh by the camera; tabs, since the view buttons have no panels; menus, since a copy has only two or three choices, which fit as buttons; and toasts, which would cover the cards that already give the news. It saves with plain `Storage`, since a slot can lose one of two tabs' seasons and follows the other tab's planters, and `storage.records` asks before leaving while any save is under way.
