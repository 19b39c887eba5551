# Where the Watering Goes

This page lets you try out soils and ways of watering on three tomato plants in glass planters. You can watch water wick sideways through loam, creep through clay, perch above gravel, and reach the roots or miss them. Each planter has eight liters from one barrel of rain, and the one that keeps its plant healthy longest wins. It's a toy, and no guide to real soil, since its curves are drawn by hand.

## Run it
It's written in Stet, and needs a browser that has WebGPU.

    stet run     # serves the page at http://127.0.0.1:8080
    stet prove   # proves the claims
    stet test    # runs the tests, some of them in Chromium

## Compare a season
This example asks which way of watering does best on very little water.

1. Press Pause, and choose "Can, drip or pot" from the menu of five experiments.
2. On the barrel's card, slide the ration down to 100 mL a day.
3. Press Replant, and then 12×. Leave the planters alone for about a minute.

When the last plant dies, the notebook opens and says "Planter 2 did best, with 7.1 healthy days." Its rows have these figures, with the water in milliliters.

| Watering | Healthy days | Drunk | Stored | Evaporated | Drained |
|-|-|-|-|-|-|
| Can | 2.4 | 600 | 256 | 512 | 0 |
| Drip | 7.1 | 1,900 | 101 | 526 | 0 |
| Clay pot | 0.7 | 79 | 638 | 30 | 0 |

Now close the notebook, change the ration or a planter, and press Replant. The new season's rows appear above these.

## The controls
- The tools pour by hand, place a dripper or a pot, paint with clay, loam, sand or gravel, and dig. They work even while the water is moving.
- Point at soil to read its wetness and suction. You can also see one planter close up, or see the soil as a root does.
- Each planter's card chooses its watering, switches its Reuse and copies another planter.
- A day takes 24 seconds, or 2 at top speed. P stops the clock, and goes on at the last speed that was running.
- Without a mouse, Tab to the picture, move the tool with the arrow keys and hold Space to use it. Press `?` for the other keys. They also work while a menu has the focus, except in the middle of typing an option's name.
- With the Look tool (9), a finger that rests on the soil reads it, and a swipe scrolls the page. Look is in hand at first if the browser's main pointer is coarse, as on a phone or a tablet. Otherwise the Can is, even in a narrow window or on a laptop with a touch screen.

## The rules
A rule that's **proved** holds whatever the gardener does, and the modules that are named have its claims. A rule that's **only tested** has been tried on examples.

No proof covers the page's views, its handlers or the picture. So the controls above are only tested, and so is whether the page passes on what you chose, and shows the figures that were worked out. Working out a minute of the garden is proved to end, and seeping and draining never to panic. The other proofs are about calls that return, so they don't rule out a panic. Indexes and overflows that aren't proved safe are checked at run time.

### Water and soil
A planter is 36 by 34 cells, and water is counted in whole nanoliters. Air and terracotta are materials like the soils, so puddles, the clay pot and perched water all come from one rule of flow.

These rules are **proved** (garden, bed, flow, turns, soil, surface, plant, planter, app):
- Water stored, drained, evaporated and drunk adds up exactly to what's gone from the barrel. Neither the barrel nor a planter's *share*, which is a third of it, is ever overdrawn.
- No cell holds more than its pore space, or less than nothing. Wetter soil never pulls harder than the same soil does when it's drier.
- Between two neighboring cells, water moves only toward lower head, which is height less suction. It never moves so much that it would have to run back, since each flow is checked and halved until that holds. It does move if the heads differ by over 0.2 mm, there's room, and the soil can carry a nanoliter in a minute.
- Each minute, every pair of neighbors trades that flow exactly once, and seeping changes nothing else. It never lifts a cell's head above the highest in the bed, or drops one below the lowest.
- The column that's chosen for poured water is never higher than the one where it landed, or beyond ground that stands out of the puddle.
- Soil loses water in only four ways, each under its own heading. The bottom row drains where its suction is under 1.5 cm. The air takes from puddles and the top centimeter of ground. A plant drinks from the cells that its roots are in. A cell that's filled with another material keeps the water that fits, and the rest counts as drained.

It's **only tested** that finer soil pulls harder, and that poured water goes into the chosen column. So is where it lands, how much a soil can carry, and how much evaporates or is drunk.

### Plants and seasons
A healthy day is one that a plant spends thriving: not thirsty, drowning, or still recovering from either.

These rules are **proved** (plant, planter, garden, orders):
- Healthy time is counted ten minutes at a time, whenever a plant is thriving at the end of those minutes. It never exceeds the season's time and never goes down, and nothing about a dead plant ever changes.
- Each minute leaves a planter just as it would if the other two weren't there. Painting one, pouring on it, changing its watering or switching its Reuse leaves the other two as they were.
- A card's figures come from its own planter. Losses are rounded down to a milliliter, and stored water is within 3 mL. Each of the barrel's four figures is the sum of the planters', and with what's left they add up to the 24 liters. (ledger, report)

These are **only tested**:
- A season starts with a full barrel and bone-dry soil, and each seedling's root ball is soaked from the barrel. It ends when its last plant dies, though the garden and the cards go on.
- The clock keeps to its speed. A season that's left alone ends the same, to the nanoliter, at every speed and from 20 to 500 frames a second.
- Tests also check how roots grow, when a plant thirsts, drowns, recovers or dies, and that each experiment shows what it says it will.

### The ration
Every planter has the same daily ration, which its *method* delivers by a timetable: can, drip, clay pot, or none on By hand. The ration is settled up in *rounds* of three days, which start at 07:00 on days 1, 4, 7 and so on.

These rules are **proved** (watering, planter, garden, orders):
- With the slider left alone, a planter gets at most three days' ration in a round, however often its method changes. If it's never on By hand and takes all that's due, it gets exactly that. Every season and every round starts with nobody ahead or behind.
- A planter whose method never changes is due just what its timetable gives each minute, wherever the slider goes.
- The timetable gives a planter no more than it's due, and a dead plant nothing. A living plant's can or drip gives all that's due, unless its share has run out or water stands to the rim somewhere in its planter. What isn't given stays in the share.
- Water that you pour by hand comes out of the same share, and doesn't count toward the ration.
- When its method changes, by any means, a planter is ahead only for as long as the ration water that it really got would last at a drip's pace. That time is kept to within twenty millionths of a minute at each minute, never falls behind the clock, and is rounded up to a minute at the change.
- A planter that's ahead gets nothing until its new timetable has caught up. The time that's given for watering to resume is when water is next due, and no earlier than the next 07:00 if an empty share is waiting for Reuse.

These are **only tested**, and a plain model checks the amounts minute by minute:
- A planter that's behind is made up straight away, at its new method's pace. On By hand the ration lapses at a drip's pace, once anything that was had in advance has run out.
- A pot takes only as much as it has room for.
- Water that lapsed, that an empty share couldn't give, or that a full pot or a brimming planter turned down isn't made up. After a change of method, though, the ration for the rest of the round still comes.
- While a planter is ahead, no can or drop is drawn, and its card says when watering resumes. The card leaves that out on By hand, for a dead plant, or once the share has run out with nothing to come back by Reuse.

### Reuse
These rules are **proved** (planter, garden, orders, app):
- While a planter's Reuse is on, all that's in its bowl goes back into its own share at 07:00 each morning, just before that minute's watering. That's so however the water got there, and whether the plant is alive or dead. At any other time, or with it off, nothing goes back.
- That water no longer counts as drained, or as gone from the barrel. The soil, the plant and the ration are left alone.
- The switch itself moves no water, and it's off in every experiment as that's set out.

These are **only tested**:
- If the share had run out, watering starts again by the timetable. The water can also be poured by hand.
- Painting or choosing a method leaves the switch as it is.

### Arranging a planter
A planter's *arrangement* is its soils with their title, its method, its dripper's and pot's places, and its Reuse switch. A change to any of those, even to the title alone, rearranges it.

These rules are **proved** (design, hand, planter, orders, edits, packing):
- Rearranging never copies or puts back water, plants or time, even by Undo or Redo. The clock, the barrel and the plants stay as they were, and so does the ration that's been used, unless it's settled up for a new method. A planter that's never rearranged isn't altered by a nanoliter when you paint, copy or undo.
- Replant keeps every cell's material, each method, each place and each Reuse switch.
- Choosing a method from the menu moves neither the dripper's place nor the pot's, and placing one never moves the other.
- Given its soil and its two depths, a layer fills just the cells between them from wall to wall, and any hollow beneath. It leaves the watering and the other planters alone, and dragging its outline changes nothing.
- A planter can copy either other planter or any row of the notebook. It gets that arrangement exactly, and no other planter's changes.
- Undo gives back the arrangements from before an *edit*, and Redo gives back the edit. That's proved of the list of edits, for one back and one forward. Whatever changed nothing isn't an edit, and a new one clears Redo.
- Undo or Redo ends any drag, even when there's nothing to undo or redo.
- Pressing, moving or holding Look changes nothing in the garden, and starts no layer.

These are **only tested**:
- With Layer on (L), the four soil tools lay a layer in the planter where you pressed, with the soil that it was begun with. It runs from the depth of the press to that of the release, each to the nearest centimeter below the usual ground line, from 0 to 30. Nothing changes until you release, and a buried pot stays. Escape, equal depths or an interrupted touch lays nothing.
- Undo and Redo (Ctrl+Z and Ctrl+Shift+Z, or Cmd) go through the last 100 edits. A whole stroke is one edit, and so is a layer, a dripper's drag or burying a pot. A copy, a choice of method or a switch of Reuse is an edit of its own, even in the middle of a drag. Replant keeps the edits, and choosing an experiment or reloading clears them.
- A dripper or a pot that's chosen from the menu goes where that planter last had it, or else as near as it can to the experiment's own place. Choosing an experiment forgets those places. A dragged dripper keeps to the planter where it was pressed.
- Soils keep their title until they're changed. They're then "Your own mix", unless they're exactly what the experiment set out in that planter.
- A copy leaves the daily ration as it is.
- The page asks before an experiment replaces planters that you've rearranged.
- Tests also check which cells a stroke or a pot changes, and which planter the pointer is over.

### The notebook
The notebook has a row for each planter in each season.

These rules are **proved** (world, orders, history, outcome, results):
- A row has its own planter's figures, rounded as a card's are. They're taken in the minute when its plant dies, and nothing in that season changes the row afterwards, though the card goes on. A row is marked "Unfinished" exactly when its plant hadn't died.
- A row keeps the arrangement and the ration that its plant last lived with, or the present ones if no time has passed.
- It's marked "Changed" if its plant lived with two rations, or lived on after its planter was rearranged. That includes a change with the clock stopped, even at the start of a season and even if it's undone. The seedling was already watered in, so replant for an unmarked row.
- The leaders are exactly the planters with the most healthy days, to a tenth of a day.

These are **only tested**:
- A plant that lives on after you pour on it is marked "Changed" too, and one that's left alone never is.
- A row names each soil and each method that its plant lived with, and "Reuse" if it lived with that at all. A change doesn't count if the clock stays stopped until you replant.
- An unmarked row that's copied to any planter, replanted and left alone at its ration gives exactly the same healthy days and water, even after a reload. Generated sessions check that to the nanoliter over a short time, and a few whole seasons check the rows.
- The verdict names the leaders.

### Saving
It's **proved** that the saved experiment, arrangements and ration read back as they were written (saves).

These are **only tested**:
- The browser keeps those and the notebook, and the page reopens with a fresh season, as after Replant.
- A season is saved once: when its last plant dies, or when Replant or another experiment cuts it short after a day or more. A shorter one is dropped, and so is one that's still under way when you leave.
- Seasons are numbered in the order that they were saved, so the numbers start again when the notebook is emptied. Emptying asks first. It keeps the season that's on the bench, even if it's over, and any that ends while you're being asked.
- Open tabs share the notebook, and none changes another's planters. The one that last changed its experiment, an arrangement or the ration decides what reopens.
- If saving fails, the page says so and tries again every five seconds. Only then does it ask before you leave.
- The planters and each season are saved separately. One that can't be read is as it would be on a first visit, and the rest still open.
- What an older version saved stays as it is. It has Reuse off if there was no switch then, and a row's water may be from the end of its season.

### The page and the picture
These are **only tested**:
- No control lies over the picture, and the keys do what the pointer does. The page fits a phone and works by touch, as Chromium emulates it.
- A hollow's water is drawn as deep as it really is, under a pot as anywhere else. Generated hollows check that to within a cell or so, since the soil's outline is drawn rough.
- Tests read the page's text, and pixels for the soils, wet fronts, puddles, roots, leaves, fruit, barrel, pot, cans, hose, bowls, lamps, lens and a layer's outline. For motes, drips, vapor, flowers and fireflies they check only the shapes that are sent to be drawn. A butterfly's flight isn't tested.

## Limits
- The slider alters only water that's still to come, since being ahead or behind is counted in days' ration and not in milliliters. So moving it midway can leave the planters with different amounts: a can that has poured keeps its three days at the old ration, while a drip goes on at the new one.
- Full cells don't pass on pressure, so water never rises in a hollow from below. Of two shafts that are joined at the bottom, one can stay full and the other empty.
- Soaked soil may stray from its table's speed, so long as the soils keep their order. A flooded bed of loam or sand passes a fifth of its table's rate, gravel three fifths, and clay half as much again.
- A planter and its mirror image can differ, by as much as 2.5 healthy days in trials with a pot in clay. So a narrow lead may be luck.
- The clock shows only the hour, so Reuse that's turned on while it reads 07:00 has usually missed that morning.
- Cards have no numbers, and don't always stand under their planters.
- A stroke can run on into a planter that's out of view.
- Passing Clay pot with the arrow keys in a card's menu buries a pot and lifts it, which can drain some water.
- "Empty the notebook" does nothing while "Replace your planters?" is unanswered beneath it.
- An older tab's change can replace the planters that another tab saved, and emptying the notebook takes every other tab's finished season.
- What's saved stays in one browser, which has room for about a thousand seasons. If saving has failed, a phone may still close the tab without asking.

## The code
Everything is in site/src. Start with rules/flow.stet and rules/bed.stet.
- rules/ is the garden, which runs on the CPU and knows nothing of the page. A *step* there is a minute. Only proofs use its turns.stet and watering/fairness.stet.
- scene/ draws the garden. There are no images, since each shape is cut out by a shader.
- page/ has the controls, the cards and the saving.
- world.stet joins those three, and orders.stet has what each order or gesture does.
- saves.stet has the types that the browser keeps. After changing one, run `stet accept`.
- A module's own tests are beside it. tests/ has a file for each rule that spans several modules, and tests/helpers/ has what the tests share.

The page uses Stet's look, icons, dialog, tooltips, shortcuts, extra/undo and extra/data_table. It leaves out these parts:
- extra/zoomable, since a drag here paints, and a close-up is drawn afresh by the camera.
- tabs, since the view buttons have no panels.
- menus, since a copy has only two or three choices, which fit as buttons.
- toasts, which would cover the cards that already give the news.
- a storage slot, which can lose one of two tabs' seasons and follows the other tab's planters, and `storage.records`, which asks before leaving while any save is under way. The page saves with plain `Storage`.
