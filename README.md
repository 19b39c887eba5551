# Where the Watering Goes

Three glass planters, three tomato plants and one barrel of rain. Watch water wick sideways through loam, creep through clay, perch above gravel, and reach the roots or miss them. Each planter has eight liters for the season, and the one that keeps its plant healthy longest wins.

It's written in Stet, and needs a browser that has WebGPU.

    stet run     # serves it at http://127.0.0.1:8080
    stet prove   # proves the rules below
    stet test    # runs the tests, some of them in Chromium

## What you can do
- Choose one of five experiments, such as whether gravel really helps a pot to drain.
- Paint with clay, loam, sand or gravel, or dig a hollow, even while the water is moving.
- Have each planter watered by can, slow drip or buried clay pot, set the daily ration, and pour by hand.
- Point at soil to read its wetness and suction, look closely at a planter, or see the soil as a root does.
- Replant to give your own arrangement a whole season, and compare seasons in the notebook.

A day takes 24 seconds, or 2 at top speed. Press `?` for the keys. Nothing is saved when the page closes.

## The rules
A planter is 36 by 34 cells, and water is counted in whole nanoliters. Air and terracotta are materials like the soils, so puddles and the clay pot follow the same rule of flow. Perched water has no rule of its own either.

These are proved, whatever the gardener does:
- **Every drop is accounted for.** Water stored, drained, evaporated and drunk adds up exactly to what left the barrel. The barrel is never overdrawn, and no planter gets more than its third. (garden.stet, bed.stet)
- **No cell holds more than its pore space,** or less than nothing. (soil.stet)
- **Flow follows gravity and suction together.** Between two neighboring cells, water moves only toward lower head, which is height less suction. It never moves so much that it would have to run back, since each flow is checked and halved until that holds. It does move if the heads differ by over 0.2 mm, there's room, and the soil can carry a nanoliter in a step. (flow.stet, bed.stet)
- **Wetter soil never pulls harder** than the same soil does when it's drier. (soil.stet)
- **Rounding doesn't upset the books.** The whole milliliters that are worked out for the barrel's card add up to the 24 liters. (ledger.stet)

The proofs don't say that the code never panics. These are only tested:
- How fast water moves, that every pair of neighbors takes its turn, and that finer soil pulls harder.
- Where poured water lands, how much evaporates or is drunk, and that each loss is entered under the right heading.
- That the can, the drip and the pot are due the same water, and that planters arranged alike turn out alike.
- How roots grow, how plants thirst, drown and recover, and that each experiment shows what it says it will.
- The page's text and the picture. Tests read pixels for the soils, wet fronts, puddles, roots, leaves, fruit, barrel, pot, cans, hose, bowls, lamps and lens. For motes, drips, vapor, flowers and fireflies they check only the shapes that are sent to be drawn. A butterfly's flight isn't tested.

## Where the brief was silent
- A pot takes only as much of its ration as it has room for, and a dead plant isn't watered. The rest stays in that planter's share, and water that you pour by hand comes out of the same share.
- The soil starts bone dry, and each seedling's root ball is soaked from the barrel. Replanting brings dry soil and a full barrel.
- When a cell is filled with another material, the water that no longer fits counts as drained.
- A healthy day is one that a plant spends thriving: not thirsty, drowning, or still recovering from either.
- This is a toy, and no guide to real soil. The curves are drawn by hand, full cells pass on no pressure, and the halving above makes very wet soil slower than its table says.

## The code
Everything is in site/src. Start with rules/flow.stet and rules/bed.stet.
- rules/ is the garden, which runs on the CPU and knows nothing of the page.
- scene/ draws it. There are no images, since each shape is cut out by a shader.
- page/ has the controls and the cards, and world.stet joins the three.

The page uses Stet's look, icons, dialog, tooltips, shortcuts and extra/data_table. It leaves out extra/zoomable, since a drag here paints and a close look is drawn afresh by the camera; tabs, since the view buttons have no panels; and toasts, which would cover the cards that already give the news.
