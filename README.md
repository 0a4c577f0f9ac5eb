# All Hatch Together

A puzzle in a cutaway ant mound. Larvae grow faster in warmer chambers, and you have twelve turns of daylight to make them all hatch on the same one. There are ten numbered nests, and endless wild ones that can be shared by their addresses.

Click or drag a larva or a plug of soil, point at a marked spot to see the forecast, and click or let go to move. On a touch screen, tap once to look and again to move. Tab and Enter work too. When the forecast's rows line up, let the day run. Afterward, a chart shows where each larva gained or lost ground.

It's written in Stet, whose pages are experimental and have been tried mostly in Chromium.

    stet run --watch    # serves the page, and needs Node 22.15 or later
    stet test           # runs the tests, some of them in Chromium
    stet prove          # proves the claims
    stet release        # writes the site to site/dist

## The rules

Each turn has four steps.

1. **You move.** Carry one larva through open tunnels to an empty chamber, shift one plug to any open tunnel, or wait.
2. **The sun advances.** It shines on the east door on turns 1–5, the top door on 4–9 and the west door on 8–12. It's 40° outside a sunlit door and 14° outside a shaded one, and the spring is always 6°.
3. **Heat seeps,** in whole degrees and only through open tunnels. One degree goes to a tunnel's cooler end for every full 4° between its ends. The doors and the spring are reached by tunnels like any others, so they can be plugged.
4. **Each larva grows once,** by its chamber's new temperature: 0 under 15°, 1 from 15°, 2 from 20° and 3 from 25°. It hatches at 24, and then stays where it is.

The day ends when all have hatched, or after turn 12. The forecast shows the rest of the day if you make the move that you're pointing at and then wait, and that's exactly what happens if you do.

The brief left these open:

- Waiting is allowed, and doesn't count as a move. Undo and hints are free.
- A win within par earns three stars, and one within two more moves earns two. A numbered nest's par is the least possible, while a wild nest's may be beaten.
- Ground is measured against the brood's average, up to the first hatching. Growth past 24 doesn't count.
- The browser keeps your best result for each nest, and the one game that you last moved in.

## What's proved

These hold for any nest and any moves, provided that the call returns. The claims are in site/src/rules/.

- A chamber's temperature changes by just what crosses its own open tunnels, so a sealed chamber keeps its heat. No heat is made or lost inside the nest, and every chamber stays at a whole number from 6° to 40°. How much crosses an open tunnel, and which way, is only tested.
- On each turn, a larva that hasn't hatched grows once, by the amount above for the chamber that it ends up in. More warmth never slows it.
- A turn moves only the larva or the plug that was chosen, and no two larvae share a chamber. A route that's found for a carry uses only open tunnels. Finding one whenever there is one, and which moves are refused, are only tested.
- After a move and any number of waits, every temperature, plug and larva is as that move's forecast had it.
- A day counts as won exactly when every larva is mature and none was on an earlier turn.

## What's only tested

- Everything that the page draws and does. Page tests read back the thermometers, flows, forecast, charts, stars and saved games. One plays random moves through all ten nests, and compares the forecast on the screen with what follows.
- Each numbered nest can be won at par, and trying every shorter game finds no win. A sample of wild nests can be won, and each is also checked as it's made.
- Following the hints wins. A line of play is checked against the rules before it's offered, but the search can miss a win, and then it tells you how far to undo.

No test listens to the sound.

## The code

| In site/src/ | |
|-|-|
| rules/ | The sun, heat, growth, a turn, and a day with its forecast |
| puzzles/ | The mounds, the numbered and wild nests, and the search behind hints |
| session.stet, progress.stet | The game being played, and what the browser keeps |
| scene/ | The picture, and the layer over it that takes clicks |
| panel/, results/ | The forecast, the controls and the help, and the charts afterward |

The page uses Stet's look, icons, dialog, tabs, tooltips, shortcuts and data table. It leaves out extra/undo, since a day already keeps every turn for the chart, and toasts, since a message belongs in the prompt beside the forecast. The forecast isn't a data table because it's a timeline, whose rows end at different turns.
