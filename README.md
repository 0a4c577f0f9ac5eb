# All Hatch Together

A puzzle in a cutaway ant mound. Larvae grow faster in warmer chambers, and you have twelve turns of daylight to make them all hatch on the same one. There are ten numbered nests, and endless wild ones that can be shared by their addresses.

Click or drag a larva or a plug of soil, point at a marked spot to see the forecast, and click or let go to move. On a touch screen, tap once to look and again to move. Tab and Enter work too. Choose a turn's number to go back or forward, and move the listed moves earlier or later. When the forecast's rows line up, let the day run. Afterward, a chart shows where each larva gained or lost ground. Point at a line, or Tab to it, to see it alone. "Copy link" sends your plan to a friend.

It's written in Stet, whose pages are experimental and have been tried mostly in Chromium.

    stet run --watch    # serves the page, and needs Node 22.15 or later
    stet test           # runs the tests, some of them in Chromium
    stet test --scripts # also tests high contrast, and needs Python 3.10 or later
    stet prove          # proves the claims
    stet release        # writes the site to site/dist

## The rules

Each turn has four steps.

1. **You move.** Carry one larva through open tunnels to an empty chamber, shift one plug to any open tunnel, or wait.
2. **The sun advances.** It shines on the east door on turns 1–5, the top door on 4–9 and the west door on 8–12. It's 40° outside a sunlit door and 14° outside a shaded one, and the spring is always 6°.
3. **Heat seeps,** in whole degrees and only through open tunnels. One degree goes to a tunnel's cooler end for every full 4° between its ends. The doors and the spring are reached by tunnels like any others, so they can be plugged.
4. **Each larva grows once,** by its chamber's new temperature: 0 under 15°, 1 from 15°, 2 from 20° and 3 from 25°. It hatches at 24, and then stays where it is.

The day ends when all have hatched, or after turn 12.

Each nest has a **plan**, with at most one move for each turn, played or still to come.

- Making a move plays the coming turn, and replaces only that turn's move in the plan.
- The forecast follows the plan, with any move that you're pointing at in place of the coming turn's. The play button, N and "Let the day run" do exactly what it shows.
- Choosing a turn's number in the forecast, or in the diary, makes it the coming turn and keeps every move. That never ends the day, so a turn can be chosen only if both the forecast that's showing and the plan itself reach it.
- Undo forgets just the move of the turn that it takes back. Restart clears the plan.
- Earlier and Later swap a move's turn with the neighboring one, from the coming turn to turn 12, and Remove forgets the move. Editing never plays a turn. Editing or going to a turn empties your hand and pauses a running day.
- A planned move that the rules would refuse on its turn is blocked. The turn passes as a wait, also for the score, the charts and the diary. The move stays in the plan, and works again if a change clears its way.
- Hints ignore the plan. A hinted move or wait is forecast with only waits after it, and playing it, or letting the day run on it, drops the moves to come. A hint to undo replaces nothing.
- Pointing at another spot, by the mouse, a first tap or Tab, keeps a hint for when you point away or at its own spot. So does dragging what it picked up. Escape dismisses it, as does any other choice in the game, even one that's refused.

A plan can be sent as a **link**.

- "Copy link" copies the nest's full address with the plan at its end: every move on its turn, whether played, blocked or still to come, and nothing that's only hinted or pointed at. It's disabled while the plan has no moves, and pressing it changes nothing in the game. If the browser refuses to copy, a dialog shows the link, already selected.
- A link opens its nest at dawn, with all of its moves to come.
- If its plan is cut short, can't be read, or names a larva, chamber or tunnel that the nest lacks, none of it is used. The nest opens as its plain address would, and says so. The same goes for a link that names no nest.
- The prompt says where the plan came from, or that it couldn't be read. In a small or upright window a toast repeats that, for ten seconds or until you do something.
- Just looking at a link never costs you a game. If you have one in that nest, the link's plan replaces it only when you play a turn, go to another one, edit or restart. If you have none, the plan is saved at once.
- If the plan that's saved at that moment has a move, and isn't the link's, you're asked first. "Replace it" does what you chose, just as it was forecast. "Keep my game" opens yours at the nest's plain address, and Back finds the link again. Escape empties your hand, and leaves the link's plan at dawn and your game saved.
- The first such change also takes the plan off the address, so a reload brings back your game as you left it.

The brief left these open:

- Waiting is allowed, and doesn't count as a move. Undo and hints are free.
- A win within par earns three stars, and one within two more moves earns two. Par is the fewest moves that win from dawn, which in a wild nest is 1, 2 or 3. Stars aren't saved, so an old win's go by that par too.
- An address always opens the same nest, even an easy one, and a saved game opens at the same position.
- Whenever at most two more moves would win, on any turns, a hint follows a win with the fewest. A win that needs three or more may be missed, or forgotten when the nest is reloaded or opened again. So a hint to undo means only that there's no win in two.
- A hint to undo goes back to the latest turn from which at most two more moves would win, or that's on a longer win that the nurses know, whichever is later.
- A hint says "You'll need" if its plan has three moves or fewer, counting the one that it sets up. A longer plan needn't be the shortest, so its hint says "The nurses know a way with N more moves after that."
- Ground is measured against the brood's average, up to the first hatching. Growth past 24 doesn't count. Each larva's sentence tells of its greatest gain and its greatest loss, in the order that they happened. Of two that tie, it tells of the earlier.
- The browser keeps your best result and your latest game for each nest, so a nest opens with the plan and the coming turn that you left. A game that was saved with no plan, or with one that doesn't fit it, opens with nothing to come. Back and Forward show the game that a reload of that address would. Two tabs in one nest share one saved game, and the last to change it is kept. Records that can't be read count as empty.
- A dot in a chart has its larva's color, and its shape tells its chamber's warmth. Dots that coincide are fanned out sideways, or on the last turn go beside their names.
- With forced colors, as in Windows' contrast themes, a star that isn't earned is hollow. The picture and the charts keep their own colors.
- In your own game, Undo, Remove and Restart don't ask first, and there's no redo.
- The guard against double presses is on, so a finger's tap is ignored if it comes at once where a drag of the mouse has just ended.

## What's proved

These hold for any nest and any moves. The proofs cover the game's rules and figures. Passing your clicks, drags and keys on to the game is only tested, and so is everything that the page draws or puts into words. A proof rules out a crash or a hang only where it says so.

**Heat and growth** (rules/)

- Each door is sunlit on just the turns above, with 40° or 14° outside it.
- One degree crosses an open tunnel for every full 4° between its ends, and always toward the cooler one. Nothing crosses a plug.
- A chamber's temperature changes by just what crosses its own open tunnels, so a sealed chamber keeps its heat. No heat is made or lost inside the nest, and every chamber stays at a whole number from 6° to 40°.
- On each turn, a larva that hasn't hatched grows once, by the amount above for the chamber that it ends up in. More warmth never slows it.

**Moves** (rules/, spots.stet)

- The day is over exactly when all have hatched or turn 12 has been played. It's won exactly when every larva is mature and none was on an earlier turn.
- Until it's over, the moves in step 1 are all allowed, and no others are. So an unhatched larva can be carried to any empty chamber that open tunnels lead to, and never past a plug. Which reason is given for refusing a carry or a shift is only tested.
- A turn moves only the larva or the plug that was chosen, and no two larvae share a chamber.

**The plan and its forecast** (rules/plan.stet, game.stet)

- Each turn that's played or forecast makes its planned move if the rules allow it, and otherwise waits. So no plan makes a move that the rules forbid.
- The forecast follows the plan, with any move that you're pointing at in place of the coming turn's.
- With an empty hand, you can bring up the forecast of any allowed move, by choosing what to move and then where. Choosing a spot makes a move only if you were already pointing at it.
- Playing a turn leaves every temperature, plug and larva as was forecast, and the rest of the forecast as it was. So playing turn after turn ends in just the day that was forecast.
- Playing a turn replaces only that turn's move in the plan, unless it's a hint's move, which drops the later ones. Telling your own move from a hint's is only tested.
- A move in the plan that's being forecast is marked as blocked exactly if the forecast doesn't make it. The reason that's given is only tested.
- Going to a turn changes neither the plan nor how its day ends, and never ends or wins the day.
- Editing swaps two neighboring turns or removes one move, and changes no turn that's been played. Undo forgets only the move of the turn that it takes back, and Restart forgets them all.
- Nothing else that you do in a game changes its day or its plan. Opening a nest or a link puts another game in its place, which is only tested. So is the timer that lets the day run.
- Working out a forecast always ends, and never crashes.

**Links** (plan_code.stet, game.stet, puzzles/catalog.stet)

- Any plan that's written for a link reads back in the same nest as exactly that plan, at dawn. Its day goes just as it does for the sender.
- A nest's name in an address reads back as that nest. Putting the name and the plan into an address, and taking them out again, is only tested.
- A plan that's cut short anywhere is refused. So is any other text that isn't exactly how a plan is written, which is checked on every call by writing the plan out again.
- A plan is refused if any of its moves is found to name a larva, chamber or tunnel that the nest lacks. Finding those is only tested.
- Given the game that's saved for a nest, a link's plan is judged to cost you moves exactly if the saved plan has a move and isn't the link's. Fetching that game, asking, and acting on the answer are only tested.
- Reading a link's plan never crashes, whatever its text. It gives a game like any other, which makes no move that the rules forbid.

**The results** (results/plots.stet, results/standings.stet)

- The growth chart's figures are each larva's growth, up to 24, on every turn until it hatches. The lead chart's are its exact lead over the brood's average, until the first hatching. All are within their axes.
- "Gained ground" names a whole run of turns on which the larva stayed in one chamber and kept gaining, and no other such run gained more. It's left out only if the larva never gained. The same goes for "lost ground". Which run is named in a tie is only tested.

**Saved games and best results** (bookmark.stet, records.stet)

- Saving a game replaces the one that was saved for its nest, and changes no other nest's.
- A game's saved moves and plan are enough to bring it back, with that plan and the same coming turn. One that was saved with no plan has nothing to come.
- Only a win changes a best result, and only for its own nest. It counts the moves that were really made, and replaces the earlier best if they're fewer. It never removes a result, or makes one worse.
- The compiler checks that only three small functions write to the browser's storage. When they save, what they write and reading it back are only tested. So are the rules that looking at a link, Back and Forward never cost you a game.
- The storage itself can still lose things. What can't be read counts as empty, and if two tabs save within a few milliseconds, one save may be lost. So a win is saved again whenever it's on the screen, which is only tested.

**Hints and wild nests** (puzzles/, game.stet)

The first three of these are proved of the hint that the game gives. The next three are proved of the search behind it, and passing on the search's answer is only tested.

- A hint's move is allowed, and leads to a win in just as many moves as the hint counts. It becomes the move that's forecast, followed by waits, and asking changes neither the day nor the plan. That a hint stays while you point elsewhere is only tested.
- A hint to undo goes back to a turn from which there's a win, and never past one from which at most two more moves would win. Putting that turn into words is only tested.
- A game never forgets the wins behind its hints. While you're on one of those, or on the nest's own solution, the hint is a move, and counts no more than that win has left. Reloading or opening the nest again starts a game that has forgotten them.
- If waiting would win, the hint is to wait. If one or two more moves would, it counts the fewest that win, and never says to undo. That also holds after an undo or a reload.
- A hint to undo never goes back past a turn on a win that the search remembers, though a nearer win of three or more moves may be missed. Once you've undone as told, the next hint is a move.
- Following hints wins in no more moves than the first one counted, and from dawn that makes par. This and the rule above need the search to remember its wins, so a reload in between can break them where the win takes three or more moves.
- A wild nest can be won at its par, which is at most 3, and in no fewer moves.
- The search for a hint always ends, and so does digging a wild nest. Digging tries at most 200 drafts, and then falls back on wild-0's nest. When the first 100,000 wild nests were tried, none needed more than 35.

## What's checked as the page runs

- A link's changed game is never saved unless it has been through the check that asks first.
- Each wild nest is played through as it's dug, and is only offered if that wins in three moves.
- Each line of three or more moves that the search proposes is played through before a hint uses it. So are a nest's own solution and the three moves that a wild one was dug around, whenever the nest is opened.

## What's only tested

- Everything that the page draws, and how it hears the player. Page tests read back the thermometers, flows, forecast, stars and saved games.
- Whole games are played in all ten nests and three wild ones, by clicks, drags, taps, keys, hints, undo, reloading and letting the day run. The forecast on the screen is compared with each turn that follows, and its verdict with the outcome.
- The list of moves to come, its buttons and their focus, the forecast's heading and sunlit doors, and the ways to play or dismiss a hint. Random changes to a plan are also compared with a plain model.
- Copying a link by mouse, touch and keys, what the page says, and what a link does to the saved game and the address. A browser that refuses is faked. That its link is selected, and that Ctrl+C copies it, was only tried by hand.
- The question before a link replaces your game, from every control in the panel, every shortcut and every way of moving. "Replace it" is compared with the same steps in a browser that has nothing to lose.
- Back and Forward in Chromium, which are compared with a fresh tab at the same address.
- High contrast, emulated in Chromium: the stars and the sun's bars are read back from the pixels, and so are the panel's other marks.
- A link's message is in view in windows from 320 to 1700 pixels wide.
- What fits: four moves to come at 1366×768, "Copy link" in its row from 320 pixels up, and the chambers' names, the title and par on a phone. A longer list scrolls by itself, and on a phone it comes after the play buttons, so that they stay put.
- In the ten nests and those three wild ones, both charts, the sentences and the diary's figures are compared with a plain model.
- Lines that coincide are drawn side by side between turns. Tab reaches each line of a chart, and no line ends beside the name of one that stopped earlier.
- Each dot's shape matches the key, and no two dots are drawn in one place. Their colors were only looked at.
- Nothing is in hand while the day runs by itself.
- Each numbered nest can be won at par, and trying every shorter game finds no win.
- For a sample of seeds, digging a wild nest succeeds, and waiting alone doesn't win it. Three addresses still open the nests that they always have.
- The search finds some wins of three or more moves, and a hint has the right words for each length of plan.

No test listens to the sound, or times the page. Timed by hand in Chromium, the slowest nests that were found, such as wild-60671 and wild-492, take up to 0.5 seconds to give a move as a hint. The slowest hint to undo that was found takes 1.2 seconds, after eleven turns that were chosen to make the search long. Opening a wild nest makes much the same search as a hint at dawn. Another machine has taken two or three times as long.

## The code

| In site/src/ | |
|-|-|
| rules/ | The sun, heat, growth, a turn, a day, and a plan for one |
| puzzles/ | The mounds, the numbered and wild nests, and the search behind hints |
| game.stet, bookmark.stet, records.stet | A day with its plan and what's in hand, the saved games and the best results, as values with claims |
| plan_code.stet | A plan as a link spells it |
| session.stet, progress.stet | The vars that hold those, and what the browser keeps |
| scene/ | The picture, and the layer over it that takes clicks |
| panel/, results/ | The forecast, the moves to come, the controls, copying a link, the question about one and the help, and the charts afterward |

The page uses Stet's look, icons, dialog, tabs, toasts, tooltips, shortcuts and data table. A message belongs in the prompt beside the forecast, so toasts are only for "Link copied.", which mustn't replace a hint, and for a link's message where the prompt may be out of sight, or a finished game has none. It leaves out extra/undo, since a day already keeps every turn for the chart. The forecast isn't a data table because it's a timeline, whose rows end at different turns. The question about a link is an alert dialog and not `dialog.confirm`, which can't tell Escape from "Keep my game". The moves to come aren't an extra/sortable list, since that reorders rows, and a move has to be able to go to a turn that has no row.
