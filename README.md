# All Hatch Together

This is a puzzle in a cutaway ant mound. Larvae grow faster in warmer chambers, and you have twelve turns of daylight to make them all hatch on the same one. There are ten numbered nests, and endless wild ones that can be shared by their addresses.

It's a web page written in Stet, whose pages are experimental and have been tried mostly in Chromium.

## Your first game

Run `stet run --watch`, which needs Node 22.15 or later, and open http://127.0.0.1:8080/?nest=1.

1. Click Pip, the larva in the West porch.
2. Point at the Attic. The forecast says "All hatch together on turn 5!"
3. Click the Attic to carry Pip there.
4. Press "Let the day run", and see "All 3 hatched together on turn 5!"

## Finding your way around

- Your **hand** holds the larva or the plug of soil that you've picked up, and the spots where it can go are marked. Click one, or drag there, to move. On a touch screen, tap once to look and again to move. Tab and Enter work too.
- The **forecast** has a row for each larva, which shows its growth on each turn and when it will hatch. Your moves to come are listed under it.
- The **prompt** is the line of text above the play button. It says what you can do next, or why a move was refused.
- The **nurses** are the ants who carry things for you and give you hints.
- When the day is over, the **results** take the forecast's place. Two charts and a sentence about each larva show where it gained or lost ground. The **diary**, under "Turn by turn", lists each turn's move and growth.

## The rules

### A turn

1. **You move.** Carry one larva through open tunnels to an empty chamber, shift one plug to any open tunnel, or wait.
2. **The sun advances.** It shines on the east door on turns 1–5, the top door on 4–9 and the west door on 8–12. It's 40° outside a sunlit door and 14° outside a shaded one, and the spring is always 6°.
3. **Heat seeps,** in whole degrees and only through open tunnels. One degree goes to a tunnel's cooler end for every full 4° between its ends. The doors and the spring are reached by tunnels like any others, so they can be plugged.
4. **Each larva grows once,** by its chamber's new temperature: 0 under 15°, 1 from 15°, 2 from 20° and 3 from 25°. It hatches at 24, and then stays where it is.

The day ends when all have hatched, or after turn 12. You win if they all hatched on the same turn.

### Stars

- Par is the fewest moves that win from dawn, which in a wild nest is 1, 2 or 3.
- A win within par earns three stars, one within two more moves earns two, and any other earns one.
- Waiting doesn't count as a move, and Undo and hints are free.

### The plan

Each nest has a plan, with at most one move for each turn, played or still to come.

- Making a move plays the coming turn, and replaces only that turn's move in the plan.
- The forecast follows the plan, with any move that you're pointing at in place of the coming turn's. The play button, the N key and "Let the day run" do exactly what it shows.
- Choosing a turn's number, in the forecast or the diary, makes it the coming turn and keeps every move. That never ends the day, so you can choose a turn only if both the forecast that's showing and the plan itself reach it.
- Earlier and Later swap a move's turn with the neighboring one, from the coming turn to turn 12, and Remove forgets the move. Editing never plays a turn.
- Editing or going to a turn empties your hand and pauses a running day.
- Undo forgets just the move of the turn that it takes back, and Restart clears the plan. In your own game, Undo, Remove and Restart don't ask first, and there's no redo.
- A planned move that the rules would refuse on its turn is blocked. The turn passes as a wait, also for the score, the charts and the diary. The move stays in the plan, and works again if a change clears its way.

### Hints

- Hints ignore the plan. A hinted move or wait is forecast with only waits after it. Playing it, or letting the day run on it, drops your moves to come.
- If you point at another spot, by the mouse, a first tap or Tab, the hint comes back when you point away or at its own spot. Dragging what it picked up keeps it too. Escape dismisses it, as does any other choice in the game, even one that's refused.
- Whenever at most two more moves would win, on any turns, a hint follows a win with the fewest. A win that needs three or more may be missed, so a hint to undo means only that there's no win in two.
- A hint to undo replaces nothing. It goes back to the latest turn from which at most two more moves would win, or that's on a longer win that the nurses know, whichever is later.
- Reloading, or opening the nest again, makes the nurses forget the wins of three or more moves that they've found. That can happen just after you've undone as told, and the next hint may then be to undo again.
- A hint says "You'll need" if its win takes three moves or fewer, counting the one that it sets up. A longer win needn't be the shortest, so its hint says "The nurses know a way with N more moves after that."

### The results

- Ground is measured against the brood's average, up to the first hatching. Growth past 24 doesn't count.
- Each larva's sentence tells of its greatest gain and its greatest loss, in the order that they happened. Of two that tie, it tells of the earlier.
- Point at a line in a chart, or Tab to it, to see it alone.
- A dot has its larva's color, and its shape tells its chamber's warmth. Dots that coincide are fanned out sideways, or on the last turn go beside their names.

### Saving

- An address always opens the same nest, even an easy one.
- The browser keeps your latest game in each nest, so the nest opens at the same position, with the plan and the coming turn that you left. A game that was saved with no plan, or with one that doesn't fit it, opens with nothing to come.
- It also keeps your best result in each nest. Stars aren't saved, so an old win's go by today's par.
- Back and Forward show the game that a reload of that address would.
- Two tabs in one nest share one saved game, and the last to change it is kept. If two tabs save within a few milliseconds, one save may be lost, so a win is saved again whenever it's on the screen.
- Anything saved that can't be read counts as empty.

### Links

- "Copy link" copies the nest's full address with your plan at its end. That has every move on its turn, whether played, blocked or still to come, and nothing that's only hinted or pointed at.
- The button is disabled while the plan has no moves, and pressing it changes nothing in the game. If the browser refuses to copy, a dialog shows the link, already selected.
- A link opens its nest at dawn, with all of its moves to come.
- If its plan is cut short, can't be read, or names a larva, chamber or tunnel that the nest lacks, none of it is used. The nest opens as its plain address would. The same goes for a link that names no nest.
- The prompt says that the plan came from a link, or that it couldn't be read. In a small or upright window a toast repeats that, for ten seconds or until you do something. A finished game has no prompt, so it gets a toast in any window, for the full ten seconds.
- Just looking at a link never costs you a game. If you have none in that nest, the link's plan is saved at once. If you have one, the plan replaces it only when you play a turn, go to another one, edit or restart.
- You're asked first if the plan that's saved at that moment has a move, and isn't the link's. "Replace it" does what you chose, just as it was forecast. "Keep my game" opens yours at the nest's plain address, and Back finds the link again. Escape empties your hand, and leaves the link's plan at dawn and your game saved.
- The first change takes the plan off the address, so a reload brings back your game as you left it.

### Screens and pointers

- With forced colors, as in Windows' contrast themes, a star that isn't earned is hollow. The picture and the charts keep their own colors.
- A finger's tap is ignored as a double press if it comes at once where a drag of the mouse has just ended.

## What's proved

These hold for any nest and any moves. They're about the game's rules and figures, and not about the page that shows them. A proof rules out a crash or a hang only where it says so.

**Heat and growth** (rules/)

- Each door is sunlit on just the turns above, and heat crosses each open tunnel by just the rule above. Nothing crosses a plug.
- A chamber's temperature changes by just what crosses its own open tunnels, so a sealed chamber keeps its heat. No heat is made or lost inside the nest, and every chamber stays at a whole number from 6° to 40°.
- Each larva grows by just the rule above, in the chamber that it ends up in. More warmth never slows it.

**Moves** (rules/, spots.stet)

- The day ends, and is won, exactly as the rules say. Until then, every move that the rules describe is allowed, and no other is. No larva is carried past a plug.
- A turn moves only the larva or the plug that was chosen, and no two larvae share a chamber.

**The plan and its forecast** (rules/plan.stet, game.stet)

- Each turn that's played or forecast makes its planned move if the rules allow it, and otherwise waits. A move in the plan that's being forecast is marked as blocked exactly if the forecast doesn't make it.
- The forecast follows the plan, with any move that you're pointing at in place of the coming turn's. Working it out always ends, and never crashes.
- Playing a turn leaves every temperature, plug and larva as was forecast, and the rest of the forecast as it was. So playing turn after turn ends in just the day that was forecast.
- Playing a turn replaces only that turn's move in the plan, unless it's the hinted move, which drops the later ones.
- With an empty hand, you can bring up the forecast of any allowed move, by choosing what to move and then where. Choosing a spot confirms a move only if you were already pointing at it.
- Going to a turn changes neither the plan nor how its day ends, and never ends or wins the day.
- Editing, Undo and Restart change the plan just as the rules say, and editing changes no turn that's been played. Nothing else that you do within a game changes its day or its plan.

**The game's hints** (game.stet)

- A hint's move is allowed, and leads to a win in just as many moves as the hint counts. It becomes the move that's forecast, followed by waits, and asking changes neither the day nor the plan.
- A hint to undo goes back to a turn from which there's a win, and never past one from which at most two more moves would win.
- A game never forgets the wins behind its hints, for as long as it stays open. While you're on one of those, or on the nest's own solution, the hint is a move, and counts no more than that win has left.

**The search behind hints** (puzzles/)

- If waiting would win, the search says to wait. If one or two more moves would, it counts the fewest that win, and never says to undo. That also holds after an undo or a reload.
- It always ends, and never goes back past a turn on a win that it remembers.
- While the nest stays open, it gives a move once you've undone as told. Following it wins in no more moves than it first counted, and from dawn that makes par.

**Wild nests** (puzzles/wild.stet)

- A wild nest can be won at its par, which is at most 3, and in no fewer moves.
- Digging one always ends. It tries at most 200 drafts, and then falls back on wild-0's nest.

**The results** (results/plots.stet, results/standings.stet)

- The growth chart's figures are each larva's growth, up to 24, on every turn until it hatches. The other chart's are its exact lead over the brood's average, until the first hatching. All are within their axes.
- "Gained ground" names a whole run of turns on which the larva stayed in one chamber and kept gaining, and no other such run gained more. It's left out only if the larva never gained. The same goes for "lost ground".

**Saving** (bookmark.stet, records.stet, game.stet, app.stet)

- Saving a game replaces the one that was saved for its nest, and changes no other nest's.
- A saved game comes back with the same plan and the same coming turn. One that was saved with no plan has nothing to come.
- Only a win changes a best result, and only for its own nest. It counts the moves that were really made, and replaces the earlier best if they're fewer. No result is ever removed or made worse.
- Only three small functions write to the browser's storage. Only a change, a running day or opening a link saves a game, and the controls can make a change only through the code that asks about links.

**Links** (plan_code.stet, game.stet, puzzles/catalog.stet)

- Any plan that's written for a link reads back in the same nest as exactly that plan, at dawn. Its day goes just as it does for the sender. A nest's name reads back as that nest.
- A plan that's cut short anywhere is refused, and so is one with a move that's found to name something that the nest lacks.
- Given the game that's saved for a nest, a link's plan is judged to cost you moves exactly if the saved plan has a move and isn't the link's.
- Reading a link's plan never crashes, whatever its text. It gives a game like any other, which makes no move that the rules forbid.

## What's checked as the page runs

- A link's plan is written out again after it's read, and is refused unless the text is exactly the same.
- Each wild nest is played through as it's dug, and is only offered if that wins in three moves.
- Each line of three or more moves that the search proposes is played through before a hint uses it. So are a nest's own solution and the three moves that a wild one was dug around, whenever the nest is opened.

## What's only tested

Everything that the page draws or puts into words is only tested. So is passing your clicks, drags, taps and keys on to the game. The tests play whole games in all ten nests and three wild ones, in every way that the page offers, and compare each forecast on the screen with what follows. They also cover these:

- **Moves and the plan.** Tests check the reason that's given for a refused or blocked move, the forecast's heading and sunlit doors, the list of moves to come and its focus, and the timer that lets the day run, during which nothing is in hand. Random changes to a plan are compared with a plain model.
- **Hints.** Tests check that the game passes on the search's answer, that a hint has the right words, and that it stays or goes when it should. They also see the search find some wins of three or more moves.
- **Nests.** Each numbered nest can be won at par, and trying every shorter game finds no win. For a sample of seeds, digging a wild nest succeeds, and waiting alone doesn't win it. Three addresses still open the nests that they always have.
- **The results.** In those thirteen nests, both charts, the sentences and the diary's figures are compared with a plain model. Tests also check which run is named in a tie, each dot's shape and place, and that Tab reaches each line. Lines that coincide are drawn side by side, and none ends beside the name of one that stopped earlier.
- **Saving.** Tests check when the page saves, what it writes and what it reads back, including older versions' saves and a win that another tab saved over. Back and Forward are compared with a fresh tab at the same address, and never cost you a game.
- **Links.** Tests check opening a nest or a link, putting a name and a plan into an address and taking them out again, and finding the moves that name what a nest lacks. They copy a link by mouse, touch and keys, and fake a browser that refuses.
- **The question about a link.** Tests check that looking at a link costs no game, and that the question goes by what's saved now. They try every control in the panel, every shortcut and every way of moving, and compare "Replace it" with the same steps in a browser that has nothing to lose.
- **What fits.** Four moves to come fit at 1366×768, and "Copy link" fits in its row from 320 pixels up. A phone shows the chambers' names, the title and par. A link's message is in view in windows from 320 to 1700 pixels wide. A longer list of moves scrolls by itself, and on a phone it comes after the play buttons, so that they stay put.
- **High contrast.** It's emulated in Chromium, and the stars, the sun's bars and the panel's other marks are read back from the pixels.

## What's only been tried by hand

- No test listens to the sound, reads the dots' colors, or sees that a link which wasn't copied is selected, ready for Ctrl+C.
- When the first 100,000 wild nests were dug, none needed more than 35 drafts.
- In Chromium, the slowest nests that were found, such as wild-60671 and wild-492, take up to 0.5 seconds to give a move as a hint, and opening a wild nest makes much the same search. The slowest hint to undo that was found takes 1.2 seconds. Another machine has taken two or three times as long.

## The code

    stet test           # runs the tests, some of them in Chromium
    stet test --scripts # also tests high contrast, and needs Python 3.10 or later
    stet prove          # proves the claims
    stet release        # writes the site to site/dist

| In site/src/ | What it has |
|-|-|
| rules/ | The sun, heat, growth, a turn, a day, and a plan for one |
| puzzles/ | The mounds, the numbered and wild nests, and the search behind hints |
| game.stet, hand.stet | A day with its plan and what's in hand, as a value with claims |
| session.stet, remark.stet | The game that's open, and what the prompt says about your last step |
| changes.stet | The one way to change that game, which asks first if it's a link's |
| address.stet, plan_code.stet, navigation.stet | How an address and its plan are spelled, and opening what they ask for |
| saved_game.stet, bookmark.stet, records.stet, progress.stet | The saved games and the best results, and keeping them in the browser |
| scene/ | The picture, and the layer over it that takes clicks |
| panel/, results/ | The forecast, the controls and the dialogs, and the charts afterward |
| testing/ | The steps, readings and sample games that the page tests share |

In the code, a `turn` is always the number that the page shows, and dawn is turn 0.

The page uses Stet's look, icons, dialog, tabs, toasts, tooltips, shortcuts and data table. A message belongs in the prompt, so toasts are only for a link's message and for "Link copied.", which mustn't replace a hint. Some parts were left out:

- extra/undo isn't needed, since a day already keeps every turn for the charts.
- The forecast isn't a data table, because it's a timeline whose rows end at different turns.
- The question about a link isn't `dialog.confirm`, which can't tell Escape from "Keep my game".
- The moves to come aren't an extra/sortable list. That reorders rows, and a move has to be able to go to a turn that has no row.
