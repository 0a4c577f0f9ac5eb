# Reviews

## 2027-01-08, at e88b6a0

**No bug was found.**

Tried on the built page in Chromium:

- 63 random games in numbered and wild nests, by mouse, drag, touch and keys, with edits, jumps, undo, hints, links and reloads. About 2,100 screens were compared with a separate model, for the heat, forecast, blocked moves, score and sentences. So were 84 hints' counts. Three screens differed, all for the reason in question 4.
- About 40 altered addresses, with huge and signed numbers, broken escapes, extra parameters, and the first and last wild seeds. Wild-1 to wild-400 were each opened and asked for a hint.
- Copying during a hint or a running day, a clipboard that refuses or is missing, storage that's full or blocked, two tabs, Back, double clicks, and windows from 320 pixels wide.

### For the owner to decide

Worst first. None of these breaks a rule in SPEC.md or README.md, though 4 bends one.

1. **Should stepping through a friend's link replace your own game without a warning?** Make two moves in nest 10, and open `?nest=10&plan=c0.2-c2.0-c1.3-s11.14-w-w-w-w-w-w-w-w-end`. Choose turn 8 to see how it ends, or even turn 1, which changes nothing on the board. Your saved game is gone. Restart, which looks like the way to turn the link down, loses both plans. The page never says that you had a game there.
2. **Should a hint say to undo far more than is needed?** In nest 6, go to turn 6, shift the plug from the top door to the east door, and wait on turn 7. The hint is "They know one if you undo 7 turns." Undo just one, and it's "Plug the west door, and then let the day run.", which wins at par. Whoever obeys the first hint loses their moves, since there's no redo.
3. **Is 1.3 seconds too long for the slowest nest?** An earlier ticket asked for under a second. On the review's machine, a release build took 1.4 seconds to open wild-60671, and 1.2 to 1.3 for each hint at dawn. README.md gives 0.4, but the commit that said so is just as slow here. None of wild-1 to wild-400 took over 0.8.
4. **Should Escape dismiss a hint while a tooltip is showing?** Rest the mouse on a nest's number, and press H and Escape. The hint stays until a second Escape.
5. **Should a link that's cut before the word "plan" say so?** `?nest=10&pla` opens nest 10 with no message, and so the friend may take their own saved plan for the sender's.

These gaps were accepted in an earlier ticket, and are still as README.md describes them.

- A hint can miss a win in three, and so cost a star. In wild-1, wait twice and follow the hints, and they take four moves. `?nest=wild-1&plan=w-w-w-s6.14-c0.8-w-w-c4.0-w-w-w-w-end` takes three. A reload between hints made them no worse in 96 positions.
- With two tabs in nest 4, a wait in one replaces the move that was made in the other.
- One unreadable entry in the records takes away every nest's stars, with no message.

### Slips that the proofs allow

Each of these was planted in a copy, and all 211 claims were still proved.

- `Game.hint` starts a new adviser each time, and so forgets the wins behind its earlier hints. All 165 tests passed too.
- `Game.is_on_hint` is true of any move that's aimed at, so that making a move drops the rest of the plan.
- `Game.aim_at` dismisses the hint.
- `Nest.knows` allows one larva, chamber or tunnel too many, so that a link which names it is accepted.

## 2027-01-08, at afa6be2

**One small bug was found.** This review looked where the one above didn't.

Tried on a release build in Chromium:

- About 3,400 random actions in 28 sessions, with keys and Back in the middle of a drag or a running day, two fingers at once, and cancelled touches. Nothing panicked, and a reload after each session brought back the same game.
- Both charts of 91 random games, read back from the drawing and compared with the diary. They all agreed, and no dot or name hid another.
- Games and stars that two older builds had saved (740b0fc and 5b363d0), opened in this one. All that those builds kept came back.
- Switching between finished nests with each report open, shortcuts behind the help, keys held down, double taps, the focus and scroll on a link's first edit, and the notes that the sound starts.
- Where a click lands in all four mounds, phones on their side, tablets, and high contrast.

### Bug

1. **In high contrast, stars that weren't earned look just like those that were.** Turn on forced colors, which is what Windows' contrast themes do. I emulated it in Chromium, both light and dark. Open `?nest=wild-13&plan=s6.1-s1.0-w-s0.2-w-w-w-w-w-w-w-w-end`, and let the day run.
   - It should show two stars, since README.md gives two for three moves against par 2. It does so in ordinary colors.
   - It shows three identical, filled stars. Each numbered nest in the row also shows three, though none has been played, so the player can't tell which are won. The stars' label for screen readers is right.

### For the owner to decide

Worst first.

1. **Should Back bring up an older game, which then replaces the newer one?** In nest 10, carry Pip to the West porch. In the same tab, enter the site's address again, and carry Bea to the Attic and Moss to the Hall. Press Back, and the page has "1 move". Wait a turn, and the other two moves are gone for good. This is the gap that was accepted for two tabs, but it takes only one, and README.md doesn't say so.
2. **Should just looking at a link make the site forget which nest you were in?** Dig a wild nest and play a turn. Open a link to a nest where you have no game, touch nothing, and then open the site's own address. It opens the link's nest, which looking at a plain address doesn't cause. The wild game is still saved, but the page lists no wild nests, so only its number or the browser's history leads back to it.
3. **Should a bad link's message be on a small phone's first screen?** At 375×667, open `?nest=10&plan=c0.2`. "That link's plan couldn't be read." is below the screen's foot, so the nest seems to have opened as it was sent. It's the same at 390×664, and at 844×390 even in nest 1.
4. **Should a double tap on "Next nest" play turns in that nest?** On a touch screen of 360×740 or 390×844, win nest 10, and tap "Next nest" twice, 0.2 seconds apart. The second tap lands on "Go to turn 11", so wild-1 opens ten turns in, with "Hatching began too soon.", and is saved that way. A mouse's double click is ignored there.
5. **Should holding H down ask for a hint over and over?** Thirty presses, which is a second of a key's repeating, kept the page busy for 4 seconds in nest 10, and for 35 in wild-60671.
