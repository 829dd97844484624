# Reviews

## 2027-01-08, at 3c8eb41

One bug was found. All of this was tried on the built site, in headless Chromium.

### Bug: at some window sizes, a click on the pond plays a different cell

- **Input:** in a window whose page area is 1024 by 820, start pond 1 between friends, with no head start. Click cell 35, where suggestion A is marked, and then cell 22, where its arrow points. Cells are numbered from 0, row by row from the top left.
- **Right answer:** the scoop 35→22, which leaves Gold 51 and Violet 68. README.md says that a scoop is made by picking a cell and then one next door, and that's what happens at 1024 by 819 and 1024 by 821.
- **What it did:** it played and saved the scoop 91→92, in another part of the pond, and the score stayed at 59 to 59. Clicking 50 and then 51 played 113→120. Clicking or tapping Violet's beetle in cell 65 said "That's a channel, with no mud left to lift." The right arrow moved the cursor down. The pond looks as usual, but each press lands a quarter turn away.
- **How often:** clicks also missed at 960 by 756, 1200 by 996 and 1280 by 1076. Each of those windows is 204 pixels wider than it's tall. So it's rare, but the pond can't be played there, even after a reload.

### For the owner to decide

- **A head start can be named and do nothing.** Pond 91 with Gold's head start says "Gold's head start", and begins 58 to 58, just as it does with none. This is README.md's open question. By its figures, 3,984 ponds give less than the ticket's three doorsteps, and 627 begin level. The dialog proposes a pond at random, so a beginner can get one of those without being told. Should the dialog say so, or propose only ponds where the head start gives a lead?
- **Without its worker, the page took 35 seconds to name the costliest turns,** against 1 or 2 with it. The answers were the same. README.md names this gap. Is that wait acceptable?

### What was tried, and held

- **The rules, against a separate model.** Five whole games were played by mouse and touch, in ponds 91, 112, 777, 4242 and 9999, with every rival and each head start. The scores, the best suggestions, the rivals' choices, and all 120 turns' gains and nets agreed. On 20 turns, so did the best move's net, against trying every reply to every move. The costliest turns matched the turns' own figures.
- **Doing it twice.** Double clicks on ten buttons at five window sizes, shortcuts while a dialog is open, and stepping quickly through a game.
- **Changing earlier turns.** Undo and "Play on from here", with another tab changing the game while the question was open.
- **Tabs.** Two tabs waiting on one computer's move, a frozen tab, and one that's returned to by Back. Each caught up.
- **Saves.** Empty, cut short, deeply nested, and with a bad pond or head start. Each gave the warning and was set aside, and later ones are kept as `game.unread.2` and so on. Full storage gave a warning too.
- **Input and layout.** Fifteen odd pond numbers, a drag that leaves the pond, a window too short to draw in, and the freeze, looking back and the dialog at 390 by 700 and 844 by 390.

No other browser, real phone or browser crash was tried.

## 2027-01-08, a second review, at f7f6f34

One new bug was found. The code hasn't changed since the review above, so its bug is still open. All of this was tried on the built site, in headless Chromium.

### Bug: after the browser restarts its graphics, the pond stays blank

- **Input:** at 1280 by 800, start pond 1 between friends, play the scoop 35→22, and let the ripple end. Then have the browser restart its graphics process, which the DevTools protocol's `Browser.crashGpuProcess` does. The tab lives on, and the canvas gets `contextlost` and then `contextrestored`.
- **Right answer:** the pond is drawn again, since the browser has given the canvas back and the game is still going.
- **What it did:** the water, the mud, the beetles and the marks all vanished, and were still gone a minute later. There was no message, and the page still said "Your turn, Gold. Pick a beetle to swim, or one of your cells to dig." Clicks on the empty area, at cells 57 and 58, played and saved a swim that couldn't be seen. That move, Undo and a new game each left it blank. A reload or resizing the window brought it back, and no move was lost.
- **How often:** in all four tries, with an accelerated canvas and without. The restart was forced here. A player would meet one when a graphics driver resets, or a phone takes back the browser's graphics memory.

### For the owner to decide

- **Once the save is erased, opening a second tab loses the game.** With 20 turns played in pond 7, the site's storage was cleared, and the game went on, as README.md says. Then the page was opened in a second tab, and nothing was pressed. Within 4 seconds the Digger had opened pond 1 there, and the first tab had changed to that game, with no warning and no way back. Should the open game win?
- **On a small phone held sideways, the pond is hard to see.** At 568 by 320 it stands on end, and is 574 pixels tall, so it can never be seen whole. Looking back at 640 by 280, "2 turns to the freeze" takes four lines, and a cell is 5 pixels wide. README.md promises only 844 by 390 and 390 by 700. Do the smaller sizes matter?

### What was tried, and held

- **Odd games, against a separate model.** Six whole games between friends were played by mouse. They included a draw, a rout of 104 cells for each team, one with the beetles crowded in the middle, and one at random. All 144 turns' suggested gains, forecasts, scores and saves agreed, and so did the verdicts and the scoop of the game's gain. On 24 turns, so did the net, the best net and how much was missed.
- **Walled-in beetles.** One with banks all round could climb each of the six. One in a pocket of two cells could swim only to the other, as README.md says.
- **Storage that the browser blocks.** The page warned, and moves, Undo, the switch and a new game all worked.
- **Input.** Escape after the focused button is disabled, a capital U, Ctrl+U, answering "Play on from here" by keyboard, the right and middle buttons, a swipe or a pinch from a cell where a move could end, and turning the phone between two taps.
- **Screens.** At 19 sizes from 320 by 256 to 2560 by 1300, every button could be reached, and the chart picked the right turn. Also screen scales of 110%, 125% and 150%, a 24-pixel default font, and forced colors. Those hide the legend's swatches and the bar under the score, but the game can still be read.
- **Load.** On one core, the Schemer replied in 1.7 seconds while a turn was being judged, and a whole game was judged in 3. After 144 looks back, the page had one worker and a heap of under 4 MB.

No other browser or real phone was tried.
