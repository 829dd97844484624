# Reviews

## 2027-01-08, at 3c8eb41

One bug was found. All of this was tried on the built site, in headless Chromium.

### Bug: at some window sizes, a click on the pond plays a different cell

- **Input:** in a window whose page area is 1024 by 820, start pond 1 between friends, with no head start. Click cell 35, where suggestion A is marked, and then cell 22, where its arrow points. Cells are numbered from 0, row by row from the top left.
- **Right answer:** the scoop 35→22, which leaves Gold 51 and Violet 68. README.md says that a scoop is made by picking a cell and then one next door, and that's what happens at 1024 by 819 and 1024 by 821.
- **What it did:** it played and saved the scoop 91→92, in another part of the pond, and the score stayed at 59 to 59. Clicking 50 and then 51 played 113→120. Clicking or tapping Violet's beetle in cell 65 said "That's a channel, with no mud left to lift." The right arrow moved the cursor down. The pond looks as usual, but each press lands a quarter turn away.
- **How often:** clicks also missed at 960 by 756, 1200 by 996 and 1280 by 1076. Each of those windows is 204 pixels wider than it's tall. So it's rare, but the pond can't be played there, even after a reload.

### For the owner to decide

- **A head start can be named and do nothing.** Pond 91 with Gold's head start says "Gold's head start", and begins 58 to 58, just as it does with none. This is README.md's open question. By its figures, 3,984 ponds give less than the ticket's three doorsteps, and 627 begin level. The dialog proposes a pond at random, so a beginner can get one of those without being told. Should the dialog say so, or propose only ponds where the head start gives a lead?
- **Without its worker, the page took 35 seconds to name the costliest turns,** against 1 or 2 with it. The answers were the same. README.md names this gap. Is that wait acceptable?

### What was tried, and held

- **The rules, against a separate model.** Five whole games were played by mouse and touch, in ponds 91, 112, 777, 4242 and 9999, with every rival and each head start. The scores, the best suggestions, the rivals' choices, and all 120 turns' gains and nets agreed. On 20 turns, so did the best move's net, against trying every reply to every move. The costliest turns matched the turns' own figures.
- **Doing it twice.** Double clicks on ten buttons at five window sizes, shortcuts while a dialog is open, and stepping quickly through a game.
- **Changing earlier turns.** Undo and "Play on from here", with another tab changing the game while the question was open.
- **Tabs.** Two tabs waiting on one computer's move, a frozen tab, and one that's returned to by Back. Each caught up.
- **Saves.** Empty, cut short, deeply nested, and with a bad pond or head start. Each gave the warning and was set aside, and later ones are kept as `game.unread.2` and so on. Full storage gave a warning too.
- **Input and layout.** Fifteen odd pond numbers, a drag that leaves the pond, a window too short to draw in, and the freeze, looking back and the dialog at 390 by 700 and 844 by 390.

No other browser, real phone or browser crash was tried.
