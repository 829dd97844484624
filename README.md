# Beetles Raise the Banks

A game for two teams of diving beetles, drawn on a canvas. Every cell of the pond belongs to the team that could swim there soonest. Each turn swims one beetle or moves one scoop of mud, and the borders sweep across the water. After 24 turns the pond freezes, and the team with more cells wins.

It's written in Stet, whose pages are experimental, and has only been tried in Chromium. It needs Node 22.15 or later, and the page tests need Chromium.

    stet run --watch    # serves it at http://127.0.0.1:8080
    stet prove          # proves the claims
    stet test           # runs the tests, and with --scripts those in test/ too
    stet release        # writes the site to site/dist

## Playing

You're Gold. Violet is one of three computer rivals, or a friend at the same screen. There are 9,999 numbered ponds.

- **Swim:** pick one of your beetles, and then where it goes.
- **Scoop:** pick one of your cells, and then a cell next door to pile its mud on.
- Click twice, drag, or use the arrow keys and Enter. Each choice shows what it adds to your lead, and pointing at one shows the cells that would change hands. On a phone, tap twice, since a swipe up or down scrolls the page.
- In any window, a press picks the cell that's drawn under it, and the arrow keys go the way that they point, whether the pond lies wide or stands on end.
- Point at a cell to see both teams' quickest routes to it.
- On your turn the page tries every scoop, and suggests up to three with the largest effects. If a swim gains more than the first of them, it's suggested too, after them. When no scoop gains anything, the best swim is suggested as A, if it gains something. Each also shows what the best reply gains. A switch turns them all off.
- The two cells of the last scoop have a dashed outline while they settle.
- Point at a bar of the chart, or Tab to it and use the arrow keys, to read the lead after that turn.
- If the browser restarts its graphics, the picture returns by itself within a second of their being back. The game, a half-made move and the turn on show stay as they were.
- The new-game dialog says when it will replace a game under way, which is one that has a move and hasn't frozen. It asks nothing more.

These window sizes are promised, at the browser's usual text size:

- **Any from 568 to 932 wide and 280 to 430 tall,** which is a phone held sideways. The pond lies wide. It, the score and the prompt fit without scrolling, and so do the buttons for looking back. A cell is at least 16 pixels wide, or 12 while looking back, and the countdown and the neutral count take two lines at most. All else may scroll, but can be reached. In the shortest, the prompt alone gives the verdict, beside "Play again".
- **390 by 700 and 1280 by 800.** The score, the whole pond, the prompt and the buttons for looking back fit without scrolling.
- In the new-game dialog, the head start's lead, the warning, Cancel and "Dive in" stay in sight, even if the choices scroll.

The game is saved in the browser, and tabs share it.

- A tab that has missed another's moves catches up at its next move or Undo, and drops that one. A new game replaces whatever is saved.
- Opening a tab never replaces a game that's open in another tab that's awake. If the save is erased or spoiled, the open game goes on, and is saved again as soon as its tab finds out. A tab that opens meanwhile tells it, and opens on that game without waiting for a move. They use the key `game.lost` for that.
- A tab that was asleep throughout can't know what happened. The new tab then starts pond 1, and the sleeper may catch up with that and lose its game.
- If two open tabs have different games when the save is lost, each keeps its own until a person changes either.
- If the page opens on a save that's garbled or has an illegal move, and no other tab puts it right within a second, it says so and starts pond 1. The save is kept in the browser's storage as `game.unread`.
- A browser that crashes can lose the last moves. The owner accepts that limit.

## A head start

The new-game dialog gives a head start to Gold, Violet or neither, with any rival, and opens on the current game's choice. A beetle's *doorstep* is the next cell in its row, toward the other team's end.

- The game begins with each of that team's three doorsteps one scoop lower than the numbered pond has it, and each of the other team's one scoop higher.
- A doorstep that's already a channel has no scoop to give, so it stays as it is, and so does its twin, half a turn away. Of the 9,999 ponds, 3,325 have one such pair and 615 have two. In 44, such as pond 91, all three are channels, and a head start changes nothing.
- Once a head start and a valid pond are chosen, the dialog gives the lead that the game will begin with, as in "Gold begins 23 ahead." In the 627 ponds that begin level, it says "This head start gives no lead in pond 91." Every pond can still be chosen.
- It takes no turn, nothing is settling, and Undo can't take it back. Violet still opens, and there are still 24 turns.
- The score and the chart's words show the lead that it gives, and turn 1's gain is counted from there.
- It's saved with the game, and named beside the pond's number. A game keeps it through Undo, looking back, "Play on from here", a reload and other tabs.
- With no head start, every pond, save and rival is as it was before there were any. Older saves have none.

## Looking back

A move's *gain* is what it adds to its team's lead. Its *net* is its gain less the most that any legal reply gains, and turn 24 has no reply. A turn's *best move* has the highest net. Ties go to the larger gain, and then always the same way. A turn *missed* the best net less its own.

- Press a played turn on the chart, or use Enter or Space there, to see the pond and the score just before that move, with no ice, not even the rim that grows during a game. Earlier and Later step through the played turns. "Back to the game", Escape or a reload returns.
- The move that was played is marked P. If the turn missed anything, the best move is marked B. Press either in the list to preview it, with its best reply marked R, and press it again to see both. The best move is shown only for turns already played.
- Pointing at a cell shows that position's routes. There are no suggestions, moves or Undo.
- The computer still moves, and the view stays put. It returns to the game if a new game or another tab changes the pond, the rival, the head start, or any move up to and including that turn's.
- Judging never holds up the page or the computer. The turn on show is judged first, and until then the page says so.
- At the freeze, the page names each team's costliest turn, which missed the most (the earliest if equal), or says that it missed nothing. Pressing that, or the scoop of the game, looks back there.
- "Play on from here" is offered on a person's turns. It asks first, saying how many turns will go, and then drops that turn and all later ones. If that number changes while it's asking, it asks afresh. It treats other tabs as Undo does. Nothing else about looking back changes the game or its save.

## The rules that it keeps

### Proved

These hold for every pond and every move. They're about the game's rules, and the next part says where they stop. The claims are in the files that are named, under site/src.

The pond:

- **Mud is moved in whole scoops, and never created.** A scoop takes one from a cell to a cell that touches it, and a swim moves none. The pond always holds 123 (pond.stet, grid.stet).
- **Travel times are the true cheapest.** The route that's given for a cell takes just that cell's time, and no route is quicker (travel.stet, routes.stet, territory.stet).
- **A cell belongs to the team that can get there sooner, and a tie leaves it neutral.** The score counts each cell once (territory.stet).
- **No beetle can be buried.** No move changes the mud in a beetle's cell, and two beetles never share one. A beetle always has somewhere to swim, unless other beetles fill every cell around it (pond.stet).
- **A head start only moves mud between doorsteps.** One scoop goes from each of that team's doorsteps to the matching one of the other team's. A pair stays as it is if there's no scoop to lift, no room to pile it, or a beetle or the shore in the way. So a head start may change nothing (pond.stet).

The game:

- **A move is allowed exactly when the rules say so,** as they're given under "Where the brief was silent". Nobody moves out of turn or moves the other team's beetles, and no swim goes more than three cells (pond.stet, game.stet).
- **A team always has a move until the freeze,** even in a corner (crowding.stet, game.stet).
- **The game ends after 24 turns, and the team with more cells wins** (game.stet).
- **Playing a save's moves again gives the same game,** from its own pond and head start. A save that isn't garbled is refused only if it has an illegal move. Going back to an earlier turn, as Undo and looking back do, is never refused (game.stet, setup.stet).
- **The lead that's worked out for a head start is the one that its game has before the first move** (setup.stet). That the dialog shows it, and starts that same game, is only tested.
- **"Play on from here" drops turns only after a yes in a dialog** (app.stet). Which turns go, and the number that the dialog gives, are only tested.

The rivals and the suggestions:

- **A rival measures a move by the cells that actually change hands,** and always plays one of the twelve legal moves that gain the most. No move gains more than the Digger's. None of the twelve does better against the best reply than the Schemer's (search.stet, opponent.stet).
- **Every suggestion is legal, gains something, and gains what it says.** If any move gains something, one that gains the most is listed (search.stet).
- **The suggested scoops are the best there are, with the best first.** No two share a cell. A scoop that gains something is left out only if it shares a cell with one that's as good, or the list is full of ones that are. The best swim comes last, exactly when it gains something and beats every scoop (search.stet).

Looking back:

- **A move's gain, best reply and net are what really playing them gives.** No legal reply gains more than the best, and only turn 24 has none (judgment.stet).
- **No legal move has a higher net than the one that's called best,** and none with the same net gains more. No reply can leave the best move with less than its net (judgment.stet).
- **A team's costliest turn is the one of its own that missed the most,** or the earliest if several did. It has none exactly when it missed nothing (judgment.stet). How much a turn missed is proved never to be negative. That it's the best net less the turn's own is only tested.
- **The chart's turns are the game's own,** and no scoop gained more than the scoop of the game (story.stet).

Finding a route, the best scoops, the best swim or a rival's move always finishes, and never panics, which is Stet's word for stopping with an error. The same goes for playing a list of moves again, and for judging a turn in the worker.

### Where the proofs stop

- They don't cover the page, apart from the question before "Play on from here". Which cell a click or a key picks, which game the page hands to the rules, what it shows, and what it saves are only tested. That includes keeping a head start, and counting from it.
- They take as given where each cell lies, and the four costs of 1, 3, 9 and 18 seconds, though they do prove that more mud is slower.
- They take a numbered pond as it comes, and rely on Stet's own libraries.

### Checked as it runs

- A move is checked again as it's made, so a slip in the page can't make an illegal one. A person's would be ignored, and the computer's would panic.
- Resuming a game, which Undo and looking back do too, keeps every move that it's given. If a slip gave it an illegal one, it would panic and leave the save alone.

### Only tested

- The pond's shape, and what each depth costs.
- That each of the 9,999 ponds can be made, is the same for both teams, and hasn't changed, since a save holds only its number.
- That in each of them, with either head start, a pair of doorsteps is left out only for being channels, and the team with the head start doesn't begin behind. In 627 ponds it begins level.
- That a game with no head start is saved as it was before there were any, and that such a save opens.
- That the Dabbler uses all of its dozen moves, that each rival outscores the one below it in a short match, and that the page gives each rival its own skill.
- All that the page shows and does. Page tests read back the score, the lists and the chart, and from the canvas each cell's mud, the water's owner, the beetles, a preview's cells, which way each arrow points, and the letters and numbers on the tags. They read those from the pixels (reading.tests). That works with DejaVu Sans and Liberation Sans, but an unusual system font could confuse them.
- The promised window sizes. Sideways phones are tried at 32 sizes, which include the four extremes.
- That the picture is the same, pixel for pixel, two frames after the browser's graphics are back, or after any of its canvases is wiped (test/graphics.mjs).
- The mouse, touch and keys, how far Undo goes back, reloads, several tabs, and saves that are erased, damaged or can't be written. That includes a tab that's too busy to answer a new one (test/tabs.mjs). A browser has no lock on its storage, so if two tabs save within a few milliseconds, one move can still be lost.
- That looking back shows the right turn's position and judgment, returns to the game when it should, and leaves the game and its save alone.
- That the turn on show is judged first, and that the page judges it the same, a piece at a time, if the worker fails or takes over 3 seconds. A whole game takes about 2 seconds in the worker, and about 30 that way. The owner accepts that wait.
- That the computer makes the same move on the page itself, if its worker fails or takes over 3 seconds. The tests fake the worker for that.

## Where the brief was silent

- A cell holds 0 to 3 scoops. It takes 1 second to enter a channel, 3 for open water, 9 for a bank and 18 for a high bank. Beetles don't block each other's routes.
- A swim lasts up to 3 seconds, which is too short for a bank. A beetle that's walled in by banks and beetles may climb any bank next door. One in a pocket of two or more open cells can't climb, and isn't buried, since it can still swim.
- A team digs only in its own cells, and may pile on anyone's.
- The two cells of a scoop can't be dug or piled on in the next turn. Otherwise the best reply is often just to put it back.
- Violet opens. The last move is an advantage, so against the computer it's yours. Equal territories are a draw.

## The code

In site/src, rules/ is the game, and has no vars or views. picture/ draws on the canvas, and views/ has the markup. The state is in play.stet (the game, and which turn is on show), hand.stet (a move that's half made), advice.stet (the suggestions) and lookback.stet (the judgments). alarm.stet tells other tabs of a lost save, thinker.stet runs the computer's search in a worker, and judge.stet weighs and judges moves in one.

The page uses Stet's look, dialog, shortcuts, toasts and list_keys. It leaves widgets/tooltips on the chart, where each bar would need its own stop for Tab. It also leaves extra/undo, whose history lasts only until a reload. Here the saved game is its list of moves, so Undo plays a shorter list.
