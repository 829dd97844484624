# Beetles Raise the Banks

This is a game for two teams of diving beetles, played on a web page. Every cell of the pond belongs to the team that could swim there soonest. You move your beetles, dig fast channels and pile up slow banks, and the borders sweep across the water until the pond freezes.

## Run it, and make a first move

You need Stet, and Node 22.15 or later. Run this in the project's folder, and open http://127.0.0.1:8080.

    stet run --watch

1. On your first visit, you're Gold in pond 1, and a computer rival called the Digger is Violet. Wait a moment while it opens. The score is then Gold 51 and Violet 68.
2. Under "Small scoops, large effects", point at suggestion A. The pond marks the cells that would change hands, and the prompt below it says "With this scoop: Gold 51 → 59, Violet 68 → 59."
3. On the pond, click the cell that's marked A, and then the cell that its arrow points to. You've moved a scoop of mud, and it's 59 each.
4. The Digger answers with a swim, and it's 51 to 68 again. Play on, or press Undo and try something else.

## The rules

**The pond** has 123 cells, and each team has three beetles. There are 9,999 numbered ponds, and each is the same for both teams. A cell holds from 0 to 3 scoops of mud, and more mud is slower.

| Scoops | The cell is | Swimming into it takes |
|-|-|-|
| 0 | a channel | 1 second |
| 1 | open water | 3 seconds |
| 2 | a bank | 9 seconds |
| 3 | a high bank | 18 seconds |

**A cell belongs to** the team whose beetle could get there soonest, and a tie leaves it neutral. Beetles don't block each other's routes.

**Violet opens,** and the teams take turns. A turn is either a swim or a scoop.

- **A swim** takes one of your beetles to a free cell that it can reach in 3 seconds, which is too short for a bank. A beetle that's walled in by banks and beetles may climb any bank next door. One in a pocket of two or more open cells can't climb, since it can still swim.
- **A scoop** lifts one scoop of mud from a cell of yours, and piles it on a cell next door, which may be anyone's. Neither cell may have a beetle in it. The two cells then *settle* for a turn, inside a dashed outline, and can't be dug or piled on. Otherwise the best reply would often be to put the mud back.

**After 24 turns the pond freezes.** The team with more cells wins, and equal territories are a draw. The last move is an advantage, so against the computer it's yours.

**A head start** can be given to Gold, Violet or neither. A beetle's *doorstep* is the next cell in its row, toward the other team's end. Before the first turn, a scoop goes from each of that team's three doorsteps to its twin, half a turn around the pond. That takes no turn, leaves nothing settling, and can't be undone. A doorstep that's a channel has no scoop to give, so it and its twin stay as they are. Of all the ponds, 3,325 have one such pair and 615 have two. In 44, such as pond 91, all three are channels. A head start never puts its team behind, but in 627 ponds the game begins level.

## Using the page

A move's *gain* is what it adds to its team's lead. Its *net* is its gain less the most that any legal reply gains, and turn 24 has no reply.

### Moving

- Pick a beetle or one of your cells, and then where the beetle or the mud goes. You can click twice, drag, or use the arrow keys and Enter. On a phone, tap twice, since a swipe up or down scrolls the page.
- In any window, a press picks the cell that's drawn under it, and the arrow keys go the way that they point, whether the pond lies wide or stands on end.
- Each choice shows its gain, and pointing at one shows the cells that would change hands. With nothing picked, pointing at a cell shows both teams' quickest routes to it.
- On your turn the page suggests up to three scoops that gain something, best first, passing over any that shares a cell with one already listed. The best swim follows if it gains something and beats every scoop, so it's A when no scoop gains anything. Each suggestion shows what the best reply gains, and a switch turns them all off.
- Undo takes back a person's last move, along with any reply from the computer.

### Starting a game

"New game" asks for a rival, a head start and a pond. It opens on the current game's rival and head start.

- Violet can be a friend at the same screen, or one of three rivals. The Dabbler plays any of the twelve moves that gain the most, the Digger takes the largest gain, and the Schemer takes the highest net among those twelve.
- Once a head start and a valid pond are chosen, the dialog gives the opening lead, as in "Gold begins 23 ahead." Or it says "This head start gives no lead in pond 91.", and you can still choose that pond.
- The dialog warns when it will replace a game that has a move and hasn't frozen. It asks nothing more.
- A head start is named beside the pond's number, and stays with its game throughout. The score and the chart's words show its lead, and turn 1's gain is counted from there.

### Looking back

A turn's *best move* has the highest net. Ties go to the larger gain, and then always the same way. A turn *missed* the best net less its own.

- The chart has a bar for each played turn. Point at one, or Tab to the chart and use the arrow keys, to read the lead after that turn.
- Press a turn, or use Enter or Space, to see the pond, its routes and the score just before that move. There's no ice then, even along the shore, and there are no suggestions, moves or Undo. Earlier and Later step through the played turns. "Back to the game", Escape or a reload returns.
- The move that was played is marked P. If the turn missed anything, the best move is marked B. Press either in the list to preview it, with its best reply marked R, and press it again to see both. The best move is shown only for turns already played.
- The turn on show is judged first, and until then the page says so. Judging never holds up the page or the computer, which still moves while you look back.
- The view returns to the game by itself only if a new game or another tab changes the pond, the rival, the head start, or any move up to and including that turn's.
- At the freeze, the page names the scoop of the game, which gained the most. It also names each team's costliest turn, which missed the most (the earliest if equal), or says that the team missed nothing. Pressing any of those looks back there.
- "Play on from here" is offered on a person's turns, and drops that turn and all later ones. It first asks, saying how many turns will go, and asks afresh if that number changes. Nothing else about looking back changes the game or its save.

### Saves and tabs

The game is saved in the browser, and all its tabs share it. A save from an older version still opens, and has no head start if it names none.

- A new game replaces whatever is saved. A tab that has missed another's moves catches up at its next move, Undo or "Play on from here", and drops that change.
- If the save is erased or spoiled, an open game goes on, and is saved again as soon as its tab finds out. Opening a tab never replaces the game in a tab that's awake. The new tab tells the others of the loss, through the storage key `game.lost`, and opens on their game without waiting for a move.
- If two open tabs have different games when the save is lost, each keeps its own until a person changes either.
- If the page opens on a save that's garbled or has an illegal move, and no other tab puts it right within a second, it warns you and starts pond 1. That save is kept under the key `game.unread`.

### Windows

These sizes are promised, in pixels, at the browser's usual text size.

- On a phone held sideways, from 568 to 932 wide and 280 to 430 tall, the pond lies wide. A cell is at least 16 wide, or 12 while looking back, and the countdown and the neutral count take two lines at most. In the shortest windows the prompt alone gives the verdict, beside "Play again".
- At those sizes, and at 390 by 700 and 1280 by 800, the score, the whole pond, the prompt and the buttons for looking back fit without scrolling. All else may scroll, but can be reached.
- In the new-game dialog, the head start's lead, the warning, Cancel and "Dive in" stay in sight, even if the choices scroll.

If the browser restarts its graphics, the picture returns within a second of their being back. The game, a half-made move and the turn on show stay as they were.

## Limits

- Stet's pages are experimental, and this one has only been tried in Chromium.
- A browser that crashes can lose the last moves. It also has no lock on its storage, so one move can be lost if two tabs save within a few milliseconds.
- A tab that sleeps while the save is lost can't know what happened. A new tab then starts pond 1, and the sleeper may catch up with that and lose its game.
- The warning about an unreadable save can stay up after a slow tab has put the game back.
- If a worker fails or takes over 3 seconds, the page does its work instead, with the same answers. Judging a whole game then takes about 30 seconds, in place of 2.

## What's proved, and what's only tested

### Proved

These hold for every pond and every move. The claims are in the files that are named, under site/src.

- **Mud is moved in whole scoops, and never created.** Only a scoop or a head start moves any, and each moves just what the rules say. A head start would also skip a pair of doorsteps with no room to pile, or with a beetle or the shore in the way. That no numbered pond has such a pair is only tested (pond.stet, grid.stet).
- **Ownership follows the true cheapest travel time,** and a route that's given takes just that time. The score counts each cell once (travel.stet, routes.stet, territory.stet).
- **No beetle can be buried.** No move changes the mud in a beetle's cell, and two beetles never share one. A beetle can swim unless other beetles fill every cell around it, and a team always has a move until the freeze (pond.stet, crowding.stet, game.stet).
- **A move is allowed exactly when the rules say so,** and the game ends and is won as they say (pond.stet, game.stet).
- **Playing a save's moves again gives the same game,** from its own pond and head start. A save that isn't garbled is refused only for an illegal move, and going back to an earlier turn is never refused. The lead that's worked out for a head start is the one that its game begins with (game.stet, setup.stet).
- **A rival measures a move by the cells that really change hands,** and each plays a legal move that fits its description above (search.stet, opponent.stet).
- **Every suggestion is legal, and gains what it says.** The list is chosen as described above, so no move gains more than its best (search.stet).
- **A move's gain, best reply and net are what really playing them gives.** The move that's called best really is, among all legal moves (judgment.stet).
- **The chart's turns are the game's own,** and the scoop of the game and each team's costliest turn are rightly picked from the turns that they're given (story.stet, judgment.stet).
- **"Play on from here" drops turns only after a yes in a dialog** (app.stet).
- **The searches always finish, and never panic,** which is Stet's word for stopping with an error. That covers finding a route, the best scoops, the best swim or a rival's move, playing a list of moves again, and judging a turn in the worker.

The proofs take as given where each cell lies, what each depth costs, and each numbered pond, though they do show that more mud is slower. They also rely on Stet's own libraries.

### Checked as it runs

Each move is checked again as it's made, so a slip in the page can't make an illegal one. A person's would be ignored, and the computer's would panic. Resuming a game, as Undo and looking back do, keeps every move that it's given. If one were illegal, it would panic and leave the save alone.

### Only tested

- **All that the page shows and does,** apart from asking before "Play on from here". That includes which cell a press picks, which game and which rival the page hands to the rules, which turns are dropped, saves and tabs, failing workers, and restarted graphics. The promised sideways phones are tried at 32 sizes, including the four extremes.
- **The pond's shape, the four costs and the numbered ponds.** All 9,999 are tried, for being fair, for what a head start does to the lead, and for never changing, since a save holds only a pond's number.
- **That how much a turn missed is the best net less its own.** It's proved only never to be negative.
- **That the Dabbler uses all twelve of its moves,** and that each rival outscores the one before it in a short match.

## Working on the code

    stet prove          # proves the claims
    stet test           # runs the tests, and with --scripts those in test/ too
    stet release        # writes the site to site/dist

The page tests need Chromium. They read the canvas's tags from its pixels, which works with DejaVu Sans and Liberation Sans, but an unusual system font could confuse them.

In site/src, rules/ is the game, and has no vars or views. picture/ draws on the canvas, and views/ has the markup. Tests stand beside what they test, and share their steps through helpers.tests. The page's state is in these files.

| File | What it has |
|-|-|
| play.stet | This tab's game, and the ways that a person can change it |
| sharing.stet | The save, and whose game wins when tabs differ |
| computer.stet | The computer's turns, which thinker.stet works out in a worker |
| lookback.stet | The turn on show and the judgments, which judge.stet works out in a worker |
| hand.stet, advice.stet | A move that's half made, and the suggestions |
| preview.stet | Which move is being previewed |

The page uses Stet's look, dialog, shortcuts, toasts and list_keys. It doesn't use widgets/tooltips on the chart, where each bar would need its own stop for Tab. Nor does it use extra/undo, whose history lasts only until a reload. Here the saved game is its list of moves, so Undo plays a shorter list.
