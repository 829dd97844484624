# Beetles Raise the Banks

A game for two teams of diving beetles, drawn on a canvas. Every cell of the pond belongs to the team that could swim there soonest. Each turn swims one beetle or moves one scoop of mud, and the borders sweep across the water. After 24 turns the pond freezes, and the team with more cells wins.

It's written in Stet, whose pages are experimental, and has only been tried in Chromium. It needs Node 22.15 or later, and the page tests need Chromium.

    stet run --watch    # serves it at http://127.0.0.1:8080
    stet prove          # proves the claims
    stet test           # runs the tests
    stet release        # writes the site to site/dist

## Playing

You're Gold. Violet is one of three computer rivals, or a friend at the same screen. There are 9,999 numbered ponds.

- **Swim:** pick one of your beetles, and then where it goes.
- **Scoop:** pick one of your cells, and then a cell next door to pile its mud on.
- Click twice, drag, or use the arrow keys and Enter. Each choice shows what it adds to your lead, and pointing at one shows the cells that would change hands. On a phone, tap twice, since a swipe up or down scrolls the page.
- Point at a cell to see both teams' quickest routes to it.
- On your turn the page tries every scoop, and marks up to three with the largest effects. A switch turns that off.

The game is saved in the browser, and tabs share it.

## The rules that it keeps

### Proved

These hold for every pond and every move. The claims are in site/src/rules.

- **Mud is moved in whole scoops, and never created.** A scoop takes exactly one from a cell and adds it to another, a swim moves none, and the pond always holds 123 (pond.stet).
- **Travel times are the true cheapest.** Some route takes just the time that's given for a cell, and no route is quicker. The search always ends, and never panics (travel.stet, routes.stet).
- **A cell belongs to the team that's there strictly sooner, and is neutral exactly when they tie** (territory.stet).
- **No beetle can be buried.** No move changes the mud in a beetle's cell, and two beetles never share one. However the mud lies, a beetle has somewhere to swim, unless other beetles fill every cell around it (pond.stet).
- **The opponent measures a move by the cells that actually change hands.** Each rating equals the change in its lead when the move is really made. Every rival's move is legal, and no legal move gains more than the Digger's (search.stet, opponent.stet).
- **A suggestion is a legal scoop that gains something** (search.stet).
- **Nobody moves the other team's beetles. The game ends after 24 turns, and is won just by the team with more cells** (game.stet).

### Only tested

- Which cells are neighbors, what each depth costs, and the limits on moves that are listed below. The proofs take those as given.
- That a new pond is the same for both teams, and that a team always has a move.
- That the first suggestion is the best scoop, and that each rival outscores the one below it in a short match.
- All that the page shows and does. Page tests read back the score, the lists and the chart, and from the canvas each cell's mud, the water's owner, the beetles and the marks. They check the colors of the tags on the canvas, but can't read their digits.
- The mouse, touch and keys, Undo, reloads, two tabs, and saves that are damaged or can't be written.

## Where the brief was silent

- A cell holds 0 to 3 scoops. It takes 1 second to enter a channel, 3 for open water, 9 for a bank and 18 for a high bank. Beetles don't block each other's routes.
- A swim lasts up to 3 seconds, which is too short for a bank. A beetle that's walled in by banks and beetles may climb any bank next door.
- A team digs only in its own cells, and may pile on anyone's.
- The two cells of a scoop can't be dug or piled on in the next turn. Otherwise the best reply is often just to put it back.
- Violet opens. The last move is an advantage, so against the computer it's yours. Equal territories are a draw.

## The code

In site/src, rules/ is the game, and has no vars or views. picture/ draws on the canvas, and views/ has the markup. The state is in play.stet (the game), hand.stet (a move that's half made) and advice.stet (the suggestions).

The page uses Stet's look, dialog and shortcuts. It leaves extra/undo, whose history lasts only until a reload. Here the saved game is its list of moves, so Undo plays a shorter list.
