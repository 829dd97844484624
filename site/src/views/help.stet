// The rules, for a player.
import widgets/dialog
import ../rules/game { turn_count }
import ../rules/pond { swim_seconds }

// `children` is the list of shortcuts.
pub view Help(on.close, children: view()) {
  <dialog.Dialog class="help" aria-label="How to play" on.close={on.close()}>
    <h2 tabindex="-1" autofocus>"How to play"</h2>
    <p>
      "A cell belongs to the team whose beetle could get there soonest, and a tie leaves it neutral. "
      "The pond freezes after {turn_count} turns, and the team with more cells wins. "
      "On your turn, do one of two things."
    </p>
    <p>
      <strong>"Swim. "</strong>
      "Pick one of your beetles, and then any free cell that it can reach in {swim_seconds} seconds. "
      "A bank takes too long, but a beetle that's walled in may climb one."
    </p>
    <p>
      <strong>"Scoop. "</strong>
      "Pick a cell that you own, and then a cell next door to pile one scoop of its mud on. "
      "The first gets quicker and the second slower, for both teams. "
      "You can't dig or pile where there's a beetle, or where mud was moved in the turn before. "
      "That mud is settling, and has a dashed outline."
    </p>
    <p>
      "The number on a move is what it adds to your lead. "
      "A cell that you take from the other team counts twice, since they lose it too."
    </p>
    <p>
      <strong>"Look back. "</strong>
      "Press a played turn on the chart to see whether a better move was there. "
      "A move's gain is what it adds to your lead, and its net is that less what the best reply gains. "
      "The best move has the highest net, and a turn missed the difference between that and its own."
    </p>
    <p>
      "With a keyboard, Tab to the pond, move with the arrow keys, and pick with Enter or Space. "
      "On the chart, the left and right arrows go through the turns, and Enter looks back at one."
    </p>
    children()
    <footer><button class="primary" on.click={on.close()}>"Back to the pond"</button></footer>
  </dialog.Dialog>
}
