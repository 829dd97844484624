// What each depth of mud costs, and how the race goes to the cell that's pointed at.
import ../hand
import ../lookback
import ../rules/mud
import ../words

pub view Legend() {
  <section class="legend">
    <h2>"Time to swim into a cell"</h2>
    <ul>
      for scoops in mud.channel..=mud.high_bank {
        <li>
          <b class="scoops-{scoops}">"{mud.seconds_to_enter(scoops)} s"</b>
          " {words.depth_name(scoops)}"
        </li>
      }
    </ul>
    <p class="race" aria-live="polite">
      if hand.inspected is some(cell) {
        {words.race(lookback.position.survey, cell)}
        if lookback.settling.has(cell) { " Its mud is settling." }
      } else {
        "Point at any cell to see both teams' quickest routes to it."
      }
    </p>
  </section>
}
