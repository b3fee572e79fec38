// The puzzles to choose from.
import icons { Icon }
import widgets/dialog
import ../play
import ../rules/puzzles { Puzzle }
import ../scores

pub view PuzzleList(on.close) {
  <dialog.Dialog aria-label="Puzzles to try" on.close={on.close()}>
    <h2>"Puzzles"</h2>
    <p>"Set the table, press Go, and keep your hands off for 60 seconds."</p>
    <ul class="puzzles">
      for puzzle in Puzzle.all {
        <li class={puzzle.name}>
          <div>
            <button
              class="plain"
              on.click={
                play.open(puzzle)
                on.close()
                Window.focus("trial")

                // On a short screen, this takes the page's own controls out of the way.
                for id in ["picture", "puzzle"] { Window.scroll_into_view(id) }
              }
            >
              {puzzle.title}
            </button>
            <p class="goal">{puzzle.goal}</p>
            <p>{puzzle.setting}</p>
          </div>
          <Record puzzle={puzzle}/>
        </li>
      }
    </ul>
    <footer><button on.click={on.close()}>"Back to the birds"</button></footer>
  </dialog.Dialog>
}

view Record(puzzle: Puzzle) {
  <div class="record">
    <p>"Par {puzzle.par}"</p>
    if scores.best(puzzle) is some(changes) {
      <p>"Best: {changes.with_noun("change", "changes")}"</p>
      if puzzle.earns_star(changes) { <p class="star"><Icon name={icons.star}/>"Star"</p> }
    } else {
      <p>"Unsolved"</p>
    }
  </div>
}
