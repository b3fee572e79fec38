// The puzzles to choose from.
import widgets/dialog
import ../play
import ../rules/puzzles { Puzzle }

pub view PuzzleList(on.close) {
  <dialog.Dialog aria-label="Puzzles to try" on.close={on.close()}>
    <h2>"Puzzles"</h2>
    <p>"Set the table, press Go, and keep your hands off for 60 seconds."</p>
    <ul class="puzzles">
      for puzzle in Puzzle.all {
        <li class={puzzle.name}>
          <div>
            <button
              class="plain"
              on.click={
                play.open(puzzle)
                on.close()
                Window.focus("trial")
              }
            >
              {puzzle.title}
            </button>
            <p class="goal">{puzzle.goal}</p>
            <p>{puzzle.setting}</p>
          </div>
          <p class="record">"Par {puzzle.par}"</p>
        </li>
      }
    </ul>
    <footer><button on.click={on.close()}>"Back to the birds"</button></footer>
  </dialog.Dialog>
}
