// The puzzle that's open, just above the birds.
import ../play
import ../rules/attempt { Attempt }

pub view PuzzleBar(attempt: Attempt) {
  live puzzle = attempt.puzzle

  <section class="puzzle" aria-label="The puzzle">
    <hgroup>
      <h2>{@puzzle.title}</h2>
      <p class="goal">{@puzzle.goal}</p>
    </hgroup>
    <p class="changes">"{attempt.changes().with_noun("change", "changes")}, par {@puzzle.par}"</p>
    <button on.click={play.leave()}>"Leave"</button>
  </section>
}
