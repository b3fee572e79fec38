// The puzzle that's open, just above the birds: its goal, its trial and its verdict.
import icons { Icon }
import ../play
import ../rules/attempt { Attempt }
import ../rules/verdict

pub view PuzzleBar(attempt: Attempt) {
  live puzzle = attempt.puzzle
  live phase = attempt.phase()

  fn leave() {
    play.leave()
    Window.focus("puzzles")
  }

  <section id="puzzle" class="puzzle" aria-label="The puzzle">
    <hgroup>
      <h2>{@puzzle.title}</h2>
      <p class="goal">{@puzzle.goal}</p>
    </hgroup>
    <ol class="counts" aria-label="Sips">
      for count in verdict.counts_on(attempt.flock()) {
        <li class={count.name.name}>"{count.name.label} "<strong>{count.sips}</strong></li>
      }
    </ol>
    <div class="controls">
      <p class="changes">"{attempt.changes().with_noun("change", "changes")}, par {@puzzle.par}"</p>
      <p class="countdown" role="timer" aria-label="Time left">"{attempt.seconds_left()} s"</p>
      // It's one button throughout, so that it keeps the focus.
      <button
        id="trial"
        class.primary={@phase != :running}
        on.click={if @phase == :setting_up { play.go() } else { play.return_to_set_up() }}
      >
        match @phase {
          :setting_up => "Go"
          :running => "Stop"
          :finished => "Try again"
        }
      </button>
      <button on.click={leave()}>"Leave"</button>
    </div>
    <p class="verdict" role="status"><Verdict attempt={attempt}/></p>
  </section>
}

view Verdict(attempt: Attempt) {
  shortfalls = attempt.shortfalls() else return

  if shortfalls.is_empty() {
    <strong class="solved">"Solved"</strong>
    " with {attempt.changes().with_noun("change", "changes")}. "
    if attempt.puzzle.earns_star(attempt.changes()) {
      <span class="star"><Icon name={icons.star}/>"That earns a star!"</span>
    } else {
      "For a star, do it with {attempt.puzzle.par}."
    }
  } else {
    <strong>"Not yet"</strong>
    " {shortfalls.map(it => it.sentence()).join(" ")}"
  }
}
