// The title, and the controls that apply to the whole page.
import icons { Icon }
import ../chimes
import ../clock { Speed }
import ../notebook
import ../rules/discoveries { Discovery }
import ./help { Help }
import ./puzzle_list { PuzzleList }

pub view Masthead() {
  var shows_help = false
  var shows_puzzles = false

  <header>
    <hgroup>
      <h1>"Glass Flamingos " <em>"That Sip"</em></h1>
      <p>"No batteries and no springs. They run on a wet head."</p>
    </hgroup>
    <div class="controls">
      <a class="score" href="#field-notes">
        <Icon name={icons.sparkles}/>"{notebook.found.size} of {Discovery.all.size} field notes"
      </a>
      <button id="puzzles" on.click={@shows_puzzles = true}>
        <Icon name={icons.puzzle}/>"Puzzles"
      </button>
      <button
        class="icon"
        aria-label={if clock.is_paused { "Play" } else { "Pause" }}
        on.click={clock.toggle_pause()}
      >
        <Icon name={if clock.is_paused { icons.play } else { icons.pause }}/>
      </button>
      <div class="speeds" role="group" aria-label="Speed">
        for speed in Speed.all {
          <button aria-pressed={clock.speed == speed} on.click={clock.set_speed(speed)}>
            {speed.label}
          </button>
        }
      </div>
      <button aria-label="Chimes" aria-pressed={chimes.is_on} on.click={chimes.toggle()}>
        <Icon name={if chimes.is_on { icons.volume_2 } else { icons.volume_x }}/>
        <span class="word">"Chimes"</span>
      </button>
      <button class="icon" aria-label="How to play" on.click={@shows_help = true}>
        <Icon name={icons.circle_question_mark}/>
      </button>
    </div>
  </header>
  if @shows_puzzles { <PuzzleList on.close={@shows_puzzles = false}/> }
  if @shows_help { <Help on.close={@shows_help = false}/> }
}
