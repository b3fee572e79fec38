import widgets/toasts
import ./chimes { BrowserSpeaker, Speaker }
import ./keys
import ./panels/cards { Cards }
import ./panels/charts { Charts }
import ./panels/close_up { CloseUp }
import ./panels/field_notes { FieldNotes }
import ./panels/masthead { Masthead }
import ./panels/puzzle_bar { PuzzleBar }
import ./panels/room { Room }
import ./panels/tools { Tools }
import ./play
import ./scene/stage { Stage }

with Speaker = BrowserSpeaker {}

view Page() {
  // Each table gets controls of its own, so a drag or a click that's under way can't reach the
  // next.
  live table = play.attempt?.puzzle

  <main
    class="dark"
    class.in-puzzle={play.is_in_puzzle}
    class.paused={not play.is_time_passing}
    on.keydown={keys.press(event)}
  >
    <Masthead/>
    if play.attempt is some(attempt) { <PuzzleBar attempt={attempt}/> }
    <Stage key={@table}/>
    <Cards/>
    <Tools key={@table}/>
    <Room key={@table}/>
    <div class="studies"><CloseUp/><Charts/></div>
    <FieldNotes/>
    <toasts.ToastList/>
  </main>
}
