// How to play, by pointer and by keyboard.
import widgets/dialog
import widgets/shortcuts
import ../keys
import ../play

pub view Help(on.close) {
  <dialog.Dialog aria-label="How to play" on.close={on.close()}>
    // A dialog opens scrolled to whatever has the focus.
    <h2 tabindex="-1" autofocus on.keydown.enter.prevent={on.close()}>"How to play"</h2>
    if play.is_in_puzzle { <Puzzles/> } else { <OwnTable/> }
    <div class="wide-only"><shortcuts.Sheet commands={keys.usable}/></div>
    <footer>
      <button
        on.click={
          play.start_over()
          on.close()
        }
      >
        "Reset the table"
      </button>
      <button class="primary" on.click={on.close()}>"Back to the birds"</button>
    </footer>
  </dialog.Dialog>
}

view OwnTable() {
  <p>
    "Dunk a bird once, and it will keep sipping by itself. Then see what you can do to its rhythm."
  </p>
  <ul>
    <li><strong>"Drag a head"</strong>" to tip it, or click to flick it."</li>
    <li><strong>"Hold a belly"</strong>" to warm it with your finger."</li>
    <li><strong>"Drag a brass pivot"</strong>" up or down to change the balance."</li>
    <li><strong>"Drag the legs"</strong>" to step back or change seats."</li>
    <li><strong>"Click the fan"</strong>" to switch it, or drag it along its rail."</li>
    <li><strong>"Click a cup"</strong>" to fill it, or the jar to lift it."</li>
    <li><strong>"Press Towel"</strong>" for a fresh start: drained, dry and upright."</li>
  </ul>
  <p>
    <strong>"Puzzles"</strong>
    " give you a goal: set the table, press Go, and keep your hands off for 60 seconds. This table waits until you leave."
  </p>
}

view Puzzles() {
  <p>"Meet the puzzle's goal in as few changes as you can. At par or under, that earns a star."</p>
  <ul>
    <li>
      <strong>"Before Go,"</strong>
      " time stands still. You can slide pivots, change seats and stances, and use the fan and the jar. The rest is locked."
    </li>
    <li>
      <strong>"A change"</strong>
      " is a bird on another notch, a bird in another seat or stance, the fan on, or the jar down."
    </li>
    <li>
      <strong>"Go"</strong>
      " dunks every bird that isn't under the jar, and counts sips for 60 seconds. You can pause or change speed, but not touch."
    </li>
    <li>
      <strong>"Stop"</strong>" and "<strong>"Try again"</strong>" go back to your set-up, and "
      <strong>"Reset the table"</strong>" to the puzzle's own."
    </li>
    <li><strong>"Leave"</strong>" brings back your own table, just as it was."</li>
  </ul>
}
