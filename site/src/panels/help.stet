// How to play, by pointer and by keyboard.
import widgets/dialog
import widgets/shortcuts
import ../keys
import ../play

pub view Help(on.close) {
  <dialog.Dialog aria-label="How to play" on.close={on.close()}>
    <h2>"How to play"</h2>
    <p>
      "Dunk a bird once, and it will keep sipping by itself. Then see what you can do to its rhythm."
    </p>
    <ul>
      <li><strong>"Drag a head"</strong>" to tip it, or click to flick it."</li>
      <li><strong>"Hold a belly"</strong>" to warm it with your finger."</li>
      <li><strong>"Drag a brass pivot"</strong>" up or down to change the balance."</li>
      <li><strong>"Drag the legs"</strong>" to step back or change seats."</li>
      <li><strong>"Click the fan"</strong>" to switch it, or drag it along its rail."</li>
      <li><strong>"Click a cup"</strong>" to fill it, or the jar to lift it."</li>
    </ul>
    <div class="wide-only"><shortcuts.Sheet commands={keys.commands}/></div>
    <footer>
      <button
        on.click={
          play.start_over()
          on.close()
        }
      >
        "Reset the table"
      </button>
      <button class="primary" autofocus on.click={on.close()}>"Back to the birds"</button>
    </footer>
  </dialog.Dialog>
}
