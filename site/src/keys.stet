// The keyboard's shortcuts, which work on the selected bird.
import widgets/shortcuts { Command }
import ./clock
import ./play

pub type Shortcut =
  | dunk
  | flick
  | tip_forward
  | tip_back
  | let_go
  | warm
  | towel
  | fan
  | jar
  | previous
  | next
  | pause

pub const commands: List<Command<Shortcut>> = [
  Command { id: :dunk, label: "Dunk", keys: "d" },
  Command { id: :flick, label: "Flick", keys: "f" },
  Command { id: :tip_forward, label: "Hold the head further forward", keys: "." },
  Command { id: :tip_back, label: "Hold the head further back", keys: "," },
  Command { id: :let_go, label: "Let go of the head", keys: "l" },
  Command { id: :warm, label: "Warm, or stop warming", keys: "w" },
  Command { id: :towel, label: "Towel, for a fresh start", keys: "t" },
  Command { id: :fan, label: "Bring the fan, or stop it", keys: "b" },
  Command { id: :jar, label: "Lower or lift the jar", keys: "j" },
  Command { id: :previous, label: "Select the bird to the left", keys: "[" },
  Command { id: :next, label: "Select the bird to the right", keys: "]" },
  Command { id: :pause, label: "Pause or play", keys: "p" },
]

// The commands that aren't locked, for the help to list.
pub live usable = commands.filter(command => match command.id {
  :dunk | :flick | :tip_forward | :tip_back | :let_go | :warm | :towel => not play.is_in_puzzle
  :fan | :jar => play.can_arrange
  :previous | :next | :pause => true
})

const degrees_per_press = 5.0

var listener = shortcuts.Listener()

pub fn press(event: KeyEvent) {
  // A key that's held would otherwise switch the jar or the fan on and off many times a second.
  if event.repeat { return }
  shortcut = @listener.press(event, commands) else return
  match (shortcut, play.selected) {
    (:pause, _) => clock.toggle_pause()
    (_, none) => {}
    (:dunk, some(name)) => play.touch(name, :dunk)
    (:flick, some(name)) => play.touch(name, :flick)
    (:tip_forward, some(name)) => play.tip_further(name, degrees_per_press)
    (:tip_back, some(name)) => play.tip_further(name, -degrees_per_press)
    (:let_go, some(name)) => play.touch(name, :let_go)
    (:warm, some(name)) => play.toggle_warmth(name)
    (:towel, some(name)) => play.touch(name, :towel)
    (:fan, some(name)) => play.toggle_fan_over(name)
    (:jar, some(name)) => play.toggle_jar(name)
    (:previous, some(name)) => play.select_beside(name, -1)
    (:next, some(name)) => play.select_beside(name, 1)
  }
}
