import widgets/toasts
import ./chimes { BrowserSpeaker, Speaker }
import ./clock
import ./keys
import ./panels/cards { Cards }
import ./panels/charts { Charts }
import ./panels/close_up { CloseUp }
import ./panels/field_notes { FieldNotes }
import ./panels/masthead { Masthead }
import ./panels/room { Room }
import ./panels/tools { Tools }
import ./scene/stage { Stage }

with Speaker = BrowserSpeaker {}

view Page() {
  <main class="dark" class.paused={clock.is_paused} on.keydown={keys.press(event)}>
    <Masthead/>
    <Stage/>
    <Cards/>
    <Tools/>
    <Room/>
    <div class="studies"><CloseUp/><Charts/></div>
    <FieldNotes/>
    <toasts.ToastList/>
  </main>
}
