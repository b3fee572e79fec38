import ./panels/cards { Cards }
import ./panels/tools { Tools }
import ./scene/stage { Stage }

view Page() {
  <main class="dark">
    <header class="masthead">
      <hgroup>
        <h1>"Glass Flamingos " <em>"That Sip"</em></h1>
        <p>"No batteries and no springs. They run on a wet head."</p>
      </hgroup>
    </header>
    <Stage/>
    <Cards/>
    <Tools/>
  </main>
}
