import ./keys
import ./views/bench { Bench }
import ./views/kiln { Kiln }

view Page() {
  <div class="studio" on.keydown={keys.press(event)}>
    <header><h1>"Mind the Handles"</h1></header>
    <main><Kiln/><Bench/></main>
  </div>
}
