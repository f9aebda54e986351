import ./game
import ./views/kiln { Kiln }

view Page() {
  <div class="studio">
    <header><h1>"Mind the Handles"</h1></header>
    <main><Kiln/></main>
  </div>
}
