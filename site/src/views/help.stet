// How to play. The game's own rules work out the arrows and marks in the diagrams.
import widgets/shortcuts
import ../geometry { Frame, pose_of }
import ../glazes
import ../keys
import ../rules/chain { Twist }
import ../rules/picture { shelf_of }
import ../rules/shelf { Shelf }
import ../rules/round
import ./arrows { Forecast }
import ./slab { Slab }
import ./top_mug { TopMug }

const gears = shelf_of("+ + ←\n ↖ . .")
const line = shelf_of("+ ↘ ↘ .\n ↖ + + .")
const edge = shelf_of("+ ↘ ↘\n ↖ + +")

pub view Help() {
  <p class="lead">
    "The shelf looks full, and one mug is left over. Twist the mugs until "
    <strong>"two free cells are side by side"</strong>
    ", and then add it and fire the kiln. Drag a mug round to twist it, or pick it and press an arrow."
  </p>
  <div class="lessons">
    <Lesson title="Handles turn" shelf={gears} twisted={1}>
      "A handle that's hit swings out of the way, and may hit something itself."
    </Lesson>
    <Lesson title="Bodies slide" shelf={line} twisted={2}>
      "A mug that's hit is shoved one cell. It shoves the bodies in its way, and any handle that it meets end on."
    </Lesson>
    <Lesson title="Jams are free" shelf={edge} twisted={2}>
      "If a mug would leave the shelf, move in two ways or land on another, nothing moves, and that mug is marked."
    </Lesson>
  </div>
  <div class="small-print">
    <div>
      <h3>"Stars"</h3>
      <p>
        "Par is the fewest twists that can make room. Match it without a hint for three stars, "
        "or come within {round.grace} for two. A twist that you undo isn't counted."
      </p>
      <h3>"Playing by ear"</h3>
      <p>
        "A screen reader gives the row and column of each mug's body and each free cell. "
        "Rows count from 1 at the top. Columns count half cells from 1 at the shelf's leftmost cell, "
        "so neighbors in a row are two apart. A neighbor in the row above or below is one column along."
      </p>
    </div>
    <div class="wide-only">
      <h3>"Keys"</h3>
      <p>"Tab goes from mug to mug."</p>
      <shortcuts.Sheet commands={keys.commands}/>
    </div>
  </div>
  <WorkshopHelp/>
}

view WorkshopHelp() {
  <div id="workshop-help">
    <div>
      <h3>"The workshop"</h3>
      <p>
        "Pack a shelf of your own in the workshop, which the hammer opens. Choose a tool, and press a cell "
        "to set a mug, turn its handle, take it off, or cut the cell away or put it back. "
        "“Pack the rest” adds mugs until there's no room. Here, rows and columns count on the whole hexagon."
      </p>
      <h3>"Sending a shelf"</h3>
      <p>
        "A shelf has a par once it has no room, but twists can make some. Then you can play it, "
        "or copy its link for a friend. Each one that you open is kept in your dresser, under Handmade. "
        "Once you've fired a numbered or daily shelf that fits in the hexagon, you can copy its link or edit a copy too."
      </p>
    </div>
    <div class="wide-only">
      <h3>"Workshop keys"</h3>
      <p>"The arrows go from cell to cell, and Enter uses the chosen tool."</p>
      <shortcuts.Sheet commands={keys.workshop_commands}/>
    </div>
  </div>
}

view Lesson(title: Str, shelf: Shelf, twisted: Int, children: view()) {
  outlook = chain.follow(shelf, Twist { mug: twisted, spin: :clockwise })

  <figure>
    <svg viewBox={Frame.around(shelf.cells).view_box()} aria-hidden="true">
      <Slab shelf={shelf} shows_gaps={false}/>
      for number, mug in shelf.mugs key number {
        <g class.culprit={outlook.jam?.mug == number}>
          <TopMug pose={pose_of(mug)} decor={glazes.decor(number)} finish={:raw}/>
        </g>
      }
      <Forecast shelf={shelf} outlook={outlook}/>
    </svg>
    <figcaption><h3>{title}</h3><p>children()</p></figcaption>
  </figure>
}
