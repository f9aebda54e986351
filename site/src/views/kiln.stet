// The inside of the kiln, seen from above.
import ../game
import ../geometry { Frame, pose_of }
import ../glazes
import ../rules/mug { Mug }
import ./slab { Slab }
import ./top_mug { MugShading, TopMug }

pub view Kiln() {
  live frame = Frame.around(game.shelf.cells)

  <div class="kiln">
    <svg id="shelf" viewBox={@frame.view_box()} role="group" aria-label="Kiln shelf">
      <defs><MugShading/></defs>
      <Slab shelf={game.shelf}/>
      for number, mug in game.shelf.mugs key number { <Piece number={number} mug={mug}/> }
    </svg>
  </div>
}

view Piece(number: Int, mug: Mug) {
  <g class="piece" role="img" aria-label="Mug {number + 1}, handle {mug.facing.label}">
    <TopMug pose={pose_of(mug)} decor={glazes.decor(number)} finish={:raw}/>
  </g>
}
