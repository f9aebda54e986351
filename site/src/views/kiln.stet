// The inside of the kiln, seen from above.
import ../game
import ../geometry { Frame, Pose, pose_during, pose_of }
import ./piece { Piece }
import ./slab { Slab }
import ./top_mug { MugShading }

// How much of a twist is drawn before a jam stops it.
const give = 0.2

live poses: List<Pose> = List.filled_by(game.shelf.mugs.size, number => {
  mug = game.shelf.mugs[number]
  if game.strain.running and game.refusal is some(refusal) {
    return pose_during(mug, refusal.motions[number], give)
  }

  pose_of(mug)
})

pub view Kiln() {
  live frame = Frame.around(game.shelf.cells)

  <div class="kiln">
    <svg id="shelf" viewBox={@frame.view_box()} role="group" aria-label="Kiln shelf">
      <defs><MugShading/></defs>
      <Slab shelf={game.shelf}/>
      for number, mug in game.shelf.mugs key number {
        <Piece number={number} mug={mug} target={@poses[number]}/>
      }
    </svg>
  </div>
}
