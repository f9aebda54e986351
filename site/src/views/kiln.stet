// The inside of the kiln, seen from above.
import ../drag
import ../firing
import ../game
import ../geometry { Frame, Pose, pose_during, pose_of }
import ../press
import ./arrows { Forecast, Knobs }
import ./piece { Piece }
import ./room { Room }
import ./slab { Slab }
import ./top_mug { MugShading }

// How much of a twist is drawn before a jam stops it.
const give = 0.2

// How much of the attempted twist is drawn.
live lean = match game.attempt {
  none => 0.0
  some(attempt) if attempt.was_refused => if game.strain.running { give } else { 0.0 }
  some(attempt) => if game.jam is none { attempt.fraction } else { min(attempt.fraction, give) }
}

live is_dragging = (game.attempt?.fraction else 0.0) > 0.0

live poses: List<Pose> = List.filled_by(game.shelf.mugs.size, number => {
  mug = game.shelf.mugs[number]
  outlook = game.outlook else return pose_of(mug)
  pose_during(mug, outlook.motions[number], @lean)
})

pub view Kiln() {
  live frame = Frame.around(game.shelf.cells)

  <div
    class="kiln scene stage-{firing.stage.name}"
    role="presentation"
    on.mousedown={press.focus_the_pick(event)}
    on.click={press.end()}
  >
    <div class="fire"></div>
    <svg
      key={game.level.id.saved_name()}
      id="shelf"
      viewBox={@frame.view_box()}
      role="group"
      aria-label="Kiln shelf"
      on.pointerdown={press.begin(event)}
      on.pointermove={drag.move(event)}
      on.pointerup={drag.release(event)}
      on.pointercancel={drag.cancel(event.id)}
    >
      <defs><MugShading/></defs>
      <Slab shelf={game.shelf} shows_gaps={not game.round.is_loaded}/>
      if game.room is some(room) { <Room mug={room}/> }
      for number, mug in game.shelf.mugs key number {
        <Piece number={number} mug={mug} target={@poses[number]}/>
      }
      if game.outlook is some(outlook) { <Forecast shelf={game.shelf} outlook={outlook}/> }
      if game.selected is some(number) and not @is_dragging {
        mug = game.shelf.mugs[number]
        <Knobs key={(number, Int(mug.facing))} mug={mug}/>
      }
    </svg>
    <div class="haze"></div>
    if firing.stage == :heating or firing.stage == :cooling { <Sparks/> }
  </div>
}

// The multipliers only scatter the sparks, so that no pattern shows.
view Sparks() {
  for i in 0..36 {
    <i
      class="spark"
      style.left="{i * 37 % 100}%"
      style.animation-delay="{i * 271 % 2300}ms"
      style.--drift="{i * 53 % 160 - 80}px"
    ></i>
  }
}
