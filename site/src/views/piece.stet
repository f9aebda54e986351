// One mug on the shelf, which can be picked, and glides to wherever it should be.
import ../drag
import ../firing { Stage }
import ../game
import ../geometry { Pose }
import ../rules/mug { Mug }
import ./glide { glide }
import ./place { place_of }
import ./top_mug { Finish, TopMug }

table finish_at(stage: Stage) -> Finish {
  :cold or :loading => :raw
  :heating          => :glowing
  :cooling or :done => :glazed
}

// When the window is left, a mug gets a blur but keeps the focus. The focus event that it gets on
// the way back isn't a pick, and mustn't undo a hint's.
var kept_focus: Int? = none

fn note_blur(mug: Int) {
  has_focus = Window.find("#mug-{mug + 1}", "id").any(((_, is_focused)) => is_focused)
  @kept_focus = if has_focus { mug } else { none }
}

fn pick_by_focus(mug: Int) {
  if @kept_focus != mug { game.select(mug) }
  @kept_focus = none
}

pub view Piece(number: Int, mug: Mug, target: Pose) {
  live gliding = glide(target)

  <g
    id="mug-{number + 1}"
    class="piece"
    class.culprit={game.jam?.mug == number}
    class.last={number == game.level.shelf.mugs.size}
    class.idle={game.round.is_loaded}
    style.--delay="{number * 35}ms"
    role="button"
    tabindex={if game.round.is_loaded { -1 } else { 0 }}
    aria-label="Mug {number + 1}, {place_of(mug.body, game.shelf)}, handle {mug.facing.label}"
    aria-pressed={game.selected == number}
    on.blur={note_blur(number)}
    on.focus={pick_by_focus(number)}
    on.click={if not drag.has_picked { game.select(number) }}
    on.keydown.enter={game.select(number)}
    on.keydown.space.prevent={game.select(number)}
  >
    <TopMug pose={@gliding.pose} decor={game.decor_of(number)} finish={finish_at(firing.stage)}/>
    <circle class="ring" r="49" transform={@gliding.pose.at.translation()}/>
  </g>
}
