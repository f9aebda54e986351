// One mug on the shelf, which can be picked, and glides to wherever it should be.
import ../firing { Stage }
import ../game
import ../geometry { Pose }
import ../press
import ../rules/mug { Mug }
import ./glide { glide }
import ./place { place_of }
import ./top_mug { Finish, TopMug }

table finish_at(stage: Stage) -> Finish {
  :cold or :loading => :raw
  :heating          => :glowing
  :cooling or :done => :glazed
}

pub view Piece(number: Int, mug: Mug, target: Pose) {
  live gliding = glide(target)

  <g
    id={press.id_of(number)}
    class="piece"
    class.culprit={game.jam?.mug == number}
    class.last={number == game.level.shelf.mugs.size}
    class.idle={game.round.is_loaded}
    style.--delay="{number * 35}ms"
    role="button"
    tabindex={if game.round.is_loaded { -1 } else { 0 }}
    aria-label="Mug {number + 1}, {place_of(mug.body, game.shelf)}, handle {mug.facing.label}"
    aria-pressed={game.selected == number}
    on.blur={press.note_blur(number)}
    on.focus={press.pick_by_focus(number)}
    on.click={press.pick_by_click(number)}
    on.keydown.enter={game.select(number)}
    on.keydown.space.prevent={game.select(number)}
  >
    <TopMug pose={@gliding.pose} decor={game.decor_of(number)} finish={finish_at(firing.stage)}/>
    <circle class="ring" r="49" transform={@gliding.pose.at.translation()}/>
  </g>
}
