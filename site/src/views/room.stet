// The outline of the last mug, in the room that has been made for it.
import ../game
import ../geometry { pose_of }
import ../press { Pressable }
import ../rules/mug { Mug }
import ./top_mug { handle_path }

// The bench has a button that does the same, so screen readers are spared this.
pub view Room(mug: Mug) {
  pose = pose_of(mug)

  <g class="room" transform={pose.at.translation()}>
    <Pressable control={:outline} on.press={game.load()}>
      <g transform={pose.rotation()}>
        <rect class="reach" x="-45" y="-40" width="180" height="80"/>
        <path class="handle" d={handle_path}/>
        <circle r="44"/>
      </g>
      <path class="plus" d="M-16 0H16M0 -16V16"/>
    </Pressable>
  </g>
}
