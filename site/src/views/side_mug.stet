// A mug seen from the side, as it stands on the bench or in the dresser.
import ../glazes { Decor }
import ./top_mug { Painting }

const wall = "M16 22H92L89 82Q88 98 72 98H36Q20 98 19 82Z"

// The glaze stops short of the foot, and has run a little.
const glaze = "M16 22H92L89.2 78Q84 84 78 80T68 86T58 82T44 83T33 87T26 80T18.8 78Z"

pub view SideMug(decor: Decor, is_glazed: Bool) {
  <svg
    class="mug"
    class.glazed={is_glazed}
    viewBox="0 8 130 96"
    aria-hidden="true"
    style.--glaze={decor.glaze.color}
    style.--accent={decor.glaze.accent}
  >
    <ellipse class="shadow" cx="58" cy="98" rx="44" ry="4.5"/>
    <path class="handle" d="M88 36C126 26 126 78 86 74"/>
    <path class="clay" d={wall}/>
    <path class="coat" d={glaze}/>
    <g class="pattern" transform="translate(54 55) scale(0.68)">
      <Painting pattern={decor.pattern}/>
    </g>
    <path class="shade" d="M80 22H92L89 82Q88 98 72 98H64Q78 96 79 80Z"/>
    <path class="gloss" d="M25 38L26.5 66"/>
    <ellipse class="mouth" cx="54" cy="22" rx="36.5" ry="7"/>
  </svg>
}
