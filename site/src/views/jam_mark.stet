// The marks of a jam: where its mug would go over the edge, and the "!" on that mug.
import ../geometry { center }
import ../rules/crossing { Crossing }
import ../rules/mug { Mug }
import ./top_mug { handle_path }

// A cell's right side, moved out onto the shelf's rim so that it's clear of the mugs.
const side_path = "M56 -31V31"

pub view EdgeMark(at: Crossing) {
  <g class="crossing" transform="{center(at.cell).translation()} rotate({Int(at.side) * 60})">
    if at.body_stays_on { <path class="ghost-handle" d={handle_path}/> }
    <path class="casing" d={side_path}/>
    <path class="core" d={side_path}/>
  </g>
}

pub view Warning(mug: Mug) {
  <g transform={center(mug.body).translation()}>
    <g class="warning"><circle r="22"/><path d="M0 -11V2M0 11v0.1"/></g>
  </g>
}
