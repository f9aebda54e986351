// The arrows over the shelf: those that twist a mug, and those that show what would follow.
import ../game
import ../geometry { pose_of }
import ../press { Pressable }
import ../rules/chain { Chain }
import ../rules/crossing
import ../rules/hex { Spin }
import ../rules/mug { Motion, Mug }
import ../rules/shelf { Shelf }
import ./jam_mark { EdgeMark, Warning }

// Each knob sits on a corner of the grid beside the handle, where it hides no mug. The bench has
// buttons that do the same, so screen readers are spared these.
pub view Knobs(mug: Mug) {
  pose = pose_of(mug)

  <g transform="{pose.at.translation()} {pose.rotation()}" aria-hidden="true">
    for spin in Spin.all { <Knob spin={spin}/> }
  </g>
}

view Knob(spin: Spin) {
  <g transform="scale(1 {spin.sign}) translate(98 58) rotate(120)">
    <g
      class="knob knob-{spin.name}"
      role="presentation"
      class.hinted={game.hinted_spin == spin}
      on.pointermove={if not event.touch { game.aim(spin) }}
      on.pointerleave={game.stop_aiming()}
    >
      <Pressable control={:knob} on.press={game.twist_selected(spin)}>
        <circle class="reach" r="33"/>
        <circle class="face" r="23"/>
        <path d="M-12 3Q0 -3 12 2M5.5 -8L12 2L1.5 8"/>
      </Pressable>
    </g>
  </g>
}

// An arrow for each motion that a twist would cause, and the marks of its jam. The "!" comes last,
// so that no arrow hides it.
pub view Forecast(shelf: Shelf, outlook: Chain) {
  mugs = shelf.mugs

  <g class="forecast" class.doomed={outlook.jam is not none}>
    if crossing.find(shelf, outlook) is some(at) { <EdgeMark at={at}/> }
    for number, mug in mugs key number {
      for i, motion in outlook.demands_on(mugs, number) key i { <Arrow mug={mug} motion={motion}/> }
    }
    if outlook.jam is some(jam) { <Warning key={jam.mug} mug={mugs[jam.mug]}/> }
  </g>
}

view Arrow(mug: Mug, motion: Motion) {
  pose = pose_of(mug)

  match motion {
    :still => return
    :turn(spin) => <g
      class="turn"
      transform="{pose.at.translation()} {pose.rotation()} scale(1 {spin.sign})"
    >
      <Stroke path="M76 0A76 76 0 0 1 44 62M52 44L44 62L63.5 63"/>
    </g>
    :slide(direction) => <g
      class="slide"
      transform="{pose.at.translation()} rotate({Int(direction) * 60})"
    >
      <Stroke path="M0 0H78M63 -13L78 0L63 13"/>
    </g>
  }
}

// The dark casing lets an arrow be seen on both a pale mug and the shelf.
view Stroke(path: Literal) {
  <path class="casing" d={path}/>
  <path class="core" d={path}/>
}
