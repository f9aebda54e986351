// A mug seen from above.
import ../geometry { Pose }
import ../glazes { Decor, Pattern }

pub const handle_path = "M38 -22 C68 -33 99 -28 99 0 C99 28 68 33 38 22"

pub type Finish = raw | glowing | glazed

// The light doesn't turn with the mug, so the shadow and the gloss are outside its rotation.
pub view TopMug(pose: Pose, decor: Decor, finish: Finish) {
  <g
    class="pot finish-{finish.name}"
    style.--glaze={decor.glaze.color}
    style.--accent={decor.glaze.accent}
    transform={pose.at.translation()}
  >
    <g class="shadow" transform="translate(4 7) {pose.rotation()}">
      <path d={handle_path}/>
      <circle r="48"/>
    </g>
    <g class="turning" transform={pose.rotation()}>
      <path class="handle-edge" d={handle_path}/>
      <path class="handle" d={handle_path}/>
      <path class="handle-light" d={handle_path}/>
      <circle class="body" r="48"/>
      <g class="pattern"><Painting pattern={decor.pattern}/></g>
    </g>
    <circle class="hollow" r="39.5"/>
    <circle class="rim" r="43.5"/>
    <path class="gloss" d="M-41 -15 A43.5 43.5 0 0 1 -13 -41.5 M32 12 A34 34 0 0 1 17 29.5"/>
  </g>
}

pub view Painting(pattern: Pattern) {
  match pattern {
    :dots => {
      <circle r="6"/>
      for i in 0..8 { <circle cx="21" r="4.5" transform="rotate({i * 45})"/> }
    }
    :petals => for i in 0..6 {
      <ellipse cx="16" rx="11" ry="5.5" transform="rotate({i * 60})"/>
    }
    :rings => {
      <circle r="5"/>
      <circle class="line" r="14"/>
      <circle class="line" r="25"/>
    }
    :spiral => <path
      class="line"
      d="M0 0a4 4 0 0 1 8 0a9 9 0 0 1-18 0a14 14 0 0 1 28 0a20 20 0 0 1-40 0a25 25 0 0 1 25-25"
    />
    :rays => for i in 0..12 {
      <path class="line" d="M13 0H27" transform="rotate({i * 30})"/>
    }
  }
}

// The shading inside a mug. An <svg> that has mugs in it draws this once.
pub view MugShading() {
  <radialGradient id="hollow" cx="0.58" cy="0.62" r="0.62">
    <stop offset="0.45" stop-color="#2a1206" stop-opacity="0.06"/>
    <stop offset="1" stop-color="#2a1206" stop-opacity="0.55"/>
  </radialGradient>
}
