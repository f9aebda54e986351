// The workshop's hexagon, seen from above. Each of its cells is a button, even one that's cut away.
import ../cursor
import ../geometry { Frame, center, pose_of }
import ../glazes
import ../rules/code { hexagon }
import ../rules/hex { Cell }
import ../rules/mug { Mug }
import ../workshop
import ./glide { glide }
import ./place { describe }
import ./slab { Slab, cell_outline }
import ./top_mug { MugShading, TopMug }

pub view Worktop() {
  <div class="worktop scene">
    <svg id="draft" viewBox={Frame.around(hexagon).view_box()} role="group" aria-label="Your shelf">
      <defs><MugShading/></defs>
      <g aria-hidden="true">
        for i, cell in hexagon if not workshop.shelf.cells.has(cell) key i {
          <polygon
            class="chalk"
            points={cell_outline}
            transform="{center(cell).translation()} scale(0.66)"
          />
        }
        <Slab shelf={workshop.shelf} shows_gaps={true}/>
        for mug in workshop.shelf.mugs key (mug.body.column, mug.body.row) {
          <Greenware mug={mug}/>
        }
      </g>
      for i, cell in hexagon key i { <Spot cell={cell}/> }
    </svg>
  </div>
}

// Its glaze goes by its cell, so that no edit changes another mug's.
view Greenware(mug: Mug) {
  live gliding = glide(pose_of(mug))

  <g class="greenware">
    <TopMug
      pose={@gliding.pose}
      decor={glazes.decor(mug.body.column + 13 * mug.body.row)}
      finish={:raw}
    />
  </g>
}

view Spot(cell: Cell) {
  <polygon
    id={cursor.id_of(cell)}
    class="spot"
    points={cell_outline}
    transform={center(cell).translation()}
    role="button"
    tabindex={if cursor.cell == cell { 0 } else { -1 }}
    aria-label={describe(cell, workshop.shelf)}
    on.focus={cursor.place(cell)}
    on.click={workshop.use_tool(workshop.tool, cell)}
    on.keydown.enter={if not event.repeat { workshop.use_tool(workshop.tool, cell) }}
    on.keydown.space.prevent={if not event.repeat { workshop.use_tool(workshop.tool, cell) }}
  />
}
