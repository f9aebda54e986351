// The bare shelf, with its free cells lit.
import ../geometry { center }
import ../rules/shelf { Shelf }
import ./place { place_of }

pub const cell_outline = "0,-57.7 50,-28.9 50,28.9 0,57.7 -50,28.9 -50,-28.9"

pub view Slab(shelf: Shelf, shows_gaps: Bool) {
  <g class="side" transform="translate(0 14)"><Hexagons shelf={shelf}/></g>
  <g class="edge"><Hexagons shelf={shelf}/></g>
  <g class="top"><Hexagons shelf={shelf}/></g>
  for cell in shelf.free_cells() if shows_gaps key (cell.column, cell.row) {
    <polygon
      class="gap"
      role="img"
      aria-label="Free cell, {place_of(cell, shelf)}"
      points={cell_outline}
      transform="{center(cell).translation()} scale(0.8)"
    />
  }
}

view Hexagons(shelf: Shelf) {
  for i, cell in shelf.cells key i {
    <polygon points={cell_outline} transform={center(cell).translation()}/>
  }
}
