// Why a code is read rightly. `cells` and `mugs` are what `read` has found in it.
part of code

spec fn is_read_to(code: Str, end: Int, cells: [Cell], mugs: [Mug]) -> Bool {
  is_in_reading_order(mugs)
    and (every cell in cells {
      any i in 0..end { spots[i] == cell and code[i] != 'x' }
    })
    and (every mug in mugs {
      any i in 0..end { spots[i] == mug.body and code[i] == digit(mug.facing) }
    })
    and every i in 0..end {
      match spots[i] {
        none => code[i] == '-'
        some(cell) => code[i] == 'x'
          or (cells.has(cell)
            and (code[i] == 'o'
              or any mug in mugs { mug.body == cell and code[i] == digit(mug.facing) }))
      }
    }
}

proof fn has_a_spot(cell: Cell) {
  require hexagon.has(cell)
  claim spots.has(cell)
}

proof fn spots_differ(i: Int, j: Int) {
  require 0 <= i < spots.size and 0 <= j < spots.size and spots[i] is not none
  claim spots[i] != spots[j] or i == j
}

proof fn spot_is_written_back(code: Str, shelf: Shelf, i: Int) {
  require code.size == spots.size and is_read_to(code, spots.size, shelf.cells, shelf.mugs)
  require 0 <= i < spots.size
  claim code[i] == mark_at(shelf, spots[i])

  prove every j in 0..spots.size { spots[i] is none or spots[i] != spots[j] or i == j } by {
    if spots[i] is not none { spots_differ(i, j) }
  }
}

proof fn is_written_back(code: Str, cells: [Cell], mugs: [Mug]) {
  require code.size == spots.size and is_read_to(code, spots.size, cells, mugs)
  claim every shelf: Shelf {
    if shelf.cells == cells and shelf.mugs == mugs { is_code_of(code, shelf) }
  } by {
    if shelf.cells == cells and shelf.mugs == mugs {
      prove every i in 0..spots.size { code[i] == mark_at(shelf, spots[i]) } by {
        spot_is_written_back(code, shelf, i)
      }
    }
  }
}

proof fn finds_at(drawn: Shelf, code: Str, cells: [Cell], mugs: [Mug], i: Int, cell: Cell) {
  require code.size == spots.size and is_read_to(code, spots.size, cells, mugs)
  require 0 <= i < spots.size and spots[i] == cell
  require drawn.cells.has(cell) and code[i] == mark_at(drawn, cell)
  claim cells.has(cell) and every mug in drawn.mugs { mug.body != cell or mugs.has(mug) }
}

proof fn finds_those_of(drawn: Shelf, code: Str, cells: [Cell], mugs: [Mug]) {
  require code.size == spots.size
    and is_read_to(code, spots.size, cells, mugs)
    and is_code_of(code, drawn)
    and is_cut_from_hexagon(drawn)
  claim has_just(drawn, cells, mugs)

  prove every cell in drawn.cells {
    cells.has(cell) and every mug in drawn.mugs { mug.body != cell or mugs.has(mug) }
  } by {
    has_a_spot(cell)
    if spots.find(cell) is some(i) { finds_at(drawn, code, cells, mugs, i, cell) }
  }
}

proof fn are_a_fit(drawn: Shelf, cells: [Cell], mugs: [Mug]) {
  require has_just(drawn, cells, mugs) and is_in_reading_order(mugs)
  claim shelf.all_fit(cells, mugs)
}

proof fn finds_all(code: Str, cells: [Cell], mugs: [Mug]) {
  require code.size == spots.size and is_read_to(code, spots.size, cells, mugs)
  claim every drawn: Shelf {
    if is_code_of(code, drawn) and is_cut_from_hexagon(drawn) {
      has_just(drawn, cells, mugs) and shelf.all_fit(cells, mugs)
    }
  } by {
    if is_code_of(code, drawn) and is_cut_from_hexagon(drawn) {
      finds_those_of(drawn, code, cells, mugs)
      are_a_fit(drawn, cells, mugs)
    }
  }
}
