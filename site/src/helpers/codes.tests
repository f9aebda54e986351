// The codes of the handmade shelves that several tests use.

// Eight mugs around a hole, with a par of 3.
pub const ring = "xxxx-xo43x-x1ooox-x2oxo5x-xo1o3x-xo4ox-xxxx"

// The ring with one mug turned, which has a par of 2.
pub const easy_ring = "xxxx-xo43x-x2ooox-x2oxo5x-xo1o3x-xo4ox-xxxx"

// The ring with its hole mended, so that it starts with room.
pub const ring_with_room = "xxxx-xo43x-x1ooox-x2ooo5x-xo1o3x-xo4ox-xxxx"

// The ring with mug 7 turned up left, which leaves no way to make room.
pub const ring_with_no_way = "xxxx-xo43x-x1ooox-x2oxo5x-xo1o5x-xo4ox-xxxx"

// These two aren't shelves. In one, the handles of mugs 6 and 7 share a cell, and in the other, mug
// 6's hangs over the hole.
pub const ring_with_overlap = "xxxx-xo43x-x1ooox-x2oxo5x-xo1o4x-xo4ox-xxxx"
pub const ring_over_hole = "xxxx-xo43x-x1ooox-x2oxo5x-xo6o3x-xo4ox-xxxx"

// This has the same mugs as shelf 18.
pub const like_18 = "o1oo-353o5-o2o61o-ooo1o1o-622o1o-ooo5o-1oo4"

// The whole hexagon is cut away.
pub const no_cells = "xxxx-xxxxx-xxxxxx-xxxxxxx-xxxxxx-xxxxx-xxxx"
