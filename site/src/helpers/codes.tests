// The codes of the handmade shelves that several tests use.

// Eight mugs around a hole, with a par of 3.
pub const ring = "xxxx-xo43x-x1ooox-x2oxo5x-xo1o3x-xo4ox-xxxx"

// The ring with one mug turned, which has a par of 2.
pub const easy_ring = "xxxx-xo43x-x2ooox-x2oxo5x-xo1o3x-xo4ox-xxxx"

// This has the same mugs as shelf 18.
pub const like_18 = "o1oo-353o5-o2o61o-ooo1o1o-622o1o-ooo5o-1oo4"
