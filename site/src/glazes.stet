// What each mug looks like once it has been fired.

// Neighbors in this list are far apart in hue, since they end up side by side.
pub table Glaze | color: Literal | accent: Literal {
  cobalt        | "#2a63e0"      | "#e9f2ff"
  saffron       | "#ffb917"      | "#a8380f"
  jade          | "#12b07c"      | "#e6ffd6"
  oxblood       | "#dc2f3c"      | "#ffe0b0"
  turquoise     | "#1cc3d6"      | "#07477a"
  persimmon     | "#ff7429"      | "#fff1d0"
  plum          | "#9148d6"      | "#ffd86b"
  lime          | "#a3d12c"      | "#1d6138"
  peony         | "#ff6fa8"      | "#fff4f0"
}

pub type Pattern = dots | petals | rings | spiral | rays

pub data Decor { glaze: Glaze, pattern: Pattern }

// There are nine glazes and five patterns, so no two of 45 numbers in a row look alike.
pub fn decor(number: Int) -> Decor {
  Decor {
    glaze: Glaze.all[number.floor_mod(Glaze.all.size)],
    pattern: Pattern.all[number.floor_mod(Pattern.all.size)],
  }
}

expect Set.of(List.filled_by(45, decor)).size == 45
