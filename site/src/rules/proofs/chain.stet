// The lemmas behind chain.stet's claims.
part of chain

// A mug that the pusher sets moving is one deeper than the pusher.
spec fn deepened(depths: Depths, before: [Motion], pusher: Int) -> Depths {
  Depths {
    of: range_list(0, before.size)
      .map(mug => if before[mug] == :still { depths.of[pusher] + 1 } else { depths.of[mug] }),
  }
}

proof fn pushes_go_deeper(
  shelf: Shelf,
  twisted: Int,
  pusher: Int,
  before: [Motion],
  after: [Motion],
  depths: Depths,
) {
  require before.size == shelf.mugs.size and 0 <= pusher < before.size and before[pusher] != :still
  require are_all_pushed(shelf, before, twisted, depths)
  require only_adds_pushes(shelf, pusher, before, after)
  claim are_all_pushed(shelf, after, twisted, deepened(depths, before, pusher))
}

// Any plan that carries out the twist has to move a pushed mug the same way, by induction on depth.
proof fn is_forced(
  shelf: Shelf,
  twist: Twist,
  motions: [Motion],
  depths: Depths,
  plan: [Motion],
  mug: Int,
) {
  require motions.size == shelf.mugs.size
    and 0 <= twist.mug < motions.size
    and 0 <= mug < motions.size
  require motions[twist.mug] == :turn(twist.spin)
    and are_all_pushed(shelf, motions, twist.mug, depths)
  require carries_out(shelf, twist, plan)
  claim agrees(motions, plan, mug)
  decreases depths.of[mug]

  prove every pusher in 0..motions.size {
    if depths.of[pusher] < depths.of[mug] { agrees(motions, plan, pusher) }
  } by {
    is_forced(shelf, twist, motions, depths, plan, pusher)
  }
}
