// A mug's pose as it glides to wherever it should be.
import ../geometry { Pose }

// The time in which a gliding mug covers about two thirds of the way that's left.
const glide_ms = 65.0

pub helper glide(target: Pose) {
  pub var pose = target

  task follow {
    run while @pose != target

    var last_frame = await Window.next_frame()
    loop {
      now = await Window.next_frame()
      next = @pose.toward(target, 1.0 - ((last_frame - now) / glide_ms).exp())
      last_frame = now
      is_instant = Window.matches_media("(prefers-reduced-motion: reduce)")
      @pose = if is_instant or next.is_near(target) { target } else { next }
    }
  }
}
