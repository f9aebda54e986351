// The firing that's played once the last mug is on the shelf.
import ./sound

pub type Stage = cold | loading | heating | cooling | done

const room_temperature = 20
pub const peak_temperature = 1240
const tick = 50ms

pub var stage = Stage.cold
pub var temperature = room_temperature

// The transitions in kiln.css and top_mug.css are timed to fit these stages.
pub action light(mugs: Int) {
  restart if running

  @stage = :loading
  await sleep(700ms)
  sound.clink(1)
  @stage = :heating
  await ramp_to(peak_temperature, 2500ms)
  @stage = :cooling
  sound.ping(mugs)
  await ramp_to(room_temperature, 2000ms)
  @stage = :done
}

pub fn put_out() {
  light.stop()
  @stage = :cold
  @temperature = room_temperature
}

fn ramp_to(target: Int, time: Duration) {
  start = @temperature
  ticks = time.ms() / tick.ms()
  for passed in 1..=ticks {
    await sleep(tick)
    @temperature = start + (target - start) * passed / ticks
  }
}
