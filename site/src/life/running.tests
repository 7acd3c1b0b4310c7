// How a test lets time pass, for a whole world or for a scene.
import ./world { World }

pub const world_tick: F32 = 1.0 / 30.0

pub trait Running {
  const steps_a_second: Int
  take_step(edit self)
}

pub fn Running.run_for(edit self, seconds: Int) {
  for _ in 0..seconds * Self.steps_a_second { @take_step() }
}

pub fn Running.run_until(edit self, is_done: fn(Self) -> Bool) {
  for _ in 0..60 * Self.steps_a_second {
    @take_step()
    if is_done(self) { return }
  }

  panic("it didn't happen in a minute")
}

World is Running {
  steps_a_second = 30
  fn take_step(edit self) { @step(world_tick) }
}
