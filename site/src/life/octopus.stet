// An octopus: how it travels, and how it pounces.
import shading { Vec2, direction, mix, sin, smoothstep }
import ../rules/ledger { CreviceId, OctopusId }
import ../rules/memory { Memory }
import ./body { Body }
import ./habitat { Habitat }
import ./track { Leader }

// A pounce rears up, lands with its web spread, and holds the crevice while the shrimp run.
pub const landing_seconds: F32 = 0.6
pub const pounce_seconds: F32 = 2.6

pub type Activity = resting | traveling(CreviceId) | pouncing(CreviceId)

// `leader` is the fish whose signal it's following. `clock` is how long it has been at its
// activity, and `busy_arms` how long until it can snatch again. `jet` goes from 0 when it's
// sprawled on the bed to 1 when it's swimming.
pub data Octopus {
  id: OctopusId,
  body: Body,
  memory: Memory = Memory(),
  activity: Activity = :resting,
  leader: Leader? = none,
  clock: F32 = 0,
  busy_arms: F32 = 0,
  jet: F32 = 0,
}

pub fn Octopus.begin(edit self, activity: Activity) { (@activity, @clock) = (activity, 0) }

// The crevice that it's going to, or is at.
pub fn Octopus.target(self) -> CreviceId? {
  match @activity {
    :resting => none
    :traveling(crevice) | :pouncing(crevice) => crevice
  }
}

// Once it has rested for `longest_rest` seconds, it picks a crevice itself. This returns the
// crevice, at the moment when a pounce lands on one.
pub fn Octopus.step(
  edit self,
  edit habitat: Habitat,
  longest_rest: F32,
  seconds: F32,
) -> CreviceId? {
  claim @id == old @id and identical(@memory, old @memory) and @leader == old @leader
  claim if @activity is :pouncing(crevice) { old @target() == crevice }
  claim if result is some(crevice) {
    @activity == :pouncing(crevice) and @activity == old @activity
  }

  claim if result is not none { old @clock < landing_seconds <= @clock }

  had_landed = @clock >= landing_seconds
  @clock += seconds
  @busy_arms -= seconds
  @swim(habitat, seconds)
  match @activity {
    :resting => if @clock > longest_rest {
      @begin(:traveling(habitat.pick_crevice(@body.at + @body.facing * 3, 0)))
    }
    :traveling(crevice) => if @body.distance_to(habitat.reef.crevices[crevice]) < 1 {
      @begin(:pouncing(crevice))
    }
    :pouncing(crevice) => {
      if not had_landed and @clock >= landing_seconds { return crevice }
      if @clock > pounce_seconds { @begin(:resting) }
    }
  }

  none
}

// It travels in surges, one for each squeeze of its mantle.
fn Octopus.swim(edit self, habitat: Habitat, seconds: F32) {
  goal = if @target() is some(crevice) { habitat.reef.crevices[crevice] } else { @body.at }
  is_traveling = @activity is :traveling(_)
  @jet = mix(@jet, if is_traveling { 1 } else { 0 }, min(seconds * 4, 1))
  @body.beat(0.3 + @jet * 0.55, seconds)
  if is_traveling {
    @body.swim_to(@body.at + @course_to(goal) * 3, 1.7 + sin(@body.stroke) * 1.1, 3.5, seconds)
  } else {
    @body.swim_to(goal, 2.4, 7, seconds)
  }

  @body.turn(if is_traveling { goal } else { @body.at + @body.facing }, 1 + @jet * 3.5, seconds)
}

// It sets off the way that it's facing, sweeps round, and meanders until it's nearly there.
fn Octopus.course_to(self, goal: Vec2) -> Vec2 {
  freedom = smoothstep(1.2, 3, @body.distance_to(goal))
  meander = direction(sin(@clock * 1.5 + F32(@id)) * freedom * 0.9)
  toward = (goal - @body.at).normalize_or_zero().rotate(meander)
  (@body.facing * (freedom * 1.15) + toward).normalize_or_zero()
}

// How far the web between its arms is spread, from 0 to 1.
pub fn Octopus.spread(self) -> F32 {
  if @activity is not :pouncing(_) { return 0 }
  smoothstep(landing_seconds - 0.3, landing_seconds, @clock)
    * smoothstep(pounce_seconds, pounce_seconds - 0.8, @clock)
}
