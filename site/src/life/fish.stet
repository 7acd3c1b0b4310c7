// A fish, and what it does while it's in a party.
import shading { Vec2, direction }
import ../rules/ledger { CreviceId }
import ../rules/memory { FishId }
import ./body { Body }
import ./habitat { Habitat }
import ./octopus { Octopus }
import ./shrimp { Runaway }
import ./species { Species }
import ./track { Track }

// A fish leaves a party after this many seconds without a meal, or sooner if it's being ignored.
pub const full_patience: F32 = 50
const cost_of_being_ignored: F32 = 15

pub const wake_seconds = 7.0
const sniffing_seconds: F32 = 0.9
const signaling_seconds: F32 = 7
const dashing_speed: F32 = 3.6
const guarding_distance: F32 = 2.15

// A blocker guards the way from one crevice to another.
pub type Errand =
  | idle
  | searching(CreviceId)
  | sniffing(CreviceId)
  | signaling(CreviceId)
  | guarding(crevice: CreviceId, exit: CreviceId)

// `clock` is how long it has been on its errand, and `busy_jaws` how long until it can snap again.
// `ignored` is how long it has been signaling in vain, and `wake` is its own short track.
pub data Fish {
  id: FishId,
  species: Species,
  body: Body,
  errand: Errand = :idle,
  clock: F32 = 0,
  busy_jaws: F32 = 0,
  ignored: F32 = 0,
  patience: F32 = full_patience,
  wake: Track = Track(wake_seconds),
} where errand is not :signaling(_) or species.role is :scout(_, _)

pub fn Fish.begin(edit self, errand: Errand) {
  proved require errand is not :signaling(_) or @species.role is :scout(_, _)

  (@errand, @clock, @ignored) = (errand, 0, 0)
}

// The crevice that it's signaling at.
pub fn Fish.signal(self) -> CreviceId? {
  if @errand is :signaling(crevice) { crevice } else { none }
}

// Whether the octopus is heading for its crevice or pouncing on it, whichever fish it's following.
pub fn Fish.is_heeded_by(self, host: Octopus) -> Bool {
  claim result == (host.activity is :traveling(goal) | :pouncing(goal) and @signal() == goal)

  @errand is :signaling(crevice) and host.target() == crevice
}

pub fn Fish.mouth(self) -> Vec2 { @body.at + @body.facing * (@species.length * 0.45) }

pub fn Fish.swim(edit self, goal: Vec2, speed: F32, interest: Vec2, seconds: F32) {
  @clock += seconds
  @busy_jaws -= seconds
  @body.swim_to(goal, speed, 2 + speed * 0.9, seconds)
  @body.turn(interest, 5.5, seconds)

  // A signal is a quick shimmy on the spot.
  effort = if @errand is :signaling(_) { 4 } else { 0.8 + @body.velocity.length() }
  @body.beat(effort, seconds)
}

pub fn Fish.accompany(
  edit self,
  host: Octopus,
  runaways: [Runaway],
  edit habitat: Habitat,
  seconds: F32,
) {
  claim @id == old @id
  claim if old @errand is :signaling(crevice) and host.target() == crevice {
    @errand == :signaling(crevice)
  }

  claim identical(habitat.ledger, old habitat.ledger) and identical(habitat.news, old habitat.news)

  @patience -= seconds
  @wake.extend(@body.at, habitat.time, none)
  if @quarry(runaways) is some(quarry) {
    @swim(quarry, dashing_speed, quarry, seconds)
    return
  }

  if @species.role is :scout(nose, haste) { @scout(nose, haste, host, edit habitat, seconds) }
  match @errand {
    :idle => @swim(@place_beside(host, habitat.time), @species.pace, host.body.at, seconds)
    :searching(crevice) | :sniffing(crevice) | :signaling(crevice) =>
      @point_at(habitat.reef.crevices[crevice], host, seconds)
    :guarding(crevice, exit) => {
      (from, to) = (habitat.reef.crevices[crevice], habitat.reef.crevices[exit])
      @swim(
        from + (to - from).normalize_or_zero() * guarding_distance,
        @species.pace,
        from,
        seconds,
      )
    }
  }
}

// Where to dash for the nearest shrimp, if it's free to chase one.
fn Fish.quarry(self, runaways: [Runaway]) -> Vec2? {
  if runaways.is_empty() or @busy_jaws > 0.5 or @errand is not :idle { return none }
  nearest = try runaways.min_by(runaway => @body.distance_to(runaway.body.at))
  if nearest.is_exposed() { nearest.body.at + nearest.body.velocity * 0.3 } else { none }
}

// Each fish has its own place in a slowly turning ring. A scrounger keeps closest.
fn Fish.place_beside(self, host: Octopus, time: F64) -> Vec2 {
  radius: F32 = if @species.role is :scrounger { 1.45 } else { 1.9 }
  ring = direction(F32(@id % 100) * 2.4 + F32(time) * 0.25) * radius
  host.body.at + host.body.velocity * 0.3 + ring
}

// It hangs with its nose at the crevice, and backs away to make room for the octopus.
fn Fish.point_at(edit self, crevice: Vec2, host: Octopus, seconds: F32) {
  gap: F32 = if host.body.distance_to(crevice) < 2 { 1.6 } else { 0.3 + @species.length / 2 }
  @swim(crevice + (@body.at - crevice).normalize_or_zero() * gap, @species.pace, crevice, seconds)
}

// A scout goes ahead to a crevice, sniffs it, and signals if it thinks that there are shrimp.
fn Fish.scout(
  edit self,
  nose: F32,
  haste: F32,
  host: Octopus,
  edit habitat: Habitat,
  seconds: F32,
) {
  proved require @species.role is :scout(_, _)

  match @errand {
    :idle => if @clock > 1 {
      ahead = host.body.at + host.body.facing * 4
      @begin(:searching(habitat.pick_crevice(ahead, nose)))
    }
    :searching(crevice) => if @body.distance_to(habitat.reef.crevices[crevice]) < 1 {
      @begin(:sniffing(crevice))
    } else if @clock > 8 {
      @begin(:idle)
    }
    :sniffing(crevice) => if @clock > sniffing_seconds {
      is_promising = habitat.ledger.hidden[crevice] > 0 or habitat.dice.chance(haste)
      @begin(if is_promising { :signaling(crevice) } else { :idle })
    }
    :signaling(_) => {
      @ignored = if @is_heeded_by(host) { 0 } else { @ignored + seconds }
      if @ignored > signaling_seconds {
        @patience -= cost_of_being_ignored
        @begin(:idle)
      }
    }
    :guarding(_, _) => @begin(:idle)
  }
}
