// The account of every shrimp on the reef. Other modules decide when a shrimp is flushed, caught or
// safe, but only these methods can make it so.
import ./memory { FishId }

pub type CreviceId = Size
pub type OctopusId = Size
pub type ShrimpId = Size

pub type Hunter = octopus(OctopusId) | fish(FishId)

// Shrimp are numbered as they're flushed. `fleeing` has those that are out in the open, each with
// the crevice that it left.
pub type Ledger {
  pub readonly hidden: List<Size>,
  pub readonly fleeing: Map<ShrimpId, CreviceId> = Map(),
  meals: Map<Hunter, Size> = Map(),
  pub readonly arrived: Size = 0,
  pub readonly flushed: Size = 0,
  pub readonly eaten: Size = 0,
  pub readonly escaped: Size = 0,
  pub readonly scooped: Size = 0,
}
  // No shrimp appears or vanishes uncounted.
  claim @arrived == @hidden.sum() + @fleeing.size + @eaten + @scooped
  // Each one that was flushed is still fleeing, or has met exactly one of its two fates.
  claim @flushed == @fleeing.size + @eaten + @escaped
  // Each one that was eaten made one meal.
  claim @eaten == @meals.values().sum()
  claim every shrimp, _ in @fleeing { shrimp < @flushed }

pub fn Ledger.new(crevice_count: Size) -> Ledger {
  claim result.hidden.size == crevice_count and result.arrived == 0

  Ledger { hidden: List.filled(crevice_count, 0) }
}

pub fn Ledger.meals_of(self, hunter: Hunter) -> Size { @meals.get(hunter) else 0 }

spec fn differs_only_at(before: [Size], after: [Size], crevice: CreviceId) -> Bool {
  before.size == after.size
    and every other in 0..before.size { other == crevice or after[other] == before[other] }
}

// Whether this shrimp has stopped fleeing, and all the others are as they were.
spec fn has_stopped(before: Ledger, after: Ledger, shrimp: ShrimpId) -> Bool {
  not after.fleeing.has(shrimp) and every other: ShrimpId {
    other == shrimp or after.fleeing.get(other) == before.fleeing.get(other)
  }
}

// A new shrimp comes to the reef, from the open sea or from the viewer.
pub fn Ledger.settle(edit self, crevice: CreviceId) {
  require crevice < @hidden.size
  claim @hidden[crevice] == old @hidden[crevice] + 1
  claim differs_only_at(old @hidden, @hidden, crevice)
  claim identical(self, Ledger { ..old self, hidden: @hidden, arrived: @arrived })

  @hidden[crevice] += 1
  @arrived += 1
}

// Whether nothing has changed but the counts of the shrimp that are hidden and scooped.
pub spec fn Ledger.is_only_scooped_from(self, before: Ledger) -> Bool {
  identical(self, Ledger { ..before, hidden: @hidden, scooped: @scooped })
}

// The viewer takes a crevice's shrimp away for good.
pub fn Ledger.scoop(edit self, crevice: CreviceId) {
  require crevice < @hidden.size
  claim @hidden[crevice] == 0 and @scooped == old @scooped + old @hidden[crevice]
  claim differs_only_at(old @hidden, @hidden, crevice)
  claim @is_only_scooped_from(old self)

  @scooped += @hidden[crevice]
  @hidden[crevice] = 0
}

// Drives one shrimp out of a crevice, if it has any. The shrimp's number has never been used
// before.
pub fn Ledger.flush(edit self, crevice: CreviceId) -> ShrimpId? {
  require crevice < @hidden.size
  claim (result is none) == (old @hidden[crevice] == 0)
  claim if result is none { identical(self, old self) }
  claim if result is some(shrimp) {
    shrimp == old @flushed
      and @flushed == shrimp + 1
      and @fleeing.get(shrimp) == crevice
      and @hidden[crevice] == old @hidden[crevice] - 1
      and has_stopped(self, old self, shrimp)
  }

  claim differs_only_at(old @hidden, @hidden, crevice)
  claim identical(@meals, old @meals)

  if @hidden[crevice] == 0 { return none }
  shrimp = @flushed
  @hidden[crevice] -= 1
  @fleeing[shrimp] = crevice
  @flushed += 1
  shrimp
}

// Gives a fleeing shrimp to a hunter. It returns false if the shrimp has already met its fate.
pub fn Ledger.eat(edit self, shrimp: ShrimpId, hunter: Hunter) -> Bool {
  claim result == old @fleeing.has(shrimp)
  claim if not result { identical(self, old self) }
  claim if result { @meals_of(hunter) == old @meals_of(hunter) + 1 }
  claim every other: Hunter {
    other == hunter or @meals_of(other) == (old self).meals_of(other)
  }

  claim has_stopped(old self, self, shrimp)
  claim @hidden == old @hidden and @flushed == old @flushed and @escaped == old @escaped

  if not @fleeing.has(shrimp) { return false }
  _ = @fleeing.swap_remove(shrimp)
  @meals.get_or_insert(hunter, 0) += 1
  @eaten += 1
  true
}

// Hides a fleeing shrimp again. It returns false if the shrimp has already met its fate, or if this
// is the crevice that it was flushed from.
pub fn Ledger.shelter(edit self, shrimp: ShrimpId, crevice: CreviceId) -> Bool {
  require crevice < @hidden.size
  claim result == (old @fleeing.has(shrimp) and old @fleeing.get(shrimp) != crevice)
  claim if not result { identical(self, old self) }
  claim if result { @hidden[crevice] == old @hidden[crevice] + 1 }
  claim if result { has_stopped(old self, self, shrimp) }
  claim differs_only_at(old @hidden, @hidden, crevice)
  claim identical(@meals, old @meals) and @flushed == old @flushed

  origin = @fleeing.get(shrimp) else return false
  if origin == crevice { return false }
  _ = @fleeing.swap_remove(shrimp)
  @hidden[crevice] += 1
  @escaped += 1
  true
}
