// What one octopus remembers of the fish that it has hunted with, and the two choices that it makes
// from that: whom to follow, and whom to drive off.

pub type FishId = Size

// How well a fish's signals have turned out. The latest ones count the most.
pub type Record = Int where 0 <= it <= 100

pub const strangers_record = 50

// `helped` and `taken` count shrimp. Unlike the record they never fade, so old help is never
// forgotten.
pub data Acquaintance {
  record: Record = strangers_record,
  helped: Size = 0,
  taken: Size = 0,
  punches: Size = 0,
}

pub fn Acquaintance.is_freeloader(self) -> Bool { @taken > @helped }

pub type Memory { known: Map<FishId, Acquaintance> = Map() }
  // A fish that has never taken a shrimp has never been punched.
  claim every _, fish in @known { fish.taken > 0 or fish.punches == 0 }

pub fn Memory.new() -> Memory {
  claim every fish: FishId { result.of(fish) == Acquaintance {} }

  Memory {}
}

pub fn Memory.of(self, fish: FishId) -> Acquaintance { @known.get(fish) else Acquaintance {} }

spec fn differs_only_in(before: Memory, after: Memory, fish: FishId) -> Bool {
  every other: FishId { other == fish or after.of(other) == before.of(other) }
}

// ## Learning

// The octopus followed this fish's signal, and flushed this many shrimp. The record moves a third
// of the way to its top or its bottom. The credit for the shrimp comes from `note_find`.
pub fn Memory.note_signal(edit self, fish: FishId, flushed: Size) {
  spec before = old @of(fish)

  claim @of(fish) == Acquaintance { ..before, record: @of(fish).record }
  claim if flushed > 0 { @of(fish).record >= min(before.record + 1, 100) }
  claim if flushed == 0 { @of(fish).record <= max(before.record - 1, 0) }
  claim differs_only_in(old self, self, fish)

  known = @of(fish)
  record = if flushed > 0 { 100 - (100 - known.record) * 2 / 3 } else { known.record * 2 / 3 }
  @known[fish] = Acquaintance { ..known, record }
}

// This fish helped find this many shrimp. It was signaling where they were flushed, whether or not
// it was followed, or it turned them back from an exit.
pub fn Memory.note_find(edit self, fish: FishId, found: Size) {
  claim @of(fish) == Acquaintance { ..old @of(fish), helped: @of(fish).helped }
  claim @of(fish).helped == old @of(fish).helped + found
  claim differs_only_in(old self, self, fish)

  known = @of(fish)
  @known[fish] = Acquaintance { ..known, helped: known.helped + found }
}

// This fish ate a shrimp that the octopus had flushed.
pub fn Memory.note_meal(edit self, fish: FishId) {
  claim @of(fish) == Acquaintance { ..old @of(fish), taken: @of(fish).taken }
  claim @of(fish).taken == old @of(fish).taken + 1
  claim differs_only_in(old self, self, fish)

  known = @of(fish)
  @known[fish] = Acquaintance { ..known, taken: known.taken + 1 }
}

// ## Choosing

// The signaling fish with the best record. In a tie the octopus stays with its `leader`, so that
// it doesn't dither between two fish.
pub fn Memory.choose_leader(self, signaling: [FishId], leader: FishId?) -> FishId? {
  claim (result is none) == signaling.is_empty()
  claim if result is some(chosen) {
    signaling.has(chosen) and every fish in signaling { @of(fish).record <= @of(chosen).record }
  }

  // It never leaves a fish that's still signaling, except for a better one.
  claim if leader is some(left) and result is some(chosen) and signaling.has(left) {
    chosen == left or @of(chosen).record > @of(left).record
  }

  var best = try signaling.first()
  if leader is some(current) and signaling.has(current) { best = current }
  for fish in signaling {
    if @of(fish).record > @of(best).record { best = fish }
  }

  best
}

// Only `drive_off` can make a Punch, so holding one shows that it was deserved.
pub check Punch { pub fish: FishId }

// The octopus punches this companion if it has taken more than it helped find.
pub fn Memory.drive_off(edit self, fish: FishId) -> Punch? {
  spec before = old @of(fish)

  claim (result is not none) == (before.taken > before.helped)
  claim if result is some(punch) { punch.fish == fish }
  claim @of(fish) == Acquaintance { ..before, punches: @of(fish).punches }
  claim @of(fish).punches == before.punches + (if result is none { 0 } else { 1 })
  claim differs_only_in(old self, self, fish)

  known = @of(fish)
  if not known.is_freeloader() { return none }
  @known[fish] = Acquaintance { ..known, punches: known.punches + 1 }
  Punch { fish }
}
