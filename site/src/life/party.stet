// One octopus, the fish that hunt with it, and the shrimp that they have put to flight.
// Start with `Party.step`. The spec functions that the claims use are in the last section.
import shading { Vec2 }
import ../rules/ledger { CreviceId }
import ../rules/memory { Acquaintance, FishId }
import ./fish { Fish, full_patience, wake_seconds }
import ./habitat { Habitat }
import ./net { Sweep }
import ./octopus { Octopus, landing_seconds }
import ./shrimp { Runaway, match_books }
import ./snapping
import ./stray { Stray }
import ./tally { has_kept_up, has_noted_meals, has_told_all }
import ./temper { Temper }
import ./track { Leader, Track }

// `luck` is the number of shrimp that it has flushed lately, which draws other fish to it.
// `finders` are the companions that were signaling the crevice as its latest pounce began.
pub data Party {
  octopus: Octopus,
  companions: List<Fish> = [],
  runaways: List<Runaway> = [],
  finders: Set<FishId> = Set(),
  luck: F32 = 0,
  punches: Size = 0,
  temper: Temper = Temper {},
  track: Track = Track(45.0),
}

// How many species it has.
pub fn Party.variety(self) -> Int { Set.of(@companions.map(fish => fish.species)).size }

// The distance to its nearest member.
pub fn Party.distance_to(self, place: Vec2) -> F32 {
  var nearest = @octopus.body.distance_to(place)
  for fish in @companions { nearest = min(nearest, fish.body.distance_to(place)) }
  nearest
}

// ## A party's turn

// The fish swim, and then the octopus does, which may land a pounce. Fleeing shrimp are blocked and
// chased. Last, hungry fish leave, and the octopus picks whom to follow and may punch a freeloader.
// This returns the fish that have left.
pub fn Party.step(edit self, edit habitat: Habitat, seconds: F32) -> List<Stray> {
  claim @has_kept_books(old self, old habitat, habitat)
  claim has_told_all(old habitat, habitat, @punches - old @punches)
  claim @follows_best_signal()
  claim if old @octopus.leader is some(former) { @is_loyal_to(former.fish) }

  // It pounces where it was heading, and keeps the leader that took it there.
  claim if @octopus.activity is :pouncing(crevice) {
    old @octopus.target() == crevice and @octopus.leader == old @octopus.leader
  }

  // The finders are just the companions that signal the crevice as a pounce begins, and its leader
  // is one of them. They stay the same until the pounce is over.
  claim if @octopus.activity is :pouncing(crevice) and old @octopus.activity is not :pouncing(_) {
    every id: FishId { @finders.has(id) == @is_signaling(id, crevice) }
  } else {
    identical(@finders, old @finders)
  }

  claim if (old self).follows_best_signal() and (old self).is_led_by_finder() {
    @is_led_by_finder()
  }

  // A pounce that lands flushes the crevice that it's on, and nothing else is ever flushed.
  claim after Octopus.step(_, _, _, _) returned some(crevice) {
    Party.flush(crevice: crevice) called
  }

  claim before Party.flush(_, _, crevice) { last Octopus.step returned some(crevice) }
  claim before shrimp.flush_all(_, crevice) { last Octopus.step returned some(crevice) }

  // No fish is lost or doubled.
  claim every id: FishId {
    @count_of(id) + stray.count_of(result, id) == (old self).count_of(id)
  }

  // A fish leaves only of its own accord, or with a punch that it deserved. Either way it shuns
  // this octopus.
  claim every stray in result { stray.shunned == @octopus.id }
  claim every stray in result {
    known = @octopus.memory.of(stray.fish.id)
    if stray.dazed > 0 { known.taken > known.helped } else { stray.fish.patience <= 0 }
  }

  // A fish whose signal is heeded isn't punched, and doesn't leave or give up, until the pounce
  // lands or the octopus turns away. No swing starts at it either.
  claim if @octopus.target() is some(crevice) and old @octopus.target() == crevice {
    has_landed =
      @octopus.activity is :pouncing(_) and old @octopus.clock < landing_seconds <= @octopus.clock
    has_landed or every id: FishId {
      if (old self).is_signaling(id, crevice) { @is_signaling(id, crevice) }
    }
  }

  claim if old @temper.swing is none and @temper.swing is some(swing) {
    any fish in @companions { fish.id == swing.fish and not fish.is_heeded_by(@octopus) }
  }

  @luck *= 1 - seconds / 25
  for edit fish in @companions { fish.accompany(@octopus, @runaways, edit habitat, seconds) }
  @make_room(seconds)
  prove if @octopus.target() is some(crevice) {
    every id: FishId {
      if (old self).is_signaling(id, crevice) { @is_signaling(id, crevice) }
    }
  }

  // An octopus that has company waits longer for a signal before it goes off by itself.
  longest_rest: F32 = if @companions.is_empty() { 1.5 } else { 3.5 }
  was_pouncing = @octopus.activity is :pouncing(_)
  if @octopus.step(edit habitat, longest_rest, seconds) is some(crevice) {
    @flush(edit habitat, crevice)
  } else if not was_pouncing and @octopus.activity is :pouncing(crevice) {
    @finders = @signalers_at(crevice)
  }

  @track.extend(@octopus.body.at, habitat.time, @octopus.leader)
  @block_exits(edit habitat)
  @chase(edit habitat, seconds)

  // Up to here, no fish has left.
  prove @has_same_fish(old self)
  var leavers = @let_go()

  // It chooses a signal first, so that it never swings at a fish and follows it in the same step.
  @heed_signals()
  if @lash_out(edit habitat, seconds) is some(stray) { leavers.push(stray) }
  @post_guards(habitat)
  leavers
}

// Fish edge away from each other and from the octopus.
fn Party.make_room(edit self, seconds: F32) {
  claim identical(self, Party { ..old self, companions: @companions })
  claim @has_same_fish(old self) and @has_same_signals(old self)

  for index in 0..@companions.size {
    for other in 0..index {
      push = @companions[index].body.push_from(@companions[other].body.at, 0.7) * seconds
      @companions[index].body.at += push
      @companions[other].body.at -= push
    }

    @companions[index].body.at += @companions[index].body.push_from(@octopus.body.at, 1.15)
      * seconds
  }
}

// ## Following a signal

// The octopus looks at the signals afresh on every step, until it pounces.
fn Party.heed_signals(edit self) {
  claim identical(@companions, old @companions) and identical(@octopus.memory, old @octopus.memory)
  claim @follows_best_signal()
  claim if old @octopus.leader is some(former) { @is_loyal_to(former.fish) }
  claim (@octopus.activity is :pouncing(_)) == (old @octopus.activity is :pouncing(_))
  claim if @octopus.activity is :pouncing(_) { identical(self, old self) }

  if @octopus.activity is :pouncing(_) { return }
  signaling = @companions.filter_map(fish => fish.signal().map(_ => fish.id))
  chosen = @octopus.memory.choose_leader(signaling, @octopus.leader?.fish)
  for fish in @companions {
    if fish.id == chosen and fish.signal() is some(crevice) {
      @octopus.leader = Leader { fish: fish.id, species: fish.species }
      @octopus.activity = :traveling(crevice)
      return
    }
  }

  if @octopus.leader.take() is not none { @octopus.begin(:resting) }
}

// Each blocker takes one exit of the crevice that the octopus is making for, while there are any.
fn Party.post_guards(edit self, habitat: Habitat) {
  claim identical(self, Party { ..old self, companions: @companions })
  claim @has_same_fish(old self) and @has_same_signals(old self)
  claim @companions.size == old @companions.size and every index, fish in old @companions {
    now = @companions[index]
    now.id == fish.id and now.species == fish.species and now.signal() == fish.signal()
  }

  var posted = 0
  for edit fish in @companions {
    if fish.species.role is not :blocker { continue }
    fish.errand = :idle
    crevice = @octopus.target() else continue
    exit = habitat.reef.exits[crevice].get(posted) else continue
    fish.errand = :guarding(crevice, exit)
    posted += 1
  }
}

// ## Flushing and chasing shrimp

fn Party.signalers_at(self, crevice: CreviceId) -> Set<FishId> {
  claim every id: FishId { result.has(id) == @is_signaling(id, crevice) }

  Set.of(@companions.filter(fish => fish.signal() == crevice).map(fish => fish.id))
}

// A pounce lands on this crevice.
fn Party.flush(edit self, edit habitat: Habitat, crevice: CreviceId) {
  spec found = old habitat.ledger.hidden[crevice]

  claim @has_kept_books(old self, old habitat, habitat) and @has_same_fish(old self)
  claim has_told_all(old habitat, habitat, 0)

  // Each finder has helped find all the shrimp, once, and no other fish has helped.
  claim every fish: FishId {
    (before, after) = ((old @octopus.memory).of(fish), @octopus.memory.of(fish))
    after.helped == before.helped + (if (old @finders).has(fish) { found } else { 0 })
      and after.taken == before.taken
      and after.punches == before.punches
  }

  // Only the record of the fish that was followed moves, whoever else signaled here.
  claim every fish: FishId {
    (before, after) = ((old @octopus.memory).of(fish), @octopus.memory.of(fish))
    if @octopus.leader?.fish != fish {
      after.record == before.record
    } else if found > 0 {
      after.record >= min(before.record + 1, 100)
    } else {
      after.record <= max(before.record - 1, 0)
    }
  }

  flushed = shrimp.flush_all(edit habitat, crevice)
  if @octopus.leader is some(leader) { @octopus.memory.note_signal(leader.fish, flushed.size) }
  spec judged = @octopus.memory
  for finder in @finders {
    invariant every fish: FishId {
      is_credited = @finders.has(fish) and not _rest.has(fish)
      now = @octopus.memory.of(fish)
      now == Acquaintance { ..judged.of(fish), helped: now.helped }
        and now.helped == judged.of(fish).helped + (if is_credited { flushed.size } else { 0 })
    }

    @octopus.memory.note_find(finder, flushed.size)
  }

  for edit fish in @companions {
    if fish.signal() == crevice { fish.begin(:idle) }
  }

  at = habitat.reef.crevices[crevice]
  habitat.announce(:pounced(@octopus.id, @octopus.leader?.fish, flushed.size, @finders), at, at)
  @luck += F32(flushed.size)
  @runaways.append(flushed)
}

// A shrimp that's turned back has to run past the hunters again, so that counts as finding it.
fn Party.block_exits(edit self, edit habitat: Habitat) {
  claim @has_kept_books(old self, old habitat, habitat)
  claim has_told_all(old habitat, habitat, 0)

  // The news has one block for each shrimp that has turned.
  claim habitat.news.size - old habitat.news.size == @shied() - (old self).shied()

  for fish in @companions {
    invariant has_kept_up(old @octopus, @octopus, old habitat.news, habitat.news)
    invariant habitat.news.size - old habitat.news.size == @shied() - (old self).shied()

    if fish.errand is not :guarding(_, _) { continue }
    for edit runaway in @runaways {
      invariant has_kept_up(old @octopus, @octopus, old habitat.news, habitat.news)
      invariant habitat.news.size - old habitat.news.size == @shied() - (old self).shied()

      if runaway.shy_from(fish.mouth(), habitat) {
        @octopus.memory.note_find(fish.id, 1)
        habitat.announce(:blocked(@octopus.id, fish.id), runaway.body.at, fish.mouth())
      }
    }
  }
}

// Each fleeing shrimp dashes on, and may be eaten or reach its refuge.
fn Party.chase(edit self, edit habitat: Habitat, seconds: F32) {
  claim @has_kept_books(old self, old habitat, habitat)
  claim @has_same_fish(old self) and @has_same_signals(old self)
  claim has_told_all(old habitat, habitat, 0)

  for index in reverse 0..@runaways.size {
    invariant has_kept_up(old @octopus, @octopus, old habitat.news, habitat.news)

    @runaways[index].dash(habitat, seconds)
    runaway = @runaways[index]
    is_eaten = snapping.try_to_eat(runaway, edit @octopus, edit @companions, edit habitat)
    prove has_kept_up(old @octopus, @octopus, old habitat.news, habitat.news)
    if is_eaten or runaway.try_to_hide(edit habitat) { _ = @runaways.remove(index) }
  }
}

// ## Punching

// Returns the fish that a blow drives off on this step.
fn Party.lash_out(edit self, edit habitat: Habitat, seconds: F32) -> Stray? {
  claim @has_kept_books(old self, old habitat, habitat)
  claim has_told_all(old habitat, habitat, @punches - old @punches)
  claim every id: FishId {
    @count_of(id) + Int(result?.fish.id == id) == (old self).count_of(id)
  }

  claim if result is some(stray) {
    known = @octopus.memory.of(stray.fish.id)
    known.taken > known.helped and stray.shunned == @octopus.id and stray.dazed > 0
  }

  // It never hits a fish whose signal is heeded, so it can't lose its leader that way.
  claim if @octopus.target() is some(crevice) {
    every id: FishId {
      @is_signaling(id, crevice) == (old self).is_signaling(id, crevice)
    }
  }

  claim if (old self).follows_best_signal() { @follows_best_signal() }
  claim every former: FishId {
    if (old self).is_loyal_to(former) { @is_loyal_to(former) }
  }

  claim if old @temper.swing is none and @temper.swing is some(swing) {
    any fish in @companions { fish.id == swing.fish and not fish.is_heeded_by(@octopus) }
  }

  fish = try @temper.step(@octopus, @companions, seconds)
  stray = try @punch(fish)
  habitat.announce(:punched(@octopus.id, fish), @octopus.body.at, stray.fish.body.at)
  @punches += 1
  stray
}

// The fish is judged again as the blow lands, since by then it may have paid its way, or the
// octopus may be heeding its signal.
fn Party.punch(edit self, fish: FishId) -> Stray? {
  spec known = old @octopus.memory.of(fish)
  spec target = (old @companions).first_where(one => one.id == fish)

  claim (result is not none)
    == (known.taken > known.helped and target is some(one) and not one.is_heeded_by(old @octopus))
  claim if result is some(stray) {
    stray.fish.id == fish and stray.shunned == @octopus.id and stray.dazed > 0
  }

  claim if result is none { identical(@companions, old @companions) }
  claim if result is not none { @companions.size == old @companions.size - 1 }
  claim every id: FishId {
    @count_of(id) + Int(result?.fish.id == id) == (old self).count_of(id)
  }

  index = try @companions.find_where(one => one.id == fish)
  if @companions[index].is_heeded_by(@octopus) { return none }
  punch = try @octopus.memory.drive_off(fish)
  Stray.punched(@companions.remove(index), punch, @octopus)
}

// ## Joining, leaving and being netted

pub fn Party.welcome(edit self, fish: Fish) {
  @companions.push(Fish {
    ..fish,
    errand: :idle,
    clock: 0,
    patience: full_patience,
    wake: Track(wake_seconds),
  })
}

// A hungry scout finishes its errand before it leaves. A blocker may never be off duty, so it just
// goes.
fn Party.let_go(edit self) -> List<Stray> {
  claim @has_same_signals(old self)
  claim every id: FishId {
    @count_of(id) + stray.count_of(result, id) == (old self).count_of(id)
  }

  claim every stray in result {
    stray.fish.patience <= 0 and stray.dazed == 0 and stray.shunned == @octopus.id
  }

  var leavers = List<Stray>()
  for index in reverse 0..@companions.size {
    if @companions[index].patience <= 0 and @companions[index].errand is :idle | :guarding(_, _) {
      leavers.push(Stray {
        fish: Fish { ..@companions.remove(index), errand: :idle },
        shunned: @octopus.id,
      })
    }
  }

  leavers
}

// Takes out the companions that the viewer's net has caught, and returns them.
pub fn Party.remove_netted(edit self, sweep: Sweep, habitat: Habitat) -> List<Stray> {
  claim every id: FishId {
    @count_of(id) + stray.count_of(result, id) == (old self).count_of(id)
  }

  claim every stray in result { stray.shunned is none }
  claim every fish in @companions { not sweep.catches(fish) }
  claim result.size == (old @companions).count(fish => sweep.catches(fish))
  claim if @temper.swing is some(swing) {
    swing.is_spoiled or stray.count_of(result, swing.fish) == 0
  }

  claim if result.is_empty() { identical(self, old self) }
  claim @octopus.id == old @octopus.id and identical(@octopus.memory, old @octopus.memory)
  claim identical(@runaways, old @runaways) and identical(@track, old @track)

  // A pounce that has begun goes on as it was. Otherwise the octopus turns to the best signal left.
  claim (@octopus.activity is :pouncing(_)) == (old @octopus.activity is :pouncing(_))
  claim if @octopus.activity is :pouncing(_) {
    identical(@octopus, old @octopus) and identical(@finders, old @finders)
  }

  claim if (old self).follows_best_signal() { @follows_best_signal() }
  claim if old @octopus.leader is some(former) { @is_loyal_to(former.fish) }

  var caught = List<Stray>()
  for index in reverse 0..@companions.size {
    if not sweep.catches(@companions[index]) { continue }
    @temper.lose_sight_of(@companions[index].id)
    caught.push(Stray.netted(@companions.remove(index), none))
  }

  if not caught.is_empty() {
    @heed_signals()
    @post_guards(habitat)
  }

  caught
}

// ## What the claims' words mean

// These are only for claims, and never run. They're written apart from the code that they judge, so
// that one slip can't change both.

pub spec fn Party.count_of(self, id: FishId) -> Int { @companions.count(fish => fish.id == id) }

spec fn Party.has_same_fish(self, other: Party) -> Bool {
  every id: FishId { @count_of(id) == other.count_of(id) }
}

spec fn Party.shied(self) -> Int { @runaways.count(runaway => runaway.has_shied) }

// Whether its memory and its swimming shrimp have changed just as the news and the ledger have.
spec fn Party.has_kept_books(self, was: Party, before: Habitat, after: Habitat) -> Bool {
  has_kept_up(was.octopus, @octopus, before.news, after.news)
    and has_noted_meals(was.octopus, @octopus, before.ledger, after.ledger)
    and match_books(was.runaways, @runaways, before.ledger, after.ledger)
}

spec fn Party.is_signaling(self, id: FishId, crevice: CreviceId) -> Bool {
  any fish in @companions { fish.id == id and fish.errand == :signaling(crevice) }
}

spec fn Party.has_same_signals(self, other: Party) -> Bool {
  every id: FishId {
    every crevice: CreviceId {
      @is_signaling(id, crevice) == other.is_signaling(id, crevice)
    }
  }
}

// Unless it's pouncing, the octopus follows the best signal, and has no leader only if there's
// none.
pub spec fn Party.follows_best_signal(self) -> Bool {
  if @octopus.activity is :pouncing(_) { return true }
  leader = @octopus.leader
    else return every fish in @companions { fish.errand is not :signaling(_) }
  @is_heading_for_best(leader)
}

// Whether the octopus is on its way to this companion's signal, and knows no better signaling fish.
spec fn Party.is_heading_for_best(self, leader: Leader) -> Bool {
  :traveling(goal) = @octopus.activity else return false
  (any fish in @companions {
    fish.id == leader.fish and fish.species == leader.species and fish.errand == :signaling(goal)
  })
    and every fish in @companions {
      fish.errand is not :signaling(_)
        or @octopus.memory.of(fish.id).record <= @octopus.memory.of(leader.fish).record
    }
}

// If this fish is still signaling, the octopus has left it only for a better one.
spec fn Party.is_loyal_to(self, former: FishId) -> Bool {
  (every fish in @companions { fish.id != former or fish.errand is not :signaling(_) })
    or @octopus.leader is some(leader)
      and (leader.fish == former
        or @octopus.memory.of(leader.fish).record > @octopus.memory.of(former).record)
}

// The fish that has led the octopus to a pounce is never left out of the credit.
pub spec fn Party.is_led_by_finder(self) -> Bool {
  if @octopus.activity is :pouncing(_) and @octopus.leader is some(leader) {
    @finders.has(leader.fish)
  }
}
