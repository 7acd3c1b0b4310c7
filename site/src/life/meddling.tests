// Long runs that have a viewer in them, with every audit made after every step.
import shading { Vec2, vec2 }
import ./audits {
  Accounts, Bookkeeping, Fates, Following, Patience, Restraint, Roll, step_for_news,
}
import ./dice { Dice }
import ./net { Sweep }
import ./reef { Reef, full_radius, small_radius }
import ./species { Species }
import ./world { World, longest_step }

// The page's steps are one of these two lengths.
const normal_step: F32 = 1.0 / 60.0

// `pounced` has the time of each octopus's last pounce.
data Run {
  world: World,
  pounced: List<F64>,
  following: Following = Following(),
  accounts: Accounts = Accounts(),
  bookkeeping: Bookkeeping = Bookkeeping(),
  fates: Fates = Fates(),
  patience: Patience = Patience(),
  restraint: Restraint = Restraint(),
  roll: Roll = Roll(),
  largest_party: Int = 0,
  largest_flush: Int = 0,
  netted_leaders: Int = 0,
  robbed_parties: Int = 0,
  spared_runaways: Int = 0,
}

fn Run.new(take world: World) -> Run {
  Run { pounced: List.filled(world.parties.size, 0.0), world }
}

fn Run.play(edit self, seconds: F64, step: F32) {
  until = @world.habitat.time + seconds
  while @world.habitat.time < until {
    news = step_for_news(edit @world, step)
    @following.audit(@world)
    @accounts.audit(@world, news)
    @bookkeeping.audit(@world, news)
    @fates.audit(@world, news)
    @patience.audit(@world, news, step)
    @restraint.audit(@world, news)
    @roll.audit(@world)
    for event in news {
      :pounced(host, _, flushed, _) = event.what else continue
      @pounced[host] = event.time
      @largest_flush = max(@largest_flush, flushed)
    }

    for party in @world.parties { @largest_party = max(@largest_party, party.companions.size) }

    // Neither an octopus nor a shrimp gets stuck in the crush.
    expect @pounced.all(time => @world.habitat.time - time < 45)
    expect @fates.longest_flight < 15
  }
}

// The rules have to hold as soon as the net is lifted, since the reef may be paused.
fn Run.net(edit self, sweep: Sweep) {
  leaders = @world.parties.filter_map(party => party.octopus.leader?.fish)
  _ = @world.net(sweep)
  @netted_leaders += @world.bucket.count(stray => leaders.has(stray.fish.id))
  @patience.note_bucket(@world)
  @restraint.note_signals(@world)
  @roll.note_bucket(@world)
  @following.audit(@world)
  @accounts.audit(@world, [])
  @roll.audit(@world)
}

// The reef's own search says which crevices are in the patch, which the scoop doesn't ask it.
fn Run.scoop(edit self, at: Vec2) {
  before = copy @world
  patch = before.habitat.reef.crevices_within(at, 3)
  was_hidden = before.habitat.ledger.hidden
  count = @world.scoop(at)
  expect count == patch.sum(crevice => was_hidden[crevice])
  expect marked_as_scooped(@world) == marked_as_scooped(before) + count
  for crevice, left in @world.habitat.ledger.hidden {
    expect left == (if patch.has(crevice) { 0 } else { was_hidden[crevice] })
  }

  expect @world.parties == before.parties and @world.strays == before.strays
  @fates.audit(@world, [])
  for party in @world.parties {
    @spared_runaways += party.runaways.count(runaway => runaway.body.distance_to(at) < 3)
    if party.octopus.activity is :traveling(goal) and patch.has(goal) and was_hidden[goal] > 0 {
      @robbed_parties += 1
    }
  }
}

fn marked_as_scooped(world: World) -> Int {
  world.logbook.current.changes.get(:scooped_shrimp) else 0
}

// The last audit. A crowd mustn't have thrown any fish far out to sea, either.
fn Run.finish(self) {
  @accounts.audit_every_pair(@world)
  @bookkeeping.audit_totals(@world)
  limit = @world.habitat.reef.radius.length() * 2
  expect @world.parties.all(party => party.companions.all(fish => fish.body.at.length() < limit))
  expect @world.strays.all(stray => stray.fish.body.at.length() < limit)
}

// The viewer taps at random, on the reef and round it, with each of the tools.
fn Run.meddle(edit self, seconds: Int, taps_a_second: Int, seed: u32) {
  var dice = Dice(seed)
  for _ in 0..seconds {
    for _ in 0..taps_a_second {
      at = @world.habitat.reef.radius * vec2(dice.between(-1.1, 1.1), dice.between(-1.1, 1.1))
      if dice.chance(0.5) {
        @world.hide_shrimp(at)
      } else {
        _ = @world.release(Species.all[dice.below(Species.all.size)], at)
      }
    }

    @play(1, if dice.chance(0.2) { normal_step } else { longest_step })
  }
}

test "the rules hold on a small reef that a viewer keeps adding fish and shrimp to" {
  set_time_limit(3m)
  seed = each(u32(1), 2)
  var run = Run(World.stocked(Reef(small_radius), seed))
  run.meddle(300, 2, seed)
  run.finish()
  expect run.largest_party > 40 and run.largest_flush > 30
  expect run.accounts.punches > 500 and run.accounts.blocks > 500 and run.following.ties > 500
  expect run.patience.snubs > 500
  expect run.accounts.shared_finds > 50 and run.accounts.late_signals > 50
}

test "the rules hold on the whole reef, as a viewer fills it with fish and once it's full" {
  set_time_limit(4m)
  var run = Run(World.stocked(Reef(full_radius), 1))
  run.meddle(60, 15, 1)
  expect run.world.fish_count >= 1998
  run.meddle(90, 4, 2)
  run.finish()
  expect run.accounts.punches > 500 and run.following.real_choices > 500
  expect run.restraint.spared > 100
}

test "the rules hold on a small reef where a viewer keeps netting fish and putting them back" {
  set_time_limit(3m)
  seed = each(u32(1), 2)
  var run = Run(World.stocked(Reef(small_radius), seed)), dice = Dice(seed)
  run.meddle(30, 2, seed)
  for _ in 0..1500 {
    species = Species.all[dice.below(Species.all.size)]
    at = run.world.parties[dice.below(run.world.parties.size)].octopus.body.at
    if dice.chance(0.2) { run.world.hide_shrimp(at) }
    if dice.chance(0.3) {
      run.net(if dice.chance(0.03) { :all_of(species) } else { :around(at) })
    }

    if dice.chance(0.7) { run.world.put_back(species) }
    run.play(0.2, longest_step)
  }

  run.finish()
  expect run.netted_leaders > 50 and run.accounts.punches > 100 and run.roll.moves > 100
}

test "the rules hold on a small reef where a viewer keeps robbing the parties" {
  set_time_limit(3m)
  seed = each(u32(1), 2)
  var run = Run(World.stocked(Reef(small_radius), seed)), dice = Dice(seed)
  run.meddle(30, 2, seed)
  for _ in 0..1000 {
    at = run.world.parties[dice.below(run.world.parties.size)].octopus.body.at + dice.bearing() * 2
    if dice.chance(0.4) { run.world.hide_shrimp(at) }
    if dice.chance(0.5) { run.scoop(at) }
    run.play(0.2, longest_step)
  }

  run.finish()
  expect run.robbed_parties > 50 and run.spared_runaways > 50 and run.accounts.punches > 100
}

// Lets 1,998 fish go in one place, on a pile of shrimp.
fn run_with_crowd(radius: Vec2) -> Run {
  var run = Run(World(Reef(radius), 1))
  at = vec2(3, 3)
  for shoal in 0..666 {
    expect run.world.release(Species.all[shoal % Species.all.size], at)
    if shoal % 3 == 0 { run.world.hide_shrimp(at) }
  }

  run.play(75, longest_step)
  run
}

test "the rules hold when a whole reef's fish are let go in one place, on a pile of shrimp" {
  set_time_limit(4m)
  run = run_with_crowd(full_radius)
  run.finish()
  expect run.largest_party < 200 and run.largest_flush > 800
  expect run.accounts.punches > 20 and run.roll.moves > 500
}

test "the rules hold when all the fish are in one party, on a reef that has only one octopus" {
  set_time_limit(4m)
  run = run_with_crowd(vec2(10, 7))
  run.finish()
  expect run.largest_party == 1998 and run.largest_flush > 800 and run.accounts.punches > 10
}

test "a whole pile of shrimp can be scooped from under a whole reef's fish" {
  set_time_limit(4m)
  var run = Run(World.stocked(Reef(full_radius), 1))
  at = copy run.world.habitat.reef.crevices[
    run.world.habitat.reef.nearest_crevices(vec2(3, 3), 1)[0]
  ]
  while run.world.release(:goatfish, at) {}
  for _ in 0..1000 { run.world.hide_shrimp(at) }
  run.scoop(at)
  expect marked_as_scooped(run.world) >= 4000
  run.play(10, longest_step)
  run.finish()
}

// With so few places, piles and crowds often meet.
table Spot | at: Vec2 {
  middle   | vec2(0, 0)
  beside   | vec2(3, -2)
  edge     | vec2(-30, 0)
  at_sea   | vec2(40, 35)
}

type Taps = Int where 1 <= it <= 30
type Seconds = Int where 1 <= it <= 15

// Taps with no wait between them are what a viewer does in a pause.
type Meddling =
  | hide(Spot, Taps)
  | release(Species, Spot, Taps)
  | net(Spot)
  | scoop(Spot)
  | take_out(Species)
  | put_back(Species)
  | wait(Seconds, is_fast: Bool)

type Visit = List<Meddling> where it.size <= 10

test "the rules hold whatever a viewer does" (visit: Visit, has_fish: Bool, seed: u32) {
  set_time_limit(4m)
  reef = Reef(small_radius)
  var run = Run(if has_fish { World.stocked(reef, seed) } else { World(reef, seed) })
  for meddling in visit {
    match meddling {
      :hide(spot, taps) => for _ in 0..taps { run.world.hide_shrimp(spot.at) }
      :release(species, spot, taps) => for _ in 0..taps {
        expect run.world.release(species, spot.at)
      }
      :net(spot) => run.net(:around(spot.at))
      :scoop(spot) => run.scoop(spot.at)
      :take_out(species) => run.net(:all_of(species))
      :put_back(species) => run.world.put_back(species)
      :wait(seconds, is_fast) =>
        run.play(F64(seconds), if is_fast { longest_step } else { normal_step })
    }
  }

  run.play(25, longest_step)
  run.finish()
}
