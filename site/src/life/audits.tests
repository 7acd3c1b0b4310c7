// Checks of the rules, for a test to make after each step of a long run. They keep their own books
// from the news, and never ask the rules' code what the answer should be.
import ../rules/ledger { CreviceId, Hunter, OctopusId, ShrimpId }
import ../rules/memory { Acquaintance, FishId }
import ./fish { Fish }
import ./habitat { Event }
import ./logbook { Line }
import ./octopus { Octopus, landing_seconds }
import ./party { Party }
import ./species { Species }
import ./world { World }

// Takes one step, and returns what happened in it.
pub fn step_for_news(edit world: World, seconds: F32) -> List<Event> {
  world.step(seconds)
  world.habitat.news.filter(event => event.time == world.habitat.time)
}

fn is_heeded(fish: Fish, host: Octopus) -> Bool {
  host.activity is :traveling(goal) | :pouncing(goal) and fish.errand == :signaling(goal)
}

// ## Whom each octopus follows

// `leaders` has the fish that each octopus followed after the last step. A real choice is between
// records that differ, and a tie is one that the leader might have lost.
pub type Following {
  leaders: Map<OctopusId, FishId?> = Map(),
  pub readonly real_choices: Int = 0,
  pub readonly ties: Int = 0,
}

pub fn Following.new() -> Following { Following {} }

pub fn Following.audit(edit self, world: World) {
  for party in world.parties {
    host = party.octopus
    former = replace(edit @leaders.get_or_insert(host.id, none), host.leader?.fish)
    if host.activity is :pouncing(_) {
      expect host.leader?.fish == former
      continue
    }

    signaling = party.companions.filter(fish => fish.errand is :signaling(_))
    records = signaling.map(fish => host.memory.of(fish.id).record)
    best = signaling.filter(fish => host.memory.of(fish.id).record == records.max())
    expect (host.leader is none) == signaling.is_empty()
    expect signaling.is_empty()
      or best.any(fish => host.leader?.fish == fish.id and host.target() == fish.signal())
    if records.min() != records.max() { @real_choices += 1 }
    if best.any(fish => fish.id == former) {
      expect host.leader?.fish == former
      if best[0].id != former { @ties += 1 }
    }
  }
}

// ## What becomes of each shrimp

// `flushers` has the party of each shrimp that was swimming after the last step.
pub type Fates {
  flushers: Map<ShrimpId, OctopusId> = Map(),
  settled: Set<ShrimpId> = Set(),
  pub readonly longest_flight: F32 = 0,
}

pub fn Fates.new() -> Fates { Fates {} }

pub fn Fates.audit(edit self, world: World, news: [Event]) {
  for event in news {
    if event.what is :eaten(shrimp, _, _) | :escaped(shrimp) {
      expect not @settled.has(shrimp)
      @settled.add(shrimp)
    }

    if event.what is :eaten(shrimp, hunter, host) {
      expect @flushers.get(shrimp) == host and hunted_with(world, hunter, host)
    }
  }

  // The shrimp that are seen swimming are just those that the ledger has as fleeing.
  var swimming = List<ShrimpId>()
  @flushers.clear()
  for host, party in world.parties {
    for runaway in party.runaways {
      swimming.push(runaway.id)
      @flushers[runaway.id] = host
      @longest_flight = max(@longest_flight, runaway.age)
    }
  }

  books = world.habitat.ledger
  expect swimming.sorted() == books.fleeing.keys().sorted()
  expect @settled.size == books.flushed - books.fleeing.size
}

// A fish may be punched out on the very step that it eats.
fn hunted_with(world: World, hunter: Hunter, host: OctopusId) -> Bool {
  match hunter {
    :octopus(id) => id == host
    :fish(id) => world.parties[host].companions.any(fish => fish.id == id)
      or world.strays.any(stray => stray.fish.id == id and stray.shunned == host)
  }
}

// ## What each octopus should remember, and whom it may punch

data Account { record: Int = 50, helped: Int = 0, taken: Int = 0, punches: Int = 0 }

fn Account.agrees_with(self, known: Acquaintance) -> Bool {
  known.record == @record
    and known.helped == @helped
    and known.taken == @taken
    and known.punches == @punches
}

// It has to hear all the news since the reef began. For each pounce that's going on, `signalers`
// has the companions that were seen signaling there as it began. A late signal is one that has
// started since, and is counted for each step.
pub type Accounts {
  kept: Map<(OctopusId, FishId), Account> = Map(),
  signalers: Map<OctopusId, List<FishId>> = Map(),
  pub readonly shared_finds: Int = 0,
  pub readonly late_signals: Int = 0,
  pub readonly blocks: Int = 0,
  pub readonly punches: Int = 0,
}

pub fn Accounts.new() -> Accounts { Accounts {} }

pub fn Accounts.audit(edit self, world: World, news: [Event]) {
  for event in news { @enter(event, world) }
  for host, party in world.parties {
    @watch_pounce(party)
    for fish in party.companions { @expect_remembered(world, host, fish.id) }
  }

  expect @punches == world.parties.sum(party => party.punches)
}

fn Accounts.watch_pounce(edit self, party: Party) {
  host = party.octopus
  if host.activity is not :pouncing(_) {
    _ = @signalers.swap_remove(host.id)
    return
  }

  now = party.companions.filter_map(fish => if is_heeded(fish, host) {
    some(fish.id)
  } else {
    none
  })

  in_time = copy @signalers.get_or_insert(host.id, now)
  if host.clock < landing_seconds { @late_signals += now.count(fish => not in_time.has(fish)) }
}

// This takes in the fish that have left a party or were never in it, so it's too slow for each
// step.
pub fn Accounts.audit_every_pair(self, world: World) {
  for fish in 0..world.fish_count {
    for host in 0..world.parties.size { @expect_remembered(world, host, fish) }
    expect world.parties.sum(party => party.octopus.memory.of(fish).taken)
      == world.habitat.ledger.meals_of(:fish(fish))
  }
}

fn Accounts.expect_remembered(self, world: World, host: OctopusId, fish: FishId) {
  account = @kept.get((host, fish)) else Account {}
  expect account.agrees_with(world.parties[host].octopus.memory.of(fish))
}

fn Accounts.enter(edit self, event: Event, world: World) {
  match event.what {
    :pounced(host, followed, flushed, finders) => {
      signalers = @signalers.get(host) else panic("the pounce was seen to begin")
      expect finders.keys().sorted() == signalers.sorted()
      for fish in signalers {
        @kept.get_or_insert((host, fish), Account {}).helped += flushed
      }

      if flushed > 0 and signalers.size > 1 { @shared_finds += 1 }

      leader = followed else return
      expect signalers.has(leader)
      edit account = @kept.get_or_insert((host, leader), Account {})
      account.record += if flushed > 0 {
        (100 - account.record).ceil_div(3)
      } else {
        -account.record.ceil_div(3)
      }
    }
    :blocked(host, blocker) => {
      @kept.get_or_insert((host, blocker), Account {}).helped += 1
      @blocks += 1
    }
    :eaten(_, :fish(eater), host) => @kept.get_or_insert((host, eater), Account {}).taken += 1
    :punched(host, fish) => {
      edit account = @kept.get_or_insert((host, fish), Account {})
      expect account.taken > account.helped
      expect world.parties[host].companions.all(companion => companion.id != fish)
      account.punches += 1
      @punches += 1
    }
    else => {}
  }
}

// ## Who is spared while its signal is heeded

// `signals` has the crevice that each fish was signaling after the last step, and `shields` has the
// leader of the octopus if it was heading there. `spared` counts the steps for which an angry
// octopus has left a heeded freeloader alone, within its reach.
pub type Restraint {
  signals: Map<FishId, CreviceId> = Map(),
  shields: Map<FishId, FishId> = Map(),
  pub readonly spared: Int = 0,
}

pub fn Restraint.new() -> Restraint { Restraint {} }

pub fn Restraint.audit(edit self, world: World, news: [Event]) {
  for event in news {
    :punched(id, fish) = event.what else continue
    crevice = @signals.get(fish) else continue
    host = world.parties[id].octopus

    // A pounce that lands ends the signals at its crevice, so a blow may come in the same step.
    expect host.target() != crevice
      or news.any(other => other.what is :pounced(by, _, _, _) and by == id)

    // It has to have turned away for a better fish, and not because it drove off its own leader.
    former = @shields.get(fish) else continue
    expect host.leader is some(leader)
      and host.memory.of(leader.fish).record > host.memory.of(former).record
  }

  @note_signals(world)
  for party in world.parties {
    for fish in party.companions {
      if not is_heeded(fish, party.octopus) { continue }
      expect not (party.temper.swing is some(swing) and swing.fish == fish.id and swing.clock == 0)
      known = party.octopus.memory.of(fish.id)
      is_near = party.octopus.body.distance_to(fish.body.at) < 2
      if known.taken > known.helped and is_near and party.temper.anger > 12 { @spared += 1 }
    }
  }
}

// The net can change the signals between steps, so call this after it too.
pub fn Restraint.note_signals(edit self, world: World) {
  @signals.clear()
  @shields.clear()
  for party in world.parties {
    for fish in party.companions {
      if fish.errand is :signaling(crevice) { @signals[fish.id] = crevice }
      if not is_heeded(fish, party.octopus) { continue }
      if party.octopus.activity is :traveling(_) and party.octopus.leader is some(leader) {
        @shields[fish.id] = leader.fish
      }
    }
  }
}

// ## What wears out each fish's patience

// A companion as it was after the last step. `unheeded` is how long it had signaled without a break
// while its octopus was busy with another crevice, or none.
data Mood { patience: F32, is_unheeded: Bool, unheeded: F32 }

// The claims let any fish leave once its patience is gone. So without this, an octopus could be rid
// of one that had paid its way, just by spoiling that.
pub type Patience { moods: Map<FishId, Mood> = Map(), pub readonly snubs: Int = 0 }

pub fn Patience.new() -> Patience { Patience {} }

pub fn Patience.audit(edit self, world: World, news: [Event], seconds: F32) {
  var fed = Set<FishId>(), moods = Map<FishId, Mood>()
  for event in news {
    if event.what is :eaten(_, :fish(eater), _) { fed.add(eater) }
  }

  for stray in world.strays { _ = @follow(stray.fish, fed, seconds) }
  for party in world.parties {
    for fish in party.companions {
      so_far = @follow(fish, fed, seconds)
      is_unheeded = fish.errand is :signaling(_) and not is_heeded(fish, party.octopus)
      unheeded: F32 = if is_unheeded { so_far } else { 0 }
      expect unheeded < 7.01
      moods[fish.id] = Mood { patience: fish.patience, is_unheeded, unheeded }
    }
  }

  @moods = moods
}

// A netted fish is no longer a companion, even if it's put back before the next step. And an
// octopus that has lost its leader may be heeding other signals.
pub fn Patience.note_bucket(edit self, world: World) {
  for stray in world.bucket { _ = @moods.swap_remove(stray.fish.id) }
  for party in world.parties {
    for fish in party.companions {
      if edit @moods.get(fish.id) is some(mood) {
        mood.is_unheeded = fish.errand is :signaling(_) and not is_heeded(fish, party.octopus)
      }
    }
  }
}

// Checks what this step did to a fish, and returns how long it has now gone unheeded.
fn Patience.follow(edit self, fish: Fish, fed: Set<FishId>, seconds: F32) -> F32 {
  was = @moods.get(fish.id) else return 0
  unheeded: F32 = if was.is_unheeded { was.unheeded + seconds } else { 0 }
  loss = was.patience - seconds - fish.patience
  if fed.has(fish.id) {
    expect fish.patience == 50
  } else if loss.abs() > 0.001 {
    expect unheeded > 6.99 and (loss - 15).abs() < 0.001
    @snubs += 1
  }

  unheeded
}

// ## Where each fish is

// `hosts` has the party that each fish was in after the last step, and `left` the last that it
// left.
pub type Roll {
  hosts: List<OctopusId?> = [],
  left: List<OctopusId?> = [],
  pub readonly moves: Int = 0,
}

pub fn Roll.new() -> Roll { Roll {} }

// Each fish is in just one place, and never joins the party that it has just left.
pub fn Roll.audit(edit self, world: World) {
  var hosts = List<OctopusId?>.filled(world.fish_count, none)
  var sightings = List.filled(world.fish_count, 0)
  for stray in world.strays { sightings[stray.fish.id] += 1 }
  for stray in world.bucket { sightings[stray.fish.id] += 1 }
  for host, party in world.parties {
    for fish in party.companions {
      sightings[fish.id] += 1
      hosts[fish.id] = host
    }
  }

  expect sightings.all(count => count == 1)

  @left.grow_by(world.fish_count - @left.size, none)
  for fish, before in @hosts {
    if before is not none and hosts[fish] != before { @left[fish] = before }
    if hosts[fish] is not none and hosts[fish] != before {
      expect hosts[fish] != @left[fish]
      if @left[fish] is not none { @moves += 1 }
    }
  }

  @hosts = hosts
}

// A companion that's netted didn't choose to leave, so it may go back. A stray shuns what it did.
pub fn Roll.note_bucket(edit self, world: World) {
  for stray in world.bucket {
    id = stray.fish.id
    if id < @hosts.size and @hosts[id] is not none { (@hosts[id], @left[id]) = (none, none) }
    expect stray.shunned == (if id < @left.size { @left[id] } else { none })
  }
}

// ## What the logbook counts

// `spans` has what each span should hold, going by the time on each piece of news.
pub type Bookkeeping { spans: List<Map<Line, Int>> = [] }

pub fn Bookkeeping.new() -> Bookkeeping { Bookkeeping {} }

// It looks at the fish themselves, wherever they are.
fn species_by_id(world: World) -> Map<FishId, Species> {
  var species = Map<FishId, Species>()
  for party in world.parties {
    for fish in party.companions { species[fish.id] = fish.species }
  }

  for stray in world.strays { species[stray.fish.id] = stray.fish.species }
  for stray in world.bucket { species[stray.fish.id] = stray.fish.species }
  species
}

fn all_lines() -> List<Line> {
  var lines: List<Line> = [:ate(none), :led(none), :got_away]
  for kind in Species.all {
    lines.extend([:ate(kind), :led(kind), :helped(kind), :punched(kind)])
  }

  lines
}

pub fn Bookkeeping.audit(edit self, world: World, news: [Event]) {
  number = (world.habitat.time / 10).floor().to_int_clamped()
  @spans.grow_to(number + 1, Map())
  edit span = @spans[number]
  for event in news {
    for (line, amount) in entries_for(event, world) { span.get_or_insert(line, 0) += amount }
  }

  expect world.logbook.finished.size == number
  expect all_lines().all(line => world.logbook.current.count(line) == (span.get(line) else 0))
}

fn entries_for(event: Event, world: World) -> List<(Line, Int)> {
  match event.what {
    :eaten(_, :fish(id), _) => [(:ate(world.logbook.species[id]), 1)]
    :eaten(_, _, _) => [(:ate(none), 1)]
    :escaped(_) => [(:got_away, 1)]
    :punched(_, id) => [(:punched(world.logbook.species[id]), 1)]
    :blocked(_, _) => [(:helped(:grouper), 1)]
    :pounced(host, _, flushed, finders) => [
      (Line.led(world.parties[host].octopus.leader?.species), 1),
    ] + finders.keys().map(id => (Line.helped(world.logbook.species[id]), flushed))
    :stocked(_) => []
  }
}

// No finished span has changed, and together the spans have what the ledger and the octopuses'
// memories have, species by species.
pub fn Bookkeeping.audit_totals(self, world: World) {
  (spans, books) = (world.logbook.finished + [world.logbook.current], world.habitat.ledger)
  for number, span in spans {
    expect all_lines().all(line => span.count(line) == (@spans[number].get(line) else 0))
  }

  var due = Map<Line, Int>()
  due[:got_away] = books.escaped
  due[:ate(none)] = world.parties.sum(party => books.meals_of(:octopus(party.octopus.id)))
  for id, species in species_by_id(world) {
    expect world.logbook.species[id] == species
    due.get_or_insert(:ate(species), 0) += books.meals_of(:fish(id))
    for party in world.parties {
      due.get_or_insert(:helped(species), 0) += party.octopus.memory.of(id).helped
      due.get_or_insert(:punched(species), 0) += party.octopus.memory.of(id).punches
    }
  }

  for line, total in due { expect spans.sum(span => span.count(line)) == total }
}
