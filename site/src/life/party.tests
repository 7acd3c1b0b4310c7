// Scenes in which one party is put just so, and then takes its ordinary steps.
import shading { vec2 }
import ../rules/ledger { Ledger }
import ../rules/memory { Acquaintance }
import ./body { Body }
import ./fish { Errand }
import ./reef { Reef }
import ./species { Species }

const tick: F32 = 0.05

// The habitat takes no steps, so no shrimp drift in, and all the news is kept.
data Scene { party: Party, habitat: Habitat, leavers: List<Stray> = [] }

// Octopus 4 rests in the middle of the reef.
fn Scene.new() -> Scene {
  body = Body { at: Vec2.zero(), facing: vec2(1, 0) }
  Scene {
    party: Party { octopus: Octopus { id: 4, body } },
    habitat: Habitat(Reef(vec2(32, 22)), 1),
  }
}

// The nearest empty crevice that's at least this far from the octopus.
fn Scene.empty_crevice(self, meters: F32) -> CreviceId {
  reef = @habitat.reef
  reef.nearest_crevices(@party.octopus.body.at, reef.crevices.size).first_where(
    crevice => @habitat.ledger.hidden[crevice] == 0
      and @party.octopus.body.distance_to(reef.crevices[crevice]) >= meters
  ) else panic("the reef has such a crevice")
}

fn Scene.add_fish(edit self, id: FishId, species: Species, at: Vec2, errand: Errand) {
  @party.companions.push(Fish { id, species, body: Body { at, facing: vec2(1, 0) }, errand })
}

// A goatfish arrives at this crevice, and signals.
fn Scene.signal_at(edit self, id: FishId, crevice: CreviceId) {
  @add_fish(id, :goatfish, @habitat.reef.crevices[crevice] + vec2(0.8, 0), :signaling(crevice))
}

fn Scene.step(edit self) { @leavers.append(@party.step(edit @habitat, tick)) }

fn Scene.run_for(edit self, seconds: Int) {
  for _ in 0..seconds * 20 { @step() }
}

fn Scene.run_until(edit self, is_done: fn(Scene) -> Bool) {
  for _ in 0..1200 {
    @step()
    if is_done(self) { return }
  }

  panic("it didn't happen in a minute")
}

fn Scene.has_landed(self) -> Bool { @habitat.news.any(event => event.what is :pounced(_, _, _)) }

fn Scene.memory_of(self, fish: FishId) -> Acquaintance { @party.octopus.memory.of(fish) }

// ## What counts as help

test "a shrimp that's turned back counts once, for the grouper that turned it" {
  var scene = Scene()
  crevice = scene.empty_crevice(0)
  exit = scene.habitat.reef.exits[crevice][0]
  (from, to) = (scene.habitat.reef.crevices[crevice], scene.habitat.reef.crevices[exit])
  scene.habitat.ledger.settle(crevice)
  scene.party.runaways = shrimp.flush_all(edit scene.habitat, crevice)
  scene.party.runaways[0].refuge = exit
  edit host = scene.party.octopus
  (host.body.at, host.activity, host.clock, host.busy_arms) = (from, :pouncing(crevice), 0.7, 9)
  scene.add_fish(1, :grouper, from + (to - from).normalize_or_zero() * 2, :guarding(crevice, exit))
  scene.add_fish(2, :grouper, from + vec2(15, 0), :idle)

  scene.run_for(2)
  expect (scene.memory_of(1).helped, scene.memory_of(2).helped) == (1, 0)
}

test "of two fish that signal one crevice, only the one that's followed gets the credit or the blame" {
  (shrimp_count, record) = each((3, 78), (0, 44))
  var scene = Scene()
  crevice = scene.empty_crevice(3)
  for _ in 0..shrimp_count { scene.habitat.ledger.settle(crevice) }
  scene.party.octopus.memory.note_signal(2, 1)
  for id in [1, 2] { scene.signal_at(id, crevice) }

  scene.run_until(now => now.has_landed())
  expect scene.memory_of(2) == Acquaintance { record, helped: 1 + shrimp_count }
  expect scene.memory_of(1) == Acquaintance {}

  // Both signals are over, and the other fish doesn't feel ignored.
  expect scene.party.companions.all(fish => fish.errand is :idle)
  expect scene.party.companions[0].patience == scene.party.companions[1].patience
}

test "a signal that comes once a pounce has begun gets no credit" {
  var scene = Scene()
  scene.run_until(now => now.party.octopus.activity is :pouncing(_))
  crevice = scene.party.octopus.target() else panic("it's pouncing")
  scene.habitat.ledger.settle(crevice)
  scene.signal_at(1, crevice)

  scene.run_until(now => now.has_landed())
  expect not scene.party.runaways.is_empty() and scene.memory_of(1) == Acquaintance {}
}

// ## Whom it follows

test "in a tie an octopus stays with its leader, and it leaves for a fish with a better record" {
  var scene = Scene()
  (near, far) = (scene.empty_crevice(6), scene.empty_crevice(9))
  scene.signal_at(1, far)
  scene.step()

  // The newcomer may be ahead of the leader in the party, or behind it.
  scene.signal_at(2, near)
  if each(false, true) { scene.party.companions.reverse() }
  scene.run_for(1)
  expect scene.party.octopus.leader?.fish == 1 and scene.party.octopus.target() == far

  scene.party.octopus.memory.note_signal(2, 1)
  scene.step()
  expect scene.party.octopus.leader?.fish == 2 and scene.party.octopus.target() == near
}

test "a scout signals only at a crevice that it has reached, and the octopus pounces only there" {
  var scene = Scene()
  crevice = scene.empty_crevice(6)
  at = copy scene.habitat.reef.crevices[crevice]
  scene.habitat.ledger.settle(crevice)
  scene.add_fish(1, :goatfish, Vec2.zero(), :searching(crevice))
  scene.party.octopus.clock = -60

  scene.run_until(now => now.party.companions[0].signal() == crevice)
  expect scene.party.companions[0].body.distance_to(at) < 1
  scene.run_until(now => now.party.octopus.activity is :pouncing(_))
  expect scene.party.octopus.target() == crevice and scene.party.octopus.body.distance_to(at) < 1
}

test "groupers take one exit each of the crevice that's signaled, and a fifth has none" {
  var scene = Scene()
  crevice = scene.empty_crevice(6)
  for id in 0..5 { scene.add_fish(id, :grouper, vec2(F32(id), 2), :idle) }
  scene.signal_at(5, crevice)
  scene.step()
  posts = scene.habitat.reef.exits[crevice].map(exit => Errand.guarding(crevice, exit))
  expect scene.party.companions.map(fish => fish.errand) == posts + [:idle, :signaling(crevice)]
}

// ## Leaving

test "a freeloader is punched out, and shuns that octopus" {
  var scene = Scene()
  scene.habitat.ledger = Ledger(scene.habitat.reef.crevices.size)
  for id in [1, 2] { scene.add_fish(id, :sergeant, vec2(F32(id), 0), :idle) }
  scene.party.octopus.memory.note_meal(2)

  scene.run_for(20)
  expect scene.leavers.map(stray => (stray.fish.id, stray.shunned == 4, stray.dazed > 0))
    == [(2, true, true)]
  expect scene.party.companions.map(fish => fish.id) == [1] and scene.memory_of(2).punches == 1
}

// These are too patient to leave by themselves, as they would be if they kept getting meals.
test "a crowd of freeloaders is punched out one at a time, which can take well over a minute" {
  var scene = Scene()
  scene.habitat.ledger = Ledger(scene.habitat.reef.crevices.size)
  for id in 0..100 {
    scene.add_fish(id, :sergeant, scene.habitat.dice.bearing() * 2, :idle)
    scene.party.companions[id].patience = 9999
    scene.party.octopus.memory.note_meal(id)
  }

  scene.run_for(60)
  expect 20 < scene.leavers.size < 50
  scene.run_for(300)
  expect scene.party.companions.is_empty() and scene.party.punches == 100
}

test "a fish that goes 50 seconds without a meal leaves, and shuns that octopus" {
  var scene = Scene()
  scene.habitat.ledger = Ledger(scene.habitat.reef.crevices.size)
  scene.add_fish(1, each(Species.sergeant, Species.grouper), vec2(1, 0), :idle)
  scene.run_for(49)
  expect scene.leavers.is_empty()

  scene.run_for(2)
  expect scene.leavers.map(stray => (stray.fish.id, stray.shunned == 4, stray.dazed > 0))
    == [(1, true, false)]
}

test "a meal gives a fish all its patience back, and so does a new party" {
  var scene = Scene()
  crevice = scene.empty_crevice(3)
  for _ in 0..20 { scene.habitat.ledger.settle(crevice) }
  scene.party.runaways = shrimp.flush_all(edit scene.habitat, crevice)
  scene.add_fish(1, :sergeant, copy scene.habitat.reef.crevices[crevice], :idle)
  scene.party.companions[0].patience = 10
  scene.run_until(now => now.memory_of(1).taken > 0)
  expect scene.party.companions[0].patience == 50

  scene.party.welcome(Fish { ..scene.party.companions[0], id: 2, patience: -5 })
  expect scene.party.companions[1].patience == 50
}

// Goatfish 1 leads the octopus a long way, while goatfish 2 signals in vain.
fn with_a_scout_ignored(patience: F32) -> Scene {
  var scene = Scene()
  for id in [1, 2] {
    scene.signal_at(id, scene.empty_crevice(if id == 1 { 22 } else { 5 }))
    scene.party.companions[id - 1].patience = patience
  }

  scene
}

test "a scout that's ignored for seven seconds gives up, and loses fifteen seconds of patience" {
  var scene = with_a_scout_ignored(50)
  scene.run_until(now => now.party.companions[1].signal() is none)
  (leader, ignored) = (scene.party.companions[0], scene.party.companions[1])
  expect leader.signal() is not none and (leader.patience - 43).abs() < 0.2
  expect (ignored.patience - 28).abs() < 0.2
}

test "the time for which a scout was followed doesn't count as being ignored" {
  var scene = Scene()
  scene.signal_at(1, scene.empty_crevice(22))
  scene.run_for(8)
  scene.party.octopus.memory.note_signal(2, 1)
  scene.signal_at(2, scene.empty_crevice(22))

  scene.run_for(6)
  former = scene.party.companions[0]
  expect scene.party.octopus.leader?.fish == 2
  expect former.signal() is not none and (former.patience - 36).abs() < 0.2

  scene.run_for(2)
  expect (scene.party.companions[0].patience - 19).abs() < 0.2
}

test "an ignored scout leaves sooner than one that's followed" {
  var scene = with_a_scout_ignored(20)
  scene.run_for(8)
  expect scene.leavers.map(stray => stray.fish.id) == [2]
}

// ## Its luck

test "luck grows by one for each shrimp that's flushed, and soon fades" {
  var scene = Scene()
  (crevice, shrimp_count) = (scene.empty_crevice(3), each(0, 1, 8))
  for _ in 0..shrimp_count { scene.habitat.ledger.settle(crevice) }
  scene.signal_at(1, crevice)
  scene.run_until(now => now.has_landed())
  expect scene.party.luck == F32(shrimp_count)

  // With no more shrimp to find, 25 seconds leave 1/e of it, however long the steps are.
  scene.habitat.ledger = Ledger(scene.habitat.reef.crevices.size)
  scene.party.runaways = []
  steps_a_second = each(20, 60)
  for _ in 0..25 * steps_a_second {
    _ = scene.party.step(edit scene.habitat, 1 / F32(steps_a_second))
  }

  expect (scene.party.luck - F32(shrimp_count) * 0.368).abs() < 0.01
}
