// Scenes in which one party is put just so, and then takes its ordinary steps.
import shading { vec2 }
import ../rules/ledger { Ledger }
import ../rules/memory { Acquaintance }
import ./body { Body }
import ./fish { Errand }
import ./reef { Reef }
import ./species { Species }
import ./temper { Swing }

const tick: F32 = 0.05

// The page gives these names to these two fish.
const mora = 126
const zish = 40

// The habitat takes no steps, so no shrimp drift in, and all the news is kept.
data Scene { party: Party, habitat: Habitat, leavers: List<Stray> = [] }

// Octopus 4 rests in the middle of the reef.
fn Scene.new() -> Scene {
  body = Body { at: Vec2.zero(), facing: vec2(1, 0) }
  Scene {
    party: Party { octopus: Octopus { id: 4, body } },
    habitat: Habitat(Reef(vec2(32, 22)), 1),
  }
}

// The nearest empty crevice that's at least this far from the octopus.
fn Scene.empty_crevice(self, meters: F32) -> CreviceId {
  reef = @habitat.reef
  reef.nearest_crevices(@party.octopus.body.at, reef.crevices.size).first_where(
    crevice => @habitat.ledger.hidden[crevice] == 0
      and @party.octopus.body.distance_to(reef.crevices[crevice]) >= meters
  ) else panic("the reef has such a crevice")
}

// Hides this many shrimp in the nearest empty crevice that's at least this far from the octopus.
fn Scene.stock_crevice(edit self, meters: F32, shrimp_count: Int) -> CreviceId {
  crevice = @empty_crevice(meters)
  for _ in 0..shrimp_count { @habitat.ledger.settle(crevice) }
  crevice
}

fn Scene.add_fish(edit self, id: FishId, species: Species, at: Vec2, errand: Errand) {
  @party.companions.push(Fish { id, species, body: Body { at, facing: vec2(1, 0) }, errand })
}

// A goatfish arrives at this crevice, and signals.
fn Scene.signal_at(edit self, id: FishId, crevice: CreviceId) {
  @add_fish(id, :goatfish, @habitat.reef.crevices[crevice] + vec2(0.8, 0), :signaling(crevice))
}

fn Scene.step(edit self) { @leavers.append(@party.step(edit @habitat, tick)) }

fn Scene.run_for(edit self, seconds: Int) {
  for _ in 0..seconds * 20 { @step() }
}

fn Scene.run_until(edit self, is_done: fn(Scene) -> Bool) {
  for _ in 0..1200 {
    @step()
    if is_done(self) { return }
  }

  panic("it didn't happen in a minute")
}

fn Scene.has_landed(self) -> Bool {
  @habitat.news.any(event => event.what is :pounced(_, _, _, _))
}

fn Scene.memory_of(self, fish: FishId) -> Acquaintance { @party.octopus.memory.of(fish) }

// ## What counts as help

test "a shrimp that's turned back counts once, for the grouper that turned it" {
  var scene = Scene()
  crevice = scene.empty_crevice(0)
  exit = scene.habitat.reef.exits[crevice][0]
  (from, to) = (scene.habitat.reef.crevices[crevice], scene.habitat.reef.crevices[exit])
  scene.habitat.ledger.settle(crevice)
  scene.party.runaways = shrimp.flush_all(edit scene.habitat, crevice)
  scene.party.runaways[0].refuge = exit
  edit host = scene.party.octopus
  (host.body.at, host.activity, host.clock, host.busy_arms) = (from, :pouncing(crevice), 0.7, 9)
  scene.add_fish(1, :grouper, from + (to - from).normalize_or_zero() * 2, :guarding(crevice, exit))
  scene.add_fish(2, :grouper, from + vec2(15, 0), :idle)

  scene.run_for(2)
  expect (scene.memory_of(1).helped, scene.memory_of(2).helped) == (1, 0)
}

// The octopus has a record of 67 for Mora, which signals a crevice that has this many shrimp.
fn with_mora_signaling(meters: F32, shrimp_count: Int) -> Scene {
  var scene = Scene()
  crevice = scene.stock_crevice(meters, shrimp_count)
  scene.party.octopus.memory.note_signal(mora, 1)
  expect scene.memory_of(mora) == Acquaintance { record: 67 }
  scene.signal_at(mora, crevice)
  scene
}

fn Scene.moras_crevice(self) -> CreviceId {
  @party.companions[0].signal() else panic("it's signaling")
}

test "every fish that signals a crevice has helped, but only the followed one's record moves" {
  (shrimp_count, record) = each((3, 78), (0, 44))
  var scene = with_mora_signaling(3, shrimp_count)
  crevice = scene.moras_crevice()
  others: List<FishId> = if each(false, true) { [zish] } else { [zish, 1] }
  for id in others { scene.signal_at(id, crevice) }
  if each(false, true) { scene.party.companions.reverse() }

  scene.run_until(now => now.has_landed())
  expect scene.memory_of(mora) == Acquaintance { record, helped: shrimp_count }
  expect others.all(id => scene.memory_of(id) == Acquaintance { record: 50, helped: shrimp_count })
  expect scene.habitat.ledger.flushed == shrimp_count and scene.party.luck == F32(shrimp_count)
  expect scene.party.track.prints.all(print => print.guide is none or print.guide?.fish == mora)

  // All the signals are over, and no fish feels ignored.
  expect scene.party.companions.all(fish => fish.errand is :idle)
  expect scene.party.companions[0].patience == scene.party.companions[1].patience

  // The rest of the pounce earns nothing more.
  scene.run_until(now => now.party.octopus.activity is not :pouncing(_))
  expect [mora, zish].all(id => scene.memory_of(id).helped == shrimp_count)
}

test "a second signal earns its credit up to the step on which the pounce begins, and not after" {
  var scene = with_mora_signaling(3, 3), rehearsal = copy scene, steps = 0
  crevice = scene.moras_crevice()
  while rehearsal.party.octopus.activity is not :pouncing(_) {
    rehearsal.step()
    steps += 1
  }

  (delay, helped) = each((-1, 3), (0, 0), (10, 0))
  for _ in 0..steps + delay { scene.step() }
  expect not scene.has_landed()
  scene.signal_at(zish, crevice)
  scene.run_until(now => now.has_landed())
  expect (scene.memory_of(mora).helped, scene.memory_of(zish).helped) == (3, helped)
}

test "a scout that isn't followed waits out a long swim to its crevice, and has helped" {
  var scene = with_mora_signaling(17, 3), seconds: F32 = 0
  crevice = scene.moras_crevice()
  scene.signal_at(zish, crevice)
  while not scene.has_landed() {
    expect scene.party.companions[1].signal() == crevice
    scene.step()
    seconds += tick
  }

  expect seconds > 10 and (scene.party.companions[1].patience - (50 - seconds)).abs() < 0.01
  expect scene.memory_of(zish) == Acquaintance { helped: 3 }
}

test "a signal at another crevice earns nothing, and nor does one from another party" {
  var scene = with_mora_signaling(3, 3), rival = Scene()
  crevice = scene.moras_crevice()
  scene.signal_at(1, scene.empty_crevice(6))
  rival.party.octopus.id = 5
  rival.party.octopus.body.at = vec2(-25, 0)
  rival.signal_at(zish, crevice)
  while not scene.has_landed() {
    _ = rival.party.step(edit scene.habitat, tick)
    scene.step()
  }

  expect scene.memory_of(mora).helped == 3 and rival.party.companions[0].signal() == crevice
  expect [scene.memory_of(1), scene.memory_of(zish), rival.memory_of(zish)].all(
    known => known == Acquaintance {}
  )
}

test "a signal that comes just as an octopus pounces by itself has helped, but moves no record" {
  var scene = Scene()
  crevice = scene.stock_crevice(3, 3)
  scene.party.octopus.body.at = scene.habitat.reef.crevices[crevice]
  scene.party.octopus.begin(:traveling(crevice))
  scene.signal_at(zish, crevice)
  scene.run_until(now => now.has_landed())
  expect scene.party.octopus.leader is none and scene.memory_of(zish) == Acquaintance { helped: 3 }
}

test "a signal that comes once a pounce has begun gets no credit" {
  var scene = Scene()
  scene.run_until(now => now.party.octopus.activity is :pouncing(_))
  crevice = scene.party.octopus.target() else panic("it's pouncing")
  scene.habitat.ledger.settle(crevice)
  scene.signal_at(1, crevice)

  scene.run_until(now => now.has_landed())
  expect not scene.party.runaways.is_empty() and scene.memory_of(1) == Acquaintance {}
}

// ## Whom it follows

test "in a tie an octopus stays with its leader, and it leaves for a fish with a better record" {
  var scene = Scene()
  (near, far) = (scene.empty_crevice(6), scene.empty_crevice(9))
  scene.signal_at(1, far)
  scene.step()

  // The newcomer may be ahead of the leader in the party, or behind it.
  scene.signal_at(2, near)
  if each(false, true) { scene.party.companions.reverse() }
  scene.run_for(1)
  expect scene.party.octopus.leader?.fish == 1 and scene.party.octopus.target() == far

  scene.party.octopus.memory.note_signal(2, 1)
  scene.step()
  expect scene.party.octopus.leader?.fish == 2 and scene.party.octopus.target() == near
}

test "a scout signals only at a crevice that it has reached, and the octopus pounces only there" {
  var scene = Scene()
  crevice = scene.empty_crevice(6)
  at = copy scene.habitat.reef.crevices[crevice]
  scene.habitat.ledger.settle(crevice)
  scene.add_fish(1, :goatfish, Vec2.zero(), :searching(crevice))
  scene.party.octopus.clock = -60

  scene.run_until(now => now.party.companions[0].signal() == crevice)
  expect scene.party.companions[0].body.distance_to(at) < 1
  scene.run_until(now => now.party.octopus.activity is :pouncing(_))
  expect scene.party.octopus.target() == crevice and scene.party.octopus.body.distance_to(at) < 1
}

test "groupers take one exit each of the crevice that's signaled, and a fifth has none" {
  var scene = Scene()
  crevice = scene.empty_crevice(6)
  for id in 0..5 { scene.add_fish(id, :grouper, vec2(F32(id), 2), :idle) }
  scene.signal_at(5, crevice)
  scene.step()
  posts = scene.habitat.reef.exits[crevice].map(exit => Errand.guarding(crevice, exit))
  expect scene.party.companions.map(fish => fish.errand) == posts + [:idle, :signaling(crevice)]
}

// ## Waiting to see whether a fish was right

// Zish has taken one shrimp. It's within reach of the octopus, which has run out of patience.
fn with_zish_owing(errand: Errand) -> Scene {
  var scene = Scene()
  scene.add_fish(zish, :goatfish, vec2(1, 1), errand)
  scene.party.octopus.memory.note_meal(zish)
  scene.party.temper.anger = 20
  scene
}

// Every fish is put back beside the octopus before each step, so none is saved by its distance.
fn Scene.run_in_reach(edit self, steps: Int) {
  for _ in 0..steps {
    for index, edit fish in @party.companions {
      fish.body.at = @party.octopus.body.at + vec2(F32(index) * 0.8 - 0.8, 1.2)
    }

    @step()
  }
}

fn Scene.punched(self) -> List<FishId> {
  @leavers.filter(stray => stray.dazed > 0).map(stray => stray.fish.id)
}

test "a swing misses a fish that signals and is followed before the blow would land" {
  var scene = with_zish_owing(:idle)
  crevice = scene.stock_crevice(3, 3)
  scene.step()
  expect scene.party.temper.swing?.fish == zish

  // The blow is due on the eleventh step, so the last of these signals comes just in time.
  steps = each(0, 5, 10)
  scene.run_in_reach(steps)
  scene.party.companions[0].begin(:signaling(crevice))
  scene.run_in_reach(12 - steps)
  expect scene.party.octopus.leader?.fish == zish

  scene.run_until(now => now.has_landed())
  expect scene.party.punches == 0 and scene.memory_of(zish).punches == 0
  expect scene.memory_of(zish).helped == 3
  expect scene.party.companions.map(fish => fish.id) == [zish]
}

test "a swing lands if the octopus has turned to another crevice by the time that it's due" {
  var scene = with_zish_owing(:idle)
  scene.step()
  scene.party.companions[0].begin(:signaling(scene.empty_crevice(9)))
  scene.run_in_reach(10)
  expect scene.party.octopus.leader?.fish == zish

  scene.party.octopus.memory.note_signal(mora, 1)
  scene.signal_at(mora, scene.empty_crevice(15))
  scene.run_in_reach(1)
  expect scene.punched() == [zish]
}

test "a freeloader that's leading is spared, though another isn't, until the octopus turns away" {
  var scene = with_zish_owing(:signaling(Scene().empty_crevice(22)))
  scene.add_fish(1, :sergeant, vec2(0, 1.5), :idle)
  scene.party.octopus.memory.note_meal(1)
  scene.run_in_reach(40)
  expect scene.punched() == [1]

  scene.party.temper.anger = 20
  scene.run_in_reach(40)
  expect scene.party.octopus.leader?.fish == zish
  expect scene.party.temper.swing is none and scene.punched() == [1]

  scene.party.octopus.memory.note_signal(mora, 1)
  scene.signal_at(mora, scene.empty_crevice(5))
  scene.run_in_reach(15)
  expect scene.party.octopus.leader?.fish == mora and scene.punched() == [1, zish]
}

test "a freeloader is spared while the octopus follows another fish to the same crevice" {
  crevice = Scene().empty_crevice(22)
  var scene = with_zish_owing(:signaling(crevice))
  scene.party.octopus.memory.note_signal(mora, 1)
  scene.signal_at(mora, crevice)
  if each(false, true) {
    scene.party.temper = Temper { swing: Swing { fish: zish, aim: vec2(1, 1) } }
  }

  scene.run_in_reach(60)
  expect scene.party.octopus.leader?.fish == mora
  expect scene.party.temper.swing is none and scene.punched() == []
}

test "once the pounce has landed, a freeloader is punched unless it has paid what it owed" {
  (shrimp_count, is_punched) = each((0, true), (1, false))
  var scene = with_zish_owing(:idle)
  scene.party.companions[0].begin(:signaling(scene.stock_crevice(3, shrimp_count)))
  while not scene.has_landed() {
    scene.run_in_reach(1)
    expect scene.party.temper.swing is none
  }

  scene.run_in_reach(60)
  expect (scene.punched() == [zish]) == is_punched
}

// ## Leaving

test "a freeloader is punched out, and shuns that octopus" {
  var scene = Scene()
  scene.habitat.ledger = Ledger(scene.habitat.reef.crevices.size)
  for id in [1, 2] { scene.add_fish(id, :sergeant, vec2(F32(id), 0), :idle) }
  scene.party.octopus.memory.note_meal(2)

  scene.run_for(20)
  expect scene.leavers.map(stray => (stray.fish.id, stray.shunned == 4, stray.dazed > 0))
    == [(2, true, true)]
  expect scene.party.companions.map(fish => fish.id) == [1] and scene.memory_of(2).punches == 1
}

// These are too patient to leave by themselves, as they would be if they kept getting meals.
test "a crowd of freeloaders is punched out one at a time, which can take well over a minute" {
  var scene = Scene()
  scene.habitat.ledger = Ledger(scene.habitat.reef.crevices.size)
  for id in 0..100 {
    scene.add_fish(id, :sergeant, scene.habitat.dice.bearing() * 2, :idle)
    scene.party.companions[id].patience = 9999
    scene.party.octopus.memory.note_meal(id)
  }

  scene.run_for(60)
  expect 20 < scene.leavers.size < 50
  scene.run_for(300)
  expect scene.party.companions.is_empty() and scene.party.punches == 100
}

test "a fish that goes 50 seconds without a meal leaves, and shuns that octopus" {
  var scene = Scene()
  scene.habitat.ledger = Ledger(scene.habitat.reef.crevices.size)
  scene.add_fish(1, each(Species.sergeant, Species.grouper), vec2(1, 0), :idle)
  scene.run_for(49)
  expect scene.leavers.is_empty()

  scene.run_for(2)
  expect scene.leavers.map(stray => (stray.fish.id, stray.shunned == 4, stray.dazed > 0))
    == [(1, true, false)]
}

test "a freeloader that leaves of its own accord gets away, but still owes if it comes back" {
  var scene = with_zish_owing(:idle)
  scene.habitat.ledger = Ledger(scene.habitat.reef.crevices.size)
  scene.party.companions[0].patience = 0
  scene.run_for(5)
  expect scene.leavers.size == 1 and scene.party.punches == 0

  scene.party.welcome(scene.leavers[0].fish)
  scene.party.temper.anger = 20
  scene.run_in_reach(100)
  expect scene.punched() == [zish]
}

test "a meal gives a fish all its patience back, and so does a new party" {
  var scene = Scene()
  crevice = scene.empty_crevice(3)
  for _ in 0..20 { scene.habitat.ledger.settle(crevice) }
  scene.party.runaways = shrimp.flush_all(edit scene.habitat, crevice)
  scene.add_fish(1, :sergeant, copy scene.habitat.reef.crevices[crevice], :idle)
  scene.party.companions[0].patience = 10
  scene.run_until(now => now.memory_of(1).taken > 0)
  expect scene.party.companions[0].patience == 50

  scene.party.welcome(Fish { ..scene.party.companions[0], id: 2, patience: -5 })
  expect scene.party.companions[1].patience == 50
}

// Goatfish 1 leads the octopus a long way, while goatfish 2 signals in vain.
fn with_a_scout_ignored(patience: F32) -> Scene {
  var scene = Scene()
  for id in [1, 2] {
    scene.signal_at(id, scene.empty_crevice(if id == 1 { 22 } else { 5 }))
    scene.party.companions[id - 1].patience = patience
  }

  scene
}

test "a scout that's ignored for seven seconds gives up, and loses fifteen seconds of patience" {
  var scene = with_a_scout_ignored(50)
  scene.run_until(now => now.party.companions[1].signal() is none)
  (leader, ignored) = (scene.party.companions[0], scene.party.companions[1])
  expect leader.signal() is not none and (leader.patience - 43).abs() < 0.2
  expect (ignored.patience - 28).abs() < 0.2
}

test "the time for which a scout was followed doesn't count as being ignored" {
  var scene = Scene()
  scene.signal_at(1, scene.empty_crevice(22))
  scene.run_for(8)
  scene.party.octopus.memory.note_signal(2, 1)
  scene.signal_at(2, scene.empty_crevice(22))

  scene.run_for(6)
  former = scene.party.companions[0]
  expect scene.party.octopus.leader?.fish == 2
  expect former.signal() is not none and (former.patience - 36).abs() < 0.2

  scene.run_for(2)
  expect (scene.party.companions[0].patience - 19).abs() < 0.2
}

test "a scout isn't ignored while the octopus follows another fish to the same crevice" {
  var scene = Scene()
  crevice = scene.empty_crevice(17)
  for id in [1, 2] { scene.signal_at(id, crevice) }
  scene.run_for(9)
  other = scene.party.companions[1]
  expect scene.party.octopus.leader?.fish == 1
  expect other.signal() == crevice and (other.patience - 41).abs() < 0.01
}

test "an ignored scout leaves sooner than one that's followed" {
  var scene = with_a_scout_ignored(20)
  scene.run_for(8)
  expect scene.leavers.map(stray => stray.fish.id) == [2]
}

// ## Its luck

test "luck grows by one for each shrimp that's flushed, and soon fades" {
  var scene = Scene()
  (crevice, shrimp_count) = (scene.empty_crevice(3), each(0, 1, 8))
  for _ in 0..shrimp_count { scene.habitat.ledger.settle(crevice) }
  scene.signal_at(1, crevice)
  scene.run_until(now => now.has_landed())
  expect scene.party.luck == F32(shrimp_count)

  // With no more shrimp to find, 25 seconds leave 1/e of it, however long the steps are.
  scene.habitat.ledger = Ledger(scene.habitat.reef.crevices.size)
  scene.party.runaways = []
  steps_a_second = each(20, 60)
  for _ in 0..25 * steps_a_second {
    _ = scene.party.step(edit scene.habitat, 1 / F32(steps_a_second))
  }

  expect (scene.party.luck - F32(shrimp_count) * 0.368).abs() < 0.01
}
