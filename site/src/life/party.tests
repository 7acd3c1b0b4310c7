// Scenes in which one party is put just so, and then takes its ordinary steps.
import shading { vec2 }
import ../rules/ledger { Ledger }
import ../rules/memory { Acquaintance }
import ./fish { Errand }
import ./running { Running }
import ./scenes { Scene, mora, scene_tick, zish }
import ./species { Species }
import ./temper { Swing }

fn has_landed(scene: Scene) -> Bool {
  scene.habitat.news.any(event => event.what is :pounced(_, _, _, _))
}

// ## What counts as help

test "a shrimp that's turned back counts once, for the grouper that turned it" {
  var scene = Scene()
  crevice = scene.empty_crevice(0)
  exit = scene.habitat.reef.exits[crevice][0]
  (from, to) = (scene.habitat.reef.crevices[crevice], scene.habitat.reef.crevices[exit])
  scene.habitat.ledger.settle(crevice)
  scene.party.runaways = shrimp.flush_all(edit scene.habitat, crevice)
  scene.party.runaways[0].refuge = exit
  edit host = scene.party.octopus
  (host.body.at, host.activity, host.clock, host.busy_arms) = (from, :pouncing(crevice), 0.7, 9)
  scene.add_fish(1, :grouper, from + (to - from).normalize_or_zero() * 2, :guarding(crevice, exit))
  scene.add_fish(2, :grouper, from + vec2(15, 0), :idle)

  scene.run_for(2)
  expect (scene.memory_of(1).helped, scene.memory_of(2).helped) == (1, 0)
}

// The octopus has a record of 67 for Mora, which signals a crevice that has this many shrimp.
fn with_mora_signaling(meters: F32, shrimp_count: Int) -> Scene {
  var scene = Scene()
  crevice = scene.stock_crevice(meters, shrimp_count)
  scene.mora_signals_at(crevice)
  scene
}

fn moras_crevice(scene: Scene) -> CreviceId {
  scene.party.companions[0].signal() else panic("it's signaling")
}

test "every fish that signals a crevice has helped, but only the followed one's record moves" {
  (shrimp_count, record) = each((3, 78), (0, 44))
  var scene = with_mora_signaling(3, shrimp_count)
  crevice = moras_crevice(scene)
  others: List<FishId> = if each(false, true) { [zish] } else { [zish, 1] }
  for id in others { scene.signal_at(id, crevice) }
  if each(false, true) { scene.party.companions.reverse() }

  scene.run_until(has_landed)
  expect scene.memory_of(mora) == Acquaintance { record, helped: shrimp_count }
  expect others.all(id => scene.memory_of(id) == Acquaintance { record: 50, helped: shrimp_count })
  expect scene.habitat.ledger.flushed == shrimp_count and scene.party.luck == F32(shrimp_count)
  expect scene.party.track.prints.all(print => print.leader is none or print.leader?.fish == mora)

  // All the signals are over, and no fish feels ignored.
  expect scene.party.companions.all(fish => fish.errand is :idle)
  expect scene.party.companions[0].patience == scene.party.companions[1].patience

  // The rest of the pounce earns nothing more.
  scene.run_until(now => now.party.octopus.activity is not :pouncing(_))
  expect [mora, zish].all(id => scene.memory_of(id).helped == shrimp_count)
}

test "a second signal earns its credit up to the step on which the pounce begins, and not after" {
  var scene = with_mora_signaling(3, 3), rehearsal = copy scene, steps = 0
  crevice = moras_crevice(scene)
  while rehearsal.party.octopus.activity is not :pouncing(_) {
    rehearsal.step()
    steps += 1
  }

  (delay, helped) = each((-1, 3), (0, 0), (10, 0))
  for _ in 0..steps + delay { scene.step() }
  expect not has_landed(scene)
  scene.signal_at(zish, crevice)
  scene.run_until(has_landed)
  expect (scene.memory_of(mora).helped, scene.memory_of(zish).helped) == (3, helped)
}

test "a scout that isn't followed waits out a long swim to its crevice, and has helped" {
  var scene = with_mora_signaling(17, 3), seconds: F32 = 0
  crevice = moras_crevice(scene)
  scene.signal_at(zish, crevice)
  while not has_landed(scene) {
    expect scene.party.companions[1].signal() == crevice
    scene.step()
    seconds += scene_tick
  }

  expect seconds > 10 and (scene.party.companions[1].patience - (50 - seconds)).abs() < 0.01
  expect scene.memory_of(zish) == Acquaintance { helped: 3 }
}

test "a signal at another crevice earns nothing, and nor does one from another party" {
  var scene = with_mora_signaling(3, 3), rival = Scene()
  crevice = moras_crevice(scene)
  scene.signal_at(1, scene.empty_crevice(6))
  rival.party.octopus.id = 5
  rival.party.octopus.body.at = vec2(-25, 0)
  rival.signal_at(zish, crevice)
  while not has_landed(scene) {
    _ = rival.party.step(edit scene.habitat, scene_tick)
    scene.step()
  }

  expect scene.memory_of(mora).helped == 3 and rival.party.companions[0].signal() == crevice
  expect [scene.memory_of(1), scene.memory_of(zish), rival.memory_of(zish)].all(
    known => known == Acquaintance {}
  )
}

test "a signal that comes just as an octopus pounces by itself has helped, but moves no record" {
  var scene = Scene()
  crevice = scene.stock_crevice(3, 3)
  scene.party.octopus.body.at = scene.habitat.reef.crevices[crevice]
  scene.party.octopus.begin(:traveling(crevice))
  scene.signal_at(zish, crevice)
  scene.run_until(has_landed)
  expect scene.party.octopus.leader is none and scene.memory_of(zish) == Acquaintance { helped: 3 }
}

test "a signal that comes once a pounce has begun gets no credit" {
  var scene = Scene()
  scene.run_until(now => now.party.octopus.activity is :pouncing(_))
  crevice = scene.party.octopus.target() else panic("it's pouncing")
  scene.habitat.ledger.settle(crevice)
  scene.signal_at(1, crevice)

  scene.run_until(has_landed)
  expect not scene.party.runaways.is_empty() and scene.memory_of(1) == Acquaintance {}
}

// ## Whom it follows

test "in a tie an octopus stays with its leader, and it leaves for a fish with a better record" {
  var scene = Scene()
  (near, far) = (scene.empty_crevice(6), scene.empty_crevice(9))
  scene.signal_at(1, far)
  scene.step()

  // The newcomer may be ahead of the leader in the party, or behind it.
  scene.signal_at(2, near)
  if each(false, true) { scene.party.companions.reverse() }
  scene.run_for(1)
  expect scene.party.octopus.leader?.fish == 1 and scene.party.octopus.target() == far

  scene.party.octopus.memory.note_signal(2, 1)
  scene.step()
  expect scene.party.octopus.leader?.fish == 2 and scene.party.octopus.target() == near
}

test "a scout signals only at a crevice that it has reached, and the octopus pounces only there" {
  var scene = Scene()
  crevice = scene.empty_crevice(6)
  at = copy scene.habitat.reef.crevices[crevice]
  scene.habitat.ledger.settle(crevice)
  scene.add_fish(1, :goatfish, Vec2.zero(), :searching(crevice))
  scene.party.octopus.clock = -60

  scene.run_until(now => now.party.companions[0].signal() == crevice)
  expect scene.party.companions[0].body.distance_to(at) < 1
  scene.run_until(now => now.party.octopus.activity is :pouncing(_))
  expect scene.party.octopus.target() == crevice and scene.party.octopus.body.distance_to(at) < 1
}

test "groupers take one exit each of the crevice that's signaled, and a fifth has none" {
  var scene = Scene()
  crevice = scene.empty_crevice(6)
  for id in 0..5 { scene.add_fish(id, :grouper, vec2(F32(id), 2), :idle) }
  scene.signal_at(5, crevice)
  scene.step()
  posts = scene.habitat.reef.exits[crevice].map(exit => Errand.guarding(crevice, exit))
  expect scene.party.companions.map(fish => fish.errand) == posts + [:idle, :signaling(crevice)]
}

// ## Waiting to see whether a fish was right

// Zish has taken one shrimp. It's within reach of the octopus, which is angry enough to swing.
fn with_zish_owing(errand: Errand) -> Scene {
  var scene = Scene()
  scene.add_fish(zish, :wrasse, vec2(1, 1), errand)
  scene.party.octopus.memory.note_meal(zish)
  scene.party.temper.anger = 20
  scene
}

// Every fish is put back beside the octopus before each step, so none is saved by its distance.
fn run_in_reach(edit scene: Scene, steps: Int) {
  for _ in 0..steps {
    for index, edit fish in scene.party.companions {
      fish.body.at = scene.party.octopus.body.at + vec2(F32(index) * 0.8 - 0.8, 1.2)
    }

    scene.step()
  }
}

fn punched_in(scene: Scene) -> List<FishId> {
  scene.strays.filter(stray => stray.dazed > 0).map(stray => stray.fish.id)
}

test "a swing misses a fish that signals and is followed before the blow would land" {
  var scene = with_zish_owing(:idle)
  crevice = scene.stock_crevice(3, 3)
  scene.step()
  expect scene.party.temper.swing?.fish == zish

  // The blow is due on the eleventh step, so the last of these signals comes just in time.
  steps = each(0, 5, 10)
  run_in_reach(edit scene, steps)
  scene.party.companions[0].begin(:signaling(crevice))
  run_in_reach(edit scene, 12 - steps)
  expect scene.party.octopus.leader?.fish == zish

  scene.run_until(has_landed)
  expect scene.party.punches == 0 and scene.memory_of(zish).punches == 0
  expect scene.memory_of(zish).helped == 3
  expect scene.party.companions.map(fish => fish.id) == [zish]
}

test "a swing lands if the octopus has turned to another crevice by the time that it's due" {
  var scene = with_zish_owing(:idle)
  scene.step()
  scene.party.companions[0].begin(:signaling(scene.empty_crevice(9)))
  run_in_reach(edit scene, 10)
  expect scene.party.octopus.leader?.fish == zish

  scene.mora_signals_at(scene.empty_crevice(15))
  run_in_reach(edit scene, 1)
  expect punched_in(scene) == [zish]
}

test "a freeloader that's leading is spared, though another isn't, until the octopus turns away" {
  var scene = with_zish_owing(:signaling(Scene().empty_crevice(22)))
  scene.add_fish(1, :sergeant, vec2(0, 1.5), :idle)
  scene.party.octopus.memory.note_meal(1)
  run_in_reach(edit scene, 40)
  expect punched_in(scene) == [1]

  scene.party.temper.anger = 20
  run_in_reach(edit scene, 40)
  expect scene.party.octopus.leader?.fish == zish
  expect scene.party.temper.swing is none and punched_in(scene) == [1]

  scene.mora_signals_at(scene.empty_crevice(5))
  run_in_reach(edit scene, 15)
  expect scene.party.octopus.leader?.fish == mora and punched_in(scene) == [1, zish]
}

test "a freeloader is spared while the octopus follows another fish to the same crevice" {
  crevice = Scene().empty_crevice(22)
  var scene = with_zish_owing(:signaling(crevice))
  scene.mora_signals_at(crevice)
  if each(false, true) {
    scene.party.temper = Temper { swing: Swing { fish: zish, aim: vec2(1, 1) } }
  }

  run_in_reach(edit scene, 60)
  expect scene.party.octopus.leader?.fish == mora
  expect scene.party.temper.swing is none and punched_in(scene) == []
}

test "once the pounce has landed, a freeloader is punched unless it has paid what it owed" {
  (shrimp_count, is_punched) = each((0, true), (1, false))
  var scene = with_zish_owing(:idle)
  scene.party.companions[0].begin(:signaling(scene.stock_crevice(3, shrimp_count)))
  while not has_landed(scene) {
    run_in_reach(edit scene, 1)
    expect scene.party.temper.swing is none
  }

  run_in_reach(edit scene, 60)
  expect (punched_in(scene) == [zish]) == is_punched
}

// ## Leaving

test "a freeloader is punched out, and shuns that octopus" {
  var scene = Scene.without_shrimp()
  for id in [1, 2] { scene.add_fish(id, :sergeant, vec2(F32(id), 0), :idle) }
  scene.party.octopus.memory.note_meal(2)

  scene.run_for(20)
  expect scene.strays.map(stray => (stray.fish.id, stray.shunned == 4, stray.dazed > 0))
    == [(2, true, true)]
  expect scene.party.companions.map(fish => fish.id) == [1] and scene.memory_of(2).punches == 1
}

// These are too patient to leave by themselves, as they would be if they kept getting meals.
test "a crowd of freeloaders is punched out one at a time, which can take well over a minute" {
  var scene = Scene.without_shrimp()
  for id in 0..100 {
    scene.add_fish(id, :sergeant, scene.habitat.dice.bearing() * 2, :idle)
    scene.party.companions[id].patience = 9999
    scene.party.octopus.memory.note_meal(id)
  }

  scene.run_for(60)
  expect 20 < scene.strays.size < 50
  scene.run_for(300)
  expect scene.party.companions.is_empty() and scene.party.punches == 100
}

test "a fish that goes 50 seconds without a meal leaves, and shuns that octopus" {
  var scene = Scene.without_shrimp()
  scene.add_fish(1, each(Species.sergeant, Species.grouper), vec2(1, 0), :idle)
  scene.run_for(49)
  expect scene.strays.is_empty()

  scene.run_for(2)
  expect scene.strays.map(stray => (stray.fish.id, stray.shunned == 4, stray.dazed > 0))
    == [(1, true, false)]
}

test "a freeloader that leaves of its own accord gets away, but still owes if it comes back" {
  var scene = with_zish_owing(:idle)
  scene.habitat.ledger = Ledger(scene.habitat.reef.crevices.size)
  scene.party.companions[0].patience = 0
  scene.run_for(5)
  expect scene.strays.size == 1 and scene.party.punches == 0

  scene.party.welcome(scene.strays[0].fish)
  scene.party.temper.anger = 20
  run_in_reach(edit scene, 100)
  expect punched_in(scene) == [zish]
}

test "a meal gives a fish all its patience back, and so does a new party" {
  var scene = Scene()
  crevice = scene.stock_crevice(3, 20)
  scene.party.runaways = shrimp.flush_all(edit scene.habitat, crevice)
  scene.add_fish(1, :sergeant, copy scene.habitat.reef.crevices[crevice], :idle)
  scene.party.companions[0].patience = 10
  scene.run_until(now => now.memory_of(1).taken > 0)
  expect scene.party.companions[0].patience == 50

  scene.party.welcome(Fish { ..scene.party.companions[0], id: 2, patience: -5 })
  expect scene.party.companions[1].patience == 50
}

// Goatfish 1 leads the octopus a long way, while goatfish 2 signals in vain.
fn with_a_scout_ignored(patience: F32) -> Scene {
  var scene = Scene()
  for id in [1, 2] {
    scene.signal_at(id, scene.empty_crevice(if id == 1 { 22 } else { 5 }))
    scene.party.companions[id - 1].patience = patience
  }

  scene
}

test "a scout that's ignored for seven seconds gives up, and loses fifteen seconds of patience" {
  var scene = with_a_scout_ignored(50)
  scene.run_until(now => now.party.companions[1].signal() is none)
  (leader, ignored) = (scene.party.companions[0], scene.party.companions[1])
  expect leader.signal() is not none and (leader.patience - 43).abs() < 0.2
  expect (ignored.patience - 28).abs() < 0.2
}

test "the time for which a scout was followed doesn't count as being ignored" {
  var scene = Scene()
  scene.signal_at(1, scene.empty_crevice(22))
  scene.run_for(8)
  scene.party.octopus.memory.note_signal(2, 1)
  scene.signal_at(2, scene.empty_crevice(22))

  scene.run_for(6)
  former = scene.party.companions[0]
  expect scene.party.octopus.leader?.fish == 2
  expect former.signal() is not none and (former.patience - 36).abs() < 0.2

  scene.run_for(2)
  expect (scene.party.companions[0].patience - 19).abs() < 0.2
}

test "a scout isn't ignored while the octopus follows another fish to the same crevice" {
  var scene = Scene()
  crevice = scene.empty_crevice(17)
  for id in [1, 2] { scene.signal_at(id, crevice) }
  scene.run_for(9)
  other = scene.party.companions[1]
  expect scene.party.octopus.leader?.fish == 1
  expect other.signal() == crevice and (other.patience - 41).abs() < 0.01
}

test "an ignored scout leaves sooner than one that's followed" {
  var scene = with_a_scout_ignored(20)
  scene.run_for(8)
  expect scene.strays.map(stray => stray.fish.id) == [2]
}

// ## Its luck

test "luck grows by one for each shrimp that's flushed, and soon fades" {
  var scene = Scene()
  (crevice, shrimp_count) = (scene.empty_crevice(3), each(0, 1, 8))
  scene.stock(crevice, shrimp_count)
  scene.signal_at(1, crevice)
  scene.run_until(has_landed)
  expect scene.party.luck == F32(shrimp_count)

  // With no more shrimp to find, 25 seconds leave 1/e of it, however long the steps are.
  scene.habitat.ledger = Ledger(scene.habitat.reef.crevices.size)
  scene.party.runaways = []
  steps_a_second = each(20, 60)
  for _ in 0..25 * steps_a_second {
    _ = scene.party.step(edit scene.habitat, 1 / F32(steps_a_second))
  }

  expect (scene.party.luck - F32(shrimp_count) * 0.368).abs() < 0.01
}
