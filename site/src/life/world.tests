import shading { vec2 }
import ../rules/ledger { ShrimpId }
import ./habitat { Event }

const tick: F32 = 1.0 / 30.0

fn small_world(seed: u32) -> World { World(Reef(vec2(24, 16)), seed) }

// Takes one step, and returns what happened in it.
fn step_for_news(edit world: World) -> List<Event> {
  world.step(tick)
  world.habitat.news.filter(event => event.time == world.habitat.time)
}

test "each flushed shrimp is eaten once or hides again, within ten seconds" {
  var world = small_world(each(1, 2, 3)), settled = Set<ShrimpId>()
  for _ in 0..2700 {
    for event in step_for_news(edit world) {
      if event.what is :eaten(shrimp, _, _) | :escaped(shrimp) {
        expect not settled.has(shrimp)
        settled.add(shrimp)
      }
    }

    // The shrimp that are seen swimming are just those that the ledger has as fleeing.
    swimming = world.parties.flat_map(party => party.runaways)
    expect swimming.map(runaway => runaway.id).sorted()
      == world.habitat.ledger.fleeing.keys().sorted()
    expect swimming.all(runaway => runaway.age < 10)
  }

  books = world.habitat.ledger
  expect settled.size == books.flushed - books.fleeing.size
  expect books.eaten > 20 and books.escaped > 20
}
