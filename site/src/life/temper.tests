import shading { vec2 }
import ./body { Body }

fn body_at(x: F32) -> Body { Body { at: vec2(x, 0), facing: vec2(1, 0) } }

// Fish 7 has eaten one of this octopus's shrimp, and found none.
fn wronged_octopus() -> Octopus {
  var host = Octopus { id: 0, body: body_at(0) }
  host.memory.note_meal(7)
  host
}

fn sergeant(id: FishId, x: F32) -> Fish { Fish { id, species: :sergeant, body: body_at(x) } }

// The fish that are hit in this many seconds.
fn blows(edit temper: Temper, companions: [Fish], seconds: Int) -> List<FishId> {
  var hit = List<FishId>()
  for _ in 0..seconds * 20 {
    if temper.step(wronged_octopus(), companions, 0.05) is some(fish) { hit.push(fish) }
  }

  hit
}

test "an octopus bears a freeloader for a while, and then hits it and not its neighbor" {
  var temper = Temper {}
  expect blows(edit temper, [sergeant(3, 1), sergeant(7, 2)], 11).is_empty()
  expect blows(edit temper, [sergeant(3, 1), sergeant(7, 2)], 3) == [7]
}

test "a freeloader that's out of reach isn't hit, and the anger cools once it has gone" {
  var temper = Temper {}
  expect blows(edit temper, [sergeant(7, 4)], 14).is_empty() and temper.darkness() > 0
  expect blows(edit temper, [sergeant(3, 1)], 15).is_empty() and temper.darkness() == 0
}

test "a blow misses a fish that gets beyond the arm's reach during the wind-up" {
  (meters, is_hit) = each((F32(2.6), true), (F32(2.8), false))
  var temper = Temper { swing: Swing { fish: 7, aim: vec2(2, 0) } }
  expect (blows(edit temper, [sergeant(7, meters)], 2) == [7]) == is_hit
}
