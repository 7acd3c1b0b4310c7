import shading { vec2 }
import ./running { Running }
import ./world { World }

// The octopuses eat this many shrimp in each span, from the first.
fn with_meals(meals: [Int]) -> Logbook {
  var book = Logbook()
  for number, count in meals {
    for _ in 0..count { book.record(:eaten(0, :octopus(0), 0)) }
    book.turn_to(F64(number + 1) * 10)
  }

  book
}

test "a figure is per minute, over six spans or as many as there are, with a half rounded up" {
  book = with_meals([31, 40, 35, 33, 36, 30, 38])
  expect List.filled_by(8, before => book.per_minute(:ate(none), before) else -1)
    == [-1, 186, 213, 212, 209, 210, 205, 212]
  expect book.per_minute(:got_away, 7) == 0
  expect with_meals([1, 0, 0, 0, 0]).per_minute(:ate(none), 5) == 1
  expect with_meals([3, 0, 0, 0, 0]).per_minute(:ate(none), 5) == 4
}

test "a mark keeps the figure from before its span, while the present one moves on" {
  var book = with_meals([31, 40, 35, 33])
  book.turn_to(45)
  book.mark(:hid_shrimp, 12)
  for (meals, time) in [(36, 50.0), (30, 60.0), (38, 75.0)] {
    for _ in 0..meals { book.record(:eaten(0, :octopus(0), 0)) }
    book.turn_to(time)
  }

  mark = book.compared_mark(none) else panic("there's a mark")
  expect book.per_minute(:ate(none), book.finished.size) == 212
  expect book.per_minute(:ate(none), mark) == 209
}

test "a span is finished once its ten seconds are up, even if nothing happened in it" {
  var book = Logbook()
  (time, finished) = each((9.99, 0), (10.0, 1), (19.99, 1), (45.0, 4))
  book.turn_to(time)
  expect book.finished.size == finished
}

test "two fish of one species that share a find have both helped, and only one has led" {
  var book = Logbook()
  for species in [Species.wrasse, :goatfish, :goatfish] { book.enroll(species) }
  book.record(:pounced(0, 1, 3, Set.of([1, 2])))
  book.record(:pounced(0, none, 2, Set.of([0])))
  book.record(:pounced(0, 0, 0, Set.of([0])))
  expect [book.current.count(:helped(:goatfish)), book.current.count(:helped(:wrasse))] == [6, 2]
  leaders: [Species?; 4] = [:goatfish, :wrasse, none, :grouper]
  expect leaders.map(leader => book.current.count(:led(leader))) == [1, 1, 1, 0]
}

test "the newest mark is compared unless another is picked, and a mark leaves with its span" {
  var book = Logbook()
  expect book.compared_mark(none) is none
  for time in [65.0, 69.0, 95.0] {
    book.turn_to(time)
    book.mark(:hid_shrimp, 12)
  }

  expect book.marks() == [6, 9]
  expect book.compared_mark(none) == 9 and book.compared_mark(6) == 6
  book.turn_to(669.9)
  expect book.first_charted() == 6 and book.compared_mark(6) == 6
  book.turn_to(670)
  expect book.marks() == [9] and book.compared_mark(6) == 9
  book.turn_to(700)
  expect book.marks().is_empty() and book.compared_mark(9) is none
}

fn changes_in(world: World) -> List<(Change, Int)> {
  world.logbook.current.changes.map((change, count) => (change, count))
}

test "the viewer's changes share their span's mark, and one that changes nothing leaves none" {
  var world = World.opening()
  expect world.logbook.finished.size == 2
  expect world.logbook.finished.all(span => span.changes.is_empty())
  expect world.net(:around(vec2(900, 0))) == 0
  world.put_back(:sergeant)
  expect changes_in(world).is_empty()

  _ = world.net(:all_of(:sergeant))
  world.hide_shrimp(vec2(0, 0))
  world.put_back(:sergeant)
  while world.release(:wrasse, vec2(0, 0)) {}
  expect changes_in(world) == [
    (:netted(:sergeant), 188), (:hid_shrimp, 12), (:put_back(:sergeant), 188),
    (:added(:wrasse), 1206),
  ]

  world.run_for(10)
  expect not world.release(:wrasse, vec2(0, 0)) and changes_in(world).is_empty()
  expect world.logbook.finished[2].changes.size == 4
}
