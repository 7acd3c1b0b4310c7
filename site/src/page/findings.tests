import shading { vec2 }
import ../life/reef { Reef, small_radius }
import ../life/world { longest_step }

fn run_to_time(edit world: World, time: F64) {
  while world.habitat.time < time { world.step(longest_step) }
}

// The ledger's meals and the memories' punches, for the sergeants.
fn sergeants_totals(world: World) -> (Int, Int) {
  var meals = 0, punches = 0
  for id in 604..792 {
    meals += world.habitat.ledger.meals_of(:fish(id))
    punches += world.parties.sum(party => party.octopus.memory.of(id).punches)
  }

  (meals, punches)
}

test "the sergeant experiment shows its result, until its mark leaves the chart" {
  set_time_limit(4m)
  var world = World.opening()
  run_to_time(edit world, 59.92)
  (meals, punches) = sergeants_totals(world)
  expect meals > 100 and punches > 100
  run_to_time(edit world, 65)
  expect world.net(:all_of(:sergeant)) == 188

  for (time, spans) in [(135.0, 13), (665.0, 60)] {
    run_to_time(edit world, time)
    found = Findings.of(world, none)
    sergeants = found.chart.series[4]
    expect sergeants.line == :ate(:sergeant) and sergeants.counts.size == spans
    expect sergeants.counts[0] > 0 and sergeants.counts[spans - 6..].sum() == 0
    expect found.marks == [Mark { span: 6, story: "Netted 188 sergeants." }]
    expect found.rows[4].ate == Figure { now: "0", before: meals.with_commas() }
    expect found.rows[4].punched == Figure { now: "0", before: punches.with_commas() }
  }

  run_to_time(edit world, 705)
  found = Findings.of(world, 6)
  expect found.chart.series.all(series => series.counts.size == 60)
  expect found.chart.ticks().map(start_of) == ["2:00", "4:00", "6:00", "8:00", "10:00"]
  expect found.marks.is_empty() and found.compared is none and found.period == "10:40–11:40"
  expect found.rows.all(row => row.ate.before is none) and found.got_away.before is none
}

test "the sergeant experiment comes to the figures that README.md shows" {
  set_time_limit(4m)
  var reef = World.opening()
  for _ in 0..1300 { reef.step(0.05) }
  _ = reef.net(:all_of(:sergeant))
  for _ in 0..4400 { reef.step(0.05) }
  expect Findings.of(reef, none).rows[0].ate == Figure { now: "1,010", before: "878" }
}

test "a mark in the first span has a dash for before, and tells of each change" {
  var world = World(Reef(small_radius), 1)
  for species in [Species.goatfish, :grouper] { expect world.release(species, vec2(0, 0)) }
  expect world.net(:all_of(:goatfish)) == 3
  run_to_time(edit world, 11)
  found = Findings.of(world, none)
  expect found.marks.map(mark => mark.story)
    == ["Added 3 goatfish. Added 3 groupers. Netted 3 goatfish."]
  expect found.rows[1].ate == Figure { now: "0", before: "–" }
  expect found.rows.map(row => (row.on_reef else -1, row.in_bucket else -1))
    == [(-1, -1), (0, 3), (0, 0), (3, 0), (0, 0)]
}

expect so_many(1, :wrasse) == "1 wrasse" and so_many(1206, :wrasse) == "1,206 wrasses"
