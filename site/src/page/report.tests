import shading { Vec2, vec2 }
import ../life/body { Body }
import ../life/octopus { Octopus }

// Bibo the goatfish is leading, and Koki the sergeant has eaten twice.
fn party() -> Party {
  body = Body { at: Vec2.zero(), facing: vec2(1, 0) }
  leader = Leader { fish: 0, species: :goatfish }
  var made = Party { octopus: Octopus { id: 0, body, activity: :traveling(5), leader } }
  made.companions.push(Fish { id: 0, species: :goatfish, body, errand: :signaling(5) })
  made.companions.push(Fish { id: 1, species: :sergeant, body })
  made.octopus.memory.note_signal(0, 3)
  made.octopus.memory.note_find(0, 3)
  for fish in [0, 1, 1] { made.octopus.memory.note_meal(fish) }
  for step in 0..6 {
    made.track.extend(vec2(F32(step), 0), 0, if step < 2 { none } else { some(leader) })
  }

  made
}

test "a report says who is leading, and what the octopus remembers" {
  report = PartyReport.of(party())
  expect (report.name, report.doing) == ("Inka the Bold", "Following Bibo the goatfish")
  expect report.companions.map(
    fish => "{fish.name} {fish.doing} {fish.record else -1} {fish.helped} {fish.taken}"
  ) == ["Bibo leading 67 3 1", "Koki freeloading -1 0 2"]
  expect report.shares.map(
    share => "{share.name} {share.species?.name else "octopus"} {share.percent}"
  ) == ["Bibo goatfish 67", "The octopus octopus 33"]
}

test "the diary has this party's pounces and punches, and no other's" {
  expect diary_line(:pounced(0, 0, 3, Set.of([0])), party()) == "Bibo was right: 3 shrimp flushed."
  expect diary_line(:pounced(0, 0, 0, Set.of([0])), party()) == "Bibo was wrong: nothing there."
  expect diary_line(:pounced(0, none, 1, Set()), party())
    == "Tried a crevice alone: 1 shrimp flushed."
  expect diary_line(:punched(0, 1), party()) == "Punched Koki, who took 2 and helped find 0."
  expect diary_line(:punched(9, 1), party()) is none
    and diary_line(:pounced(9, 0, 3, Set.of([0])), party()) is none
}

fn line_for(leader: FishId?, flushed: Size, finders: [FishId]) -> Text? {
  diary_line(:pounced(0, leader, flushed, Set.of(finders)), party())
}

test "the diary says who shares the credit, if any shrimp were flushed" {
  (mora, zish) = (126, 40)
  expect line_for(mora, 3, each([mora, zish], [zish, mora]))
    == "Mora was right: 3 shrimp flushed. Zish signaled there too."
  expect line_for(mora, 3, [zish, mora, 1])
    == "Mora was right: 3 shrimp flushed. 2 others signaled there too."
  expect line_for(mora, 0, [mora, zish]) == "Mora was wrong: nothing there."
  expect line_for(none, 1, [zish])
    == "Tried a crevice alone: 1 shrimp flushed. Zish signaled there too."
}
